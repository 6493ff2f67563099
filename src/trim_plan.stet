// Works out which tables to trim, and what trimming one does to a snapshot. It reads tables, and
// changes nothing.
import ./keys { Range }
import ./layout { Layout }
import ./reading { View }
import ./rebuilds { Rebuild }
import ./rows { Sequence }
import ./runs { Piece, Run, TableFile }
import ./store { Change, Snapshot }
import ./tables { Summary, Table }

// The tables that have lost half or more of their rows, in order of number.
pub fn thinned_tables(stack: Layout) -> List<TableFile> {
  stack.pieces()
    .group_by(piece => piece.file)
    .filter_map((file, pieces) => if is_thinned(file, pieces) { file } else { none })
    .sorted_by(file => file.number)
}

// What's left of the table. Returns none if that's nothing, or more than half of its rows.
pub fn remnant(stack: Layout, file: TableFile) -> Run? {
  pieces = pieces_of(stack, file)
  if pieces.is_empty() or not is_thinned(file, pieces) { return none }
  Run.of(pieces) else panic("a table's pieces don't overlap")
}

pub fn pieces_of(stack: Layout, file: TableFile) -> List<Piece> {
  stack.pieces().filter(piece => piece.file == file)
}

fn is_thinned(file: TableFile, pieces: [Piece]) -> Bool { 2 * rows_in(pieces) <= file.row_count }

fn rows_in(pieces: [Piece]) -> Int { pieces.sum(piece => piece.row_count()) }

// A table's remnant, and the new table that it was copied to. There's none if no row was needed.
pub data Rewrite { file: TableFile, remnant: Run, made: Summary? }

pub data Plan { change: Change, kept_rows: Int }

// The new table has to be in place, under the next number. Loads and compactions may have cut or
// moved the old one's pieces since they were copied, so this goes by the pieces as they are now.
pub fn plan(snapshot: Snapshot, rewrite: Rewrite) -> Plan {
  current = snapshot.manifest
  view = reading.table_view(snapshot)
  whole = rewrite.made.map(summary => runs.whole_table(current.next_table_number, summary))
  target = whole.map(piece => Target { whole: piece, source: view.open(piece) })
  var after = Layout.of(redirect(current.layout.runs, rewrite.file, target))
  after.drop_empty_runs()

  var redirected = Map<Sequence, List<Run>>()
  for open in current.rebuilds {
    if can_redirect(view, open, rewrite) {
      redirected[open.sequence] = redirect(open.runs, rewrite.file, target)
    }
  }

  Plan {
    change: Change {
      layout: after,
      next_table_number: current.next_table_number + Int(whole is not none),
      last_sequence: current.last_sequence,
      flushed: none,
      redirected,
    },
    kept_rows: if whole is some(piece) { rows_in(pieces_of(after, piece.file)) } else { 0 },
  }
}

// Whether the rebuild reads the old table, and just rows of its remnant. It may need others too, if a
// compaction has taken some of the table's pieces since it began.
fn can_redirect(view: View, rebuild: Rebuild, rewrite: Rewrite) -> Bool {
  held = rebuild.pieces().filter(piece => piece.file == rewrite.file)
  source = view.open(held.first() else return false)
  held.filter_map(piece => part_within(source, piece, rebuild.range)).all(needed => {
    copied = rewrite.remnant.within(needed.range())
    copied.sum(piece => shared_rows(piece, needed)) == needed.row_count()
  })
}

// The pieces have to overlap, and be of one table.
fn shared_rows(a: Piece, b: Piece) -> Int {
  min(a.last.row, b.last.row) - max(a.first.row, b.first.row) + 1
}

// The new table.
type Target { whole: Piece, source: Table }

// Swaps each piece of the file for the target's rows between the same keys, if it has any.
fn redirect(stack: [Run], file: TableFile, target: Target?) -> List<Run> {
  stack.map(run => redirect_run(run, file, target))
}

fn redirect_run(run: Run, file: TableFile, target: Target?) -> Run {
  var redirected = Run()
  for piece in run.pieces {
    if piece.file != file {
      redirected.add(piece)
    } else if target is some(to) and part_within(to.source, to.whole, piece.range()) is some(part) {
      redirected.add(Piece { ..part, loaded_as: piece.loaded_as })
    }
  }

  redirected
}

// The piece's rows that are in the range. `source` is its table.
fn part_within(source: Table, piece: Piece, range: Range) -> Piece? {
  first = if piece.straddles(range.start) { source.gap_at(range.start).after } else { piece.first }
  last = if range.end is some(end) and piece.straddles(end) {
    source.gap_at(end).before
  } else {
    piece.last
  }

  if range.has(first.key) { Piece { ..piece, first, last } } else { none }
}
