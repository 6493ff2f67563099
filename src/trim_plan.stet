// Works out which tables to trim, and what trimming one does to a snapshot. It reads tables, and
// changes nothing.
import ./gaps { FoundGaps, gap_at }
import ./keys { Range }
import ./layout { Layout }
import ./reading { View }
import ./rebuilds { Rebuild }
import ./rows { Sequence }
import ./runs { Piece, Run, TableFile }
import ./store { Change, Snapshot }
import ./tables { Summary, Table }
import ./versions { Probe, Version }

// The tables that have lost half or more of their rows, in order of number.
pub fn thinned_tables(stack: Layout) -> List<TableFile> {
  stack.pieces()
    .group_by(piece => piece.file)
    .filter_map((file, pieces) => if is_thinned(file, pieces) { file } else { none })
    .sorted_by(file => file.number)
}

// What's left of the table. Returns none if that's nothing, or more than half of its rows.
pub fn remnant(stack: Layout, file: TableFile) -> Run? {
  claim (result is not none)
    == (any piece in stack.pieces() { piece.file == file } and has_lost_half(stack, file))

  pieces = pieces_of(stack, file)
  if pieces.is_empty() or not is_thinned(file, pieces) { return none }
  Run.of(pieces) else panic("a table's pieces don't overlap")
}

pub spec fn has_lost_half(stack: Layout, file: TableFile) -> Bool {
  listed = stack.runs
    .flat_map(run => run.pieces)
    .filter(piece => piece.file == file)
    .sum(piece => piece.last.row - piece.first.row + 1)
  file.row_count - listed >= listed
}

pub fn pieces_of(stack: Layout, file: TableFile) -> List<Piece> {
  stack.pieces().filter(piece => piece.file == file)
}

fn is_thinned(file: TableFile, pieces: [Piece]) -> Bool { 2 * rows_in(pieces) <= file.row_count }

fn rows_in(pieces: [Piece]) -> Int { pieces.sum(piece => piece.row_count()) }

// A table's remnant, and the new table that it was copied to. There's none if no row was needed.
pub data Rewrite { file: TableFile, remnant: Run, made: Summary? }

pub data Plan { change: Change, kept_rows: Int, gaps: FoundGaps }

// The new table has to be in place, under the next number. Loads and compactions may have cut or
// moved the old one's pieces since they were copied, so this goes by the pieces as they are now.
pub fn plan(snapshot: Snapshot, rewrite: Rewrite) -> Plan {
  // Every key keeps its versions, in order. Only the old table's changes: it becomes the new
  // table's row for that key, or goes if there's none.
  claim every probe: Probe {
    new = rewrite.made.map(
      summary => runs.whole_table(snapshot.manifest.next_table_number, summary)
    )
    if succeeds and probe.agrees_with(result.gaps) and adds_no_row(probe, rewrite.file, new) {
      probe.versions(result.change.layout.runs)
        == swapped(probe, probe.versions(snapshot.manifest.layout.runs), rewrite.file, new)
    }
  }

  // It takes no sequence number, doesn't flush, and opens or closes no rebuild.
  claim if succeeds {
    result.change.last_sequence == snapshot.manifest.last_sequence
      and result.change.next_table_number
        == snapshot.manifest.next_table_number + Int(rewrite.made is not none)
      and result.change.flushed is none
      and result.change.opened is none
      and result.change.closed is none
  }

  current = snapshot.manifest
  view = reading.table_view(snapshot)
  whole = rewrite.made.map(summary => runs.whole_table(current.next_table_number, summary))
  target = whole.map(piece => Target { whole: piece, source: view.open(piece) })
  var gaps: FoundGaps = proof_only([])
  var redirected = Map<Sequence, List<Run>>()
  for open in current.rebuilds {
    if can_redirect(view, open, rewrite) {
      redirected[open.sequence] = redirect(open.runs, rewrite.file, target, edit gaps)
    }
  }

  var after = Layout.of(redirect(current.layout.runs, rewrite.file, target, edit gaps))
  after.drop_empty_runs()
  kept_rows = if whole is some(piece) { rows_in(pieces_of(after, piece.file)) } else { 0 }
  change = Change { ..Change(snapshot, after, Int(whole is not none)), redirected }
  Plan { change, kept_rows, gaps }
}

// The new table has a row for the key only if the old one has.
spec fn adds_no_row(probe: Probe, file: TableFile, new: Piece?) -> Bool {
  if new is some(whole) and probe.is_in(whole) { probe.holders.has(file) } else { true }
}

spec fn swapped(probe: Probe, found: [Version], file: TableFile, new: Piece?) -> [Version] {
  found.flat_map(version => if version.file != file {
    [version]
  } else if new is some(whole) and probe.is_in(whole) {
    [Version { file: whole.file, loaded_as: version.loaded_as }]
  } else {
    []
  })
}

// Whether the rebuild reads the old table, and just rows of its remnant. It may need others too, if
// a compaction has taken some of the table's pieces since it began.
fn can_redirect(view: View, rebuild: Rebuild, rewrite: Rewrite) -> Bool {
  held = rebuild.pieces().filter(piece => piece.file == rewrite.file)
  source = view.open(held.first() else return false)
  var gaps: FoundGaps = proof_only([])
  held.filter_map(piece => part_within(source, piece, rebuild.range, edit gaps)).all(needed => {
    copied = rewrite.remnant.within(needed.range())
    copied.sum(piece => shared_rows(piece, needed)) == needed.row_count()
  })
}

// The pieces have to overlap, and be of one table.
fn shared_rows(a: Piece, b: Piece) -> Int {
  min(a.last.row, b.last.row) - max(a.first.row, b.first.row) + 1
}

// The new table.
type Target { whole: Piece, source: Table }

// Swaps each piece of the file for the target's rows between the same keys, if it has any.
fn redirect(stack: [Run], file: TableFile, target: Target?, edit gaps: FoundGaps) -> List<Run> {
  claim if succeeds { result.size == stack.size }
  claim every probe: Probe {
    if succeeds and probe.agrees_with(gaps) and adds_no_row(probe, file, target?.whole) {
      probe.versions(result) == swapped(probe, probe.versions(stack), file, target?.whole)
    }
  } by {
    swapped_in_each_run(probe, stack, result, file, target?.whole)
  }

  var redirected = List<Run>()
  for depth, run in stack {
    invariant redirected.size == depth
    invariant every probe: Probe {
      every done in 0..depth {
        if probe.agrees_with(gaps) and adds_no_row(probe, file, target?.whole) {
          probe.in_run(redirected[done])
            == swapped(probe, probe.in_run(stack[done]), file, target?.whole)
        }
      }
    }

    redirected.push(redirect_run(run, file, target, edit gaps))
  }

  redirected
}

proof fn swapped_in_each_run(probe: Probe, was: [Run], now: [Run], file: TableFile, new: Piece?) {
  require was.size == now.size
  require every depth in 0..was.size {
    probe.in_run(now[depth]) == swapped(probe, probe.in_run(was[depth]), file, new)
  }

  claim probe.versions(now) == swapped(probe, probe.versions(was), file, new)

  if was.size > 0 { swapped_in_each_run(probe, was[1..], now[1..], file, new) }
}

fn redirect_run(run: Run, file: TableFile, target: Target?, edit gaps: FoundGaps) -> Run {
  claim every probe: Probe {
    if succeeds and probe.agrees_with(gaps) {
      probe.agrees_with(old gaps)
        and if adds_no_row(probe, file, target?.whole) {
          probe.in_run(result) == swapped(probe, probe.in_run(run), file, target?.whole)
        }
    }
  }

  var redirected = Run()
  for at, piece in run.pieces {
    invariant every added in redirected.pieces {
      every later in at..run.pieces.size { added.last.key < run.pieces[later].first.key }
    }

    invariant every probe: Probe {
      if probe.agrees_with(gaps) {
        probe.agrees_with(old gaps)
          and if adds_no_row(probe, file, target?.whole) {
            probe.in_run(redirected)
              == if any done in 0..at { run.pieces[done].covers(probe.key) } {
                swapped(probe, probe.in_run(run), file, target?.whole)
              } else {
                []
              }
          }
      }
    }

    if redirect_piece(piece, file, target, edit gaps) is some(part) { redirected.add(part) }
  }

  redirected
}

fn redirect_piece(piece: Piece, file: TableFile, target: Target?, edit gaps: FoundGaps) -> Piece? {
  claim if succeeds and result is some(part) {
    piece.covers(part.first.key) and piece.covers(part.last.key)
  }

  claim every probe: Probe {
    if succeeds and probe.agrees_with(gaps) {
      probe.agrees_with(old gaps)
        and if adds_no_row(probe, file, target?.whole) {
          (if result is some(part) { probe.in_piece(part) } else { [] })
            == swapped(probe, probe.in_piece(piece), file, target?.whole)
        }
    }
  }

  if piece.file != file { return piece }
  to = try target
  Piece {
    ..try part_within(to.source, to.whole, piece.range(), edit gaps),
    loaded_as: piece.loaded_as,
  }
}

// The piece's rows that are in the range. `source` is its table.
fn part_within(source: Table, piece: Piece, range: Range, edit gaps: FoundGaps) -> Piece? {
  claim if succeeds and result is some(part) {
    part.file == piece.file and range.has(part.first.key) and range.has(part.last.key)
  }

  claim every probe: Probe {
    if succeeds and probe.agrees_with(gaps) {
      probe.agrees_with(old gaps)
        and (result is some(part) and probe.is_in(part))
          == (probe.is_in(piece) and range.has(probe.key))
    }
  }

  first = if piece.straddles(range.start) {
    gap_at(source, piece.file, range.start, edit gaps).after
  } else {
    piece.first
  }

  last = if range.end is some(end) and piece.straddles(end) {
    gap_at(source, piece.file, end, edit gaps).before
  } else {
    piece.last
  }

  if range.has(first.key) { Piece { ..piece, first, last } } else { none }
}
