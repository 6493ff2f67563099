// Reads the store's rows, by merging its runs.
import ./failures { Damaged }
import ./folder { Kind, StoreFolder }
import ./keys { Range }
import ./layout { Layout }
import ./rebuilds { Rebuild }
import ./rows { Row }
import ./runs { Piece, Run }
import ./store { Snapshot }
import ./tables { Position, Table }

// This is for each run, on top of the table that it's reading. A merge has 47 runs at most: the
// memtable, the 40 that level 0 may have, and levels 1 to 6. So it needs far fewer than 1,024
// files.
const most_parked_tables = 4

// A memtable's bytes, and the number that a flush would save them under.
pub data Unflushed { number: Size, contents: List<u8> }

// Runs, and the means to open their tables.
pub data View { folder: read StoreFolder, layout: Layout, unflushed: Unflushed? = none }

// A view of the tables alone.
pub fn table_view(snapshot: Snapshot) -> View {
  View { folder: snapshot.folder, layout: snapshot.manifest.layout }
}

// A view of the store as it would be after a flush. It has only the log's rows that are in `range`.
pub fn flushed_view(snapshot: Snapshot, range: Range = Range {}) -> View {
  var view = table_view(snapshot)
  memtable = snapshot.log.memtable(range) else return view
  number = snapshot.manifest.next_table_number
  view.layout.add_on_top(runs.whole_table(number, memtable.summary))
  view.unflushed = Unflushed { number, contents: memtable.contents }
  view
}

pub fn View.open(self, piece: Piece) -> Table {
  number = piece.file.number
  name = Kind.sorted.file_name(number)
  if @unflushed is some(memtable) and memtable.number == number {
    return tables.in_memory(memtable.contents, name)
  }

  opened = tables.in_file(@folder.open_file(:sorted, number), name)
  if opened.identity != piece.file.identity {
    fail Damaged { file: name, problem: "it isn't the file that the manifest names" }
  }

  opened
}

// Reads one run's rows in order.
type RunReader {
  pieces: [Piece],
  source: Table,
  position: Position,
  depth: Size,
  last_rows: Map<Size, Size>,        // by table number, the last row that any of the pieces has
  parked: Map<Size, Table> = Map(),  // open tables that a later piece comes back to
}

// Starts at the first row that isn't before `key`, which the first piece has to reach.
fn start_reading(view: View, pieces: [Piece], key: [u8], depth: Size) -> RunReader {
  from pieces

  source = view.open(pieces[0])
  position = source.seek(if key < pieces[0].first.key { pieces[0].first.key } else { key })
  last_rows = Map.of(pieces, piece => (piece.file.number, piece.last.row))
  RunReader { pieces, source, position, depth, last_rows }
}

fn RunReader.row(self) -> Row {
  row = @position.row() else panic("a piece's last row is in its table")
  Row { ..row, sequence: @pieces[0].loaded_as else row.sequence }
}

// Returns false if there are no more rows.
fn RunReader.advance(edit self, view: View) -> Bool {
  if @row().key < @pieces[0].last.key {
    @source.advance(edit @position)
  } else if @pieces.size > 1 {
    @start_next_piece(view)
  } else {
    return false
  }

  true
}

// Opening a table reads its whole index, so one that's split into many pieces is kept open.
fn RunReader.start_next_piece(edit self, view: View) {
  (done, next) = (@pieces[0], @pieces[1])
  if next.file.number != done.file.number {
    left = replace(edit @source, @parked.swap_remove(next.file.number) else view.open(next))
    if @last_rows.get(done.file.number) != done.last.row and @parked.size < most_parked_tables {
      @parked[done.file.number] = left
    }
  }

  @position = @source.seek(next.first.key)
  @pieces = @pieces[1..]
}

fn RunReader.order(self) -> ([u8], Size) { (@row().key, @depth) }

// Passes on every row of these runs that's in the range, by key and then from the top down. The
// second argument is true for a row that's hidden by one above it.
pub fn View.each_version<E>(self, merged: [Run], range: Range, visit: fn(Row, Bool) fails E) {
  var readers = List<RunReader>()
  for depth, run in merged {
    pieces = run.within(range)
    if not pieces.is_empty() {
      readers.push(start_reading(self, pieces, range.start, depth))
    }
  }

  // This holds the positions in `readers` of those that have rows left, with the next one first.
  var queue = List.filled_by(readers.size, at => at)
  queue.sort_with((a, b) => readers[a].order() < readers[b].order())

  var previous_key = List<u8>(), is_first = true
  while queue.first() is some(next) {
    row = readers[next].row()
    if range.ends_by(row.key) { return }
    visit(row, not is_first and row.key == previous_key)
    is_first = false
    previous_key.clear()
    previous_key.extend(row.key)

    if not readers[next].advance(self) {
      _ = queue.remove(0)
      continue
    }

    for at in 1..queue.size {
      if readers[next].order() < readers[queue[at]].order() { break }
      queue.swap(at - 1, at)
    }
  }
}

// Passes on the current row for each key in the range that has a value, in order.
pub fn scan<E>(snapshot: Snapshot, range: Range, visit: fn(Row) fails E) {
  view = flushed_view(snapshot, range)
  view.each_live_row(view.layout.runs, range, visit)
}

// The same for the part of the range that's in the rebuild's, as it was when that began.
pub fn scan_rebuild<E>(snapshot: Snapshot, rebuild: Rebuild, range: Range, visit: fn(Row) fails E) {
  table_view(snapshot).each_live_row(rebuild.runs, rebuild.range.intersection(range), visit)
}

fn View.each_live_row<E>(self, merged: [Run], range: Range, visit: fn(Row) fails E) {
  @each_version(merged, range, (row, is_hidden) => {
    if not is_hidden and row.value is not none { visit(row) }
  })
}

pub fn get(snapshot: Snapshot, key: [u8]) -> List<u8>? {
  range = keys.between(key, key)
  view = flushed_view(snapshot, range)
  for depth, run in view.layout.runs {
    pieces = run.within(range)
    if pieces.is_empty() { continue }
    reader = start_reading(view, pieces, key, depth)
    if reader.row().key == key { return reader.row().value }
  }

  none
}
