// Works out what a load does to a snapshot. It reads tables, and changes nothing.
import ./failures { Refused }
import ./keys { Range }
import ./notation { quoted }
import ./reading { View }
import ./runs { Piece }
import ./store { Change, Snapshot }
import ./tables { Gap, Summary, Table }

const most_open_tables = 64

// A file that has been checked. It has no summary if it has no rows.
pub data Incoming { name: Text, summary: Summary? }

// Files that can be loaded under one sequence number, since no two of them overlap.
// A load that replaces a range has all of its rows inside it.
pub type Load { pub readonly files: List<Incoming>, pub readonly replaced: Range? }

pub fn Load.new(take files: List<Incoming>, take replaced: Range?) -> Load {
  var spans = files.filter_map(file => file.summary.map(rows => (copy file.name, copy rows)))
  spans.sort_by(((_, rows)) => rows.first.key[..])
  for at in 1..spans.size {
    ((earlier_name, earlier), (later_name, later)) = (spans[at - 1], spans[at])
    if later.first.key <= earlier.last.key {
      fail Refused {
        reason: "{earlier_name} and {later_name} overlap at {quoted(later.first.key)}",
      }
    }
  }

  if replaced is some(range) {
    for (name, rows) in spans {
      stray =
        [rows.first.key[..], rows.last.key].first_where(key => not range.has(key)) else continue
      fail Refused { reason: "{name} has {quoted(stray)}, which is outside the range to replace" }
    }
  }

  Load { files, replaced }
}

// The memtable has to be flushed, because it has `key`. That's in the range of the file named
// `cause`, or if there's none, in the range to replace.
pub data ForcedFlush { memtable: Piece, key: List<u8>, cause: Text? }

// A piece of the store, and the level that it's in.
pub data Located { piece: Piece, level: Size }

// A piece that reached into the range to replace, and the parts of it that are left.
pub data Clip { older: Located, kept: List<Piece> }

// The highest piece that has a row in a loaded file's range, and the first such row's key.
pub data Blocker { older: Located, key: List<u8> }

pub data Placement {
  placed: Located,
  splits: List<Located>,  // the pieces that were cut in two to let it through
  blocker: Blocker?,      // none if it reached the bottom
}

pub data Plan {
  flush: ForcedFlush?,
  clips: List<Clip>,
  placements: List<Placement?>,  // for each file of the load, or none if it has no rows
  change: Change,
}

// The load's files get table numbers in order, ending just before `change.next_table_number`.
pub fn plan(snapshot: Snapshot, load: Load) -> Plan {
  var planner = Planner { view: reading.flushed_view(snapshot) }
  flush = planner.forced_flush(load)
  if flush is none { planner = Planner { view: reading.table_view(snapshot) } }

  clips: List<Clip> = if load.replaced is some(range) { planner.clear(range) } else { [] }

  sequence = snapshot.last_sequence() + 1
  first_number = snapshot.manifest.next_table_number + Int(flush is not none)
  var placements = List<Placement?>()
  for at, file in load.files {
    placements.push(
      file.summary.map(rows => planner.place(runs.whole_table(first_number + at, rows, sequence)))
    )
  }

  change = Change {
    layout: planner.view.layout,
    next_table_number: first_number + load.files.size,
    last_sequence: sequence,
    flushed: planner.view.unflushed,
  }

  Plan { flush, clips, placements, change }
}

// The store as the plan so far would leave it.
type Planner { view: View, open_tables: Map<Size, Table> = Map() }

fn Planner.gap_at(edit self, piece: Piece, boundary: [u8]) -> Gap {
  if @open_tables.get(piece.file.number) is some(source) { return source.gap_at(boundary) }
  if @open_tables.size == most_open_tables { @open_tables.clear() }
  @open_tables.get_or_insert(piece.file.number, @view.open(piece)).gap_at(boundary)
}

// The key of the piece's first row in the range.
fn Planner.first_key_in(edit self, piece: Piece, range: Range) -> List<u8>? {
  first = if piece.straddles(range.start) { @gap_at(piece, range.start).after } else { piece.first }
  if range.has(first.key) { first.key } else { none }
}

// A read tries the memtable first, so its rows would hide the load's if they stayed there.
fn Planner.forced_flush(edit self, load: Load) -> ForcedFlush? {
  if @view.unflushed is none { return none }
  memtable = copy @view.layout.runs[0].pieces[0]
  if load.replaced is some(range) {
    return ForcedFlush { memtable, key: try @first_key_in(memtable, range), cause: none }
  }

  for file in load.files {
    rows = file.summary else continue
    if @first_key_in(memtable, keys.between(rows.first.key, rows.last.key)) is some(key) {
      return ForcedFlush { memtable, key, cause: file.name }
    }
  }

  none
}

fn Planner.split(edit self, depth: Size, boundary: [u8]) {
  piece = copy (@view.layout.runs[depth].find_straddling(boundary) else return)
  gap = @gap_at(piece, boundary)
  @view.layout.split(depth, boundary, gap)
}

fn Planner.clear(edit self, range: Range) -> List<Clip> {
  before = copy @view.layout
  for depth in 0..before.runs.size {
    @split(depth, range.start)
    if range.end is some(end) { @split(depth, end) }
  }

  @view.layout.clear(range)

  var clips = List<Clip>()
  for depth, run in before.runs {
    for piece in run.within(range) {
      kept = @view.layout.runs[depth].within(piece.range())
      clips.push(Clip { older: Located { piece, level: before.level_at(depth) }, kept })
    }
  }

  @view.layout.drop_empty_runs()
  clips
}

fn Planner.place(edit self, loaded: Piece) -> Placement {
  var splits = List<Located>(), blocker: Blocker? = none
  for depth in 0..@view.layout.runs.size {
    piece = copy (@view.layout.runs[depth].find_overlap(loaded) else continue)
    older = Located { piece, level: @view.layout.level_at(depth) }
    if @first_key_in(piece, loaded.range()) is some(key) {
      blocker = Blocker { older, key }
      break
    }

    // A piece begins and ends with a row, so this one has rows on both sides and none in between.
    @split(depth, loaded.first.key)
    splits.push(older)
  }

  depth = @view.layout.place(loaded)
  Placement {
    placed: Located { piece: loaded, level: @view.layout.level_at(depth) },
    splits,
    blocker,
  }
}
