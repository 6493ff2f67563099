// Works out what a load does to a snapshot. It reads tables, and changes nothing.
import ./failures { Refused }
import ./keys { Range }
import ./layout { Layout }
import ./notation { quoted }
import ./reading { View }
import ./runs { Piece }
import ./store { Change, Snapshot }
import ./tables { Summary, Table }

// A file that has been checked. It has no summary if it has no rows.
pub data Incoming { name: Text, summary: Summary? }

// Files that can be loaded under one sequence number, since no two of them overlap.
pub type Load { pub readonly files: List<Incoming> }

pub fn Load.new(take files: List<Incoming>) -> Load {
  var spans = files.filter_map(file => file.summary.map(rows => (copy file.name, copy rows)))
  spans.sort_by(((_, rows)) => rows.first.key[..])
  for at in 1..spans.size {
    ((earlier_name, earlier), (later_name, later)) = (spans[at - 1], spans[at])
    if later.first.key <= earlier.last.key {
      fail Refused {
        reason: "{earlier_name} and {later_name} overlap at {quoted(later.first.key)}",
      }
    }
  }

  Load { files }
}

// The memtable has to be flushed, because it has a key in the range of the file named `cause`.
pub data ForcedFlush { memtable: Piece, key: List<u8>, cause: Text }

// A piece of the store, and the level that it's in.
pub data Located { piece: Piece, level: Size }

// `blocker` is the piece that it can't go beneath. There's none if it reaches the bottom.
pub data Placement { placed: Located, blocker: Located? }

pub data Plan {
  flush: ForcedFlush?,
  placements: List<Placement?>,  // for each file of the load, or none if it has no rows
  change: Change,
}

// The load's files get table numbers in order, ending just before `change.next_table_number`.
pub fn plan(snapshot: Snapshot, load: Load) -> Plan {
  var view = reading.flushed_view(snapshot)
  flush = forced_flush(view, load)
  if flush is none { view = reading.table_view(snapshot) }

  sequence = snapshot.last_sequence() + 1
  first_number = snapshot.manifest.next_table_number + Int(flush is not none)
  var layout = copy view.layout, placements = List<Placement?>()
  for at, file in load.files {
    placements.push(file.summary.map(rows => {
      place(edit layout, runs.whole_table(first_number + at, rows, sequence))
    }))
  }

  change = Change {
    layout,
    next_table_number: first_number + load.files.size,
    last_sequence: sequence,
    flushed: view.unflushed,
  }

  Plan { flush, placements, change }
}

// A read tries the memtable first, so its rows would hide the load's if they stayed there.
fn forced_flush(view: View, load: Load) -> ForcedFlush? {
  if view.unflushed is none { return none }
  memtable = view.layout.runs[0].pieces[0]
  source = view.open(memtable)
  for file in load.files {
    rows = file.summary else continue
    if first_key_in(source, keys.between(rows.first.key, rows.last.key)) is some(key) {
      return ForcedFlush { memtable, key, cause: file.name }
    }
  }

  none
}

fn first_key_in(source: Table, range: Range) -> List<u8>? {
  position = source.seek(range.start)
  key = (try position.row()).key
  if range.has(key) { key } else { none }
}

fn place(edit layout: Layout, loaded: Piece) -> Placement {
  depth = layout.place(loaded)
  placed = Located { piece: loaded, level: layout.level_at(depth) }
  below = layout.runs.get(depth + 1) else return Placement { placed, blocker: none }
  piece = below.find_overlap(loaded) else panic("a piece only stops above one that it overlaps")
  Placement { placed, blocker: Located { piece, level: layout.level_at(depth + 1) } }
}
