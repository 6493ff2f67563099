// Works out what a load does to a snapshot. It reads tables, and changes nothing.
part rebuild_plan

import io
import ./failures { Damaged, Refused }
import ./gaps { FoundGaps, gap_at }
import ./keys { Range }
import ./layout { Layout, bottom_level }
import ./notation { quoted }
import ./reading { View }
import ./rows { Sequence }
import ./runs { Piece, Run }
import ./sifting { Sifted }
import ./store { Change, Snapshot }
import ./tables { Summary, Table }
import ./versions { Probe, Version }

const most_open_tables = 64

// A file that has been checked. It has no summary if it has no rows.
pub data Incoming { name: Text, summary: Summary? }

// Whether the key is from the file's first to its last.
spec fn Incoming.spans(self, key: [u8]) -> Bool {
  @summary is some(rows) and rows.first.key <= key and key <= rows.last.key
}

spec fn Incoming.is_inside(self, range: Range) -> Bool {
  if @summary is some(rows) { range.has(rows.first.key) and range.has(rows.last.key) } else { true }
}

// Files that can be loaded under one sequence number.
pub type Load { pub readonly files: List<Incoming>, pub readonly replaced: Range? }
  // No two of its files overlap.
  claim every key: List<u8> { @files.count(file => file.spans(key)) <= 1 }
  // A load that replaces a range has all of its rows inside it.
  claim if @replaced is some(range) {
    every file in @files { file.is_inside(range) }
  }

pub fn Load.new(take files: List<Incoming>, take replaced: Range?) -> Load {
  var spans = files.filter_map(file => file.summary.map(rows => (copy file.name, copy rows)))
  prove every key: List<u8> {
    files.count(file => file.spans(key)) == count_spanning(spans, key)
  }

  spans.sort_by(((_, rows)) => rows.first.key[..])
  prove every key: List<u8> {
    files.count(file => file.spans(key)) == count_spanning(spans, key)
  }

  for at in 1..spans.size {
    ((earlier_name, earlier), (later_name, later)) = (spans[at - 1], spans[at])
    if later.first.key <= earlier.last.key {
      fail Refused {
        reason: "{earlier_name} and {later_name} overlap at {quoted(later.first.key)}",
      }
    }
  }

  prove every key: List<u8> { count_spanning(spans, key) <= 1 } by { one_at_most(spans, key) }
  if replaced is some(range) {
    for (name, rows) in spans {
      stray =
        [rows.first.key[..], rows.last.key].first_where(key => not range.has(key)) else continue
      fail Refused { reason: "{name} has {quoted(stray)}, which is outside the range to replace" }
    }
  }

  Load { files, replaced }
}

spec fn count_spanning(spans: [(Text, Summary)], key: [u8]) -> Int {
  spans.count(span => span.1.first.key <= key and key <= span.1.last.key)
}

proof fn one_at_most(spans: [(Text, Summary)], key: [u8]) {
  require every j in 0..spans.size {
    every i in 0..j { spans[i].1.first.key <= spans[j].1.first.key }
  }

  require every at in 1..spans.size { spans[at - 1].1.last.key < spans[at].1.first.key }
  claim count_spanning(spans, key) <= 1

  if spans.size > 1 { one_at_most(spans[1..], key) }
}

// The memtable has to be flushed, because it has `key`. That's in the range of the file named
// `cause`, or if there's none, in the range to replace.
pub data ForcedFlush { memtable: Piece, key: List<u8>, cause: Text? }

// A piece of the store, and the level that it's in.
pub data Located { piece: Piece, level: Size }

// A piece that reached into the range to replace, and the parts of it that are left.
pub data Clip { older: Located, kept: List<Piece> }

// The highest piece that has a row in a loaded file's range, and the first such row's key.
pub data Blocker { older: Located, key: List<u8> }

pub data Placement {
  placed: Located,
  splits: List<Located>,  // the pieces that were cut in two to let it through
  blocker: Blocker?,      // none if it reached the bottom
}

pub data Plan {
  flush: ForcedFlush?,
  clips: List<Clip>,
  placements: List<Placement?>,  // for each file of the load, or none if it has no rows
  change: Change,
  gaps: FoundGaps,  // all that the planner read from the tables
  extract: PlacedExtract? = none,
  lifts: List<Lift> = [],
}

// The key's versions in the files that have been placed.
spec fn loaded_versions(placements: [Placement?], probe: Probe) -> [Version] {
  if placements.size == 0 { return [] }
  earlier = loaded_versions(placements[..placements.size - 1], probe)
  if placements[placements.size - 1] is some(last) {
    probe.in_piece(last.placed.piece) + earlier
  } else {
    earlier
  }
}

proof fn none_loaded(placements: [Placement?], probe: Probe) {
  require every placement in placements {
    if placement is some(made) { not probe.is_in(made.placed.piece) }
  }

  claim loaded_versions(placements, probe).size == 0
}

// The key's versions in the store's tables, counting the memtable if the load flushes it.
spec fn older_versions(snapshot: Snapshot, flush: ForcedFlush?, probe: Probe) -> [Version] {
  in_tables = probe.versions(snapshot.manifest.layout.runs)
  if flush is some(forced) { probe.in_piece(forced.memtable) + in_tables } else { in_tables }
}

spec fn Load.replaces(self, key: [u8]) -> Bool {
  @replaced is some(range)
    and range.start <= key
    and (if range.end is some(end) { key < end } else { true })
}

spec fn Load.reaches(self, key: [u8]) -> Bool {
  @replaces(key) or any file in @files { file.spans(key) }
}

// Whether the placement is of all the file's rows, as this table and under this sequence number.
spec fn is_placed(file: Incoming, placement: Placement?, number: Int, sequence: Int) -> Bool {
  rows = file.summary else return placement is none
  made = placement else return false
  piece = made.placed.piece
  piece.first == rows.first
    and piece.last == rows.last
    and piece.file.identity == rows.identity
    and piece.file.number == number
    and piece.loaded_as is some(given)
    and given == sequence
}

// The load's files get table numbers in order, ending just before `change.next_table_number`.
pub fn plan(snapshot: Snapshot, load: Load) -> Plan {
  // The load's rows come before every older version. A key in the range to replace has no other
  // version left, and any other key keeps all of its own, in order.
  claim if succeeds {
    every probe: Probe {
      if probe.agrees_with(result.gaps) {
        probe.versions(result.change.layout.runs)
          == loaded_versions(result.placements, probe)
            + if load.replaces(probe.key) {
              []
            } else {
              older_versions(snapshot, result.flush, probe)
            }
      }
    }
  }

  // Replacing a range leaves every key outside it exactly as it was.
  claim every probe: Probe {
    if succeeds
        and probe.agrees_with(result.gaps)
        and load.replaced is not none
        and not load.replaces(probe.key) {
      probe.versions(result.change.layout.runs) == older_versions(snapshot, result.flush, probe)
    }
  } by {
    none_loaded(result.placements, probe)
  }

  // Either the whole memtable is flushed, or it has no row that could hide what the load does.
  claim if succeeds and snapshot.log.memtable() returns some(memtable) {
    piece = runs.whole_table(snapshot.manifest.next_table_number, memtable.summary)
    if result.flush is some(forced) {
      forced.memtable == piece
        and result.change.flushed is some(saved)
        and saved.number == piece.file.number
        and saved.contents == memtable.contents
    } else {
      result.change.flushed is none and every probe: Probe {
        if probe.agrees_with(result.gaps) and probe.is_in(piece) { not load.reaches(probe.key) }
      }
    }
  }

  // It leaves every rebuild as it is, and replaces no key of theirs.
  claim if succeeds {
    result.change.opened is none
      and result.change.closed is none
      and result.change.redirected.is_empty()
  }

  claim if succeeds and load.replaced is some(range) {
    every open in snapshot.manifest.rebuilds { keys.are_disjoint(open.range, range) }
  }

  // The files' numbers are new, and aren't the flushed table's.
  claim if succeeds {
    result.change.next_table_number - load.files.size
      == snapshot.manifest.next_table_number + Int(result.change.flushed is not none)
  }

  claim if succeeds and result.change.flushed is some(saved) {
    saved.number == snapshot.manifest.next_table_number
  }

  // Every file is placed whole, under one sequence number, which is later than any so far.
  claim if succeeds { result.change.last_sequence > snapshot.last_sequence() }
  claim if succeeds {
    result.placements.size == load.files.size and every at, file in load.files {
      is_placed(
        file,
        result.placements[at],
        result.change.next_table_number - load.files.size + at,
        result.change.last_sequence,
      )
    }
  }

  if load.replaced is some(range) { snapshot.manifest.ensure_no_rebuild_in(range) }
  var planner = Planner { view: reading.flushed_view(snapshot) }
  flush = planner.forced_flush(load)
  if flush is none {
    planner = Planner { view: reading.table_view(snapshot), gaps: planner.gaps }
  }

  clips: List<Clip> = if load.replaced is some(range) {
    planner.clear(range, spared: Set())
  } else {
    []
  }

  sequence = snapshot.last_sequence() + 1
  first_number = snapshot.manifest.next_table_number + Int(flush is not none)
  var placements = List<Placement?>()
  for at, file in load.files {
    invariant placements.size == at
    invariant every done in 0..at {
      is_placed(load.files[done], placements[done], first_number + done, sequence)
    }

    // Each file that's placed adds its rows on top, and changes no other version.
    invariant every probe: Probe {
      if probe.agrees_with(planner.gaps) {
        planner.versions(probe)
          == loaded_versions(placements, probe)
            + if load.replaces(probe.key) { [] } else { older_versions(snapshot, flush, probe) }
      }
    }

    placements.push(
      file.summary.map(rows => planner.place(runs.whole_table(first_number + at, rows, sequence)))
    )
  }

  Planner { view, gaps, .. } = take planner
  change = Change.of_view(snapshot, view, sequence, load.files.size)
  Plan { flush, clips, placements, change, gaps }
}

// Opening a table reads its whole index, and many files may have to pass through the same one.
type OpenTables { by_number: Map<Size, Table> = Map() }

fn OpenTables.get(edit self, view: View, piece: Piece) -> edit Table fails Damaged | io.Error {
  number = piece.file.number
  if @by_number.size == most_open_tables and not @by_number.has(number) { @by_number.clear() }
  @by_number.get_or_insert_by(number, () => view.open(piece))
}

// The store as the plan so far would leave it.
type Planner { view: View, tables: OpenTables = OpenTables {}, gaps: FoundGaps = proof_only([]) }

spec fn Planner.versions(self, probe: Probe) -> [Version] { probe.versions(@view.layout.runs) }

// Whether every key has the versions that it had in an earlier state of the plan.
spec fn Planner.reads_like(self, earlier: Planner) -> Bool {
  every probe: Probe {
    if probe.agrees_with(@gaps) {
      probe.agrees_with(earlier.gaps) and @versions(probe) == earlier.versions(probe)
    }
  }
}

// The key of the piece's first row in the range.
fn Planner.first_key_in(edit self, piece: Piece, range: Range) -> List<u8>? {
  claim identical(@view, old @view)
  claim if succeeds {
    every probe: Probe {
      if probe.agrees_with(@gaps) {
        probe.agrees_with(old @gaps)
          and if probe.is_in(piece) and range.has(probe.key) {
            result is some(key) and key <= probe.key
          }
      }
    }
  }

  first = if piece.straddles(range.start) {
    gap_at(@tables.get(@view, piece), piece.file, range.start, edit @gaps).after
  } else {
    piece.first
  }

  if range.has(first.key) { first.key } else { none }
}

// A read tries the memtable first, so its rows would hide the load's if they stayed there.
fn Planner.forced_flush(edit self, load: Load) -> ForcedFlush? {
  claim identical(@view, old @view)
  claim if succeeds and result is some(forced) {
    @view.unflushed is not none and forced.memtable == @view.layout.runs[0].pieces[0]
  }

  claim if succeeds and result is none and @view.unflushed is not none {
    every probe: Probe {
      if probe.agrees_with(@gaps) and probe.is_in(@view.layout.runs[0].pieces[0]) {
        not load.reaches(probe.key)
      }
    }
  }

  if @view.unflushed is none { return none }
  memtable = copy @view.layout.runs[0].pieces[0]
  if load.replaced is some(range) {
    return ForcedFlush { memtable, key: try @first_key_in(memtable, range), cause: none }
  }

  for file in load.files {
    rows = file.summary else continue
    if @first_key_in(memtable, keys.between(rows.first.key, rows.last.key)) is some(key) {
      return ForcedFlush { memtable, key, cause: file.name }
    }
  }

  none
}

fn Planner.split(edit self, depth: Size, boundary: [u8]) {
  claim if succeeds { @reads_like(old self) }

  piece = copy (@view.layout.runs[depth].find_straddling(boundary) else return)
  gap = gap_at(@tables.get(@view, piece), piece.file, boundary, edit @gaps)
  @view.layout.split(depth, boundary, gap)
}

fn Planner.clear(edit self, range: Range, spared: Set<Size>) -> List<Clip> {
  claim if succeeds {
    every probe: Probe {
      if probe.agrees_with(@gaps) {
        probe.agrees_with(old @gaps)
          and @versions(probe)
            == if range.has(probe.key) {
              versions.in_tables((old self).versions(probe), spared)
            } else {
              (old self).versions(probe)
            }
      }
    }
  }

  before = copy @view.layout
  for depth in 0..before.runs.size {
    invariant @reads_like(old self)

    if @view.layout.runs[depth].needs_split(range.start, spared) { @split(depth, range.start) }
    if range.end is some(end) and @view.layout.runs[depth].needs_split(end, spared) {
      @split(depth, end)
    }
  }

  @view.layout.clear(range, spared)

  var clips = List<Clip>()
  for depth, run in before.runs {
    for piece in run.within(range) {
      if spared.has(piece.file.number) { continue }
      kept = @view.layout.runs[depth].within(piece.range())
      clips.push(Clip { older: Located { piece, level: before.level_at(depth) }, kept })
    }
  }

  @view.layout.drop_empty_runs()
  clips
}

fn Planner.place(edit self, loaded: Piece) -> Placement {
  claim if succeeds { result.placed.piece == loaded }
  claim if succeeds {
    every probe: Probe {
      if probe.agrees_with(@gaps) {
        probe.agrees_with(old @gaps)
          and @versions(probe) == probe.in_piece(loaded) + (old self).versions(probe)
      }
    }
  }

  var splits = List<Located>(), blocker: Blocker? = none
  for depth in 0..@view.layout.runs.size {
    invariant @reads_like(old self)

    piece = copy (@view.layout.runs[depth].find_overlap(loaded) else continue)
    older = Located { piece, level: @view.layout.level_at(depth) }
    if @first_key_in(piece, loaded.range()) is some(key) {
      blocker = Blocker { older, key }
      break
    }

    // A piece begins and ends with a row, so this one has rows on both sides and none in between.
    @split(depth, loaded.first.key)
    splits.push(older)
  }

  depth = @view.layout.place(loaded)
  Placement {
    placed: Located { piece: loaded, level: @view.layout.level_at(depth) },
    splits,
    blocker,
  }
}
