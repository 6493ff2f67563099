// What the commands say about the store.
import ./folder { Kind }
import ./level_0
import ./load_plan { Blocker, Clip, Lift, Located, PlacedExtract, Placement }
import ./loading { Effect }
import ./notation { quoted }
import ./runs { Piece }
import ./store { Snapshot }
import ./trimming { Trimmed }

fn name_of(piece: Piece) -> Text { Kind.sorted.file_name(piece.file.number) }

fn where_is(located: Located) -> Text { "{name_of(located.piece)} in L{located.level}" }

fn span_of(piece: Piece) -> Text { "{quoted(piece.first.key)} to {quoted(piece.last.key)}" }

fn rows_of(count: Int) -> Text { count.with_noun("row", "rows") }

fn contents_of(piece: Piece) -> Text { "{span_of(piece)}, {rows_of(piece.row_count())}" }

// Lists the open rebuilds, and then the log and every piece, in the order that a read tries them.
pub fn levels(snapshot: Snapshot) -> Text {
  var text = "sequence {snapshot.last_sequence()}\n"
  for rebuild in snapshot.manifest.rebuilds { text.add("{rebuild.describe()}\n") }
  if snapshot.log.memtable() is some(memtable) {
    unflushed = runs.whole_table(0, memtable.summary)
    text.add("memtable  {contents_of(unflushed)}\n")
  }

  layout = snapshot.manifest.layout
  for depth, run in layout.runs {
    for piece in run.pieces {
      text.add("L{layout.level_at(depth)} {name_of(piece)}  {contents_of(piece)}")
      if piece.loaded_as is some(sequence) { text.add(", loaded as sequence {sequence}") }
      text.add("\n")
    }
  }

  text
}

pub fn trim_line(trimmed: Trimmed) -> Text {
  Trimmed { file, kept_rows } = trimmed
  name = Kind.sorted.file_name(file.number)
  "trim {name}, keeping {kept_rows.with_commas()} of {rows_of(file.row_count)}\n"
}

// Explains each step of a load.
pub fn steps(effect: Effect) -> Text {
  planned = effect.plan
  var text = ""
  if effect.crowded_runs is some(depth) {
    text.add("first compact: L0 is {depth} runs deep, so the steps below may change\n")
  }

  if planned.flush is some(flush) {
    text.add(
      "flush the memtable -> L0 as {name_of(flush.memtable)}, {contents_of(flush.memtable)}\n"
    )
    reach = if flush.cause is some(name) { "of {name}" } else { "to replace" }
    text.add("  it has an earlier write to {quoted(flush.key)}, in the range {reach}\n")
  } else if effect.purpose is :rebuild(_) {
    text.add("no flush: the memtable has no earlier write\n")
  } else {
    text.add("no flush: the memtable has no key in the load's range\n")
  }

  if planned.extract is some(extract) { text.add(extract_of(extract)) }
  for clip in planned.clips { text.add(clip_of(clip)) }
  for lift in planned.lifts { text.add(lift_of(lift)) }
  for at, file in effect.load.files {
    text.add(match planned.placements[at] {
      some(placement) => placement_of(file.name, placement)
      none => "skip {file.name}: it has no rows\n"
    })
  }

  layout = planned.change.layout
  if level_0.is_overdue(layout) {
    text.add("then compact: L0 is {layout.level_0_runs()} runs deep\n")
  }

  if effect.kept_keys is some(count) {
    text.add("keep {count.with_noun("key", "keys")} written since sequence {effect.sequence()}\n")
  }

  text
}

fn extract_of(extract: PlacedExtract) -> Text {
  Located { piece, level } = extract.placed
  sources = extract.sources.map(number => Kind.sorted.file_name(number)).join(", ")
  "copy the later rows of {sources} -> L{level} as {name_of(piece)}, {contents_of(piece)}\n"
    + "  a compaction has mixed later rows with the ones to replace\n"
}

fn lift_of(lift: Lift) -> Text {
  "lift {name_of(lift.piece)} from L{lift.from} -> L{lift.to}, {contents_of(lift.piece)}\n"
    + "  it has to stay above a file that takes its place\n"
}

fn clip_of(clip: Clip) -> Text {
  Located { piece, level } = clip.older
  if clip.kept.is_empty() {
    return "drop {name_of(piece)} from L{level}, {contents_of(piece)}\n"
  }

  dropped = piece.row_count() - clip.kept.sum(part => part.row_count())
  kept = clip.kept.map(part => span_of(part)).join(" and ")
  "clip {where_is(clip.older)}, dropping {rows_of(dropped)}\n  it keeps {kept}\n"
}

fn placement_of(name: Str, placement: Placement) -> Text {
  Located { piece, level } = placement.placed
  var text = "place {name} -> L{level} as {name_of(piece)}, {contents_of(piece)}\n"
  for older in placement.splits {
    text.add("  {where_is(older)} has no row in its range, and is split around it\n")
  }

  text + match placement.blocker {
    some(Blocker { older, key }) =>
      "  it has to stay above {where_is(older)}, which has an older row for {quoted(key)}\n"
    none => "  nothing older overlaps it, so it goes to the bottom\n"
  }
}
