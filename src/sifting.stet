// Separates the rows that a rebuild keeps from those that it replaces. That may read its whole
// range, so it's done before the store is locked. Flushes and loads only add later rows, so the
// answer stays true until the next compaction.
import ./reading { View }
import ./rebuilds { Rebuild }
import ./runs { Piece, Run }
import ./store { Snapshot }
import ./table_writer { TableWriter }
import ./tables { Summary }

// A new table of later rows, and the numbers of the tables that they were copied from.
pub data Extract { summary: Summary, sources: List<Size> }

pub data Sifted {
  rebuild: Rebuild,
  replaced: Set<Size>,  // the numbers of the tables whose rows in the range have to go
  extract: Extract?,    // the later rows of those tables, if they have any
}

// Passes the extract's bytes to `write`.
pub fn sift<E>(view: View, rebuild: Rebuild, write: fn([u8]) fails E) -> Sifted {
  newer = rebuild.newer_parts(view.layout.runs)
  var only_later = Set<Size>(), copied = Set<Size>()
  for number, pieces in newer.flat_map(run => run.pieces).group_by(piece => piece.file.number) {
    match later_rows(view, rebuild, pieces) {
      :absent => {}
      :mixed => _ = copied.add(number)
      :alone => _ = only_later.add(number)
    }
  }

  // The extract goes beneath every table that stays, so it takes in those that it would pass.
  loop {
    passed = tables_beneath(newer, copied).intersection(only_later)
    if copied.has_all(passed) { break }
    copied.add_all(passed)
  }

  var writer = TableWriter()
  sources = newer.map(run => run.part_where(piece => copied.has(piece.file.number)))
  view.each_version(sources, rebuild.range, (row, is_hidden) => {
    if not is_hidden and rebuild.keeps(row) { writer.add(row, write) }
  })

  reached = view.layout.runs.flat_map(run => run.within(rebuild.range))
  Sifted {
    rebuild,
    replaced: Set.of(reached.map(piece => piece.file.number)).difference(only_later).union(copied),
    extract: writer.finish(write)
      .map(summary => Extract { summary, sources: copied.keys().sorted() }),
  }
}

// Whether a table has later rows in the range. Only a compaction mixes them with earlier ones.
type LaterRows = absent | mixed | alone

fn later_rows(view: View, rebuild: Rebuild, pieces: [Piece]) -> LaterRows {
  run = Run.of(pieces) else panic("a table's pieces don't overlap")
  var has_later = false, has_earlier = false
  view.each_version([run], rebuild.range, (row, _) => {
    if rebuild.keeps(row) { has_later = true } else { has_earlier = true }
  })

  if not has_later { :absent } else if has_earlier { :mixed } else { :alone }
}

// The tables with a piece that's beneath one of the `upper` tables' pieces, and overlaps it.
fn tables_beneath(stack: [Run], upper: Set<Size>) -> Set<Size> {
  var found = Set<Size>()
  for depth, run in stack {
    for piece in run.pieces {
      if not upper.has(piece.file.number) { continue }
      for lower in stack[depth + 1..] {
        found.extend(lower.within(piece.range()).map(other => other.file.number))
      }
    }
  }

  found
}

// The number of keys in the range that have been put or deleted since the rebuild began.
pub fn count_kept(snapshot: Snapshot, rebuild: Rebuild) -> Int {
  view = reading.flushed_view(snapshot, rebuild.range)
  var count = 0
  view.each_version(rebuild.newer_parts(view.layout.runs), rebuild.range, (row, is_hidden) => {
    if not is_hidden and rebuild.keeps(row) { count += 1 }
  })

  count
}
