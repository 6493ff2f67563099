// Rewrites the tables that have lost half or more of their rows. Each is copied while every other
// command goes on, and the store is only locked to save it.
import tasks
import ./failures
import ./folder { Kind, StoreFolder }
import ./keys { Range }
import ./layout { bottom_level }
import ./locks
import ./reading
import ./rebuilds { Rebuild }
import ./rows { Row }
import ./runs { Run, TableFile }
import ./staging { Staging }
import ./store { Snapshot }
import ./table_writer { TableWriter }
import ./tables { Summary }
import ./trim_plan { Rewrite }

// A scan whose output isn't being read may never end.
const longest_wait_for_readers = 5s

pub data Trimmed { file: TableFile, kept_rows: Int }

// Reports each table once it's saved, and returns how many there were.
pub fn trim(folder: StoreFolder, report: fn(Trimmed)) -> Size {
  thinned = trim_plan.thinned_tables(store.snapshot(folder).manifest.layout)
  var trimmed = List<Size>()
  for file in thinned {
    report(staging.with_staging(folder, stage => trim_table(folder, file, stage)) else continue)
    trimmed.push(file.number)
  }

  remove_old_files(folder, trimmed)
  trimmed.size
}

// A commit removes the old file, unless something still needs it. This also removes any that an
// earlier trim had to leave.
fn remove_old_files(folder: StoreFolder, numbers: [Size]) {
  deadline = Clock.monotonic() + longest_wait_for_readers
  loop {
    needed = needed_after_sweeping(folder)
    left = numbers.filter(number => folder.has_file(:sorted, number))
    is_being_read = left.any(number => not needed.has(number))
    if is_being_read and Clock.monotonic() < deadline and tasks.sleep(100ms) is :woke { continue }

    for number in left {
      holder = if needed.has(number) { "an open rebuild" } else { "a reader" }
      failures.warn("{Kind.sorted.file_name(number)} stays for now, since {holder} needs it")
    }

    return
  }
}

// Returns the numbers of the tables that the current manifest needs.
fn needed_after_sweeping(folder: StoreFolder) -> Set<Size> {
  turn = store.take_turn(folder)
  turn.sweep()

  // A trim that was killed may have removed a file, which a power cut could still bring back.
  folder.subfolder(:sorted).sync()
  turn.state.manifest.table_numbers()
}

// Returns none if another command has taken the table's last piece meanwhile.
fn trim_table(folder: StoreFolder, file: TableFile, stage: Staging) -> Trimmed? {
  // A table that still has more than half of its rows is never copied or replaced.
  claim before copy_rows(seen, copied, _, _) {
    trim_plan.has_lost_half(seen.manifest.layout, copied)
  }

  claim before trim_plan.plan(_, rewrite) {
    last copy_rows(_, copied, _, _) returned made
      and rewrite.file == copied
      and rewrite.made == made
  }

  // It saves just the change that was planned, for the store as it has it locked.
  claim store.Turn.commit.calls.size <= 1
  claim before store.Turn.commit(turn, change) {
    last trim_plan.plan(state, _) returned planned
      and identical(state, turn.state)
      and identical(planned.change, change)
  }

  snapshot = store.snapshot(folder)
  remnant = try trim_plan.remnant(snapshot.manifest.layout, file)
  rewrite = Rewrite { file, remnant, made: copy_rows(snapshot, file, remnant, stage) }

  // Freeing a large table is slow. With the file open, that waits until the store is unlocked.
  _old_file = folder.open_file(:sorted, file.number)
  snapshot.release()
  save(folder, rewrite, stage)
}

fn save(folder: StoreFolder, rewrite: Rewrite, stage: Staging) -> Trimmed? {
  // A rebuild's load chooses the tables to replace before it locks the store, and by their numbers.
  _no_rebuild_load = locks.queue_for_compaction(folder)
  turn = store.take_turn(folder)
  current = turn.state.manifest
  if trim_plan.pieces_of(current.layout, rewrite.file).is_empty() { return none }
  stage.install(turn, Int(rewrite.made is not none), current.next_table_number)
  plan = trim_plan.plan(turn.state, rewrite)
  turn.commit(plan.change).unlock()
  Trimmed { file: rewrite.file, kept_rows: plan.kept_rows }
}

fn copy_rows(snapshot: Snapshot, file: TableFile, remnant: Run, stage: Staging) -> Summary? {
  view = reading.table_view(snapshot)
  at_bottom = view.layout.level(bottom_level).part_where(piece => piece.file == file)
  output = stage.create(0)
  var writer = TableWriter()
  view.each_version([remnant], Range {}, (row, _) => {
    if is_kept(row, at_bottom, snapshot.manifest.rebuilds) {
      writer.add(row, bytes => output.add(bytes))
    }
  })

  summary = writer.finish(bytes => output.add(bytes))
  output.sync()
  summary
}

// A deletion at the bottom hides nothing, unless a rebuild has yet to load a row beneath it.
fn is_kept(row: Row, at_bottom: Run, open: [Rebuild]) -> Bool {
  claim result
    == (row.value is not none
      or not (any piece in at_bottom.pieces { piece.covers(row.key) })
      or any rebuild in open {
        rebuild.range.has(row.key) and row.sequence > rebuild.sequence
      })

  row.value is not none
    or at_bottom.within(keys.between(row.key, row.key)).is_empty()
    or open.any(rebuild => rebuild.keeps(row))
}
