// Merges pieces into a lower level. Only the commit holds the store's lock, so writes and loads go
// on meanwhile. A compaction that a load has overtaken is planned again, and then loads wait for
// it.
import io
import tasks
import ./compaction_jobs { Job, Round }
import ./folder { StoreFolder }
import ./keys { Range }
import ./layout { bottom_level }
import ./locks { StoreLock }
import ./manifest { Manifest }
import ./reading
import ./rebuilds { Rebuild }
import ./rows { Row }
import ./runs { Piece, Run }
import ./staging { Staging }
import ./store { Change, Snapshot, Turn }
import ./table_writer { Writer }
import ./tables { Summary }

const time_between_looks = 50ms

// Takes the compaction lock, and makes room in level 0 for one load. Others leave that room while
// the lock is held.
pub fn take_over(folder: StoreFolder) -> io.Lock {
  lock = locks.queue_for_compaction(folder)
  loop {
    if finish(folder, move_down, current => compaction_jobs.making_room(current.layout)) is none {
      return lock
    }
  }
}

// Compacts, or waits while another command does, until the store is ready.
pub fn wait_until(folder: StoreFolder, is_ready: fn(Manifest) -> Bool fails io.Error) {
  loop {
    catch_up(folder)
    if is_ready(store.current_manifest(folder)) { return }
    _ = tasks.sleep(time_between_looks)
  }
}

// A command that has taken over compactions may be about to load too.
fn has_room_to_load(folder: StoreFolder, current: Manifest) -> Bool {
  compaction_jobs.has_room(current.layout, 2)
    or (compaction_jobs.has_room(current.layout, 1) and not StoreLock.compaction.is_taken(folder))
}

// Waits until level 0 has room for what a load or a `begin` adds.
pub fn take_turn_with_room(folder: StoreFolder) -> Turn {
  loop {
    turn = store.take_turn(folder)
    if has_room_to_load(folder, turn.state.manifest) { return turn }
    _ = take turn
    wait_until(folder, current => has_room_to_load(folder, current))
  }
}

// The same, and waits for any compaction that has been overtaken once already.
pub fn take_turn_to_load(folder: StoreFolder) -> Turn {
  loop {
    // A compaction plans after it has put up the barrier, so it sees any load that gets past here.
    turn = take_turn_with_room(folder)
    if StoreLock.load_barrier.try_now(folder, shared: true) is not none { return turn }
    _ = take turn
    _passed = StoreLock.load_barrier.wait(folder, shared: true)
  }
}

// Does one round of the jobs that are due, unless another command is compacting already.
pub fn catch_up(folder: StoreFolder) {
  _lock = StoreLock.compaction.try_now(folder) else return
  var round = Round()
  while not StoreLock.compaction_queue.is_taken(folder) {
    before = round
    job = finish(folder, move_down, current => {
      round = copy before
      round.next(current.layout, max(current.memtable_bytes, current.table_bytes))
    })

    if job is none { return }
  }
}

// Sees a job through, and returns it. Only a load can overtake one, so it takes two tries at most.
fn finish<E>(
  folder: StoreFolder,
  attempt: fn(Snapshot, Job) -> Bool fails E,
  choose: fn(Manifest) -> Job?,
) -> Job? {
  var barrier: io.Lock? = none
  loop {
    snapshot = store.snapshot(folder)
    job = try choose(snapshot.manifest)
    if attempt(snapshot, job) { return job }
    if barrier is none { barrier = StoreLock.load_barrier.wait(folder) }
  }
}

// Pieces that don't overlap move as they are. Returns false if the job was overtaken.
fn move_down(snapshot: Snapshot, job: Job) -> Bool {
  run = Run.of(job.pieces()) else return rewrite(snapshot, job)
  snapshot.release()
  commit(store.take_turn(snapshot.folder), job, run.pieces, 0)
}

// Rewrites the whole store into the bottom level, which frees the space of every dead row.
pub fn compact_all(folder: StoreFolder) {
  _lock = take_over(folder)
  store.take_turn(folder).flush()
  loop {
    job = finish(folder, rewrite, current => compaction_jobs.toward_bottom(current.layout))
    if job?.level == bottom_level { return }
  }
}

// Returns false if the job was overtaken.
fn rewrite(snapshot: Snapshot, job: Job) -> Bool {
  staging.with_staging(snapshot.folder, stage => {
    written = merge(snapshot, job, stage)
    snapshot.release()
    turn = store.take_turn(snapshot.folder)
    first_number = turn.state.manifest.next_table_number
    stage.install(turn, written.size, first_number)
    outputs = List.filled_by(written.size, at => runs.whole_table(first_number + at, written[at]))
    commit(turn, job, outputs, outputs.size)
  })
}

fn commit(take turn: Turn, job: Job, outputs: [Piece], new_tables: Size) -> Bool {
  current = turn.state.manifest
  change = Change {
    layout: current.layout.compacted(job.pieces(), outputs, job.level) else return false,
    next_table_number: current.next_table_number + new_tables,
    last_sequence: current.last_sequence,
    flushed: none,
  }

  turn.commit(change).unlock()
  true
}

// A table that's being written.
type Output { file: io.File, writer: Writer }

fn Output.finish(take self) -> Summary {
  Output { file, writer } = take self
  var finishing = writer
  summary = finishing.finish(bytes => file.add(bytes)) else panic("an output starts with a row")
  file.sync()
  summary
}

// Writes the job's live rows to staged tables.
fn merge(snapshot: Snapshot, job: Job, stage: Staging) -> List<Summary> {
  view = reading.table_view(snapshot)
  beneath = view.layout.runs[view.layout.depth_of(job.level) + 1..]
  var written = List<Summary>(), open: Output? = none
  view.each_version(job.inputs, Range {}, (row, is_hidden) => {
    if is_hidden or not is_needed(row, beneath, snapshot.manifest.rebuilds) { return }

    var output = open.take() else Output { file: stage.create(written.size), writer: Writer() }
    output.writer.add(row, bytes => output.file.add(bytes))
    if output.writer.size() < snapshot.manifest.table_bytes {
      open = output
    } else {
      written.push(output.finish())
    }
  })

  if open.take() is some(output) { written.push(output.finish()) }
  written
}

// A deletion has to be kept while there may be an older row for it to hide, which includes one that
// a rebuild has yet to load.
fn is_needed(row: Row, beneath: [Run], open: [Rebuild]) -> Bool {
  claim every rebuild in open {
    if rebuild.range.has(row.key) and row.sequence > rebuild.sequence { result }
  }

  row.value is not none or may_have(beneath, row.key) or open.any(rebuild => rebuild.keeps(row))
}

fn may_have(beneath: [Run], key: [u8]) -> Bool {
  claim every run in beneath {
    every piece in run.pieces {
      if piece.covers(key) { result }
    }
  }

  range = keys.between(key, key)
  beneath.any(run => not run.within(range).is_empty())
}
