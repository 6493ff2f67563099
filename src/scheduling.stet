// Who waits for whom: when compactions run, and when a command has to wait for one. locks.stet has
// the locks and their order, and level_0.stet has the depths.
//
// - A flush waits while level 0 is overdue.
// - A `begin` or an ordinary load waits while level 0 has no room for it.
// - An ordinary load also waits while a compaction has its second try.
// - `compact`, a rebuild's load and the saving of a trimmed table wait for the compaction lock.
import io
import tasks
import ./compaction
import ./compaction_jobs { Job, Round }
import ./folder { StoreFolder }
import ./layout { bottom_level }
import ./level_0
import ./locks { StoreLock }
import ./manifest { Manifest }
import ./store { Snapshot, Turn }

const time_between_looks = 50ms

// Returns none if another command flushes the log meanwhile.
pub fn turn_to_flush(take first: Turn) -> Turn? {
  if first.state.log.size() == 0 { return first }
  log_number = first.state.manifest.log_number
  turn = turn_when(
    first,
    current => current.log_number != log_number or not level_0.is_overdue(current.layout),
  )
  if turn.state.manifest.log_number == log_number { turn } else { none }
}

// A `begin` waits for as much room as a load does.
pub fn turn_with_room(folder: StoreFolder) -> Turn {
  // Whoever has the compaction lock may have made room for a load of its own, so that's left free.
  turn_when(store.take_turn(folder), current => {
    level_0.has_room_for_two_loads(current.layout)
      or (level_0.has_room_for_one_load(current.layout)
        and not StoreLock.compaction.is_taken(folder))
  })
}

pub fn turn_to_load(folder: StoreFolder) -> Turn {
  loop {
    // A compaction plans after it has put up the barrier, so it sees any load that gets past here.
    turn = turn_with_room(folder)
    if StoreLock.load_barrier.try_now(folder, shared: true) is not none { return turn }
    _ = take turn
    _passed = StoreLock.load_barrier.wait(folder, shared: true)
  }
}

// Returns a turn in which the store is ready. Until then it leaves the store unlocked, and compacts
// it, or waits while another command does.
fn turn_when(take first: Turn, is_ready: fn(Manifest) -> Bool fails io.Error) -> Turn {
  var turn = first
  folder = turn.state.folder
  while not is_ready(turn.state.manifest) {
    _ = take turn
    loop {
      catch_up(folder)
      if is_ready(store.current_manifest(folder)) { break }
      _ = tasks.sleep(time_between_looks)
    }

    turn = store.take_turn(folder)
  }

  turn
}

// Takes the compaction lock, and makes room in level 0 for one load. Others leave that room while
// the lock is held.
pub fn take_over_compactions(folder: StoreFolder) -> io.Lock {
  lock = locks.queue_for_compaction(folder)
  loop {
    job = finish(
      folder,
      compaction.move_down,
      current => compaction_jobs.making_room(current.layout),
    )
    if job is none { return lock }
  }
}

// Does one round of the jobs that are due, unless another command is compacting already.
pub fn catch_up(folder: StoreFolder) {
  _lock = StoreLock.compaction.try_now(folder) else return
  var round = Round()
  while not StoreLock.compaction_queue.is_taken(folder) {
    before = round
    job = finish(folder, compaction.move_down, current => {
      round = copy before
      round.next(current.layout, max(current.memtable_bytes, current.table_bytes))
    })

    if job is none { return }
  }
}

// Rewrites the whole store into the bottom level, which frees the space of every dead row.
pub fn compact_all(folder: StoreFolder) {
  _lock = take_over_compactions(folder)
  store.take_turn(folder).flush()
  loop {
    job = finish(
      folder,
      compaction.rewrite,
      current => compaction_jobs.toward_bottom(current.layout),
    )
    if job?.level == bottom_level { return }
  }
}

// Sees a job through, and returns it. The caller has to hold the compaction lock. Only a load can
// overtake a job, and the barrier then keeps loads out, so it takes two tries at most.
fn finish<E>(
  folder: StoreFolder,
  attempt: fn(Snapshot, Job) -> Bool fails E,
  choose: fn(Manifest) -> Job?,
) -> Job? {
  var barrier: io.Lock? = none
  loop {
    snapshot = store.snapshot(folder)
    job = try choose(snapshot.manifest)
    if attempt(snapshot, job) { return job }
    if barrier is none { barrier = StoreLock.load_barrier.wait(folder) }
  }
}
