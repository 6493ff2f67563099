// The locks by which commands take turns. scheduling.stet says when each of them is taken.
import io
import ./folder { Kind, StoreFolder }

// To avoid a deadlock, a command only waits for a lock that's further down this table than every
// one that it holds. It may try any of them without waiting.
//
// A lock has no file of its own. It borrows one of the store's subfolders, or else the top folder,
// and has nothing to do with the files in there. Every version of the program that shares a store
// has to borrow the same ones.
//
// The system doesn't serve a lock's waiters in order. So two of these have a queue, which a command
// holds while it waits, to keep later ones from getting in ahead of it.
pub table StoreLock | borrows: Kind? {
  compaction_queue  | :staging  // a round of compactions stops between two jobs if this is held
  compaction        | :sorted   // held by the one command that may compact
  load_barrier      | :log      // keeps loads out while a compaction has its second try
  state_queue       | :manifest
  state             | none  // held briefly: alone to change the store, or shared to read it
}

fn StoreLock.place(self, folder: StoreFolder) -> read io.Folder {
  from folder

  if @borrows is some(kind) { folder.subfolder(kind) } else { folder.top }
}

// Waits as long as it takes. One wait with no end would advise ending the command that has the
// lock.
pub fn StoreLock.wait(self, folder: StoreFolder, shared: Bool = false) -> io.Lock {
  place = @place(folder)
  loop {
    return place.lock(1h, shared: shared) catch io.Error { reason: :busy, .. } { continue }
  }
}

// Returns none if another command has the lock.
pub fn StoreLock.try_now(self, folder: StoreFolder, shared: Bool = false) -> io.Lock? {
  try_folder(@place(folder), shared)
}

// Whether another command has the lock, even if it's shared.
pub fn StoreLock.is_taken(self, folder: StoreFolder) -> Bool { @try_now(folder) is none }

// The same for any folder, such as one in staging/.
pub fn is_locked(folder: io.Folder) -> Bool { try_folder(folder, shared: false) is none }

fn try_folder(folder: io.Folder, shared: Bool) -> io.Lock? {
  folder.lock(0s, shared: shared) catch io.Error { reason: :busy, .. } { none }
}

pub fn queue_for_state(folder: StoreFolder, shared: Bool = false) -> io.Lock {
  // There's no queue until the store has been made.
  _queue: io.Lock? = StoreLock.state_queue.wait(folder, shared) catch io.Error {
    reason: :missing | :not_folder,
    ..,
  } {
    none
  }

  StoreLock.state.wait(folder, shared)
}

// Waits for any compaction to end, and keeps the next from starting until the lock is dropped.
pub fn queue_for_compaction(folder: StoreFolder) -> io.Lock {
  _queue = StoreLock.compaction_queue.wait(folder)
  StoreLock.compaction.wait(folder)
}
