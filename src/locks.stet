// Locks on folders, by which commands take turns.
import io

// Waits as long as it takes. One wait with no end would advise ending the command that has the
// lock.
pub fn wait_for(folder: io.Folder, shared: Bool = false) -> io.Lock {
  loop {
    return folder.lock(1h, shared: shared) catch io.Error { reason: :busy, .. } { continue }
  }
}

// Returns none if another command has the lock.
pub fn try_for(folder: io.Folder, shared: Bool = false) -> io.Lock? {
  folder.lock(0s, shared: shared) catch io.Error { reason: :busy, .. } { none }
}

// Whether another command has the lock, even if it's shared.
pub fn is_taken(folder: io.Folder) -> Bool { try_for(folder) is none }
