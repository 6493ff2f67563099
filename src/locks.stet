// Locks on folders, by which commands take turns.
import io

// Whether another command has the lock, even if it's shared.
pub fn is_taken(folder: io.Folder) -> Bool {
  _lock = folder.lock(0s) catch io.Error { reason: :busy, .. } { return true }
  false
}
