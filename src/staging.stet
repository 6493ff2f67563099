// A private folder in the store, where a load, a compaction or a trim gets its tables ready without
// holding up other commands. Its owner keeps it locked, so one that's unlocked was left by a crash.
import io
import ./failures
import ./folder { StoreFolder }
import ./store { Turn }

pub type Staging { path: Path }

pub fn with_staging<T: Owned, E>(folder: StoreFolder, work: fn(Staging) -> T fails E) -> T {
  (staging, _lock) = start(folder)
  result = work(staging) catch e {
    staging.remove()
    fail e
  }

  staging.remove()
  result
}

fn start(folder: StoreFolder) -> (Staging, io.Lock) {
  var turn = store.take_turn(folder)  // This keeps a sweep from finding the new folder unlocked.
  turn.sweep()
  path = folder.file(:staging, (folder.numbers(:staging).max() else 0) + 1)
  io.make_folders(path, durable: false)
  lock = io.lock("{path}/")
  (Staging { path }, lock)
}

fn Staging.remove(self) {
  io.remove_tree(@path) catch e { failures.warn("staging wasn't removed: {e}") }
}

// Staged tables are numbered from 0, and each has to be synced before it's installed.
pub fn Staging.file(self, index: Size) -> Path { "{@path}/{index}" }

// Where a loaded file's old name is moved to, so that it's removed with the folder.
pub fn Staging.aside(self, index: Size) -> Path { "{@path}/{index}.old" }

// Where a staged table is copied to, before the copy takes its place.
pub fn Staging.spare(self, index: Size) -> Path { "{@path}/{index}.copy" }

// Where one of the store's tables is linked to, so that its space is freed with the folder.
pub fn Staging.retired(self, number: Size) -> Path { "{@path}/{number}.retired" }

// Moves the staged tables in among the store's, as `first_number` and up. They don't count until a
// manifest names them.
pub fn Staging.install(self, turn: Turn, count: Size, first_number: Size) {
  folder = turn.state.folder
  for index in 0..count {
    io.rename(@file(index), folder.file(:sorted, first_number + index), durable: false)
  }

  io.sync(folder.subfolder(:sorted))
}
