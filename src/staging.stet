// A private folder in the store, where a load, a compaction or a trim gets its tables ready without
// holding up other commands. Its owner keeps it locked, so one that's unlocked was left by a crash.
import file_details
import io
import system
import unix { FileControl, Metadata }
import ./failures
import ./folder { Kind, StoreFolder }
import ./store { Turn }

pub type Staging { pub readonly folder: io.Folder, name: Text }

pub fn with_staging<T: Owned, E>(folder: StoreFolder, work: fn(Staging) -> T fails E) -> T {
  (staging, _lock) = start(folder)
  result = work(staging) catch e {
    staging.remove(folder)
    fail e
  }

  staging.remove(folder)
  result
}

fn start(folder: StoreFolder) -> (Staging, io.Lock) {
  var turn = store.take_turn(folder)  // This keeps a sweep from finding the new folder unlocked.
  turn.sweep()
  name = Kind.staging.file_name((folder.numbers(:staging).max() else 0) + 1)
  folder.subfolder(:staging).make_folders(name, durable: false)
  made = folder.subfolder(:staging).subfolder(name)
  lock = made.lock()
  (Staging { folder: made, name }, lock)
}

fn Staging.remove(self, from: StoreFolder) {
  from.subfolder(:staging).remove_tree(@name) catch e {
    failures.warn("staging wasn't removed: {e}")
  }
}

// Staged tables are numbered from 0, and each has to be synced before it's installed.
pub fn staged(index: Size) -> Text { "{index}" }

// Where one of the store's tables is linked to, so that its space is freed with the folder.
pub fn retired(number: Size) -> Text { "{number}.retired" }

pub fn Staging.find(self, name: Str) -> Metadata? { file_details.metadata_in(@folder, name) }

pub fn Staging.metadata(self, name: Str) -> Metadata {
  @find(name) else fail @folder.error(name, :missing)
}

pub fn Staging.create(self, index: Size) -> io.File { @folder.create_new(staged(index), none) }

// Gives a file a second name here. Returns false if the disk can't link the two, or it has gone.
pub fn Staging.link(self, from: io.Folder, name: Str, to: Str) -> Bool {
  match FileControl.link_in(from.handle, system.raw_name_bytes(name), @folder.handle, to) {
    :done => true
    :failed(:cross_device | :unsupported | :denied | :read_only | :missing) => false
    :failed(reason) => fail @folder.error(to, reason)
  }
}

// Saves a copy here, which lets in no user that the file doesn't.
pub fn Staging.copy_in(self, file: io.File, to: Str) {
  mode = file_details.metadata_of(file).mode & 0o777
  made = @folder.create_new(to, none, mode)
  file.fail_if_changed(() => {
    // A disk that can share the file's blocks needs no time or space for it.
    if FileControl.clone_file(file.handle, made.handle) is not :done {
      file.read_with(chunk => made.add(chunk))
    }
  })

  made.sync()
}

// Moves the staged tables in among the store's, as `first_number` and up. They don't count until a
// manifest names them.
pub fn Staging.install(self, turn: Turn, count: Size, first_number: Size) {
  tables = turn.state.folder.subfolder(:sorted)
  for index in 0..count {
    name = Kind.sorted.file_name(first_number + index)
    @folder.rename(staged(index), name, durable: false, into: tables)
  }

  tables.sync()
}
