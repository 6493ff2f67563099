// A store on disk. Readers take a Snapshot of it, and writers take a Turn.
import io
import ./failures { Damaged, Refused }
import ./folder { Kind, StoreFolder }
import ./manifest { Manifest }
import ./rows { Sequence }
import ./write_log { Batch, WriteLog }

pub fn create(folder: StoreFolder, first: Manifest) {
  io.make_folders(folder.path)
  _lock = folder.lock()
  if not is_unused(folder) {
    fail Refused { reason: "{folder.path.display()} isn't empty" }
  }

  for kind in Kind.all { io.make_folders(folder.subfolder(kind)) }
  io.save(folder.file(:log, first.log_number), [])
  io.save(folder.file(:manifest, 1), first.encode())
}

// Whether the folder has nothing but what an interrupted `create` leaves.
fn is_unused(folder: StoreFolder) -> Bool {
  io.list_names(folder.path).all(name => {
    kind = Kind.all.first_where(each => each.subfolder == name) else return false
    io.list(folder.subfolder(kind))
      .all(entry => entry.name.starts_with(".") or entry.stat.size == 0)
  })
}

// The store as it was at one moment.
pub type Snapshot {
  pub readonly folder: StoreFolder,
  pub readonly manifest: Manifest,
  pub readonly log: WriteLog,
  manifest_number: Size,
}

pub fn snapshot(folder: StoreFolder) -> Snapshot {
  _lock = folder.lock(shared: true)
  read_snapshot(folder)
}

// The caller has to hold the store's lock.
fn read_snapshot(folder: StoreFolder) -> Snapshot {
  manifest_number = folder.numbers(:manifest).max() else fail folder.not_a_store()
  current = read_manifest(folder, manifest_number)
  log_name = Kind.log.file_name(current.log_number)
  contents = io.read(
    folder.file(:log, current.log_number)
  ) catch io.Error { reason: :missing, .. } {
    fail Damaged { file: log_name, problem: "it's missing" }
  }

  Snapshot { folder, manifest: current, log: write_log.parse(contents, log_name), manifest_number }
}

fn read_manifest(folder: StoreFolder, number: Size) -> Manifest {
  manifest.decode(io.read(folder.file(:manifest, number)), Kind.manifest.file_name(number))
}

pub fn Snapshot.last_sequence(self) -> Sequence {
  max(@manifest.last_sequence, @log.last_sequence() else 0)
}

// The sole right to change the store, until it's dropped.
pub unique type Turn { pub readonly state: Snapshot, appender: io.Appender, lock: io.Lock }

pub fn take_turn(folder: StoreFolder) -> Turn {
  lock = folder.lock()
  state = read_snapshot(folder)

  // A writer that was killed may have left a torn record, or a change that shows but isn't synced.
  // Nothing may be built on those until they're settled.
  io.sync(folder.subfolder(:manifest))
  var appender = io.open_appender(folder.file(:log, state.manifest.log_number))
  if appender.size > state.log.size() { appender.cut_to(state.log.size()) }
  appender.sync()
  Turn { state, appender, lock }
}

pub fn Turn.write(edit self, batch: Batch) {
  @state.log.add(batch, @state.last_sequence() + 1, record => {
    @appender.add(record)
    @appender.sync()
  })
}
