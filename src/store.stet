// A store on disk. Readers take a Snapshot of it, and writers take a Turn.
import file_details
import file_trees
import io
import ./failures { Refused }
import ./folder { Kind, StoreFolder }
import ./keys
import ./layout { Layout }
import ./locks
import ./manifest { Manifest }
import ./own_folders
import ./reading { Unflushed, View }
import ./rebuilds { Rebuild }
import ./rows { Sequence }
import ./runs { Run }
import ./write_log { Batch, WriteLog }

pub fn create(path: Path, first: Manifest) {
  own_folders.ensure_can_init(path)
  var found = folder.open_or_create(path)
  _lock = locks.queue_for_state(found)
  found.open_subfolders()  // Another `create` may have had the lock first.
  if not found.numbers(:manifest).is_empty() {
    // An earlier `create` may have stopped just short of this.
    found.subfolder(:manifest).sync()
    fail Refused { reason: "{path.display()} is a store already" }
  }

  if not is_unused(found) { fail Refused { reason: "{path.display()} isn't empty" } }

  // Other commands open these in order, so one that finds the first finds them all.
  for kind in reverse Kind.all { found.top.make_folders(kind.subfolder) }
  found.open_subfolders()
  found.save(:log, first.log_number, [])
  found.save(:manifest, 1, first.encode())
}

// Whether the folder has nothing but what an interrupted `create` leaves.
fn is_unused(folder: StoreFolder) -> Bool {
  folder.top.list_names().all(name => {
    kind = Kind.all.first_where(each => each.subfolder == name) else return false
    folder.subfolder(kind)
      .list()
      .all(entry => file_trees.is_unfinished(entry.name) or entry.stat.size == 0)
  })
}

// The store as it was at one moment. Its tables stay on disk for as long as it's held.
pub type Snapshot {
  pub readonly folder: read StoreFolder,
  pub readonly manifest: Manifest,
  pub readonly log: WriteLog,
  manifest_number: Size,
  pin: io.File,  // the manifest's file, with a shared lock that tells `sweep` it's in use
}

pub fn snapshot(folder: StoreFolder) -> Snapshot {
  _lock = locks.queue_for_state(folder, shared: true)
  read_snapshot(folder)
}

// This is far quicker than a snapshot, but doesn't keep the tables on disk.
pub fn current_manifest(folder: StoreFolder) -> Manifest {
  _lock = locks.queue_for_state(folder, shared: true)
  read_manifest(folder, current_number(folder))
}

// The caller has to hold the store's lock.
fn read_snapshot(folder: StoreFolder) -> Snapshot {
  manifest_number = current_number(folder)

  // A command that was killed may have left a manifest that shows but isn't synced. Once anyone has
  // seen it, or written after it, a power cut mustn't undo it.
  folder.subfolder(:manifest).sync()
  current = read_manifest(folder, manifest_number)
  contents = folder.open_file(:log, current.log_number).read_all()
  pin = folder.open_file(:manifest, manifest_number)
  pin.lock(shared: true)
  log = write_log.parse(contents, Kind.log.file_name(current.log_number))
  Snapshot { folder, manifest: current, log, manifest_number, pin }
}

fn current_number(folder: StoreFolder) -> Size {
  folder.numbers(:manifest).max() else fail folder.gone()
}

fn read_manifest(folder: StoreFolder, number: Size) -> Manifest {
  manifest.decode(folder.open_file(:manifest, number).read_all(), Kind.manifest.file_name(number))
}

// Lets a sweep remove the snapshot's tables, so they mustn't be read after this.
pub fn Snapshot.release(self) { @pin.unlock() }

pub fn Snapshot.last_sequence(self) -> Sequence {
  claim result >= @manifest.last_sequence
  claim every logged: Sequence {
    if @log.has_sequence(logged) { result >= logged }
  }

  max(@manifest.last_sequence, @log.last_sequence() else 0)
}

// The sole right to change the store, until it's dropped.
pub unique type Turn { pub readonly state: Snapshot, appender: io.Appender, lock: io.Lock }

pub fn take_turn(folder: StoreFolder, take since: Bookmark? = none) -> Turn {
  lock = locks.queue_for_state(folder)
  (state, opened) = (if take since is some(bookmark) { bookmark.resume() } else { none })
    else read_to_append(folder)

  // A writer that was killed may have left a torn record, or a whole one that isn't synced. Those
  // are settled first, so that only the log's last record can ever be torn. The warning comes
  // before the cut, so that no kill can come between a loss and its report.
  var appender = opened
  if appender.size > state.log.size() {
    damage = state.log.describe_damage(appender.size - state.log.size())
    failures.warn("{damage}, so they're discarded")
    appender.cut_to(state.log.size())
  }

  appender.sync()
  Turn { state, appender, lock }
}

fn read_to_append(folder: StoreFolder) -> (Snapshot, io.Appender) {
  state = read_snapshot(folder)
  appender = folder.subfolder(:log).open_appender(state.log.name)
  (state, appender)
}

pub fn Turn.write(edit self, batch: Batch) {
  // A write is later than every load and write before it.
  claim if succeeds {
    @state.last_sequence() > (old @state).last_sequence()
      and @state.log.has_sequence(@state.last_sequence())
  }

  @state.log.add(batch, @state.last_sequence() + 1, record => {
    @appender.add(record)
    @appender.sync()
  })
}

// The store as a turn left it, which saves the next turn from reading all of it again.
pub unique type Bookmark { state: Snapshot, log_file: io.Bookmark? }

pub fn Turn.into_bookmark(take self) -> Bookmark {
  @state.release()
  Turn { state, appender, lock } = take self
  log_file = appender.into_bookmark()
  _ = take lock
  Bookmark { state, log_file }
}

// Under one manifest, the log only grows, unless it's damaged. Returns none if more has changed.
fn Bookmark.resume(take self) -> (Snapshot, io.Appender)? {
  var state = take @state
  folder = state.folder
  name = Kind.manifest.file_name(current_number(folder))
  current = try file_details.metadata_in(folder.subfolder(:manifest), name)
  if not current.is_same_file(file_details.metadata_of(state.pin)) { return none }
  if not folder.has_file(:log, state.manifest.log_number) { return none }

  appender = folder.subfolder(:log).open_appender(state.log.name, take @log_file)
  if appender.change is :other { return none }
  added_size = try Size.of(appender.size - state.log.size())
  state.log.read_on(try appender.file.read_exact(state.log.size(), added_size))
  state.pin.lock(shared: true)
  (state, appender)
}

// What a turn changes in the manifest.
pub data Change {
  layout: Layout,
  next_table_number: Size,
  last_sequence: Sequence,
  flushed: Unflushed? = none,  // the whole memtable, if the layout has taken it in
  opened: Rebuild? = none,
  closed: Sequence? = none,                      // the rebuild that's loaded or abandoned
  redirected: Map<Sequence, List<Run>> = Map(),  // new runs for these open rebuilds to read
}

// A change to this layout, which takes the next numbers for its new tables. All else stays.
pub fn Change.new(state: Snapshot, take layout: Layout, new_tables: Size = 0) -> Change {
  Change {
    layout,
    next_table_number: state.manifest.next_table_number + new_tables,
    last_sequence: state.manifest.last_sequence,
  }
}

// The same for a view's layout. If that has taken in the memtable, the change flushes it, under the
// number before the new tables'.
pub fn Change.of_view(
  state: Snapshot,
  take view: View,
  last_sequence: Sequence,
  new_tables: Size = 0,
) -> Change {
  View { layout, unflushed, .. } = take view
  Change {
    ..Change(state, layout, Int(unflushed is not none) + new_tables),
    last_sequence,
    flushed: unflushed,
  }
}

// Whether no sequence number or table number could be given out again after the change, and any
// rebuild that it opens has a new number and a range of its own.
pub spec fn Change.follows(self, state: Snapshot) -> Bool {
  @next_table_number >= state.manifest.next_table_number
    and @last_sequence >= state.manifest.last_sequence
    and if @flushed is some(memtable) {
      @last_sequence >= state.last_sequence()
        and state.manifest.next_table_number <= memtable.number < @next_table_number
    } else {
      true
    }
    and if @opened is some(rebuild) {
      state.last_sequence() < rebuild.sequence <= @last_sequence
        and every other in state.manifest.rebuilds { keys.are_disjoint(other.range, rebuild.range) }
    } else {
      true
    }
}

// Makes the change by saving one manifest. Any new tables, apart from the flushed one, have to be
// durable already. After a failure the change hasn't been made, unless the error says
// `may_be_partly_done`.
pub fn Turn.commit(take self, change: Change) -> Committed {
  proved require change.follows(@state)

  folder = @state.folder
  var next = Manifest {
    ..@state.manifest,
    layout: change.layout,
    next_table_number: change.next_table_number,
    last_sequence: change.last_sequence,
  }

  next.rebuilds.retain(open => open.sequence != change.closed)
  for edit open in next.rebuilds {
    if change.redirected.get(open.sequence) is some(stack) { open.runs = stack }
  }

  if change.opened is some(rebuild) { next.rebuilds.push(rebuild) }
  if change.flushed is some(memtable) {
    next.log_number += 1
    folder.save(:sorted, memtable.number, memtable.contents)
    folder.save(:log, next.log_number, [])
  }

  number = @state.manifest_number + 1
  @state.release()
  folder.save(:manifest, number, next.encode()) catch e {
    // If only the last sync failed, the manifest is in place.
    fail io.Error {
      ..e,
      may_be_partly_done: folder.has_file(:manifest, number) catch io.Error(_) { true },
    }
  }

  sweep(folder, next, number) catch e { failures.warn("unused files weren't removed: {e}") }
  Committed { folder, lock: take @lock }
}

// A turn whose change is saved. It keeps other commands out until it's dropped.
pub unique type Committed { folder: read StoreFolder, lock: io.Lock }

pub fn Committed.unlock(take self) {}

// The store just as the change left it.
pub fn Committed.into_snapshot(take self) -> Snapshot { read_snapshot(@folder) }

pub fn Turn.flush(take self) {
  view = reading.flushed_view(@state)
  if view.unflushed is none { return }
  change = Change.of_view(@state, view, @state.last_sequence())
  @commit(change).unlock()
}

pub fn Turn.sweep(self) {
  sweep(@state.folder, @state.manifest, @state.manifest_number)
}

// Removes the files that neither the current manifest nor any snapshot needs. The caller has to
// hold the store's lock alone, and the current manifest has to be durable.
fn sweep(folder: StoreFolder, current: Manifest, manifest_number: Size) {
  var manifests = Set.of([manifest_number]), tables = current.table_numbers()
  for number in folder.numbers(:manifest) {
    if number != manifest_number and is_pinned(folder, number) {
      manifests.add(number)
      tables.add_all(read_manifest(folder, number).table_numbers())
    }
  }

  folder.keep_only(:manifest, manifests)
  folder.keep_only(:sorted, tables)
  folder.keep_only(:log, Set.of([current.log_number]))
  for number in folder.numbers(:staging) {
    (staging, name) = (folder.subfolder(:staging), Kind.staging.file_name(number))
    if not is_in_use(staging, name) { staging.remove_tree(name) }
  }
}

fn is_pinned(folder: StoreFolder, manifest_number: Size) -> Bool {
  folder.open_file(:manifest, manifest_number).lock(0s) catch io.Error { reason: :busy, .. } {
    return true
  }

  false
}

// Its owner may be removing it.
fn is_in_use(staging: io.Folder, name: Str) -> Bool {
  locks.is_locked(staging.subfolder(name)) catch io.Error { reason: :missing, .. } { false }
}
