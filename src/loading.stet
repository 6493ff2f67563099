// Loads sorted files. They're taken in and checked while other commands go on, and the store is
// only locked to place them and save the manifest.
import file_details
import io
import unix { Metadata }
import ./compaction
import ./compaction_jobs
import ./failures { Damaged, Refused }
import ./folder { Kind, StoreFolder }
import ./keys { Range }
import ./load_plan { Incoming, Load, Plan }
import ./staging { Staging }
import ./store
import ./tables

pub data Request {
  sources: List<Path>,
  replaced: Range?,
  keeps_sources: Bool,  // copy the files, and don't move them
}

// Checks the files where they are, and plans the load as `load` would.
pub fn preview(folder: StoreFolder, request: Request) -> (Load, Plan) {
  // A preview only reads files. Like any reader, it takes shared locks and syncs what it sees.
  claim never uses files except [files.read, io.lock, io.File.lock, io.sync]

  for source in request.sources { _ = inspect(folder, source) }
  checked = Load(request.sources.map(source => check(source, source.display())), request.replaced)
  (checked, load_plan.plan(store.snapshot(folder), checked))
}

pub fn load(folder: StoreFolder, request: Request) -> (Load, Plan) {
  // The files keep their names while they're checked and the load waits for the store, and are
  // moved away from them before it takes effect.
  claim before set_aside(_, _, _) { load_plan.plan returned _ and store.Turn.save never called }

  // A name is only removed for good once the load has been saved.
  claim before remove_source(_, _, _) { store.Turn.save returned _ }
  claim before remove_source(_, _, _) { store.SavedChange.undo never called }

  done = staging.with_staging(folder, stage => adopt(folder, request, stage))
  if compaction_jobs.is_overdue(done.1.change.layout) {
    compaction.catch_up(folder) catch e {
      failures.warn("the load is done, but the compaction after it failed: {e}")
    }
  }

  done
}

fn adopt(folder: StoreFolder, request: Request, stage: Staging) -> (Load, Plan) {
  // All of a load goes into one change, which is the one that's planned and reported.
  claim store.Turn.save.calls.size <= 1
  claim before store.Turn.save(_, change) {
    last load_plan.plan returned planned and identical(planned.change, change)
  }

  claim if succeeds {
    store.SavedChange.undo never called
      and any store.Turn.save(_, change) returned _ { identical(change, result.1.change) }
  }

  // By now any links that an interrupted load made to these files have been swept away.
  found = request.sources.map(source => inspect(folder, source))
  var files = List<Incoming>(), staged = List<Metadata>()
  for at, source in request.sources {
    staged.push(take_in(source, found[at], stage.file(at), request.keeps_sources))
    files.push(check(stage.file(at), source.display()))
  }

  checked = Load(files, request.replaced)
  turn = store.take_turn(folder)
  if find_changed(staged, at => stage.file(at)) is some(changed) {
    fail io.error(request.sources[changed], :changed)
  }

  plan = load_plan.plan(turn.state, checked)
  first_number = plan.change.next_table_number - staged.size
  stage.install(turn, staged.size, first_number)
  saved = turn.save(plan.change)

  // A table can be overwritten through its old name until that's gone, so it's checked once more.
  moved: [Path] = if request.keeps_sources { [] } else { request.sources }
  for at, source in moved { set_aside(source, found[at], stage.aside(at)) }
  installed = List.filled_by(staged.size, at => folder.file(:sorted, first_number + at))
  copied = copy_exposed(moved, installed, stage)
  if find_changed(staged, at => installed[at]) is some(changed) {
    saved.undo()
    for at, source in moved { put_back(source, stage.aside(at)) }
    fail io.error(request.sources[changed], :changed)
  }

  for at in copied { io.rename(stage.file(at), installed[at]) }
  saved.keep()
  for at, source in moved { remove_source(source, found[at], stage.aside(at)) }
  (checked, plan)
}

fn metadata(path: Path) -> Metadata {
  file_details.metadata(path, follow: false) else fail io.error(path, :missing)
}

fn is_unchanged(path: Path, was: Metadata) -> Bool {
  file_details.metadata(path, follow: false) is some(now)
    and (now.device, now.inode, now.size) == (was.device, was.inode, was.size)
    and now.modified == was.modified
}

// The position among the load's files of one that has been written to since it was taken in.
fn find_changed(staged: [Metadata], path_of: fn(Size) -> Path) -> Size? {
  for at, was in staged {
    if not is_unchanged(path_of(at), was) { return at }
  }

  none
}

fn inspect(folder: StoreFolder, source: Path) -> Metadata {
  if Kind.all.any(kind => io.is_within(source, folder.subfolder(kind))) {
    fail Refused { reason: "{source.display()} is one of the store's own files" }
  }

  metadata(source)
}

// Gives the file a second name in the store, where it can. The first is kept until the commit, so
// that a load that fails takes nothing away. A file that has other names or is open for writing
// is copied, since it could be overwritten. Returns what the staged file has to go on matching.
fn take_in(source: Path, found: Metadata, staged: Path, keeps_source: Bool) -> Metadata {
  can_link = not keeps_source and found.kind is :file and found.links == 1
  if can_link and io.is_open_for_writing(source) != true and link(source, staged) {
    if not is_unchanged(staged, found) { fail io.error(source, :changed) }
    io.sync(staged)
    found
  } else {
    // A copy fails with `busy` if the file changes as it's read.
    io.copy_file(source, staged) catch io.Error { reason: :busy, .. } {
      fail io.error(source, :changed)
    }

    metadata(staged)
  }
}

// Returns false if the disk can't link these two names, or the source has gone.
fn link(source: Path, staged: Path) -> Bool {
  file_details.make_hard_link(source, staged) catch io.Error {
    reason: :cross_device | :unsupported | :denied | :read_only | :missing,
    ..,
  } {
    return false
  }

  true
}

fn check(path: Path, name: Str) -> Incoming {
  summary = tables.open(path, name).check() catch Damaged(e) { fail Refused { reason: "{e}" } }
  Incoming { name, summary }
}

// A name can't be checked and removed in one step. So it's moved to where no other program will
// take it, and checked there. If another file had taken it, such as the next night's, that goes
// back.
fn set_aside(source: Path, found: Metadata, aside: Path) {
  if not is_unchanged(source, found) { return }

  // A name that can't be moved, as on another disk, is left for `remove_source`.
  io.rename(source, aside, durable: false) catch io.Error(_) {}
  if not is_unchanged(aside, found) { put_back(source, aside) }
}

// Stages a copy of each table that another program could still write into, to take its place.
// Returns their positions.
fn copy_exposed(sources: [Path], installed: [Path], stage: Staging) -> List<Size> {
  var copied = List<Size>()
  for at, source in sources {
    if not is_exposed(installed[at], stage.aside(at)) { continue }
    io.copy_file(installed[at], stage.file(at)) catch e {
      // `busy` means that it has changed, and then the load is undone.
      if e.reason is not :busy {
        failures.warn("{source.display()} is the store's table, and mustn't be written to: {e}")
      }

      continue
    }

    copied.push(at)
  }

  copied
}

// The names are counted first, since a file that has none outside the store can't be opened again.
fn is_exposed(path: Path, aside: Path) -> Bool {
  now = metadata(path)
  is_aside = file_details.metadata(aside, follow: false)?.is_same_file(now) else false
  now.links > 1 + Int(is_aside) or io.is_open_for_writing(path) == true
}

// This can't fail, so that one file's trouble doesn't cost the others.
fn put_back(source: Path, aside: Path) {
  {
    if not io.exists(aside) { return }
    io.rename_new(aside, source, durable: false)
    io.sync_parent(source)
  } catch e {
    // A still newer file would have replaced this one anyway.
    if e.reason is not :exists { failures.warn("{source.display()} may have been lost: {e}") }
  }
}

// Makes the loss of the old name durable, and removes one that couldn't be set aside.
fn remove_source(source: Path, found: Metadata, aside: Path) {
  {
    io.sync_parent(aside)  // A move only lasts once both folders are synced, the new one first.
    if is_unchanged(source, found) { io.remove(source) } else { io.sync_parent(source) }
  } catch e {
    failures.warn("a loaded file is still at its old name, and mustn't be written to: {e}")
  }
}
