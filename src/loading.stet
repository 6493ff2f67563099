// Loads sorted files. They're taken in and checked while other commands go on, and the store is
// only locked to place them and save the manifest.
import file_details
import io
import unix { Metadata }
import ./failures { Damaged, Refused }
import ./folder { Kind, StoreFolder, is_in_a_store }
import ./keys { Range }
import ./level_0
import ./load_plan { Incoming, Load, Plan }
import ./reading
import ./rows { Sequence }
import ./scheduling
import ./sifting { Sifted }
import ./staging { Staging }
import ./store { Committed, Snapshot, Turn }
import ./tables
import ./upkeep

pub type Purpose = add | replace(Range) | rebuild(Sequence)

fn Purpose.rebuild_number(self) -> Sequence? {
  if self is :rebuild(number) { number } else { none }
}

pub data Request {
  sources: List<Path>,
  purpose: Purpose,
  keeps_sources: Bool,  // copy the files, and don't move them
}

// What a load has done, or would do.
pub data Effect {
  load: Load,
  plan: Plan,
  kept_keys: Int?,  // for a rebuild, those written since it began
  // for a preview, the depth of a level 0 that has no room for the load
  crowded_runs: Size? = none,
}

// Checks the files where they are, and plans the load as `load` would.
pub fn preview(folder: StoreFolder, request: Request) -> Effect {
  // A preview only reads files. Like any reader, it takes shared locks and syncs what it sees.
  claim never uses files except [files.read, io.Folder.lock, io.File.lock, io.Folder.sync]

  replaced = range_to_replace(folder, request.purpose)
  for source in request.sources { _ = inspect(folder, source, request.keeps_sources) }
  checked = Load(request.sources.map(source => check(io.open(source), source.display())), replaced)
  snapshot = store.snapshot(folder)
  sifted = request.purpose.rebuild_number().map(number => sift(snapshot, number, _ => {}))
  layout = snapshot.manifest.layout
  Effect {
    load: checked,
    plan: make_plan(snapshot, checked, sifted),
    kept_keys: sifted.map(found => sifting.count_kept(snapshot, found.rebuild)),
    crowded_runs: if level_0.has_room_for_one_load(layout) { none } else { layout.level_0_runs() },
  }
}

pub fn load(folder: StoreFolder, request: Request) -> Effect {
  // The files keep their names while they're checked and the load waits for the store.
  claim never uses set_aside except [save]
  claim never uses remove_original except [save]

  // A load that has been saved never reports a failure.
  claim if fails { save never returned _ }

  done = staging.with_staging(folder, stage => adopt(folder, request, stage))
  upkeep.after_load(folder, done.plan.change.layout)
  done
}

fn adopt(folder: StoreFolder, request: Request, stage: Staging) -> Effect {
  // The load is saved once, with the files as they were checked. Any other change is a compaction
  // that makes room for it.
  claim save.calls.size <= 1
  claim never uses store.Turn.commit except [
    save,
    scheduling.take_over_compactions,
    scheduling.turn_to_load,
  ]
  claim before save(_, _, _, given, sifted, _) {
    last load_plan.Load.new returned checked
      and identical(given, checked)
      and (sifted is not none) == (request.purpose is :rebuild(_))
  }

  claim if fails { save never returned _ }
  claim if succeeds {
    any save(_, _, _, _, _, _) returned saved { identical(saved, result) }
  }

  replaced = range_to_replace(folder, request.purpose)

  // By now any links that an interrupted load made to these files have been swept away.
  found = request.sources.map(source => inspect(folder, source, request.keeps_sources))
  var files = List<Incoming>(), staged = List<Metadata>()
  for at, source in request.sources {
    staged.push(take_in(source, found[at], stage, at, request.keeps_sources))
    files.push(check(stage.folder.open(staging.staged(at)), source.display()))
  }

  checked = Load(files, replaced)
  rebuild = request.purpose.rebuild_number()
  _no_compaction = rebuild.map(_ => scheduling.take_over_compactions(folder))
  sifted = rebuild.map(number => prepare_rebuild(folder, number, stage, staged.size))
  turn = if rebuild is none { scheduling.turn_to_load(folder) } else { store.take_turn(folder) }

  save(turn, request, TakenIn { found, staged }, checked, sifted, stage)
}

// For each of a load's files, what was at its name, and what the staged file has to go on matching.
data TakenIn { found: List<Metadata>, staged: List<Metadata> }

fn save(
  take turn: Turn,
  request: Request,
  taken: TakenIn,
  checked: Load,
  sifted: Sifted?,
  stage: Staging,
) -> Effect {
  // The files are moved away from their names once the load is planned, and before it takes effect.
  claim before set_aside(_, _, _, _) {
    (load_plan.plan returned _ or load_plan.plan_rebuild returned _)
      and store.Turn.commit never called
  }

  // A name is only removed for good once the load has been saved.
  claim before remove_original(_, _, _, _, _) { store.Turn.commit returned _ }

  // All of a load goes into one change, which is the one that's planned and reported.
  claim store.Turn.commit.calls.size <= 1
  claim if fails { store.Turn.commit never returned _ }

  // This has to name the planners themselves, since theirs are the claims about what a load does.
  // Through a helper, it would allow whatever the helper did to their answer.
  claim before store.Turn.commit(committing, change) {
    if sifted is not none {
      last load_plan.plan_rebuild(state, given, _) returned planned
        and identical(state, committing.state)
        and identical(given, checked)
        and identical(planned.change, change)
    } else {
      last load_plan.plan(state, given) returned planned
        and identical(state, committing.state)
        and identical(given, checked)
        and identical(planned.change, change)
    }
  }

  claim if succeeds {
    any store.Turn.commit(_, change) returned _ { identical(change, result.plan.change) }
  }

  TakenIn { found, staged } = taken
  ensure_unchanged(request.sources, staged, stage)
  plan = make_plan(turn.state, checked, sifted)
  new_tables = staged.size + Int(plan.extract is not none)

  // A file could be overwritten through its old name, so that has to be gone before it's a table.
  moved: [Path] = if request.keeps_sources { [] } else { request.sources }
  (copied, committed) = {
    for at, source in moved { set_aside(source, found[at], stage, at) }
    sync_moves(moved, stage)
    exposed = copy_exposed(moved, stage)
    ensure_unchanged(moved, staged, stage)
    for at in exposed {
      stage.folder.rename(staging.spare(at), staging.staged(at), durable: false)
    }

    stage.install(turn, new_tables, plan.change.next_table_number - new_tables)
    (exposed, turn.commit(plan.change))
  } catch e {
    if e.may_be_partly_done {
      failures.warn("the load may have taken effect, so its files aren't put back")
    } else {
      for at, source in moved { put_back(source, stage, at) }
    }

    fail e
  }

  kept_keys = unlock_and_count(committed, sifted)
  for at, source in moved {
    is_table = staged[at].is_same_file(found[at]) and not copied.has(at)
    if not is_table {
      remove_original(source, found[at], stage, at, copied.has(at))
    }
  }

  Effect { load: checked, plan, kept_keys }
}

// Keys may be written right up to the commit, and be too many to count while writers wait. So
// they're counted afterward, when it's too late to fail.
fn unlock_and_count(take committed: Committed, sifted: Sifted?) -> Int? {
  rebuild = (try sifted).rebuild
  sifting.count_kept(committed.into_snapshot(), rebuild) catch e {
    failures.warn("the load is done, but the keys that it kept weren't counted: {e}")
    return none
  }
}

fn range_to_replace(folder: StoreFolder, purpose: Purpose) -> Range? {
  match purpose {
    :add => none
    :replace(range) => range
    :rebuild(number) => store.snapshot(folder).manifest.rebuild(number).range
  }
}

fn sift<E>(snapshot: Snapshot, number: Sequence, write: fn([u8]) fails E) -> Sifted {
  sifting.sift(reading.table_view(snapshot), snapshot.manifest.rebuild(number), write)
}

// Does the slow part of a rebuild's load, and stages any extract under `index`.
fn prepare_rebuild(folder: StoreFolder, number: Sequence, stage: Staging, index: Size) -> Sifted {
  extract = stage.create(index)
  sifted = sift(store.snapshot(folder), number, bytes => extract.add(bytes))
  extract.sync()

  // Freeing a large table is slow too. With a second name, that waits until the store is unlocked.
  for retired in sifted.replaced.union(sifted.rebuild.table_numbers()) {
    _ = stage.link(
      folder.subfolder(:sorted),
      Kind.sorted.file_name(retired),
      staging.retired(retired),
    )
  }

  sifted
}

fn make_plan(snapshot: Snapshot, checked: Load, sifted: Sifted?) -> Plan {
  claim if succeeds { result.change.follows(snapshot) }

  match sifted {
    some(found) => load_plan.plan_rebuild(snapshot, checked, found)
    none => load_plan.plan(snapshot, checked)
  }
}

fn metadata(path: Path) -> Metadata {
  file_details.metadata(path, follow: false) else fail io.error(path, :missing)
}

fn is_unchanged(found: Metadata?, was: Metadata) -> Bool {
  found is some(now)
    and (now.device, now.inode, now.size) == (was.device, was.inode, was.size)
    and now.modified == was.modified
}

fn is_still_at(path: Path, was: Metadata) -> Bool {
  is_unchanged(file_details.metadata(path, follow: false), was)
}

// Fails if a file has been written to since it was taken in.
fn ensure_unchanged(sources: [Path], staged: [Metadata], stage: Staging) {
  for at, source in sources {
    if not is_unchanged(stage.find(staging.staged(at)), staged[at]) {
      fail io.error(source, :changed)
    }
  }
}

fn inspect(folder: StoreFolder, source: Path, keeps_source: Bool) -> Metadata {
  if folder.owns(source) {
    fail Refused { reason: "{source.display()} is one of the store's own files" }
  }

  found = metadata(source)
  if not keeps_source and is_in_a_store(source) {
    fail Refused { reason: "{source.display()} is in a store's own folders. Load it with --copy" }
  }

  found
}

// Gives the file a second name in the store, where it can. The first is kept until the commit, so
// that a load that fails takes nothing away. A file that has other names or is open for writing
// is copied, since it could be overwritten. Returns what the staged file has to go on matching.
fn take_in(
  source: Path,
  found: Metadata,
  stage: Staging,
  at: Size,
  keeps_source: Bool,
) -> Metadata {
  staged = staging.staged(at)
  can_link = not keeps_source and found.kind is :file and found.links == 1
  if can_link and io.is_open_for_writing(source) != true and link(source, stage, staged) {
    if not is_unchanged(stage.find(staged), found) { fail io.error(source, :changed) }
    stage.folder.sync(staged)
    found
  } else {
    file = file_details.open_regular_file(source) catch e { fail io.error(source, e.reason) }
    copy_in(file, stage, staged, source)
    stage.metadata(staged)
  }
}

// A failure names `source`, which is the name that the user knows.
fn copy_in(file: io.File, stage: Staging, to: Str, source: Path) {
  stage.copy_in(file, to) catch e {
    // A copy fails with `busy` if the file is cut as it's read.
    fail io.error(source, if e.reason is :busy { :changed } else { e.reason })
  }
}

fn link(source: Path, stage: Staging, to: Str) -> Bool {
  file_details.with_parent(source, (parent, name) => stage.link(parent, name, to)) catch io.Error {
    reason: :denied | :missing,
    ..,
  } {
    false
  }
}

fn check(take file: io.File, name: Str) -> Incoming {
  summary = tables.in_file(file, name).check() catch Damaged(e) { fail Refused { reason: "{e}" } }
  Incoming { name, summary }
}

// A name can't be checked and removed in one step. So it's moved to where no other program will
// take it, and checked there. If another file had taken it, such as the next night's, that goes
// back.
fn set_aside(source: Path, found: Metadata, stage: Staging, at: Size) {
  if not is_still_at(source, found) { return }

  // A name that can't be moved, as on another disk, is left for `remove_original`.
  aside = staging.aside(at)
  file_details.with_parent(
    source,
    (parent, name) => parent.rename(name, aside, durable: false, into: stage.folder),
  ) catch io.Error(_) {}
  if not is_unchanged(stage.find(aside), found) { put_back(source, stage, at) }
}

// A move only lasts once both folders are synced, the new one first.
fn sync_moves(sources: [Path], stage: Staging) {
  if not sources.is_empty() { stage.folder.sync() }
  for source in sources { io.sync_parent(source) }
}

// Makes a spare copy of each staged file that another program could still write into. Returns their
// positions.
fn copy_exposed(sources: [Path], stage: Staging) -> Set<Size> {
  var copied = Set<Size>()
  for at, source in sources {
    if not is_exposed(stage, at) { continue }
    copy_in(stage.folder.open(staging.staged(at)), stage, staging.spare(at), source)
    copied.add(at)
  }

  copied
}

// The names are counted first, since a file that has none outside the store can't be opened again.
fn is_exposed(stage: Staging, at: Size) -> Bool {
  now = stage.metadata(staging.staged(at))
  is_aside = stage.find(staging.aside(at))?.is_same_file(now) else false
  now.links > 1 + Int(is_aside) or stage.folder.is_open_for_writing(staging.staged(at)) == true
}

// This can't fail, so that one file's trouble doesn't cost the others.
fn put_back(source: Path, stage: Staging, at: Size) {
  aside = staging.aside(at)
  {
    if not stage.folder.exists(aside) { return }
    file_details.with_parent(
      source,
      (parent, name) => stage.folder.rename_new(aside, name, durable: false, into: parent),
    )
    io.sync_parent(source)
  } catch e {
    // A still newer file would have replaced this one anyway.
    if e.reason is not :exists { failures.warn("{source.display()} may have been lost: {e}") }
  }
}

// Removes a file whose copy has been loaded, unless a job has since begun to put new rows into it.
// Being open only shows that if the file was closed when it was taken in.
fn remove_original(source: Path, found: Metadata, stage: Staging, at: Size, was_closed: Bool) {
  aside = staging.aside(at)
  {
    if stage.folder.exists(aside) {
      is_reopened = was_closed and stage.folder.is_open_for_writing(aside) == true
      if is_reopened or not is_unchanged(stage.find(aside), found) { put_back(source, stage, at) }
    } else if is_still_at(source, found) {
      io.remove(source)
    }
  } catch e {
    failures.warn("a loaded file may still be at its old name: {e}")
  }
}
