// Takes a load's files from their names, and gives them back if the load fails. Other programs may
// change, rename or replace the files at any moment. A load calls these in order:
//
// 1. `inspect` and `take_in`, which stage each file and leave it at its name too.
// 2. `ensure_unchanged` and `take_away`, once the store is locked.
// 3. `remove_originals` if the load is saved, or else `give_back`.
import file_details
import io
import unix { Metadata }
import ./failures
import ./folder { StoreFolder }
import ./own_folders
import ./staging { Staging }

// A name that the load was given, and what was there.
pub type Source { pub readonly path: Path, found: Metadata }

pub fn inspect(folder: StoreFolder, path: Path, keeps_source: Bool) -> Source {
  own_folders.ensure_is_foreign(path, folder.path)
  found = file_details.metadata(path, follow: false) else fail io.error(path, :missing)
  if not keeps_source { own_folders.ensure_can_move(path) }
  Source { path, found }
}

// All that's known of a file once it's been taken in.
type StagedFile {
  source: Source,
  index: Size,                // what its names in the staging folder are made from
  expected: Metadata,         // what the staged file has to go on matching
  was_exposed: Bool = false,  // it had to be copied as the load committed
}

pub type Handover { stage: read Staging, keeps_sources: Bool, files: List<StagedFile> = [] }

pub fn Handover.new(stage: Staging, keeps_sources: Bool) -> Handover {
  Handover { stage, keeps_sources }
}

// Stages the file as the next table, and opens that. It gets a second name there, where it can. A
// file that has other names or is open for writing is copied, since it could be overwritten.
pub fn Handover.take_in(edit self, source: Source) -> io.File {
  Source { path, found } = source
  (stage, index) = (@stage, @files.size)
  staged = staging.staged(index)
  can_link = not @keeps_sources and found.kind is :file and found.links == 1
  expected = if can_link and io.is_open_for_writing(path) != true and link(path, stage, staged) {
    if not is_unchanged(stage.find(staged), found) { fail io.error(path, :changed) }
    stage.folder.sync(staged)
    found
  } else {
    file = file_details.open_regular_file(path) catch e { fail io.error(path, e.reason) }
    copy_in(file, stage, staged, path)
    stage.metadata(staged)
  }

  @files.push(StagedFile { source, index, expected })
  stage.folder.open(staged)
}

// Fails if a file has been written to since it was taken in.
pub fn Handover.ensure_unchanged(self) {
  for file in @files {
    if not is_unchanged(@stage.find(file.staged()), file.expected) {
      fail io.error(file.source.path, :changed)
    }
  }
}

// A file could be overwritten through its old name, so that has to be gone before it's a table.
pub fn Handover.take_away(edit self) {
  if @keeps_sources { return }
  stage = @stage
  for file in @files { file.set_aside(stage) }

  // A move only lasts once both folders are synced, the new one first.
  stage.folder.sync()
  for file in @files { io.sync_parent(file.source.path) }

  // A copy can be trusted if its original is still unchanged after it's made.
  for edit file in @files { file.copy_if_exposed(stage) }
  @ensure_unchanged()
  for file in @files {
    if file.was_exposed {
      stage.folder.rename(file.spare(), file.staged(), durable: false)
    }
  }
}

pub fn Handover.give_back(self) {
  if @keeps_sources { return }
  for file in @files { file.put_back(@stage) }
}

// Removes the files that were to be moved, but whose copies were loaded in their place.
pub fn Handover.remove_originals(self) {
  if @keeps_sources { return }
  for file in @files {
    is_table = file.expected.is_same_file(file.source.found) and not file.was_exposed
    if not is_table { file.remove_original(@stage) }
  }
}

fn StagedFile.staged(self) -> Text { staging.staged(@index) }

// Where its old name is moved to, so that it's removed with the staging folder.
fn StagedFile.aside(self) -> Text { "{@index}.old" }

// Where the staged file is copied to, before the copy takes its place.
fn StagedFile.spare(self) -> Text { "{@index}.copy" }

// A name can't be checked and removed in one step. So it's moved to where no other program will
// take it, and checked there. If another file had taken it, such as the next night's, that goes
// back.
fn StagedFile.set_aside(self, stage: Staging) {
  if not @source.is_still_there() { return }

  // A name that can't be moved, as on another disk, is left for `remove_original`.
  aside = @aside()
  file_details.with_parent(
    @source.path,
    (parent, name) => parent.rename(name, aside, durable: false, into: stage.folder),
  ) catch io.Error(_) {}
  if not is_unchanged(stage.find(aside), @source.found) { @put_back(stage) }
}

// Makes a spare copy if another program could still write into the staged file. Its names are
// counted first, since a file that has none outside the store can't be opened again.
fn StagedFile.copy_if_exposed(edit self, stage: Staging) {
  staged = @staged()
  now = stage.metadata(staged)
  is_aside = stage.find(@aside())?.is_same_file(now) else false
  if now.links > 1 + Int(is_aside) or stage.folder.is_open_for_writing(staged) == true {
    copy_in(stage.folder.open(staged), stage, @spare(), @source.path)
    @was_exposed = true
  }
}

// This can't fail, so that one file's trouble doesn't cost the others.
fn StagedFile.put_back(self, stage: Staging) {
  (path, aside) = (@source.path, @aside())
  {
    if not stage.folder.exists(aside) { return }
    file_details.with_parent(
      path,
      (parent, name) => stage.folder.rename_new(aside, name, durable: false, into: parent),
    )
    io.sync_parent(path)
  } catch e {
    // A still newer file would have replaced this one anyway.
    if e.reason is not :exists { failures.warn("{path.display()} may have been lost: {e}") }
  }
}

// Leaves the file if a job has since begun to put new rows into it. Being open only shows that for
// a file that was closed when it was taken in, as one that's exposed later was.
fn StagedFile.remove_original(self, stage: Staging) {
  aside = @aside()
  {
    if stage.folder.exists(aside) {
      is_reopened = @was_exposed and stage.folder.is_open_for_writing(aside) == true
      if is_reopened or not is_unchanged(stage.find(aside), @source.found) { @put_back(stage) }
    } else if @source.is_still_there() {
      io.remove(@source.path)
    }
  } catch e {
    failures.warn("a loaded file may still be at its old name: {e}")
  }
}

fn Source.is_still_there(self) -> Bool {
  is_unchanged(file_details.metadata(@path, follow: false), @found)
}

fn is_unchanged(found: Metadata?, was: Metadata) -> Bool {
  found is some(now)
    and (now.device, now.inode, now.size) == (was.device, was.inode, was.size)
    and now.modified == was.modified
}

// A failure names `source`, which is the name that the user knows.
fn copy_in(file: io.File, stage: Staging, to: Str, source: Path) {
  stage.copy_in(file, to) catch e {
    // A copy fails with `busy` if the file is cut as it's read.
    fail io.error(source, if e.reason is :busy { :changed } else { e.reason })
  }
}

fn link(source: Path, stage: Staging, to: Str) -> Bool {
  file_details.with_parent(source, (parent, name) => stage.link(parent, name, to)) catch io.Error {
    reason: :denied | :missing,
    ..,
  } {
    false
  }
}
