// A store's folder, and the names of the files in it.
import file_details
import file_trees
import io
import system
import ./failures { Damaged, Refused }

// This is Linux's limit for one path.
const most_links = 40

// Each kind of file has a subfolder, in which the files are numbered.
pub table Kind | subfolder: Str | extension: Str {
  manifest     | "manifests"    | ".manifest"
  log          | "logs"         | ".log"
  sorted       | "tables"       | ".sst"
  staging      | "staging"      | ".staging"
}

pub fn Kind.file_name(self, number: Size) -> Text { "{number.zero_pad(6)}{@extension}" }

// Returns none if this isn't the name of a file of this kind.
pub fn Kind.number_in(self, name: Str) -> Size? {
  number = try Size.of(try (try name.strip_suffix(@extension)).parse_digits(10))
  if @file_name(number) == name { number } else { none }
}

// A store's folders, held open. Its files are only reached through these, and never by a path, so a
// command keeps to the store that it opened even if another takes its name.
pub type StoreFolder { path: Path, pub readonly top: io.Folder, subfolders: List<Subfolder> }

// One that can't be opened only stops the commands that need it.
type Subfolder = open(io.Folder) | failed(io.Error)

pub type Access = read_only | editable

pub fn open(path: Path, access: Access = :editable) -> StoreFolder {
  top = match access {
    :read_only => io.Folder.open_to_read(path)
    :editable => io.Folder.open_to_edit(path)
  } catch io.Error { reason: :missing | :not_folder, .. } {
    fail not_a_store(path)
  }

  var folder = hold(path, top)
  if not folder.has_manifest() {
    if not folder.has_its_name() { fail folder.gone() }
    fail not_a_store(path)
  }

  // A copy of a store may have left out this folder, since it's empty.
  if access is :editable
      and folder.subfolders[Int(Kind.staging)] is :failed(e)
      and e.reason is :missing {
    folder.top.make_folders(Kind.staging.subfolder, durable: false)
    folder.open_subfolders()
  }

  folder
}

// Opens a folder that needn't be a store yet, and makes it if it's missing.
pub fn open_or_create(path: Path) -> StoreFolder {
  end = destination(path)
  if passes_through_store(path) or passes_through_store(end) or is_owned(end) {
    fail Refused { reason: "{path.display()} is in a store's own folders. Make it somewhere else" }
  }

  io.make_folders(path)
  hold(path, io.Folder.open_to_edit(path))
}

fn hold(path: Path, take top: io.Folder) -> StoreFolder {
  var folder = StoreFolder { path, top, subfolders: [] }
  folder.open_subfolders()
  folder
}

// Opens those that it has now.
pub fn StoreFolder.open_subfolders(edit self) {
  @subfolders = Kind.all.map(kind => Subfolder.open(open_subfolder(@path, @top, kind)) catch e {
    Subfolder.failed(e)
  })
}

// It may be a link to another place in the store.
fn open_subfolder(path: Path, top: io.Folder, kind: Kind) -> io.Folder {
  top.subfolder(kind.subfolder) catch io.Error { reason: :link, .. } {
    top.subfolder(file_details.resolve_inside_text(path, kind.subfolder, :follow))
  }
}

fn not_a_store(path: Path) -> Refused {
  Refused { reason: "{path.display()} isn't a store. `strata init` makes one" }
}

pub fn StoreFolder.subfolder(self, kind: Kind) -> read io.Folder {
  match @subfolders[Int(kind)] {
    :open(subfolder) => subfolder
    :failed(e) => fail e
  }
}

// Opens a file that the store has to have.
pub fn StoreFolder.open_file(self, kind: Kind, number: Size) -> io.File {
  name = kind.file_name(number)
  @subfolder(kind).open(name) catch io.Error { reason: :missing, .. } {
    if @is_gone() { fail @gone() }
    fail Damaged { file: name, problem: "it's missing" }
  }
}

pub fn StoreFolder.has_file(self, kind: Kind, number: Size) -> Bool {
  @subfolder(kind).exists(kind.file_name(number))
}

pub fn StoreFolder.save(self, kind: Kind, number: Size, contents: [u8]) {
  @subfolder(kind).save(kind.file_name(number), contents)
}

pub fn StoreFolder.numbers(self, kind: Kind) -> List<Size> {
  names = @subfolder(kind).list_names() catch io.Error { reason: :missing, .. } { return [] }
  names.filter_map(name => kind.number_in(name))
}

// Removes the other files of this kind, and the hidden drafts that interrupted saves leave.
pub fn StoreFolder.keep_only(self, kind: Kind, kept: Set<Size>) {
  subfolder = @subfolder(kind)
  unused = subfolder.list_names().filter(name => match kind.number_in(name) {
    some(number) => not kept.has(number)
    none => file_trees.is_unfinished(name)
  })

  for name in unused { subfolder.remove(name, durable: false) }
  if not unused.is_empty() { subfolder.sync() }
}

fn StoreFolder.has_manifest(self) -> Bool {
  manifests = @numbers(:manifest) catch io.Error { reason: :not_folder, .. } { return false }
  not manifests.is_empty()
}

fn StoreFolder.has_its_name(self) -> Bool {
  named = file_details.metadata(@path, follow: true) else return false
  named.is_same_file(file_details.metadata_of(@top))
}

// Whether the store has been removed, or has lost its name and so may be being removed.
pub fn StoreFolder.is_gone(self) -> Bool { not (@has_its_name() and @has_manifest()) }

pub fn StoreFolder.gone(self) -> io.Error { io.error(@path, :changed) }

// Whether the path leads into one of this store's own folders.
pub fn StoreFolder.owns(self, path: Path) -> Bool {
  Kind.all.any(kind => io.is_within(path, kind.folder_in(@path)))
}

fn Kind.folder_in(self, store: Path) -> Path { "{store}/{@subfolder}" }

// A store that's damaged still counts.
fn is_store(path: Path) -> Bool {
  names = io.list_names(Kind.manifest.folder_in(path)) catch io.Error {
    reason: :missing | :not_folder,
    ..,
  } {
    return false
  }

  names.any(name => Kind.manifest.number_in(name) is not none)
}

// Whether the name is in the own folders of any store, or is one of them. It needn't exist. If it's
// a symbolic link, this goes by where the link is kept.
pub fn is_in_a_store(path: Path) -> Bool {
  passes_through_store(path) or is_owned(real_folder_above(path))
}

// Goes by the names in the path, so it covers an own folder that's missing or is a link.
fn passes_through_store(path: Path) -> Bool {
  name = path.name() else return false
  above = path.parent() else "."
  (Kind.all.any(kind => kind.subfolder.bytes == name.bytes) and is_store(above))
    or passes_through_store(above)
}

// Whether a store above this folder has it within one of its own.
fn is_owned(real: Path) -> Bool {
  var above = copy real
  loop {
    above = above.parent() else return false
    if Kind.all.any(kind => holds(above, kind, real)) and is_store(above) { return true }
  }
}

// Most folders that are asked aren't stores, so their links may lead anywhere, or nowhere.
fn holds(store: Path, kind: Kind, path: Path) -> Bool {
  own = kind.folder_in(store).any_links()
  (io.exists(own) and io.is_within(path, own)) catch io.Error {
    reason: :denied | :invalid | :missing | :not_folder,
    ..,
  } {
    false
  }
}

// The nearest folder above the name that exists, with no links in its path.
fn real_folder_above(path: Path) -> Path {
  above = path.parent() else return system.any_path(io.real_path("."))
  system.any_path(io.real_path(above)) catch io.Error { reason: :missing | :not_folder, .. } {
    real_folder_above(above)
  }
}

// Where the path leads, or would if its missing folders were there. The result has no links or
// dots.
fn destination(path: Path) -> Path {
  given = path.display()
  var rest =
    names_in_reverse(if given.starts_with("/") { given } else { "{io.real_path(".")}/{given}" })
  var reached: Path = "/", links = 0
  while rest.pop() is some(name) {
    match name {
      "/" => reached = "/"
      "" | "." => {}
      ".." => reached = reached.parent() else "/"
      else => {
        next = system.any_path("{reached.display()}/{name}")
        if file_details.metadata(next, follow: false)?.kind is not some(:link) {
          reached = next
          continue
        }

        links += 1
        if links > most_links { fail io.error(path, :invalid) }
        rest += names_in_reverse(system.decode_file_name(file_details.link_target(next)))
      }
    }
  }

  reached
}

// An absolute path's first name is "/".
fn names_in_reverse(path: Str) -> List<Text> {
  var names = path.split('/').map(name => copy name).reversed()
  if path.starts_with("/") { names.push("/") }
  names
}
