// Holds a store's folders open, and names the files in them.
import file_details
import file_trees
import io
import ./failures { Damaged, Refused }

// Each kind of file has a subfolder, in which the files are numbered.
pub table Kind | subfolder: Str | extension: Str {
  manifest     | "manifests"    | ".manifest"
  log          | "logs"         | ".log"
  sorted       | "tables"       | ".sst"
  staging      | "staging"      | ".staging"
}

pub fn Kind.file_name(self, number: Size) -> Text { "{number.zero_pad(6)}{@extension}" }

// Returns none if this isn't the name of a file of this kind.
pub fn Kind.number_in(self, name: Str) -> Size? {
  number = try Size.of(try (try name.strip_suffix(@extension)).parse_digits(10))
  if @file_name(number) == name { number } else { none }
}

// A store's folders, held open. Its files are only reached through these, and never by a path, so a
// command keeps to the store that it opened even if another takes its name.
pub type StoreFolder {
  pub readonly path: Path,
  pub readonly top: io.Folder,
  subfolders: List<Subfolder>,
}

// One that can't be opened only stops the commands that need it.
type Subfolder = open(io.Folder) | failed(io.Error)

pub type Access = read_only | editable

pub fn open(path: Path, access: Access = :editable) -> StoreFolder {
  top = match access {
    :read_only => io.Folder.open_to_read(path)
    :editable => io.Folder.open_to_edit(path)
  } catch io.Error { reason: :missing | :not_folder, .. } {
    fail not_a_store(path)
  }

  var folder = hold(path, top)
  if not folder.has_manifest() {
    if not folder.has_its_name() { fail folder.gone() }
    fail not_a_store(path)
  }

  // A copy of a store may have left out this folder, since it's empty.
  if access is :editable
      and folder.subfolders[Int(Kind.staging)] is :failed(e)
      and e.reason is :missing {
    folder.top.make_folders(Kind.staging.subfolder, durable: false)
    folder.open_subfolders()
  }

  folder
}

// Opens a folder that needn't be a store yet, and makes it if it's missing.
pub fn open_or_create(path: Path) -> StoreFolder {
  io.make_folders(path)
  hold(path, io.Folder.open_to_edit(path))
}

fn hold(path: Path, take top: io.Folder) -> StoreFolder {
  var folder = StoreFolder { path, top, subfolders: [] }
  folder.open_subfolders()
  folder
}

// Opens those that it has now.
pub fn StoreFolder.open_subfolders(edit self) {
  @subfolders = Kind.all.map(kind => Subfolder.open(open_subfolder(@path, @top, kind)) catch e {
    Subfolder.failed(e)
  })
}

// It may be a link to another place in the store.
fn open_subfolder(path: Path, top: io.Folder, kind: Kind) -> io.Folder {
  top.subfolder(kind.subfolder) catch io.Error { reason: :link, .. } {
    top.subfolder(file_details.resolve_inside_text(path, kind.subfolder, :follow))
  }
}

fn not_a_store(path: Path) -> Refused {
  Refused { reason: "{path.display()} isn't a store. `strata init` makes one" }
}

pub fn StoreFolder.subfolder(self, kind: Kind) -> read io.Folder {
  match @subfolders[Int(kind)] {
    :open(subfolder) => subfolder
    :failed(e) => fail e
  }
}

// Opens a file that the store has to have.
pub fn StoreFolder.open_file(self, kind: Kind, number: Size) -> io.File {
  name = kind.file_name(number)
  @subfolder(kind).open(name) catch io.Error { reason: :missing, .. } {
    if @is_gone() { fail @gone() }
    fail Damaged { file: name, problem: "it's missing" }
  }
}

pub fn StoreFolder.has_file(self, kind: Kind, number: Size) -> Bool {
  @subfolder(kind).exists(kind.file_name(number))
}

pub fn StoreFolder.save(self, kind: Kind, number: Size, contents: [u8]) {
  @subfolder(kind).save(kind.file_name(number), contents)
}

pub fn StoreFolder.numbers(self, kind: Kind) -> List<Size> {
  names = @subfolder(kind).list_names() catch io.Error { reason: :missing, .. } { return [] }
  names.filter_map(name => kind.number_in(name))
}

// Removes the other files of this kind, and the hidden drafts that interrupted saves leave.
pub fn StoreFolder.keep_only(self, kind: Kind, kept: Set<Size>) {
  subfolder = @subfolder(kind)
  unused = subfolder.list_names().filter(name => match kind.number_in(name) {
    some(number) => not kept.has(number)
    none => file_trees.is_unfinished(name)
  })

  for name in unused { subfolder.remove(name, durable: false) }
  if not unused.is_empty() { subfolder.sync() }
}

fn StoreFolder.has_manifest(self) -> Bool {
  manifests = @numbers(:manifest) catch io.Error { reason: :not_folder, .. } { return false }
  not manifests.is_empty()
}

fn StoreFolder.has_its_name(self) -> Bool {
  named = file_details.metadata(@path, follow: true) else return false
  named.is_same_file(file_details.metadata_of(@top))
}

// Whether the store has been removed, or has lost its name and so may be being removed.
pub fn StoreFolder.is_gone(self) -> Bool { not (@has_its_name() and @has_manifest()) }

pub fn StoreFolder.gone(self) -> io.Error { io.error(@path, :changed) }
