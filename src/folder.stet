// The names of the files in a store's folder.
import file_trees
import io
import system
import ./failures { Refused }

// Each kind of file has a subfolder, in which the files are numbered.
pub table Kind | subfolder: Str | extension: Str {
  manifest     | "manifests"    | ".manifest"
  log          | "logs"         | ".log"
  sorted       | "tables"       | ".sst"
  staging      | "staging"      | ".staging"
}

pub fn Kind.file_name(self, number: Size) -> Text { "{number.zero_pad(6)}{@extension}" }

// Returns none if this isn't the name of a file of this kind.
pub fn Kind.number_in(self, name: Str) -> Size? {
  number = try Size.of(try (try name.strip_suffix(@extension)).parse_digits(10))
  if @file_name(number) == name { number } else { none }
}

pub data StoreFolder { path: Path }

pub fn StoreFolder.subfolder(self, kind: Kind) -> Path { "{@path}/{kind.subfolder}" }

pub fn StoreFolder.file(self, kind: Kind, number: Size) -> Path {
  "{@subfolder(kind)}/{kind.file_name(number)}"
}

pub fn StoreFolder.numbers(self, kind: Kind) -> List<Size> {
  names = io.list_names(@subfolder(kind)) catch io.Error { reason: :missing, .. } { return [] }
  names.filter_map(name => kind.number_in(name))
}

// Removes the other files of this kind, and the hidden drafts that interrupted saves leave.
pub fn StoreFolder.keep_only(self, kind: Kind, kept: Set<Size>) {
  unused = io.list_names(@subfolder(kind)).filter(name => match kind.number_in(name) {
    some(number) => not kept.has(number)
    none => file_trees.is_unfinished(name)
  })

  for name in unused { io.remove("{@subfolder(kind)}/{name}", durable: false) }
  if not unused.is_empty() { io.sync(@subfolder(kind)) }
}

// Every command holds this lock only briefly: alone to change the store, or shared to read it.
pub fn StoreFolder.lock(self, shared: Bool = false) -> io.Lock {
  // Locks don't serve their waiters in order. So a command holds a gate while it waits, which keeps
  // later ones from getting in ahead of it. There's none until the store has been made.
  _gate: io.Lock? = io.lock("{@subfolder(:manifest)}/", shared: shared) catch io.Error {
    reason: :missing | :not_folder,
    ..,
  } {
    none
  }

  io.lock("{@path}/", shared: shared) catch io.Error { reason: :missing | :not_folder, .. } {
    fail @not_a_store()
  }
}

pub fn StoreFolder.not_a_store(self) -> Refused {
  Refused { reason: "{@path.display()} isn't a store. `strata init` makes one" }
}

// A store that's damaged still counts.
fn StoreFolder.is_store(self) -> Bool {
  manifests = @numbers(:manifest) catch io.Error { reason: :not_folder, .. } { return false }
  not manifests.is_empty()
}

// Whether the name is in the own folders of any store, or is one of them. It needn't exist. If it's
// a symbolic link, this goes by where the link is kept.
pub fn is_in_a_store(path: Path) -> Bool {
  passes_through_store(path) or is_owned(real_folder_above(path))
}

// Goes by the names in the path, so it covers an own folder that's missing or is a link.
fn passes_through_store(path: Path) -> Bool {
  name = path.name() else return false
  above = StoreFolder { path: path.parent() else "." }
  (Kind.all.any(kind => kind.subfolder.bytes == name.bytes) and above.is_store())
    or passes_through_store(above.path)
}

// Whether a store above this folder has it within one of its own.
fn is_owned(real: Path) -> Bool {
  var above = copy real
  loop {
    above = above.parent() else return false
    store = StoreFolder { path: above }
    if Kind.all.any(kind => store.holds(kind, real)) and store.is_store() { return true }
  }
}

// Most folders that are asked aren't stores, so their links may lead anywhere, or nowhere.
fn StoreFolder.holds(self, kind: Kind, path: Path) -> Bool {
  own = @subfolder(kind).any_links()
  (io.exists(own) and io.is_within(path, own)) catch io.Error {
    reason: :denied | :invalid | :missing | :not_folder,
    ..,
  } {
    false
  }
}

// The nearest folder above the name that exists, with no links in its path.
fn real_folder_above(path: Path) -> Path {
  above = path.parent() else return system.any_path(io.real_path("."))
  system.any_path(io.real_path(above)) catch io.Error { reason: :missing | :not_folder, .. } {
    real_folder_above(above)
  }
}
