// The names of the files in a store's folder.
import file_trees
import io
import ./failures { Refused }

// Each kind of file has a subfolder, in which the files are numbered.
pub table Kind | subfolder: Str | extension: Str {
  manifest     | "manifests"    | ".manifest"
  log          | "logs"         | ".log"
  sorted       | "tables"       | ".sst"
  staging      | "staging"      | ".staging"
}

pub fn Kind.file_name(self, number: Size) -> Text { "{number.zero_pad(6)}{@extension}" }

// Returns none if this isn't the name of a file of this kind.
pub fn Kind.number_in(self, name: Str) -> Size? {
  number = try Size.of(try (try name.strip_suffix(@extension)).parse_digits(10))
  if @file_name(number) == name { number } else { none }
}

pub data StoreFolder { path: Path }

pub fn StoreFolder.subfolder(self, kind: Kind) -> Path { "{@path}/{kind.subfolder}" }

pub fn StoreFolder.file(self, kind: Kind, number: Size) -> Path {
  "{@subfolder(kind)}/{kind.file_name(number)}"
}

pub fn StoreFolder.numbers(self, kind: Kind) -> List<Size> {
  names = io.list_names(@subfolder(kind)) catch io.Error { reason: :missing, .. } { return [] }
  names.filter_map(name => kind.number_in(name))
}

// Removes the other files of this kind, and the hidden drafts that interrupted saves leave.
pub fn StoreFolder.keep_only(self, kind: Kind, kept: Set<Size>) {
  unused = io.list_names(@subfolder(kind)).filter(name => match kind.number_in(name) {
    some(number) => not kept.has(number)
    none => file_trees.is_unfinished(name)
  })

  for name in unused { io.remove("{@subfolder(kind)}/{name}", durable: false) }
  if not unused.is_empty() { io.sync(@subfolder(kind)) }
}

// Every command holds this lock only briefly: alone to change the store, or shared to read it.
pub fn StoreFolder.lock(self, shared: Bool = false) -> io.Lock {
  // Locks don't serve their waiters in order. So a command holds a gate while it waits, which keeps
  // later ones from getting in ahead of it. There's none until the store has been made.
  _gate: io.Lock? = io.lock("{@subfolder(:manifest)}/", shared: shared) catch io.Error {
    reason: :missing | :not_folder,
    ..,
  } {
    none
  }

  io.lock("{@path}/", shared: shared) catch io.Error { reason: :missing | :not_folder, .. } {
    fail @not_a_store()
  }
}

pub fn StoreFolder.not_a_store(self) -> Refused {
  Refused { reason: "{@path.display()} isn't a store. `strata init` makes one" }
}
