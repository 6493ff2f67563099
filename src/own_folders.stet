// Keeps commands out of a store's own folders: manifests, logs, tables and staging, and all that's
// below them. Each command refuses a path if the place that it would change is in there, and they
// differ only in which place that is:
//
// - Moving a file removes its name. For a symbolic link that's the link, wherever it leads.
// - A build writes through a symbolic link, so it changes the name that the link leads to.
// - `init` writes inside the path, and makes any folders that are missing on the way.
import file_details
import io
import system
import ./failures { Refused }
import ./folder { Kind }

// This is Linux's limit for one path.
const most_links = 40

pub fn ensure_can_move(source: Path) {
  if has_name_inside(source) { fail refusal(source, "Load it with --copy") }
}

pub fn ensure_can_build(output: Path) {
  if has_name_inside(file_details.resolve_link(output)) {
    fail refusal(output, "Build it somewhere else")
  }
}

// The path is judged as it's spelled too. A link that's kept in there may lead out, but the store's
// upkeep could remove it, and the new store would lose its name.
pub fn ensure_can_init(path: Path) {
  end = destination(path)
  if is_spelled_inside(path) or is_spelled_inside(end) or is_really_inside(end) {
    fail refusal(path, "Make it somewhere else")
  }
}

// This is another rule. It's about the one store that's being loaded, whose files aren't taken in
// again even as a copy. So it goes by the file that would be read, and follows every link.
pub fn ensure_is_foreign(source: Path, store: Path) {
  if Kind.all.any(kind => io.is_within(source, own_folder(store, kind))) {
    fail Refused { reason: "{source.display()} is one of the store's own files" }
  }
}

fn refusal(path: Path, advice: Str) -> Refused {
  Refused { reason: "{path.display()} is in a store's own folders. {advice}" }
}

// Whether the path's last name is kept in the own folders of any store, or is one of them. It
// needn't exist, and it isn't followed if it's a link.
fn has_name_inside(path: Path) -> Bool {
  is_spelled_inside(path) or is_really_inside(real_folder_above(path))
}

// Goes by the names in the path, so it covers an own folder that's missing or is a link.
fn is_spelled_inside(path: Path) -> Bool {
  name = path.name() else return false
  above = path.parent() else "."
  (Kind.all.any(kind => kind.subfolder.bytes == name.bytes) and is_store(above))
    or is_spelled_inside(above)
}

// Goes by where the own folders of the stores above it lead, so it covers one that's been moved and
// linked to. The path mustn't have any links itself.
fn is_really_inside(real: Path) -> Bool {
  var above = copy real
  loop {
    above = above.parent() else return false
    if Kind.all.any(kind => is_within(real, own_folder(above, kind))) and is_store(above) {
      return true
    }
  }
}

// Most folders that are asked about aren't a store's, so they may lead anywhere, or nowhere.
fn is_within(path: Path, candidate: Path) -> Bool {
  own = candidate.any_links()
  (io.exists(own) and io.is_within(path, own)) catch io.Error {
    reason: :denied | :invalid | :missing | :not_folder,
    ..,
  } {
    false
  }
}

fn own_folder(store: Path, kind: Kind) -> Path { "{store}/{kind.subfolder}" }

// A store that's damaged still counts.
fn is_store(path: Path) -> Bool {
  names = io.list_names(own_folder(path, :manifest)) catch io.Error {
    reason: :missing | :not_folder,
    ..,
  } {
    return false
  }

  names.any(name => Kind.manifest.number_in(name) is not none)
}

// The nearest folder above the name that exists, with no links in its path.
fn real_folder_above(path: Path) -> Path {
  above = path.parent() else return system.any_path(io.real_path("."))
  system.any_path(io.real_path(above)) catch io.Error { reason: :missing | :not_folder, .. } {
    real_folder_above(above)
  }
}

// Where the path leads, or would if its missing folders were there. The result has no links or
// dots.
fn destination(path: Path) -> Path {
  given = path.display()
  var rest =
    names_in_reverse(if given.starts_with("/") { given } else { "{io.real_path(".")}/{given}" })
  var reached: Path = "/", links = 0
  while rest.pop() is some(name) {
    match name {
      "/" => reached = "/"
      "" | "." => {}
      ".." => reached = reached.parent() else "/"
      else => {
        next = system.any_path("{reached.display()}/{name}")
        if file_details.metadata(next, follow: false)?.kind is not some(:link) {
          reached = next
          continue
        }

        links += 1
        if links > most_links { fail io.error(path, :invalid) }
        rest += names_in_reverse(system.decode_file_name(file_details.link_target(next)))
      }
    }
  }

  reached
}

// An absolute path's first name is "/".
fn names_in_reverse(path: Str) -> List<Text> {
  var names = path.split('/').map(name => copy name).reversed()
  if path.starts_with("/") { names.push("/") }
  names
}
