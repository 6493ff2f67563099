// Works out what a load has to do and say, from the rows on disk and the rules in NOTES.md. It
// shares no code with the planner or the reports, and is meant to stay that way.
import ./commands { bytes_of, files_in, ok }
import ./manifest { Manifest }
import ./notation { quoted }

// A line of `strata levels`, with the key of every row that it stands for.
pub data Listed { level: Int, file: Text, keys: List<List<u8>>, loaded_as: Int? = none }

// The range that a load replaces.
pub data Bounds { start: List<u8>?, end: List<u8>? }

pub fn manifest_of(store: Str) -> Manifest {
  path = "{store}/manifests/{files_in("manifests", store).last() else panic("no manifest")}"
  manifest.decode(bytes_of(path), path)
}

fn keys_in(path: Str) -> List<List<u8>> {
  ok("dump {path}").lines().map(row => notation.unescape(row.cut('\t').0))
}

// The store's pieces, in the order that a read tries them.
pub fn listed_pieces(store: Str) -> List<Listed> {
  ok("levels {store}").lines().filter(line => line.starts_with("L")).map(line => {
    file = copy line.words().list()[1]
    parts = line.split('"').list()
    (first, last) = (notation.unescape(parts[1]), notation.unescape(parts[3]))
    piece = Listed {
      level: Int(line[1] - '0'),
      file,
      keys: keys_in("{store}/tables/{file}").filter(key => first <= key and key <= last),
      loaded_as: line.cut_text("loaded as sequence ").1?.to_int(),
    }

    expect line.contains(piece.contents())
    piece
  })
}

fn Listed.first(self) -> [u8] { @keys[0] }
fn Listed.last(self) -> [u8] { @keys[@keys.size - 1] }
fn Listed.span(self) -> Text { "{quoted(@first())} to {quoted(@last())}" }
fn Listed.contents(self) -> Text { "{@span()}, {@keys.size.with_noun("row", "rows")}" }
fn Listed.name(self) -> Text { "{@file} in L{@level}" }

// The key of its first row in the other's range.
pub fn Listed.first_row_in(self, other: Listed) -> List<u8>? {
  @keys.first_where(key => other.first() <= key and key <= other.last())
}

// What a load says before its last lines, and the pieces that it leaves before any compaction.
pub data Expected { report: Text = "", pieces: List<Listed> }

// `logged` has the keys that are in the log, in order.
pub fn expected_load(
  names: [Str],
  replaced: Bounds?,
  logged: [List<u8>],
  sequence: Int,
) -> Expected {
  var expected = Expected { pieces: listed_pieces("db") }
  var number = manifest_of("db").next_table_number
  files =
    names.map(name => Listed { level: 6, file: name, keys: keys_in(name), loaded_as: sequence })

  memtable = Listed { level: 0, file: "{number.zero_pad(6)}.sst", keys: logged }
  if reason_to_flush(memtable, files, replaced) is some(reason) {
    expected.report.add("flush the memtable -> L0 as {memtable.file}, {memtable.contents()}\n")
    expected.report.add("  it has an earlier write to {reason}\n")
    expected.pieces.insert(0, memtable)
    number += 1
  } else {
    expected.report.add("no flush: the memtable has no key in the load's range\n")
  }

  if replaced is some(bounds) { expected.clear(bounds) }
  for at, file in files {
    if file.keys.is_empty() {
      expected.report.add("skip {file.file}: it has no rows\n")
    } else {
      expected.place(file.file, Listed { ..file, file: "{(number + at).zero_pad(6)}.sst" })
    }
  }

  expected
}

fn Bounds.starts_after(self, key: [u8]) -> Bool { @start is some(start) and key < start }
fn Bounds.ends_by(self, key: [u8]) -> Bool { @end is some(end) and key >= end }

fn reason_to_flush(memtable: Listed, files: [Listed], replaced: Bounds?) -> Text? {
  if replaced is some(bounds) {
    key = try memtable.keys.first_where(
      key => not bounds.starts_after(key) and not bounds.ends_by(key)
    )
    return "{quoted(key)}, in the range to replace"
  }

  for file in files {
    if not file.keys.is_empty() and memtable.first_row_in(file) is some(key) {
      return "{quoted(key)}, in the range of {file.file}"
    }
  }

  none
}

fn Expected.clear(edit self, bounds: Bounds) {
  for piece in replace(edit @pieces, []) {
    if bounds.starts_after(piece.last()) or bounds.ends_by(piece.first()) {
      @pieces.push(piece)
      continue
    }

    lower = Listed { ..piece, keys: piece.keys.filter(key => bounds.starts_after(key)) }
    upper = Listed { ..piece, keys: piece.keys.filter(key => bounds.ends_by(key)) }
    kept = [lower, upper].filter(part => not part.keys.is_empty())
    if kept.is_empty() {
      @report.add("drop {piece.file} from L{piece.level}, {piece.contents()}\n")
    } else {
      dropped = piece.keys.count(key => not bounds.starts_after(key) and not bounds.ends_by(key))
      @report.add("clip {piece.name()}, dropping {dropped.with_noun("row", "rows")}\n")
      @report.add("  it keeps {kept.map(part => part.span()).join(" and ")}\n")
    }

    @pieces += kept
  }
}

fn Expected.place(edit self, name: Str, take loaded: Listed) {
  blocked_at = @pieces.find_where(piece => piece.first_row_in(loaded) is not none) else @pieces.size
  var reasons = "", passed = List<Listed>()
  for piece in @pieces[..blocked_at] {
    if piece.first() < loaded.first() and loaded.last() < piece.last() {
      reasons.add("  {piece.name()} has no row in its range, and is split around it\n")
      passed.push(Listed { ..piece, keys: piece.keys.filter(key => key < loaded.first()) })
      passed.push(Listed { ..piece, keys: piece.keys.filter(key => key > loaded.last()) })
    } else {
      passed.push(piece)
    }
  }

  if @pieces.get(blocked_at) is some(older) and older.first_row_in(loaded) is some(key) {
    loaded.level = max(older.level - 1, 0)
    reasons.add("  it has to stay above {older.name()}, which has an older row for {quoted(key)}\n")
  } else {
    reasons.add("  nothing older overlaps it, so it goes to the bottom\n")
  }

  @report.add("place {name} -> L{loaded.level} as {loaded.file}, {loaded.contents()}\n{reasons}")
  @pieces = passed + [loaded] + @pieces[blocked_at..]
}
