// Works out what `trim` has to do and say, from the rows on disk and the rules in README.md. It
// shares no code with the program, and is meant to stay that way.
import ./commands { files_in, ok }
import ./load_model { listed_pieces, manifest_of }
import ./notation

// Whether each key of the table has a value.
fn rows_in(file: Str) -> Map<List<u8>, Bool> {
  rows = ok("dump db/tables/{file}")
  Map.of(rows.lines(), row => (notation.unescape(row.cut('\t').0), not row.ends_with(`\D`)))
}

// Trims a store that has no open rebuild, and checks the report, `levels` and the files.
pub fn check_trim() {
  var pieces = listed_pieces("db"), number = manifest_of("db").next_table_number, report = ""
  for file in files_in("tables") {
    has_value = rows_in(file)
    listed = pieces.filter(piece => piece.file == file).sum(piece => piece.keys.size)
    if listed == 0 or has_value.size - listed < listed { continue }

    var kept = 0
    for edit piece in pieces {
      if piece.file != file { continue }
      if piece.level == 6 { piece.keys.retain(key => has_value.get(key) == true) }
      piece.file = "{number.zero_pad(6)}.sst"
      kept += piece.keys.size
    }

    pieces.retain(piece => not piece.keys.is_empty())
    if kept > 0 { number += 1 }
    report.add("trim {file}, keeping {kept} of {has_value.size} rows\n")
  }

  (heading, old_files) = (unlisted_lines(), files_in("tables"))
  expect ok("trim db") == if report.is_empty() { "nothing to trim\n" } else { report }
  expect listed_pieces("db") == pieces and unlisted_lines() == heading
  expect manifest_of("db").next_table_number == number
  expect Set.of(files_in("tables")) == Set.of(pieces.map(piece => piece.file))
  for file in files_in("tables") {
    if old_files.has(file) { continue }
    keys = pieces.filter(piece => piece.file == file).flat_map(piece => piece.keys)
    expect rows_in(file).keys() == keys.sorted()
  }
}

// The sequence number and the memtable.
fn unlisted_lines() -> Text {
  ok("levels db").lines().filter(line => line[0] != 'L').join("\n")
}
