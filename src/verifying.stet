// Checks a whole store against its manifest.
import ./failures { Damaged }
import ./folder { Kind }
import ./keys { Range }
import ./notation { quoted }
import ./reading { View }
import ./rows { Sequence }
import ./runs { Piece, Run }
import ./store { Snapshot }
import ./tables { Mark, Table }

// Returns the number of keys that have a value.
pub fn verify(snapshot: Snapshot) -> Int {
  view = reading.flushed_view(snapshot)
  for _, pieces in snapshot.manifest.pieces().group_by(piece => piece.file) {
    check_table(view.open(pieces[0]), pieces)
  }

  for rebuild in snapshot.manifest.rebuilds {
    _ = check_order(view, rebuild.runs, rebuild.range, rebuild.sequence)
  }

  check_order(view, view.layout.runs, Range {}, snapshot.last_sequence())
}

fn check_table(source: Table, pieces: [Piece]) {
  _ = source.check()
  if not pieces.all(piece => has_row(source, piece.first) and has_row(source, piece.last)) {
    fail Damaged { file: source.name, problem: "it lacks a row that the manifest names" }
  }
}

fn has_row(source: Table, mark: Mark) -> Bool {
  position = source.seek(mark.key)
  position.row()?.key == mark.key and position.row_number == mark.row
}

// Reads go by the order of the runs, so this checks that order against the sequence numbers.
fn check_order(view: View, merged: [Run], range: Range, last_sequence: Sequence) -> Int {
  var live_keys = 0, above: Sequence = 0
  view.each_version(merged, range, (row, is_hidden) => {
    if not (1 <= row.sequence <= last_sequence) {
      fail misplaced(row.key, "has the number {row.sequence}, which was never given out")
    }

    if is_hidden and row.sequence >= above {
      fail misplaced(row.key, "from sequence {row.sequence} is beneath one from sequence {above}")
    }

    above = row.sequence
    if not is_hidden and row.value is not none { live_keys += 1 }
  })

  live_keys
}

fn misplaced(key: [u8], problem: Str) -> Damaged {
  Damaged { file: Kind.manifest.subfolder, problem: "a row for {quoted(key)} {problem}" }
}
