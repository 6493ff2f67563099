// A row, and its encoding in the log and in sorted files. FORMAT.md has the layout.
import leb128

// Each write and each load gets the next number, starting from 1.
pub type Sequence = u64

// The number on a row that was built outside the store. A load's number stands in for it.
pub const unassigned: Sequence = 0

// A row with no value is a deletion, which hides the older rows for its key.
pub data Row { key: [u8], value: [u8]?, sequence: Sequence = unassigned }

pub fn encode(row: Row, edit out: List<u8>) {
  leb128.put(edit out, u64(row.key.size))
  leb128.put(edit out, if row.value is some(value) { u64(value.size + 1) } else { 0 })
  leb128.put(edit out, row.sequence)
  out.extend(row.key)
  if row.value is some(value) { out.extend(value) }
}

// Where the parts of an encoded row are. Unlike a Row, it can be stored beside its bytes.
pub data Extent { key_start: Size, key_end: Size, end: Size, is_deletion: Bool, sequence: Sequence }

// Finds the row that starts at `start`. Returns none if there isn't a whole one.
pub fn locate(encoded: [u8], start: Size) -> Extent? {
  claim if result is some(row) {
    start < row.key_start <= row.key_end <= row.end <= encoded.size
  }

  var at: Int = start
  key_size = try Size.of(try leb128.read(encoded, edit at))
  value_tag = try Size.of(try leb128.read(encoded, edit at))
  sequence = try leb128.read(encoded, edit at)
  is_deletion = value_tag == 0
  end = at + key_size + if is_deletion { 0 } else { value_tag - 1 }
  if end > encoded.size { return none }
  Extent { key_start: at, key_end: at + key_size, end, is_deletion, sequence }
}

pub fn Extent.key(self, encoded: [u8]) -> [u8] {
  from encoded

  encoded[@key_start..@key_end]
}

pub fn Extent.row(self, encoded: [u8]) -> Row {
  from encoded

  value: [u8]? = if @is_deletion { none } else { encoded[@key_end..@end] }
  Row { key: @key(encoded), value, sequence: @sequence }
}

test "a row reads back, and a part of one doesn't" (key: [u8], value: [u8]?, sequence: u64) {
  row = Row { key, value, sequence }
  var encoded = List<u8>()
  encode(row, edit encoded)
  extent = try locate(encoded, 0)
  expect extent.row(encoded) == row and extent.end == encoded.size
  for size in 0..encoded.size { expect locate(encoded[..size], 0) is none }
}
