// Writes a sorted file: blocks of rows, an index of the blocks, and a footer. See FORMAT.md.
import crc
import cursor
import leb128
import ./rows { Row }
import ./tables { Identity, Mark, Summary }

const default_block_size = 16 * 1024

pub type TableWriter {
  block_size: Size,
  block: List<u8> = [],
  rows_in_block: Size = 0,
  index: List<u8> = [],
  first_key: List<u8> = [],
  last_key: List<u8> = [],
  row_count: Size = 0,
  written_bytes: Size = 0,
}

pub fn TableWriter.new(block_size: Size = default_block_size) -> TableWriter {
  TableWriter { block_size }
}

// The size of the rows so far.
pub fn TableWriter.size(self) -> Size { @written_bytes + @block.size }

// Whether a row with this key may come next.
pub fn TableWriter.accepts(self, key: [u8]) -> Bool { @row_count == 0 or @last_key < key }

// Adds a row, and passes each finished piece of the file to `write`.
pub fn TableWriter.add<E>(edit self, row: Row, write: fn([u8]) fails E) {
  require @accepts(row.key)

  if @row_count == 0 { @first_key = row.key }
  @last_key.clear()
  @last_key.extend(row.key)
  rows.encode(row, edit @block)
  @rows_in_block += 1
  @row_count += 1
  if @block.size >= @block_size { @end_block(write) }
}

fn TableWriter.end_block<E>(edit self, write: fn([u8]) fails E) {
  write(@block)
  leb128.put(edit @index, u64(@block.size))
  leb128.put(edit @index, u64(@rows_in_block))
  @index.put_le32(crc.crc32c(0, @block))
  cursor.put_length_prefixed(edit @index, @last_key)
  @written_bytes += @block.size
  @block.clear()
  @rows_in_block = 0
}

// Writes the rest of the file. Returns none if it has no rows.
pub fn TableWriter.finish<E>(edit self, write: fn([u8]) fails E) -> Summary? {
  if @rows_in_block > 0 { @end_block(write) }
  checksum = crc.crc32c(0, @index)
  write(concat([@index, u64(@written_bytes).le_bytes(), checksum.le_bytes(), tables.magic]))
  if @row_count == 0 { return none }
  Summary {
    identity: Identity { size: @written_bytes + @index.size + tables.footer_size, checksum },
    first: Mark { key: @first_key, row: 0 },
    last: Mark { key: @last_key, row: @row_count - 1 },
  }
}
