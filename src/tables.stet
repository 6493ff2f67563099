// Reads and checks a sorted file, which is called a table. See FORMAT.md.
import crc
import cursor
import io
import ./failures { Damaged }
import ./notation { quoted }
import ./rows { Extent, Row }

pub const magic = "STRATA01"
pub const footer_size = 20

// Tells one table from another. The checksum is the index's, which holds those of the blocks.
pub data Identity { size: Size, checksum: u32 }

// A row's key, and the number of rows before it in its table.
pub data Mark { key: List<u8>, row: Size }

// What the store has to know about a table that isn't empty, to place it.
pub data Summary { identity: Identity, first: Mark, last: Mark }

// Two rows that are next to each other in a table.
pub data Gap { before: Mark, after: Mark }

type Source = file(io.File) | memory(List<u8>)
type Block { offset: Size, size: Size, checksum: u32, first_row: Size, last: Mark }

pub type Table {
  pub readonly name: Text,
  pub readonly identity: Identity,
  source: Source,
  blocks: List<Block>,
}

// `name` is what messages call it.
pub fn in_file(take file: io.File, name: Str) -> Table {
  size = file.size()
  read_index(:file(file), size, name)
}

pub fn in_memory(take contents: List<u8>, name: Str) -> Table {
  size = contents.size
  read_index(:memory(contents), size, name)
}

fn Source.read(self, offset: Size, size: Size, name: Str) -> List<u8> {
  found: List<u8>? = match self {
    :file(file) => file.read_exact(offset, size)
    :memory(contents) => contents.slice(offset, offset + size)
  }

  found else fail Damaged { file: name, problem: "it has been cut short" }
}

fn read_index(take source: Source, size: Size, name: Str) -> Table {
  not_a_table = Damaged { file: name, problem: "it isn't a sorted file, or it has been cut short" }
  bad_index = Damaged { file: name, problem: "its index is damaged" }

  index_end = Size.of(size - footer_size) else fail not_a_table
  footer = source.read(index_end, footer_size, name)
  if not footer.ends_with(magic) { fail not_a_table }
  index_start = Size.of(footer.load_le64(0)) else fail bad_index
  if index_start > index_end { fail bad_index }

  index = source.read(index_start, index_end - index_start, name)
  checksum = footer.load_le32(8)
  if crc.crc32c(0, index) != checksum { fail bad_index }
  blocks = (parse_index(index, index_start) catch cursor.Error(_) { none }) else fail bad_index
  Table { name, identity: Identity { size, checksum }, source, blocks }
}

// Returns none unless the blocks exactly fill the space before the index.
fn parse_index(index: [u8], space: Size) -> List<Block>? {
  var blocks = List<Block>(), fields = cursor.new(index), offset = 0, first_row = 0
  while not fields.is_at_end() {
    size = fields.varint_size()
    row_count = fields.varint_size()
    if not (1 <= row_count <= size <= space - offset) { return none }
    checksum = fields.le32()
    last = Mark { key: fields.length_prefixed(), row: first_row + row_count - 1 }
    blocks.push(Block { offset, size, checksum, first_row, last })
    offset += size
    first_row += row_count
  }

  if offset == space { blocks } else { none }
}

fn Table.damage(self, problem: Str) -> Damaged { Damaged { file: @name, problem } }

// A place in a table: at a row, or past the last one.
pub type Position {
  pub readonly row_number: Size,
  block_number: Size,
  block: List<u8> = [],
  extent: Extent? = none,
}

pub fn Position.row(self) -> Row? { (try @extent).row(@block) }

pub fn Table.row_count(self) -> Size {
  if @blocks.last() is some(block) { block.last.row + 1 } else { 0 }
}

fn Table.start_of_block(self, block_number: Size) -> Position {
  entry = @blocks.get(block_number) else return Position { row_number: @row_count(), block_number }
  block = @source.read(entry.offset, entry.size, @name)
  if crc.crc32c(0, block) != entry.checksum {
    fail @damage("the block at byte {entry.offset} doesn't match its checksum")
  }

  extent = rows.locate(block, 0) else fail @damage("row {entry.first_row + 1} is malformed")
  Position { row_number: entry.first_row, block_number, block, extent }
}

// The position of the first row whose key is `key` or later.
pub fn Table.seek(self, key: [u8]) -> Position {
  var position = @start_of_block(@blocks.partition_point(block => block.last.key < key))
  while position.row() is some(row) and row.key < key { @advance(edit position) }
  position
}

// The rows on either side of `key`, which has to be after the first row and not after the last.
pub fn Table.gap_at(self, key: [u8]) -> Gap {
  block_number = @blocks.partition_point(block => block.last.key < key)
  var before: Mark? = @blocks.get(block_number - 1)?.last
  var position = @start_of_block(block_number)
  loop {
    row = position.row() else panic("the key isn't after the last row")
    mark = Mark { key: row.key, row: position.row_number }
    if key <= mark.key {
      return Gap { before: before else panic("the key is after the first row"), after: mark }
    }

    before = mark
    @advance(edit position)
  }
}

pub fn Table.advance(self, edit position: Position) {
  extent = position.extent else panic("there's no row to advance from")
  if extent.end < position.block.size {
    position.row_number += 1
    position.extent = rows.locate(position.block, extent.end)
    if position.extent is none { fail @damage("row {position.row_number + 1} is malformed") }
    return
  }

  entry = @blocks[position.block_number]
  if entry.last.row != position.row_number or entry.last.key != extent.key(position.block) {
    fail @damage("the block at byte {entry.offset} doesn't match the index")
  }

  position = @start_of_block(position.block_number + 1)
}

// Passes on each row in turn, and fails at the first that's damaged or out of order.
pub fn Table.each_row<E>(self, visit: fn(Row) fails E) {
  var position = @start_of_block(0), previous = List<u8>()
  while position.row() is some(row) {
    number = position.row_number
    if number > 0 and row.key <= previous {
      fail @damage("row {number + 1} is out of order: {quoted(row.key)} follows {quoted(previous)}")
    }

    visit(row)
    previous.clear()
    previous.extend(row.key)
    @advance(edit position)
  }
}

// Reads and checks the whole table. Returns none if it has no rows.
pub fn Table.check(self) -> Summary? {
  @each_row(_ => {})
  start = @start_of_block(0)
  first = Mark { key: (try start.row()).key, row: 0 }
  Summary { identity: @identity, first, last: (try @blocks.last()).last }
}
