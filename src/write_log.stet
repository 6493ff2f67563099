// The write log, which holds the writes that aren't in a table yet. Each record is one batch, and
// is synced before the next is added, so a crash can only tear the last. See FORMAT.md.
import crc
import ./failures { Damaged }
import ./keys { Range }
import ./rows { Row, Sequence }
import ./table_writer { TableWriter }
import ./tables { Summary }

const header_size = 24

// Rows that are written together or not at all. Of two with the same key, the later wins.
pub type Batch { encoded: List<u8> = [], pub readonly row_count: Size = 0 }

pub fn Batch.new() -> Batch { Batch {} }

pub fn Batch.add(edit self, row: Row) {
  rows.encode(row, edit @encoded)
  @row_count += 1
}

type Record { sequence: Sequence, start: Size, end: Size, checksum: u32 }

pub type WriteLog {
  pub readonly name: Text,
  contents: List<u8>,                      // without any end that can't be read
  pub readonly unreadable_size: Size = 0,  // the size of that end
  records: List<Record> = [],
  highest_sequence: Sequence = 0,
}
  claim every record in @records { record.sequence <= @highest_sequence }
  claim if @records.is_empty() { @highest_sequence == 0 } else { @has_sequence(@highest_sequence) }

pub fn parse(take contents: List<u8>, name: Str) -> WriteLog {
  var log = WriteLog { name, contents }
  log.find_records(0)
  log
}

// Takes in the bytes that the file has after `size()`.
pub fn WriteLog.read_on(edit self, added: [u8]) {
  start = @size()
  @contents.extend(added)
  @find_records(start)
}

// Damage with no sound record after it can't be told from a torn write, so it's left out.
fn WriteLog.find_records(edit self, start: Size) {
  var at = start
  while read_record(@contents, at, @name) is some(record) {
    @push(record)
    at = record.end
  }

  // A record's rows may hold any bytes, even those of a record.
  for later in (read_header(@contents, at, @name)?.end else at + 1)..@contents.size {
    if read_record(@contents, later, @name) is not none {
      fail Damaged { file: @name, problem: "the record at byte {at} is damaged" }
    }
  }

  @unreadable_size = @contents.size - at
  @contents.truncate(at)
}

fn WriteLog.push(edit self, record: Record) {
  @records.push(record)
  @highest_sequence = max(@highest_sequence, record.sequence)
}

// The checksum covers where the header belongs, so that bytes from elsewhere can't pass for one.
fn header_checksum(fields: [u8], at: Size, name: Str) -> u32 {
  crc.crc32c(crc.crc32c(crc.crc32c(0, name), u64(at).le_bytes()), fields)
}

// Returns none unless there's a good header at `at`, with room after it for its rows.
fn read_header(contents: [u8], at: Size, name: Str) -> Record? {
  header = try contents.slice(at, at + header_size)
  start = at + header_size
  size = try Size.of(header.load_le64(0))
  if not (0 < size <= contents.size - start) { return none }
  if header_checksum(header[..20], at, name) != header.load_le32(20) { return none }
  Record { sequence: header.load_le64(8), start, end: start + size, checksum: header.load_le32(16) }
}

fn read_record(contents: [u8], at: Size, name: Str) -> Record? {
  record = try read_header(contents, at, name)
  if crc.crc32c(0, contents[record.start..record.end]) == record.checksum { record } else { none }
}

pub fn WriteLog.describe_damage(self, size: Size) -> Text {
  "{@name} ends with {size.with_noun("byte", "bytes")} that can't be read"
}

pub fn WriteLog.size(self) -> Size { @contents.size }

pub fn WriteLog.last_sequence(self) -> Sequence? {
  claim (result is none) == @records.is_empty()
  claim if result is some(last) { @has_sequence(last) }
  claim every record in @records { result is some(last) and record.sequence <= last }

  if @records.is_empty() { none } else { @highest_sequence }
}

pub spec fn WriteLog.has_sequence(self, sequence: Sequence) -> Bool {
  any record in @records { record.sequence == sequence }
}

// Adds a record once `save` has appended its bytes to the file.
pub fn WriteLog.add<E>(edit self, batch: Batch, sequence: Sequence, save: fn([u8]) fails E) {
  require batch.row_count > 0

  checksum = crc.crc32c(0, batch.encoded)
  fields = concat([u64(batch.encoded.size).le_bytes(), sequence.le_bytes(), checksum.le_bytes()])
  record = concat([fields, header_checksum(fields, @size(), @name).le_bytes(), batch.encoded])
  save(record)

  start = @size() + header_size
  @contents.extend(record)
  @push(Record { sequence, start, end: @size(), checksum })
}

// The latest row for each key, as the bytes of a table. A flush saves them as they are.
pub data Memtable { contents: List<u8>, summary: Summary }

// Returns none if no key in the range has been written.
pub fn WriteLog.memtable(self, range: Range = Range {}) -> Memtable? {
  var written = List<Row>()
  for record in @records {
    var at = record.start
    while at < record.end {
      extent = rows.locate(@contents[..record.end], at)
        else fail Damaged { file: @name, problem: "the row at byte {at} is malformed" }
      row = extent.row(@contents)
      if range.has(row.key) { written.push(Row { ..row, sequence: record.sequence }) }
      at = extent.end
    }
  }

  written.sort_by(row => row.key)  // The sort is stable, so a key's latest row is its last.
  var contents = List<u8>(), writer = TableWriter()
  for at, row in written {
    if written.get(at + 1)?.key != row.key { writer.add(row, piece => contents.extend(piece)) }
  }

  summary = try writer.finish(piece => contents.extend(piece))
  Memtable { contents, summary }
}
