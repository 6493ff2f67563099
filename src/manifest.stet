// The manifest says which files make up the store. Each change saves a whole new one under the next
// number, and the highest number is the current one, so a change appears all at once.
import bytes { Bytes }
import crc
import ./failures { Damaged, Refused }
import ./keys { Range }
import ./layout { Layout }
import ./rebuilds { Rebuild }
import ./rows { Sequence }
import ./runs { Piece }

pub type ByteCount = Int where 1 <= it <= 1 << 56

pub data Manifest {
  memtable_bytes: ByteCount,  // the log is flushed when it reaches this size
  table_bytes: ByteCount,     // a compaction starts a new table at this size
  layout: Layout = Layout(),
  log_number: Size = 1,
  next_table_number: Size = 1,
  last_sequence: Sequence = 0,   // the log may hold later ones
  rebuilds: List<Rebuild> = [],  // the open ones, oldest first
}

Manifest is Bytes { is_saved = true }

// Every piece that a read can reach, whether it's of the store or of a rebuild.
pub fn Manifest.pieces(self) -> List<Piece> {
  @layout.pieces() + @rebuilds.flat_map(open => open.pieces())
}

pub fn Manifest.table_numbers(self) -> Set<Size> {
  claim every run in @layout.runs {
    every piece in run.pieces { result.has(piece.file.number) }
  }

  claim every open in @rebuilds {
    every run in open.runs {
      every piece in run.pieces { result.has(piece.file.number) }
    }
  }

  Set.of(@pieces().map(piece => piece.file.number))
}

pub fn Manifest.rebuild(self, sequence: Sequence) -> Rebuild {
  claim succeeds == any open in @rebuilds { open.sequence == sequence }
  claim if succeeds { @rebuilds.has(result) and result.sequence == sequence }

  @rebuilds.first_where(open => open.sequence == sequence)
    else fail Refused { reason: "{sequence} isn't an open rebuild" }
}

pub fn Manifest.ensure_no_rebuild_in(self, range: Range) {
  claim succeeds == every open in @rebuilds { keys.are_disjoint(open.range, range) }

  if @rebuilds.first_where(each => each.range.overlaps(range)) is some(open) {
    fail Refused { reason: "the range overlaps {open.describe()}, which is still open" }
  }
}

pub fn Manifest.encode(self) -> List<u8> {
  var contents = bytes.encode(self)
  contents.put_le32(crc.crc32c(0, contents))
  contents
}

pub fn decode(contents: [u8], name: Str) -> Manifest {
  end = contents.size - 4
  if contents.le32(end) is none or contents.le32(end) != crc.crc32c(0, contents[..end]) {
    fail Damaged { file: name, problem: "it doesn't match its checksum" }
  }

  bytes.try_decode<Manifest>(contents[..end])
    else fail Damaged { file: name, problem: "it isn't a manifest that this version can read" }
}

test "a manifest reads back, unless a byte has changed" (manifest: Manifest, position: u16) {
  var contents = manifest.encode()
  expect decode(contents, "m") == manifest
  contents[Int(position) % contents.size] ^= 1
  expect decode(contents, "m") fails Damaged { .. }
}
