// Pieces of tables, and sorted runs of them.
import bytes { Bytes }
import ./keys { Range }
import ./rows { Sequence }
import ./tables { Identity, Mark, Summary }

// One of the store's table files, which never changes once it's there.
pub data TableFile { number: Size, identity: Identity, row_count: Size }

// The rows of a table from `first` to `last`. The rest of its rows aren't part of the store, or
// belong to other pieces.
pub data Piece {
  file: TableFile,
  first: Mark,
  last: Mark,
  loaded_as: Sequence? = none,  // for a loaded file, the sequence number of all its rows
} where first.key <= last.key

pub fn whole_table(number: Size, summary: Summary, loaded_as: Sequence? = none) -> Piece {
  file = TableFile { number, identity: summary.identity, row_count: summary.last.row + 1 }
  Piece { file, first: summary.first, last: summary.last, loaded_as }
}

pub fn Piece.row_count(self) -> Int { @last.row - @first.row + 1 }

// The piece's share of its file, going by rows.
pub fn Piece.estimated_bytes(self) -> Int {
  Int(i128(@file.identity.size) * @row_count() / @file.row_count)
}

pub fn Piece.range(self) -> Range { keys.between(@first.key, @last.key) }

// Whether a read of this key has to look in the piece.
pub spec fn Piece.covers(self, key: [u8]) -> Bool { @first.key <= key and key <= @last.key }

pub spec fn overlap(a: Piece, b: Piece) -> Bool {
  a.first.key <= b.last.key and b.first.key <= a.last.key
}

// Pieces in the order of their keys.
pub type Run { pub readonly pieces: List<Piece> = [] }
  // No two pieces of a run overlap.
  claim every i in 0..@pieces.size {
    every j in i + 1..@pieces.size { @pieces[i].last.key < @pieces[j].first.key }
  }

// A saved run is checked by `Run.of`, since testing its claim would compare every pair.
pub Run is StandIn {
  fn stand_in(self) -> List<Piece> { @pieces }
  fn from_stand_in(take pieces: List<Piece>) -> Run? { Run.of(pieces) }
}

pub Run is Bytes

pub fn Run.new() -> Run { Run {} }

// Returns none if any of the pieces overlap.
pub fn Run.of(take pieces: List<Piece>) -> Run? {
  var run = Run {}
  for piece in take pieces {
    if run.find_overlap(piece) is not none { return none }
    run.add(piece)
  }

  run
}

// The position of the first piece that doesn't end before `key`.
fn Run.position_of(self, key: [u8]) -> Size {
  @pieces.partition_point(piece => piece.last.key < key)
}

// The first of the run's pieces that overlaps `other`.
pub fn Run.find_overlap(self, other: Piece) -> read Piece? {
  from self
  claim (result is none) == every piece in @pieces { not overlap(piece, other) }
  claim if result is some(found) { @pieces.has(found) and overlap(found, other) }

  piece = try @pieces.get(@position_of(other.first.key))
  if piece.first.key <= other.last.key { piece } else { none }
}

pub fn Run.add(edit self, take added: Piece) {
  proved require every piece in @pieces { not overlap(piece, added) }
  claim every piece: Piece {
    @pieces.has(piece) == ((old @pieces).has(piece) or piece == old added)
  }

  @pieces.insert(@position_of(added.first.key), added)
}

pub fn Run.remove_all(edit self, removed: Set<Piece>) {
  @pieces.retain(piece => not removed.has(piece))
}

// The pieces that a read of the range has to look in.
pub fn Run.within(self, range: Range) -> [Piece] {
  from self

  rest = @pieces[@position_of(range.start)..]
  rest[..rest.partition_point(piece => not range.ends_by(piece.first.key))]
}
