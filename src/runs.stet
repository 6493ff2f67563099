// Pieces of tables, and sorted runs of them.
import bytes { Bytes }
import ./keys { Range }
import ./rows { Sequence }
import ./tables { Gap, Identity, Mark, Summary }
import ./versions { Probe }

// One of the store's table files, which never changes once it's there.
pub data TableFile { number: Size, identity: Identity, row_count: Size }

// The rows of a table from `first` to `last`. The rest of its rows aren't part of the store, or
// belong to other pieces.
pub data Piece {
  file: TableFile,
  first: Mark,
  last: Mark,
  loaded_as: Sequence? = none,  // for a loaded file, the sequence number of all its rows
} where first.key <= last.key

pub fn whole_table(number: Size, summary: Summary, loaded_as: Sequence? = none) -> Piece {
  file = TableFile { number, identity: summary.identity, row_count: summary.last.row + 1 }
  Piece { file, first: summary.first, last: summary.last, loaded_as }
}

pub fn Piece.row_count(self) -> Int { @last.row - @first.row + 1 }

// The piece's share of its file, going by rows.
pub fn Piece.estimated_bytes(self) -> Int {
  Int(i128(@file.identity.size) * @row_count() / @file.row_count)
}

pub fn Piece.range(self) -> Range { keys.between(@first.key, @last.key) }

// Whether a read of this key has to look in the piece.
pub spec fn Piece.covers(self, key: [u8]) -> Bool { @first.key <= key and key <= @last.key }

// Whether the piece is neither wholly before the range nor wholly past it.
pub spec fn Piece.reaches(self, range: Range) -> Bool {
  range.start <= @last.key and (if range.end is some(end) { @first.key < end } else { true })
}

// Whether the piece has keys both before `boundary` and from there on.
pub fn Piece.straddles(self, boundary: [u8]) -> Bool {
  @first.key < boundary and boundary <= @last.key
}

// Whether a key that both pieces cover reads the same from either.
pub spec fn same_source(a: Piece, b: Piece) -> Bool {
  a.file == b.file and a.loaded_as == b.loaded_as
}

pub spec fn overlap(a: Piece, b: Piece) -> Bool {
  a.first.key <= b.last.key and b.first.key <= a.last.key
}

pub spec fn are_apart(pieces: [Piece]) -> Bool {
  every j in 0..pieces.size {
    every i in 0..j { not overlap(pieces[i], pieces[j]) }
  }
}

// Pieces in the order of their keys.
pub type Run { pub readonly pieces: List<Piece> = [] }
  // No two pieces of a run overlap.
  claim every i in 0..@pieces.size {
    every j in i + 1..@pieces.size { @pieces[i].last.key < @pieces[j].first.key }
  }

// A saved run is checked by `Run.of`, since testing its claim would compare every pair.
pub Run is StandIn {
  fn stand_in(self) -> List<Piece> { @pieces }
  fn from_stand_in(take pieces: List<Piece>) -> Run? { Run.of(pieces) }
}

pub Run is Bytes

pub fn Run.new() -> Run { Run {} }

pub fn Run.single(piece: Piece) -> Run {
  claim every probe: Probe { probe.in_run(result) == probe.in_piece(piece) }

  Run { pieces: [piece] }
}

// Returns none if any of the pieces overlap.
pub fn Run.of(take pieces: List<Piece>) -> Run? {
  claim (result is not none) == are_apart(old pieces)
  claim if result is some(made) {
    every piece: Piece { made.pieces.has(piece) == (old pieces).has(piece) }
  }

  var run = Run {}
  spec var at = 0
  for piece in take pieces {
    invariant are_apart((old pieces)[..at])
    invariant every other: Piece { run.pieces.has(other) == (old pieces)[..at].has(other) }

    if run.find_overlap(piece) is not none { return none }
    run.add(piece)
    spec at += 1
  }

  run
}

// The position of the first piece that doesn't end before `key`.
fn Run.position_of(self, key: [u8]) -> Size {
  @pieces.partition_point(piece => piece.last.key < key)
}

// The first of the run's pieces that overlaps `other`.
pub fn Run.find_overlap(self, other: Piece) -> read Piece? {
  from self
  claim (result is none) == every piece in @pieces { not overlap(piece, other) }
  claim if result is some(found) { @pieces.has(found) and overlap(found, other) }

  piece = try @pieces.get(@position_of(other.first.key))
  if piece.first.key <= other.last.key { piece } else { none }
}

pub fn Run.add(edit self, take added: Piece) {
  proved require every piece in @pieces { not overlap(piece, added) }
  claim every piece: Piece {
    @pieces.has(piece) == ((old @pieces).has(piece) or piece == old added)
  }

  claim every probe: Probe {
    probe.in_run(self) == probe.in_piece(old added) + probe.in_run(old self)
  }

  @pieces.insert(@position_of(added.first.key), added)
}

pub fn Run.find_straddling(self, boundary: [u8]) -> read Piece? {
  from self
  claim (result is none) == every piece in @pieces { not piece.straddles(boundary) }
  claim if result is some(found) { @pieces.has(found) and found.straddles(boundary) }

  piece = try @pieces.get(@position_of(boundary))
  if piece.first.key < boundary { piece } else { none }
}

// Cuts the piece that straddles `boundary` in two, at the gap between its rows there.
pub fn Run.split(edit self, boundary: [u8], gap: Gap) {
  require @find_straddling(boundary) is some(piece)
    and piece.first.key <= gap.before.key
    and gap.after.key <= piece.last.key
  require gap.before.key < boundary and boundary <= gap.after.key

  // The cut is made. The claims below would hold if nothing were done.
  claim every piece in @pieces { not piece.straddles(boundary) }

  // No row comes back that had been cut away. Unlike the next claim, this holds even if the gap
  // was misread.
  claim every piece in @pieces {
    any was in old @pieces {
      same_source(piece, was) and was.covers(piece.first.key) and was.covers(piece.last.key)
    }
  }

  // A key keeps its version here, as long as the table has no row for it in the gap.
  claim every probe: Probe {
    if (old self).find_straddling(boundary) is some(cut) and not probe.is_in_gap(cut.file, gap) {
      probe.in_run(self) == probe.in_run(old self)
    }
  }

  at = @position_of(boundary)
  whole = copy @pieces[at]
  @pieces[at] = Piece { ..whole, last: gap.before }
  @pieces.insert(at + 1, Piece { ..whole, first: gap.after })
}

// Whether each piece is wholly inside the range or wholly outside it, unless its table is spared.
pub fn Run.is_split_at(self, range: Range, spared: Set<Size>) -> Bool {
  not @needs_split(range.start, spared)
    and (if range.end is some(end) { not @needs_split(end, spared) } else { true })
}

pub fn Run.needs_split(self, boundary: [u8], spared: Set<Size>) -> Bool {
  @find_straddling(boundary) is some(piece) and not spared.has(piece.file.number)
}

// Drops the pieces inside the range, apart from those of the tables with the `spared` numbers.
pub fn Run.clear(edit self, range: Range, spared: Set<Size>) {
  require @is_split_at(range, spared)

  // Nothing else is left inside the range, and nothing changes outside it.
  claim every key: List<u8> {
    every piece: Piece {
      if piece.covers(key) {
        @pieces.has(piece)
          == ((old @pieces).has(piece) and (not range.has(key) or spared.has(piece.file.number)))
      }
    }
  }

  @pieces.retain(piece => not range.has(piece.first.key) or spared.has(piece.file.number))
}

// Adds the pieces, and takes out and returns those that were in their way.
pub fn Run.displace(edit self, added: Run) -> Run {
  claim every piece in added.pieces { @pieces.has(piece) }
  claim every probe: Probe {
    probe.in_run(result) + probe.in_run(self) == probe.in_run(old self) + probe.in_run(added)
  } by {
    versions.displaced_comes_first(probe, old self, self, added, result)
  }

  displaced = Run { pieces: @pieces.filter(piece => added.find_overlap(piece) is not none) }
  @pieces.retain(piece => added.find_overlap(piece) is none)
  spec left = @pieces
  for at, piece in added.pieces {
    invariant every other: Piece {
      @pieces.has(other) == (left.has(other) or added.pieces[..at].has(other))
    }

    @add(piece)
  }

  displaced
}

pub spec fn Run.without(self, removed: Set<Piece>) -> [Piece] {
  claim every piece: Piece {
    result.has(piece) == (@pieces.has(piece) and not removed.has(piece))
  }

  @pieces.filter(piece => not removed.has(piece))
}

pub fn Run.remove_all(edit self, removed: Set<Piece>) {
  claim @pieces == (old self).without(removed)

  @pieces.retain(piece => not removed.has(piece))
}

// Whether all of the run's pieces that overlap `other` are among `allowed`.
pub fn Run.overlaps_only(self, other: Piece, allowed: Set<Piece>) -> Bool {
  claim result == every piece in @pieces {
    if overlap(other, piece) { allowed.has(piece) }
  }

  for piece in @pieces[@position_of(other.first.key)..] {
    if other.last.key < piece.first.key { return true }
    if not allowed.has(piece) { return false }
  }

  true
}

// The pieces that a read of the range has to look in.
pub fn Run.within(self, range: Range) -> [Piece] {
  from self
  claim every piece: Piece {
    result.has(piece) == (@pieces.has(piece) and piece.reaches(range))
  }

  claim every at in 1..result.size { result[at - 1].last.key < result[at].first.key }

  // A read misses no piece that could have one of its keys.
  claim every key: List<u8> {
    every piece in @pieces {
      if range.has(key) and piece.covers(key) { result.has(piece) }
    }
  }

  rest = @pieces[@position_of(range.start)..]
  rest[..rest.partition_point(piece => not range.ends_by(piece.first.key))]
}

pub fn Run.part_within(self, range: Range) -> Run { Run { pieces: @within(range) } }

pub fn Run.part_where(self, is_wanted: fn(Piece) -> Bool) -> Run {
  Run { pieces: @pieces.filter(is_wanted) }
}
