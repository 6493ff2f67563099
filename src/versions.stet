// The terms in which claims say what a read finds. Nothing here is built into the program.
import ./rows { Sequence }
import ./runs { Piece, Run, TableFile }
import ./tables { Gap }

// A key's row in one table. The same version reads the same, whichever piece it's reached through.
pub data Version { file: TableFile, loaded_as: Sequence? }

// Two rows that a table was found to have nothing between.
pub data FoundGap { file: TableFile, gap: Gap }

// A key, and the tables that have a row for it. A proof can't see into the tables, so a claim is
// made for every probe that agrees with what was read from them.
pub data Probe { key: List<u8>, holders: List<TableFile> }

pub spec fn Probe.is_in_gap(self, file: TableFile, gap: Gap) -> Bool {
  @holders.has(file) and gap.before.key < @key and @key < gap.after.key
}

pub spec fn Probe.agrees_with(self, gaps: [FoundGap]) -> Bool {
  every found in gaps { not @is_in_gap(found.file, found.gap) }
}

pub spec fn Probe.is_in(self, piece: Piece) -> Bool {
  piece.covers(@key) and @holders.has(piece.file)
}

pub spec fn Probe.in_piece(self, piece: Piece) -> [Version] {
  if @is_in(piece) { [Version { file: piece.file, loaded_as: piece.loaded_as }] } else { [] }
}

pub spec fn Probe.in_run(self, run: Run) -> [Version] {
  opaque

  claim every piece in run.pieces {
    if @is_in(piece) { result == @in_piece(piece) }
  }

  claim result.size == 0 or any piece in run.pieces { @is_in(piece) }

  if run.pieces.first_where(piece => @is_in(piece)) is some(piece) { @in_piece(piece) } else { [] }
}

// The key's versions from the top down. A read returns the first.
pub spec fn Probe.versions(self, stack: [Run]) -> [Version] {
  opaque
  if stack.size == 0 { [] } else { @in_run(stack[0]) + @versions(stack[1..]) }
}

// Those of the versions that are in these tables, in the same order.
pub spec fn in_tables(found: [Version], numbers: Set<Size>) -> [Version] {
  found.filter(version => numbers.has(version.file.number))
}

pub spec fn outside_tables(found: [Version], numbers: Set<Size>) -> [Version] {
  found.filter(version => not numbers.has(version.file.number))
}

pub proof fn same_in_each_run(probe: Probe, was: [Run], now: [Run]) {
  require was.size == now.size
  require every depth in 0..was.size { probe.in_run(now[depth]) == probe.in_run(was[depth]) }
  claim probe.versions(now) == probe.versions(was)

  if was.size > 0 { same_in_each_run(probe, was[1..], now[1..]) }
}

pub proof fn spared_in_each_run(probe: Probe, was: [Run], now: [Run], spared: Set<Size>) {
  require was.size == now.size
  require every depth in 0..was.size {
    probe.in_run(now[depth]) == in_tables(probe.in_run(was[depth]), spared)
  }

  claim probe.versions(now) == in_tables(probe.versions(was), spared)

  if was.size > 0 { spared_in_each_run(probe, was[1..], now[1..], spared) }
}

pub proof fn versions_of_join(probe: Probe, upper: [Run], lower: [Run]) {
  claim probe.versions(upper + lower) == probe.versions(upper) + probe.versions(lower)

  if upper.size > 0 { versions_of_join(probe, upper[1..], lower) }
}

// A piece that joins a run comes first, if nothing down to there overlaps it.
pub proof fn added_comes_first(probe: Probe, was: [Run], now: [Run], at: Int, added: Piece) {
  require was.size == now.size, 0 <= at < was.size
  require every depth in 0..was.size { depth == at or now[depth] == was[depth] }
  require every piece: Piece {
    now[at].pieces.has(piece) == (was[at].pieces.has(piece) or piece == added)
  }

  require every depth in 0..=at {
    every other in was[depth].pieces { not runs.overlap(other, added) }
  }

  claim probe.versions(now) == probe.in_piece(added) + probe.versions(was)

  prove not probe.is_in(added) or probe.in_run(was[0]).size == 0

  if at > 0 {
    added_comes_first(probe, was[1..], now[1..], at - 1, added)
  } else {
    prove now[1..] == was[1..]
    prove now[0].pieces.has(added)
    prove probe.in_run(now[0])
      == if probe.is_in(added) { probe.in_piece(added) } else { probe.in_run(was[0]) }
  }
}

// A piece that's displaced overlaps one that's added, so a key's two versions stay in order.
pub proof fn displaced_comes_first(probe: Probe, was: Run, now: Run, added: Run, displaced: Run) {
  require every piece: Piece {
    displaced.pieces.has(piece)
      == (was.pieces.has(piece) and any other in added.pieces { runs.overlap(other, piece) })
  }

  require every piece: Piece {
    now.pieces.has(piece)
      == (added.pieces.has(piece) or (was.pieces.has(piece) and not displaced.pieces.has(piece)))
  }

  claim probe.in_run(displaced) + probe.in_run(now) == probe.in_run(was) + probe.in_run(added)

  if added.pieces.first_where(piece => probe.is_in(piece)) is some(arrived) {
    prove now.pieces.has(arrived)
    if was.pieces.first_where(piece => probe.is_in(piece)) is some(older) {
      prove displaced.pieces.has(older)
    }

    prove probe.in_run(displaced) == probe.in_run(was)
  } else if was.pieces.first_where(piece => probe.is_in(piece)) is some(older) {
    prove every piece: Piece {
      if was.pieces.has(piece) and probe.is_in(piece) { piece == older }
    }

    if displaced.pieces.has(older) { prove probe.in_run(now).size == 0 }
  } else {
    prove probe.in_run(now).size == 0
    prove probe.in_run(displaced).size == 0
  }
}

// Sparing every table but some is the same as dropping just those.
pub proof fn sparing_the_rest(probe: Probe, stack: [Run], spared: Set<Size>, dropped: Set<Size>) {
  require every run in stack {
    every piece in run.pieces {
      spared.has(piece.file.number) != dropped.has(piece.file.number)
    }
  }

  claim in_tables(probe.versions(stack), spared) == outside_tables(probe.versions(stack), dropped)

  if stack.size > 0 {
    sparing_the_rest(probe, stack[1..], spared, dropped)
    prove in_tables(probe.in_run(stack[0]), spared)
      == outside_tables(probe.in_run(stack[0]), dropped)
  }
}
