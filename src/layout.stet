// How the store's pieces are arranged in levels.
import bytes { Bytes }
import ./keys { Range }
import ./runs { Piece, Run, are_apart, overlap }
import ./tables { Gap }
import ./versions { Probe }

pub const bottom_level = 6

// A level that's a single run.
pub type Level = Int where 1 <= it <= bottom_level

// The runs from the top down, which is the order that a read tries them in. Levels 1 to 6 are the
// last six. Any before those make up level 0.
pub type Layout { pub readonly runs: List<Run> }
  claim @runs.size >= bottom_level

pub Layout is Bytes

pub fn Layout.new() -> Layout { Layout { runs: List.filled(bottom_level, Run()) } }

pub fn Layout.of(take stack: List<Run>) -> Layout {
  proved require stack.size >= bottom_level

  Layout { runs: stack }
}

pub fn Layout.level_0_runs(self) -> Size { @runs.size - bottom_level }

// A run's depth is its position in `runs`.
pub fn Layout.level_at(self, depth: Size) -> Size { max(depth - @level_0_runs() + 1, 0) }

pub fn Layout.depth_of(self, level: Level) -> Size { @level_0_runs() + level - 1 }

pub fn Layout.level(self, level: Level) -> read Run { @runs[@depth_of(level)] }

pub fn Layout.pieces(self) -> List<Piece> {
  claim every piece: Piece { result.has(piece) == has_piece(@runs, piece) }

  @runs.flat_map(run => run.pieces)
}

pub spec fn has_piece(runs: [Run], piece: Piece) -> Bool {
  any run in runs { run.pieces.has(piece) }
}

// Whether a read tries `upper` before `lower`.
pub spec fn is_above(runs: [Run], upper: Piece, lower: Piece) -> Bool {
  any j in 0..runs.size {
    runs[j].pieces.has(lower) and any i in 0..j { runs[i].pieces.has(upper) }
  }
}

pub fn Layout.add_on_top(edit self, take piece: Piece) {
  claim @runs[0].pieces == [old piece] and @runs[1..] == old @runs
  claim every probe: Probe {
    probe.versions(@runs) == probe.in_piece(old piece) + probe.versions(old @runs)
  }

  var run = Run()
  run.add(piece)
  @runs.insert(0, run)
}

// Puts a loaded piece just above the first run that it overlaps, and returns its depth.
pub fn Layout.place(edit self, loaded: Piece) -> Size {
  claim result < @runs.size and @runs[result].pieces.has(loaded)

  // It goes as deep as it can, which no claim about reads would notice: nothing above it overlaps
  // it, and one run deeper something would.
  claim every depth in 0..result {
    every other in @runs[depth].pieces { not overlap(other, loaded) }
  }

  claim result == @runs.size - 1 or any other in @runs[result + 1].pieces { overlap(other, loaded) }

  // It gets a new run on top or joins one. Every other piece stays whole and in its own run, where
  // a probe would see only their order.
  claim (result == 0
      and @runs.size == (old @runs).size + 1
      and @runs[0].pieces == [loaded]
      and @runs[1..] == old @runs)
    or (@runs.size == (old @runs).size and every depth in 0..@runs.size {
      every piece: Piece {
        @runs[depth].pieces.has(piece)
          == ((old @runs)[depth].pieces.has(piece) or (depth == result and piece == loaded))
      }
    })

  // Each of its rows comes before every older version of its key, and none of those is lost. This
  // is what the shape above means for a read, and what the planner's proof builds on.
  claim every probe: Probe {
    probe.versions(@runs) == probe.in_piece(loaded) + probe.versions(old @runs)
  }

  blocked_at = @runs.find_where(run => run.find_overlap(loaded) is not none) else @runs.size
  if blocked_at == 0 {
    @add_on_top(loaded)
    return 0
  }

  @runs[blocked_at - 1].add(loaded)
  prove every probe: Probe {
    probe.versions(@runs) == probe.in_piece(loaded) + probe.versions(old @runs)
  } by {
    versions.added_comes_first(probe, old @runs, @runs, blocked_at - 1, loaded)
  }

  blocked_at - 1
}

// Puts the pieces in the bottom level. Those that are in their way rise by one run, and so on up.
pub fn Layout.add_beneath(edit self, added: Run) {
  claim every piece in added.pieces { @level(bottom_level).pieces.has(piece) }

  // Each of their rows comes after every other version of its key, and those keep their order.
  claim every probe: Probe {
    probe.versions(@runs) == probe.versions(old @runs) + probe.in_run(added)
  }

  var rising = added
  for depth in reverse 0..@runs.size {
    invariant if depth == @runs.size {
      rising == added
    } else {
      every piece in added.pieces { @runs[@runs.size - 1].pieces.has(piece) }
    }

    invariant every probe: Probe {
      probe.in_run(rising) + probe.versions(@runs[depth..])
        == probe.versions((old @runs)[depth..]) + probe.in_run(added)
    }

    rising = @runs[depth].displace(rising)
  }

  if not rising.pieces.is_empty() { @runs.insert(0, rising) }
}

pub fn Layout.split(edit self, depth: Size, boundary: [u8], gap: Gap) {
  claim @runs.size == (old @runs).size
  claim every other in 0..@runs.size { other == depth or @runs[other] == (old @runs)[other] }

  // Every key keeps its versions, as long as the table has no row for it in the gap.
  claim every probe: Probe {
    if (old @runs)[depth].find_straddling(boundary) is some(cut)
        and not probe.is_in_gap(cut.file, gap) {
      probe.versions(@runs) == probe.versions(old @runs)
    }
  }

  @runs[depth].split(boundary, gap)
}

// Drops the pieces inside the range, once those that cross its ends have been split. The tables
// with the `spared` numbers are left alone.
pub fn Layout.clear(edit self, range: Range, spared: Set<Size>) {
  require @runs.all(run => run.is_split_at(range, spared))

  // Every piece that's kept stays whole and in its own run, where a probe would see only their
  // order. The report of what was clipped looks for them there.
  claim @runs.size == (old @runs).size
  claim every depth in 0..@runs.size {
    every key: List<u8> {
      every piece: Piece {
        if piece.covers(key) {
          @runs[depth].pieces.has(piece)
            == ((old @runs)[depth].pieces.has(piece)
              and (not range.has(key) or spared.has(piece.file.number)))
        }
      }
    }
  }

  // A read inside the range finds just the spared tables' versions, and one outside it finds what
  // it did. Getting here from the runs takes an induction, so it's done once for the planner's
  // proof.
  claim every probe: Probe {
    if range.has(probe.key) {
      probe.versions(@runs) == versions.in_tables(probe.versions(old @runs), spared)
    }
  } by {
    versions.spared_in_each_run(probe, old @runs, @runs, spared)
  }

  claim every probe: Probe {
    if not range.has(probe.key) { probe.versions(@runs) == probe.versions(old @runs) }
  } by {
    versions.same_in_each_run(probe, old @runs, @runs)
  }

  for edit run in @runs { run.clear(range, spared) }
}

// The layout after a compaction that was planned on an earlier one. Returns none if a load has
// since cut one of its inputs, or taken a place that its outputs need.
pub fn Layout.compacted(self, inputs: [Piece], outputs: [Piece], level: Level) -> Layout? {
  claim (result is not none)
    == ((every input in inputs { has_piece(@runs, input) })
      and are_apart(@level(level).pieces.filter(piece => not inputs.has(piece)) + outputs))

  // The outputs take the place of the inputs, and no other piece is lost or added.
  claim if result is some(after) {
    every piece: Piece {
      has_piece(after.runs, piece)
        == (outputs.has(piece) or (has_piece(@runs, piece) and not inputs.has(piece)))
    }
  }

  claim if result is some(after) {
    every output in outputs { after.level(level).pieces.has(output) }
  }

  // The other pieces stay in order.
  claim if result is some(after) {
    every upper: Piece {
      every lower: Piece {
        if is_above(@runs, upper, lower) and not inputs.has(upper) and not inputs.has(lower) {
          is_above(after.runs, upper, lower)
        }
      }
    }
  }

  // No row that's merged rises above a newer one.
  claim if result is some(after) {
    every input in inputs {
      every other: Piece {
        if is_above(@runs, other, input) and not inputs.has(other) {
          every output in outputs { is_above(after.runs, other, output) }
        }
      }
    }
  }

  // Nor does it sink beneath an older one.
  claim if result is some(after) {
    every input in inputs {
      every other: Piece {
        if is_above(@runs, input, other) and overlap(input, other) and not inputs.has(other) {
          every output in outputs { is_above(after.runs, output, other) }
        }
      }
    }
  }

  removed = Set.of(inputs)
  if not Set.of(@pieces()).has_all(removed) { return none }
  depth = @depth_of(level)
  if not @can_sink(removed, depth) { panic("a compaction takes every piece that's in its way") }

  var next = try @replaced(removed, outputs, depth)
  next.drop_empty_runs()
  next
}

// Whether the pieces can go down to this depth, without meeting any other that they overlap.
fn Layout.can_sink(self, moving: Set<Piece>, target: Size) -> Bool {
  require target < @runs.size
  claim result == every depth in 0..@runs.size {
    every piece in @runs[depth].pieces {
      if moving.has(piece) {
        depth <= target and every lower in depth + 1..=target {
          every other in @runs[lower].pieces {
            if overlap(piece, other) { moving.has(other) }
          }
        }
      }
    }
  }

  for depth, run in @runs {
    for piece in run.pieces {
      if not moving.has(piece) { continue }
      if depth > target { return false }
      for lower in depth + 1..target + 1 {
        if not @runs[lower].overlaps_only(piece, moving) { return false }
      }
    }
  }

  true
}

// Returns none if the added pieces overlap each other, or what's left at the target depth.
fn Layout.replaced(self, removed: Set<Piece>, added: [Piece], target: Size) -> Layout? {
  require target < @runs.size
  claim (result is not none) == are_apart(@runs[target].without(removed) + added)
  claim if result is some(after) {
    after.runs.size == @runs.size and every depth in 0..@runs.size {
      every piece: Piece {
        after.runs[depth].pieces.has(piece)
          == ((@runs[depth].pieces.has(piece) and not removed.has(piece))
            or (depth == target and added.has(piece)))
      }
    }
  }

  var next = copy self
  for depth in 0..@runs.size { next.runs[depth].remove_all(removed) }

  joined = try Run.of(next.runs[target].pieces + added)
  next.runs[target] = joined
  next
}

// Drops the runs of level 0 that have no pieces.
pub fn Layout.drop_empty_runs(edit self) {
  claim @runs == nonempty((old @runs)[..old @level_0_runs()]) + (old @runs)[old @level_0_runs()..]

  // No piece is lost or added, and they stay in order.
  claim every piece: Piece { has_piece(@runs, piece) == has_piece(old @runs, piece) }

  claim every upper: Piece {
    every lower: Piece {
      if is_above(old @runs, upper, lower) { is_above(@runs, upper, lower) }
    }
  }

  claim every probe: Probe { probe.versions(@runs) == probe.versions(old @runs) } by {
    nonempty_keeps_versions(old @runs, old @level_0_runs(), probe)
  }

  level_0 = @runs[..@level_0_runs()].filter(run => not run.pieces.is_empty())
  @runs = level_0 + @runs[@level_0_runs()..]
}

pub spec fn nonempty(runs: [Run]) -> [Run] { runs.filter(run => not run.pieces.is_empty()) }

proof fn nonempty_keeps_versions(runs: [Run], count: Int, probe: Probe) {
  require 0 <= count <= runs.size
  claim probe.versions(nonempty(runs[..count]) + runs[count..]) == probe.versions(runs)
  decreases count

  if count > 0 {
    nonempty_keeps_versions(runs, count - 1, probe)
    kept = nonempty(runs[..count - 1])
    if runs[count - 1].pieces.is_empty() { prove nonempty(runs[..count]) == kept }
  }
}
