// How the store's pieces are arranged in levels.
import bytes { Bytes }
import ./runs { Piece, Run }

pub const bottom_level = 6

// The runs from the top down, which is the order that a read tries them in. Levels 1 to 6 are the
// last six. Any before those make up level 0.
pub type Layout { pub readonly runs: List<Run> }
  claim @runs.size >= bottom_level

pub Layout is Bytes

pub fn Layout.new() -> Layout { Layout { runs: List.filled(bottom_level, Run()) } }

pub fn Layout.level_0_runs(self) -> Size { @runs.size - bottom_level }

// A run's depth is its position in `runs`.
pub fn Layout.level_at(self, depth: Size) -> Size { max(depth - @level_0_runs() + 1, 0) }

pub fn Layout.pieces(self) -> List<Piece> { @runs.flat_map(run => run.pieces) }

pub fn Layout.add_on_top(edit self, take piece: Piece) {
  var run = Run()
  run.add(piece)
  @runs.insert(0, run)
}
