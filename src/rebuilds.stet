// A rebuild is a replacement that takes its sequence number first, and gets its files later.
import ./keys { Range }
import ./notation { quoted }
import ./rows { Row, Sequence }
import ./runs { Piece, Run }

pub data Rebuild {
  sequence: Sequence,
  range: Range,
  runs: List<Run>,  // the pieces that reached into the range when it began, from the top down
}

pub fn Rebuild.describe(self) -> Text {
  start = if @range.start.is_empty() { "the start" } else { quoted(@range.start) }
  end = if @range.end is some(key) { quoted(key) } else { "the end" }
  "rebuild {@sequence} from {start} to {end}"
}

pub fn Rebuild.pieces(self) -> List<Piece> { @runs.flat_map(run => run.pieces) }

pub fn Rebuild.table_numbers(self) -> Set<Size> {
  Set.of(@pieces().map(piece => piece.file.number))
}

// Whether the row has to outlast the rebuild's load.
pub fn Rebuild.keeps(self, row: Row) -> Bool { row.sequence > @sequence and @range.has(row.key) }

// The parts of these runs that may have rows which the rebuild keeps. That leaves out the tables
// that it began with, and those that it loads.
pub fn Rebuild.newer_parts(self, stack: [Run]) -> List<Run> {
  older = @table_numbers()
  stack.map(
    run => run.part_within(@range)
      .part_where(piece => not older.has(piece.file.number) and piece.loaded_as != @sequence)
  )
}
