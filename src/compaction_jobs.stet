// Chooses what to compact.
import ./keys
import ./layout { Layout, Level, bottom_level }
import ./runs { Piece, Run }

const level_0_trigger = 4
const level_growth = 10

// A merge keeps a file open for each run.
const most_level_0_runs = 32

// Pieces to merge into a level. The runs are from the top down.
pub data Job { inputs: List<Run>, level: Level }

pub fn Job.pieces(self) -> List<Piece> { @inputs.flat_map(run => run.pieces) }

// The job for the highest level that's too full. Level 1 may hold four times `unit_bytes`.
pub fn due(layout: Layout, unit_bytes: Size) -> Job? {
  if layout.level_0_runs() >= level_0_trigger { return out_of_level_0(layout) }

  var budget = i128(unit_bytes) * level_0_trigger
  for level in 1..bottom_level {
    if bytes_in(layout.level(level).pieces) > budget {
      chosen = choose_pieces(layout.level(level), layout.level(level + 1), unit_bytes)
      return job_into(layout, level + 1, [part_of_run(chosen)])
    }

    budget *= level_growth
  }

  none
}

// The piece that's cheapest to move. Each job saves a whole manifest, so a small piece takes along
// as many of its neighbors as add no more than `unit_bytes` to the job.
fn choose_pieces(full: Run, below: Run, unit_bytes: Size) -> [Piece] {
  from full

  pieces = full.pieces
  at = pieces.find_min_by(piece => cost_of_moving(piece, below))
    else panic("a full level has a piece")
  if pieces[at].estimated_bytes() >= unit_bytes { return pieces[at..at + 1] }

  limit = bytes_between(pieces[at], pieces[at], full, below) + unit_bytes
  start =
    pieces[..at].partition_point(first => bytes_between(first, pieces[at], full, below) > limit)
  rest = pieces[start..]
  rest[..rest.partition_point(last => bytes_between(rest[0], last, full, below) <= limit)]
}

// The bytes that a job takes in, if it moves the pieces from `first` to `last`.
fn bytes_between(first: Piece, last: Piece, full: Run, below: Run) -> Int {
  range = keys.between(first.first.key, last.last.key)
  bytes_in(full.within(range)) + bytes_in(below.within(range))
}

fn bytes_in(pieces: [Piece]) -> Int { pieces.sum(piece => piece.estimated_bytes()) }

// The bytes that are rewritten for each byte that moves down.
fn cost_of_moving(piece: Piece, below: Run) -> F64 {
  F64(bytes_in(below.within(piece.range()))) / F64(piece.estimated_bytes())
}

// Whether level 0 is so deep that even a load should stop to compact it. Without this, a store
// that's only ever loaded would come to have more runs than a scan can open.
pub fn is_overdue(layout: Layout) -> Bool { layout.level_0_runs() > most_level_0_runs }

// The job that merges everything into the bottom level, or else one that has to come before it.
pub fn toward_bottom(layout: Layout) -> Job {
  if is_overdue(layout) { return out_of_level_0(layout) }
  Job { inputs: layout.runs, level: bottom_level }
}

// If it can't take every run, it takes the oldest, so that no row passes beneath an older one.
fn out_of_level_0(layout: Layout) -> Job {
  job_into(layout, 1, layout.runs[..layout.level_0_runs()].last_items(most_level_0_runs))
}

// Takes in every piece of the level between the first and last keys that move down to it.
fn job_into(layout: Layout, level: Level, upper: [Run]) -> Job {
  moving = upper.flat_map(run => run.pieces)
  first = moving.min_by(piece => piece.first.key[..]) else panic("a full level has a piece")
  last = moving.max_by(piece => piece.last.key[..]) else panic("a full level has a piece")
  reached = layout.level(level).within(keys.between(first.first.key, last.last.key))
  Job { inputs: upper + [part_of_run(reached)], level }
}

fn part_of_run(pieces: [Piece]) -> Run { Run.of(pieces) else panic("a run's pieces don't overlap") }
