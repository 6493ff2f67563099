// Chooses what to compact.
import ./keys
import ./layout { Layout, Level, bottom_level }
import ./level_0
import ./runs { Piece, Run }

const level_0_trigger = 4
const level_growth = 10

// A merge keeps files open for each run, so one job takes no more than this from level 0.
const most_runs_in_a_job = 32

// Pieces to merge into a level. The runs are from the top down.
pub data Job { inputs: List<Run>, level: Level }

pub fn Job.pieces(self) -> List<Piece> { @inputs.flat_map(run => run.pieces) }

// One pass down the levels. It never goes back up, and gives a level no more jobs than it could
// need as the round reached it. So it ends, however fast other commands add to the store.
pub type Round { level: Size = 0, jobs_left: Int? = none }

pub fn Round.new() -> Round { Round {} }

// The job for the highest level that's too full, of those that the round has yet to leave.
pub fn Round.next(edit self, layout: Layout, unit_bytes: Size) -> Job? {
  while @level < bottom_level {
    jobs_left = @jobs_left else most_jobs(layout, @level)
    if jobs_left > 0 and due_in(layout, @level, unit_bytes) is some(job) {
      @jobs_left = jobs_left - 1
      return job
    }

    self = Round { level: @level + 1 }
  }

  none
}

fn most_jobs(layout: Layout, level: Size) -> Int {
  if level > 0 { return layout.level(level).pieces.size }
  (layout.level_0_runs() - level_0_trigger + 1).ceil_div(most_runs_in_a_job)
}

// Level 1 may hold four times `unit_bytes`.
fn due_in(layout: Layout, level: Size, unit_bytes: Size) -> Job? {
  if level == 0 {
    return if layout.level_0_runs() >= level_0_trigger { out_of_level_0(layout) } else { none }
  }

  budget = i128(unit_bytes) * level_0_trigger * level_growth.pow(level - 1)
  if bytes_in(layout.level(level).pieces) <= budget { return none }
  chosen = choose_pieces(layout.level(level), layout.level(level + 1), unit_bytes)
  job_into(layout, level + 1, [part_of_run(chosen)])
}

// The piece that's cheapest to move. Each job saves a whole manifest, so a small piece takes along
// as many of its neighbors as add no more than `unit_bytes` to the job.
fn choose_pieces(full: Run, below: Run, unit_bytes: Size) -> [Piece] {
  from full

  pieces = full.pieces
  at = pieces.find_min_by(piece => cost_of_moving(piece, below))
    else panic("a full level has a piece")
  if pieces[at].estimated_bytes() >= unit_bytes { return pieces[at..at + 1] }

  limit = bytes_between(pieces[at], pieces[at], full, below) + unit_bytes
  start =
    pieces[..at].partition_point(first => bytes_between(first, pieces[at], full, below) > limit)
  rest = pieces[start..]
  rest[..rest.partition_point(last => bytes_between(rest[0], last, full, below) <= limit)]
}

// The bytes that a job takes in, if it moves the pieces from `first` to `last`.
fn bytes_between(first: Piece, last: Piece, full: Run, below: Run) -> Int {
  range = keys.between(first.first.key, last.last.key)
  bytes_in(full.within(range)) + bytes_in(below.within(range))
}

fn bytes_in(pieces: [Piece]) -> Int { pieces.sum(piece => piece.estimated_bytes()) }

// The bytes that are rewritten for each byte that moves down.
fn cost_of_moving(piece: Piece, below: Run) -> F64 {
  F64(bytes_in(below.within(piece.range()))) / F64(piece.estimated_bytes())
}

// The job that has to come before a load, if there's no room for one.
pub fn making_room(layout: Layout) -> Job? {
  if level_0.has_room_for_one_load(layout) { none } else { out_of_level_0(layout) }
}

// The job that merges everything into the bottom level, or else one that has to come before it.
pub fn toward_bottom(layout: Layout) -> Job {
  making_room(layout) else Job { inputs: layout.runs, level: bottom_level }
}

// If it can't take every run, it takes the oldest, so that no row passes beneath an older one.
fn out_of_level_0(layout: Layout) -> Job {
  job_into(layout, 1, layout.runs[..layout.level_0_runs()].last_items(most_runs_in_a_job))
}

// Takes in every piece of the level between the first and last keys that move down to it.
fn job_into(layout: Layout, level: Level, upper: [Run]) -> Job {
  moving = upper.flat_map(run => run.pieces)
  first = moving.min_by(piece => piece.first.key[..]) else panic("a full level has a piece")
  last = moving.max_by(piece => piece.last.key[..]) else panic("a full level has a piece")
  reached = layout.level(level).within(keys.between(first.first.key, last.last.key))
  Job { inputs: upper + [part_of_run(reached)], level }
}

fn part_of_run(pieces: [Piece]) -> Run { Run.of(pieces) else panic("a run's pieces don't overlap") }
