// How many runs deep level 0 may get. A read keeps files open for each run, so that has a bound.
// README.md gives these numbers too.
import ./layout { Layout }

// It never gets deeper than this, since whatever would add to it waits for room first.
const most_runs = 40

// A load may add a flush and its files, or a rebuild's copy of later rows and its files.
const runs_for_a_load = 2

// The deepest that it may be for each of these to go ahead.
const deepest_for_one_load = 38
const deepest_for_two_loads = 36
const deepest_for_a_flush = 32

expect deepest_for_one_load + runs_for_a_load == most_runs
expect deepest_for_two_loads + 2 * runs_for_a_load == most_runs

// Whether it's so deep that flushes wait, and even a load should stop to compact it afterward.
pub fn is_overdue(layout: Layout) -> Bool { layout.level_0_runs() > deepest_for_a_flush }

pub fn has_room_for_one_load(layout: Layout) -> Bool {
  layout.level_0_runs() <= deepest_for_one_load
}

pub fn has_room_for_two_loads(layout: Layout) -> Bool {
  layout.level_0_runs() <= deepest_for_two_loads
}
