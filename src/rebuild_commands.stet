// The commands that open and abandon a rebuild. loading.stet has its load.
import ./failures { Refused }
import ./folder { StoreFolder }
import ./keys { Range }
import ./reading
import ./rebuilds { Rebuild }
import ./rows { Sequence }
import ./scheduling
import ./store { Change, Snapshot }
import ./upkeep
import ./versions { Probe }

// Returns the rebuild's number.
pub fn begin(folder: StoreFolder, range: Range) -> Sequence {
  if range.is_empty() {
    fail Refused { reason: "the range to rebuild can hold no key" }
  }

  turn = scheduling.turn_with_room(folder)
  change = opening(turn.state, range)
  turn.commit(change).unlock()
  upkeep.after_begin(folder, change.layout)
  change.last_sequence
}

// The flush leaves every earlier row in a table, so the log only ever has later ones.
fn opening(state: Snapshot, range: Range) -> Change {
  // The rebuild starts with every version that the store has of each key in its range.
  claim if succeeds { result.opened is some(rebuild) and rebuild.range == range }
  claim every probe: Probe {
    if succeeds and result.opened is some(rebuild) and range.has(probe.key) {
      probe.versions(rebuild.runs) == probe.versions(result.layout.runs)
    }
  } by {
    if result.opened is some(rebuild) {
      versions.same_in_each_run(probe, result.layout.runs, rebuild.runs)
    }
  }

  claim if succeeds and state.log.memtable() returns some(memtable) {
    result.flushed is some(saved) and saved.contents == memtable.contents
  }

  state.manifest.ensure_no_rebuild_in(range)
  view = reading.flushed_view(state)
  sequence = state.last_sequence() + 1
  opened = Rebuild { sequence, range, runs: view.layout.runs.map(run => run.part_within(range)) }
  Change { ..Change.of_view(state, view, sequence), opened }
}

pub fn abandon(folder: StoreFolder, sequence: Sequence) {
  turn = store.take_turn(folder)
  current = turn.state.manifest
  change = Change {
    ..Change(turn.state, current.layout),
    closed: current.rebuild(sequence).sequence,
  }

  turn.commit(change).unlock()
}
