// The flush or compaction that follows a command's own change. That change is saved by now, so a
// failure here is only a warning. The exception is a store that's gone, and its change with it.
import ./failures
import ./folder { StoreFolder }
import ./layout { Layout }
import ./level_0
import ./scheduling
import ./store { Turn }

// Flushes the log once level 0 has room, and then does any compaction that's due.
pub fn flush(take turn: Turn) {
  folder = turn.state.folder
  ready = scheduling.turn_to_flush(turn) else return
  ready.flush()
  scheduling.catch_up(folder)
}

// The write that fills the log pays for all the upkeep that's due.
pub fn after_write(take turn: Turn) {
  folder = turn.state.folder
  flush(turn) catch e {
    warn_unless_gone(folder, "the write was saved, but the upkeep after it failed: {e}")
  }
}

pub fn after_begin(folder: StoreFolder, layout: Layout) {
  compact_if_overdue(folder, layout) catch e {
    warn_unless_gone(folder, "the rebuild is open, but the compaction after it failed: {e}")
  }
}

// This warns even if the store is gone. The load has taken its files, and one that reports a
// failure mustn't have.
pub fn after_load(folder: StoreFolder, layout: Layout) {
  compact_if_overdue(folder, layout) catch e {
    failures.warn("the load is done, but the compaction after it failed: {e}")
  }
}

// A load or a `begin` is meant to be quick, so it leaves compactions to the writers for as long as
// it can. But a store may have no writers, and level 0 still mustn't grow without end.
fn compact_if_overdue(folder: StoreFolder, layout: Layout) {
  if level_0.is_overdue(layout) { scheduling.catch_up(folder) }
}

fn warn_unless_gone(folder: StoreFolder, message: Str) {
  if folder.is_gone() { fail folder.gone() }
  failures.warn(message)
}
