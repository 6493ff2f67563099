// Ordinary writes, which go through the log.
import ./compaction
import ./failures
import ./folder { StoreFolder }
import ./rows { Row }
import ./store { Bookmark, Turn }
import ./text_files
import ./write_log { Batch }

pub fn write_row(folder: StoreFolder, row: Row) {
  var batch = Batch()
  batch.add(row)
  _ = write(folder, batch, none)
}

// Commits every `batch_size` rows, or else all of them at the end. The store is free in between.
pub fn write_input(folder: StoreFolder, input: Path?, batch_size: Int?) {
  var batch = Batch(), bookmark: Bookmark? = none
  text_files.each_input_row(input, (row, _) => {
    batch.add(row)
    if batch.row_count == batch_size {
      bookmark = write(folder, replace(edit batch, Batch()), bookmark.take())
    }
  })

  _ = write(folder, batch, bookmark)
}

fn write(folder: StoreFolder, batch: Batch, take since: Bookmark?) -> Bookmark? {
  from folder, since

  var turn = store.take_turn(folder, since)
  if batch.row_count > 0 { turn.write(batch) }
  if turn.state.log.size() < turn.state.manifest.memtable_bytes { return turn.into_bookmark() }
  flush(turn) catch e {
    if folder.is_gone() { fail folder.gone() }
    failures.warn("the write was saved, but the upkeep after it failed: {e}")
  }

  none
}

// Flushes the log, and then does any compaction that's due.
pub fn flush(take turn: Turn) {
  folder = turn.state.folder
  turn.flush()
  compaction.catch_up(folder)
}
