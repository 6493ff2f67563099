// Ordinary writes, which go through the log.
import ./folder { StoreFolder }
import ./level_0
import ./rows { Row }
import ./store { Bookmark }
import ./text_files
import ./upkeep
import ./write_log { Batch }

// A command's writes, one batch after another.
type WriteSession {
  folder: read StoreFolder,
  bookmark: Bookmark? = none,
  has_filled_log: Bool = false,
}

pub fn write_row(folder: StoreFolder, row: Row) {
  var batch = Batch(), session = WriteSession { folder }
  batch.add(row)
  session.write(batch)
}

// Commits every `batch_size` rows, or else all of them at the end. The store is free in between.
pub fn write_input(folder: StoreFolder, input: Path?, batch_size: Int?) {
  var batch = Batch(), session = WriteSession { folder }
  text_files.each_input_row(input, (row, _) => {
    batch.add(row)
    if batch.row_count == batch_size { session.write(replace(edit batch, Batch())) }
  })

  session.write(batch)
}

fn WriteSession.write(edit self, batch: Batch) {
  var turn = store.take_turn(@folder, @bookmark.take())
  (full_size, size_before) = (turn.state.manifest.memtable_bytes, turn.state.log.size())
  if batch.row_count > 0 { turn.write(batch) }

  // While level 0 has no room, the log grows past its size. Only the commands that fill it, or fill
  // it again, have to wait. So it grows by little for each writer, and a small write goes on.
  if turn.state.log.size() / full_size > size_before / full_size { @has_filled_log = true }
  is_let_off = level_0.is_overdue(turn.state.manifest.layout) and not @has_filled_log
  if turn.state.log.size() < full_size or is_let_off {
    @bookmark = turn.into_bookmark()
    return
  }

  upkeep.after_write(turn)
}
