// Makes one try at merging pieces into a lower level. Only the commit holds the store's lock, so
// writes and loads go on meanwhile, and a load may overtake it.
import io
import ./compaction_jobs { Job }
import ./keys { Range }
import ./reading
import ./rebuilds { Rebuild }
import ./rows { Row }
import ./runs { Piece, Run }
import ./staging { Staging }
import ./store { Change, Snapshot, Turn }
import ./table_writer { TableWriter }
import ./tables { Summary }

// Pieces that don't overlap move as they are. Returns false if the job was overtaken.
pub fn move_down(snapshot: Snapshot, job: Job) -> Bool {
  run = Run.of(job.pieces()) else return rewrite(snapshot, job)
  snapshot.release()
  commit(store.take_turn(snapshot.folder), job, run.pieces, 0)
}

// Returns false if the job was overtaken.
pub fn rewrite(snapshot: Snapshot, job: Job) -> Bool {
  staging.with_staging(snapshot.folder, stage => {
    written = merge(snapshot, job, stage)
    snapshot.release()
    turn = store.take_turn(snapshot.folder)
    first_number = turn.state.manifest.next_table_number
    stage.install(turn, written.size, first_number)
    outputs = List.filled_by(written.size, at => runs.whole_table(first_number + at, written[at]))
    commit(turn, job, outputs, outputs.size)
  })
}

fn commit(take turn: Turn, job: Job, outputs: [Piece], new_tables: Size) -> Bool {
  after = turn.state.manifest.layout.compacted(job.pieces(), outputs, job.level) else return false
  change = Change(turn.state, after, new_tables)
  turn.commit(change).unlock()
  true
}

// A table that's being written.
type Output { file: io.File, writer: TableWriter }

fn Output.finish(take self) -> Summary {
  Output { file, writer } = take self
  var finishing = writer
  summary = finishing.finish(bytes => file.add(bytes)) else panic("an output starts with a row")
  file.sync()
  summary
}

// Writes the job's live rows to staged tables.
fn merge(snapshot: Snapshot, job: Job, stage: Staging) -> List<Summary> {
  view = reading.table_view(snapshot)
  beneath = view.layout.runs[view.layout.depth_of(job.level) + 1..]
  var written = List<Summary>(), open: Output? = none
  view.each_version(job.inputs, Range {}, (row, is_hidden) => {
    if is_hidden or not is_needed(row, beneath, snapshot.manifest.rebuilds) { return }

    var output = open.take() else Output { file: stage.create(written.size), writer: TableWriter() }
    output.writer.add(row, bytes => output.file.add(bytes))
    if output.writer.size() < snapshot.manifest.table_bytes {
      open = output
    } else {
      written.push(output.finish())
    }
  })

  if open.take() is some(output) { written.push(output.finish()) }
  written
}

// A deletion has to be kept while there may be an older row for it to hide, which includes one that
// a rebuild has yet to load.
fn is_needed(row: Row, beneath: [Run], open: [Rebuild]) -> Bool {
  claim every rebuild in open {
    if rebuild.range.has(row.key) and row.sequence > rebuild.sequence { result }
  }

  row.value is not none or may_have(beneath, row.key) or open.any(rebuild => rebuild.keeps(row))
}

fn may_have(beneath: [Run], key: [u8]) -> Bool {
  claim every run in beneath {
    every piece in run.pieces {
      if piece.covers(key) { result }
    }
  }

  range = keys.between(key, key)
  beneath.any(run => not run.within(range).is_empty())
}
