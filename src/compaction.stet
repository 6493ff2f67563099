// Merges pieces into a lower level. Only the commit holds the store's lock, so writes and loads go
// on meanwhile, and a compaction that one of them has overtaken is planned again.
import io
import ./compaction_jobs { Job }
import ./folder { StoreFolder }
import ./keys { Range }
import ./layout { bottom_level }
import ./locks
import ./reading
import ./rebuilds { Rebuild }
import ./rows { Row }
import ./runs { Piece, Run }
import ./staging { Staging }
import ./store { Change, Snapshot, Turn }
import ./table_writer { Writer }
import ./tables { Summary }

// Only one compaction runs at a time.
fn lock(folder: StoreFolder, wait: Duration) -> io.Lock { folder.subfolder(:sorted).lock(wait) }

// On a busy store, another job may always be due. Locking this asks `catch_up` to stop between two.
fn gate(folder: StoreFolder) -> read io.Folder { folder.subfolder(:staging) }

// Waits for any compaction to end, and keeps the next from starting until the lock is dropped.
pub fn hold_off(folder: StoreFolder) -> io.Lock {
  _gate = gate(folder).lock(shared: true)
  lock(folder, forever)
}

// Compacts until no level is too full, unless another command is compacting already.
pub fn catch_up(folder: StoreFolder) {
  _lock = lock(folder, 0s) catch io.Error { reason: :busy, .. } { return }
  while not locks.is_taken(gate(folder)) {
    snapshot = store.snapshot(folder)
    unit_bytes = max(snapshot.manifest.memtable_bytes, snapshot.manifest.table_bytes)
    job = compaction_jobs.due(snapshot.manifest.layout, unit_bytes) else return
    _ = move_down(snapshot, job)
  }
}

// Pieces that don't overlap move as they are. Returns false if the job was overtaken.
fn move_down(snapshot: Snapshot, job: Job) -> Bool {
  run = Run.of(job.pieces()) else return rewrite(snapshot, job)
  snapshot.release()
  commit(store.take_turn(snapshot.folder), job, run.pieces, 0)
}

// Rewrites the whole store into the bottom level, which frees the space of every dead row.
pub fn compact_all(folder: StoreFolder) {
  store.take_turn(folder).flush()
  _lock = lock(folder, forever)
  loop {
    snapshot = store.snapshot(folder)
    job = compaction_jobs.toward_bottom(snapshot.manifest.layout)
    if rewrite(snapshot, job) and job.level == bottom_level { return }
  }
}

// Returns false if the job was overtaken.
fn rewrite(snapshot: Snapshot, job: Job) -> Bool {
  staging.with_staging(snapshot.folder, stage => {
    written = merge(snapshot, job, stage)
    snapshot.release()
    turn = store.take_turn(snapshot.folder)
    first_number = turn.state.manifest.next_table_number
    stage.install(turn, written.size, first_number)
    outputs = List.filled_by(written.size, at => runs.whole_table(first_number + at, written[at]))
    commit(turn, job, outputs, outputs.size)
  })
}

fn commit(take turn: Turn, job: Job, outputs: [Piece], new_tables: Size) -> Bool {
  current = turn.state.manifest
  change = Change {
    layout: current.layout.compacted(job.pieces(), outputs, job.level) else return false,
    next_table_number: current.next_table_number + new_tables,
    last_sequence: current.last_sequence,
    flushed: none,
  }

  turn.commit(change).unlock()
  true
}

// A table that's being written.
type Output { file: io.File, writer: Writer }

fn Output.finish(take self) -> Summary {
  Output { file, writer } = take self
  var finishing = writer
  summary = finishing.finish(bytes => file.add(bytes)) else panic("an output starts with a row")
  file.sync()
  summary
}

// Writes the job's live rows to staged tables.
fn merge(snapshot: Snapshot, job: Job, stage: Staging) -> List<Summary> {
  view = reading.table_view(snapshot)
  beneath = view.layout.runs[view.layout.depth_of(job.level) + 1..]
  var written = List<Summary>(), open: Output? = none
  view.each_version(job.inputs, Range {}, (row, is_hidden) => {
    if is_hidden or not is_needed(row, beneath, snapshot.manifest.rebuilds) { return }

    var output = open.take() else Output { file: stage.create(written.size), writer: Writer() }
    output.writer.add(row, bytes => output.file.add(bytes))
    if output.writer.size() < snapshot.manifest.table_bytes {
      open = output
    } else {
      written.push(output.finish())
    }
  })

  if open.take() is some(output) { written.push(output.finish()) }
  written
}

// A deletion has to be kept while there may be an older row for it to hide, which includes one that
// a rebuild has yet to load.
fn is_needed(row: Row, beneath: [Run], open: [Rebuild]) -> Bool {
  claim every rebuild in open {
    if rebuild.range.has(row.key) and row.sequence > rebuild.sequence { result }
  }

  row.value is not none or may_have(beneath, row.key) or open.any(rebuild => rebuild.keeps(row))
}

fn may_have(beneath: [Run], key: [u8]) -> Bool {
  claim every run in beneath {
    every piece in run.pieces {
      if piece.covers(key) { result }
    }
  }

  range = keys.between(key, key)
  beneath.any(run => not run.within(range).is_empty())
}
