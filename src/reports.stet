// What the commands say about the store.
import ./folder { Kind }
import ./notation { quoted }
import ./runs { Piece }
import ./store { Snapshot }

fn name_of(piece: Piece) -> Text { Kind.sorted.file_name(piece.file.number) }

fn span_of(piece: Piece) -> Text { "{quoted(piece.first.key)} to {quoted(piece.last.key)}" }

fn rows_of(count: Int) -> Text { count.with_noun("row", "rows") }

// Lists the log and every piece, in the order that a read tries them.
pub fn levels(snapshot: Snapshot) -> Text {
  var text = "sequence {snapshot.last_sequence()}\n"
  if snapshot.log.memtable() is some(memtable) {
    unflushed = runs.whole_table(0, memtable.summary)
    text.add("memtable  {span_of(unflushed)}, {rows_of(unflushed.row_count())}\n")
  }

  layout = snapshot.manifest.layout
  for depth, run in layout.runs {
    for piece in run.pieces {
      text.add("L{layout.level_at(depth)} {name_of(piece)}  {span_of(piece)}, ")
      text.add("{rows_of(piece.row_count())}\n")
    }
  }

  text
}
