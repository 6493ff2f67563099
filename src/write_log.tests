import ./notation
import ./tables

// Returns a log's bytes, and where each of its records ends.
fn log_of(batches: [Str]) -> (List<u8>, List<Size>) {
  var log = parse([], "log"), file = List<u8>(), ends = List<Size>()
  for at, words in batches {
    var batch = Batch()
    for word in words.words() {
      (key, value) = word.bytes.cut('=')
      batch.add(Row { key, value })
    }

    log.add(batch, u64(at + 1), record => file.extend(record))
    ends.push(file.size)
  }

  (file, ends)
}

test "the memtable has each key's latest row, with its batch's number" {
  (file, _) = log_of(["c=1 a=1 b=1", "a=2 a=3", "b"])
  memtable = try parse(file, "log").memtable()
  var found = List<(Text, Sequence)>()
  tables.in_memory(memtable.contents, "memtable").each_row(row => {
    var line = List<u8>()
    notation.add_line(row, edit line)
    found.push((line.utf8_lossy(), row.sequence))
  })

  expect found == [("a\t3\n", 2), ("b\t\\D\n", 3), ("c\t1\n", 1)]
  expect parse(file, "log").memtable(Range { start: "d".bytes }) is none
}

test "a log that's cut at any byte keeps its whole records" {
  (file, ends) = log_of(["a=1 b=2", "c", "d=4"])
  for size in 0..=file.size {
    expect parse(file[..size], "log").size() == (ends.last_where(end => end <= size) else 0)
  }
}

test "a bad byte is a torn write in the last record, and damage anywhere else" {
  (file, ends) = log_of(["a=1 b=2", "c", "d=4"])
  for at in 0..file.size {
    var changed = copy file
    changed[at] ^= 0x10
    if at >= ends[1] {
      expect parse(changed, "log").last_sequence() == 2
    } else {
      expect parse(changed, "log") fails Damaged { .. }
    }
  }
}

test "another log's records, which a power cut may leave, aren't read" {
  expect parse(log_of(["a=1", "b=2"]).0, "other").size() == 0
}
