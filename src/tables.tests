import leb128
import ./table_writer { TableWriter }

// Writes the keys with blocks of about `block_size` bytes. Every third row is a deletion.
fn build(keys: [List<u8>], block_size: Size) -> (List<u8>, Summary?) {
  var contents = List<u8>(), writer = TableWriter(block_size)
  for at, key in keys {
    value: [u8]? = if at % 3 == 2 { none } else { key[..] }
    writer.add(Row { key, value }, piece => contents.extend(piece))
  }

  summary = writer.finish(piece => contents.extend(piece))
  (contents, summary)
}

test "a table has the rows that were written, and finds any key" (
  unsorted: List<List<u8>>,
  wanted: List<u8>,
  block_size: u8,
) {
  keys = Set.of(unsorted).keys().sorted()
  (contents, summary) = build(keys, block_size)
  opened = in_memory(contents, "t")
  expect opened.check() == summary and (summary is none) == keys.is_empty()

  var found = List<List<u8>>()
  opened.each_row(row => {
    expect if found.size % 3 == 2 { row.value is none } else { row.value == row.key }
    found.push(row.key)
  })

  expect found == keys

  for key in keys + [wanted] {
    position = opened.seek(key)
    expect position.row_number == keys.count(other => other < key)
    expect position.row()?.key == keys.get(position.row_number)

    row = position.row_number
    if 0 < row < keys.size {
      before = Mark { key: keys[row - 1], row: row - 1 }
      expect opened.gap_at(key) == Gap { before, after: Mark { key: keys[row], row } }
    }
  }
}

fn check(contents: [u8]) -> Summary? { in_memory(contents, "t").check() }

test "a change to any byte is caught, and so is a cut at any byte" {
  (contents, _) = build(["a", "bb", "c", "dd", "e"].map(key => copy key.bytes), 8)
  for at in 0..contents.size {
    expect check(contents[..at]) fails Damaged { .. }
    for bit in 0..8 {
      var changed = copy contents
      changed[at] ^= u8(1) << bit
      expect check(changed) fails Damaged { .. }
    }
  }
}

// A table of one block with good checksums, as a faulty builder might write it.
fn forge(block: [u8], row_count: u64, last_key: [u8]) -> List<u8> {
  var index = List<u8>()
  leb128.put(edit index, u64(block.size))
  leb128.put(edit index, row_count)
  index.put_le32(crc.crc32c(0, block))
  cursor.put_length_prefixed(edit index, last_key)
  concat([block, index, u64(block.size).le_bytes(), crc.crc32c(0, index).le_bytes(), magic])
}

fn problem_with(keys: [Str], row_count: u64, last_key: Str) -> Text {
  var block = List<u8>()
  for key in keys { rows.encode(Row { key, value: none }, edit block) }
  _ = check(forge(block, row_count, last_key)) catch Damaged(e) { return e.problem }

  "none"
}

test "good checksums don't excuse rows that are unsorted, or an index that's wrong" {
  expect problem_with(["a", "b"], 2, "b") == "none"
  expect problem_with(["b", "a"], 2, "a") == `row 2 is out of order: "a" follows "b"`
  expect problem_with(["a", "a"], 2, "a") == `row 2 is out of order: "a" follows "a"`
  expect problem_with(["a", "c"], 2, "b") == "the block at byte 0 doesn't match the index"
  expect problem_with(["a", "b"], each(1, 3), "b") == "the block at byte 0 doesn't match the index"
  expect problem_with([], 0, "") == "its index is damaged"
}

test "no contents make the check panic" (block: [u8], row_count: u64, last_key: [u8]) {
  _ = check(forge(block, row_count, last_key)) catch Damaged(_) { none }
}
