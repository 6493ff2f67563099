// Keys, which are any bytes and sort byte by byte, and ranges of them.

// The keys from `start` up to `end`, but not `end` itself. The default is every key.
pub data Range { start: List<u8> = [], end: List<u8>? = none }

// The range from `first` to `last`, including both.
pub fn between(first: [u8], last: [u8]) -> Range {
  claim every key: List<u8> { result.has(key) == (first <= key and key <= last) } by {
    next_key(last, key)
  }

  Range { start: first, end: concat([last, [0]]) }
}

// No key sorts between a key and that key with a zero byte added.
proof fn next_key(last: [u8], key: [u8]) {
  claim (key < last + [0]) == (key <= last)

  if last.size > 0 and key.size > 0 and last[0] == key[0] { next_key(last[1..], key[1..]) }
}

pub fn Range.has(self, key: [u8]) -> Bool {
  claim result
    == (@start <= key and match @end {
      some(end) => key < end
      none => true
    })

  @start <= key and not @ends_by(key)
}

// Whether `key`, and so every later key, is past the end of the range.
pub fn Range.ends_by(self, key: [u8]) -> Bool { @end is some(end) and end <= key }

pub fn Range.is_empty(self) -> Bool { @ends_by(@start) }

pub fn Range.intersection(self, other: Range) -> Range {
  claim every key: List<u8> { result.has(key) == (@has(key) and other.has(key)) }

  Range {
    start: if @start < other.start { other.start } else { @start },
    end: if other.end is some(end) and not @ends_by(end) { other.end } else { @end },
  }
}

pub spec fn are_disjoint(a: Range, b: Range) -> Bool {
  every key: List<u8> { not (a.has(key) and b.has(key)) }
}

pub fn Range.overlaps(self, other: Range) -> Bool {
  claim result != are_disjoint(self, other)

  not @intersection(other).is_empty()
}

test "a range has its start and not its end" {
  range = Range { start: "b".bytes, end: "d".bytes }
  expect ["a", "b", "c", "czz", "d", "da"].filter(key => range.has(key)) == ["b", "c", "czz"]
  expect Range {}.has("") and Range {}.has([255, 255])
}

test "`between` has both of its ends, and nothing beyond them" {
  range = between("b", "d")
  expect range.has("b") and range.has("d")
  expect not range.has("az") and not range.has(['d', 0])
}
