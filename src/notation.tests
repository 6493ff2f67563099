test "any row reads back from its line" (key: List<u8>, value: List<u8>?) {
  parsed = ParsedRow { key, value }
  var line = List<u8>()
  add_line(parsed.row(), edit line)
  expect line.utf8() is not none and line.count(byte => byte is '\n' | '\r') == 1
  expect parse_line(line[..line.size - 1]) == parsed
}

test "an empty value, a deletion and a value that looks like one are all different" {
  expect parse_line("k\t").value == "".bytes
  expect parse_line("k\t\\D").value is none
  expect parse_line("k\t\\\\D").value == `\D`.bytes
}

test "a line with a mistake is refused" {
  expect parse_line(each("", "key")) fails Mistake.no_tab
  expect parse_line("a\tb\tc") fails Mistake.extra_tab
  expect parse_line(each("a\\\tb", "a\t\\q", "a\t\\x4", "a\t\\xg0")) fails Mistake.bad_escape
}

expect quoted("café") == `"café"`
expect quoted([0, 255, '"', '\t']) == `"\x00\xff\x22\t"`
expect quoted("\u{feff}") == `"\xef\xbb\xbf"`
