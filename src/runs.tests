import ./sample_pieces { mark, piece }

test "a run sorts its pieces, and refuses two that share even one key" {
  expect Run.of([piece('e', 'f'), piece('a', 'b')])?.pieces == [piece('a', 'b'), piece('e', 'f')]
  expect Run.of([piece('c', 'e'), each(piece('a', 'c'), piece('d', 'd'), piece('e', 'g'))]) is none
}

test "a run finds the pieces that a range reaches" {
  run = try Run.of([piece('a', 'b'), piece('d', 'e'), piece('g', 'h')])
  expect run.within(Range {}) == run.pieces
  expect run.within(Range { start: "b".bytes, end: "g".bytes }) == run.pieces[..2]
  expect run.within(keys.between("c", "c")).is_empty()
  expect run.within(keys.between("g", "g")) == run.pieces[2..]
}

test "saved pieces that overlap aren't read as a run" {
  run = try Run.of([piece('a', 'b'), piece('d', 'e')])
  expect bytes.try_decode<Run>(bytes.encode(run)) == run
  expect Run.from_stand_in([piece('a', 'd'), piece('d', 'e')]) is none
}

test "clearing the middle of a piece leaves its two ends" {
  var run = try Run.of([piece('a', 'h')])
  range = Range { start: "c".bytes, end: "f".bytes }
  run.split("c", Gap { before: mark('b'), after: mark('d') })
  expect not run.is_split_at(range, spared: Set())
  run.split("f", Gap { before: mark('e'), after: mark('f') })
  run.clear(range, spared: Set())
  expect run.pieces == [piece('a', 'b'), piece('f', 'h')]
}
