import ./sample_pieces { piece }

// The first job of a round.
fn due(layout: Layout, unit_bytes: Size) -> Job? {
  var round = Round()
  round.next(layout, unit_bytes)
}

fn with_level_0(count: Size) -> Layout {
  var layout = Layout()
  for number in 1..=count { layout.add_on_top(piece('c', 'e', number)) }
  layout
}

test "level 0 is merged once it has four runs, with the pieces that it reaches in level 1" {
  expect due(with_level_0(3), 1000) is none
  below = [piece('a', 'b', 8), piece('e', 'f', 9)]
  job = try due(try with_level_0(4).compacted([], below, 1), 1000)
  expect job.level == 1 and job.pieces().map(each => each.file.number) == [4, 3, 2, 1, 9]
}

test "a deep level 0 is merged from its oldest runs" {
  job = toward_bottom(with_level_0(40))
  expect job.level == 1 and job.pieces().map(each => each.file.number).max() == 32
}

test "a full level moves down the piece that's cheapest to move" {
  upper = try Layout().compacted([], [piece('a', 'c', 1), piece('e', 'h', 2)], 1)
  layout = try upper.compacted([], [piece('b', 'd', 3)], 2)
  expect due(layout, 2) is none
  job = try due(layout, 1)
  expect job.level == 2 and job.pieces() == [piece('e', 'h', 2)]
}

test "a round ends, even if every level stays too full" {
  upper = try with_level_0(36).compacted([], [piece('a', 'h', 37), piece('j', 'p', 38)], 1)
  var round = Round(), levels = List<Int>()
  while round.next(upper, 1) is some(job) { levels.push(job.level) }
  expect levels == [1, 1, 2, 2]
}

test "a small piece takes its neighbors on both sides, as far as that adds little to the job" {
  full = part_of_run("acegiz".bytes.map(key => piece(key, key, Size(key))))
  below = part_of_run([piece('a', 'a', 1), piece('c', 'c', 2), piece('j', 'y', 3)])
  (unit_bytes, expected) =
    each((1, "e"), (2, "ce"), (3, "ceg"), (6, "acegi"), (22, "acegi"), (23, "acegiz"))
  expect choose_pieces(full, below, unit_bytes).map(chosen => chosen.first.key[0]) == expected.bytes
}

test "a compaction is dropped if its input has changed, or its output no longer fits" {
  layout = try with_level_0(1).compacted([], [piece('g', 'g', 2)], 1)
  expect layout.compacted([piece('c', 'e', 1)], [piece('c', 'e', 3)], 1)?.level_0_runs() == 0
  expect layout.compacted([piece('c', 'f', 1)], [piece('c', 'f', 3)], 1) is none
  expect layout.compacted([piece('c', 'e', 1)], [piece('c', 'h', 3)], 1) is none
}
