import ./sample_pieces { piece }

fn Layout.place_at_level(edit self, loaded: Piece) -> Size {
  depth = @place(loaded)
  @level_at(depth)
}

test "each load of the same keys lands one level higher, and then they stack in level 0" {
  var layout = Layout(), levels = List<Size>()
  for number in 1..=9 { levels.push(layout.place_at_level(piece('c', 'e', number))) }
  expect levels == [6, 5, 4, 3, 2, 1, 0, 0, 0] and layout.level_0_runs() == 3
  expect layout.pieces().map(each => each.file.number) == [9, 8, 7, 6, 5, 4, 3, 2, 1]
}

test "one shared key stops a piece, even with free levels further down" {
  var layout = try Layout().compacted([], [piece('c', 'e')], 3)
  expect layout.place_at_level(each(piece('a', 'c', 2), piece('e', 'h', 2))) == 2
}

test "a piece passes the ones beside it" {
  var layout = try Layout().compacted([], [piece('a', 'b'), piece('f', 'h')], 3)
  layout.add_on_top(piece('a', 'a', 2))
  expect layout.place_at_level(piece('c', 'e', 3)) == 6
}

test "a compaction may pass a piece beside its inputs, but not one that shares a key" {
  (upper, lower, beside) = (piece('c', 'e', 3), piece('e', 'h', 2), piece('a', 'b'))
  var layout = try Layout().compacted([], [beside, lower], 2)
  layout.add_on_top(upper)
  expect layout.can_sink(Set.of([upper]), layout.depth_of(1))
  expect layout.can_sink(Set.of([upper, lower]), layout.depth_of(3))
  expect not layout.can_sink(Set.of([upper]), layout.depth_of(each(2, 3)))
  expect not layout.can_sink(Set.of([upper, lower]), layout.depth_of(1))
}

test "a piece that's added beneath lifts just those that are in its way" {
  var layout = Layout()
  for added in [piece('a', 'c', 1), piece('g', 'h', 2), piece('c', 'd', 3), piece('g', 'g', 4)] {
    _ = layout.place(added)
  }

  layout.add_beneath(try Run.of([piece('a', 'a', 5)]))
  numbers = layout.runs.map(run => run.pieces.map(each => each.file.number))
  expect numbers == [[], [], [], [3], [1, 4], [5, 2]]
}

test "pieces that are added beneath a full stack push it into level 0" {
  var layout = Layout()
  for number in 1..=8 { layout.add_beneath(try Run.of([piece('c', 'e', number)])) }
  expect layout.pieces().map(each => each.file.number) == [1, 2, 3, 4, 5, 6, 7, 8]
  expect layout.level_0_runs() == 2
}

test "clearing a range leaves a spared table whole" {
  var layout = Layout()
  for added in [piece('c', 'd', 1), piece('a', 'h', 2), piece('c', 'c', 3)] {
    _ = layout.place(added)
  }

  layout.clear(keys.between("c", "d"), Set.of([2, 3]))
  expect layout.pieces() == [piece('c', 'c', 3), piece('a', 'h', 2)]
}
