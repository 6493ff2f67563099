import server/scenarios { write_file }
import ./commands { in_db, lines, load_rows, ok, with_store }
import ./store

// Table 2 is at the bottom, and rebuild 2 is of "f" to "m".
fn with_rebuild(scene: fn()) {
  with_store(() => {
    _ = ok("write db", lines("a=1 g=1 z=1"))
    _ = ok("compact db")
    _ = ok("begin db --from f --to m")
    scene()
  })
}

fn flush(rows: Str) {
  _ = ok("write db", lines(rows))
  _ = ok("flush db")
}

// The tables that are replaced, those that are copied from, and the rows of the copy.
fn sifted() -> (List<Size>, List<Size>, Text) {
  var contents = List<u8>()
  result = in_db(db => {
    snapshot = store.snapshot(db)
    sift(
      reading.table_view(snapshot),
      snapshot.manifest.rebuilds[0],
      bytes => contents.extend(bytes),
    )
  })

  write_file("extract", contents)
  (result.replaced.keys().sorted(), result.extract?.sources else [], ok("dump extract"))
}

test "a table with only later rows in the range stays, and nothing is copied" with scenarios {
  with_rebuild(() => {
    flush("a=2 g h=2")
    _ = load_rows("k=3")
    expect sifted() == ([2], [], "")
  })
}

test "the later rows are copied out of a table that has earlier ones too" with scenarios {
  with_rebuild(() => {
    flush("a=2 f h=2 m=2")
    _ = ok("compact db")
    expect sifted() == ([4], [4], lines("f h=2"))
  })
}

test "a compacted table with no later row in the range is just replaced" with scenarios {
  with_rebuild(() => {
    flush("a=2 m=2")
    _ = ok("compact db")
    expect sifted() == ([4], [], "")
  })
}

test "a later table is copied too if it's beneath one that is, however indirectly" with scenarios {
  with_store(() => {
    flush("a=1")
    _ = ok("begin db")
    for rows in ["x=2", "d=2 e=2", "b=3 d=3"] { _ = load_rows(rows) }
    for rows in ["b=4", "b=5", "b=6"] { flush(rows) }
    expect ok("levels db").contains(`L1 000008.sst  "a" to "b"`)
    expect sifted() == ([3, 4, 8], [3, 4, 8], lines("b=6 d=3 e=2"))
  })
}
