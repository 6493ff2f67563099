// Aims loads and builds at the files of a store.
import server/scenarios { run_command }
import ./commands { all_files, failure, lines, ok, with_store }

// Beside the empty store db, there's one named old, with a row in a table and a row in its log.
fn with_two_stores(scene: fn()) {
  with_store(() => {
    for command in ["init old", "put old a 1", "flush old", "put old b 2"] { _ = ok(command) }
    scene()
    expect ok("scan old") == lines("a=1 b=2")
  })
}

test "a load doesn't take another store's table away" with scenarios {
  with_two_stores(() => {
    before = all_files()
    expect run_command("load db old/tables/000001.sst {each("", "--preview")}")
      == failure(2, "old/tables/000001.sst is in a store's own folders. Load it with --copy")
    expect all_files() == before

    expect ok("load db old/tables/000001.sst --copy").lines() == [
      "no flush: the memtable has no key in the load's range",
      `place old/tables/000001.sst -> L6 as 000001.sst, "a" to "a", 1 row`,
      "  nothing older overlaps it, so it goes to the bottom",
      "loaded as sequence 1",
    ]
  })
}
