import server/scenarios { read_file_bytes, run_command }
import ./commands {
  all_files, build_file, bytes_of, failure, files_in, lines, ok, preview_load, with_store,
}

// Rebuild 2 is of "f" to "m", and the log has writes that were made since it began.
fn with_night(scene: fn()) {
  with_store(() => {
    _ = ok("write db", lines("apple=1 fig=2 grape=3 kiwi=4 lemon=5 plum=6"))
    expect ok("begin db --from f --to m") == "2\n"
    _ = ok("write db", lines("fig=0 fig=7 grape guava=8 jujube m=10 plum=9"))
    expect ok("scan db --rebuild 2") == lines("fig=2 grape=3 kiwi=4 lemon=5")
    build_file("night.sst", "fig=20 grape=30 jujube=35 kiwi=40 lime=50")
    scene()
  })
}

const rebuilt = "apple=1 fig=7 guava=8 kiwi=40 lime=50 m=10 plum=9"

// Returns the lines of the report, which a preview has to foretell without changing a file.
fn load_night() -> List<Text> {
  report = preview_load("night.sst --rebuild 2").confirm()
  _ = ok("verify db")
  report.lines().map(line => copy line)
}

test "a rebuild's load gives way to the writes made since it began" with scenarios {
  with_night(() => {
    contents = bytes_of("night.sst")
    expect load_night() == [
      "no flush: the memtable has no earlier write",
      "clip 000001.sst in L0, dropping 4 rows",
      `  it keeps "apple" to "apple" and "plum" to "plum"`,
      `place night.sst -> L6 as 000002.sst, "fig" to "lime", 5 rows`,
      "  nothing older overlaps it, so it goes to the bottom",
      "keep 4 keys written since sequence 2",
      "loaded as sequence 2",
    ]
    expect ok("scan db") == lines(rebuilt) and ok("levels db").starts_with("sequence 3\nmemtable")
    expect bytes_of("db/tables/000002.sst") == contents and read_file_bytes("night.sst") is none
  })
}

test "later rows that a compaction has mixed with earlier ones are copied out" with scenarios {
  with_night(() => {
    _ = ok("compact db")
    expect load_night() == [
      "no flush: the memtable has no earlier write",
      `copy the later rows of 000003.sst -> L5 as 000005.sst, "fig" to "jujube", 4 rows`,
      "  a compaction has mixed later rows with the ones to replace",
      "clip 000003.sst in L6, dropping 6 rows",
      `  it keeps "apple" to "apple" and "m" to "plum"`,
      `place night.sst -> L6 as 000004.sst, "fig" to "lime", 5 rows`,
      "  nothing older overlaps it, so it goes to the bottom",
      "keep 4 keys written since sequence 2",
      "loaded as sequence 2",
    ]
    expect ok("scan db") == lines(rebuilt) and not files_in("tables").has("000001.sst")

    _ = ok("compact db")
    expect files_in("tables") == ["000006.sst"]
      and ok("dump db/tables/000006.sst") == lines(rebuilt)
  })
}

test "a later load is lifted out of the way, and isn't rewritten" with scenarios {
  with_night(() => {
    build_file("f", "lime=60 lychee")
    expect ok("load db f").contains("place f -> L6 as 000002.sst")
    _ = ok("flush db")
    expect load_night()[3..] == [
      `lift 000002.sst from L6 -> L5, "lime" to "lychee", 2 rows`,
      "  it has to stay above a file that takes its place",
      `place night.sst -> L6 as 000004.sst, "fig" to "lime", 5 rows`,
      "  nothing older overlaps it, so it goes to the bottom",
      "keep 6 keys written since sequence 2",
      "loaded as sequence 2",
    ]
    expect ok("scan db") == lines(rebuilt.replace("lime=50", "lime=60"))
  })
}

test "each key is counted once, wherever its versions are, and only in the range" with scenarios {
  with_store(() => {
    (key, count) = each(("g", "1 key"), ("m", "0 keys"))
    _ = ok("put db g 1")
    _ = ok("begin db --to m")
    build_file("night.sst", "g=2")
    build_file("f", "{key}=3")
    for command in ["compact db", "flush db", "load db f", "delete db {key}"] {
      _ = ok("put db {key} 4")
      _ = ok(command)
    }

    expect load_night().last_items(2)
      == ["keep {count} written since sequence 2", "loaded as sequence 2"]
  })
}

test "a rebuild with no rows leaves just the later writes" with scenarios {
  with_night(() => {
    _ = ok("{each("levels", "flush", "compact")} db")
    build_file("night.sst", "")
    expect load_night().has("skip night.sst: it has no rows")
    expect ok("scan db") == lines("apple=1 fig=7 guava=8 m=10 plum=9")
  })
}

test "a load that's refused changes nothing, and leaves the rebuild open" with scenarios {
  with_night(() => {
    build_file("wide", "m=1")
    before = all_files()
    mode = each("", "--preview")
    for (arguments, reason) in [
      ("night.sst --rebuild 3", "3 isn't an open rebuild"),
      ("night.sst wide --rebuild 2", `wide has "m", which is outside the range to replace`),
      ("night.sst night.sst --rebuild 2", `night.sst and night.sst overlap at "fig"`),
    ] {
      expect run_command("load db {arguments} {mode}") == failure(2, reason)
    }

    for option in ["--replace", "--from f", "--to m", "--replace --from f --to m"] {
      result = run_command("load db night.sst --rebuild 2 {option} {mode}")
      expect result.exit_code == 2 and result.stderr.contains("--rebuild can't go with")
    }

    expect all_files() == before
    _ = ok("load db night.sst --rebuild 2 --copy")
    expect run_command("load db night.sst --rebuild 2 {mode}")
      == failure(2, "2 isn't an open rebuild")
    expect ok("scan db") == lines(rebuilt) and read_file_bytes("night.sst") is not none
  })
}
