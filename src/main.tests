import server/scenarios { CommandResult, read_file_bytes, run_command, write_file }
import ./commands { build_file, bytes_of, failure, files_in, lines, ok }

fn on_machine(scene: fn()) { scenarios.run(main, autostart: false, scene) }

test "a file that's built dumps the same rows" with scenarios {
  on_machine(() => {
    rows = each("", "a=1 b c=", `\x00=\t\xff é=\\D`)
    build_file("f", rows)
    expect ok("dump f") == lines(rows)
  })
}

test "a build refuses bad input, and leaves no file" with scenarios {
  on_machine(() => {
    expect run_command("build f", lines(each("b=1 a=2", "a=1 a=2")))
      == failure(2, `line 2: "a" doesn't sort after the key before it`)
    expect run_command("build f", "a\t1\nb\n")
      == failure(2, "line 2: expected a key, a tab and a value")
    expect read_file_bytes("f") is none

    write_file("rows", "a\t1\n")
    expect run_command("build rows rows") == failure(2, "the output would overwrite the input")
    expect run_command("dump rows")
      == failure(3, "rows: it isn't a sorted file, or it has been cut short")
    expect run_command("dump f") == failure(4, "f: no such file or folder")
  })
}

test "writes are read back, and the latest wins" with scenarios {
  on_machine(() => {
    _ = ok("init db")
    _ = ok("write db", lines("c=1 a=1 b=1 d=1 a=2"))
    _ = ok(`put db b 'two\twords'`)
    _ = ok("delete db c")
    expect ok("scan db") == lines(`a=2 b=two\twords d=1`)
    expect ok("scan db --from a0 --to d") == lines(`b=two\twords`)
    expect ok("get db a") == "2\n"
    expect run_command("get db {each("c", "x")}") == CommandResult { exit_code: 1 }
    expect run_command("scan db --from b --to a") == failure(2, "--from is after --to")
  })
}

test "a bad line stops its own batch, and keeps the earlier ones" with scenarios {
  on_machine(() => {
    _ = ok("init db")
    input = lines("a=1 b=2 c=3") + "oops\n"
    refusal = failure(2, "line 4: expected a key, a tab and a value")
    expect run_command("write db", input) == refusal and ok("scan db") == ""
    expect run_command("write db --batch 2", input) == refusal
    expect ok("scan db") == lines("a=1 b=2")
  })
}

test "only init makes a store, and only in an empty folder" with scenarios {
  on_machine(() => {
    expect run_command(each("put db a 1", "scan db", "write db"))
      == failure(2, "db isn't a store. `strata init` makes one")
    _ = ok("init db")
    expect run_command("init db") == failure(2, "db is a store already")
    expect run_command("init .") == failure(2, ". isn't empty")
  })
}

test "reads merge the memtable and the flushed tables, and the newest row wins" with scenarios {
  on_machine(() => {
    _ = ok("init db")
    for rows in ["a=1 b=1 c=1 d=1", "b=2 c"] {
      _ = ok("write db", lines(rows))
      _ = ok("flush db")
    }

    _ = ok("write db", lines("d e=3"))
    expect ok("scan db") == lines("a=1 b=2 e=3")
    expect ok("scan db --from aa --to e") == lines("b=2")
    expect ok("get db a") == "1\n" and ok("get db b") == "2\n"
    expect run_command("get db {each("bb", "c", "d")}").exit_code == 1
    expect ok("levels db").lines() == [
      "sequence 3",
      `memtable  "d" to "e", 2 rows`,
      `L0 000002.sst  "b" to "c", 2 rows`,
      `L0 000001.sst  "a" to "d", 4 rows`,
    ]
  })
}

test "a full log is flushed, and then removed" with scenarios {
  on_machine(() => {
    _ = ok("init db --memtable-bytes 50")
    _ = ok("write db --batch 1", lines("a=1 b=2"))
    expect ok("levels db").lines() == ["sequence 2", `L0 000001.sst  "a" to "b", 2 rows`]
    expect read_file_bytes(each("db/logs/000001.log", "db/manifests/000001.manifest")) is none
  })
}

test "a table that has been swapped for another isn't read" with scenarios {
  on_machine(() => {
    _ = ok("init db --memtable-bytes 1")
    _ = ok("put db a 1")
    build_file("f", "a=2")
    write_file("db/tables/000001.sst", bytes_of("f"))
    expect run_command(each("get db a", "scan db"))
      == failure(3, "000001.sst: it isn't the file that the manifest names")
  })
}

test "a compaction keeps a deletion until it reaches the row that it hides" with scenarios {
  on_machine(() => {
    _ = ok("init db --memtable-bytes 1")
    _ = ok("write db", lines("a=1 b=1 c=1"))
    _ = ok("compact db")
    _ = ok("write db --batch 1", lines("b=2 b x=3 x"))
    expect ok("levels db").lines()[1..]
      == [`L1 000007.sst  "b" to "b", 1 row`, `L6 000002.sst  "a" to "c", 3 rows`]
    expect ok("scan db") == lines("a=1 c=1")

    _ = ok("compact db")
    expect ok("levels db").lines()[1..] == [`L6 000008.sst  "a" to "c", 2 rows`]
    expect files_in("tables") == ["000008.sst"] and files_in("staging").is_empty()
  })
}

test "tables that don't overlap move down without being rewritten" with scenarios {
  on_machine(() => {
    _ = ok("init db --memtable-bytes 1")
    _ = ok("write db --batch 1", lines("a=1 b=1 c=1 d=1"))
    expect ok("levels db").count("L1 ") == 4
    expect files_in("tables") == ["000001.sst", "000002.sst", "000003.sst", "000004.sst"]
    expect files_in("manifests").size == 1
  })
}

test "`--` lets a key or a value look like an option" with scenarios {
  on_machine(() => {
    _ = ok("init db")
    expect ok("put db k -h").starts_with("usage: strata put") and ok("scan db") == ""
    expect ok("put db -- y -h") == "" and ok("scan db") == lines("y=-h")
  })
}

test "a preview counts just the batches that were saved, and leaves its file" with scenarios {
  on_machine(() => {
    _ = ok("init db")
    expect run_command("write db --batch 2", lines("a=1 z=2 m=3") + "oops\n")
      == failure(2, "line 4: expected a key, a tab and a value")
    _ = ok("compact db")
    _ = ok("put db -- y -h")
    build_file("f.sst", `k=\x41\tb m`)
    expect ok("load db f.sst --preview").lines() == [
      "no flush: the memtable has no key in the load's range",
      `place f.sst -> L6 as 000003.sst, "k" to "m", 2 rows`,
      "  000002.sst in L6 has no row in its range, and is split around it",
      "  nothing older overlaps it, so it goes to the bottom",
      "would load as sequence 3",
    ]
    expect ok("dump f.sst") == lines(`k=A\tb m`) and ok("scan db") == lines("a=1 y=-h z=2")
  })
}
