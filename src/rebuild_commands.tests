import codec
import server/scenarios { run_command, start_command, write_file }
import ./commands {
  all_files, build_file, bytes_of, failure, files_in, in_db, lines, ok, with_store,
}

test "begin flushes, takes the next number and changes no row" with scenarios {
  with_store(() => {
    _ = ok("write db", lines("a=1 g=1"))
    expect ok("begin db --from f --to m") == "2\n"
    expect ok("begin db --from m") == "3\n"
    expect ok("begin db --to f") == "4\n"
    _ = ok("put db z 1")
    expect ok("levels db").lines() == [
      "sequence 5",
      `rebuild 2 from "f" to "m"`,
      `rebuild 3 from "m" to the end`,
      `rebuild 4 from the start to "f"`,
      `memtable  "z" to "z", 1 row`,
      `L0 000001.sst  "a" to "g", 2 rows`,
    ]
    expect ok("scan db") == lines("a=1 g=1 z=1")
  })
}

test "abandon closes just its own rebuild, and frees its range but not its number" with scenarios {
  with_store(() => {
    expect ok("begin db --to f") == "1\n" and ok("begin db --from f") == "2\n"
    expect ok("abandon db 2") == ""
    expect ok("levels db").lines() == ["sequence 2", `rebuild 1 from the start to "f"`]
    number = each(0, 2, 3)
    expect run_command("{each("abandon db", "scan db --rebuild")} {number}")
      == failure(2, "{number} isn't an open rebuild")
    expect ok("begin db --from f") == "3\n"
  })
}

test "a rebuild needs room for a key" with scenarios {
  with_store(() => {
    expect run_command("begin db {each("--from f --to f", "--to ''")}")
      == failure(2, "the range to rebuild can hold no key")
    expect run_command("begin db --from g --to f") == failure(2, "--from is after --to")
    expect ok(`begin db --from f --to 'f\x00'`) == "1\n"
  })
}

test "no rebuild or replacement may share a key with an open rebuild" with scenarios {
  with_store(() => {
    _ = ok("begin db --from f --to m")
    _ = ok("put db g 1")
    build_file("f", "")
    before = all_files()
    command = each("begin db", "load db f --replace", "load db f --replace --preview")
    for bounds in ["", `--to 'f\x00'`, "--from lz", "--from g --to h", "--from a --to z"] {
      expect run_command("{command} {bounds}")
        == failure(2, `the range overlaps rebuild 1 from "f" to "m", which is still open`)
      expect all_files() == before
    }

    _ = ok("load db f --copy --replace --from g --to g")
    _ = ok("{command} {each("--to f", "--from m")}")
  })
}

test "a begin that's done exits with 0, and warns if it can't print its number" with scenarios {
  with_store(() => {
    process = start_command("begin db")
    process.close_output()
    expect process.wait_for_exit(1m) == 0
    expect process.stderr().starts_with("strata: warning: rebuild 1 is open")
  })
}

test "the flushes of begin can't stack up in level 0 without end" with scenarios {
  with_store(() => {
    for night in 1..=33 {
      _ = ok("put db a {night}")
      _ = ok("abandon db {ok("begin db").trim()}")
      expect ok("levels db").count("L0 ") == if night == 33 { 1 } else { night }
    }
  })
}

test "a rebuild's scan shows its range as it was, whatever has happened since" with scenarios {
  with_store(() => {
    _ = ok("write db", lines("a=1 f=1 g=1 h=1 m=1"))
    _ = ok("compact db")
    _ = ok("write db", lines("g k=2"))
    expect ok("begin db --from f --to m") == "3\n"
    build_file("f", "f=3 g=3 h")
    for command in ["put db i 3", "delete db k", "load db f", "compact db"] {
      _ = ok(command)
      expect ok("scan db --rebuild 3") == lines("f=1 h=1 k=2")
    }

    for (bounds, rows) in [
      ("--from g --to k", "h=1"),
      ("--from a --to z", "f=1 h=1 k=2"),
      ("--to b", ""),
      ("--from m", ""),
    ] {
      expect ok("scan db --rebuild 3 {bounds}") == lines(rows)
    }
  })
}

test "a closed rebuild's tables last just until the scans that are under way end" with scenarios {
  with_store("--table-bytes 1", () => {
    _ = ok("write db", lines("a=1 b=1 c=1"))
    _ = ok("compact db")
    _ = ok("begin db")
    _ = ok("write db", lines("a b c"))
    in_db(db => {
      snapshot = store.snapshot(db)
      var seen = List<u8>()
      reading.scan_rebuild(snapshot, snapshot.manifest.rebuild(2), Range {}, row => {
        if seen.is_empty() { _ = ok("abandon db 2") }
        _ = ok("compact db")
        seen.extend(row.key)
      })

      expect seen == "abc".bytes
    })

    _ = ok("compact db")
    expect files_in("tables").is_empty()
  })
}

test "compact keeps just the deletions that an open rebuild needs" with scenarios {
  with_store(() => {
    _ = ok("write db", lines("f=1 g"))
    _ = ok("begin db --from f --to m")
    _ = ok("write db", lines("e f h m"))
    _ = ok("compact db")
    expect ok("levels db").lines()[2..] == [`L6 000003.sst  "f" to "h", 2 rows`]
    _ = ok("abandon db 2")
    _ = ok("compact db")
    expect ok("levels db") == "sequence 3\n" and files_in("tables").is_empty()
  })
}

// The version before rebuilds saved this, after a load of "a=1 b=2".
const old_manifest: List<Text> = [
  "864023e4543c623eb68de42ef31b0000000102018109f7666060606060a104c090d699f8bba9fd82755979a00041",
  "610182755979a0014162835352766bde9d02018287abfcfa1b0eb69de718261a000040010e834a18",
]

test "a store from before there were rebuilds still opens" with scenarios {
  with_store(() => {
    build_file("f", "a=1 b=2")
    write_file("db/tables/000001.sst", bytes_of("f"))
    contents = codec.from_hex(old_manifest.join("")) else panic("it's hex")
    write_file("db/manifests/000002.manifest", contents)
    expect ok("begin db") == "2\n" and ok("scan db") == lines("a=1 b=2")
  })
}
