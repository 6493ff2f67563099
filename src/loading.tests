import file_details
import server/scenarios { main_host, read_file_bytes, run_command, start_command, write_file }
import ./commands { build_file, bytes_of, failure, files_in, lines, ok, preview_load, with_store }

test "a load moves its files to the bottom, byte for byte, under one number" with scenarios {
  with_store(() => {
    build_file("f", "m=1 n=1")
    build_file("g", "a=1")
    build_file("h", "")
    contents = bytes_of("f")
    expect ok("load db f g h").lines() == [
      "no flush: the memtable has no key in the load's range",
      `place f -> L6 as 000001.sst, "m" to "n", 2 rows`,
      "  nothing older overlaps it, so it goes to the bottom",
      `place g -> L6 as 000002.sst, "a" to "a", 1 row`,
      "  nothing older overlaps it, so it goes to the bottom",
      "skip h: it has no rows",
      "loaded as sequence 1",
    ]
    expect ok("levels db").lines() == [
      "sequence 1",
      `L6 000002.sst  "a" to "a", 1 row, loaded as sequence 1`,
      `L6 000001.sst  "m" to "n", 2 rows, loaded as sequence 1`,
    ]
    expect bytes_of("db/tables/000001.sst") == contents and files_in("tables").size == 2
    expect read_file_bytes(each("f", "g", "h")) is none
  })
}

test "a load overrides earlier writes, and yields to later ones" with scenarios {
  with_store(() => {
    _ = ok("write db", lines("a=old b=old c=old d=old"))
    build_file("f", "b=load c e=load f=load")
    expect ok("load db f").lines() == [
      `flush the memtable -> L0 as 000001.sst, "a" to "d", 4 rows`,
      `  it has an earlier write to "b", in the range of f`,
      `place f -> L0 as 000002.sst, "b" to "f", 4 rows`,
      `  it has to stay above 000001.sst in L0, which has an older row for "b"`,
      "loaded as sequence 2",
    ]
    _ = ok("write db", lines("e=new f"))
    for command in ["levels", "flush", "compact"] {
      _ = ok("{command} db")
      expect ok("scan db") == lines("a=old b=load d=old e=new")
    }
  })
}

test "writes on both sides of a file, or between two files, force no flush" with scenarios {
  with_store(() => {
    _ = ok("write db", lines("a=1 m=1 z=1"))
    build_file("f", "b=2 c=2")
    build_file("g", "n=2")
    expect ok("load db f g").starts_with("no flush")
    expect ok("scan db") == lines("a=1 b=2 c=2 m=1 n=2 z=1")
  })
}

test "a file that's copied can be overwritten afterward" with scenarios {
  with_store(() => {
    supports_clones = each(false, true)
    main_host().edit_disk((edit disk) => disk.supports_clones = supports_clones)
    build_file("f", "a=1")
    _ = ok("load db f --copy")
    expect ok("dump f") == lines("a=1")
    write_file("f", "something else")
    expect ok("scan db") == lines("a=1")
  })
}

test "a file on another disk is copied in, and then removed" with scenarios {
  with_store(() => {
    build_file("/tmp/f", "a=1")
    _ = ok("load db /tmp/f")
    expect ok("scan db") == lines("a=1") and read_file_bytes("/tmp/f") is none
  })
}

test "one bad file refuses the whole load, and every file stays" with scenarios {
  with_store(() => {
    build_file("f", "a=1 c=1")
    build_file("g", "c=2 d=2")
    var damaged = bytes_of("g")
    damaged[3] = 'x'
    write_file("bad", damaged)
    expect run_command("load db g f") == failure(2, `f and g overlap at "c"`)
    expect run_command("load db f f") == failure(2, `f and f overlap at "a"`)
    expect run_command("load db f bad")
      == failure(2, "bad: the block at byte 0 doesn't match its checksum")
    expect run_command("load db f x") == failure(4, "x: no such file or folder")
    expect ok("levels db") == "sequence 0\n" and files_in("staging").is_empty()

    _ = ok("load db f")
    expect ok("dump g") == lines("c=2 d=2")
    expect run_command("load db db/tables/000001.sst")
      == failure(2, "db/tables/000001.sst is one of the store's own files")
  })
}

test "a preview says what the load then does, and changes no file" with scenarios {
  with_store(() => {
    _ = ok("put db a 1")
    _ = ok("compact db")
    _ = ok("put db x 1")
    build_file("f", "a=2 b=2")
    build_file("g", each("y=2", "x=2"))
    previewed = preview_load("f g")
    expect previewed.report.contains("place f -> L5")
    _ = previewed.confirm()
  })
}

test "a preview refuses what the load would" with scenarios {
  with_store(() => {
    build_file("f", "a=1")
    write_file("bad", "a\t1\n")
    arguments = each("db f f", "db bad", "db missing", "nowhere f")
    previewed = run_command("load {arguments} --preview")
    expect previewed.exit_code != 0 and previewed == run_command("load {arguments}")
  })
}

test "a replacement clips older files by reference, and keeps every other key" with scenarios {
  with_store(() => {
    _ = ok("write db", lines("a=1 b=1 c=1 d=1 e=1 f=1"))
    _ = ok("compact db")
    build_file("f", "c=2 d=2")
    _ = ok("load db f")
    _ = ok("write db", lines("d=3 f"))
    clipped = bytes_of("db/tables/000002.sst")

    build_file("g", "c=4")
    expect ok("load db g --replace --from b --to e").lines() == [
      `flush the memtable -> L0 as 000004.sst, "d" to "f", 2 rows`,
      `  it has an earlier write to "d", in the range to replace`,
      "clip 000004.sst in L0, dropping 1 row",
      `  it keeps "f" to "f"`,
      `drop 000003.sst from L5, "c" to "d", 2 rows`,
      "clip 000002.sst in L6, dropping 3 rows",
      `  it keeps "a" to "a" and "e" to "f"`,
      `place g -> L6 as 000005.sst, "c" to "c", 1 row`,
      "  nothing older overlaps it, so it goes to the bottom",
      "loaded as sequence 4",
    ]
    expect bytes_of("db/tables/000002.sst") == clipped and not files_in("tables").has("000003.sst")
    for command in ["levels", "compact"] {
      _ = ok("{command} db")
      expect ok("scan db") == lines("a=1 c=4 e=1") and run_command("get db b").exit_code == 1
    }
  })
}

test "an empty file clears a range, and either end may be left open" with scenarios {
  with_store(() => {
    (bounds, left) =
      each(("--from b", "a=1"), ("--to b", "b=1 c=1"), ("--from b --to b", "a=1 b=1 c=1"), ("", ""))
    _ = ok("write db", lines("a=1 b=1 c=1"))
    build_file("f", "")
    _ = ok("load db f --replace {bounds}")
    expect ok("scan db") == lines(left)
  })
}

test "a replacement can't reach outside its range" with scenarios {
  with_store(() => {
    build_file("f", "b=1 d")
    expect run_command("load db f --replace --from c")
      == failure(2, `f has "b", which is outside the range to replace`)
    expect run_command("load db f --replace --to d")
      == failure(2, `f has "d", which is outside the range to replace`)
    expect run_command("load db f --to z").stderr.contains("--from and --to need --replace")
    expect run_command("load db --replace").exit_code == 2
  })
}

test "a file passes through an older one that has no row in its range" with scenarios {
  with_store(() => {
    _ = ok("write db", lines("a=1 z=1"))
    _ = ok("compact db")
    _ = ok("write db", lines("b=2 n y=2"))
    _ = ok("flush db")
    build_file("f", "c=3 d=3")
    build_file("g", "m=3 o=3")
    expect ok("load db f g").lines()[1..] == [
      `place f -> L6 as 000004.sst, "c" to "d", 2 rows`,
      "  000003.sst in L0 has no row in its range, and is split around it",
      "  000002.sst in L6 has no row in its range, and is split around it",
      "  nothing older overlaps it, so it goes to the bottom",
      `place g -> L0 as 000005.sst, "m" to "o", 2 rows`,
      `  it has to stay above 000003.sst in L0, which has an older row for "n"`,
      "loaded as sequence 3",
    ]
    expect ok("scan db") == lines("a=1 b=2 c=3 d=3 m=3 o=3 y=2 z=1")
  })
}

fn inode_of(path: Path) -> Int? {
  main_host().run_function(() => file_details.metadata(path, follow: false)?.inode)
}

test "a load that's run again after a crash still moves its file, and doesn't copy it"
    with scenarios {
  with_store(() => {
    build_file("f", "a=1")
    main_host().run_function(() => {
      io.make_folders("db/staging/000001.staging")
      file_details.make_hard_link("f", "db/staging/000001.staging/0")
    })

    inode = inode_of("f") else panic("f is missing")
    _ = ok("load db f")
    expect inode_of("db/tables/000001.sst") == inode
  })
}

test "loads alone can't stack up in level 0 without end" with scenarios {
  with_store(() => {
    for night in 1..=39 {
      build_file("f", "a={night} k{night}=1")
      expect ok("load db f").contains("then compact: L0 is 33 runs deep") == (night == 39)
    }

    expect ok("levels db").count("L0 ") == 1
    expect ok("get db a") == "39\n" and ok("verify db") == "ok: 40 keys\n"
  })
}

test "a file stays above an older deletion, even one that's compacted away next" with scenarios {
  with_store(() => {
    build_file("f", "a")
    for _ in 0..38 { _ = ok("load db f --copy") }
    build_file("g", "a=1")
    expect ok("load db g").lines()[1..] == [
      `place g -> L0 as 000039.sst, "a" to "a", 1 row`,
      `  it has to stay above 000038.sst in L0, which has an older row for "a"`,
      "then compact: L0 is 33 runs deep",
      "loaded as sequence 39",
    ]
    expect ok("scan db") == lines("a=1")
  })
}

test "a load that's done exits with 0, even if its report can't be printed" with scenarios {
  with_store(() => {
    build_file("f", "a=1")
    process = start_command("load db f")
    process.close_output()
    expect process.wait_for_exit(1m) == 0 and ok("scan db") == lines("a=1")
    expect process.stderr().starts_with("strata: warning: the load is done")
  })
}

test "files that are loaded one inside another read back in order, however deep" with scenarios {
  with_store(() => {
    for depth in 0..8 {
      build_file("f", "a{depth}={depth} b{7 - depth}={depth}")
      expect ok("load db f").contains("place f -> L6")
    }

    expect ok("scan db")
      == lines("a0=0 a1=1 a2=2 a3=3 a4=4 a5=5 a6=6 a7=7 b0=7 b1=6 b2=5 b3=4 b4=3 b5=2 b6=1 b7=0")
  })
}
