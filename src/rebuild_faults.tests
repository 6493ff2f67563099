// Runs rebuilds through kills, power cuts and failing disks, and at the same time as other
// commands.
import server/scenarios {
  check_all_or_nothing, main_host, power_loss, run_command, start_command, write_file,
}
import tasks
import ./commands { build_file, bytes_of, failure, files_in, lines, numbered_files, ok, with_store }
import ./races { Command, filling_log, race }

// Rebuild 2 is of "b" to "p", and rebuild 3 of the rest. Table 1 has the rows that they began with.
// Their later rows are mixed with those in table 3, alone in table 4, and in the log.
fn with_rebuilds(scene: fn()) {
  with_store("--memtable-bytes 100", () => {
    _ = ok("write db", lines("a=1 c=1 d=1 m=1 n=1 x=1"))
    _ = ok("begin db --from b --to p")
    _ = ok("begin db --from p")
    for (rows, command) in [("c=2 k y=2", "compact"), ("m z=3", "flush"), ("o=4", "levels")] {
      _ = ok("write db", lines(rows))
      _ = ok("{command} db")
    }

    build_file("night", "c=9 g=9 k=9 m=9 n=9 o=9")
    build_file("between", "g=5 h=5")
    build_file("rest", "x=8 y=8 z=8")
    build_file("empty", "")
    scene()
  })
}

const began = "c=1 d=1 m=1 n=1"
const before = "a=1 c=2 d=1 n=1 o=4 x=1 y=2 z=3"
const rebuilt = "a=1 c=2 g=9 n=9 o=4 x=1 y=2 z=3"

test "whatever fails, a rebuild is closed just when its load has taken effect" with scenarios {
  set_time_limit(120s)
  with_rebuilds(() => {
    result = simulate(() => run_command("load db night --rebuild 2"))
    power_loss()
    if ok("scan db") == lines(before) {
      expect result.exit_code != 0 and ok("scan db --rebuild 2") == lines(began)
      build_file("night", "c=9 g=9 k=9 m=9 n=9 o=9")
      _ = ok("load db night --rebuild 2")
    }

    expect ok("scan db") == lines(rebuilt) and ok("verify db") == "ok: 8 keys\n"
    expect run_command("scan db --rebuild 2") == failure(2, "2 isn't an open rebuild")

    _ = ok("abandon db 3")
    _ = ok("compact db")
    expect files_in("tables").size == 1 and files_in("staging").is_empty()
  })
}

test "whatever fails, begin and abandon happen completely or not at all" with scenarios {
  set_time_limit(120s)
  command = each("begin db --to b", "abandon db 2")
  with_rebuilds(() => {
    check_all_or_nothing(
      command,
      reads: ["levels db", "scan db", "verify db"],
      ignored_files: numbered_files(),
    )
  })
}

const load_rebuild = Command("load db night --copy --rebuild 2")
const abandon = Command("abandon db 2")
const scan_rebuild = Command("scan db --rebuild 2")
const begin = Command("begin db --to b")
const replace_range = Command("load db empty --copy --replace --to b")

const others: List<Command> = [
  load_rebuild,
  abandon,
  scan_rebuild,
  Command("load db rest --copy --rebuild 3"),
  begin,
  Command("delete db n"),
  filling_log("g"),
  Command("load db between --copy"),
  replace_range,
  Command("compact db"),
]

test "a rebuild's load and any other command act as if one ran after the other" with scenarios {
  set_time_limit(120s)
  other = each(others)
  (first, second) = each((load_rebuild, other), (other, load_rebuild))
  with_rebuilds(() => race(first, second))
}

test "so do the commands that race for a range, or to close a rebuild" with scenarios {
  set_time_limit(120s)
  (first, second) = each(
    (begin, begin),
    (begin, replace_range),
    (replace_range, begin),
    (begin, filling_log("g")),
    (abandon, abandon),
    (scan_rebuild, abandon),
  )
  with_rebuilds(() => race(first, second))
}

test "writers go on while a rebuild's load reads the range, and begin reads none of it"
    with scenarios {
  with_rebuilds(() => {
    expect main_host().edit_disk((edit disk) => disk.stall("db/tables/000003.sst"))
    load = start_command("load db night --rebuild 2")
    _ = tasks.sleep(1s)
    expect start_command("begin db --to b").wait_for_exit(1s) == 0
    expect start_command("delete db g").wait_for_exit(1s) == 0
    expect ok("levels db").contains("rebuild 2")

    _ = main_host().edit_disk((edit disk) => disk.stall(none))
    expect load.wait_for_exit(1s) == 0 and load.stdout().contains("keep 5 keys")
    expect ok("scan db") == lines(rebuilt.replace("g=9", ""))
  })
}

test "writers go on while the kept keys are counted, and a failed count is only a warning"
    with scenarios {
  with_rebuilds(() => {
    _ = ok("abandon db 3")

    // Table 5 arrives while the load is sifting, so it's first read when the keys are counted.
    _ = main_host().edit_disk((edit disk) => disk.stall("db/tables/000003.sst"))
    load = start_command("load db night --rebuild 2")
    _ = tasks.sleep(1s)
    _ = ok("flush db")
    table_5 = bytes_of("db/tables/000005.sst")
    is_damaged = each(false, true)
    if is_damaged { write_file("db/tables/000005.sst", table_5[1..]) }
    expect main_host().edit_disk((edit disk) => disk.stall("db/tables/000005.sst"))
    _ = tasks.sleep(1s)
    expect start_command("delete db g").wait_for_exit(1s) == 0
    expect not ok("levels db").contains("rebuild 2") and load.stdout() == ""

    // The space of the old tables is freed later still.
    expect files_in("staging").has("000001.staging/1.retired")
      and not files_in("tables").has("000001.sst")

    _ = main_host().edit_disk((edit disk) => disk.stall(none))
    expect load.wait_for_exit(1s) == 0 and load.stdout().ends_with("loaded as sequence 2\n")
    expect load.stdout().contains("keep 4 keys") != is_damaged
    expect load.stderr().contains("the keys that it kept weren't counted") == is_damaged
  })
}
