// Runs trim through kills, power cuts and failing disks, and at the same time as other commands.
import tasks
import server/scenarios { check_all_or_nothing, main_host, power_loss, run_command, start_command }
import ./commands { build_file, files_in, lines, numbered_files, ok, with_store }
import ./races { Command, filling_log, race }

// Table 1 has lost half of its rows. Rebuild 3 reads it, and rebuild 4 doesn't.
fn with_clipped_table(scene: fn()) {
  with_store("--memtable-bytes 100", () => {
    build_file("base", "a=1 b c=1 e=1 g=1 m=1 n=1 o=1 p=1 q=1")
    build_file("new", "n=2")
    _ = ok("load db base")
    _ = ok("load db new --replace --from m")
    _ = ok("begin db --to d")
    _ = ok("begin db --from x")
    _ = ok("put db c 3")

    build_file("night", "a=9 b=9 c=9")
    build_file("between", "f=5")
    build_file("last", "y=8")
    build_file("empty", "")
    scene()
  })
}

const rows = "a=1 c=3 e=1 g=1 n=2"

test "whatever fails, a table is trimmed completely or not at all" with scenarios {
  set_time_limit(120s)
  with_clipped_table(
    () => check_all_or_nothing(
      "trim db",
      reads: ["levels db", "scan db", "scan db --rebuild 3", "verify db"],
      ignored_files: numbered_files(),
    )
  )
}

test "whatever stops a trim of two tables, reads are the same and the next one finishes"
    with scenarios {
  set_time_limit(120s)
  with_clipped_table(() => {
    build_file("more", "s=1 t=1")
    _ = ok("load db more")
    _ = ok("load db empty --replace --from t --to u")
    result = simulate(() => run_command("trim db"))
    if each(false, true) { power_loss() }
    expect ok("scan db") == lines("{rows} s=1") and ok("scan db --rebuild 3") == lines("a=1 c=1")
    expect ok("verify db") == "ok: 6 keys\n"
    if result.exit_code == 0 { expect not files_in("tables").has("000001.sst") }

    _ = ok("trim db")
    expect files_in("tables") == ["000002.sst", "000005.sst", "000006.sst"]
    expect files_in("staging").is_empty() and ok("scan db") == lines("{rows} s=1")
  })
}

const others: List<Command> = [
  Command("trim db"),
  Command("scan db"),
  Command("scan db --rebuild 3"),
  Command("load db night --copy --rebuild 3"),
  Command("abandon db 3"),
  Command("begin db --from e --to h"),
  filling_log("g"),
  Command("load db between --copy"),
  Command("load db empty --copy --replace --from f --to h"),
  Command("compact db"),
]

test "a trim and any other command act as if one ran after the other" with scenarios {
  set_time_limit(120s)
  (trim, other) = (Command("trim db"), each(others))
  (first, second) = each((trim, other), (other, trim))
  with_clipped_table(() => race(first, second, more_reads: ["levels db"]))
}

test "writes, reads and every kind of load go on while trim copies" with scenarios {
  with_clipped_table(() => {
    expect main_host().edit_disk((edit disk) => disk.stall("db/tables/000001.sst"))
    trim = start_command("trim db")
    _ = tasks.sleep(1s)
    for arguments in [
      "put db r 4",
      "flush db",
      "get db n",
      "load db last --copy",
      "load db empty --replace --from n --to o",
      "load db last --rebuild 4",
    ] {
      expect start_command(arguments).wait_for_exit(1s) == 0
    }

    expect trim.stdout() == ""
    _ = main_host().edit_disk((edit disk) => disk.stall(none))
    expect trim.wait_for_exit(1s) == 0
      and trim.stdout() == "trim 000001.sst, keeping 4 of 10 rows\n"
    expect ok("scan db") == lines("a=1 c=3 e=1 g=1 r=4 y=8")
  })
}
