// Runs commands through kills, power cuts and failing disks, and at the same time as each other.
import io
import sim
import tasks
import server/scenarios { check_all_or_nothing, main_host, power_loss, run_command }
import ./commands { build_file, files_in, lines, numbered_files, ok, with_store }
import ./races { Command, filling_log, race }

// A store with rows at the bottom, in level 0 and in the log, and two files that overlap them all.
fn with_busy_store(scene: fn()) {
  with_store("--memtable-bytes 100", () => {
    for (rows, command) in [
      ("a=1 c=1 e=1 h=1", "compact"),
      ("b=2 e", "flush"),
      ("c=3 g=3", "scan"),
    ] {
      _ = ok("write db", lines(rows))
      _ = ok("{command} db")
    }

    build_file("f", "c=4 d=4")
    build_file("g", "f=4")
    scene()
  })
}

const before = "a=1 b=2 c=3 g=3 h=1"

const changes: List<Command> = [
  Command("put db d 5"),
  filling_log("d"),
  Command("flush db"),
  Command("compact db"),
  Command("load db f g --copy"),
  Command("load db f g --copy --replace --from b --to h"),
]

test "whatever fails, a command happens completely or not at all" with scenarios {
  set_time_limit(120s)
  command = each(changes)
  with_busy_store(
    () => check_all_or_nothing(
      command.arguments,
      input: command.input,
      reads: ["scan db", "verify db"],
      ignored_files: numbered_files(),
    )
  )
}

test "whatever fails, init can be run again" with scenarios {
  with_store(() => {
    _ = simulate(() => run_command("init new"))
    _ = run_command("init new")  // This is refused if the first one finished.
    _ = ok("put new a 1")
    power_loss()
    expect ok("scan new") == lines("a=1")
  })
}

const killed = 137
const most_changes = 70

test "a load that isn't killed takes effect, leaves its files, or warns of them" with scenarios {
  set_time_limit(120s)
  with_busy_store(() => {
    result = simulate(() => run_command("load db f g --replace --from b --to h"))
    if ok("scan db") == lines(before) {
      expect result.exit_code != 0
      for (name, rows) in [("f", "c=4 d=4"), ("g", "f=4")] {
        if run_command("dump {name}").stdout == lines(rows) { continue }
        expect result.exit_code == killed
          or result.stderr.contains("warning: {name} may have been lost")
          or result.stderr.contains("warning: the load may have taken effect")
        build_file(name, rows)
      }

      _ = ok("load db f g --replace --from b --to h")
    }

    // A later write mustn't rest on anything that the failure left unsynced.
    _ = ok("put db d 5")
    power_loss()
    expect ok("scan db") == lines("a=1 c=4 d=5 f=4 h=1")
    expect ok("verify db") == "ok: 5 keys\n"

    _ = ok("compact db")
    expect files_in("tables").size == 1 and files_in("staging").is_empty()
  })
}

test "a load that one failed change stops has either taken effect or left its files"
    with scenarios {
  with_busy_store(() => {
    change = each(0..=most_changes)
    main_host().edit_disk((edit disk) => disk.failing_changes = [change])
    result = run_command("load db f g --replace --from b --to h")
    pending = main_host().edit_disk((edit disk) => replace(edit disk.failing_changes, []))
    if change == most_changes { expect not pending.is_empty() }
    if ok("scan db") == lines(before) {
      expect result.exit_code == 4
      _ = ok("load db f g --replace --from b --to h")
    }

    expect ok("scan db") == lines("a=1 c=4 d=4 f=4 h=1")
  })
}

// Writes into whatever file has this name, as a shell's `>` would.
fn write_in_place(path: Path) {
  main_host().run_function(() => {
    file = io.open_to_write(path)
    file.resize(0)
    file.add("the next night's rows")
    file.sync()
  })
}

test "whatever stops a load, writing to its files' names can't harm the store" with scenarios {
  set_time_limit(120s)
  between: Str? = each(none, "scan db", "flush db")
  with_busy_store(() => {
    _ = simulate(() => run_command("load db f g --replace --from b --to h"))
    if between is some(command) { _ = ok(command) }
    write_in_place("f")
    write_in_place("g")
    expect [lines(before), lines("a=1 c=4 d=4 f=4 h=1")].has(ok("scan db"))
    expect ok("verify db") == "ok: 5 keys\n"
  })
}

test "a write, a load and a compaction at once leave a result of some order" with scenarios {
  set_time_limit(120s)
  with_busy_store(() => {
    arguments = ["put db d 5", "load db f g --replace --from b --to h", "compact db", "scan db"]
    printed = simulate(only: [], () => tasks.map_index(4, at => ok(arguments[at])))
    (put_first, put_last) = ("a=1 c=4 d=4 f=4 h=1", "a=1 c=4 d=5 f=4 h=1")
    seen = [before, "a=1 b=2 c=3 d=5 g=3 h=1", put_first, put_last]
    expect seen.any(rows => lines(rows) == printed[3])

    // The load's sequence number says which of the two came first.
    expected = if printed[1].ends_with("loaded as sequence 4\n") { put_last } else { put_first }
    expect ok("scan db") == lines(expected) and ok("verify db") == "ok: 5 keys\n"
  })
}

test "two commands at once act as if one ran after the other" with scenarios {
  set_time_limit(120s)
  all = changes + [Command("scan db")]
  (first, second) = (each(all), each(all))
  with_busy_store(() => race(first, second))
}
