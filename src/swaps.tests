// Gives a store's name to another store, while a command is running.
import file_details
import io
import sim
import tasks
import server/scenarios {
  CommandResult, becomes_true, main_host, run_command, start_command, write_file,
}
import ./commands { all_files, build_file, failure, lines, ok, with_store }
import ./main as program

// The commands are given db, which is the store blue until green takes its name.
type Swap = relink | rename

// Returns the name that blue has after the swap, and the one that green has.
fn Swap.names(self) -> (Text, Text) {
  ("blue", if self is :relink { "green" } else { "db" })
}

fn Swap.prepare(self) {
  main_host().run_function(() => match self {
    :relink => file_details.make_symlink("blue", "db")
    :rename => io.rename("blue", "db")
  })
}

fn Swap.happen(self) {
  main_host().run_function(() => match self {
    :relink => {
      file_details.make_symlink("green", "next")
      io.rename("next", "db")
    }
    :rename => {
      io.rename("db", "blue")
      io.rename("green", "db")
    }
  })
}

test "a write keeps to its store, when another takes the name between two batches" with scenarios {
  swap = each(Swap.relink, :rename)
  scenarios.run(program.main, autostart: false, () => {
    for command in ["init blue --memtable-bytes 1", "init green", "put green g 1"] {
      _ = ok(command)
    }

    swap.prepare()
    writer = start_command("write db --batch 1")
    writer.type_text(lines("a=1"))
    expect becomes_true(1s, () => run_command("get db a").exit_code == 0)
    swap.happen()

    writer.type_text(lines("b=2"))
    writer.close_input()
    expect writer.wait_for_exit(1s) == 0
    (blue, green) = swap.names()
    expect ok("scan {green}") == lines("g=1") and ok("scan {blue}") == lines("a=1 b=2")
  })
}

test "a write exits with 4 if its store is removed, and leaves a new one alone" with scenarios {
  removed: List<Path> = each(["db"], ["db/manifests", "db/logs", "db/tables", "db/staging"])
  with_store(() => {
    writer = start_command("write db --batch 1")
    writer.type_text(lines("a=1"))
    expect becomes_true(1s, () => run_command("get db a").exit_code == 0)
    main_host().run_function(() => for path in removed { io.remove_tree(path) })
    _ = ok("init db")
    _ = ok("write db", lines("b=2 c=2"))

    writer.type_text(lines("z=3"))
    writer.close_input()
    expect writer.wait_for_exit(1s) == 4
    expect writer.stderr() == "strata: db: it has changed since it was read\n"
    expect ok("scan db") == lines("b=2 c=2")
  })
}

// Makes a store with work for every command. Any two have files of the same names and sizes.
fn make_store(name: Str, v: Str) {
  _ = ok("init {name} --memtable-bytes 60")
  for (rows, options) in [("a={v} b={v} m={v} n={v}", ""), ("n={v}", "--replace --from m")] {
    build_file("f", rows)
    _ = ok("load {name} f {options}")
  }

  _ = ok("begin {name} --from x")
  _ = ok("write {name} --batch 1", lines("c={v} y={v} c={v} e={v} c={v} d={v} a={v}"))
}

fn files_of(store: Str) -> Map<Text, List<u8>> {
  var files = Map<Text, List<u8>>()
  for path, contents in all_files() {
    if path.strip_prefix("{store}/") is some(name) { files[name] = contents }
  }

  files
}

// What follows the store's name goes in `rest`.
table Command  | word: Str | rest: Str = "" | input: Str = "" {
  put          | "put"     | "p 3"
  write        | "write"   | "--batch 1"    | "c\t3\np\t3\n"
  get          | "get"     | "b"
  scan         | "scan"
  load         | "load"    | "f"
  load_copy    | "load"    | "f --copy"
  load_rebuild | "load"    | "f --rebuild 3"
  preview      | "load"    | "f --rebuild 3 --preview"
  begin        | "begin"   | "--to c"
  abandon      | "abandon" | "3"
  levels       | "levels"
  compact      | "compact"
  trim         | "trim"
  verify       | "verify"
}

fn Command.run(self, store: Str) -> CommandResult { run_command("{@word} {store} {@rest}", @input) }

// Puts a store with just these files at the name.
fn restore(store: Str, files: Map<Text, List<u8>>) {
  main_host().run_function(() => io.remove_tree("./{store}"))
  for name, contents in files { write_file("{store}/{name}", contents) }
}

// Runs the command on db again and again, with `happen` at each moment after it has opened that.
// `check` gets how it ended, and how it ends when it's left alone, as it is in the store named
// alone.
fn swap_during(
  command: Command,
  swap: Swap,
  happen: concurrent fn(),
  check: fn(CommandResult, CommandResult),
) {
  scenarios.run(program.main, autostart: false, () => {
    make_store("alone", "1")
    make_store("green", "2")
    (blue_files, green_files) = (files_of("alone"), files_of("green"))
    build_file("f", "x=3")
    alone = command.run("alone")
    expect alone.exit_code == 0

    var operation = 2
    loop {
      restore("db", Map())
      restore("blue", blue_files)
      restore("green", green_files)
      build_file("f", "x=3")
      swap.prepare()
      (result, done) =
        sim.pause_at_file_operation(operation, 1m, () => command.run("db"), _ => happen())
      if done is none { return }
      expect files_of(swap.names().1) == green_files
      check(result, alone)
      operation += 1
    }
  })
}

test "whenever its name is taken, a command goes on as if it hadn't been" with scenarios {
  set_time_limit(120s)
  swap = each(Swap.relink, :rename)
  swap_during(
    each(Command.all),
    swap,
    () => swap.happen(),
    (result, alone) => {
      expect result == alone and files_of("blue") == files_of("alone")
    },
  )
}

test "if its store is then removed, a command has got its answer already, or exits with 4"
    with scenarios {
  set_time_limit(120s)
  swap_during(
    each(Command.all),
    :rename,
    () => {
      Swap.rename.happen()
      main_host().run_function(() => io.remove_tree("blue"))
    },
    (result, alone) => {
      // A load that's been saved succeeds, even if it can't then count the keys that it kept.
      is_uncounted = result.stderr.contains("the keys that it kept weren't counted")
      lost = "keep 1 key written since sequence 3\n"
      report = if is_uncounted { alone.stdout.replace(lost, "") } else { alone.stdout }
      expect result.exit_code == 4 or (result.exit_code, result.stdout) == (0, report)
    },
  )
}

test "init keeps to the folder that it opened" with scenarios {
  scenarios.run(program.main, autostart: false, () => {
    make_store("green", "2")
    main_host().run_function(() => io.make_folders("blue"))
    Swap.relink.prepare()
    green_files = files_of("green")
    operation = each(1..=100)
    (result, done) = sim.pause_at_file_operation(
      operation,
      1m,
      () => run_command("init db"),
      _ => Swap.relink.happen(),
    )
    if operation == 100 { expect done is none }
    expect files_of("green") == green_files
    expect result == failure(2, "db is a store already")
      or (result.exit_code == 0 and ok("verify blue") == "ok: 0 keys\n")
  })
}

test "a read that opens a store as it's being made finds all of it or none" with scenarios {
  set_time_limit(120s)
  with_store(() => {
    (_, found) =
      simulate(only: [], () => tasks.all(() => ok("init new"), () => run_command("verify new")))
    expect found == CommandResult { stdout: "ok: 0 keys\n" }
      or found == failure(2, "new isn't a store. `strata init` makes one")
  })
}
