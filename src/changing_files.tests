// Plays a job that changes a file while it's being loaded, before each file operation in turn.
import file_details
import io
import sim
import tasks
import server/scenarios { CommandResult, main_host, power_loss, run_command }
import ./commands { build_file, failure, files_in, in_db, lines, ok, with_store }
import ./locks { StoreLock }

const most_operations = 260

const before = "a=0 b=0 m=0 z=0"
const tonight = "a=1 m=1 z=0"
const tomorrow = "a=2 m=1 z=0"

// The load is of f and g. The job has tomorrow's f ready, under the name "next".
fn with_files(scene: fn()) {
  with_store(() => {
    _ = ok("write db", lines("a=0 b=0"))
    _ = ok("flush db")
    _ = ok("write db", lines("m=0 z=0"))
    build_file("f", "a=1")
    build_file("g", "m=1")
    build_file("next", "a=2")
    scene()
  })
}

// Returns none if the load ended before that operation. What it did has to outlast a power cut.
fn load_during(
  operation: Int,
  options: Str,
  job: concurrent fn() fails io.Error,
) -> CommandResult? {
  (result, done) = sim.pause_at_file_operation(
    operation,
    500ms,  // The load goes on after this long, since the job may be waiting for its lock.
    () => run_command("load db g f --replace --to z {options}"),
    _ => main_host().run_function(() => job() catch e { panic("the job failed: {e}") }),
  )

  if operation == most_operations { expect done is none }
  power_loss()
  done.map(_ => copy result)
}

// The number of names that the file has, which is 0 if it's missing.
fn names_of(path: Path) -> Int {
  main_host().run_function(() => file_details.metadata(path, follow: false)?.links else 0)
}

test "a new file that takes the old name is either loaded or left there" with scenarios {
  with_files(() => {
    result = load_during(each(1..=most_operations), "", () => io.rename("next", "f")) else return
    rows = ok("scan db")
    expect files_in("staging").is_empty()
    if result.exit_code != 0 {
      expect result == failure(4, "f: it has changed since it was read")
      expect rows == lines(before) and names_of("g") == 1
    } else {
      expect result.stderr == "" and names_of("g") == 0
      expect rows == lines(tonight) or rows == lines(tomorrow)
    }

    if rows == lines(tomorrow) {
      expect names_of("f") == 0
    } else {
      expect ok("dump f") == lines("a=2") and names_of("f") == 1
    }
  })
}

// Ways to write into f, as `cp` or a shell's `>` would.
type Edit = overwrite | empty | extend

fn Edit.apply(self) {
  file = io.open_to_write("f")
  match self {
    :overwrite => file.write_at(0, io.read("next"))
    :empty => file.resize(0)
    :extend => file.write_at(file.size(), "more")
  }

  file.sync()
}

test "a file that's written into is loaded whole, or else the load changes nothing" with scenarios {
  set_time_limit(120s)
  with_files(() => {
    (change, options) = (each(Edit.all), each("", "--copy"))
    result = load_during(each(1..=most_operations), options, () => change.apply()) else return
    rows = ok("scan db")
    expect files_in("staging").is_empty()
    expect files_in("tables").all(name => names_of("db/tables/{name}") == 1) and names_of("f") <= 1
    if result.exit_code != 0 {
      expect [
        failure(4, "f: it has changed since it was read"),
        failure(2, "f: it isn't a sorted file, or it has been cut short"),
        failure(2, "f: it has been cut short"),
        failure(2, "f: its index is damaged"),
        failure(2, "f: the block at byte 0 doesn't match its checksum"),
      ].has(result)
      expect rows == lines(before) and ok("dump g") == lines("m=1") and names_of("g") == 1
    } else {
      expect result.stderr == "" and names_of("g") == Int(options == "--copy")
      expect rows == lines(tonight) or (rows == lines(tomorrow) and change is :overwrite)
    }

    if change is :overwrite and rows != lines(tomorrow) { expect ok("dump f") == lines("a=2") }
    _ = ok("put db zz 3")
    _ = ok("compact db")
    expect ok("scan db") == rows + lines("zz=3")
  })
}

test "no other command sees a load that then fails, or is undone with it" with scenarios {
  set_time_limit(120s)
  with_files(() => {
    reads_first = each(true, false)
    result = load_during(each(1..=most_operations), "", () => {
      Edit.empty.apply()
      seen: Text? = if reads_first { ok("scan db") } else { none }
      _ = ok("put db zz 3")
      if seen is some(rows) and rows != lines(before) {
        expect rows == lines(tonight) and ok("scan db --to zz") == rows
      }
    }) else return

    expect ok("scan db") == lines("{if result.exit_code == 0 { tonight } else { before }} zz=3")
  })
}

test "a job that still has its file open can't write into the store" with scenarios {
  with_files(() => {
    main_host().run_function(() => {
      file = io.open_to_write("f")
      _ = ok("load db f g")
      file.write_at(0, io.read("next"))
    })

    expect ok("scan db") == lines("a=1 b=0 m=1 z=0")
  })
}

// Ways for a job to keep hold of f.
type Hold = open | rename | link | protect_folder

// Takes hold of f if it's still there, and writes through that once the load is over.
fn Hold.write_later(self) {
  if not io.exists("f") { return }
  var handle: io.File? = none
  match self {
    :open => handle = io.open_to_write("f")
    :rename => io.rename("f", "held")
    :link => file_details.make_hard_link("f", "held")
    :protect_folder => file_details.chmod(".", 0o555)
  }

  _ = tasks.sleep(1m)
  file_details.chmod(".", 0o755)
  file = handle.take() else io.open_to_write(if self is :protect_folder { "f" } else { "held" })
  file.write_at(0, io.read("next"))
  file.sync() catch io.Error { reason: :missing, .. } {}  // A file with no name can't be synced.
}

test "once a load is over, nothing that a job held on to reaches the store" with scenarios {
  set_time_limit(120s)
  with_files(() => {
    hold = each(Hold.all)
    result = load_during(each(1..=most_operations), "", () => hold.write_later()) else return
    expect result.exit_code == 0 or result == failure(4, "f: no such file or folder")
    expect ok("scan db") == lines(if result.exit_code == 0 { tonight } else { before })
    expect files_in("tables").all(name => names_of("db/tables/{name}") == 1)
  })
}

test "a file that a job opens once it's been taken in keeps its name" with scenarios {
  with_files(() => {
    result = load_during(each(1..=most_operations), "", () => {
      if names_of("f") != 2 { return }
      file = io.open_to_write("f")
      _ = tasks.sleep(1m)
      file.write_at(0, io.read("next"))
      expect ok("dump f") == lines("a=2")
    }) else return

    expect result.exit_code == 0 and ok("scan db") == lines(tonight)
  })
}

test "a load that's killed as it checks or waits leaves its files" with scenarios {
  set_time_limit(120s)
  with_files(() => {
    delay = each(0s, 5s)
    (_, was_killed) = sim.pause_at_file_operation(
      each(1..=most_operations),
      500ms,
      () => run_command("load db g f --replace --to z"),
      load => in_db(db => {
        // While this lock is held, the load can get no further than waiting for it.
        _lock = StoreLock.state.try_now(db) else return false
        _ = tasks.sleep(delay)
        sim.kill(load)
        true
      }),
    )

    if was_killed == true and ok("scan db") != lines(tonight) {
      expect ok("scan db") == lines(before)
      expect ok("dump f") == lines("a=1") and ok("dump g") == lines("m=1")
    }
  })
}

test "a file that can't be parted from its old name isn't loaded" with scenarios {
  with_store(() => {
    build_file("f", "a={"1".repeat(100_000)}")
    main_host().run_function(() => file_details.chmod(".", 0o555))
    main_host().edit_disk((edit disk) => disk.free_bytes = 50_000)
    expect run_command("load db f") == failure(4, "f: the disk is full")
    expect ok("verify db") == "ok: 0 keys\n" and names_of("f") == 1
  })
}
