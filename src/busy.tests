// Keeps a store busy, and checks that each command still gets its work done.
import io
import tasks
import server/scenarios { HostProcess, start_command }
import ./commands { add_run, build_file, in_db, lines, load_rows, ok, preview_load, with_store }
import ./folder { StoreFolder }
import ./load_model
import ./locks { StoreLock }

fn key(number: Int) -> Text { "k{number.zero_pad(3)}" }

// Each of these rows is compacted into a table of its own, which takes far longer than a load.
fn base_rows() -> Text { List.filled_by(100, number => "{key(number)}=1").join(" ") }

fn with_large_store(scene: fn()) {
  with_store("--memtable-bytes 1000 --table-bytes 1", () => {
    build_file("base", base_rows())
    _ = ok("load db base --copy")
    scene()
  })
}

test "small loads don't keep compact from finishing" with scenarios {
  with_large_store(() => {
    compact = start_command("compact db")
    for number in 0..30 { _ = load_rows("{key(number)}a=2") }

    expect compact.exit_code() == 0
  })
}

// Commands that compact all of the base rows.
type Work = compact | write

fn Work.prepare(self, store: Str) {
  if self is :compact { return }
  _ = ok("put {store} {key(5)} 1")
  _ = ok("flush {store}")
  for _ in 0..3 { _ = ok("load {store} base --copy") }
}

fn Work.start(self, store: Str) -> HostProcess {
  match self {
    :compact => start_command("compact {store}")
    :write => start_command(
      "write {store}",
      piped_input: lines(base_rows() + " {key(99)}={"1".repeat(300)} {key(99)}=1"),
    )
  }
}

fn time_of(work: fn()) -> Duration {
  start = Clock.monotonic()
  work()
  Clock.monotonic() - start
}

type Stream = between_rows | over_rows | replacing

// Loads one row after another until the process ends, and returns the rows.
fn Stream.feed(self, loader: Int, process: HostProcess, deadline: MonotonicTime) -> List<Text> {
  var loaded = List<Text>()
  while process.exit_code() is none {
    expect Clock.monotonic() < deadline
    near = key((loaded.size * 3 + loader) % 99)
    row = if self is :between_rows { "{near}a=2" } else { "{near}=2" }
    build_file("f{loader}", row)
    options = if self is :replacing { "--replace --from {near} --to {near}0" } else { "" }
    _ = ok("load db f{loader} {options}")
    loaded.push(row)
  }

  loaded
}

fn put_and_read_now_and_then(process: HostProcess, longest: Duration) {
  var count = 0
  while process.exit_code() is none {
    expect time_of(() => _ = ok("put db p {count}")) < longest
    expect time_of(() => expect ok("get db p") == "{count}\n") < longest
    count += 1
    _ = tasks.sleep(200ms)
  }
}

test "whatever loads keep coming, a compaction takes a few times as long at most" with scenarios {
  set_time_limit(120s)
  (work, stream, loaders) =
    (each(Work.compact, :write), each(Stream.between_rows, :over_rows, :replacing), each(1, 3))
  with_large_store(() => {
    _ = ok("init alone --memtable-bytes 1000 --table-bytes 1")
    _ = ok("load alone base --copy")
    for store in ["alone", "db"] { work.prepare(store) }
    alone = time_of(() => expect work.start("alone").wait_for_exit(1m) == 0)

    deadline = Clock.monotonic() + alone * 4
    process = work.start("db")
    _ = tasks.sleep(200ms)
    (loaded, _) = tasks.all(
      () => tasks.map_index(loaders, loader => stream.feed(loader, process, deadline)),
      () => put_and_read_now_and_then(process, alone / 2),
    )

    expect process.exit_code() == 0
      and process.stderr() == ""
      and Clock.monotonic() < deadline + alone
    scanned = ok("scan db")
    expect loaded.all(rows => rows.all(row => scanned.contains(lines(row))))
    _ = ok("verify db")
  })
}

test "a command that waits its turn, however long, says nothing of it" with scenarios {
  held = each(StoreLock.all)
  arguments = each("put db a 1", "scan db", "compact db", "trim db", "load db f --rebuild 3")
  with_store(() => {
    for (rows, options) in [("a=1 b=1", ""), ("", "--replace --from b")] {
      _ = load_rows(rows, "--copy {options}")
    }

    _ = ok("begin db --from x")
    process = in_db(db => {
      _lock = held.wait(db)
      started = start_command(arguments)
      _ = tasks.sleep(15s)
      started
    })

    expect process.wait_for_exit(1s) == 0 and process.stderr() == ""
  })
}

// README.md gives this bound.
const most_runs = 40

fn level_0_runs() -> Size { load_model.manifest_of("db").layout.level_0_runs() }

// Plays a compaction that lasts until the lock is dropped.
fn hold_up_compactions(db: StoreFolder) -> io.Lock { StoreLock.compaction.wait(db) }

// Every batch of this fills the log, and reaches across all of the base rows.
fn start_writer(name: Int, batches: Int) -> HostProcess {
  rows = List.filled_by(batches, at => "a{name}.{at}={"1".repeat(1000)} z{name}.{at}=1")
  start_command("write db --batch 2", piped_input: lines(rows.join(" ")))
}

// Watches level 0 until the processes have all succeeded.
fn expect_bounded_until_done(processes: [HostProcess]) {
  while processes.any(process => process.exit_code() is none) {
    expect level_0_runs() <= most_runs
    _ = tasks.sleep(10ms)
  }

  expect processes.all(process => process.exit_code() == 0 and process.stderr() == "")
}

test "two busy writers don't outrun the store" with scenarios {
  set_time_limit(120s)
  with_large_store(() => {
    expect_bounded_until_done([start_writer(1, 150), start_writer(2, 150)])
    expect ok("verify db") == "ok: 700 keys\n"
  })
}

test "compact gets its turn among any number of writers, and puts go on" with scenarios {
  set_time_limit(120s)
  with_large_store(() => {
    writers = List.filled_by(each(2, 5), name => start_writer(name, 150))
    _ = tasks.sleep(each(1s, 3s))
    compact = start_command("compact db")
    while compact.exit_code() is none {
      expect level_0_runs() <= most_runs and start_command("put db p 1").wait_for_exit(1s) == 0
      _ = tasks.sleep(500ms)
    }

    expect compact.exit_code() == 0 and writers.all(writer => writer.exit_code() is none)
  })
}

// A store whose level 0 has this many runs, and whose log has a row that overlaps them all.
fn with_deep_store(runs: Size, scene: fn()) {
  with_store("--memtable-bytes 1000", () => {
    build_file("f", "a=2 x=2")
    build_file("g", "x=3")
    _ = ok("begin db --from x --to y")
    for _ in 0..6 { _ = ok("load db f --copy") }
    for _ in 0..runs { add_run("a=1 x=1") }
    _ = ok("put db a 1")
    scene()
  })
}

// Each way that there is to add a run to level 0.
type Adder = write | flush | load | begin | load_rebuild | compact

fn Adder.start(self, number: Int) -> List<HostProcess> {
  match self {
    :write => [start_writer(number, 3)]
    :flush => [start_command("put db a 1"), start_command("flush db")]
    :load => [start_command("put db a 1"), start_command("load db f --copy")]
    :begin => [
      start_command("put db a 1"),
      start_command("begin db --from b{number} --to b{number}0"),
    ]
    :load_rebuild => if number == 0 {
      [start_command("load db g --rebuild 1")]
    } else {
      Adder.load.start(number)
    }
    :compact => [start_command("put db a 1"), start_command("compact db")]
  }
}

test "whatever adds to level 0, and however slow a compaction is, it stays within its bound"
    with scenarios {
  set_time_limit(120s)
  adder = each(Adder.all)
  with_deep_store(each(31, 36, 37, 38, 39, 40), () => {
    is_held_up = each(true, false)
    processes = in_db(db => {
      _compaction: io.Lock? = if is_held_up { hold_up_compactions(db) } else { none }
      var started = List<HostProcess>()
      for number in 0..10 {
        started += adder.start(number)
        for _ in 0..20 {
          _ = tasks.sleep(10ms)
          expect level_0_runs() <= most_runs
        }
      }

      for arguments in ["put db p 1", "get db p", "scan db", "levels db"] {
        expect start_command(arguments).wait_for_exit(2s) == 0
      }

      started
    })

    expect_bounded_until_done(processes)
    _ = ok("verify db")
  })
}

test "a writer that isn't that far ahead doesn't wait for a compaction" with scenarios {
  with_deep_store(0, () => in_db(db => {
    _compaction = hold_up_compactions(db)
    expect start_writer(1, 33).wait_for_exit(10s) == 0 and level_0_runs() == 33
    expect start_command("load db f").wait_for_exit(1s) == 0
  }))
}

test "a preview is exact however deep level 0 is, or says that a compaction comes first"
    with scenarios {
  (depth, arguments) = (each(33..=40), each("f", "g --rebuild 1"))
  with_deep_store(depth, () => {
    previewed = preview_load(arguments)
    if depth <= 38 {
      _ = previewed.confirm()
    } else {
      expect previewed.report.starts_with(
        "first compact: L0 is {depth} runs deep, so the steps below may change\n"
      )
      _ = ok("load db {arguments}")
    }

    expect level_0_runs() <= 32
  })
}

test "a store that an older version left far too deep is mended by what adds to it" with scenarios {
  arguments =
    each("compact db", "flush db", "load db f", "load db g --rebuild 1", "begin db --to b")
  with_deep_store(110, () => {
    _ = ok(arguments)
    expect level_0_runs() <= 32
    _ = ok("verify db")
  })
}
