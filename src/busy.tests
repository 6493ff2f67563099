// Keeps a store busy, and checks that each command still gets its work done.
import io
import tasks
import server/scenarios { HostProcess, main_host, start_command }
import ./commands { build_file, lines, ok, with_store }
import ./load_model

fn key(number: Int) -> Text { "k{number.zero_pad(3)}" }

// Each of these rows is compacted into a table of its own, which takes far longer than a load.
fn base_rows() -> Text { List.filled_by(100, number => "{key(number)}=1").join(" ") }

fn with_large_store(scene: fn()) {
  with_store("--memtable-bytes 1000 --table-bytes 1", () => {
    build_file("base", base_rows())
    _ = ok("load db base --copy")
    scene()
  })
}

test "small loads don't keep compact from finishing" with scenarios {
  with_large_store(() => {
    compact = start_command("compact db")
    for number in 0..30 {
      build_file("f", "{key(number)}a=2")
      _ = ok("load db f")
    }

    expect compact.exit_code() == 0
  })
}

// Commands that compact all of the base rows.
type Work = compact | write

fn Work.prepare(self, store: Str) {
  if self is :compact { return }
  _ = ok("put {store} {key(5)} 1")
  _ = ok("flush {store}")
  for _ in 0..3 { _ = ok("load {store} base --copy") }
}

fn Work.start(self, store: Str) -> HostProcess {
  match self {
    :compact => start_command("compact {store}")
    :write => start_command(
      "write {store}",
      piped_input: lines(base_rows() + " {key(99)}={"1".repeat(300)} {key(99)}=1"),
    )
  }
}

fn time_of(work: fn()) -> Duration {
  start = Clock.monotonic()
  work()
  Clock.monotonic() - start
}

type Stream = between_rows | over_rows | replacing

// Loads one row after another until the process ends, and returns the rows.
fn Stream.feed(self, loader: Int, process: HostProcess, deadline: MonotonicTime) -> List<Text> {
  var loaded = List<Text>()
  while process.exit_code() is none {
    expect Clock.monotonic() < deadline
    near = key((loaded.size * 3 + loader) % 99)
    row = if self is :between_rows { "{near}a=2" } else { "{near}=2" }
    build_file("f{loader}", row)
    options = if self is :replacing { "--replace --from {near} --to {near}0" } else { "" }
    _ = ok("load db f{loader} {options}")
    loaded.push(row)
  }

  loaded
}

fn put_and_read_now_and_then(process: HostProcess, longest: Duration) {
  var count = 0
  while process.exit_code() is none {
    expect time_of(() => _ = ok("put db p {count}")) < longest
    expect time_of(() => expect ok("get db p") == "{count}\n") < longest
    count += 1
    _ = tasks.sleep(200ms)
  }
}

test "whatever loads keep coming, a compaction takes a few times as long at most" with scenarios {
  set_time_limit(120s)
  (work, stream, loaders) =
    (each(Work.compact, :write), each(Stream.between_rows, :over_rows, :replacing), each(1, 3))
  with_large_store(() => {
    _ = ok("init alone --memtable-bytes 1000 --table-bytes 1")
    _ = ok("load alone base --copy")
    for store in ["alone", "db"] { work.prepare(store) }
    alone = time_of(() => expect work.start("alone").wait_for_exit(1m) == 0)

    deadline = Clock.monotonic() + alone * 4
    process = work.start("db")
    _ = tasks.sleep(200ms)
    (loaded, _) = tasks.all(
      () => tasks.map_index(loaders, loader => stream.feed(loader, process, deadline)),
      () => put_and_read_now_and_then(process, alone / 2),
    )

    expect process.exit_code() == 0
      and process.stderr() == ""
      and Clock.monotonic() < deadline + alone
    scanned = ok("scan db")
    expect loaded.all(rows => rows.all(row => scanned.contains(lines(row))))
    _ = ok("verify db")
  })
}

test "a command that waits its turn, however long, says nothing of it" with scenarios {
  held: Path = each("db/", "db/manifests/", "db/tables/", "db/staging/")
  arguments = each("put db a 1", "scan db", "compact db", "trim db", "load db f --rebuild 3")
  with_store(() => {
    for (rows, options) in [("a=1 b=1", ""), ("", "--replace --from b")] {
      build_file("f", rows)
      _ = ok("load db f --copy {options}")
    }

    _ = ok("begin db --from x")
    process = main_host().run_function(() => {
      _lock = io.lock(held)
      started = start_command(arguments)
      _ = tasks.sleep(15s)
      started
    })

    expect process.wait_for_exit(1s) == 0 and process.stderr() == ""
  })
}

// README.md gives this bound.
const most_runs = 40

fn level_0_runs() -> Size { load_model.manifest_of("db").layout.level_0_runs() }

// Every batch of this fills the log, and reaches across all of the base rows.
fn start_writer(name: Int, batches: Int) -> HostProcess {
  rows = List.filled_by(batches, at => "a{name}.{at}={"1".repeat(1000)} z{name}.{at}=1")
  start_command("write db --batch 2", piped_input: lines(rows.join(" ")))
}

// Watches level 0 until the processes have all succeeded.
fn expect_bounded_until_done(processes: [HostProcess]) {
  while processes.any(process => process.exit_code() is none) {
    expect level_0_runs() <= most_runs
    _ = tasks.sleep(10ms)
  }

  expect processes.all(process => process.exit_code() == 0 and process.stderr() == "")
}

test "two busy writers don't outrun the store" with scenarios {
  set_time_limit(120s)
  with_large_store(() => {
    expect_bounded_until_done([start_writer(1, 150), start_writer(2, 150)])
    expect ok("verify db") == "ok: 700 keys\n"
  })
}
