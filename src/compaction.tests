// Lets a load overtake a compaction, between its plan and its commit.
import random
import tasks
import server/scenarios
import ./commands { add_run, build_file, in_db, load_rows, ok, with_store }
import ./compaction_jobs { Round }
import ./locks
import ./races { Command, race }
import ./scheduling

type JobKind = rewrite_level_0 | move_level_0 | rewrite_all

// Level 0 has nothing from "f" to "s", level 1 is empty, and every other level has "m".
fn with_gapped_store(kind: JobKind, scene: fn()) {
  with_store(() => {
    _ = load_rows("e=0 m=0")
    for _ in 0..4 { _ = load_rows("m=0") }
    add_run("a=1 c=1")
    add_run("t=2 v=2")
    add_run(if kind is :move_level_0 { "e" } else { "c=3 e" })
    add_run("x=4")
    scene()
  })
}

// Plans a job, and finishes it after `meanwhile`. That mustn't change what any read finds.
// Returns whether the job was committed, or none if none was due.
fn overtake(is_whole_store: Bool, unit_bytes: Size, meanwhile: fn()) -> Bool? {
  in_db(db => {
    snapshot = store.snapshot(db)
    layout = snapshot.manifest.layout
    job = if is_whole_store {
      compaction_jobs.toward_bottom(layout)
    } else {
      var round = Round()
      round.next(layout, unit_bytes) else return none
    }

    meanwhile()
    (rows, verdict, levels) = (ok("scan db"), ok("verify db"), ok("levels db"))
    is_committed = if is_whole_store { rewrite(snapshot, job) } else { move_down(snapshot, job) }
    expect ok("scan db") == rows and ok("verify db") == verdict
    expect is_committed or ok("levels db") == levels
    is_committed
  })
}

table Overtaker      | rows: Str | options: Str                | says: Str {
  into_gap           | "m=9"     | ""                          | "place f -> L1"
  beneath_gap        | "p=9"     | ""                          | "place f -> L6"
  clears_gap         | ""        | "--replace --from f --to t" | "drop 000005.sst from L2"
  only_splits        | "u=9"     | ""                          | "in L0 has no row in its range"
  clips_no_row       | ""        | "--replace --from u --to v" | "in L0, dropping 0 rows"
  clips_a_row        | ""        | "--replace --from u --to w" | "in L0, dropping 1 row"
  drops_an_input     | ""        | "--replace --from x"        | "drop 000009.sst from L0"
  joins_an_input_run | "a"       | ""                          | "it has to stay above 000006.sst in L0"
}

// A job stands unless an input was cut, or a new piece is where its outputs go.
table stands(overtaker: Overtaker, kind: JobKind) -> Bool {
  :into_gap                   | :rewrite_level_0                      => false
  :beneath_gap or :clears_gap | :rewrite_all                          => false
  :into_gap or :beneath_gap or :clears_gap or :joins_an_input_run | _ => true
  _                           | _                                     => false
}

test "a compaction that a load overtakes is dropped just when it has to be" with scenarios {
  (overtaker, kind) = (each(Overtaker.all), each(JobKind.all))
  with_gapped_store(kind, () => {
    is_committed = overtake(kind is :rewrite_all, 1, () => {
      expect load_rows(overtaker.rows, overtaker.options).contains(overtaker.says)
    })

    expect is_committed == stands(overtaker, kind)
  })
}

test "each of those loads may come at any moment of the compaction" with scenarios {
  set_time_limit(120s)
  (overtaker, kind) = (each(Overtaker.all), each(JobKind.all))
  with_gapped_store(kind, () => {
    build_file("f", overtaker.rows)
    race(
      Command(if kind is :rewrite_all { "compact db" } else { "flush db" }),
      Command("load db f {overtaker.options}"),
    )
  })
}

// A few rows and deletions, for the letters from position `low` up to `high`.
fn random_rows(edit rng: random.Rng, low: Int, high: Int) -> Text {
  var rows = ""
  for at in low..high {
    match rng.below(6) {
      0 => rows.add(" {letter(at)}")
      1..=2 => rows.add(" {letter(at)}={rng.below(1000)}")
      else => {}
    }
  }

  rows
}

fn letter(at: Int) -> Char { Char(u8('a' + at)) }

fn random_change(edit rng: random.Rng) {
  low = rng.below(14)
  high = low + 1 + rng.below(6)
  rows = random_rows(edit rng, low, high)
  match rng.below(5) {
    0..=1 => add_run(rows)
    2..=3 => _ = load_rows(rows)
    else => _ = load_rows(rows, "--replace --from {letter(low)} --to {letter(high)}")
  }
}

test "whatever overtakes a compaction, of whatever store, no read changes" (seed: u64)
    with scenarios {
  set_time_limit(120s)
  var rng = random.new(seed)
  unit_bytes = each(1, 30)  // With the second, small pieces move down together.
  with_store("--table-bytes {1 + rng.below(60)}", () => {
    for _ in 0..8 {
      for _ in 0..3 { random_change(edit rng) }
      _ = overtake(
        rng.below(8) == 0,
        unit_bytes,
        () => for _ in 0..=rng.below(2) { random_change(edit rng) },
      )
    }
  })
}

test "a rebuild's load waits for one compaction, and not for all that are due" with scenarios {
  with_store(() => {
    for _ in 0..40 { add_run("a=1") }
    in_db(db => {
      _ = tasks.all(
        () => scheduling.catch_up(db),
        () => {
          _ = tasks.sleep(20ms)
          _lock = locks.queue_for_compaction(db)
          expect store.snapshot(db).manifest.layout.level_0_runs() == 8
        },
      )
    })
  })
}
