import random
import server/scenarios { CommandResult, run_command, start_command, write_file }
import ./commands {
  all_files, bytes_of, failure, files_in, in_db, lines, load_rows, ok, with_store,
}
import ./load_model
import ./rebuild_model { Model, any_step, sizes }

fn clip(start: Str, end: Str) { _ = load_rows("", "--replace --from {start} --to {end}") }

// Returns what `trim` prints. It mustn't change a read.
fn trim_db() -> Text {
  (rows, verdict) = (ok("scan db"), ok("verify db"))
  report = ok("trim db")
  expect ok("scan db") == rows and ok("verify db") == verdict
  report
}

test "a table's listed rows go into a new one, in the same places" with scenarios {
  with_store(() => {
    _ = load_rows("a=1 b c=3 d=4 e=5 f=6 g=7 h=8")
    _ = load_rows("d=40 e=50", "--replace --from d --to h")
    expect trim_db() == "trim 000001.sst, keeping 3 of 8 rows\n"
    expect ok("levels db").lines() == [
      "sequence 2",
      `L6 000003.sst  "a" to "c", 2 rows, loaded as sequence 1`,
      `L6 000002.sst  "d" to "e", 2 rows, loaded as sequence 2`,
      `L6 000003.sst  "h" to "h", 1 row, loaded as sequence 1`,
    ]
    expect files_in("tables") == ["000002.sst", "000003.sst"] and files_in("staging").is_empty()
    expect ok("dump db/tables/000003.sst") == lines("a=1 c=3 h=8")
    expect trim_db() == "nothing to trim\n"
  })
}

test "a table with more than half of its rows is left, even if they're deletions" with scenarios {
  with_store(() => {
    _ = load_rows("a b c d=1 e=1")
    clip("d", "z")
    before = all_files()
    expect trim_db() == "nothing to trim\n" and all_files() == before
    clip("c", "z")
    expect trim_db() == "trim 000001.sst, keeping 0 of 5 rows\n"
  })
}

test "a line with no rows left goes, and a table with none takes no number" with scenarios {
  with_store(() => {
    _ = load_rows("a b=1 c=1 d")
    _ = load_rows("m n=1 o=1 p=1 q=1 r=1 s t=1 u v=1")
    for (start, end) in [("b", "d"), ("n", "s"), ("v", "w")] { clip(start, end) }
    expect trim_db().lines()
      == ["trim 000001.sst, keeping 0 of 4 rows", "trim 000002.sst, keeping 1 of 10 rows"]
    expect ok("levels db").lines()
      == ["sequence 5", `L6 000006.sst  "t" to "t", 1 row, loaded as sequence 2`]
    expect files_in("tables") == ["000006.sst"]
  })
}

test "tables go in order of number, and keep their deletions above the bottom" with scenarios {
  with_store(() => {
    _ = load_rows("a=1 b=1 c=1 d=1")
    _ = ok("write db", lines("a b=2 c=2 d=2"))
    _ = ok("flush db")
    clip("c", "z")
    _ = ok("put db b 3")
    expect trim_db().lines()
      == ["trim 000001.sst, keeping 2 of 4 rows", "trim 000002.sst, keeping 2 of 4 rows"]
    expect ok("levels db").lines() == [
      "sequence 4",
      `memtable  "b" to "b", 1 row`,
      `L0 000005.sst  "a" to "b", 2 rows`,
      `L6 000004.sst  "a" to "b", 2 rows, loaded as sequence 1`,
    ]
  })
}

test "a deletion at the bottom stays if it has yet to hide a rebuild's row" with scenarios {
  with_store(() => {
    expect ok("begin db --from b --to c") == "1\n"
    _ = load_rows("a b x=1 y=1")
    clip("x", "z")
    expect trim_db() == "trim 000001.sst, keeping 1 of 4 rows\n"
    _ = load_rows("b=9 bb=9", "--rebuild 1")
    expect ok("scan db") == lines("bb=9")
  })
}

test "a damaged table isn't copied, and those before it stay trimmed" with scenarios {
  with_store(() => {
    _ = load_rows("a=1 b=1")
    _ = load_rows("c=1 d=1")
    clip("b", "d")
    var damaged = bytes_of("db/tables/000002.sst")
    damaged[4] ^= 1
    write_file("db/tables/000002.sst", damaged)
    result = run_command("trim db")
    expect result.exit_code == 3 and result.stdout == "trim 000001.sst, keeping 1 of 2 rows\n"
    expect files_in("tables") == ["000002.sst", "000004.sst"] and files_in("staging").is_empty()
    expect run_command("trim nowhere")
      == failure(2, "nowhere isn't a store. `strata init` makes one")
  })
}

test "an open rebuild goes over to the new table, so the old file is gone" with scenarios {
  with_store(() => {
    _ = load_rows("a=1 b c=1 e=1 g=1 h=1 i=1 j=1 k=1 l=1")
    expect ok("begin db --from b --to f") == "2\n"
    expect ok("begin db --from gg --to h") == "3\n"
    _ = load_rows("d=2")
    clip("f", "gg")
    clip("h", "z")
    expect trim_db() == "trim 000001.sst, keeping 3 of 10 rows\n"
    expect not files_in("tables").has("000001.sst")
    expect ok("scan db --rebuild 2") == lines("c=1 e=1") and ok("scan db --rebuild 3") == ""

    _ = load_rows("b=9 d=9", "--rebuild 2")
    expect ok("scan db") == lines("a=1 b=9 d=2")
  })
}

fn stays(holder: Str) -> Text {
  "strata: warning: 000001.sst stays for now, since {holder} needs it\n"
}

test "the old file stays for a rebuild that needs rows which are no longer listed" with scenarios {
  with_store("--memtable-bytes 1", () => {
    _ = ok("write db", lines("a=1 b=1 x=1 y=1"))
    for key in ["z1", "z2", "z3"] { _ = ok("put db {key} 1") }
    expect ok("begin db --to m") == "5\n"

    // The table is in level 1. This splits it, and the next compaction takes just its first half.
    _ = load_rows("m=2")
    for _ in 0..4 { _ = ok("put db a 3") }
    expect ok("levels db").count("000001.sst") == 1
    expect run_command("trim db") == CommandResult {
      stdout: "trim 000001.sst, keeping 2 of 4 rows\n",
      stderr: stays("an open rebuild"),
    }

    expect ok("scan db --rebuild 5") == lines("a=1 b=1")
    expect trim_db() == "nothing to trim\n"

    _ = ok("abandon db 5")
    expect not files_in("tables").has("000001.sst")
  })
}

test "trim waits a while for a reader of the old file, and never takes it away" with scenarios {
  with_store(() => {
    _ = load_rows("a=1 b=1")
    clip("b", "z")
    in_db(db => {
      reader = store.snapshot(db)
      command = start_command("trim db")
      is_stalled = each(false, true)
      _ = tasks.sleep(if is_stalled { 10s } else { 2s })
      expect start_command("put db c 1").wait_for_exit(1s) == 0
      expect reading.get(reader, "a") == "1".bytes

      reader.release()
      expect command.wait_for_exit(1s) == 0
      expect command.stderr() == if is_stalled { stays("a reader") } else { "" }
      expect files_in("tables").has("000001.sst") == is_stalled
    })

    expect trim_db() == "nothing to trim\n" and files_in("tables") == ["000003.sst"]
  })
}

// Copies the table, and saves it after `meanwhile`.
fn overtake(file: TableFile, meanwhile: fn()) -> Trimmed? {
  in_db(db => {
    staging.with_staging(db, stage => {
      snapshot = store.snapshot(db)
      remnant = try trim_plan.remnant(snapshot.manifest.layout, file)
      made = copy_rows(snapshot, file, remnant, stage)
      snapshot.release()
      meanwhile()
      save(db, Rewrite { file, remnant, made }, stage)
    })
  })
}

fn thinned_tables() -> List<TableFile> {
  trim_plan.thinned_tables(load_model.manifest_of("db").layout)
}

test "rows that are clipped during the copy don't come back" with scenarios {
  with_store(() => {
    _ = load_rows("a=1 b=1 c=1 d=1 e=1 f=1")
    clip("d", "z")
    (start, end, left, kept_rows): (Str, Str, Str, Int?) =
      each(("b", "c", "a=1 c=1", 2), ("aa", "b", "a=1 b=1 c=1", 3), ("a", "d", "", none))
    expect overtake(thinned_tables()[0], () => clip(start, end))?.kept_rows == kept_rows
    expect ok("scan db") == lines(left) and not files_in("tables").has("000001.sst")
  })
}

test "no trim changes a history with rebuilds, whatever overtakes it" (seed: u64) with scenarios {
  set_time_limit(120s)
  var rng = random.new(seed)
  with_store(sizes[rng.below(sizes.size)], () => {
    var model = Model()
    for _ in 0..60 {
      model.take_step(edit rng, any_step)
      file = rng.choice(thinned_tables()) else continue
      if rng.below(3) == 0 {
        expect run_command("trim db").exit_code == 0 and thinned_tables().is_empty()
      } else {
        _ = overtake(file, () => for _ in 0..rng.below(8) { model.take_step(edit rng, any_step) })
      }

      model.check()
    }

    model.check()
  })
}
