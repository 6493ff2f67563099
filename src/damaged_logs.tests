// Damages a store's log, and checks that no command discards a byte of it without saying so.
import server/scenarios {
  CommandResult, becomes_true, read_file_bytes, run_command, start_command, write_file,
}
import tasks
import ./commands { build_file, bytes_of, failure, lines, ok, with_store }

const log = "db/logs/000001.log"

// A record for each of these has 24 bytes of header and 5 of rows.
const rows: List<Text> = ["a=1", "b=1", "c=1", "d=1"]
const record_size = 29

fn with_log(scene: fn()) {
  with_store(() => {
    build_file("f", "x=1")
    _ = ok("begin db --from x")
    _ = ok("write db --batch 1", lines(rows.join(" ")))
    scene()
  })
}

fn spoil(start: Int, end: Int) {
  var contents = bytes_of(log)
  for at in start..end { contents[at] ^= 0x55 }
  write_file(log, contents)
}

fn warning(count: Int, ending: Str) -> Text {
  "strata: warning: 000001.log ends with {count.with_noun("byte", "bytes")} that can't be read"
    + "{ending}\n"
}

fn found(count: Int) -> Text { warning(count, ". Any writes in them are lost") }
fn discarded(count: Int) -> Text { warning(count, ", so they're discarded") }

test "damage is dropped with a warning just if there's no sound record after it" with scenarios {
  // The first and the last byte of a record's header, and of its rows.
  places = [0, 23, 24, 28]
  (first, last) = (each(0..16), each(0..16))
  if last < first { return }
  with_log(() => {
    (kept, last_spoiled) = (first / 4, last / 4)
    spoil(kept * record_size + places[first % 4], last_spoiled * record_size + places[last % 4] + 1)
    contents = bytes_of(log)
    if last_spoiled < rows.size - 1 {
      refusal = failure(3, "000001.log: the record at byte {kept * record_size} is damaged")
      expect run_command("verify db") == refusal and run_command("put db z 2") == refusal
      expect bytes_of(log) == contents
      return
    }

    count = contents.size - kept * record_size
    expect run_command("verify db")
      == CommandResult { stdout: "ok: {kept.with_noun("key", "keys")}\n", stderr: found(count) }
    expect bytes_of(log) == contents
    expect run_command("put db z 2") == CommandResult { stderr: discarded(count) }
    expect ok("scan db") == lines(rows[..kept].join(" ") + " z=2")
    _ = ok("verify db")
  })
}

test "a write goes on after a torn record" with scenarios {
  with_store(() => {
    _ = ok("write db --batch 1", lines("a=1 b=2"))
    write_file(log, bytes_of(log)[..2 * record_size - 1])
    expect run_command("put db c 3") == CommandResult { stderr: discarded(28) }
    expect ok("scan db") == lines("a=1 c=3")
  })
}

test "a log that can't be read is dropped with a warning, from verify and as it's cut"
    with scenarios {
  with_store(() => {
    write_file(log, "these bytes are not a record of writes\n")
    expect run_command("verify db") == CommandResult { stdout: "ok: 0 keys\n", stderr: found(39) }
    expect run_command("put db a 1") == CommandResult { stderr: discarded(39) }
    _ = ok("flush db")
    expect ok("levels db") == "sequence 1\nL0 000001.sst  \"a\" to \"a\", 1 row\n"
  })
}

const command_lines: List<Text> = [
  "init db",
  "put db z 2",
  "delete db a",
  "write db",
  "get db a",
  "scan db",
  "load db f",
  "load db f --preview",
  "load db f --rebuild 1",
  "load db missing",
  "begin db --to b",
  "begin db",
  "abandon db 1",
  "abandon db 9",
  "levels db",
  "flush db",
  "compact db",
  "trim db",
]

test "a command warns just if it's the one that discards the bytes" with scenarios {
  with_log(() => {
    count = each(1, 28)
    contents = copy bytes_of(log)[..record_size + count]
    write_file(log, contents)
    result = run_command(each(command_lines))
    is_kept = read_file_bytes(log) == contents
    expect result.stderr.count(discarded(count)) == Int(not is_kept)
    expect run_command("verify db").stderr == if is_kept { found(count) } else { "" }
  })
}

test "whatever fails, the bytes are still there or the warning has been given" with scenarios {
  command = each("put db z 2", "flush db")
  with_log(() => {
    spoil(3 * record_size, 4 * record_size)
    result = simulate(only: [:crash], () => run_command(command))
    expect result.stderr.contains(discarded(29)) or run_command("verify db").stderr == found(29)
  })
}

test "a write that's under way notices damage between two batches" with scenarios {
  with_log(() => {
    writer = start_command("write db --batch 1")
    writer.type_text(lines("e=1"))
    expect becomes_true(1s, () => run_command("get db e").exit_code == 0)
    _ = tasks.sleep(1s)
    spoil(4 * record_size, 5 * record_size)

    // Another write may put a record of any size in the damaged one's place.
    other = each("", "o=", "o=2", "o=22")
    if other != "" {
      expect run_command("write db", lines(other)).stderr == discarded(29)
    }

    writer.type_text(lines("z=3"))
    writer.close_input()
    expect writer.wait_for_exit(1s) == 0
    expect writer.stderr() == if other == "" { discarded(29) } else { "" }
    expect ok("scan db") == lines("{rows.join(" ")} {other} z=3")
  })
}
