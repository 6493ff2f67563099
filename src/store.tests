import tasks
import server/scenarios { becomes_true, main_host, run_command, start_command, write_file }
import ./commands { build_file, bytes_of, lines, ok, with_store }

// Holds the store's lock again and again for ten seconds, as a stream of slow commands would.
fn keep_busy(shared: Bool, delay: Duration) {
  _ = tasks.sleep(delay)
  for _ in 0..100 {
    _lock = locks.queue_for_state(folder.open("db"), shared)
    _ = tasks.sleep(100ms)
  }
}

test "readers that keep overlapping don't keep a write out" with scenarios {
  with_store(() => {
    main_host().run_function(() => {
      _ = tasks.all(
        () => keep_busy(shared: true, delay: 0ms),
        () => keep_busy(shared: true, delay: 50ms),
        () => expect start_command("put db a 1").wait_for_exit(5s) == 0,
      )
    })
  })
}

test "however busy the store is kept, every command gets its turn" with scenarios {
  command =
    each("put db a 1", "load db f", "load db f --preview", "flush db", "compact db", "scan db")
  are_shared: List<Bool> =
    each([false], [true, true], [true, false], [false, false], [true, true, true, false])
  with_store(() => {
    _ = ok("put db a 0")
    build_file("f", "a=1")
    main_host().run_function(() => {
      _ = tasks.all(
        () => tasks.map_index(are_shared.size, at => keep_busy(are_shared[at], 30ms * at)),
        () => expect start_command(command).wait_for_exit(5s) == 0,
      )
    })
  })
}

// What happens between two batches of one `write`, and the rows that it leaves.
table Meanwhile | rows: Str {
  nothing       | "a=1"
  put           | "a=1 b=2"
  torn_put      | "a=1"
  cut_log       | ""
  flush         | "a=1"
  load          | "a=1 b=2"
  replace       | "b=2"
}

fn Meanwhile.happen(self) {
  log = "db/logs/000001.log"
  build_file("f", "b=2")
  match self {
    :nothing => {}
    :put => _ = ok("put db b 2")
    :torn_put => {
      _ = ok("put db b 2")
      contents = bytes_of(log)
      write_file(log, contents[..contents.size - 1])
    }
    :cut_log => write_file(log, "")
    :flush => _ = ok("flush db")
    :load => _ = ok("load db f")
    :replace => _ = ok("load db f --replace")
  }
}

test "each batch of a write follows whatever has happened since the last" with scenarios {
  meanwhile = each(Meanwhile.all)
  with_store(() => {
    writer = start_command("write db --batch 1")
    writer.type_text(lines("a=1"))
    expect becomes_true(1s, () => run_command("get db a").exit_code == 0)
    meanwhile.happen()
    sequence = ok("levels db").words().get(1)?.to_int() else panic("no sequence")

    writer.type_text(lines("z=3"))
    writer.close_input()
    expect writer.wait_for_exit(1s) == 0 and ok("scan db") == lines("{meanwhile.rows} z=3")
    expect ok("levels db").starts_with("sequence {sequence + 1}\n")
    _ = ok("verify db")
  })
}
