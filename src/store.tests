import tasks
import server/scenarios { main_host, start_command }
import ./commands { build_file, ok, with_store }

// Holds the store's lock again and again for ten seconds, as a stream of slow commands would.
fn keep_busy(shared: Bool, delay: Duration) {
  _ = tasks.sleep(delay)
  for _ in 0..100 {
    _lock = StoreFolder { path: "db" }.lock(shared)
    _ = tasks.sleep(100ms)
  }
}

test "readers that keep overlapping don't keep a write out" with scenarios {
  with_store(() => {
    main_host().run_function(() => {
      _ = tasks.all(
        () => keep_busy(shared: true, delay: 0ms),
        () => keep_busy(shared: true, delay: 50ms),
        () => expect start_command("put db a 1").wait_for_exit(5s) == 0,
      )
    })
  })
}

test "however busy the store is kept, every command gets its turn" with scenarios {
  command =
    each("put db a 1", "load db f", "load db f --preview", "flush db", "compact db", "scan db")
  are_shared: List<Bool> =
    each([false], [true, true], [true, false], [false, false], [true, true, true, false])
  with_store(() => {
    _ = ok("put db a 0")
    build_file("f", "a=1")
    main_host().run_function(() => {
      _ = tasks.all(
        () => tasks.map_index(are_shared.size, at => keep_busy(are_shared[at], 30ms * at)),
        () => expect start_command(command).wait_for_exit(5s) == 0,
      )
    })
  })
}
