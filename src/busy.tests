// Keeps a store busy, and checks that each command still gets its work done.
import tasks
import server/scenarios { main_host, start_command }
import ./commands { build_file, lines, ok, with_store }

fn key(number: Int) -> Text { "k{number.zero_pad(3)}" }

// Each of these rows is compacted into a table of its own, which takes far longer than a load.
fn base_rows() -> Text { List.filled_by(100, number => "{key(number)}=1").join(" ") }

fn with_large_store(scene: fn()) {
  with_store("--memtable-bytes 1000 --table-bytes 1", () => {
    build_file("base", base_rows())
    _ = ok("load db base --copy")
    scene()
  })
}

test "small loads don't keep compact from finishing" with scenarios {
  with_large_store(() => {
    compact = start_command("compact db")
    for number in 0..30 {
      build_file("f", "{key(number)}a=2")
      _ = ok("load db f")
    }

    expect compact.exit_code() == 0
  })
}
