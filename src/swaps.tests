// Gives a store's name to another store, while a command is running.
import file_details
import io
import server/scenarios { becomes_true, main_host, run_command, start_command }
import ./commands { lines, ok }
import ./main as program

// The commands are given db, which is the store blue until green takes its name.
type Swap = relink | rename

// Returns the name that blue has after the swap, and the one that green has.
fn Swap.names(self) -> (Text, Text) {
  ("blue", if self is :relink { "green" } else { "db" })
}

fn Swap.prepare(self) {
  main_host().run_function(() => match self {
    :relink => file_details.make_symlink("blue", "db")
    :rename => io.rename("blue", "db")
  })
}

fn Swap.happen(self) {
  main_host().run_function(() => match self {
    :relink => {
      file_details.make_symlink("green", "next")
      io.rename("next", "db")
    }
    :rename => {
      io.rename("db", "blue")
      io.rename("green", "db")
    }
  })
}

test "a write keeps to its store, when another takes the name between two batches" with scenarios {
  swap = each(Swap.relink, :rename)
  scenarios.run(program.main, autostart: false, () => {
    for command in ["init blue --memtable-bytes 1", "init green", "put green g 1"] {
      _ = ok(command)
    }

    swap.prepare()
    writer = start_command("write db --batch 1")
    writer.type_text(lines("a=1"))
    expect becomes_true(1s, () => run_command("get db a").exit_code == 0)
    swap.happen()

    writer.type_text(lines("b=2"))
    writer.close_input()
    expect writer.wait_for_exit(1s) == 0
    (blue, green) = swap.names()
    expect ok("scan {green}") == lines("g=1") and ok("scan {blue}") == lines("a=1 b=2")
  })
}
