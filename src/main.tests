import server/scenarios { read_file_bytes, run_command, write_file }
import ./commands { build_file, failure, lines, ok }

fn on_machine(scene: fn()) { scenarios.run(main, autostart: false, scene) }

test "a file that's built dumps the same rows" with scenarios {
  on_machine(() => {
    rows = each("", "a=1 b c=", `\x00=\t\xff é=\\D`)
    build_file("f", rows)
    expect ok("dump f") == lines(rows)
  })
}

test "a build refuses bad input, and leaves no file" with scenarios {
  on_machine(() => {
    expect run_command("build f", lines(each("b=1 a=2", "a=1 a=2")))
      == failure(2, `line 2: "a" doesn't sort after the key before it`)
    expect run_command("build f", "a\t1\nb\n")
      == failure(2, "line 2: expected a key, a tab and a value")
    expect read_file_bytes("f") is none

    write_file("rows", "a\t1\n")
    expect run_command("build rows rows") == failure(2, "the output would overwrite the input")
    expect run_command("dump rows")
      == failure(3, "rows: it isn't a sorted file, or it has been cut short")
    expect run_command("dump f") == failure(4, "f: no such file or folder")
  })
}
