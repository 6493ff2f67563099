import server/scenarios { remove_file, run_command, write_file }
import ./commands { bytes_of, failure, files_in, load_rows, ok, with_store }
import ./layout { Layout }
import ./manifest

fn load_twice() {
  for rows in ["a=1 b=1", "b=2 c=2"] { _ = load_rows(rows) }
  expect ok("verify db") == "ok: 3 keys\n"
}

test "verify finds a table that's damaged or missing" with scenarios {
  with_store(() => {
    load_twice()
    var contents = bytes_of("db/tables/000001.sst")
    contents[4] = '9'
    write_file("db/tables/000001.sst", contents)
    expect run_command(each("verify db", "scan db", "get db a", "compact db"))
      == failure(3, "000001.sst: the block at byte 0 doesn't match its checksum")

    remove_file("db/tables/000002.sst")
    expect run_command("verify db") == failure(3, "000002.sst: it's missing")
  })
}

test "verify finds a file beneath older data" with scenarios {
  with_store(() => {
    load_twice()
    path = "db/manifests/{files_in("manifests")[0]}"
    var swapped = manifest.decode(bytes_of(path), path)
    pieces = swapped.layout.pieces()
    swapped.layout = Layout()
    for piece in pieces { swapped.layout.add_on_top(piece) }
    write_file(path, swapped.encode())
    expect run_command("verify db")
      == failure(3, `manifests: a row for "b" from sequence 2 is beneath one from sequence 1`)
  })
}

test "verify checks the tables that only a rebuild still reads" with scenarios {
  with_store(() => {
    load_twice()
    _ = ok("begin db")
    _ = ok("delete db a")
    _ = ok("compact db")
    expect ok("verify db") == "ok: 2 keys\n"

    command = each("verify db", "scan db --rebuild 3")
    var contents = bytes_of("db/tables/000001.sst")
    contents[4] = '9'
    write_file("db/tables/000001.sst", contents)
    expect run_command(command)
      == failure(3, "000001.sst: the block at byte 0 doesn't match its checksum")

    remove_file("db/tables/000001.sst")
    expect run_command(command) == failure(3, "000001.sst: it's missing")
    _ = ok("abandon db 3")
    expect ok("verify db") == "ok: 2 keys\n"
  })
}

test "verify finds a rebuild's runs out of order" with scenarios {
  with_store(() => {
    load_twice()
    _ = ok("begin db")
    path = "db/manifests/{files_in("manifests")[0]}"
    var swapped = manifest.decode(bytes_of(path), path)
    swapped.rebuilds[0].runs.reverse()
    write_file(path, swapped.encode())
    expect run_command("verify db")
      == failure(3, `manifests: a row for "b" from sequence 2 is beneath one from sequence 1`)
  })
}
