// Aims loads, builds and new stores at the files of a store.
import server/scenarios { main_host, run_command }
import ./commands { all_files, build_file, failure, lines, ok, with_store }

// Beside the empty store db, there's one named old, with a row in a table and a row in its log.
fn with_two_stores(scene: fn()) {
  with_store(() => {
    for command in ["init old", "put old a 1", "flush old", "put old b 2"] { _ = ok(command) }
    scene()
    expect ok("scan old") == lines("a=1 b=2")
  })
}

test "a load doesn't take another store's table away" with scenarios {
  with_two_stores(() => {
    before = all_files()
    expect run_command("load db old/tables/000001.sst {each("", "--preview")}")
      == failure(2, "old/tables/000001.sst is in a store's own folders. Load it with --copy")
    expect all_files() == before

    expect ok("load db old/tables/000001.sst --copy").lines() == [
      "no flush: the memtable has no key in the load's range",
      `place old/tables/000001.sst -> L6 as 000001.sst, "a" to "a", 1 row`,
      "  nothing older overlaps it, so it goes to the bottom",
      "loaded as sequence 1",
    ]
  })
}

// Makes other ways to reach one of old's folders, and returns each spelling of it in turn.
fn each_route(own: Str) -> Text {
  main_host().run_function(() => {
    io.make_folders("old/{own}/deep")
    io.make_folders("out")
    file_details.make_symlink("old", "to_store")
    file_details.make_symlink(system.any_path("../old/{own}"), "out/to_folder")
    file_details.make_symlink(system.any_path("/here/old/{own}/deep"), "to_deep")
  })

  each(
    "old/{own}",
    "/here/old/{own}",
    "./old/.//{own}/.",
    "db/../old/{own}",
    "old/tables/../{own}",
    "old/{own}/deep",
    "to_store/{own}",
    "out/to_folder",
    "to_deep",
    "to_deep/..",
  )
}

// A message leaves out a path's `/.` steps.
fn shown(name: Str) -> Text { system.any_path(name).display() }

fn each_own_folder() -> Text { each_route(each("manifests", "logs", "tables", "staging")) }

// Makes folders that only look like a store's own, and returns each in turn.
fn each_other_folder() -> Text {
  main_host().run_function(() => {
    for name in ["manifests", "logs", "tables", "staging"] { io.make_folders("out/{name}") }
    io.save("out/manifests/notes.manifest", "")
    io.make_folders("old/inbox/tables")
    io.make_folders("plain/tables")
    io.save("plain/manifests", "")
    file_details.make_symlink("/nowhere/logs", "plain/logs")
    file_details.make_symlink("/tmp", "manifests")
    file_details.make_symlink("staging", "staging")
  })

  each("old", "old/tables/..", "old/inbox/tables", "out/tables", "out/manifests", "plain/tables")
}

test "no name is taken from a store's own folders, however they're reached" with scenarios {
  with_two_stores(() => {
    name = "{each_own_folder()}/x"
    build_file("f", "x=9")
    build_file("g", "y=9")
    is_link = each(false, true)
    main_host().run_function(() => {
      path = system.any_path(name)
      if is_link { file_details.make_symlink("/here/f", path) } else { io.rename("f", path) }
    })

    before = all_files()
    for options in ["", "--preview"] {
      expect run_command("load db g {name} {options}")
        == failure(2, "{shown(name)} is in a store's own folders. Load it with --copy")
    }

    expect all_files() == before
    _ = ok("load db {name} --copy")
    expect ok("scan db") == lines("x=9") and ok("dump {name}") == lines("x=9")
  })
}

test "a link to another store's table is loaded, and only the link is removed" with scenarios {
  with_two_stores(() => {
    is_symbolic = each(true, false)
    main_host().run_function(() => if is_symbolic {
      file_details.make_symlink("old/tables/000001.sst", "f")
    } else {
      file_details.make_hard_link("old/tables/000001.sst", "f")
    })

    _ = ok("load db f")
    expect ok("scan db") == lines("a=1")
    expect run_command("dump f") == failure(4, "f: no such file or folder")
  })
}

test "a file in any other folder is built and moved as usual" with scenarios {
  with_two_stores(() => {
    name = "{each_other_folder()}/000001.sst"
    build_file(name, "x=9")
    _ = ok("load db {name}")
    expect ok("scan db") == lines("x=9")
    expect run_command("dump {name}") == failure(4, "{name}: no such file or folder")
  })
}

test "a build doesn't overwrite a store's table or its log" with scenarios {
  with_two_stores(() => {
    main_host().run_function(() => file_details.make_symlink("old/tables/000001.sst", "link"))
    output = each("old/tables/000001.sst", "link", "old/logs/000002.log")
    expect run_command("build {output}", lines("x=9"))
      == failure(2, "{output} is in a store's own folders. Build it somewhere else")
  })
}

test "no build lands in a store's own folders, however they're reached" with scenarios {
  set_time_limit(120s)
  with_two_stores(() => {
    own = each_own_folder()
    var outputs: List<Text> = ["old/tables", "{own}/missing/x"]
    for name in ["new", "000002.manifest", "000002.log", "000001.sst"] {
      main_host().run_function(() => {
        file_details.make_symlink(system.any_path("{own}/{name}"), "./{name}")
        file_details.make_symlink(system.any_path("../{name}"), "out/{name}")
      })

      outputs.append(["{own}/{name}", name, "out/{name}"])
    }

    before = all_files()
    for output in outputs {
      expect run_command("build {output}", lines("x=9"))
        == failure(2, "{shown(output)} is in a store's own folders. Build it somewhere else")
    }

    expect all_files() == before
  })
}

test "a build over a hard link to a table leaves the table as it was" with scenarios {
  with_two_stores(() => {
    main_host().run_function(() => file_details.make_hard_link("old/tables/000001.sst", "f"))
    build_file("f", "x=9")
    expect ok("dump f") == lines("x=9")
  })
}

test "a link that leads out of a store's own folders is only written through" with scenarios {
  with_two_stores(() => {
    link = "old/tables/link"
    main_host().run_function(() => file_details.make_symlink("../../f", "old/tables/link"))
    build_file(link, "x=9")
    expect ok("dump f") == lines("x=9")
    for command in ["load db {link}", "init {link}"] {
      expect run_command(command).stderr.contains("is in a store's own folders")
    }
  })
}

test "a store's folder that's been moved and linked to is still its own" with scenarios {
  with_two_stores(() => {
    main_host().run_function(() => {
      io.make_folders("old/data")
      io.rename("old/tables", "old/data/sorted")
      file_details.make_symlink("data/sorted", "old/tables")
    })

    name = each("old/tables/000001.sst", "old/data/sorted/000001.sst")
    expect run_command("load db {name}")
      == failure(2, "{name} is in a store's own folders. Load it with --copy")
    expect run_command("build {name}")
      == failure(2, "{name} is in a store's own folders. Build it somewhere else")
  })
}

test "init doesn't make a store where another's upkeep would remove it" with scenarios {
  with_store(() => {
    path = each("db/staging/000005.staging", "db/tables/000001.sst")
    expect run_command("init {path}")
      == failure(2, "{path} is in a store's own folders. Make it somewhere else")
    for command in ["init db/inner", "put db/inner a 1", "put db b 2", "flush db"] {
      _ = ok(command)
    }

    expect ok("scan db/inner") == lines("a=1") and ok("scan db") == lines("b=2")
  })
}

// Folders count too, since a refusal mustn't leave any of those behind.
fn all_names() -> List<Text> {
  main_host().run_function(() => io.walk(".", _ => true).map(entry => copy entry.name))
}

test "no store is made in a store's own folders, however they're reached" with scenarios {
  set_time_limit(120s)
  with_two_stores(() => {
    own = each_own_folder()
    var paths = List<Text>()
    for at, below in ["", "/new", "/new/deeper", "/new/../other"] {
      main_host().run_function(
        () => file_details.make_symlink(system.any_path("{own}{below}"), "./link{at}")
      )

      for end in ["", "/", "/.", "/x"] { paths.append(["{own}{below}{end}", "link{at}{end}"]) }
    }

    paths.append(["missing/../link0", "missing/a/../../link1", "db/missing/../tables/x"])
    before = all_names()
    for path in paths {
      expect run_command("init {path}")
        == failure(2, "{shown(path)} is in a store's own folders. Make it somewhere else")
    }

    expect all_names() == before
  })
}

test "a store is made in any other folder as usual" with scenarios {
  with_two_stores(() => {
    path = "{each_other_folder()}/{each("new", "new/tables", "new/")}"
    _ = ok("init {path}")
    _ = ok("put {path} a 1")
  })
}
