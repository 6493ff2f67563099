// Helpers for the tests that run the real main on a simulated machine.
import server/scenarios { CommandResult, main_host, read_file_bytes, run_command }
import ./folder { Kind, StoreFolder }
import ./main as program
import ./store

// Runs the scene on a machine that has an empty store named db.
pub fn with_store(options: Str = "", scene: fn()) {
  scenarios.run(program.main, autostart: false, () => {
    _ = ok("init db {options}")
    scene()
  })
}

// Runs a command that has to succeed without complaint, and returns what it printed.
pub fn ok(arguments: Str, input: Str = "") -> Text {
  result = run_command(arguments, input)
  expect (arguments, result.exit_code, result.stderr[..]) == (arguments, 0, "")
  result.stdout
}

pub fn failure(exit_code: Int, message: Str) -> CommandResult {
  CommandResult { exit_code, stderr: "strata: {message}\n" }
}

// Turns "a=1 b" into lines of text that set a and delete b.
pub fn lines(rows: Str) -> Text {
  var text = ""
  for row in rows.words() {
    (key, value) = row.cut('=')
    text.add("{key}\t{value else `\D`}\n")
  }

  text
}

pub fn build_file(name: Str, rows: Str) { _ = ok("build {name}", lines(rows)) }

// Builds the file f and loads it, and returns the report.
pub fn load_rows(rows: Str, options: Str = "") -> Text {
  build_file("f", rows)
  ok("load db f {options}")
}

// What a load says that it would do.
pub data Preview { arguments: Text, report: Text }

// Previews a load into db, which mustn't change a file.
pub fn preview_load(arguments: Str) -> Preview {
  before = all_files()
  report = ok("load db {arguments} --preview")
  expect all_files() == before
  Preview { arguments, report }
}

// Runs the load, which has to do what was foretold, and returns its report.
pub fn Preview.confirm(self) -> Text {
  report = ok("load db {@arguments}")
  expect report == @report.replace("would load as", "loaded as")
  report
}

// Does the work on the simulated machine, with db open.
pub fn in_db<T: Owned>(work: fn(StoreFolder) -> T) -> T {
  main_host().run_function(() => {
    db = folder.open("db")
    work(db)
  })
}

// Adds a run to level 0, without the compaction that `strata flush` would do.
pub fn add_run(rows: Str) {
  _ = ok("write db", lines(rows))
  in_db(db => store.take_turn(db).flush())
}

pub fn bytes_of(path: Str) -> List<u8> { read_file_bytes(path) else panic("{path} is missing") }

// The simulated disk also lists files that were removed while open, under a zero byte.
pub fn all_files() -> Map<Text, List<u8>> {
  var files = main_host().edit_disk((edit disk) => copy disk.files)
  files.retain((path, _) => not path.starts_with("\u{0}"))
  files
}

// The names of the files in one of the subfolders of a store.
pub fn files_in(subfolder: Str, store: Str = "db") -> List<Text> {
  paths = all_files().keys()
  paths
    .filter_map(path => path.strip_prefix("{store}/{subfolder}/").map(name => copy name))
    .sorted()
}

// A second run may leave the same rows in files with other numbers, so only the rows are compared.
pub fn numbered_files() -> List<Text> {
  Kind.all.flat_map(
    kind => List.filled_by(20, number => "db/{kind.subfolder}/{kind.file_name(number)}")
  )
}
