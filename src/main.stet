// The strata command: its arguments, and its exit codes.
import cli
import io
import system
import ./failures { Damaged, Refused }
import ./folder { StoreFolder }
import ./keys { Range }
import ./loading { Purpose, Request }
import ./manifest { ByteCount, Manifest }
import ./notation
import ./reading
import ./rebuild_commands
import ./reports
import ./rows { Row, Sequence }
import ./scheduling
import ./store
import ./text_files
import ./trimming
import ./upkeep
import ./verifying
import ./writing

// A leveled key-value store that loads sorted files without rewriting them.
//
// A row of text is a key, a tab and a value, or \D in place of the value to delete the key. Keys
// and values may use the escapes \\, \t, \n, \r and \xHH.
type Command =
  | init(store: cli.File, Sizes)                              // make an empty store
  | put(store: cli.File, key: Text, value: Text)              // set a key
  | delete(store: cli.File, key: Text)                        // delete a key
  | write(store: cli.File, input: cli.FileOrDash?, Batching)  // write rows of text through the log
  | get(store: cli.File, key: Text)                           // print a key's value, or exit with 1
  | scan(store: cli.File, ScanOptions)                        // print the rows in order
  // move sorted files into the store, all at once
  | load(store: cli.File, files: Files, LoadOptions)
  // open a rebuild of a range, and print its number
  | begin(store: cli.File, Bounds)
  | abandon(store: cli.File, number: Sequence)  // close a rebuild without loading it
  | levels(store: cli.File)  // list what's in each level
  | flush(store: cli.File)  // move the log's rows into a table
  | compact(store: cli.File)  // merge everything into the bottom level
  | trim(store: cli.File)  // rewrite each table that has lost half or more of its rows
  | verify(store: cli.File)  // check every file, and that no row is beneath an older one
  | build(output: cli.File, input: cli.FileOrDash?)  // make a sorted file from sorted rows of text
  | dump(file: cli.File)  // print the rows of a sorted file

data Sizes {
  memtable_bytes: ByteCount = 4_194_304,  // flush the log when it's this large
  table_bytes: ByteCount = 16_777_216,    // the size of the tables that a compaction writes
}

data Batching {
  batch: BatchSize?,  // commit every N rows, and not all of them at once
}

type BatchSize = Int where it >= 1

data Bounds {
  start: Text?,  // start at this key
  end: Text?,    // stop before this key
}

data ScanOptions {
  start: Text?,        // start at this key
  end: Text?,          // stop before this key
  rebuild: Sequence?,  // read this rebuild's range, as it was when the rebuild began
}

type Files = List<cli.File> where it.size > 0

data LoadOptions {
  replaces: Bool,       // drop every older row from --from to --to
  start: Text?,         // the first key to replace (default: from the start)
  end: Text?,           // the first key not to replace (default: to the end)
  rebuild: Sequence?,   // replace this rebuild's range, keeping what's been written since it began
  preview: Bool,        // say what the load would do, and change nothing
  keeps_sources: Bool,  // copy the files, and leave them where they are
}
  where rebuild is none or (not replaces and start is none and end is none),
    "--rebuild can't go with --replace, --from or --to",
    replaces or (start is none and end is none), "--from and --to need --replace"

Command is cli.Cli

LoadOptions is cli.Cli {
  replaces as "--replace"
  start as "--from KEY"
  end as "--to KEY"
  rebuild as "--rebuild N"
  keeps_sources as "--copy"
}

Sizes is cli.Cli
Batching is cli.Cli
Bounds is cli.Cli { start as "--from KEY", end as "--to KEY" }

ScanOptions is cli.Cli {
  start as "--from KEY", end as "--to KEY", rebuild as "--rebuild N"
}

table Outcome | code: u8 {
  done        | 0
  not_found   | 1
  refused     | 2
  damaged     | 3
  io_failed   | 4
}

fn unescape(argument: Str) -> List<u8> {
  notation.unescape(system.raw_name_bytes(argument)) catch mistake {
    fail Refused { reason: mistake.message }
  }
}

fn range_of(start: Text?, end: Text?) -> Range {
  range = Range { start: unescape(start else ""), end: end.map(key => unescape(key)) }
  if range.end is some(key) and key < range.start {
    fail Refused { reason: "--from is after --to" }
  }

  range
}

fn at(store: cli.File) -> StoreFolder { folder.open(store.path()) }

fn to_read(store: cli.File) -> StoreFolder { folder.open(store.path(), :read_only) }

fn print(output: [u8]) { io.with_stdout(add => add(output)) }

fn get(folder: StoreFolder, key: [u8]) -> Outcome {
  value = reading.get(store.snapshot(folder), key) else return :not_found
  var line = List<u8>()
  notation.escape(value, edit line)
  print(concat([line, "\n"]))
  :done
}

fn scan(folder: StoreFolder, options: ScanOptions) {
  range = range_of(options.start, options.end)
  snapshot = store.snapshot(folder)
  rebuild = options.rebuild.map(number => snapshot.manifest.rebuild(number))
  text_files.print_rows(print_row => match rebuild {
    some(open) => reading.scan_rebuild(snapshot, open, range, print_row)
    none => reading.scan(snapshot, range, print_row)
  })
}

fn LoadOptions.purpose(self) -> Purpose {
  if @rebuild is some(number) { return :rebuild(number) }
  if @replaces { :replace(range_of(@start, @end)) } else { :add }
}

fn load(folder: StoreFolder, files: [cli.File], options: LoadOptions) {
  request = Request {
    sources: files.map(file => file.path()),
    purpose: options.purpose(),
    keeps_sources: options.keeps_sources,
  }

  if options.preview {
    effect = loading.preview(folder, request)
    print(reports.steps(effect) + "would load as sequence {effect.sequence()}\n")
    return
  }

  effect = loading.load(folder, request)
  summary = reports.steps(effect) + "loaded as sequence {effect.sequence()}\n"

  // Unlike `print`, this doesn't change the exit code if the output is lost.
  io.write_stdout(summary) catch e {
    failures.warn("the load is done, but its report was lost: {e}")
  }
}

fn begin(folder: StoreFolder, range: Range) {
  sequence = rebuild_commands.begin(folder, range)
  io.write_stdout("{sequence}\n") catch e {
    failures.warn("rebuild {sequence} is open, but its number wasn't printed: {e}")
  }
}

fn trim(folder: StoreFolder) {
  count = trimming.trim(folder, trimmed => {
    io.write_stdout(reports.trim_line(trimmed)) catch e {
      failures.warn("a table is trimmed, but its line was lost: {e}")
    }
  })

  if count == 0 { print("nothing to trim\n") }
}

fn verify(folder: StoreFolder) {
  snapshot = store.snapshot(folder)
  if snapshot.log.unreadable_size > 0 {
    damage = snapshot.log.describe_damage(snapshot.log.unreadable_size)
    failures.warn("{damage}. Any writes in them are lost")
  }

  live_keys = verifying.verify(snapshot)
  print("ok: {live_keys.with_noun("key", "keys")}\n")
}

fn run(command: Command) -> Outcome {
  match command {
    :init(folder, Sizes { memtable_bytes, table_bytes }) =>
      store.create(folder.path(), Manifest { memtable_bytes, table_bytes })
    :put(folder, key, value) =>
      writing.write_row(at(folder), Row { key: unescape(key), value: unescape(value) })
    :delete(folder, key) => writing.write_row(at(folder), Row { key: unescape(key), value: none })
    :write(folder, input, options) => writing.write_input(at(folder), input?.path(), options.batch)
    :get(folder, key) => return get(to_read(folder), unescape(key))
    :scan(folder, options) => scan(to_read(folder), options)
    :load(folder, files, options) =>
      load(if options.preview { to_read(folder) } else { at(folder) }, files, options)
    :begin(folder, bounds) => begin(at(folder), range_of(bounds.start, bounds.end))
    :abandon(folder, number) => rebuild_commands.abandon(at(folder), number)
    :levels(folder) => print(reports.levels(store.snapshot(to_read(folder))))
    :flush(folder) => upkeep.flush(store.take_turn(at(folder)))
    :compact(folder) => scheduling.compact_all(at(folder))
    :trim(folder) => trim(at(folder))
    :verify(folder) => verify(to_read(folder))
    :build(output, input) => text_files.build(output.path(), input?.path())
    :dump(file) => text_files.dump(file.path())
  }

  :done
}

fn report(outcome: Outcome, message: Str) -> u8 {
  io.report(outcome.code, "strata: {system.unquoted_line(message)}")
}

fn main() -> u8 {
  command = cli.read<Command>("strata") catch e { return cli.report(e) }
  outcome = run(command) catch failure {
    return match failure {
      Refused(e) => report(:refused, e.reason)
      Damaged(e) => report(:damaged, "{e}")
      io.Error(e) => report(:io_failed, e.unquoted())
    }
  }

  outcome.code
}
