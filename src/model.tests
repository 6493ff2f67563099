// Compares the whole program with a plain map, which is written from the spec's words.
import random
import server/scenarios { CommandResult, main_host, run_command, write_file }
import ./commands { all_files, ok, preview_load, with_store }
import ./folder
import ./load_model { Bounds, listed_pieces, manifest_of }
import ./locks { StoreLock }
import ./notation
import ./table_writer { TableWriter }
import ./trim_model

// In order, and as they're printed. Some are prefixes of the next, and some have no key at all
// between them and the next.
const keys: List<Text> = [
  "",
  `\x00`,
  `\x00\x00`,
  "a",
  `a\x00`,
  "aa",
  `a\xff`,
  "b",
  "m",
  `\xff`,
  `\xff\x00`,
  `\xff\xff`,
]

// A position in `keys`.
type Slot = u8 where it < 12
type Cell = untouched | set | deleted

// The size of a loaded file's blocks, which is up to whoever builds it.
table Blocks | bytes: Size {
  one_row    | 1
  few_rows   | 12
  usual      | 16_384
}

data Files { cells: [Cell; 12], second_file_from: Slot, blocks: Blocks }

type Step =
  | put(Slot)
  | delete(Slot)
  | flush
  | compact
  | trim
  | load(Files)
  | replace(Files, Slot?, Slot?)

fn key_at(slot: Int) -> List<u8> { notation.unescape(keys[slot]) }

type Model {
  values: List<Text?> = List.filled(12, none),  // each names the step that set it
  logged: Set<Slot> = Set(),  // the keys that have been written since the last flush
  sequence: Int = 0,
}

fn Model.rows(self, low: Int, high: Int) -> Text {
  var text = ""
  for slot in low..high {
    if @values[slot] is some(value) { text.add("{keys[slot]}\t{value}\n") }
  }

  text
}

// Builds a file from the cells from `low` up to `high`, and applies them to the model.
fn Model.build(edit self, name: Str, files: Files, low: Int, high: Int, value: Str) {
  var contents = List<u8>(), writer = TableWriter(files.blocks.bytes)
  for slot in low..high {
    if files.cells[slot] is :untouched { continue }
    @values[slot] = if files.cells[slot] is :set { value } else { none }
    parsed = notation.parse_line("{keys[slot]}\t{@values[slot] else `\D`}")
    writer.add(parsed.row(), bytes => contents.extend(bytes))
  }

  _ = writer.finish(bytes => contents.extend(bytes))
  write_file(name, contents)
}

fn Model.build_both(edit self, files: Files, low: Int, high: Int, value: Str) {
  middle = Int(files.second_file_from).clamp(low, high)
  @build("f", files, low, middle, value)
  @build("g", files, middle, high, value)
}

fn Model.take_step(edit self, step: Step, value: Str) {
  match step {
    :put(slot) => {
      @values[slot] = value
      _ = ok("put db '{keys[slot]}' {value}")
      @note_write(slot)
    }
    :delete(slot) => {
      @values[slot] = none
      _ = ok("delete db '{keys[slot]}'")
      @note_write(slot)
    }
    :flush => _ = ok("flush db")
    :compact => _ = ok("compact db")
    :trim => trim_model.check_trim()
    :load(files) => {
      @build_both(files, 0, 12, value)
      @load(none, "")
    }
    :replace(files, start, end) => {
      (a, b) = (Int(start else 0), if end is some(slot) { Int(slot) } else { 12 })
      (low, high) = (min(a, b), max(a, b))
      for slot in low..high { @values[slot] = none }
      @build_both(files, low, high, value)
      var options = "--replace", bounds = Bounds { start: none, end: none }
      if start is not none {
        options.add(" --from '{keys[low]}'")
        bounds.start = key_at(low)
      }

      if end is not none {
        options.add(" --to '{keys[high]}'")
        bounds.end = key_at(high)
      }

      @load(bounds, options)
    }
  }

  if not ok("levels db").contains("memtable") { @logged.clear() }
}

fn Model.note_write(edit self, slot: Slot) {
  @logged.add(slot)
  @sequence += 1
}

fn Model.load(edit self, replaced: Bounds?, options: Str) {
  @sequence += 1
  logged = @logged.keys().sorted().map(slot => key_at(slot))
  var expected = load_model.expected_load(["g", "f"], replaced, logged, @sequence)
  previewed = preview_load("g f {options}")

  // A compaction would move the pieces before they could be checked, so then a copy is checked.
  store = if previewed.report.contains("then compact") { "copy{@sequence}" } else { "db" }
  if store != "db" { load_uncompacted_copy(store, options) }
  _ = previewed.confirm()
  expect Set.of(listed_pieces(store)) == Set.of(expected.pieces)

  depth = manifest_of(store).layout.level_0_runs()
  if depth > 32 {
    expected.report.add("then compact: L0 is {depth} runs deep\n")
  }

  expect previewed.report == expected.report + "would load as sequence {@sequence}\n"
  expect manifest_of("db").layout.level_0_runs() <= 32

  // Nothing that's above a new file has a row in its range.
  pieces = listed_pieces("db")
  for at, piece in pieces {
    if piece.loaded_as != @sequence { continue }
    expect pieces[..at].all(above => above.first_row_in(piece) is none)
  }
}

// Holds the lock that a compaction takes, so that the load leaves its own undone.
fn load_uncompacted_copy(name: Str, options: Str) {
  for path, contents in all_files() {
    if path.strip_prefix("db/") is some(rest) { write_file("{name}/{rest}", contents) }
  }

  main_host().run_function(() => {
    _lock = StoreLock.compaction.wait(folder.open("./{name}"))
    _ = ok("load {name} g f --copy {options}")
  })
}

fn run_steps(steps: [Step], sizes: Sizes) {
  with_store(sizes.options, () => {
    var model = Model {}
    for number, step in steps {
      model.take_step(step, number.zero_pad(sizes.value_bytes))
      expect ok("scan db") == model.rows(0, 12)
    }

    expect ok("verify db").starts_with("ok: {model.values.count(value => value is not none)} key")
    expect ok("scan db --from a --to m") == model.rows(3, 8)
    for slot, value in model.values {
      expect ok("scan db --to '{keys[slot]}'") == model.rows(0, slot)
      expect ok("scan db --from '{keys[slot]}'") == model.rows(slot, 12)
      expect run_command("get db '{keys[slot]}'") == match value {
        some(text) => CommandResult { stdout: "{text}\n" }
        none => CommandResult { exit_code: 1 }
      }
    }
  })
}

// The first three flush after every write, after every few, or only when asked. With the last, two
// rows fill a block, so the tables that the store writes have several blocks too.
table Sizes | options: Str                                 | value_bytes: Size = 1 {
  tiny      | "--memtable-bytes 1 --table-bytes 1"
  small     | "--memtable-bytes 80 --table-bytes 12"
  usual     | ""
  wide      | "--memtable-bytes 50000 --table-bytes 50000" | 8200
}

test "any steps agree with a plain map" (steps: List<Step>, sizes: Sizes) with scenarios {
  set_time_limit(120s)
  run_steps(steps, sizes)
}

// Generated lists are short, and their files dense. These runs fill every level.
test "long runs with sparse files agree with a plain map" with scenarios {
  set_time_limit(120s)
  var rng = random.new(u64(each(0..4))), steps = List<Step>()
  is_trimmed = each(false, true)
  for _ in 0..120 {
    var cells = [Cell.untouched; 12]
    for _ in 0..3 {
      cells[rng.below(12)] = if rng.below(4) == 0 { :deleted } else { :set }
    }

    (a, b, c) = (u8(rng.below(12)), u8(rng.below(12)), u8(rng.below(12)))
    files = Files { cells, second_file_from: a, blocks: Blocks.all[rng.below(3)] }
    start: Slot? = if rng.below(4) == 0 { none } else { b }
    end: Slot? = if rng.below(4) == 0 { none } else { c }
    steps.push(match rng.below(12) {
      0..=4 => :put(a)
      5..=6 => :delete(a)
      7..=9 => :load(files)
      10 => :replace(files, start, end)
      else => :flush
    })

    if is_trimmed and steps.last() is some(:replace(_, _, _)) { steps.push(:trim) }
  }

  run_steps(steps, each(Sizes.all))
}

test "a table that's clipped and then trimmed agrees with a plain map" (
  older: Files,
  newer: Files,
  start: Slot?,
  end: Slot?,
  sizes: Sizes,
) with scenarios {
  set_time_limit(120s)
  run_steps([:load(older), :load(newer), :replace(older, start, end), :trim, :trim], sizes)
}

test "loads that stack up until one of them compacts agree with a plain map" with scenarios {
  files = Files { cells: [Cell.set; 12], second_file_from: 1, blocks: :usual }
  run_steps(List.filled(42, Step.load(files)), :tiny)
}

test "a load that compacts is placed exactly, even where the compaction moves what stopped it"
    with scenarios {
  var first_key = [Cell.untouched; 12], both_ends = [Cell.untouched; 12]
  first_key[0] = :set
  (both_ends[0], both_ends[11]) = (:set, each(Cell.set, :deleted))
  narrow = Step.load(Files { cells: first_key, second_file_from: 1, blocks: :usual })
  wide = Step.load(Files { cells: both_ends, second_file_from: 1, blocks: :usual })
  run_steps(List.filled(each(2, 5), wide) + List.filled(32, narrow) + List.filled(5, wide), :tiny)
}
