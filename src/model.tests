// Compares the whole program with a plain map, which is written from the spec's words.
import random
import server/scenarios { CommandResult, run_command, write_file }
import ./commands { ok, with_store }
import ./notation
import ./table_writer { Writer }

// In order, and as they're printed. Some are prefixes of the next, and some have no key at all
// between them and the next.
const keys: List<Text> = [
  "",
  `\x00`,
  `\x00\x00`,
  "a",
  `a\x00`,
  "aa",
  `a\xff`,
  "b",
  "m",
  `\xff`,
  `\xff\x00`,
  `\xff\xff`,
]

// A position in `keys`.
type Slot = u8 where it < 12
type Cell = untouched | set | deleted

// The size of a loaded file's blocks, which is up to whoever builds it.
table Blocks | bytes: Size {
  one_row    | 1
  few_rows   | 12
  usual      | 16_384
}

data Files { cells: [Cell; 12], second_file_from: Slot, blocks: Blocks }

type Step = put(Slot) | delete(Slot) | flush | compact | load(Files) | replace(Files, Slot?, Slot?)

// Each key's value, which names the step that set it.
type Model { values: List<Text?> = List.filled(12, none) }

fn Model.rows(self, low: Int, high: Int) -> Text {
  var text = ""
  for slot in low..high {
    if @values[slot] is some(value) { text.add("{keys[slot]}\t{value}\n") }
  }

  text
}

// Builds a file from the cells from `low` up to `high`, and applies them to the model.
fn Model.build(edit self, name: Str, files: Files, low: Int, high: Int, value: Str) {
  var contents = List<u8>(), writer = Writer(files.blocks.bytes)
  for slot in low..high {
    if files.cells[slot] is :untouched { continue }
    @values[slot] = if files.cells[slot] is :set { value } else { none }
    parsed = notation.parse_line("{keys[slot]}\t{@values[slot] else `\D`}")
    writer.add(parsed.row(), bytes => contents.extend(bytes))
  }

  _ = writer.finish(bytes => contents.extend(bytes))
  write_file(name, contents)
}

fn Model.build_both(edit self, files: Files, low: Int, high: Int, value: Str) {
  middle = Int(files.second_file_from).clamp(low, high)
  @build("f", files, low, middle, value)
  @build("g", files, middle, high, value)
}

fn Model.take_step(edit self, step: Step, value: Str) {
  match step {
    :put(slot) => {
      @values[slot] = value
      _ = ok("put db '{keys[slot]}' {value}")
    }
    :delete(slot) => {
      @values[slot] = none
      _ = ok("delete db '{keys[slot]}'")
    }
    :flush => _ = ok("flush db")
    :compact => _ = ok("compact db")
    :load(files) => {
      @build_both(files, 0, 12, value)
      load("")
    }
    :replace(files, start, end) => {
      (a, b) = (Int(start else 0), if end is some(slot) { Int(slot) } else { 12 })
      (low, high) = (min(a, b), max(a, b))
      for slot in low..high { @values[slot] = none }
      @build_both(files, low, high, value)
      var options = "--replace"
      if start is not none { options.add(" --from '{keys[low]}'") }
      if end is not none { options.add(" --to '{keys[high]}'") }
      load(options)
    }
  }
}

fn load(options: Str) {
  previewed = ok("load db g f --preview {options}")
  expect ok("load db g f {options}") == previewed.replace("would load as", "loaded as")
  check_depths(was_compacted: previewed.contains("then compact"))
}

// A line of `strata levels`.
type Listed { level: Int, file: Text, first: Int, last: Int, is_new: Bool }

const punctuation = ascii_set(`",`)

fn slot_of(key: Str) -> Int {
  keys.find_where(each => each == key) else panic("an unknown key")
}

fn listed_pieces() -> List<Listed> {
  listing = ok("levels db").lines().map(line => copy line)
  listing.filter(line => line.starts_with("L")).map(line => {
    words = line.words().list()
    Listed {
      level: Int(line[1] - '0'),
      file: words[1],
      first: slot_of(words[2].trim_chars(punctuation)),
      last: slot_of(words[4].trim_chars(punctuation)),
      is_new: line.ends_with("loaded as {listing[0]}"),
    }
  })
}

fn Listed.has_row_between(self, first: Int, last: Int) -> Bool {
  (low, high) = (max(first, @first), min(last, @last))
  low <= high
    and ok("dump db/tables/{@file}").lines().any(row => low <= slot_of(row.cut('\t').0) <= high)
}

// Each file that was just loaded is one level above the highest row in its range. If a
// compaction followed the load, that row may have sunk further since, or if it was a deletion,
// gone.
fn check_depths(was_compacted: Bool) {
  pieces = listed_pieces()
  for at, piece in pieces {
    if not piece.is_new { continue }
    match pieces.find_where(
      old => not old.is_new and old.has_row_between(piece.first, piece.last)
    ) {
      some(highest) => {
        expect at < highest
        expect was_compacted or piece.level == max(pieces[highest].level - 1, 0)
      }
      none => expect was_compacted or piece.level == 6
    }
  }
}

fn run_steps(steps: [Step], sizes: Sizes) {
  with_store(sizes.options, () => {
    var model = Model {}
    for number, step in steps {
      model.take_step(step, number.zero_pad(sizes.value_bytes))
      expect ok("scan db") == model.rows(0, 12)
    }

    expect ok("verify db").starts_with("ok: {model.values.count(value => value is not none)} key")
    expect ok("scan db --from a --to m") == model.rows(3, 8)
    for slot, value in model.values {
      expect ok("scan db --to '{keys[slot]}'") == model.rows(0, slot)
      expect ok("scan db --from '{keys[slot]}'") == model.rows(slot, 12)
      expect run_command("get db '{keys[slot]}'") == match value {
        some(text) => CommandResult { stdout: "{text}\n" }
        none => CommandResult { exit_code: 1 }
      }
    }
  })
}

// The first three flush after every write, after every few, or only when asked. With the last, two
// rows fill a block, so the tables that the store writes have several blocks too.
table Sizes | options: Str                                 | value_bytes: Size = 1 {
  tiny      | "--memtable-bytes 1 --table-bytes 1"
  small     | "--memtable-bytes 80 --table-bytes 12"
  usual     | ""
  wide      | "--memtable-bytes 50000 --table-bytes 50000" | 8200
}

test "any steps agree with a plain map" (steps: List<Step>, sizes: Sizes) with scenarios {
  set_time_limit(120s)
  run_steps(steps, sizes)
}

// Generated lists are short, and their files dense. These runs fill every level.
test "long runs with sparse files agree with a plain map" with scenarios {
  set_time_limit(120s)
  var rng = random.new(u64(each(0..4))), steps = List<Step>()
  for _ in 0..120 {
    var cells = [Cell.untouched; 12]
    for _ in 0..3 {
      cells[rng.below(12)] = if rng.below(4) == 0 { :deleted } else { :set }
    }

    (a, b, c) = (u8(rng.below(12)), u8(rng.below(12)), u8(rng.below(12)))
    files = Files { cells, second_file_from: a, blocks: Blocks.all[rng.below(3)] }
    start: Slot? = if rng.below(4) == 0 { none } else { b }
    end: Slot? = if rng.below(4) == 0 { none } else { c }
    steps.push(match rng.below(12) {
      0..=4 => :put(a)
      5..=6 => :delete(a)
      7..=9 => :load(files)
      10 => :replace(files, start, end)
      else => :flush
    })
  }

  run_steps(steps, each(Sizes.all))
}

test "loads that stack up until one of them compacts agree with a plain map" with scenarios {
  files = Files { cells: [Cell.set; 12], second_file_from: 1, blocks: :usual }
  run_steps(List.filled(42, Step.load(files)), :tiny)
}
