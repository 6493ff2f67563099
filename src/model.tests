// Compares the whole program with a plain map, which is written from the spec's words.
import random
import server/scenarios { CommandResult, run_command }
import ./commands { build_file, lines, ok, with_store }

const letters = "abcdefghijkl"

// A position in `letters`.
type Slot = u8 where it < 12
type Cell = untouched | set | deleted

type Step =
  | put(Slot)
  | delete(Slot)
  | flush
  | compact
  | load(cells: [Cell; 12], second_file_from: Slot)
  | replace(cells: [Cell; 12], second_file_from: Slot, Slot, Slot)

fn key_at(slot: Int) -> Text { letters[slot..slot + 1] }

// Each key's value, which is the number of the step that set it.
type Model { values: [Int?; 12] = [none; 12] }

fn Model.rows(self, low: Int, high: Int) -> Text {
  var text = ""
  for slot in low..high {
    if @values[slot] is some(value) { text.add("{key_at(slot)}\t{value}\n") }
  }

  text
}

// Builds a file from the cells from `low` up to `high`, and applies them to the model.
fn Model.build(edit self, name: Str, cells: [Cell], low: Int, high: Int, value: Int) {
  var rows = ""
  for slot in low..high {
    if cells[slot] is :untouched { continue }
    @values[slot] = if cells[slot] is :set { value } else { none }
    rows.add(if cells[slot] is :set { " {key_at(slot)}={value}" } else { " {key_at(slot)}" })
  }

  build_file(name, rows)
}

fn Model.take_step(edit self, step: Step, number: Int) {
  match step {
    :put(slot) => {
      @values[slot] = number
      _ = ok("put db {key_at(slot)} {number}")
    }
    :delete(slot) => {
      @values[slot] = none
      _ = ok("delete db {key_at(slot)}")
    }
    :flush => _ = ok("flush db")
    :compact => _ = ok("compact db")
    :load(cells, middle) => {
      @build("f", cells, 0, middle, number)
      @build("g", cells, middle, 12, number)
      load("")
    }
    :replace(cells, middle, a, b) => {
      (low, high) = (min(a, b), max(a, b))
      for slot in low..high { @values[slot] = none }
      @build("f", cells, low, min(middle, high), number)
      @build("g", cells, max(middle, low), high, number)
      load("--replace --from {key_at(low)} --to {key_at(high)}")
    }
  }
}

fn load(options: Str) {
  previewed = ok("load db g f --preview {options}")
  expect ok("load db g f {options}") == previewed.replace("would load as", "loaded as")
  check_depths(was_compacted: previewed.contains("then compact"))
}

// A line of `strata levels`.
type Listed { level: Int, file: Text, first: u8, last: u8, is_new: Bool }

fn listed_pieces() -> List<Listed> {
  listing = ok("levels db").lines().map(line => copy line)
  listing.filter(line => line.starts_with("L")).map(line => {
    words = line.words().list()
    Listed {
      level: Int(line[1] - '0'),
      file: words[1],
      first: words[2][1],
      last: words[4][1],
      is_new: line.ends_with("loaded as {listing[0]}"),
    }
  })
}

fn Listed.has_row_between(self, first: u8, last: u8) -> Bool {
  (low, high) = (max(first, @first), min(last, @last))
  low <= high and ok("dump db/tables/{@file}").lines().any(row => low <= row[0] <= high)
}

// Each file that was just loaded is one level above the highest row in its range. If a
// compaction followed the load, that row may have sunk further since, or if it was a deletion,
// gone.
fn check_depths(was_compacted: Bool) {
  pieces = listed_pieces()
  for at, piece in pieces {
    if not piece.is_new { continue }
    match pieces.find_where(
      old => not old.is_new and old.has_row_between(piece.first, piece.last)
    ) {
      some(highest) => {
        expect at < highest
        expect was_compacted or piece.level == max(pieces[highest].level - 1, 0)
      }
      none => expect was_compacted or piece.level == 6
    }
  }
}

fn run_steps(steps: [Step], sizes: Str) {
  with_store(sizes, () => {
    var model = Model {}
    for number, step in steps {
      model.take_step(step, number)
      expect ok("scan db") == model.rows(0, 12)
    }

    expect ok("verify db").starts_with("ok: {model.values.count(value => value is not none)} key")
    expect ok("scan db --from d --to i") == model.rows(3, 8)
    for slot, value in model.values {
      expect run_command("get db {key_at(slot)}") == match value {
        some(number) => CommandResult { stdout: "{number}\n" }
        none => CommandResult { exit_code: 1 }
      }
    }
  })
}

// These sizes flush after every write, after every few, or only when asked.
table Sizes | options: Str {
  tiny      | "--memtable-bytes 1 --table-bytes 1"
  small     | "--memtable-bytes 80 --table-bytes 12"
  usual     | ""
}

test "any steps agree with a plain map" (steps: List<Step>, sizes: Sizes) with scenarios {
  set_time_limit(120s)
  run_steps(steps, sizes.options)
}

// Generated lists are short, and their files dense. These runs fill every level.
test "long runs with sparse files agree with a plain map" with scenarios {
  set_time_limit(120s)
  var rng = random.new(u64(each(0..4))), steps = List<Step>()
  for _ in 0..120 {
    var cells = [Cell.untouched; 12]
    for _ in 0..3 {
      cells[rng.below(12)] = if rng.below(4) == 0 { :deleted } else { :set }
    }

    (a, b, c) = (u8(rng.below(12)), u8(rng.below(12)), u8(rng.below(12)))
    steps.push(match rng.below(12) {
      0..=4 => :put(a)
      5..=6 => :delete(a)
      7..=9 => :load(cells, a)
      10 => :replace(cells, a, b, c)
      else => :flush
    })
  }

  run_steps(steps, each(Sizes.all).options)
}

test "loads that stack up until one of them compacts agree with a plain map" with scenarios {
  run_steps(List.filled(42, Step.load([Cell.set; 12], 1)), Sizes.tiny.options)
}
