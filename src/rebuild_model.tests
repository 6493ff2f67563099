// Compares rebuilds with a history that's replayed from the start, in which a rebuild's load stands
// where its `begin` did. It's written from the rules' words, and shares no code with the program.
import random { Rng }
import server/scenarios { run_command }
import ./commands { build_file, files_in, lines, load_rows, ok, preview_load, with_store }
import ./load_model { listed_pieces }

// In order, and as they're printed.
const keys: List<Text> = [
  "",
  `\x00`,
  "a",
  `a\x00`,
  "aa",
  "b",
  "c",
  "d",
  "m",
  "n",
  `\xff`,
  `\xff\x00`,
]

// The positions in `keys` from `low` up to `high`.
data Span { low: Int, high: Int }

fn Span.has(self, slot: Int) -> Bool { @low <= slot < @high }

fn Span.options(self) -> Text {
  start = if @low == 0 { "" } else { "--from '{keys[@low]}'" }
  if @high == keys.size { start } else { "{start} --to '{keys[@high]}'" }
}

fn random_span(edit rng: Rng) -> Span {
  (a, b) = (rng.below(keys.size), rng.below(keys.size))
  Span { low: min(a, b), high: max(a, b) + 1 }
}

// A row with no value is a deletion.
data Entry { slot: Int, value: Int? }

fn random_rows(edit rng: Rng, span: Span, one_in: Int) -> List<Entry> {
  var rows = List<Entry>()
  for slot in span.low..span.high {
    if rng.below(one_in) > 0 { continue }
    rows.push(Entry { slot, value: if rng.below(3) == 0 { none } else { rng.below(1000) } })
  }

  rows
}

fn spelled(rows: [Entry]) -> Text {
  rows.map(row => "{keys[row.slot]}={row.value.map(value => "{value}") else `\D`}").join(" ")
}

// What was done under one sequence number.
data Event { cleared: Span? = none, rows: List<Entry> = [] }

// What a scan of the span prints after these events.
fn replayed(history: [Event], span: Span) -> Text {
  var live = List<Entry>()
  for slot in span.low..span.high {
    var value: Int? = none
    for event in history {
      if event.cleared?.has(slot) == true { value = none }
      if event.rows.first_where(row => row.slot == slot) is some(written) { value = written.value }
    }

    if value is not none { live.push(Entry { slot, value }) }
  }

  lines(spelled(live))
}

data Open { number: Int, span: Span }
pub type Model { history: List<Event> = [], open: List<Open> = [] }

pub fn Model.new() -> Model { Model {} }

// Returns none if the command is refused, as it has to be just if it overlaps an open rebuild.
fn Model.run_on_span(self, command: Str, span: Span) -> Text? {
  arguments = "{command} {span.options()}"
  clash = @open.first_where(each => each.span.low < span.high and span.low < each.span.high)
    else return ok(arguments)
  result = run_command(arguments)
  expect result.exit_code == 2 and result.stderr.contains("rebuild {clash.number} ")
  none
}

// A step is drawn from the first so many choices.
const writes_and_adding_loads = 11
pub const any_step = 20

pub fn Model.take_step(edit self, edit rng: Rng, choices: Int) {
  span = random_span(edit rng)
  rows = random_rows(edit rng, span, 2)
  match rng.below(choices) {
    0..=6 => {
      _ = ok("write db", lines(spelled(rows)))
      if not rows.is_empty() { @history.push(Event { rows }) }
    }
    7..=10 => {
      _ = load_rows(spelled(rows))
      @history.push(Event { rows })
    }
    11 => {
      build_file("f", spelled(rows))
      _ = @run_on_span("load db f --replace", span) else return
      @history.push(Event { cleared: span, rows })
    }
    12 => _ = ok("flush db")
    13 => _ = ok("compact db")
    14..=17 => {
      printed = @run_on_span("begin db", span) else return
      @history.push(Event {})
      @open.push(Open { number: @history.size, span })
      expect printed == "{@history.size}\n"
    }
    else => {
      if @open.is_empty() { return }
      closed = @open.remove(rng.below(@open.size))
      if rng.below(6) == 0 { _ = ok("abandon db {closed.number}") } else { @load(closed, edit rng) }
    }
  }
}

fn Model.load(edit self, rebuild: Open, edit rng: Rng) {
  Open { number, span } = rebuild
  rows = random_rows(edit rng, span, 1 + rng.below(2))
  middle = rng.below(rows.size + 1)
  build_file("f", spelled(rows[..middle]))
  build_file("g", spelled(rows[middle..]))
  @history[number - 1] = Event { cleared: span, rows }

  before = listed_pieces("db")
  report = preview_load("g f --rebuild {number}").confirm()

  written = @history[number..].flat_map(event => event.rows).map(row => row.slot)
  kept = Set.of(written.filter(slot => span.has(slot))).size.with_noun("key", "keys")
  expect report.starts_with("no flush: the memtable has no earlier write\n")
  expect report.ends_with(
    "keep {kept} written since sequence {number}\nloaded as sequence {number}\n"
  )

  // The files are at the bottom, and the report names just the tables that have changed.
  after = listed_pieces("db")
  expect after.all(piece => piece.loaded_as != number or piece.level == 6)
  changed = (before + after).filter(piece => before.has(piece) != after.has(piece))
  for piece in before + after {
    if changed.any(other => other.file == piece.file) {
      expect report.contains(piece.file)
    } else {
      expect not report.contains(piece.file)
    }
  }
}

pub fn Model.check(self) {
  expect ok("scan db") == replayed(@history, Span { low: 0, high: keys.size })
  for rebuild in @open {
    expect ok("scan db --rebuild {rebuild.number}")
      == replayed(@history[..rebuild.number], rebuild.span)
  }

  listed =
    ok("levels db").lines().filter_map(line => line.strip_prefix("rebuild ")?.cut(' ').0.to_int())
  expect listed == @open.map(rebuild => rebuild.number)
  _ = ok("verify db")
}

// These flush after every write, after every few, or only when asked.
pub const sizes: List<Text> = [
  "--memtable-bytes 1 --table-bytes 1",
  "--memtable-bytes 1",
  "--memtable-bytes 80 --table-bytes 20",
  "",
]

test "any history with rebuilds reads as if each was loaded when it began" (seed: u64)
    with scenarios {
  set_time_limit(120s)
  var rng = random.new(seed)
  with_store(sizes[rng.below(sizes.size)], () => {
    var model = Model {}
    for _ in 0..60 {
      model.take_step(edit rng, any_step)
      model.check()
    }

    // With every rebuild closed, a compaction leaves nothing on disk but the live rows.
    for rebuild in model.open { _ = ok("abandon db {rebuild.number}") }
    _ = ok("compact db")
    expect files_in("tables").map(name => ok("dump db/tables/{name}")).join("") == ok("scan db")
  })
}

// Here later loads sink past the earlier row, and compactions then mix it with still later writes.
test "so does one rebuild that stays open through many flushes" (seed: u64) with scenarios {
  set_time_limit(120s)
  var rng = random.new(seed)
  with_store("--memtable-bytes 1", () => {
    rows: List<Entry> = [Entry { slot: rng.below(keys.size), value: 0 }]
    _ = ok("write db", lines(spelled(rows)))
    _ = ok("begin db")
    var model = Model { history: [Event { rows }, Event {}] }
    for _ in 0..rng.below(30) { model.take_step(edit rng, writes_and_adding_loads) }
    model.load(Open { number: 2, span: Span { low: 0, high: keys.size } }, edit rng)
    model.check()
  })
}
