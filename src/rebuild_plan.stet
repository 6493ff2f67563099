// Plans a rebuild's load. Its rows are older than all that it leaves in the range, so its files go
// in from the bottom.
part of load_plan

// The table that later rows were copied to, and the numbers of those that they came from.
pub data PlacedExtract { placed: Located, sources: List<Size> }

// A piece that rose to the level above, to make room beneath it.
pub data Lift { piece: Piece, from: Size, to: Size }

// The files get the next table numbers in order, and any extract the one after them.
pub fn plan_rebuild(snapshot: Snapshot, load: Load, sifted: Sifted) -> Plan {
  require load.replaced == sifted.rebuild.range

  current = snapshot.manifest
  sequence = current.rebuild(sifted.rebuild.sequence).sequence
  var planner = Planner { view: reading.table_view(snapshot) }
  clips = planner.clear(sifted.rebuild.range, current.table_numbers().difference(sifted.replaced))
  cleared = planner.view.layout

  var placements = List<Placement?>(), loaded = Run()
  for at, file in load.files {
    piece =
      file.summary.map(rows => runs.whole_table(current.next_table_number + at, rows, sequence))
    placements.push(piece.map(whole => at_bottom(whole)))
    if piece is some(whole) { loaded.add(whole) }
  }

  extract_number = current.next_table_number + load.files.size
  var extracted = Run()
  if sifted.extract is some(extract) {
    extracted.add(runs.whole_table(extract_number, extract.summary))
  }

  var after = copy cleared
  after.add_beneath(extracted)
  after.add_beneath(loaded)

  change = Change {
    layout: after,
    next_table_number: extract_number + extracted.pieces.size,
    last_sequence: current.last_sequence,
    flushed: none,
    closed: sequence,
  }

  levels = levels_of(after)
  Plan {
    flush: none,
    clips,
    placements,
    change,
    gaps: planner.gaps,
    extract: sifted.extract.map(extract => PlacedExtract {
      placed: Located { piece: extracted.pieces[0], level: level_in(levels, extracted.pieces[0]) },
      sources: extract.sources,
    }),
    lifts: levels_of(cleared)
      .map((piece, from) => Lift { piece, from, to: level_in(levels, piece) })
      .filter(lift => lift.to != lift.from),
  }
}

fn at_bottom(piece: Piece) -> Placement {
  Placement { placed: Located { piece, level: bottom_level }, splits: [], blocker: none }
}

fn levels_of(stack: Layout) -> Map<Piece, Size> {
  var levels = Map<Piece, Size>()
  for depth, run in stack.runs {
    for piece in run.pieces { levels[piece] = stack.level_at(depth) }
  }

  levels
}

fn level_in(levels: Map<Piece, Size>, piece: Piece) -> Size {
  levels.get(piece) else panic("adding pieces beneath loses none")
}
