// Plans a rebuild's load. Its rows are older than all that it leaves in the range, so its files go
// in from the bottom.
part of load_plan

// The table that later rows were copied to, and the numbers of those that they came from.
pub data PlacedExtract { placed: Located, sources: List<Size> }

// A piece that rose to the level above, to make room beneath it.
pub data Lift { piece: Piece, from: Size, to: Size }

// The files get the next table numbers in order, and any extract the one after them.
pub fn plan_rebuild(snapshot: Snapshot, load: Load, sifted: Sifted) -> Plan {
  require load.replaced == sifted.rebuild.range
  require if sifted.extract is some(made) {
    sifted.rebuild.range.has(made.summary.first.key)
      and sifted.rebuild.range.has(made.summary.last.key)
  }

  // A key in the range loses just its versions in the replaced tables, and any other key loses
  // none. The rest stay in order. Beneath them comes the extract's row, and last of all the loaded
  // one.
  claim every probe: Probe {
    if succeeds and probe.agrees_with(result.gaps) {
      probe.versions(result.change.layout.runs)
        == surviving_versions(snapshot, sifted, probe)
          + extracted_versions(result.extract, probe)
          + loaded_versions(result.placements, probe)
    }
  }

  // Every key outside the range is left exactly as it was.
  claim every probe: Probe {
    if succeeds and probe.agrees_with(result.gaps) and not sifted.rebuild.range.has(probe.key) {
      probe.versions(result.change.layout.runs) == probe.versions(snapshot.manifest.layout.runs)
    }
  } by {
    none_loaded(result.placements, probe)
  }

  // Every file goes to the bottom whole, under the rebuild's number.
  claim if succeeds {
    result.placements.size == load.files.size and every at, file in load.files {
      is_placed(
        file,
        result.placements[at],
        snapshot.manifest.next_table_number + at,
        sifted.rebuild.sequence,
      )
    }
  }

  claim if succeeds {
    has_all_placed(result.change.layout.level(bottom_level), result.placements)
  }

  // The same change closes the rebuild, which has to be open, and it leaves the log alone.
  claim if succeeds {
    (any open in snapshot.manifest.rebuilds { open.sequence == sifted.rebuild.sequence })
      and result.change.closed == sifted.rebuild.sequence
      and result.change.opened is none
      and result.change.redirected.is_empty()
      and result.change.flushed is none
  }

  claim if succeeds {
    result.change.last_sequence == snapshot.manifest.last_sequence
      and result.change.next_table_number
        == snapshot.manifest.next_table_number + load.files.size + Int(result.extract is not none)
  }

  current = snapshot.manifest
  sequence = current.rebuild(sifted.rebuild.sequence).sequence
  var planner = Planner { view: reading.table_view(snapshot) }
  spared = current.table_numbers().difference(sifted.replaced)
  clips = planner.clear(sifted.rebuild.range, spared)
  cleared = planner.view.layout
  prove every probe: Probe {
    if probe.agrees_with(planner.gaps) {
      probe.versions(cleared.runs) == surviving_versions(snapshot, sifted, probe)
    }
  } by {
    versions.sparing_the_rest(probe, current.layout.runs, spared, sifted.replaced)
  }

  (placements, loaded) = bottom_run(load.files, current.next_table_number, sequence)
  extract_number = current.next_table_number + load.files.size
  var after = copy cleared
  if sifted.extract is some(made) {
    after.add_beneath(Run.single(runs.whole_table(extract_number, made.summary)))
  }

  after.add_beneath(loaded)

  extract = sifted.extract.map(made => PlacedExtract {
    placed: locate(levels_of(after), runs.whole_table(extract_number, made.summary)),
    sources: made.sources,
  })

  lifts = lifts_between(cleared, after)
  new_tables = load.files.size + Int(extract is not none)
  change = Change { ..Change(snapshot, after, new_tables), closed: sequence }
  Plan { flush: none, clips, placements, change, gaps: planner.gaps, extract, lifts }
}

spec fn surviving_versions(snapshot: Snapshot, sifted: Sifted, probe: Probe) -> [Version] {
  found = probe.versions(snapshot.manifest.layout.runs)
  if not sifted.rebuild.range.has(probe.key) { return found }
  versions.outside_tables(found, sifted.replaced)
}

spec fn extracted_versions(extract: PlacedExtract?, probe: Probe) -> [Version] {
  if extract is some(made) { probe.in_piece(made.placed.piece) } else { [] }
}

spec fn has_all_placed(run: Run, placements: [Placement?]) -> Bool {
  every placement in placements {
    if placement is some(made) { run.pieces.has(made.placed.piece) }
  }
}

// The files' placements, and the run that they make up.
fn bottom_run(
  files: [Incoming],
  first_number: Size,
  sequence: Sequence,
) -> (List<Placement?>, Run) {
  claim result.0.size == files.size
    and every at, file in files { is_placed(file, result.0[at], first_number + at, sequence) }

  claim has_all_placed(result.1, result.0)
  claim every probe: Probe { probe.in_run(result.1) == loaded_versions(result.0, probe) }

  var placements = List<Placement?>(), run = Run()
  for at, file in files {
    rows = file.summary else {
      placements.push(none)
      continue
    }

    piece = runs.whole_table(first_number + at, rows, sequence)
    if run.find_overlap(piece) is not none { panic("a load's files don't overlap") }
    run.add(piece)
    placements.push(Placement {
      placed: Located { piece, level: bottom_level },
      splits: [],
      blocker: none,
    })
  }

  (placements, run)
}

fn lifts_between(before: Layout, after: Layout) -> List<Lift> {
  levels = levels_of(after)
  levels_of(before)
    .map((piece, from) => Lift { piece, from, to: locate(levels, piece).level })
    .filter(lift => lift.to != lift.from)
}

fn levels_of(stack: Layout) -> Map<Piece, Size> {
  var levels = Map<Piece, Size>()
  for depth, run in stack.runs {
    for piece in run.pieces { levels[piece] = stack.level_at(depth) }
  }

  levels
}

fn locate(levels: Map<Piece, Size>, piece: Piece) -> Located {
  Located { piece, level: levels.get(piece) else panic("adding pieces beneath loses none") }
}
