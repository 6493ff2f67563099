// Loads sorted files. They're taken in and checked while other commands go on, and the store is
// only locked to place them and save the manifest.
import io
import ./failures { Damaged, Refused }
import ./folder { Kind, StoreFolder }
import ./handover { Handover }
import ./keys { Range }
import ./level_0
import ./load_plan { Incoming, Load, Plan }
import ./reading
import ./rows { Sequence }
import ./scheduling
import ./sifting { Sifted }
import ./staging { Staging }
import ./store { Committed, Snapshot, Turn }
import ./tables
import ./upkeep

pub type Purpose = add | replace(Range) | rebuild(Sequence)

fn Purpose.rebuild_number(self) -> Sequence? {
  if self is :rebuild(number) { number } else { none }
}

pub data Request {
  sources: List<Path>,
  purpose: Purpose,
  keeps_sources: Bool,  // copy the files, and don't move them
}

// What a load has done, or would do.
pub data Effect {
  load: Load,
  plan: Plan,
  kept_keys: Int?,  // for a rebuild, those written since it began
  // for a preview, the depth of a level 0 that has no room for the load
  crowded_runs: Size? = none,
}

// Checks the files where they are, and plans the load as `load` would.
pub fn preview(folder: StoreFolder, request: Request) -> Effect {
  // A preview only reads files. Like any reader, it takes shared locks and syncs what it sees.
  claim never uses files except [files.read, io.Folder.lock, io.File.lock, io.Folder.sync]

  replaced = range_to_replace(folder, request.purpose)
  for source in request.sources { _ = handover.inspect(folder, source, request.keeps_sources) }
  checked = Load(request.sources.map(source => check(io.open(source), source.display())), replaced)
  snapshot = store.snapshot(folder)
  sifted = request.purpose.rebuild_number().map(number => sift(snapshot, number, _ => {}))
  layout = snapshot.manifest.layout
  Effect {
    load: checked,
    plan: make_plan(snapshot, checked, sifted),
    kept_keys: sifted.map(found => sifting.count_kept(snapshot, found.rebuild)),
    crowded_runs: if level_0.has_room_for_one_load(layout) { none } else { layout.level_0_runs() },
  }
}

pub fn load(folder: StoreFolder, request: Request) -> Effect {
  // The files keep their names while they're checked and the load waits for the store.
  claim never uses handover.StagedFile.set_aside except [save]
  claim never uses handover.StagedFile.remove_original except [save]

  // A load that has been saved never reports a failure.
  claim if fails { save never returned _ }

  done = staging.with_staging(folder, stage => adopt(folder, request, stage))
  upkeep.after_load(folder, done.plan.change.layout)
  done
}

fn adopt(folder: StoreFolder, request: Request, stage: Staging) -> Effect {
  // The load is saved once, with the files as they were checked. Any other change is a compaction
  // that makes room for it.
  claim save.calls.size <= 1
  claim never uses store.Turn.commit except [
    save,
    scheduling.take_over_compactions,
    scheduling.turn_to_load,
  ]
  claim before save(_, _, given, sifted, _) {
    last load_plan.Load.new returned checked
      and identical(given, checked)
      and (sifted is not none) == (request.purpose is :rebuild(_))
  }

  claim if fails { save never returned _ }
  claim if succeeds {
    any save(_, _, _, _, _) returned saved { identical(saved, result) }
  }

  replaced = range_to_replace(folder, request.purpose)

  // By now any links that an interrupted load made to these files have been swept away.
  sources = request.sources.map(path => handover.inspect(folder, path, request.keeps_sources))
  var files = Handover(stage, request.keeps_sources)
  checked =
    Load(sources.map(source => check(files.take_in(source), source.path.display())), replaced)
  rebuild = request.purpose.rebuild_number()
  _no_compaction = rebuild.map(_ => scheduling.take_over_compactions(folder))
  sifted = rebuild.map(number => prepare_rebuild(folder, number, stage, sources.size))
  turn = if rebuild is none { scheduling.turn_to_load(folder) } else { store.take_turn(folder) }

  save(turn, edit files, checked, sifted, stage)
}

fn save(
  take turn: Turn,
  edit files: Handover,
  checked: Load,
  sifted: Sifted?,
  stage: Staging,
) -> Effect {
  // The files are moved away from their names once the load is planned, and before it takes effect.
  claim before handover.StagedFile.set_aside(_, _) {
    (load_plan.plan returned _ or load_plan.plan_rebuild returned _)
      and store.Turn.commit never called
  }

  // A name is only removed for good once the load has been saved.
  claim before handover.StagedFile.remove_original(_, _) { store.Turn.commit returned _ }

  // All of a load goes into one change, which is the one that's planned and reported.
  claim store.Turn.commit.calls.size <= 1
  claim if fails { store.Turn.commit never returned _ }

  // This has to name the planners themselves, since theirs are the claims about what a load does.
  // Through a helper, it would allow whatever the helper did to their answer.
  claim before store.Turn.commit(committing, change) {
    if sifted is not none {
      last load_plan.plan_rebuild(state, given, _) returned planned
        and identical(state, committing.state)
        and identical(given, checked)
        and identical(planned.change, change)
    } else {
      last load_plan.plan(state, given) returned planned
        and identical(state, committing.state)
        and identical(given, checked)
        and identical(planned.change, change)
    }
  }

  claim if succeeds {
    any store.Turn.commit(_, change) returned _ { identical(change, result.plan.change) }
  }

  files.ensure_unchanged()
  plan = make_plan(turn.state, checked, sifted)
  new_tables = checked.files.size + Int(plan.extract is not none)
  committed = {
    files.take_away()
    stage.install(turn, new_tables, plan.change.next_table_number - new_tables)
    turn.commit(plan.change)
  } catch e {
    if e.may_be_partly_done {
      failures.warn("the load may have taken effect, so its files aren't put back")
    } else {
      files.give_back()
    }

    fail e
  }

  kept_keys = unlock_and_count(committed, sifted)
  files.remove_originals()
  Effect { load: checked, plan, kept_keys }
}

// Keys may be written right up to the commit, and be too many to count while writers wait. So
// they're counted afterward, when it's too late to fail.
fn unlock_and_count(take committed: Committed, sifted: Sifted?) -> Int? {
  rebuild = (try sifted).rebuild
  sifting.count_kept(committed.into_snapshot(), rebuild) catch e {
    failures.warn("the load is done, but the keys that it kept weren't counted: {e}")
    return none
  }
}

fn range_to_replace(folder: StoreFolder, purpose: Purpose) -> Range? {
  match purpose {
    :add => none
    :replace(range) => range
    :rebuild(number) => store.snapshot(folder).manifest.rebuild(number).range
  }
}

fn sift<E>(snapshot: Snapshot, number: Sequence, write: fn([u8]) fails E) -> Sifted {
  sifting.sift(reading.table_view(snapshot), snapshot.manifest.rebuild(number), write)
}

// Does the slow part of a rebuild's load, and stages any extract under `index`.
fn prepare_rebuild(folder: StoreFolder, number: Sequence, stage: Staging, index: Size) -> Sifted {
  extract = stage.create(index)
  sifted = sift(store.snapshot(folder), number, bytes => extract.add(bytes))
  extract.sync()

  // Freeing a large table is slow too. With a second name, that waits until the store is unlocked.
  for retired in sifted.replaced.union(sifted.rebuild.table_numbers()) {
    _ = stage.link(
      folder.subfolder(:sorted),
      Kind.sorted.file_name(retired),
      staging.retired(retired),
    )
  }

  sifted
}

fn make_plan(snapshot: Snapshot, checked: Load, sifted: Sifted?) -> Plan {
  claim if succeeds { result.change.follows(snapshot) }

  match sifted {
    some(found) => load_plan.plan_rebuild(snapshot, checked, found)
    none => load_plan.plan(snapshot, checked)
  }
}

fn check(take file: io.File, name: Str) -> Incoming {
  summary = tables.in_file(file, name).check() catch Damaged(e) { fail Refused { reason: "{e}" } }
  Incoming { name, summary }
}
