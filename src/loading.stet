// Loads sorted files. They're taken in and checked while other commands go on, and the store is
// only locked to place them and save the manifest.
import io
import ./failures { Damaged, Refused }
import ./folder { Kind, StoreFolder }
import ./handover { Handover }
import ./keys { Range }
import ./level_0
import ./load_plan { Incoming, Load, Plan }
import ./reading
import ./rebuilds { Rebuild }
import ./rows { Sequence }
import ./scheduling
import ./sifting { Sifted }
import ./staging { Staging }
import ./store { Committed, Snapshot, Turn }
import ./tables
import ./upkeep

pub type Purpose = add | replace(Range) | rebuild(Sequence)

pub data Request {
  sources: List<Path>,
  purpose: Purpose,
  keeps_sources: Bool,  // copy the files, and don't move them
}

// What a load has done, or would do.
pub data Effect {
  purpose: Purpose,
  load: Load,
  plan: Plan,
  kept_keys: Int?,  // for a rebuild, those written since it began
  // for a preview, the depth of a level 0 that has no room for the load
  crowded_runs: Size? = none,
}

pub fn Effect.sequence(self) -> Sequence {
  if @purpose is :rebuild(number) { number } else { @plan.change.last_sequence }
}

// Checks the files where they are, and plans the load as `load` would.
pub fn preview(folder: StoreFolder, request: Request) -> Effect {
  // A preview only reads files. Like any reader, it takes shared locks and syncs what it sees.
  claim never uses files except [files.read, io.Folder.lock, io.File.lock, io.Folder.sync]

  replaced = range_to_replace(folder, request.purpose)
  for source in request.sources { _ = handover.inspect(folder, source, request.keeps_sources) }
  checked = Load(request.sources.map(source => check(io.open(source), source.display())), replaced)
  snapshot = store.snapshot(folder)
  (plan, kept_keys): (Plan, Int?) = match request.purpose {
    :add | :replace(_) => (load_plan.plan(snapshot, checked), none)
    :rebuild(number) => {
      sifted = sift(snapshot, number, _ => {})
      (
        load_plan.plan_rebuild(snapshot, checked, sifted),
        sifting.count_kept(snapshot, sifted.rebuild),
      )
    }
  }

  layout = snapshot.manifest.layout
  crowded_runs: Size? = if level_0.has_room_for_one_load(layout) {
    none
  } else {
    layout.level_0_runs()
  }

  Effect { purpose: request.purpose, load: checked, plan, kept_keys, crowded_runs }
}

pub fn load(folder: StoreFolder, request: Request) -> Effect {
  // The files keep their names while they're checked and the load waits for the store.
  claim never uses handover.StagedFile.set_aside except [save]
  claim never uses handover.StagedFile.remove_original except [adopt]

  // A load that has been saved never reports a failure.
  claim if fails { save never returned _ }

  done = staging.with_staging(folder, stage => adopt(folder, request, stage))
  upkeep.after_load(folder, done.plan.change.layout)
  done
}

fn adopt(folder: StoreFolder, request: Request, stage: Staging) -> Effect {
  // The load is saved once. Any other change is a compaction that makes room for it.
  claim save.calls.size <= 1
  claim never uses store.Turn.commit except [
    save,
    scheduling.take_over_compactions,
    scheduling.turn_to_load,
  ]

  // What's saved is what was planned, for the files as they were checked and the store as it's
  // locked. This has to name the planners themselves, since theirs are the claims about what a load
  // does. Through a helper, it would allow whatever the helper did to their answer.
  claim before save(turn, saved, _, _) {
    last load_plan.Load.new returned checked
      and if request.purpose is :rebuild(_) {
        last load_plan.plan_rebuild(state, given, _) returned planned
          and identical(state, turn.state)
          and identical(given, checked)
          and identical(planned, saved)
      } else {
        last load_plan.plan(state, given) returned planned
          and identical(state, turn.state)
          and identical(given, checked)
          and identical(planned, saved)
      }
  }

  // A name is only removed for good once the load has been saved.
  claim before handover.StagedFile.remove_original(_, _) { save returned _ }

  // It succeeds just if it's saved, and then reports the plan that it saved.
  claim if fails { save never returned _ }
  claim if succeeds {
    any save(_, saved, _, _) returned _ { identical(saved, result.plan) }
  }

  replaced = range_to_replace(folder, request.purpose)

  // By now any links that an interrupted load made to these files have been swept away.
  sources = request.sources.map(path => handover.inspect(folder, path, request.keeps_sources))
  var files = Handover(stage, request.keeps_sources)
  checked =
    Load(sources.map(source => check(files.take_in(source), source.path.display())), replaced)

  (plan, kept_keys): (Plan, Int?) = match request.purpose {
    :add | :replace(_) => {
      turn = scheduling.turn_to_load(folder)
      files.ensure_unchanged()
      planned = load_plan.plan(turn.state, checked)
      save(turn, planned, edit files, stage).unlock()
      (planned, none)
    }
    :rebuild(number) => {
      // A compaction would undo the sifting.
      _no_compaction = scheduling.take_over_compactions(folder)
      sifted = prepare_rebuild(folder, number, stage, sources.size)
      turn = store.take_turn(folder)
      files.ensure_unchanged()
      planned = load_plan.plan_rebuild(turn.state, checked, sifted)
      kept = unlock_and_count(save(turn, planned, edit files, stage), sifted.rebuild)
      (planned, kept)
    }
  }

  files.remove_originals()
  Effect { purpose: request.purpose, load: checked, plan, kept_keys }
}

fn save(take turn: Turn, plan: Plan, edit files: Handover, stage: Staging) -> Committed {
  proved require plan.change.follows(turn.state)

  // The files are moved away from their names before the load takes effect.
  claim before handover.StagedFile.set_aside(_, _) { store.Turn.commit never called }

  // All of a load goes into one change, which is the plan's. It succeeds just if that's committed.
  claim store.Turn.commit.calls.size <= 1
  claim before store.Turn.commit(committing, change) {
    identical(committing.state, turn.state) and identical(change, plan.change)
  }

  claim if fails { store.Turn.commit never returned _ }
  claim if succeeds { store.Turn.commit returned _ }

  new_tables = plan.placements.size + Int(plan.extract is not none)
  {
    files.take_away()
    stage.install(turn, new_tables, plan.change.next_table_number - new_tables)
    turn.commit(plan.change)
  } catch e {
    if e.may_be_partly_done {
      failures.warn("the load may have taken effect, so its files aren't put back")
    } else {
      files.give_back()
    }

    fail e
  }
}

// Keys may be written right up to the commit, and be too many to count while writers wait. So
// they're counted afterward, when it's too late to fail.
fn unlock_and_count(take committed: Committed, rebuild: Rebuild) -> Int? {
  sifting.count_kept(committed.into_snapshot(), rebuild) catch e {
    failures.warn("the load is done, but the keys that it kept weren't counted: {e}")
    return none
  }
}

fn range_to_replace(folder: StoreFolder, purpose: Purpose) -> Range? {
  match purpose {
    :add => none
    :replace(range) => range
    :rebuild(number) => store.snapshot(folder).manifest.rebuild(number).range
  }
}

fn sift<E>(snapshot: Snapshot, number: Sequence, write: fn([u8]) fails E) -> Sifted {
  sifting.sift(reading.table_view(snapshot), snapshot.manifest.rebuild(number), write)
}

// Does the slow part of a rebuild's load, and stages any extract under `index`.
fn prepare_rebuild(folder: StoreFolder, number: Sequence, stage: Staging, index: Size) -> Sifted {
  extract = stage.create(index)
  sifted = sift(store.snapshot(folder), number, bytes => extract.add(bytes))
  extract.sync()

  // Freeing a large table is slow too. With a second name, that waits until the store is unlocked.
  for retired in sifted.replaced.union(sifted.rebuild.table_numbers()) {
    _ = stage.link(
      folder.subfolder(:sorted),
      Kind.sorted.file_name(retired),
      staging.retired(retired),
    )
  }

  sifted
}

fn check(take file: io.File, name: Str) -> Incoming {
  summary = tables.in_file(file, name).check() catch Damaged(e) { fail Refused { reason: "{e}" } }
  Incoming { name, summary }
}
