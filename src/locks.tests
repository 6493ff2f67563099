import system
import server/scenarios { main_host }
import ./commands { with_store }

// An older version of the program may be using the store too, and test/busy.py goes by one of
// these.
table path_of(lock: StoreLock) -> Str {
  :compaction_queue => "db/staging/"
  :compaction       => "db/tables/"
  :load_barrier     => "db/logs/"
  :state_queue      => "db/manifests/"
  :state            => "db/"
}

test "each lock borrows the folder that it always has, and no other" with scenarios {
  held = each(StoreLock.all)
  with_store(() => main_host().run_function(() => {
    _lock = io.lock(system.any_path(path_of(held)))
    db = folder.open("db")
    expect StoreLock.all.filter(lock => lock.is_taken(db)) == [held]
  }))
}
