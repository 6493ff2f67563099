// Reads a snapshot's rows.
import ./keys { Range }
import ./rows { Row }
import ./store { Snapshot }
import ./tables

// Passes on the current row for each key in the range that has a value, in order.
pub fn scan<E>(snapshot: Snapshot, range: Range, visit: fn(Row) fails E) {
  memtable = snapshot.log.memtable(range) else return
  tables.in_memory(memtable.contents, "memtable").each_row(row => {
    if row.value is not none { visit(row) }
  })
}

pub fn get(snapshot: Snapshot, key: [u8]) -> List<u8>? {
  var found: List<u8>? = none
  scan(snapshot, keys.between(key, key), row => found = row.value)
  found
}
