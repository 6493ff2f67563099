# Notes

## Rules that must always hold
1. I see all of a load or none of it, even if I read during it or the power fails. Unless it's
   abandoned, a rebuild is closed at just the moment that its load takes effect.
2. A load overrides what was written before it, and gives way to what's written after it. A
   rebuild's load counts as made at its `begin`, so the store then reads exactly as if every later
   write and load had followed it.
3. A loaded file is never placed beneath older data that it overlaps, and otherwise goes as deep as
   it can.
4. Replacing a range leaves nothing old inside it, and every key outside it exactly as it was.
5. A write or a load that was reported as done is never lost. Damage to the log can cost writes, but
   its unreadable bytes are never discarded without a warning.
6. A file that's unsorted or damaged is refused, and is never served as data.
7. A preview changes nothing, and says what the load would do to the store as it is. The exception
   is a load that has to compact first, because L0 is more than 38 runs deep. Its preview begins
   with `first compact`, and the steps after that line may change.
8. Once a load has taken effect, even if it was killed, writing to its files' old names can't harm
   the store.
9. On a working disk, a load that reports failure has changed no row and taken none of my files.
10. No command changes anything outside its store and the files that it's given, and no load, build
    or `init` harms the files of any store. A command's store is the one that it first opened, even
    if another takes that name.
11. While a rebuild is open, scanning it always gives the same rows, and no other rebuild or
    replacement shares a key with its range.
12. The store reads the same after `trim` as before, even if it fails, is killed or loses power.
13. `trim` never rewrites a table that still has more than half of its rows.
14. However busy the store is, `scan` works within 1,024 open files, and `compact` finishes.

## Other rules

### Loads
- "Overlaps" goes by rows. A file is stopped by an older row or deletion between its first and last
  keys. An older file that only spans those keys is split by reference, and the new one passes.
- A load forces a flush only if the memtable has a key in a file's range, or in the range to
  replace.
- A replacement's files have to be inside its range. To clear a range, load a file with no rows.

### Writes and the log
- In rows of text, a CR that ends a line and a byte-order mark that starts the input are dropped.
- A write that wasn't reported as done may or may not be kept, even if a reader has seen it.
- A record of the log is sound if it's whole and both of its checksums match. Damage with no sound
  record after it is dropped, even where a sound header shows that the write had finished.
- `verify` is the only read that warns of the dropped bytes. A command that would change the store
  warns and discards them even if it's then refused.

### Waiting and upkeep
- A command that's waiting for the store goes ahead of later ones, so readers can't keep a write
  out.
- There's no background process. The write that fills the log flushes it, and does any compaction
  that's due, before it exits. A load or a `begin` only compacts if it leaves L0 more than 32 runs
  deep. Each goes down the levels once, and leaves what has arrived behind it to a later flush.
- While L0 has no room, the log grows past `--memtable-bytes`. The write that takes it past each
  multiple of that size waits, and from then on so does each batch of that `write` which finds it
  full.
- A command that waits for room compacts if no other is doing so. If that fails, a write warns, and
  a `flush`, a load or a `begin` fails and changes no row.
- `compact`, a rebuild's load and the saving of a trimmed table run one at a time, and each waits
  for a compaction that's under way. Writes, flushes and other loads go on while L0 has room, and
  leave their compactions to a later flush.
- If a command's change is saved, but its upkeep fails or it can't print its report, it warns and
  exits with 0. The same goes for a rebuild's load that can't count the keys that it kept, which
  leaves out that line.
- Clipped rows take up space until their file is trimmed, compacted or wholly dropped. A file that a
  reader still needed is removed by a later flush, load, compaction or `trim`.

### Swapped stores
- A command opens its store as it starts, before it reads any input.
- A store is its folders. Files that are copied over those inside them count as the same store's.
- If a store has lost its name, a missing file or a failed upkeep means exit code 4, since it may be
  being removed. A load that's been saved only warns (rule 9).

### Rebuilds
- Loading or abandoning a rebuild takes no new sequence number.
- `scan --rebuild` ignores the part of `--from` and `--to` that's outside the rebuild's range.
- `--from ''` is the same as no `--from`, so `levels` calls it `the start`.
- A `--replace` whose range can hold no key overlaps no rebuild.
- A deletion in a later load's file counts as a key written since.

### Trimming
- An open rebuild needs a deletion in L6 if that was made in its range since it began. The deletion
  has yet to hide the rebuild's row (rule 2).
- An open rebuild goes over to the new table, unless it needs rows that `levels` no longer lists.
  Then the old file stays until the rebuild is closed (rule 11).
- Each table is saved by itself, so a `trim` that fails keeps those that it has finished.
- A `trim` that can't remove an old file exits with 4, though its tables are saved.
- Rows that are clipped or compacted while it copies aren't listed or counted, but take up space in
  the new table. If that's all of them, or another `trim` gets there first, it prints no line.

### Moving files
- A file is copied into the store, and then removed, if it's on another disk, has another name or is
  open for writing. For a symbolic link, only the link is removed.
- It's also copied if it's renamed, linked or left open during the load, or its name can't be
  removed. Other commands wait for that copy, which `--copy` avoids. If the copy fails, so does the
  load.
- A load fails, and changes nothing, if a file is written into while the load still relies on it.
- A file stays at its name if it's written into after it's been copied, or if a job opens it for
  writing during the load and still has it open.
- The files are away from their names while a load commits, even one that then fails. It warns of
  any that it can't put back, as when the disk fails or their folder has gone.
- A new file that takes a loaded file's name stays there. It can be lost if it arrives just as the
  name is removed, and then only if it's on another disk, or the load is killed or its disk fails.

### A store's own folders
- A folder is a store if its manifests/ has a numbered manifest, even a damaged one.
- Its own folders take in everything below them. A symbolic link that's kept there isn't moved
  either, wherever it leads.
- A load refuses its own store's files, and symbolic links to them, even with `--copy`.
