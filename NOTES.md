# Notes

## Open questions about the spec
- Should damage that's known not to be a torn write still stop the store? If a record's header is
  sound, its rows aren't, and only unreadable bytes follow it, then that write had finished. For now
  it's dropped with a warning, by the one rule for damage with no sound record after it.
- What should a preview say when L0 has no room for the load, at more than 38 runs? The load has to
  compact first, which may change where its files go. For now the preview begins with `first
  compact`, and plans for the store as it is (rule 7). An idle store is only that deep if a load's
  compaction was cut short, or an older version wrote it.

## Rules that must always hold
1. I see all of a load or none of it, even if I read during it or the power fails.
2. A load overrides what was written before it, and gives way to what's written after it. A
   rebuild's load counts as made at its `begin`.
3. A loaded file is never placed beneath older data that it overlaps, and otherwise goes as deep as
   it can.
4. Replacing a range leaves nothing old inside it, and every key outside it exactly as it was.
5. A write or a load that was reported as done is never lost.
6. A file that's unsorted or damaged is refused, and is never served as data.
7. A preview changes nothing, and says what the load would do to the store as it is.
8. Once a load has taken effect, even if it was killed, writing to its files' old names can't harm
   the store.
9. On a working disk, a load that reports failure has changed no row and taken none of my files.
10. No load, build or `init` harms the files of any store.
11. After a rebuild's load, the store reads exactly as if that replacement had been made at `begin`,
    and every later write and load had followed it.
12. While a rebuild is open, scanning it always gives the same rows.
13. Unless it's abandoned, a rebuild is closed just when its load has taken effect, even if the
    power fails.
14. No other rebuild and no replacement shares a key with an open rebuild's range.
15. No command changes anything outside its store and the files that it's given. Its store is the
    one that it first opened, even if another takes that name.
16. The store reads the same after `trim` as before, even if it fails, is killed or loses power.
17. `trim` never rewrites a table that still has more than half of its rows.
18. Unreadable bytes are never discarded from the log without a warning.
19. However busy the store is, `scan` works within 1,024 open files, and `compact` finishes.

## Other rules
- "Overlaps" goes by rows. A file is stopped by an older row or deletion between its first and last
  keys. An older file that only spans those keys is split by reference, and the new one passes.
- A load forces a flush only if the memtable has a key in a file's range, or in the range to
  replace.
- A replacement's files have to be inside its range. To clear a range, load a file with no rows.
- A write that wasn't reported as done may or may not be kept, even if a reader has seen it.
- Damage to the log with no sound record after it is dropped, from the first damaged record to the
  end, however many finished writes that holds. A record is sound if it's whole and both of its
  checksums match. Damage with a sound record after it stops every command that reads the store.
- `verify` warns of the dropped bytes, and other reads don't. The next command that locks the store
  to change it warns and discards them, even if it's then refused. A log that's cut exactly between
  two records, or emptied, has no such bytes, so there's no warning.
- In rows of text, a CR that ends a line and a byte-order mark that starts the input are dropped.
- A batch of writes is held in memory, so a large `write` needs `--batch`.
- A command that's waiting for the store goes ahead of later ones, so readers can't keep a write
  out.
- There's no background process. The write that fills the log flushes it, and does any compaction
  that's due, before it exits. A load or a `begin` only compacts if it leaves level 0 more than 32
  runs deep. Each goes down the levels once, and leaves what has arrived behind it to a later flush.
- While L0 has no room, the log grows past `--memtable-bytes`. The write that takes it past each
  multiple of that size waits, and from then on so does each batch of that `write` which finds it
  full.
- A command that waits for room compacts if no other is doing so. If that fails, a write warns, and
  a `flush`, a load or a `begin` fails and changes no row.
- If the upkeep after a change fails, or a load can't print its report, or `begin` its number, the
  command warns and exits with 0, since its own change is saved.
- Clipped rows take up space until their file is trimmed, compacted or wholly dropped. A file that a
  reader still needed is removed by a later flush, load, compaction or `trim`.

### Swapped stores
- A command opens its store as it starts, before it reads any input.
- A store is its folders. Files that are copied over those inside them count as the same store's.
- If a store has lost its name, a missing file or a failed upkeep means exit code 4, since it may be
  being removed. A load that's been saved still only warns (rule 9).
- A load's files go by the names that it's given, even if those pass through the store's name.

### Rebuilds
- Loading or abandoning a rebuild takes no new sequence number.
- `scan --rebuild` ignores the part of `--from` and `--to` that's outside the rebuild's range.
- `--from ''` is the same as no `--from`, so `levels` calls it `the start`.
- A `--replace` whose range can hold no key overlaps no rebuild.
- A deletion in a later load's file counts as a key written since.
- A rebuild's load waits for a compaction or another rebuild's load that's under way, and `compact`
  waits for it. Writes, flushes and other loads go on while L0 has room, and leave their
  compactions to a later flush.
- The kept keys are counted once the load is saved. If that fails, it warns and leaves out that
  line.

### Trimming
- A deletion in L6 stays if it was made in an open rebuild's range since that began. It has yet to
  hide the rebuild's row (rule 11).
- An open rebuild goes over to the new table. If it needs rows that `levels` no longer lists, the
  old file stays until it's closed (rule 12), and `trim` warns.
- Each table is saved by itself, so a `trim` that fails keeps those that it has finished.
- Before it saves a table, it waits for a compaction or a rebuild's load that's under way.
- A `trim` that can't remove an old file exits with 4, though its tables are saved.
- Rows that are clipped or compacted while it copies aren't listed or counted, but take up space in
  the new table. If that's all of them, or another `trim` gets there first, it prints no line.
- If it can't print a table's line, it warns and goes on.

### Moving files
- A file is copied into the store, and then removed, if it's on another disk, has another name or is
  open for writing. For a symbolic link, only the link is removed.
- It's also copied if it's renamed, linked or left open during the load, or its name can't be
  removed. Other commands wait for that copy, which `--copy` avoids. If the copy fails, so does the
  load.
- A load fails, and changes nothing, if a file is written into while the load still relies on it.
  That goes by size and time, so a write that keeps both, as `cp -p` can, may damage the table.
- A file stays at its name if it's written into after it's been copied, or if a job opens it for
  writing during the load and still has it open.
- That a file is open shows only on Linux, on a local disk, and to its owner or root. Elsewhere,
  close it first or use `--copy`.
- The files are away from their names while a load commits, even one that then fails. It warns of
  any that it can't put back, as when the disk fails or their folder has gone.
- A new file that takes a loaded file's name stays there. It can be lost if it arrives just as the
  name is removed, and then only if it's on another disk, or the load is killed or its disk fails.

### A store's own folders
- A folder is a store if its manifests/ has a numbered manifest, even a damaged one.
- Its own folders take in everything below them. A symbolic link that's kept there isn't moved
  either, wherever it leads.
- A load refuses its own store's files, and symbolic links to them, even with `--copy`.
