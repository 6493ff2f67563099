# Notes

## Open questions about the spec
- **Does a load take the files, or copy them?** The spec says "adopts … without rewriting them". A
  load moves them into the store, so that tomorrow's job can't overwrite live data by reusing a
  name. `--copy` leaves them where they are.
- **Is a write that's made while a load is running earlier or later?** It goes by which commits
  first. A load commits after it has checked its files, so a write that's made during that check is
  earlier, and the load overrides it.
- **If a load is killed as it commits, which is worse to lose: the input or the table?** A file
  keeps its old name until the load is saved, so a load that's killed can be run again. But that
  name may be left as a link to the live table, and a job that then writes into it damages the
  store. Moving files in first would prevent that, but after a kill they'd have to be built again.
- **Is moving a file worth its remaining risks?** They're under "Moving files" below. Making
  `--copy` the default would end them all, and the one above, at the cost of writing each file once
  more.
- **Should the store notice that its log has lost its end?** Today it can't, so a log that's cut
  short by a bad disk or a bad restore loses finished writes, and `verify` says "ok". Saving the
  log's length elsewhere would catch that, at the cost of a second sync for each write.
- **Should a load refuse another store's table?** It only knows its own store's files. So `load new
  old/tables/000001.sst` moves that table away, and `old` is left damaged. Likewise `build`
  overwrites any file that it's told to. Refusing would have to go by the path's look, or by a mark
  in the file.

## Rules that must always hold
1. I see all of a load or none of it, even if I read during it or the power fails.
2. A load overrides what was written before it, and gives way to what's written after it.
3. A loaded file is never placed beneath older data that it overlaps, and otherwise goes as deep as
   it can.
4. Replacing a range leaves nothing old inside it, and every key outside it exactly as it was.
5. A write or a load that was reported as done is never lost.
6. A file that's unsorted or damaged is refused, and is never served as data.
7. A preview changes nothing, and says what the load would do to the store as it is.

## Other rules
- "Overlaps" goes by rows. A file is stopped by an older row or deletion between its first and last
  keys. An older file that only spans those keys is split by reference, and the new one passes.
- A load forces a flush only if the memtable has a key in a file's range, or in the range to replace.
- A replacement's files have to be inside its range. To clear a range, load a file with no rows.
- A write that wasn't reported as done may or may not be kept, even if a reader has seen it.
- Damage to the log's last record can't be told from a torn write, so that record is dropped. So are
  all the records in an end that's cut off or wiped. Other damage stops every command on the store.
- In rows of text, a CR that ends a line and a byte-order mark that starts the input are dropped.
- A batch of writes is held in memory, so a large `write` needs `--batch`.
- A command that's waiting for the store goes ahead of later ones, so readers can't keep a write
  out.
- There's no background process. The write that fills the log flushes it, and does any compaction
  that's due, before it exits. A load only compacts if it leaves level 0 more than 32 runs deep.
- If that upkeep fails, or a load can't print its report, the command warns and exits with 0, since
  its own change is saved.
- Clipped rows take up space until their file is compacted or wholly dropped. A file that a reader
  still needed is removed by a later flush, load or compaction.

### Moving files
- A file is copied into the store, and then removed, if it's on another disk, has another name or is
  open for writing. For a symbolic link, only the link is removed.
- It's also copied if it's renamed, linked or left open during the load, or its name can't be
  removed. Other commands wait for that copy, which `--copy` avoids. If the copy fails, the load
  stands, and warns that the file mustn't be written to.
- A load fails, and changes nothing, if a file is written into while the load still relies on it.
  That goes by size and time, so a write that keeps both, as `cp -p` can, may damage the table.
- That a file is open shows only on Linux, on a local disk, and to its owner or root. Elsewhere,
  close it first or use `--copy`.
- A new file that takes a loaded file's name stays there. It can be lost if it arrives just as the
  name is removed, and then only if it's on another disk, or the load is killed or its disk fails.
- A load that's killed, or whose disk fails as it commits, may have taken effect, which `levels`
  shows. A file that's still at its old name may then be the store's table too. Remove it or load it
  again, but don't write into it. If one was written into during that very load, its table may be
  left damaged, or the load's other files may have to be built again.
