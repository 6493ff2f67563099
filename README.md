# strata

A leveled key-value store that takes in presorted files without rewriting them. A load checks its
files, gets one sequence number, and puts each file as deep as its overlaps allow. It can add to a
key range or replace it. Other processes may read and write the store all the while.

## Using it

Build it with `stet build -o tmp/strata`, and put that on your PATH.

```sh
strata init db
printf 'apple\t1\nfig\t2\ngrape\t3\nplum\t4\n' | strata write db
strata compact db
strata put db kiwi 5

printf 'fig\t20\nlime\t30\n' | strata build night.sst
strata load db night.sst --replace --from f --to m --preview
strata load db night.sst --replace --from f --to m
strata scan db
```

The preview prints this, and the scan then has apple, fig, lime and plum.

```text
flush the memtable -> L0 as 000003.sst, "kiwi" to "kiwi", 1 row
  it has an earlier write to "kiwi", in the range to replace
drop 000003.sst from L0, "kiwi" to "kiwi", 1 row
clip 000002.sst in L6, dropping 2 rows
  it keeps "apple" to "apple" and "plum" to "plum"
place night.sst -> L6 as 000004.sst, "fig" to "lime", 2 rows
  nothing older overlaps it, so it goes to the bottom
would load as sequence 3
```

| Command | What it does |
|-|-|
| `init STORE` | Makes a store. `--memtable-bytes` and `--table-bytes` set its sizes. |
| `put STORE KEY VALUE`, `delete STORE KEY` | Writes one row through the log. |
| `write STORE [FILE]` | Writes rows of text through the log, all at once or `--batch N` at a time. |
| `get STORE KEY`, `scan STORE` | Reads. A scan takes `--from`, `--to` and `--rebuild N`. |
| `build OUTPUT [FILE]`, `dump FILE` | Makes a sorted file from sorted rows of text, or prints one. |
| `load STORE FILE...` | Loads sorted files that don't overlap each other. |
| `begin STORE`, `abandon STORE N` | Opens a rebuild of a range, or closes one without loading it. |
| `levels STORE`, `verify STORE` | Lists the open rebuilds and each level, or checks every file and their order. |
| `flush STORE`, `compact STORE` | Empties the log, or rewrites everything into the bottom level. |
| `trim STORE` | Rewrites each table that has lost half or more of its rows, to give back their space. |

- **A load moves its files into the store.** `--copy` leaves them where they are. Your own job can
  write them directly, as [FORMAT.md](FORMAT.md) describes. A load that fails leaves them at their
  names, unless the disk fails too.
- A store's own folders are manifests, logs, tables and staging. `init` and `build` won't write into
  those of any store, and a load only takes a file from another store's with `--copy`.
- **You can swap a store while it's in use,** by `mv` or `ln -sfn`. A command that's running keeps
  to the store that it opened, and exits with 4 if that's removed.
- **Damage to the log is dropped if there's no sound record after it,** since it can look just like
  a torn write. That loses every write from the first damaged record on, even finished ones, and may
  be the whole log. `verify` warns on standard error, and so does the next command that locks the
  store to change it, which discards those bytes for good. Each names the log and counts the bytes,
  and neither fails for it. Damage that has a sound record after it stops every command, with exit
  code 3. A log that's cut exactly between two records, or emptied, looks whole and gets no warning.
- `--replace` drops every older row from `--from` up to, but not including, `--to`. An end that's
  left out is open, so `--replace` alone replaces the whole store.
- A row of text is a key, a tab and a value, with `\D` for the value to delete the key. Keys and
  values are any bytes, and may use the escapes `\\`, `\t`, `\n`, `\r` and `\xHH`, in arguments too.
  Keys sort by byte.
- The exit code is 1 if `get` finds nothing, 2 for bad input, 3 for a damaged store and 4 for a
  file that can't be read or written.

On one machine, with the file in the page cache, loading 20 million rows (2 GB) took 0.5 s and 14 MB
of memory. Writing 3 million rows in random order through the log took 7 s.

### A busy store

Commands take turns, and one that's waiting for its turn says nothing.

- **L0 never gets more than 40 runs deep,** however many commands write or load. A *run* is tables
  that don't overlap, and a flush makes a run of one table. So `scan` and `verify` work within 1,024
  open files. A store that an older version left deeper is mended by its next flush, load or
  `compact`.
- **Writers wait only when they've got that far ahead.** Once L0 has more than 32 runs, `flush`
  waits for a compaction, and so does a write that fills the log, after its batch is saved. A `put`
  or any other write that hasn't filled the log goes on, and so do reads.
- **Loads can't keep a compaction from finishing.** If a load cuts one of its tables, or takes a
  place that it needs, it starts again once. So it takes about twice as long at most.
- **A load waits** during that second try, and for a compaction if L0 has more than 36 runs, as
  `begin` then does too. A rebuild's load waits for any compaction that's under way.
- `compact` goes next, once the job of compaction that's under way is done. What arrives after it
  has started may stay above L6.

### The nightly job

`--replace` wipes whatever was written in its range while the job ran. A rebuild doesn't, since its
load counts as made at the moment that it began.

```sh
set -e -o pipefail
n=$(strata begin db --from f --to m)
strata scan db --rebuild "$n" | awk -F '\t' '{ print $1 "\t" $2 * 10 }' | strata build night.sst &&
  strata load db night.sst --rebuild "$n" ||
  { strata abandon db "$n"; exit 1; }
strata trim db
```

- `scan --rebuild` always prints the range as it was at `begin`. `--from` and `--to` narrow it.
- After the load, a key that's been put, deleted or loaded since `begin` is as that left it. Every
  other key in the range is as the files have it, or is gone. `--copy` and `--preview` work as
  usual.
- The files go to L6, and the report counts the keys that are kept. It may also *lift* a table
  that's in the way by one level, or *copy* later rows that a compaction has mixed with the old
  ones.
- **A rebuild stays open until it's loaded or abandoned,** even if its job dies. Until then it holds
  on to the range's old rows, and any `begin` or `--replace` that overlaps it is refused. `levels`
  lists the open ones.

Loading a rebuild of 20 million rows, half of them written since and compacted, took 4.5 s and 14 MB.
The slowest of the 2,300 puts that were made meanwhile took 0.2 s.

A table that a load has clipped keeps all of its space. So the last step, `trim`, rewrites each one
for which `levels` lists half of its rows or fewer. It prints a line for each, such as
`trim 000001.sst, keeping 1,600,000 of 10,000,000 rows`, or else `nothing to trim`.

- The listed rows go into one new table, and keep their places, levels and sequence numbers.
  Deletions in L6 are left out, apart from those that an open rebuild still needs.
- It takes no sequence number and doesn't flush. Writes, reads and loads go on while it copies, and
  if it's killed, the store reads the same and you can just run it again.
- **The old file is gone when it exits, unless it warns otherwise.** It waits up to 5 seconds for
  any reads that began before the change, and leaves a file that one of them, or an open rebuild,
  still needs. The next `trim` or load removes it once it's free.

Trimming a table of 20 million rows (2 GB) to half of that took 2.3 s and 22 MB. The slowest of the
700 puts that were made meanwhile took 0.2 s.

### If a load is killed

The store has all of the load or none, and needs no repair. It's safe to write new files at the old
names. The same goes for a power cut, or a disk that fails during the load.

1. Look for the load's rows with `scan`, or for its files with `levels`. A rebuild's are there just
   if `levels` no longer lists it, unless it was abandoned.
2. If they're there, it's done. Any of its files that's still at its old name can be removed.
3. If not, run it again. A load that was checking its files or waiting for the store has left them
   in place. One that was committing may have lost some, so build those again first. Don't fetch
   them from the store's folders. Load any file that can't be built again with `--copy`.

## What's proved, and what's tested

The proofs cover how a change is worked out. They're about the *manifest*, which is the store's list
of what's in each level. It lists *pieces*: each is a table's rows from one key to another. A key's
*versions* are its rows in those pieces, in the order that a read tries them.

These limits apply to all of the proofs:
- They can't see into files. They take it as given that two rows which a table calls neighbors have
  none between them. That a flush, a compaction or a trim writes the right rows is only tested.
- That a change is worked out from all of your files, with your range or rebuild, is only tested. So
  is carrying it out, by putting its files in place and saving the manifest.
- They say what a command does if it succeeds, and not that it will succeed or finish.

Proved of a load that adds or replaces, for every store and set of files:
- Its rows come before every older version of their keys, so none is placed beneath older data.
- Each file goes to the bottom, or directly above the highest piece that overlaps it. That it first
  splits any piece which it could pass is only tested.
- A replacement leaves no older version inside its range, and every key outside it with exactly the
  versions that it had. A load that only adds takes none away.
- It either flushes the whole memtable, or the memtable has no row in a range that it loads or
  replaces.
- Each file is placed whole, and all get one sequence number, which is later than the manifest's
  last and than any in the log.
- It closes no rebuild, and replaces no key in an open one's range.

Proved of a rebuild:
- `begin` takes a new number, and a range that shares no key with an open rebuild's. The rebuild
  starts with the same versions in that range as the store has once `begin` is done. That `begin`
  itself loses no row, as it flushes the memtable, is only tested.
- Inside the range, its load removes just the versions in the tables that it chooses to replace. The
  rest stay in order, and the files' rows go beneath them. Choosing those tables and copying their
  later rows out are only tested, so it isn't proved that a write made since `begin` is kept.
- Its load leaves every key outside the range with exactly the versions that it had.
- Each file goes to the bottom level whole, under the rebuild's number. The same change closes the
  rebuild, which has to be open.
- An open rebuild's tables count as in use, and deletions made in its range since it began count as
  needed. That the removal of old files and compactions go by those rules is only tested.

Proved of every load:
- Its files don't overlap.
- It asks to save the whole load as one change. That's exactly the change that the proofs above
  describe, worked out while it has the store locked. A compaction may come before it or after it.
- Once that's saved, an error in a later step doesn't fail the load. Its report and its exit code
  are only tested.
- The step that moves your files from their names only runs after the load is planned, and before
  it's saved. That it moves every one is only tested.

Proved of trimming a table:
- It's only rewritten if the store lists half of its rows or fewer when the copy starts. That every
  such table is found is only tested.
- The new table takes the old one's place among each key's versions, under the same load's number,
  and no other version changes. This assumes that the new table has no key which the old one lacks.
- It isn't proved that the store reads the same afterward, since a copy that lost rows would meet
  these proofs. That's only tested, and so is moving an open rebuild over to the new table.
- The rule for leaving rows out picks just the deletions in L6, and spares those made in an open
  rebuild's range since it began. Finding the pieces in L6, and applying the rule, are only tested.
- It asks to save at most one change, which is exactly the one described here. It takes no sequence
  number, doesn't flush, and opens or closes no rebuild.

Proved of the parts:
- No two pieces overlap in any of levels 1 to 6, or in one run of level 0.
- The search for a range's pieces finds all those that reach into it, in order, and no others.
- A compaction's commit puts its outputs in place of its inputs, and keeps every other piece, in
  order. It's refused just when an input is gone or the outputs don't fit.
- A write gets a later number than the manifest's last and any in the log. No load, flush, trim or
  compaction asks to turn that counter back, or the one that numbers tables.

Checked as the program runs, on every call:
- A compaction takes every piece that's in its way. Given that, it's proved that its outputs stay
  beneath what was above its inputs, and above the older pieces that those overlap.
- The pieces that cross the ends of a range are split before it's cleared.
- A rebuild's copy of later rows is inside its range.
- A block that's read matches its checksum.

The compiler checks that a preview does nothing to files but read, lock and sync them.

The rest is only tested:
- That valid commands succeed, and that the rows which are read, flushed and merged are the right
  ones, against a plain map. That has empty keys, prefixes, zero and 0xff bytes, open ends and
  tables of many blocks. Finding a table's neighboring rows is also tested against a plain list.
- Every line of a preview, each file's exact depth, and that a flush is only forced when it has to
  be, against a model that works them out from the rows on disk. A rebuild's has examples instead.
- That a rebuild's scan never changes, that its load keeps and counts just the later writes, and
  that its space is freed, against a history that's replayed with each load at its `begin`.
- That writers go on while a rebuild's load reads its range.
- What `trim` prints and leaves on disk, against a model. That it changes no read, of the store or
  of a rebuild, whatever fails or overtakes it, and that other commands go on while it copies.
- That a change reaches the disk, is all or nothing and lasts, under simulated kills, power cuts and
  failing disks.
- That commands can run at once, both in simulation and as real processes, and that a compaction
  which loads or flushes overtake changes no read.
- That each command gets its turn at the store's lock, that a compaction finishes while loads and
  writes keep coming, and that L0 stays within its bound.
- That a file which is written into, replaced, renamed, linked or held open at any moment of its
  load does the store no harm. NOTES.md says where that ends.
- That a load which fails gives its files back, and that writing to their names after a kill does
  the store no harm, both in simulation and on real files.
- That loads, builds and `init` keep out of a store's own folders, however the path reaches them.
- That each command keeps to its store, at whatever moment another takes its name.
- That no command changes anything outside its store and the files that it's given, on real files.
- That a command's reading and writing grow in step with the data, with a long log, a table that's
  split many times, or many small files.
- That unsorted and damaged files are refused.
- That damage to the log is dropped or refused by the rule above, and never discarded without a
  warning.
