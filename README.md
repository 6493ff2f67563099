# strata

strata is a key-value store for a team that rebuilds part of a large table every night, and can't
afford to write the new rows one by one. The team's job makes sorted files, and strata checks them
and takes them in without rewriting them. The new rows appear all at once, and other processes may
read and write the store all the while.

Build it with `stet build -o tmp/strata`, and put that file on your PATH. The examples below are for
bash. Run them in order, in an empty folder.

## The nightly job

Start with a store named db that has four rows. A row of text is a key, a tab and a value.

```sh
strata init db
printf 'apple\t1\nfig\t2\ngrape\t3\nplum\t4\n' | strata write db
```

The job below rebuilds the keys from "f" up to "m", by multiplying their values by 10. Its `put`
stands for someone else, who writes to that range while the job is running. The `scan` at the end
prints the rows that are shown beneath it.

```sh
n=$(strata begin db --from f --to m)
strata put db grape 7
strata scan db --rebuild "$n" | awk -F '\t' '{ print $1 "\t" $2 * 10 }' | strata build night.sst
strata load db night.sst --rebuild "$n" > load.log
strata trim db > trim.log
strata scan db
```

```text
apple	1
fig	20
grape	7
plum	4
```

1. `begin` opens a *rebuild* of the range, and prints its number.
2. `scan --rebuild` prints the range as it was at `begin`, whatever has been written since.
3. `build` makes a sorted file from sorted rows. Your own program can write such files directly, as
   [FORMAT.md](FORMAT.md) describes.
4. `load --rebuild` replaces the range with the files' rows, and closes the rebuild. A key that has
   been put, deleted or loaded since `begin` stays as that left it, which is why grape is 7. Every
   other key in the range is as the files have it, or is gone.
5. `trim` gives back disk space that the replaced rows took up.

While a rebuild is open, the store keeps the range's old rows, and refuses any `begin` or
`--replace` that overlaps it. So a real job should abandon its rebuild if a step fails:

```sh
set -e -o pipefail
n=$(strata begin db --from f --to m)
strata scan db --rebuild "$n" | awk -F '\t' '{ print $1 "\t" $2 * 10 }' | strata build night.sst &&
  strata load db night.sst --rebuild "$n" ||
  { strata abandon db "$n"; exit 1; }
strata trim db
```

## Commands

| Command | What it does |
|-|-|
| `init STORE` | Makes a store. `--memtable-bytes` and `--table-bytes` set its sizes. |
| `put STORE KEY VALUE`, `delete STORE KEY` | Writes one row. |
| `write STORE [FILE]` | Writes rows of text, all at once or `--batch N` at a time. |
| `get STORE KEY`, `scan STORE` | Prints one value, or the rows in order. A scan takes `--from`, `--to` and `--rebuild N`. |
| `build OUTPUT [FILE]`, `dump FILE` | Makes a sorted file from sorted rows of text, or prints one. |
| `load STORE FILE...` | Loads sorted files that don't overlap each other. |
| `begin STORE`, `abandon STORE N` | Opens a rebuild of a range, or closes one without loading it. |
| `levels STORE`, `verify STORE` | Lists the open rebuilds and the store's files, or checks every file and their order. |
| `flush STORE`, `compact STORE` | Moves the recent writes into a sorted file, or rewrites the whole store without its dead rows. |
| `trim STORE` | Rewrites each of the store's files that has lost half or more of its rows. |

- A range goes from `--from` up to, but not including, `--to`. An end that's left out is open.
- Keys and values are any bytes, and keys sort by byte. Both may use the escapes `\\`, `\t`, `\n`,
  `\r` and `\xHH`, in arguments too. In a row of text, the value `\D` deletes the key.
- The exit code is 1 if `get` finds nothing, 2 for bad input, 3 for a damaged store and 4 for a
  file that can't be read or written.

## Loading files

A load without `--rebuild` adds its rows to the store, and overrides any earlier rows with the same
keys. With `--replace`, it also drops every older row in a range, even one that was written while
its files were being built. `--replace` with no range replaces the whole store.

**A load moves its files into the store.** `--copy` leaves them where they are. A load that fails
leaves them at their names too, unless the disk fails as well.

Every load reports its steps, and with `--preview` it reports them without changing anything. The
reports use these words:

- A *table* is one of the store's sorted files.
- Ordinary writes go to a file called the *log*, and the rows in it are the *memtable*. When the log
  is full, a *flush* makes them into a table.
- Tables lie in seven *levels*, from *L0* at the top to *L6* at the bottom. A read tries the
  memtable and then each level, so newer rows have to lie above older ones. A load places each file
  as deep as that allows, and a *compaction* merges tables into a deeper level.
- To *clip* a table is to stop using some of its rows, without rewriting its file. To *split* one is
  to treat it as two pieces, so that a new file can pass between them.
- Each write, load and `begin` gets a *sequence* number, which says what order they came in.

For example, this previews a replacement of the same range as before:

```sh
strata compact db
strata put db kiwi 5
printf 'fig\t20\nlime\t30\n' | strata build night.sst
strata load db night.sst --replace --from f --to m --preview
```

```text
flush the memtable -> L0 as 000007.sst, "kiwi" to "kiwi", 1 row
  it has an earlier write to "kiwi", in the range to replace
drop 000007.sst from L0, "kiwi" to "kiwi", 1 row
clip 000006.sst in L6, dropping 2 rows
  it keeps "apple" to "apple" and "plum" to "plum"
place night.sst -> L6 as 000008.sst, "fig" to "lime", 2 rows
  nothing older overlaps it, so it goes to the bottom
would load as sequence 6
```

A rebuild's files always go to L6, and its report counts the keys that it keeps. It may also *lift*
a table that's in the way by one level, or *copy* later rows that a compaction has mixed with the
old ones.

### Giving back space

A clipped table keeps all of its space. So `trim` rewrites each one for which `levels` lists half of
its rows or fewer, in order of number. It prints a line for each, such as
`trim 000001.sst, keeping 1,600,000 of 10,000,000 rows`, or else `nothing to trim`.

The listed rows go into one new table, and keep their places, levels and sequence numbers. Deletions
in L6 are left out, apart from those that an open rebuild still needs. The old file is gone when
`trim` exits, unless it warns otherwise.

`trim` takes no sequence number and doesn't flush. Writes, reads and loads go on while it copies. If
it's killed, the store reads the same, and you can just run it again.

### Speed

These were measured on one machine, with the files in the page cache.

| Job | Time | Memory | Slowest `put` meanwhile |
|-|-|-|-|
| Load 20 million rows (2 GB) | 0.5 s | 14 MB | |
| Load a rebuild of that size, half of it written since and compacted | 4.5 s | 14 MB | 0.2 s |
| Trim a table of that size to half | 2.3 s | 22 MB | 0.2 s |
| Write 3 million rows in random order | 7 s | | |

## Running a store

### If a load is killed

The store has all of the load or none, and needs no repair. It's safe to write new files at the old
names. The same goes for a power cut, or a disk that fails during the load.

1. Look for the load's rows with `scan`, or for its files with `levels`. A rebuild that `levels` no
   longer lists has been loaded, unless it was abandoned.
2. If the rows are there, it's done. Any of its files that's still at its old name can be removed.
3. If not, run it again. A load that was checking its files or waiting for the store has left them
   in place. Build any that are missing again, and don't fetch them from the store's folders.

### If the log is damaged

Damage that has a sound record after it stops every command, with exit code 3. Any other damage is
dropped, since it can look just like a write that was cut short. `verify` then warns on standard
error. So does the next command that locks the store to change it, which discards those bytes for
good. Each names the log and counts the bytes, and neither fails for it.

### Moving stores and their files

You can swap a store for another while it's in use, by `mv` or `ln -sfn`. A command that's running
keeps to the store that it opened, and exits with 4 if that's removed.

A store's own folders are manifests, logs, tables and staging. `init` and `build` won't write into
those of any store, and a load only takes a file from another store's with `--copy`.

### A busy store

Commands take turns, and one that's waiting for its turn says nothing. Most waits depend on how many
*runs* L0 has. A run is a set of tables that don't overlap, and each flush adds one.

- L0 never has more than 40 runs, so `scan` and `verify` work within 1,024 open files. A store that
  an older version left deeper is mended by its next flush, load or `compact`.
- Once L0 has more than 32 runs, `flush` waits for a compaction. So does a write that fills the log,
  after its batch is saved. Reads and other writes go on.
- A load or a `begin` waits for a compaction once L0 has more than 38 runs, or more than 36 if one
  is already under way. A rebuild's load waits for any compaction that's under way.
- If a load cuts one of a compaction's tables, or takes a place that it needs, the compaction starts
  again, and loads wait for that second try. So it takes about twice as long at most.
- `compact` starts as soon as the merge that's under way is done. Rows that arrive after that may
  stay above L6.

## Limits

These can lose data:
- `put db k -h` prints the help, writes nothing and exits with 0. Putting `--` before the key avoids
  that, as in `put db -- k -h`.
- A backup made by `cp -al` shares the live log, so a write to either store changes both.
- When damage to the log is dropped, every write from the first damaged record on is lost, even
  finished ones. That may be the whole log. A log that's cut exactly between two records, or
  emptied, looks whole and gets no warning.
- A load that's killed as it saves its change may lose its files without loading them. Use `--copy`
  for any file that can't be built again.
- A load goes by a file's size and time to notice that it's being written into. A write that keeps
  both, as `cp -p` can, may damage the table.
- A load can tell that a file is open for writing only on Linux, on a local disk, and if it's run by
  the file's owner or root. Elsewhere, close the file first or use `--copy`.

These may need your attention:
- A rebuild stays open until it's loaded or abandoned, even if its job dies. `levels` lists it.
- A `begin` whose last sync fails exits with 4, but may leave its rebuild open. `levels` shows it.
- A store's own folders can't be symbolic links to somewhere outside it.
- `trim` leaves an old file that an open rebuild still needs, or that a reader still has after 5
  seconds. It warns, and the next `trim` or load removes the file once it's free.

These cost time or memory:
- A load of 20,000 files holds up other commands for 2 to 3 seconds.
- A table that's split 20,000 times and lies inside four others scans and verifies over 20 times
  slower. So a command's work doesn't always grow in step with the data.
- A batch of writes is held in memory, so a large `write` needs `--batch`.

## What's proved, and what's tested

`stet prove` checks the proofs, and `stet test --scripts` runs the tests.

The proofs are about how a command works out its change to the *manifest*, which is the store's list
of the tables in each level. They say what it does if it succeeds, and not that it will. They can't
see into files, so they trust what a table says of its rows. It's only tested that a command works
from the files and range that you gave it, and that it reads and writes the right rows.

- **A load overrides earlier writes.** For a load that adds or replaces, it's proved that its rows
  go above every older row for their keys, and that it flushes the memtable if that could hide them.
  That later writes override it, and that each file goes as deep as it can, are only tested.
- **Replacing a range changes nothing outside it.** It's proved that every key outside the range
  keeps its rows, that no older row is left inside it, and that a load which only adds takes none
  away. That the tables are first split at the range's ends is checked on every call.
- **A load appears all at once.** It's proved that all of its files go into one change, which is
  worked out with the store locked, and that no later step fails a load that has been saved. Its
  report, its exit code, and that the change is all or nothing on disk and lasts, are only tested.
- **A rebuild keeps what's written after `begin`.** This is only tested, and so is that its scan
  never changes. It's proved that no `begin` or `--replace` overlaps an open rebuild. It's also
  proved that its load closes it, puts its files beneath the rows that it keeps, and leaves every
  key outside the range alone. That any rows which it copies are in the range is checked on every
  call.
- **`trim` and compactions change no read.** This is only tested. It's proved that `trim` only
  rewrites a table that has lost half or more of its rows, and that a compaction keeps whatever it
  doesn't merge, in order. That it merges everything in its way is checked on every call.
- **A preview changes nothing.** The compiler checks that it only reads, locks and syncs files. That
  the load then does what the preview said is only tested.
- **A damaged table is never served as data.** Each block is checked against its checksum on every
  read. That unsorted and damaged files are refused is only tested.

Take every other rule on this page as only tested. The tests compare random histories with simple
models of the rules. They also run commands through simulated kills, power cuts and failing disks,
and at the same time as each other. The scripts in test/ try the built program on real files, and
run the examples above. The timings, and most of the limits, were found by hand.
