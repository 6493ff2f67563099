# strata

A leveled key-value store that takes in presorted files without rewriting them. A load checks its
files, gets one sequence number, and puts each file as deep as its overlaps allow. It can add to a
key range or replace it. Other processes may read and write the store all the while.

## Using it

Build it with `stet build -o tmp/strata`, and put that on your PATH.

```sh
strata init db
printf 'apple\t1\nfig\t2\ngrape\t3\nplum\t4\n' | strata write db
strata compact db
strata put db kiwi 5

printf 'fig\t20\nlime\t30\n' | strata build night.sst
strata load db night.sst --replace --from f --to m --preview
strata load db night.sst --replace --from f --to m
strata scan db
```

The preview prints this, and the scan then has apple, fig, lime and plum.

```text
flush the memtable -> L0 as 000003.sst, "kiwi" to "kiwi", 1 row
  it has an earlier write to "kiwi", in the range to replace
drop 000003.sst from L0, "kiwi" to "kiwi", 1 row
clip 000002.sst in L6, dropping 2 rows
  it keeps "apple" to "apple" and "plum" to "plum"
place night.sst -> L6 as 000004.sst, "fig" to "lime", 2 rows
  nothing older overlaps it, so it goes to the bottom
would load as sequence 3
```

| Command | What it does |
|-|-|
| `init STORE` | Makes a store. `--memtable-bytes` and `--table-bytes` set its sizes. |
| `put STORE KEY VALUE`, `delete STORE KEY` | Writes one row through the log. |
| `write STORE [FILE]` | Writes rows of text through the log, all at once or `--batch N` at a time. |
| `get STORE KEY`, `scan STORE` | Reads. A scan takes `--from` and `--to`. |
| `build OUTPUT [FILE]`, `dump FILE` | Makes a sorted file from sorted rows of text, or prints one. |
| `load STORE FILE...` | Loads sorted files that don't overlap each other. |
| `levels STORE`, `verify STORE` | Lists what's in each level, or checks every file and their order. |
| `flush STORE`, `compact STORE` | Empties the log, or rewrites everything into the bottom level. |

- **A load moves its files into the store.** `--copy` leaves them where they are. Your own job can
  write them directly, as [FORMAT.md](FORMAT.md) describes.
- `--replace` drops every older row from `--from` up to, but not including, `--to`. An end that's
  left out is open, so `--replace` alone replaces the whole store.
- A row of text is a key, a tab and a value, with `\D` for the value to delete the key. Keys and
  values are any bytes, and may use the escapes `\\`, `\t`, `\n`, `\r` and `\xHH`, in arguments too.
  Keys sort by byte.
- The exit code is 1 if `get` finds nothing, 2 for bad input, 3 for a damaged store and 4 for a
  file that can't be read or written.

On one machine, with the file in the page cache, loading 20 million rows (2 GB) took 0.5 s and 14 MB
of memory. Writing 3 million rows in random order through the log took 7 s.

## What's proved, and what's tested

The proofs are about the manifest's *pieces*: each is a table's rows from one key to another.

Proved, for every input:
- No two pieces overlap in any of levels 1 to 6, or in one run of level 0.
- A loaded file is placed above every piece that overlaps it, and either at the bottom or directly
  above one that does. Placing it moves nothing else.
- Clearing a range leaves no piece on any key inside it, and the same pieces in the same order on
  every key outside it. The pieces that cross its ends have to be split first, which is checked on
  every call.
- Splitting a piece between two rows keeps every key outside that gap on the same file, and brings
  back no key that was cut away. That the two rows are neighbors in the file is only tested.
- The step that removes a loaded file's old name only runs after the commit has succeeded.

The compiler checks that a preview does nothing to files but read, lock and sync them.

The rest is only tested:
- Reads, flushes, compactions, and how a load puts the steps above together, against a plain map.
  That test also checks each file's depth from the rows on disk, and each preview against its load.
- That a change is all or nothing and lasts, under simulated kills, power cuts and failing disks.
- That commands can run at once, both in simulation and as real processes.
- That unsorted and damaged files are refused. Checksums are checked on every read.
