# Reviews

## 2027-01-08, at 28a957d

I found four bugs. Each is a command that stalls, fails or is slow. None lost data or gave a wrong
row.

**Tried,** on the built program: about 850 random histories (86,000 steps) of writes, every kind of
load, rebuilds, trims and compactions, against a plain map. They checked scans, rebuilds' scans, kept
keys, previews, and which files `trim` rewrites and removes. Half ran beside trims and compactions
that were paused or killed at random. I also tried odd keys and text, a value of 1.1 GB, pipes and
links, a file given twice, a scan piped into `write`, and `trim` with a cut table, a stalled reader,
a limit on file size and a full output. I didn't try power cuts.

The cases below use this file, of 10 million rows (1 GB). Times are from a machine with four cores.

```sh
awk 'BEGIN { for (i = 0; i < 10000000; i++) printf "k%08d\t%090d\n", i, 0 }' | strata build base.sst
```

### Bugs

**1. Small loads keep a compaction from ever finishing, and the nightly job hangs behind it.**

```sh
strata init db; strata load db base.sst --copy
printf 'z0\t1\nz1\t1\n' | strata build s.sst; strata load db s.sst
strata build s.sst < /dev/null; strata load db s.sst --replace --from z1  # for trim to rewrite
n=$(strata begin db --from y --to z); printf 'y\t1\n' | strata build n.sst
strata compact db & sleep 0.2
strata trim db & strata load db n.sst --rebuild "$n" &
for i in $(seq 150); do
  printf 'k%08da\t1\n' $((i * 1000)) | strata build s.sst; strata load db s.sst; sleep 1
done
```

- Right: all three finish in seconds. That `compact` takes 2.3 s alone, and the loads add one row a
  second. README.md said "Each command gets its turn on a busy store".
- Seen: none of them finished until the loads stopped, 150 s later. By then `compact` had written
  84 GB, for a store of 1 GB. One-row `--replace` loads do the same. Meanwhile `trim` and the
  rebuild's load only print "waiting for the lock on db/tables/: end the run that has it", with
  advice about WASI.
- An ordinary write hangs too. Put `k00000005`, flush, load base.sst three times with `--copy`, and
  `write` its first 50,000 rows. That takes 3.3 s alone. Beside a `--replace` of one of base.sst's
  keys each second, it ran until the loads stopped, and took 64 s.

**2. Two busy writers make level 0 grow without limit, until the store can't be scanned.**

```sh
strata init db --memtable-bytes 262144
for w in 1 2; do
  awk -v s=$w 'BEGIN { srand(s); for (;;) printf "k%08d\t%090d\n", rand() * 1e8, 0 }' |
    timeout 120 strata write db --batch 1000 &
done
sleep 20; (ulimit -n 1024; strata scan db --from k5 --to k50001)
```

- Right: the scan prints its rows. README.md says that other processes may read and write all the
  while.
- Seen: level 0 had 1,168 tables after 10 s, and 8,275 after 120 s. From 10 s on, the scan exited
  with 4, "too many files are open". That lasts after the writers stop, and `verify` fails the same
  way. `compact` hadn't mended the 4.2 GB store when I stopped it after 200 s.
- That failure needs a hard limit on open files. With only a soft one of 1,024, the scan worked.
- With the default sizes it grows more slowly: 783 tables after 260 s, and still rising. Scans still
  worked there, but a `flush` afterward hadn't finished in 150 s.

**3. Two busy writers keep `compact` from starting.**

- Input: the writers of bug 2, on a store with the default sizes, for 45 s. Run `compact` 5 s in.
- Right: it gets its turn, as README.md said. NOTES.md says that a command which is waiting goes
  ahead of later ones. With three, four or six writers it took under a second.
- Seen: in two runs it had written next to nothing after 35 s, and it ended after 210 and 214 s. A
  third, with 50 s of writes, took 104 s. It depends on timing. An earlier closing note mentions
  this wait, but README.md and NOTES.md didn't.

**4. A much-split table is over 20 times slower to scan if it lies inside four others.** This is
minor.

- Input: load four files of two rows each, in turn: `a` and `z`, `b` and `y`, `c` and `x`, `d` and
  `w`. Load base.sst. Then load 20,000 one-row files at once, with the keys `k%08da` for 0, 500,
  1000 and so on.
- Right: `scan` and `verify` take about 0.8 s each, as they do without those eight rows. README.md
  says that work grows in step with the data for a table that's split many times.
- Seen: 19 s each.

### Named gaps, for the owner to decide

README.md or NOTES.md gives each of these, and I reproduced each.

- **One bad byte in the log's last record silently drops that whole batch.** I wrote 1,000 rows and
  changed a byte. `verify` said "ok: 0 keys", and the next `put` erased the record for good. A log
  whose end is cut off also loses finished writes, and still verifies.
- **A load that's killed as it commits can lose its files without loading them.** That happened in
  13 of 300 kills at random moments of a one-row load. `--copy` avoids it.
- **`cp -p` over a file during its load can damage the store,** if the size and time are the same.
  The load exited with 0, and then `get` and `verify` refused the table as damaged.
- **A nightly job that dies leaves its rebuild open,** so each later night's `begin` is refused until
  someone abandons it. README.md's script only abandons it when a step fails.
- **`trim` exits with 0 and leaves the old file** if a reader holds it for over 5 seconds. It warns,
  and the next `trim` removed the file. This is the open question in NOTES.md.

## 2027-01-08, at 3aeca7d

I looked where the review above didn't, and found two bugs. Both lose data without a warning. The
code is the same as it was then, so that review's four bugs are still open.

**Tried,** on the built program. All of these held, apart from what's listed below:
- Power cuts: 4,010 disk images, made from traces of each kind of load, `trim`, `compact`, `begin`,
  `abandon` and `put`. Each dropped or tore some of what wasn't yet synced. No real power was cut.
- 12,456 runs with a failing system call, once or from then on, such as a full disk or a bad read.
- Twelve jobs on one store at once, each with its own keys, loads and rebuilds: 159,000 commands,
  against a plain map.
- 6,000 sorted files from another writer, many of them malformed but with good checksums.
- A 5 GB table, a 4.4 GB batch, loads of 30,000 files, and a store from before there were rebuilds.
- Every non-ASCII character in an argument, closed streams, signals, one store inside another, a
  load whose folder is renamed or removed, and a store that's replaced while in use.

### Bugs

**1. If a store is swapped for another during a `write`, the write destroys the other store.**

```sh
strata init blue; strata init green; ln -s blue db
for k in a b c; do strata put green $k 1; strata flush green; done
awk 'BEGIN { for (i = 0; i < 3000000; i++) printf "k%08d\t%090d\n", i, 0 }' | strata write db &
until [ -s db/logs/000001.log ]; do sleep 0.01; done; sleep 0.5
ln -sfn green db; wait
strata scan green --to d; strata verify green
```

- Right: green still has `a`, `b` and `c`, whether the write finishes or fails. A finished write is
  never lost, and no command changes anything outside its store (NOTES.md, rules 5 and 15). Moving a
  link or renaming a folder is a usual way to bring in a rebuilt or restored store.
- Seen, in 5 runs of 5: the write exited with 0 and printed nothing. Green's three rows were gone,
  and so were their tables. It had blue's rows in their place, and `verify` said "ok: 3,000,000
  keys". With real folders, `mv db old; mv green db` did the same, in 5 runs of 5.
- It doesn't take a large batch. I swapped the store at a random moment under one
  `write --batch 1000`, with the default sizes. In 16 runs of 80, green could no longer be scanned.
  `verify` said that a table or the log was missing, or that it "isn't a store". In 13 of those, the
  write exited with 0, and only warned that its upkeep had failed.

**2. One wiped page at the start of the log silently drops every finished write in the log.**

```sh
strata init db
for i in $(seq 100); do strata put db k$i $i; done
seq -f 'b%04g' 1000 | sed 's/$/\t1/' | strata write db
dd if=/dev/zero of=db/logs/000001.log bs=4096 count=1 conv=notrunc
strata verify db; strata get db k1
```

- Right: both exit with 3, as they do with `bs=512`. README.md and NOTES.md only excuse damage to
  the last record, or an end that's cut off or wiped, and NOTES.md says "Other damage stops every
  command on the store". Here the log's last 8,112 bytes, of 12,208, are untouched.
- Seen: `verify` said "ok: 0 keys", and `get` exited with 1. All 101 finished writes were lost, and
  the next `put` erased what was left of the log. This is akin to the first named gap above, but it
  isn't one that's named.

### For the owner to decide

I reproduced each of these. None breaks a rule plainly enough to count as a bug.

- **A backup made with `cp -al` shares the live store's log.** After `cp -al db bak`, a `put` or a
  `delete` in either store changes the other's rows too, with no warning.
- **A `begin` whose last sync fails exits with 4, but leaves its rebuild open.** It prints no
  number, and doesn't warn that it may have taken effect, as a load does. README.md's script stops
  there, so each later night's `begin` is refused.
- **A store can't keep its logs/ or tables/ on another disk through a symbolic link.** Commands that
  need them exit with 4, "access is denied", and advise editing package.stet. README.md doesn't say
  so.
- **`strata put db k -h` prints the help, writes nothing and exits with 0.** So a script can lose a
  row whose key or value is `-h` or `--help`. Putting `--` first avoids it, but README.md doesn't
  mention that.
- **A load of very many files holds up writes.** During one of 30,000 two-row files, a `put` waited
  4.7 s.
