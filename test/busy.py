#!/usr/bin/env python3
"""Has real writers go as fast as they can, beside scans with few open files and a compact."""
import fcntl
import os
import resource
import subprocess
import time

from harness import start, strata

WRITERS, SECONDS, MOST_RUNS = 3, 3, 40
COMPACTION_LOCK = "db/tables"  # See src/locks.stet.
ROWS = 'BEGIN { srand(seed); for (;;) printf "k%08d\\t%090d\\n", rand() * 1e8, 0 }'


def start_writer(seed):
    """The rows stop once the writer has gone."""
    rows = subprocess.Popen(["awk", "-v", f"seed={seed}", ROWS], stdout=subprocess.PIPE)
    with rows.stdout:
        return start("write", "db", "--batch", "1000", stdin=rows.stdout)


def use_store():
    end = time.monotonic() + SECONDS
    while time.monotonic() < end:
        # Each run that a flush makes is one table.
        assert strata("levels", "db").count("\nL0 ") <= MOST_RUNS
        strata("scan", "db", "--from", "k5", "--to", "k50001")


resource.setrlimit(resource.RLIMIT_NOFILE, (1024, 1024))
strata("init", "db", "--memtable-bytes", "65536")
compaction = os.open(COMPACTION_LOCK, os.O_RDONLY)
fcntl.flock(compaction, fcntl.LOCK_EX)  # This plays a long compaction.
writers = [start_writer(seed) for seed in range(WRITERS)]
try:
    use_store()
    os.close(compaction)
    use_store()
    strata("compact", "db")
    assert [writer.poll() for writer in writers] == [None] * WRITERS
finally:
    for writer in writers:
        writer.kill()
        writer.wait()
