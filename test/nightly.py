#!/usr/bin/env python3
"""Replaces a large range night after night, with real processes writing, reading and being killed."""
import os
import subprocess
import time
from concurrent.futures import ThreadPoolExecutor

PROGRAM = os.environ["PROGRAM"]
NIGHTS = 8
FILES = 4
ROWS_PER_FILE = 100_000
RANGE = ["--from", "m", "--to", "n"]
is_over = False


def strata(*arguments, input=b""):
    result = subprocess.run([PROGRAM, *arguments], input=input, capture_output=True)
    assert (result.returncode, result.stderr) == (0, b""), (arguments, result.stderr)
    return result.stdout


def rows_of(night, part):
    """Each night has other keys than the last, so a replacement has to drop the old ones."""
    numbers = range(part * ROWS_PER_FILE, (part + 1) * ROWS_PER_FILE)
    return b"".join(b"m%08d\t%d\n" % (2 * n + night % 2, night) for n in numbers)


parts = [[rows_of(night, part) for part in range(FILES)] for night in range(NIGHTS)]
whole_nights = [b"".join(night) for night in parts]


def visible_night():
    rows = strata("scan", "db", *RANGE)
    assert rows in whole_nights, "a scan saw a part of a load"
    return whole_nights.index(rows)


def load(night, kill_after=None):
    names = [f"{part}.sst" for part in range(FILES)]
    for name, rows in zip(names, parts[night]):
        strata("build", name, input=rows)
    arguments = ["load", "db", *names, "--replace", *RANGE]
    if kill_after is not None:
        process = subprocess.Popen([PROGRAM, *arguments], stdout=subprocess.DEVNULL)
        time.sleep(kill_after)
        process.kill()
        process.wait()
        if visible_night() == night:
            return
        # A load that's killed as it commits may lose its files. Any that it left must still load.
        for name, rows in zip(names, parts[night]):
            if not os.path.exists(name):
                strata("build", name, input=rows)
    strata(*arguments)
    assert visible_night() == night


def keep_writing(name):
    """Writes on both sides of the range, which sets off flushes and compactions that span it."""
    written = []
    while not is_over:
        rows = [b"%s%s%08d\tx\n" % (side, name, len(written)) for side in (b"a", b"z")]
        strata("write", "db", input=b"".join(rows))
        written += rows
    return written


def keep_reading():
    latest = 0
    while not is_over:
        night = visible_night()
        assert night >= latest, "a load was undone"
        latest = night


strata("init", "db", "--memtable-bytes", "500", "--table-bytes", "1000000")
load(0)
with ThreadPoolExecutor(3) as pool:
    writers = [pool.submit(keep_writing, name) for name in (b"1", b"2")]
    reader = pool.submit(keep_reading)
    try:
        for night in range(1, NIGHTS):
            load(night, kill_after=0.008 * night if night % 2 else None)
    finally:
        is_over = True

reader.result()
written = sorted(row for writer in writers for row in writer.result())
assert strata("scan", "db", "--to", "m") + strata("scan", "db", "--from", "n") == b"".join(written)
assert strata("verify", "db") == f"ok: {len(written) + FILES * ROWS_PER_FILE:,} keys\n".encode()
