#!/usr/bin/env python3
"""Replaces a large range night after night, with real processes writing, reading and being killed."""
import os
from functools import partial

from harness import kill_after, meanwhile, strata

NIGHTS = 8
FILES = 4
ROWS_PER_FILE = 100_000
RANGE = ["--from", "m", "--to", "n"]


def rows_of(night, part):
    """Each night has other keys than the last, so a replacement has to drop the old ones."""
    numbers = range(part * ROWS_PER_FILE, (part + 1) * ROWS_PER_FILE)
    return "".join("m%08d\t%d\n" % (2 * n + night % 2, night) for n in numbers)


parts = [[rows_of(night, part) for part in range(FILES)] for night in range(NIGHTS)]
whole_nights = ["".join(night) for night in parts]


def visible_night():
    rows = strata("scan", "db", *RANGE)
    assert rows in whole_nights, "a scan saw a part of a load"
    return whole_nights.index(rows)


def load(night, lifetime=None):
    """With a lifetime, the first try is killed after that many seconds."""
    names = [f"{part}.sst" for part in range(FILES)]
    for name, rows in zip(names, parts[night]):
        strata("build", name, input=rows)
    arguments = ["load", "db", *names, "--replace", *RANGE]
    if lifetime is not None:
        kill_after(lifetime, *arguments)
        if visible_night() == night:
            return
        # A load that's killed as it commits may lose its files. Any that it left must still load.
        for name, rows in zip(names, parts[night]):
            if not os.path.exists(name):
                strata("build", name, input=rows)
    strata(*arguments)
    assert visible_night() == night


def keep_writing(name, over):
    """Writes on both sides of the range, which sets off flushes and compactions that span it."""
    written = []
    while not over.is_set():
        rows = ["%s%s%08d\tx\n" % (side, name, len(written)) for side in ("a", "z")]
        strata("write", "db", input="".join(rows))
        written += rows
    return written


def keep_reading(over):
    latest = 0
    while not over.is_set():
        night = visible_night()
        assert night >= latest, "a load was undone"
        latest = night


strata("init", "db", "--memtable-bytes", "500", "--table-bytes", "1000000")
load(0)
jobs = [keep_reading, partial(keep_writing, "1"), partial(keep_writing, "2")]
with meanwhile(*jobs) as (_, *writers):
    for night in range(1, NIGHTS):
        load(night, lifetime=0.008 * night if night % 2 else None)

written = sorted(row for writer in writers for row in writer.result())
assert strata("scan", "db", "--to", "m") + strata("scan", "db", "--from", "n") == "".join(written)
assert strata("verify", "db") == f"ok: {len(written) + FILES * ROWS_PER_FILE:,} keys\n"
