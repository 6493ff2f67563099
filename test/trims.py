#!/usr/bin/env python3
"""Clips and trims a table night after night, while real processes use it and trims are killed."""
import os

from harness import kill_after, meanwhile, strata

NIGHTS, ROWS = 6, 400_000


def key(number):
    return f"m{number:08}"


def rows(count):
    return "".join(f"{key(n)}\t{n}\n" for n in range(count))


def keep_reading(over):
    while not over.is_set():
        assert strata("scan", "db", "--from", "m", "--to", key(1000)) == rows(1000)


def keep_loading(over):
    """Each load splits the table that's being trimmed, which mustn't make the trim start again."""
    count = 0
    while not over.is_set():
        strata("build", "small.sst", input=f"{key(1000 + count % 5000)}+{count}\tloaded\n")
        strata("load", "db", "small.sst")
        strata("put", "db", f"z{count:08}", "written")
        count += 1
    return count


def clip_and_trim(night):
    second_half = ["--from", key(ROWS >> night), "--to", "n"]
    strata("load", "db", "empty.sst", "--copy", "--replace", *second_half)
    if night % 2:
        kill_after(0.03 / night, "trim", "db")
    table = strata("levels", "db").split(f'  "{key(0)}"')[0].split()[-1]
    report = strata("trim", "db")
    if report != "nothing to trim\n" or not night % 2:
        assert report == f"trim {table}, keeping {ROWS >> night:,} of {ROWS >> night - 1:,} rows\n"
        assert not os.path.exists(f"db/tables/{table}")


strata("init", "db")
strata("build", "empty.sst")
strata("build", "base.sst", input=rows(ROWS))
strata("load", "db", "base.sst")
with meanwhile(keep_reading, keep_loading) as (_, loader):
    for night in range(1, NIGHTS + 1):
        clip_and_trim(night)

scanned = strata("scan", "db").splitlines(keepends=True)
assert "".join(row for row in scanned if row[-2].isdigit()) == rows(ROWS >> NIGHTS)
assert strata("verify", "db") == f"ok: {(ROWS >> NIGHTS) + 2 * loader.result():,} keys\n"
