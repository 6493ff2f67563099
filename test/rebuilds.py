#!/usr/bin/env python3
"""Rebuilds a range night after night, while real processes write into it and loads are killed."""
import random
from functools import partial

from harness import kill_after, meanwhile, strata

NIGHTS, ROWS, WRITERS = 8, 200_000, 2


def text_of(rows):
    return "".join(f"{key}\t{value}\n" for key, value in rows.items())


def rebuild(night, lifetime):
    """The job carries a writer's value over as it is, so each one has to last to the end."""
    number = strata("begin", "db", "--from", "m", "--to", "n").strip()
    rows = strata("scan", "db", "--rebuild", number)
    new_rows = rows.replace(f"night {night - 1}", f"night {night}")
    if night % 3 == 0:
        strata("compact", "db")
    load = ["load", "db", "night.sst", "--rebuild", number]
    if lifetime is not None:
        strata("build", "night.sst", input=new_rows)
        kill_after(lifetime, *load)
        is_open = f"rebuild {number} " in strata("levels", "db")
        assert is_open == (f"night {night}" not in strata("scan", "db"))
        if not is_open:
            return
    assert strata("scan", "db", "--rebuild", number) == rows
    strata("build", "night.sst", input=new_rows)
    strata(*load)


def keep_writing(keys, over):
    """Puts or deletes each key once, so that nothing can make up for a write that's lost."""
    written = {}
    for key in random.sample(keys, len(keys) // 2):
        if over.is_set():
            break
        written[key] = random.choice(["written", "\\D"])
        strata("write", "db", input=text_of({key: written[key]}))
    return written


expected = {f"m{n:08}": "night 0" for n in range(ROWS)}
strata("init", "db", "--memtable-bytes", "500", "--table-bytes", "1000000")
strata("write", "db", input=text_of(expected))
jobs = [partial(keep_writing, list(expected)[n::WRITERS]) for n in range(WRITERS)]
with meanwhile(*jobs) as writers:
    for night in range(1, NIGHTS + 1):
        rebuild(night, lifetime=0.006 * night if night % 2 else None)

expected = dict.fromkeys(expected, f"night {NIGHTS}")
for writer in writers:
    expected.update(writer.result())
live = {key: value for key, value in expected.items() if value != "\\D"}
assert strata("scan", "db") == text_of(live)
assert strata("verify", "db") == f"ok: {len(live):,} keys\n"
