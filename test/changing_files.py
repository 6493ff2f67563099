#!/usr/bin/env python3
"""Has a job change a real file at a random moment of its load.

The simulated disk doesn't apply the limits in package.stet, so only the built program shows that
they let a load give its files back.
"""
import os
import random
import shutil
import subprocess
import time
from pathlib import Path

PROGRAM = os.environ["PROGRAM"]
RUNS = 600

BEFORE, TONIGHT, TOMORROW = b"a\t0\n", b"a\t1\nb\t1\n", b"a\t2\nb\t1\n"


def strata(*arguments, input=b""):
    result = subprocess.run([PROGRAM, *arguments], input=input, capture_output=True)
    assert (result.returncode, result.stderr) == (0, b""), (arguments, result.stderr)
    return result.stdout


def built(rows):
    strata("build", "built", input=rows)
    return Path("built").read_bytes()


def contents(path):
    return path.read_bytes() if path.exists() else None


OLD_A, NEW_A, OLD_B = built(b"a\t1\n"), built(b"a\t2\n"), built(b"b\t1\n")
a, b = Path("in/a"), Path("in/b")
strata("init", "start")
strata("write", "start", input=BEFORE)


def set_up():
    for folder in ["db", "in"]:
        shutil.rmtree(folder, ignore_errors=True)
    shutil.copytree("start", "db")
    os.mkdir("in")
    a.write_bytes(OLD_A)
    b.write_bytes(OLD_B)
    os.utime(a, (0, 0))  # A rewrite changes the time, however coarse the disk's clock is.


def start_load():
    return subprocess.Popen(
        [PROGRAM, "load", "db", a, b], stdout=subprocess.DEVNULL, stderr=subprocess.PIPE, text=True
    )


def time_load():
    set_up()
    load, start = start_load(), time.monotonic()
    assert load.communicate()[1] == "" and strata("scan", "db") == TONIGHT
    return time.monotonic() - start


LOAD_SECONDS = min(time_load() for _ in range(5))


def rewrite():
    a.write_bytes(NEW_A)


FAILURES = [
    (4, "strata: in/a: it has changed since it was read\n"),
    (2, "strata: in/a: it isn't a sorted file, or it has been cut short\n"),
    (2, "strata: in/a: it has been cut short\n"),
    (2, "strata: in/a: its index is damaged\n"),
    (2, "strata: in/a: the block at byte 0 doesn't match its checksum\n"),
]


def check_load_during(job):
    set_up()
    load = start_load()
    time.sleep(random.uniform(0, LOAD_SECONDS))
    job()
    message = load.communicate()[1]
    rows = strata("scan", "db")
    case = (job.__name__, load.returncode, message, rows, os.listdir("in"))
    if load.returncode == 0:
        assert message == "" and rows in [TONIGHT, TOMORROW] and not os.path.lexists(b), case
    else:
        assert (load.returncode, message) in FAILURES and rows == BEFORE, case
        assert contents(b) == OLD_B, case
    assert contents(a) == NEW_A or (contents(a) is None and rows == TOMORROW), case


for _ in range(RUNS):
    check_load_during(rewrite)
