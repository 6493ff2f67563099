#!/usr/bin/env python3
"""Has a job change a real file at a random moment of its load, or after the load is killed.

The simulated disk doesn't apply the limits in package.stet, so only the built program shows that
they let a load give its files back.
"""
import os
import random
import shutil
import subprocess
import time
from pathlib import Path

from harness import kill_after, start, strata

RUNS, KILLS = 1000, 300

BEFORE, TONIGHT, TOMORROW = "a\t0\n", "a\t1\nb\t1\n", "a\t2\nb\t1\n"


def built(rows):
    strata("build", "built", input=rows)
    return Path("built").read_bytes()


def contents(path):
    return path.read_bytes() if path.exists() else None


def identity(path):
    status = path.lstat()
    return (status.st_ino, status.st_mode, status.st_nlink, status.st_mtime_ns, contents(path))


OLD_A, NEW_A, OLD_B = built("a\t1\n"), built("a\t2\n"), built("b\t1\n")
FOLDERS = [Path("."), Path("in"), Path("in").absolute(), Path("db")]
strata("init", "start")
strata("write", "start", input=BEFORE)


def set_up(folder, make_b):
    for used in ["db", "in"]:
        shutil.rmtree(used, ignore_errors=True)
    shutil.copytree("start", "db")
    os.mkdir("in")
    a, b = folder / "a", folder / "b"
    for path in [a, b]:
        path.unlink(missing_ok=True)
    a.write_bytes(OLD_A)
    os.utime(a, (0, 0))  # A rewrite changes the time, however coarse the disk's clock is.
    Path("in/next").write_bytes(NEW_A)
    Path("in/original").write_bytes(OLD_B)
    make_b(os.path.abspath("in/original"), b)
    return a, b


def start_load(a, b):
    return start("load", "db", a, b, stderr=subprocess.PIPE, text=True)


def time_load():
    load, began = start_load(*set_up(Path("in"), os.rename)), time.monotonic()
    assert load.communicate()[1] == "" and strata("scan", "db") == TONIGHT
    return time.monotonic() - began


LOAD_SECONDS = min(time_load() for _ in range(5))


# Ways for a job to put tomorrow's rows at a name.
def rewrite(path):
    path.write_bytes(NEW_A)


def rename_over(path):
    os.rename("in/next", path)


def recreate(path):
    path.unlink(missing_ok=True)
    path.write_bytes(NEW_A)


FAILURES = [
    (4, "it has changed since it was read"),
    (2, "it isn't a sorted file, or it has been cut short"),
    (2, "it has been cut short"),
    (2, "its index is damaged"),
    (2, "the block at byte 0 doesn't match its checksum"),
]

# The runtime of a development build says this of a name that has just gone, though it's handled.
DEVELOPMENT_NOTE = "Fs.rename failed: missing (said once an hour)\n"


def check_load_during(job, folder, make_b):
    a, b = set_up(folder, make_b)
    given_b = identity(b)
    load = start_load(a, b)
    time.sleep(random.uniform(0, LOAD_SECONDS))
    job(a)
    message = load.communicate()[1].replace(DEVELOPMENT_NOTE, "")
    rows = strata("scan", "db")
    case = (job.__name__, make_b.__name__, load.returncode, message, rows, os.listdir(folder))
    if load.returncode == 0:
        assert message == "" and rows in [TONIGHT, TOMORROW] and not os.path.lexists(b), case
    else:
        failures = FAILURES + ([(4, "no such file or folder")] if job is recreate else [])
        expected = [(code, f"strata: {a}: {reason}\n") for code, reason in failures]
        assert (load.returncode, message) in expected and rows == BEFORE, case
        assert identity(b) == given_b, case
    assert contents(a) == NEW_A or (contents(a) is None and rows == TOMORROW), case
    assert os.listdir("db/staging") == [], case
    assert all(table.stat().st_nlink == 1 for table in Path("db/tables").iterdir()), case


def check_killed_load():
    a, b = set_up(Path("in"), os.rename)
    kill_after(random.uniform(0, LOAD_SECONDS), "load", "db", a, b)
    for path in [a, b]:
        rewrite(path)
    assert strata("scan", "db") in [BEFORE, TONIGHT]


for _ in range(KILLS):
    check_killed_load()

for _ in range(RUNS):
    check_load_during(
        random.choice([rewrite, rename_over, recreate]),
        random.choice(FOLDERS),
        random.choice([os.rename, os.link, os.symlink]),
    )
