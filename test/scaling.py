#!/usr/bin/env python3
"""Checks that four times the data takes about four times the work, and not sixteen.

Work is the bytes that a command reads and writes, which doesn't depend on the machine's speed.
"""
import os
import subprocess
import sys
import tempfile

PROGRAM = os.environ["PROGRAM"]
SMALL, LARGE = 100, 400
MOST_GROWTH = 6

if not os.path.exists("/proc/self/io"):
    with open(os.environ["SKIP_FILE"], "w") as reason:
        reason.write("this system doesn't count a process's reads and writes")
    sys.exit()


def bytes_moved():
    """This counts the children that have ended, too."""
    with open("/proc/self/io") as counts:
        return sum(int(line.split()[1]) for line in counts if line.startswith(("rchar", "wchar")))


def strata(*arguments, input=b""):
    """Runs a command that has to succeed, and returns its work."""
    before = bytes_moved()
    result = subprocess.run([PROGRAM, *arguments], input=input, capture_output=True)
    assert (result.returncode, result.stderr) == (0, b""), (arguments, result.stderr)
    return bytes_moved() - before


def row(key):
    """Long keys make for large indexes and manifests, even in a small store."""
    return key.encode().ljust(1000, b".") + b"\tvalue\n"


def write_rows(size):
    strata("init", "db")
    return strata("write", "db", "--batch", "1", input=b"".join(row(f"{n:05}") for n in range(size)))


def scan_split_table(size):
    strata("init", "db")
    strata("build", "old", input=b"".join(row(f"{n:05}/{m}") for n in range(size) for m in range(10)))
    strata("load", "db", "old")
    for n in range(size):
        strata("build", f"{n}.sst", input=row(f"{n:05}/x"))
    strata("load", "db", *(f"{n}.sst" for n in range(size)))
    return strata("scan", "db")


def flush_above_small_files(size):
    strata("init", "db", "--memtable-bytes", "1", "--table-bytes", str(300 * size))
    for n in range(size):
        strata("build", f"{n}.sst", input=row(f"{n:05}"))
    for _ in range(6):
        strata("load", "db", "--copy", *(f"{n}.sst" for n in range(size)))
    return strata("flush", "db")


def in_new_folder(work, size):
    with tempfile.TemporaryDirectory(dir=".") as folder:
        os.chdir(folder)
        try:
            return work(size)
        finally:
            os.chdir("..")


failures = []
for work in [write_rows, scan_split_table, flush_above_small_files]:
    growth = in_new_folder(work, LARGE) / in_new_folder(work, SMALL)
    if growth > MOST_GROWTH:
        failures.append(f"{work.__name__} took {growth:.1f} times the work")
assert not failures, failures
