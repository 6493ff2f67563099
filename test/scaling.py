#!/usr/bin/env python3
"""Checks that four times the data takes about four times the work, and not sixteen.

Work is the bytes that a command reads and writes, which doesn't depend on the machine's speed.
"""
import os
import shutil
import sys

from harness import strata

SMALL, LARGE = 100, 400
MOST_GROWTH = 6

if not os.path.exists("/proc/self/io"):
    with open(os.environ["SKIP_FILE"], "w") as reason:
        reason.write("this system doesn't count a process's reads and writes")
    sys.exit()


def bytes_moved():
    """This counts the children that have ended, too."""
    with open("/proc/self/io") as counts:
        return sum(int(line.split()[1]) for line in counts if line.startswith(("rchar", "wchar")))


def work_of(arguments, input):
    before = bytes_moved()
    strata(*arguments, input=input)
    return bytes_moved() - before


def key(number, suffix):
    """Long keys make for large indexes and manifests, even in a small store."""
    return f"{number:05}/{suffix}".ljust(1000, ".")


def rows(size, suffix):
    return [f"{key(n, suffix)}\tvalue\n" for n in range(size)]


def files(size):
    return [f"{n}.sst" for n in range(size)]


# Each of these makes a store whose parts are many in one way.
def long_log(store, size):
    strata("init", store)
    strata("write", store, "--batch", "1", input="".join(rows(size, "x")))


def split_table(store, size):
    strata("init", store)
    strata("build", "old", input="".join(sorted(sum((rows(size, m) for m in range(10)), []))))
    strata("load", store, "old")
    strata("load", store, "--copy", *files(size))


def clipped_table(store, size):
    split_table(store, size)
    strata("build", "empty")
    strata("load", store, "empty", "--replace", "--from", key(size // 2 - 1, "y"))


def small_files(store, size):
    strata("init", store, "--memtable-bytes", "1", "--table-bytes", str(300 * size))
    for _ in range(6):
        strata("load", store, "--copy", *files(size))


def open_rebuild(store, size):
    strata("init", store, "--table-bytes", "2000")
    strata("load", store, "--copy", *files(size))
    strata("begin", store)
    strata("write", store, input="".join(rows(size, "y")))
    strata("compact", store)


def commands(store, size):
    """Each command's arguments and input, by name."""
    replace = ["--replace", "--from", "0", "--to", "1"]
    if store is open_rebuild:
        replace = ["--rebuild", "2"]
    batch = "1" if store is not small_files else str(size)  # There, every batch is a flush.
    return {
        "get": (["get", "db", key(0, "x")], ""),
        "write": (["write", "db", "--batch", batch], "".join(rows(size, "y"))),
        "load": (["load", "db", "--copy", *files(size)], ""),
        "replace": (["load", "db", "--copy", *files(size), *replace], ""),
        "preview": (["load", "db", "--preview", *files(size)], ""),
        "trim": (["trim", "db"], ""),
        **{name: ([name, "db"], "") for name in ["scan", "levels", "verify", "flush", "compact"]},
    }


def work_by_case(size):
    for name, contents in zip(files(size), rows(size, "x")):
        strata("build", name, input=contents)
    work = {}
    for store in [long_log, split_table, clipped_table, small_files, open_rebuild]:
        store("start", size)
        for name, (arguments, input) in commands(store, size).items():
            shutil.copytree("start", "db")
            work[f"{name} of {store.__name__}"] = work_of(arguments, input)
            shutil.rmtree("db")
        shutil.rmtree("start")
    return work


small, large = work_by_case(SMALL), work_by_case(LARGE)
too_slow = {
    case: round(large[case] / work, 1)
    for case, work in small.items()
    if large[case] > MOST_GROWTH * work
}
assert not too_slow, too_slow
