#!/usr/bin/env python3
"""Checks that no command changes anything outside its store and the files that it's given.

The limits in package.stet would let it. So each command runs among other files and links, which
include its home, its temporary folder and another store.
"""
import os
import re
import resource
import shutil
from pathlib import Path

from harness import run

WORLD = Path("world").absolute()
WORK = WORLD / "work"
ENVIRONMENT = {**os.environ, "HOME": str(WORLD / "home"), "TMPDIR": str(WORLD / "tmp")}

# Each command, its exit code, and the paths that it may change, with all that's below them.
CASES = [
    ("init new", 0, "new"),
    ("init in", 2, ""),
    ("put db a 2", 0, "db"),
    ("put in a 2", 2, ""),
    ("put missing a 2", 2, ""),
    ("delete db a", 0, "db"),
    ("write db in/rows --batch 1", 0, "db"),
    ("get db a", 0, ""),
    ("scan db", 0, ""),
    ("scan db --rebuild 2", 0, ""),
    ("levels db", 0, ""),
    ("verify db", 0, ""),
    ("flush db", 0, "db"),
    ("compact db", 0, "db"),
    ("trim other", 0, "other"),
    ("trim in", 2, ""),
    ("begin db --from x", 0, "db"),
    ("begin in", 2, ""),
    ("abandon db 2", 0, "db"),
    ("abandon missing 2", 2, ""),
    ("dump in/f", 0, ""),
    ("build in/new in/rows", 0, "in/new"),
    ("build in/hard in/rows", 0, "in/hard"),
    ("build in/f in/f.old", 2, "in/f"),
    ("load db in/rows", 2, "db"),
    ("load db other/tables/000001.sst", 2, "db"),
    ("load db other/tables/000001.sst --copy", 0, "db"),
    ("load db in/empty --replace --from x", 0, "db in/empty"),
    *(
        (f"load db in/{name} {purpose} {option}", 0, changed)
        for name in ["f", "hard", "soft"]
        for purpose in ["", "--rebuild 2"]
        for option, changed in [("", f"db in/{name}"), ("--copy", "db"), ("--preview", "")]
    ),
]


def run_in_world(command, **options):
    return run(*command.split(), cwd=WORK, env=ENVIRONMENT, **options)


def every_path(path=WORLD):
    yield path
    if path.is_dir() and not path.is_symlink():
        for below in path.iterdir():
            yield from every_path(below)


def set_up():
    shutil.rmtree(WORLD, ignore_errors=True)
    for name in ["home/f", "tmp/f", "away/f", "work/f", "work/in/f.old", "work/tables/000009.sst"]:
        (WORLD / name).parent.mkdir(parents=True, exist_ok=True)
        (WORLD / name).write_text("someone else's")
    (WORK / "in/rows").write_text("a\t1\nb\t1\nc\t1\nd\t1\n")
    for command in [
        *(f"init {store} --memtable-bytes 40" for store in ["db", "other"]),
        *(f"write {store} in/rows" for store in ["db", "other"]),
        *(f"build {name} in/rows" for name in ["in/f", "../away/twin", "../away/target"]),
        *["build in/empty", "begin db --to x", "put db b 2", "compact db", "put db c 2"],
        "load other in/empty --copy --replace --to c",
    ]:
        run_in_world(command, check=True)
    os.link(WORLD / "away/twin", WORK / "in/hard")
    os.symlink(WORLD / "away/target", WORK / "in/soft")

    # A sweep has to remove these leftovers without following them.
    os.mkdir(WORK / "db/staging/000001.staging")
    os.symlink(WORLD / "away", WORK / "db/staging/000001.staging/0.old")
    os.symlink(WORLD / "away/f", WORK / "db/tables/000099.sst")

    # Now any write changes a time, however coarse the disk's clock is.
    for path in every_path():
        os.utime(path, (0, 0), follow_symlinks=False)


def state_outside(allowed):
    """A folder's time also shows a file that was made there and then removed."""
    state = {}
    for path in every_path():
        if any(path.is_relative_to(top) for top in allowed):
            continue
        status = path.lstat()
        time = None if any(top.parent == path for top in allowed) else status.st_mtime_ns
        contents = path.read_bytes() if path.is_file() else None
        state[path] = (status.st_ino, status.st_mode, status.st_uid, time, contents)
    return state


def check(command, exit_code, changed, **options):
    set_up()
    allowed = [WORK / name for name in changed.split()]
    before = state_outside(allowed)
    result = run_in_world(command, **options)
    assert result.returncode == exit_code, result
    differences = before.items() ^ state_outside(allowed).items()
    assert not differences, (command, differences)


def forbid_writes():
    resource.setrlimit(resource.RLIMIT_FSIZE, (0, 0))


for case in CASES:
    check(*case)

# This load fails as it commits, and gives its file back, which is what needs the wide limits.
check("load db in/f", 4, "db in/f", preexec_fn=forbid_writes)

listed = re.findall(r"^  (\w+) ", run("--help").stdout, re.MULTILINE)
assert set(listed) == {command.split()[0] for command, _, _ in CASES}, "a command has no case"
