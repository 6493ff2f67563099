"""Helpers for the scripts that try the built program. With no #! line, this isn't run itself."""
import os
import subprocess
import time
from concurrent.futures import ThreadPoolExecutor
from contextlib import contextmanager
from threading import Event

PROGRAM = os.environ["PROGRAM"]


def run(*arguments, input="", **options):
    """Runs a command, which may fail. Its output is decoded with its line endings as they are."""
    result = subprocess.run(
        [PROGRAM, *arguments], input=input.encode(), capture_output=True, timeout=120, **options
    )
    result.stdout, result.stderr = result.stdout.decode(), result.stderr.decode()
    return result


def strata(*arguments, **options):
    """Runs a command that has to succeed without complaint, and returns what it printed."""
    result = run(*arguments, **options)
    assert (result.returncode, result.stderr) == (0, ""), (arguments, result.stderr)
    return result.stdout


def start(*arguments, **options):
    return subprocess.Popen([PROGRAM, *arguments], stdout=subprocess.DEVNULL, **options)


def kill_after(seconds, *arguments):
    """Starts a command, and kills it if it's still going after that long."""
    process = start(*arguments)
    time.sleep(seconds)
    process.kill()
    process.wait()


@contextmanager
def meanwhile(*jobs):
    """Runs each job in a thread, until the event that it's given is set. Yields their futures."""
    over = Event()
    with ThreadPoolExecutor(len(jobs)) as pool:
        futures = [pool.submit(job, over) for job in jobs]
        try:
            yield futures
        finally:
            over.set()
    for future in futures:
        future.result()
