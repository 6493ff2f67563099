#!/usr/bin/env python3
"""Runs README.md's examples in order. One that's followed by a block of text has to print that."""
import os
import re
import subprocess
from pathlib import Path

from harness import PROGRAM

README = (Path(__file__).parent.parent / "README.md").read_text()
EXAMPLE = r"```sh\n([^`]*)```\n(?:\n```text\n([^`]*)```)?"

os.mkdir("bin")
os.symlink(PROGRAM, "bin/strata")
os.environ["PATH"] = os.path.abspath("bin") + os.pathsep + os.environ["PATH"]

examples = re.findall(EXAMPLE, README)
assert len(examples) == README.count("```sh") > 0
assert sum(1 for _, shown in examples if shown) == README.count("```text")
for script, shown in examples:
    result = subprocess.run(
        ["bash", "-e", "-o", "pipefail", "-c", script], capture_output=True, text=True
    )
    assert (result.returncode, result.stderr) == (0, ""), result
    assert not shown or result.stdout == shown, result.stdout
