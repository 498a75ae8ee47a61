#!/usr/bin/env python3
# Runs each command that README.md shows, and compares its whole output with what's shown below it.
import os
import pathlib
import re
import subprocess
import textwrap

project = pathlib.Path(__file__).resolve().parent.parent
examples = re.findall(r"^    \$ (.*)\n((?:    .*\n)*)", (project / "README.md").read_text(), re.MULTILINE)
assert examples

for line, shown in examples:
    command = [os.environ["PROGRAM"] if word == "tmp/main" else word for word in line.split()]
    run = subprocess.run(command, cwd=project, capture_output=True, text=True, timeout=60)
    assert (run.returncode, run.stdout + run.stderr) == (0, textwrap.dedent(shown)), line
