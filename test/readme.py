#!/usr/bin/env python3
"""Runs each example in README.md twice, and checks that it prints what's shown."""
import os
import re
import shutil
import subprocess
import textwrap
from pathlib import Path

project = Path(__file__).resolve().parent.parent
shutil.copytree(project / "examples", "examples")
os.mkdir("tmp")
os.symlink(os.environ["PROGRAM"], "tmp/runjoin")

examples = re.findall(r"^    \$ (.*)\n((?:    .*\n|\n(?=    ))*)", (project / "README.md").read_text(), re.M)
assert examples
for command, shown in examples * 2:
    result = subprocess.run(command, shell=True, stdout=subprocess.PIPE, stderr=subprocess.STDOUT, text=True)
    assert (result.returncode, result.stdout) == (0, textwrap.dedent(shown)), result
