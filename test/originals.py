#!/usr/bin/env python3
"""Checks on a real disk that $PROGRAM knows an original under any of its names."""
import os
import subprocess
from pathlib import Path

import plain_fit as fit

originals = {}
for name, time in [("a.fit", 1_168_070_400), ("b.fit", 1_168_070_500), ("c.fit", 1_168_070_600)]:
    watch = fit.Watch()
    watch.add(fit.SAMPLE, time, [(fit.DISTANCE, fit.UINT32, 0)])
    originals[name] = watch.saved()
    Path(name).write_bytes(originals[name])


def assert_refused(names, out):
    command = [os.environ["PROGRAM"], *names, "-o", out]
    result = subprocess.run(command, capture_output=True, text=True)
    assert result.returncode == 2, (command, result.stderr)
    assert result.stderr == "runjoin: --out names one of the recordings to join\n", result.stderr
    assert all(Path(name).read_bytes() == file for name, file in originals.items())


os.mkdir("folder")
os.symlink(".", "here")
for name in originals:
    os.symlink(name, f"soft-{name}")
    os.link(name, f"hard-{name}")
    for alias in [f"soft-{name}", f"hard-{name}", f"here/{name}", f"folder/../{name}", os.path.abspath(name)]:
        assert_refused(originals, alias)
        assert_refused([alias if each == name else each for each in originals], name)
