#!/usr/bin/env python3
"""Checks on a real disk that $PROGRAM knows an original under any of its names, and replaces no other
file unless it's asked to."""
import os
import subprocess
from pathlib import Path

import plain_fit as fit

originals = {}
for name, time in [("a.fit", 1_168_070_400), ("b.fit", 1_168_070_500), ("c.fit", 1_168_070_600)]:
    watch = fit.Watch()
    watch.add(fit.SAMPLE, time, [(fit.DISTANCE, fit.UINT32, 0)])
    originals[name] = watch.saved()
    Path(name).write_bytes(originals[name])


def join(names, out, *options):
    return subprocess.run([os.environ["PROGRAM"], *names, "-o", out, *options], capture_output=True, text=True)


def is_refusal_to_replace(out, code, message):
    advice = "name another output, or give --replace to replace it"
    return (code, message) == (2, f"runjoin: {out} is already a file: {advice}\n")


def assert_refused(names, out):
    result = join(names, out)
    assert is_refusal_to_replace(out, result.returncode, result.stderr), result
    result = join(names, out, "--replace")
    assert (result.returncode, result.stderr) == (2, "runjoin: --out names one of the recordings to join\n"), result
    assert all(Path(name).read_bytes() == file for name, file in originals.items())


os.mkdir("folder")
os.symlink(".", "here")
for name in originals:
    os.symlink(name, f"soft-{name}")
    os.link(name, f"hard-{name}")
    for alias in [f"soft-{name}", f"hard-{name}", f"here/{name}", f"folder/../{name}", os.path.abspath(name)]:
        assert_refused(originals, alias)
        assert_refused([alias if each == name else each for each in originals], name)

print("an output that isn't a file needs no --replace")
for options in [], ["--replace"]:
    assert join(originals, "folder", *options).returncode == 3
    assert join(originals, os.devnull, *options).returncode == 0

print("a link is followed, and the file that it leads to is only replaced if that's asked for")
os.symlink("folder/joined.fit", "link.fit")
assert join(originals, "link.fit").returncode == 0
joined = Path("folder/joined.fit").read_bytes()
result = join(["a.fit", "b.fit"], "link.fit")
assert is_refusal_to_replace("link.fit", result.returncode, result.stderr), result
assert Path("folder/joined.fit").read_bytes() == joined
assert join(["a.fit", "b.fit"], "link.fit", "--replace").returncode == 0
assert Path("link.fit").is_symlink() and Path("folder/joined.fit").read_bytes() != joined

print("a file that takes the name while a recording is being read is left alone")
os.mkfifo("slow.fit")
os.symlink("folder/late.fit", "link-to-late.fit")
for out in "late.fit", "link-to-late.fit":
    command = [os.environ["PROGRAM"], "slow.fit", "b.fit", "-o", out]
    with subprocess.Popen(command, stderr=subprocess.PIPE, text=True) as running:
        with open("slow.fit", "wb") as pipe:
            Path(out).write_bytes(b"mine")
            pipe.write(originals["a.fit"])
        _, message = running.communicate()
    assert is_refusal_to_replace(out, running.returncode, message), message
    assert Path(out).read_bytes() == b"mine"
