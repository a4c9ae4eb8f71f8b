#!/usr/bin/env python3
"""Checks on a real disk that $PROGRAM knows an original under any of its names, and replaces no other
file unless it's asked to."""
import os
from pathlib import Path

import plain_fit as fit
import program

originals = {}
for name, time in [("a.fit", fit.START), ("b.fit", fit.START + 100), ("c.fit", fit.START + 200)]:
    watch = fit.Watch()
    watch.add(fit.SAMPLE, time, [(fit.DISTANCE, fit.UINT32, 0)])
    originals[name] = watch.saved()
    Path(name).write_bytes(originals[name])


def is_refusal_to_replace(out, result):
    advice = "name another output, or give --replace to replace it"
    return (result.returncode, result.stderr) == (2, f"runjoin: {out} is already a file: {advice}\n")


def assert_refused(names, out):
    result = program.run(names, out)
    assert is_refusal_to_replace(out, result), result
    result = program.run(names, out, "--replace")
    assert (result.returncode, result.stderr) == (2, "runjoin: --out names one of the recordings to join\n"), result
    assert all(Path(name).read_bytes() == file for name, file in originals.items())


os.mkdir("folder")
os.symlink(".", "here")
for name in originals:
    os.symlink(name, f"soft-{name}")
    os.link(name, f"hard-{name}")
    for alias in [f"soft-{name}", f"hard-{name}", f"here/{name}", f"folder/../{name}", os.path.abspath(name)]:
        assert_refused(originals, alias)
        assert_refused([alias if each == name else each for each in originals], name)

print("an output that isn't a file needs no --replace")
for options in [], ["--replace"]:
    assert program.run(originals, "folder", *options).returncode == 3
    assert program.run(originals, os.devnull, *options).returncode == 0

print("a link is followed, and the file that it leads to is only replaced if that's asked for")
os.symlink("folder/joined.fit", "link.fit")
assert program.run(originals, "link.fit").returncode == 0
joined = Path("folder/joined.fit").read_bytes()
result = program.run(["a.fit", "b.fit"], "link.fit")
assert is_refusal_to_replace("link.fit", result), result
assert Path("folder/joined.fit").read_bytes() == joined
assert program.run(["a.fit", "b.fit"], "link.fit", "--replace").returncode == 0
assert Path("link.fit").is_symlink() and Path("folder/joined.fit").read_bytes() != joined

print("a file that takes the name while a recording is being read is left alone")
os.mkfifo("slow.fit")
os.symlink("folder/late.fit", "link-to-late.fit")
for out in "late.fit", "link-to-late.fit":
    running = program.start(["slow.fit", "b.fit"], out)
    with open("slow.fit", "wb") as pipe:
        Path(out).write_bytes(b"mine")
        pipe.write(originals["a.fit"])
    result = program.finish(running)
    assert is_refusal_to_replace(out, result), result
    assert Path(out).read_bytes() == b"mine"
