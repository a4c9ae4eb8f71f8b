#!/usr/bin/env python3
"""Joins awkward sets of two to five recordings with $PROGRAM, and compares the file and the printed
tables with the slow model's. Each set is joined with both kinds of lap, and again in another order."""
import os
import random
from pathlib import Path

import made_up
import plain_fit as fit
import program
import slow_model as model


def check_file(file, first_watch, run, splits, ends, total):
    watch, samples, events, laps, session = fit.read(file)
    assert watch[1] == first_watch
    assert [each[:3] for each in run.samples] == [
        (each[fit.TIME], each[fit.DISTANCE], each[fit.HEART_RATE]) for each in samples]

    starts = [total.start] + [pause.end for pause in run.pauses]
    stops = [pause.start for pause in run.pauses] + [total.end]
    assert [(each[fit.TIME], each[1]) for each in events] == [
        event for start, stop in zip(starts, stops) for event in [(start, 0), (stop, 4)]]

    def summary(split):
        distance = split.distance if model.readings(run.samples) else None
        speed = split.distance * 10 // split.moving if distance is not None and split.moving else None
        return [split.start, split.end, (split.end - split.start) * 1000, split.moving * 1000,
                distance, model.average(split.rates), max(split.rates, default=None),
                model.held(speed), split.up, split.down]

    assert [[lap[n] for n in (2, fit.TIME, 7, 8, 9, 15, 16, 13, 21, 22)] for lap in laps] == list(map(summary, splits))
    assert [session[n] for n in (2, fit.TIME, 7, 8, 9, 16, 17, 14, 22, 23)] == summary(total)
    assert [(lap[24], lap[23]) for lap in laps] == [(each.trigger, each.intensity) for each in ends]
    assert session[26] == len(laps)


def join_afresh(names, options):
    Path("out.fit").unlink(missing_ok=True)
    return program.run(names, "out.fit", *options)


def try_files(seed, count):
    print("seed", seed, "with", count, "files")
    rng = random.Random(seed)
    extra_rng = random.Random(-1 - seed)
    names = [f"{letter}.fit" for letter in "abcde"[:count]]
    recordings = [made_up.recording(rng, extra_rng, number) for number in range(1, count + 1)]
    for name, recording in zip(names, recordings):
        Path(name).write_bytes(recording.file)

    files = [model.read(recording) for recording in recordings]
    pieces = model.pieces_of(files)
    run = model.join_all(pieces)
    ends = model.lap_ends(run, files)
    splits, laps, total = model.splits_laps_and_total(run, ends)
    unused = sum(len(each.samples) for each in pieces) - len(run.samples)
    lost = [name for name, file in zip(names, files) if not model.has_sample_during(run, file.pieces)]
    has_tie = len({(each.samples[0].time, each.samples[-1].time) for each in pieces}) < len(pieces)

    for options in [], ["--laps", "watch"]:
        result = join_afresh(names, options)

        def warned_of(word):
            return [line.split(": ")[2] for line in result.stderr.splitlines() if word in line]

        assert warned_of("5 minutes") == [name for name, file in zip(names, files) if file.has_silence], result.stderr
        assert warned_of("odometer") == [name for name, file in zip(names, files) if file.has_fall], result.stderr
        assert warned_of("lap") == [
            name for name, file in zip(names, files)
            if options and not all(model.piece_of(mark, file) for mark in file.marks)], result.stderr
        if lost:
            refusal = result.stderr.splitlines()[-1]
            assert result.returncode == 1 and not Path("out.fit").exists(), result
            assert refusal.startswith(f"runjoin: {lost[0]}: ") and "would be lost" in refusal, result
            continue

        assert result.returncode == 0, result.stderr
        saved = Path("out.fit").read_bytes()
        written = (laps, ends) if options else (splits, [model.Mark(None, None, None)] * len(splits))
        check_file(saved, min(files, key=lambda file: model.rank(file.pieces[0])).watch, run, *written, total)
        printed = [" ".join(line.split()) for line in result.stdout.splitlines()]
        assert printed == model.printed_lines(run, splits, laps if options else None, total, unused), result.stdout

        if not has_tie:
            reordered = join_afresh(rng.sample(names[1:], count - 1) + names[:1], options)
            assert reordered.stdout == result.stdout and Path("out.fit").read_bytes() == saved, reordered


for seed in range(int(os.environ.get("SEEDS", 700))):
    try_files(seed, 2)
    try_files(seed, 3 + seed % 3)
