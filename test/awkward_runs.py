#!/usr/bin/env python3
"""Joins awkward pairs of recordings with $PROGRAM, and compares the file and the printed tables
with a slow model of NOTES.md. They have pauses, silences, dips, false and missing readings, ties and
every overlap."""
import os
import random
import subprocess
from collections import namedtuple
from datetime import datetime, timedelta
from fractions import Fraction
from pathlib import Path

import plain_fit as fit

Sample = namedtuple("Sample", "time distance heart_rate")
Pause = namedtuple("Pause", "start end cause")
Run = namedtuple("Run", "samples pauses watch")
Split = namedtuple("Split", "start end origin distance moving rates")
START, KILOMETER = 1_168_070_400, 100_000


def record(rng, name, watch_number):
    """Saves a made-up recording, and returns the pieces that should be read from it."""
    watch = fit.Watch(rng.choice("<>"))
    watch.add(fit.FILE_ID, None, [(0, fit.ENUM, 4), (1, fit.UINT16, watch_number)])
    time = START + rng.choice([0, 0, 1, 40, 400, 4000])
    odometer = rng.choice([0, 0, 7, 250_000])
    has_distance, stopped_at, samples, stops = rng.choice([0, 0.7, 1, 1]), None, [], []
    for _ in range(rng.choice([1, 2, 8, 30])):
        error = rng.choice([0] * 24 + [-900, -900, -900, 10_000, 10_001, 300_000])
        shown = max(odometer + error, 0) if rng.random() < has_distance else None
        rate = rng.choice([None, 0, 1, 254, rng.randrange(90, 190), rng.randrange(90, 190)])
        watch.add(fit.SAMPLE, time, [(fit.DISTANCE, fit.UINT32, shown), (fit.HEART_RATE, fit.UINT8, rate)])
        samples.append(Sample(time, shown, rate or None))

        time += rng.choice([0, 0, 1, 7])
        if rng.random() < (0.15 if stopped_at is None else 0.6):
            watch.timer(time, stopped_at is not None)
            if stopped_at is not None:
                stops.append((stopped_at, time))
            stopped_at = time if stopped_at is None else None
        time += rng.choice([0, 0, 1, 1, 1, 1, 31, 31, 32, 32, 40, 40, 300, 301, 400])
        odometer += rng.choice([0, 301, 25_000, 50_000, 230_000])

    Path(name).write_bytes(watch.saved() if rng.random() < 0.5 else watch.interrupted())
    last = samples[-1].time
    if stopped_at is not None:
        stops.append((stopped_at, last))
    pauses = [Pause(start, end, "timer stopped") for start, end in stops]

    pieces = [samples[:1]]
    for before, sample in zip(samples, samples[1:]):
        if moving_time(pauses, before.time, sample.time) > 300:
            pieces.append([])
        pieces[-1].append(sample)
    return [Run(mended(piece), within(pauses, piece[0].time, piece[-1].time), watch_number) for piece in pieces]


def within(pauses, start, end):
    cut = [pause._replace(start=max(pause.start, start), end=min(pause.end, end)) for pause in pauses]
    return [pause for pause in cut if pause.start < pause.end]


def readings(samples):
    return [sample for sample in samples if sample.distance is not None]


def mended(samples):
    """Leaves out the false readings, and then holds the rest at their highest so far."""
    believed = []
    for at, sample in enumerate(samples):
        before, after = readings(believed), readings(samples[at + 1:])
        is_false = (before and after and sample.distance is not None
                    and before[-1].distance <= after[0].distance < sample.distance - 10_000)
        believed.append(sample._replace(distance=None) if is_false else sample)
    return [
        sample if sample.distance is None
        else sample._replace(distance=max(each.distance for each in readings(believed[:at + 1])))
        for at, sample in enumerate(believed)]


def moving_time(pauses, start, end):
    return sum(not any(pause.start <= time < pause.end for pause in pauses) for time in range(start, end))


def odometer_at(run, time):
    before = [each for each in readings(run.samples) if each.time <= time]
    after = next((each for each in readings(run.samples) if each.time > time), None)
    if not before or not after:
        return (after or before[-1]).distance
    a = before[-1]
    pauses = run.pauses if moving_time(run.pauses, a.time, after.time) else []
    share = Fraction(moving_time(pauses, a.time, time), moving_time(pauses, a.time, after.time))
    return a.distance + int((after.distance - a.distance) * share)


def join(earlier, later):
    seam = earlier.samples[-1].time
    reached = (readings(earlier.samples) or [Sample(seam, 0, None)])[-1]
    added = [
        each if each.distance is None else each._replace(
            distance=reached.distance + each.distance - odometer_at(later, reached.time))
        for each in later.samples if each.time > seam]
    after = [Pause(seam, later.samples[0].time, "not recorded")]
    after += [pause._replace(start=max(pause.start, seam)) for pause in later.pauses]
    pauses = earlier.pauses + [pause for pause in after if pause.start < pause.end]
    return Run(earlier.samples + added, pauses, earlier.watch)


def filled(run, later):
    known = readings(later.samples)
    so_far = max((each.distance for each in readings(run.samples)), default=0)
    times = [each.time for each in run.samples if known and known[0].time <= each.time <= known[-1].time]
    return run._replace(samples=[
        each._replace(distance=so_far + odometer_at(later, each.time) - odometer_at(later, times[0]))
        if each.time in times else each
        for each in run.samples])


def join_all(pieces):
    pieces = sorted(pieces, key=lambda each: (each.samples[0].time, -each.samples[-1].time))
    run = pieces[0]
    for at, later in enumerate(pieces[1:], 1):
        earlier = max(pieces[:at], key=lambda each: each.samples[-1].time)
        run = join(run if readings(earlier.samples) else filled(run, later), later)
    return run


def has_sample_during(run, pieces):
    return any(pieces[0].samples[0].time <= each.time <= pieces[-1].samples[-1].time for each in run.samples)


def splits_and_total(run):
    start, end, known = run.samples[0].time, run.samples[-1].time, readings(run.samples)
    paused = {time for pause in run.pauses for time in range(pause.start, pause.end)}
    clock = {start: 0}
    for time in range(start, end):
        clock[time + 1] = clock[time] + (time not in paused)

    first, last = (known[0].distance, known[-1].distance) if known else (0, 0)
    marks = [(start, first)]
    for mark in range(first - first % KILOMETER + KILOMETER, last, KILOMETER):
        a, b = next((a, b) for a, b in zip(known, known[1:]) if a.distance < mark <= b.distance)
        share = Fraction(mark - a.distance, b.distance - a.distance)
        due = clock[a.time] + round(share * (clock[b.time] - clock[a.time]))
        marks.append((next(time for time in range(a.time, b.time + 1) if clock[time] == due), mark))
    marks.append((end, last))

    def split(a, b, is_first):
        rates = [
            each.heart_rate for each in run.samples
            if each.heart_rate and (is_first or each.time > a[0]) and each.time <= b[0]
            and not any(pause.start < each.time < pause.end for pause in run.pauses)]
        return Split(a[0], b[0], a[1], b[1] - a[1], clock[b[0]] - clock[a[0]], rates)

    splits = [split(a, b, i == 0) for i, (a, b) in enumerate(zip(marks, marks[1:]))]
    return splits, split(marks[0], marks[-1], True)


def average(rates):
    return int(Fraction(sum(rates), len(rates)) + Fraction(1, 2)) if rates else None


def check_file(file, run, splits, total):
    messages = fit.read(file)
    [watch], samples, events, laps, [session] = (
        [values for each, values in messages if each == kind]
        for kind in (fit.FILE_ID, fit.SAMPLE, fit.EVENT, fit.LAP, fit.SESSION))
    assert watch[1] == run.watch
    assert run.samples == [(each[fit.TIME], each[fit.DISTANCE], each[fit.HEART_RATE]) for each in samples]

    starts = [total.start] + [pause.end for pause in run.pauses]
    stops = [pause.start for pause in run.pauses] + [total.end]
    assert [(each[fit.TIME], each[1]) for each in events] == [
        event for start, stop in zip(starts, stops) for event in [(start, 0), (stop, 4)]]

    def summary(split):
        distance = split.distance if readings(run.samples) else None
        return [split.start, split.end, (split.end - split.start) * 1000, split.moving * 1000,
                distance, average(split.rates), max(split.rates, default=None)]

    assert [[lap[n] for n in (2, fit.TIME, 7, 8, 9, 15, 16)] for lap in laps] == list(map(summary, splits))
    assert [session[n] for n in (2, fit.TIME, 7, 8, 9, 16, 17)] == summary(total)


def duration(seconds):
    hours, minutes = divmod(seconds // 60, 60)
    return f"{hours}:{minutes:02}:{seconds % 60:02}" if hours else f"{minutes}:{seconds % 60:02}"


def kilometers(centimeters):
    return f"{centimeters // KILOMETER}.{centimeters % KILOMETER // 100:03}"


def printed_lines(run, splits, total, unused):
    lines = ["Split Km Moving Pace/km Paused Heart rate"]
    for name, split in [(each.origin // KILOMETER + 1, each) for each in splits] + [("Total", total)]:
        km = kilometers(split.distance) if readings(run.samples) else "-"
        pace = duration(round(Fraction(split.moving * KILOMETER, split.distance))) if split.distance else "-"
        paused = duration(split.end - split.start - split.moving)
        lines.append(f"{name} {km} {duration(split.moving)} {pace} {paused} {average(split.rates) or '-'}")

    lines += ["", "Paused at (UTC) Km Length Cause" if run.pauses else "No pauses."]
    for pause in run.pauses:
        so_far = [each for each in readings(run.samples) if each.time <= pause.start]
        km = kilometers(so_far[-1].distance) if so_far else "-"
        when = datetime(1989, 12, 31) + timedelta(seconds=pause.start)
        lines.append(f"{when} {km} {duration(pause.end - pause.start)} {pause.cause}")

    if unused:
        count = "1 sample" if unused == 1 else f"{unused} samples"
        lines += ["", f"The recordings overlap, so {count} of the later one went unused."]
    return lines


for seed in range(int(os.environ.get("PAIRS", 700))):
    print("seed", seed)
    rng = random.Random(seed)
    pair = [record(rng, "a.fit", 1), record(rng, "b.fit", 2)]
    result = subprocess.run(
        [os.environ["PROGRAM"], "a.fit", "b.fit", "-o", "out.fit"], capture_output=True, text=True)

    assert result.stderr.count("restart") == sum(len(pieces) > 1 for pieces in pair), result.stderr
    run = join_all(pair[0] + pair[1])
    if not all(has_sample_during(run, each) for each in pair):
        assert result.returncode == 1 and "would be lost" in result.stderr, result
        continue

    assert result.returncode == 0, result.stderr
    splits, total = splits_and_total(run)
    check_file(Path("out.fit").read_bytes(), run, splits, total)
    unused = sum(len(each.samples) for each in pair[0] + pair[1]) - len(run.samples)
    printed = [" ".join(line.split()) for line in result.stdout.splitlines()]
    assert printed == printed_lines(run, splits, total, unused), result.stdout
