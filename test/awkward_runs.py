#!/usr/bin/env python3
"""Joins awkward sets of two to five recordings with $PROGRAM, and compares the file and the printed
tables with a slow model of NOTES.md. They have pauses, silences, odometers that restart or dip, false
and missing readings, ties, every overlap, and laps and heights that are as awkward. Each set is
joined with both kinds of lap, and again in another order."""
import os
import random
from collections import namedtuple
from datetime import datetime, timedelta
from fractions import Fraction
from pathlib import Path

import plain_fit as fit
import program

Sample = namedtuple("Sample", "time distance heart_rate height piece", defaults=[None, None])
Pause = namedtuple("Pause", "start end cause")
Run = namedtuple("Run", "samples pauses")
Mark = namedtuple("Mark", "time trigger intensity")
File = namedtuple("File", "pieces marks watch has_silence has_fall")
Split = namedtuple("Split", "start end origin distance moving rates up down")
KILOMETER, SESSION_END = 100_000, 7


def make_up_height(rng):
    """Returns a sample's fields for its height, and the height that should be read from them."""
    plain = rng.choice([None, 3000, 3007, 3014, 3015, 3029, 3048])
    base = rng.choice([fit.UINT32, fit.SINT32])
    enhanced = rng.choice([None] * 40 + [0, 3001, 3022, 3022, 400_000])
    fields = [(fit.ALTITUDE, fit.UINT16, plain), (fit.ENHANCED_ALTITUDE, base, enhanced)]
    return fields, enhanced if enhanced is not None and base == fit.UINT32 else plain


def add_lap(rng, watch, now):
    """Adds a lap that ends around now, or doesn't say when, and returns its mark."""
    end = now + rng.choice([0, 0, 0, 0, 1, -1, 5, 20, -40, 350, -5000])
    stamp = rng.choice([end, end, now, None])
    start, elapsed = rng.choice([end - 60, end - 60, None]), rng.choice([60_000, 60_999, None])
    base = rng.choice([fit.UINT32] * 5 + [fit.SINT32])
    trigger, intensity = rng.choice([None, 0, 0, 2, SESSION_END, SESSION_END]), rng.choice([None, 0, 1, 2])
    watch.add(fit.LAP, stamp, [
        (2, fit.UINT32, start), (7, base, elapsed), (9, fit.UINT32, 123),
        (23, fit.ENUM, intensity), (24, fit.ENUM, trigger)])
    return Mark(end if start and elapsed and base == fit.UINT32 else stamp, trigger, intensity)


def record(rng, extra_rng, name, watch_number):
    """Saves a made-up recording, and returns what should be read from it."""
    watch = fit.Watch(rng.choice("<>"))
    watch.add(fit.FILE_ID, None, [(0, fit.ENUM, 4), (1, fit.UINT16, watch_number)])
    time = fit.START + rng.choice([0, 0, 1, 40, 400, 4000])
    odometer = rng.choice([0, 0, 7, 250_000])
    has_distance, stopped_at, samples, stops = rng.choice([0, 0.7, 1, 1]), None, [], []
    has_height, has_lap, marks = extra_rng.choice([0, 0.6, 1, 1]), extra_rng.choice([0, 0.3, 0.6]), []
    for _ in range(rng.choice([1, 2, 8, 30])):
        error = rng.choice([0] * 24 + [-900, -900, -900, 10_000, 10_001, 300_000])
        if extra_rng.random() < 0.03:
            odometer, error = extra_rng.choice([(0, 0), (odometer, -odometer)])
        shown = max(odometer + error, 0) if rng.random() < has_distance else None
        rate = rng.choice([None, 0, 1, 254, rng.randrange(90, 190), rng.randrange(90, 190)])
        fields, height = make_up_height(extra_rng) if extra_rng.random() < has_height else ([], None)
        watch.add(fit.SAMPLE, time, fields + [(fit.DISTANCE, fit.UINT32, shown), (fit.HEART_RATE, fit.UINT8, rate)])
        samples.append(Sample(time, shown, rate or None, height))
        while extra_rng.random() < has_lap:
            marks.append(add_lap(extra_rng, watch, time))

        time += rng.choice([0, 0, 1, 7])
        if rng.random() < (0.15 if stopped_at is None else 0.6):
            watch.timer(time, stopped_at is not None)
            if stopped_at is not None:
                stops.append((stopped_at, time))
            stopped_at = time if stopped_at is None else None
        time += rng.choice([0, 0, 1, 1, 1, 1, 31, 31, 32, 32, 40, 40, 300, 301, 400])
        odometer += rng.choice([0, 301, 25_000, 50_000, 230_000])

    Path(name).write_bytes(watch.saved() if rng.random() < 0.5 else watch.interrupted())
    last = samples[-1].time
    if stopped_at is not None:
        stops.append((stopped_at, last))
    pauses = [Pause(start, end, "timer stopped") for start, end in stops]

    stretches = [samples[:1]]
    for before, sample in zip(samples, samples[1:]):
        if moving_time(pauses, before.time, sample.time) > 300:
            stretches.append([])
        stretches[-1].append(sample)
    pieces = [piece for stretch in stretches for piece in cut_at_falls(without_false_readings(stretch))]
    pieces = [[each._replace(piece=(watch_number, at)) for each in piece] for at, piece in enumerate(pieces)]
    return File(
        [Run(held_level(piece), within(pauses, piece[0].time, piece[-1].time)) for piece in pieces],
        marks, watch_number, len(stretches) > 1, len(pieces) > len(stretches))


def within(pauses, start, end):
    cut = [pause._replace(start=max(pause.start, start), end=min(pause.end, end)) for pause in pauses]
    return [pause for pause in cut if pause.start < pause.end]


def readings(samples):
    return [sample for sample in samples if sample.distance is not None]


def without_false_readings(samples):
    believed = []
    for at, sample in enumerate(samples):
        before, after = readings(believed), readings(samples[at + 1:])
        is_false = (before and after and sample.distance is not None
                    and before[-1].distance <= after[0].distance < sample.distance - 10_000)
        believed.append(sample._replace(distance=None) if is_false else sample)
    return believed


def cut_at_falls(samples):
    pieces = [[]]
    for at, sample in enumerate(samples):
        before, after = readings(samples[:at]), readings(samples[at:])
        if before and sample.distance is not None and before[-1].distance - sample.distance > 10_000:
            rises = [b.distance - a.distance for a, b in zip(after, after[1:]) if b.distance >= before[-1].distance]
            if not rises or rises[0] <= 10_000:
                pieces.append([])
        pieces[-1].append(sample)
    return pieces


def held_level(samples):
    return [
        sample if sample.distance is None
        else sample._replace(distance=max(each.distance for each in readings(samples[:at + 1])))
        for at, sample in enumerate(samples)]


def moving_time(pauses, start, end):
    return sum(not any(pause.start <= time < pause.end for pause in pauses) for time in range(start, end))


def odometer_at(run, time):
    before = [each for each in readings(run.samples) if each.time <= time]
    after = next((each for each in readings(run.samples) if each.time > time), None)
    if not before or not after:
        return (after or before[-1]).distance
    a = before[-1]
    pauses = run.pauses if moving_time(run.pauses, a.time, after.time) else []
    share = Fraction(moving_time(pauses, a.time, time), moving_time(pauses, a.time, after.time))
    return a.distance + int((after.distance - a.distance) * share)


def join(earlier, later):
    seam = earlier.samples[-1].time
    reached = (readings(earlier.samples) or [Sample(seam, 0, None)])[-1]
    added = [
        each if each.distance is None else each._replace(
            distance=reached.distance + each.distance - odometer_at(later, reached.time))
        for each in later.samples if each.time > seam]
    after = [Pause(seam, later.samples[0].time, "not recorded")]
    after += [pause._replace(start=max(pause.start, seam)) for pause in later.pauses]
    pauses = earlier.pauses + [pause for pause in after if pause.start < pause.end]
    return Run(earlier.samples + added, pauses)


def filled(run, later):
    known, reached = readings(later.samples), (readings(run.samples) or [Sample(0, 0, None)])[-1]
    times = [
        each.time for each in run.samples
        if known and known[0].time <= each.time <= known[-1].time and each.time > reached.time]
    if not times:
        return run
    origin = odometer_at(later, reached.time if reached.time >= known[0].time else times[0])
    return run._replace(samples=[
        each._replace(distance=reached.distance + odometer_at(later, each.time) - origin)
        if each.time in times else each
        for each in run.samples])


def pieces_of(files):
    return [piece for file in files for piece in file.pieces]


def rank(piece):
    return piece.samples[0].time, -piece.samples[-1].time


def in_joining_order(pieces):
    return sorted(pieces, key=rank)


def join_all(pieces):
    pieces = in_joining_order(pieces)
    run = pieces[0]
    for at, later in enumerate(pieces[1:], 1):
        earlier = max(pieces[:at], key=lambda each: each.samples[-1].time)
        run = join(run if readings(earlier.samples) else filled(run, later), later)
    return run


def has_sample_during(run, pieces):
    return any(pieces[0].samples[0].time <= each.time <= pieces[-1].samples[-1].time for each in run.samples)


def piece_of(mark, file):
    started = [each for each in file.pieces if mark.time is not None and each.samples[0].time <= mark.time]
    return started[-1] if started else None


def lap_ends(run, files):
    start, end, used = run.samples[0].time, run.samples[-1].time, {}
    order = in_joining_order(pieces_of(files))
    for file in files:
        for mark in file.marks:
            piece = piece_of(mark, file)
            if piece is None:
                continue
            time = min(mark.time, piece.samples[-1].time)
            if time == start or any(time <= each.samples[-1].time for each in order[:order.index(piece)]):
                continue
            if mark.trigger != SESSION_END or time == end:
                used.setdefault(time, mark._replace(time=time))
    used.setdefault(end, Mark(end, SESSION_END, None))
    return [used[time] for time in sorted(used)]


def is_inside_pause(run, time):
    return any(pause.start < time < pause.end for pause in run.pauses)


def heights(run):
    return [each for each in run.samples if each.height is not None and not is_inside_pause(run, each.time)]


def climb_by(run, time):
    """Returns the run's ascent and descent by then, in whole meters."""
    up, down, last, reference = 0, 0, None, None
    for each in [each for each in heights(run) if each.time <= time]:
        meters = Fraction(each.height, 5) - 500
        if not last or last.piece != each.piece or within(run.pauses, last.time, each.time):
            reference = meters
        elif abs(meters - reference) >= 3:
            up, down, reference = up + max(meters - reference, 0), down + max(reference - meters, 0), meters
        last = each
    return int(up), int(down)


def held(figure):
    return figure if figure is not None and figure < 0xFFFF else None


def splits_laps_and_total(run, ends):
    start, end, known = run.samples[0].time, run.samples[-1].time, readings(run.samples)
    paused = {time for pause in run.pauses for time in range(pause.start, pause.end)}
    clock = {start: 0}
    for time in range(start, end):
        clock[time + 1] = clock[time] + (time not in paused)

    first, last = (known[0].distance, known[-1].distance) if known else (0, 0)
    marks = [(start, first)]
    for mark in range(first - first % KILOMETER + KILOMETER, last, KILOMETER):
        a, b = next((a, b) for a, b in zip(known, known[1:]) if a.distance < mark <= b.distance)
        share = Fraction(mark - a.distance, b.distance - a.distance)
        due = clock[a.time] + round(share * (clock[b.time] - clock[a.time]))
        marks.append((next(time for time in range(a.time, b.time + 1) if clock[time] == due), mark))
    marks.append((end, last))

    def split(a, b, is_first):
        own = [
            each for each in run.samples
            if (is_first or each.time > a[0]) and each.time <= b[0] and not is_inside_pause(run, each.time)]
        rates = [each.heart_rate for each in own if each.heart_rate]
        climb = [None, None]
        if any(each.height is not None for each in own):
            before = (0, 0) if is_first else climb_by(run, a[0])
            climb = [held(through - so_far) for so_far, through in zip(before, climb_by(run, b[0]))]
        return Split(a[0], b[0], a[1], b[1] - a[1], clock[b[0]] - clock[a[0]], rates, *climb)

    def divided(marks):
        return [split(a, b, i == 0) for i, (a, b) in enumerate(zip(marks, marks[1:]))]

    laps = divided(marks[:1] + [(each.time, odometer_at(run, each.time) if known else 0) for each in ends])
    return divided(marks), laps, split(marks[0], marks[-1], True)


def average(rates):
    return int(Fraction(sum(rates), len(rates)) + Fraction(1, 2)) if rates else None


def check_file(file, first_watch, run, splits, ends, total):
    watch, samples, events, laps, session = fit.read(file)
    assert watch[1] == first_watch
    assert [each[:3] for each in run.samples] == [
        (each[fit.TIME], each[fit.DISTANCE], each[fit.HEART_RATE]) for each in samples]

    starts = [total.start] + [pause.end for pause in run.pauses]
    stops = [pause.start for pause in run.pauses] + [total.end]
    assert [(each[fit.TIME], each[1]) for each in events] == [
        event for start, stop in zip(starts, stops) for event in [(start, 0), (stop, 4)]]

    def summary(split):
        distance = split.distance if readings(run.samples) else None
        speed = split.distance * 10 // split.moving if distance is not None and split.moving else None
        return [split.start, split.end, (split.end - split.start) * 1000, split.moving * 1000,
                distance, average(split.rates), max(split.rates, default=None), held(speed), split.up, split.down]

    assert [[lap[n] for n in (2, fit.TIME, 7, 8, 9, 15, 16, 13, 21, 22)] for lap in laps] == list(map(summary, splits))
    assert [session[n] for n in (2, fit.TIME, 7, 8, 9, 16, 17, 14, 22, 23)] == summary(total)
    assert [(lap[24], lap[23]) for lap in laps] == [(each.trigger, each.intensity) for each in ends]
    assert session[26] == len(laps)


def duration(seconds):
    hours, minutes = divmod(seconds // 60, 60)
    return f"{hours}:{minutes:02}:{seconds % 60:02}" if hours else f"{minutes}:{seconds % 60:02}"


def kilometers(centimeters):
    return f"{centimeters // KILOMETER}.{centimeters % KILOMETER // 100:03}"


def printed_lines(run, splits, laps, total, unused):
    def row(name, split):
        km = kilometers(split.distance) if readings(run.samples) else "-"
        pace = duration(round(Fraction(split.moving * KILOMETER, split.distance))) if split.distance else "-"
        paused = duration(split.end - split.start - split.moving)
        return f"{name} {km} {duration(split.moving)} {pace} {paused} {average(split.rates) or '-'}"

    lines = ["Split Km Moving Pace/km Paused Heart rate"]
    lines += [row(each.origin // KILOMETER + 1, each) for each in splits] + [row("Total", total)]
    if laps:
        lines += ["", "Lap Km Moving Pace/km Paused Heart rate Up Down"]
        for name, lap in [*enumerate(laps, 1), ("Total", total)]:
            lines.append(f"{row(name, lap)} {lap.up} {lap.down}".replace("None", "-"))

    lines += ["", "Paused at (UTC) Km Length Cause" if run.pauses else "No pauses."]
    for pause in run.pauses:
        so_far = [each for each in readings(run.samples) if each.time <= pause.start]
        km = kilometers(so_far[-1].distance) if so_far else "-"
        when = datetime(1989, 12, 31) + timedelta(seconds=pause.start)
        lines.append(f"{when} {km} {duration(pause.end - pause.start)} {pause.cause}")

    if unused:
        count = "1 sample" if unused == 1 else f"{unused} samples"
        lines += ["", f"The recordings overlap, so {count} of the later one went unused."]
    return lines


def join_afresh(names, options):
    Path("out.fit").unlink(missing_ok=True)
    return program.run(names, "out.fit", *options)


def try_files(seed, count):
    print("seed", seed, "with", count, "files")
    rng = random.Random(seed)
    extra_rng = random.Random(-1 - seed)
    names = [f"{letter}.fit" for letter in "abcde"[:count]]
    files = [record(rng, extra_rng, name, number) for number, name in enumerate(names, 1)]
    pieces = pieces_of(files)
    run = join_all(pieces)
    ends = lap_ends(run, files)
    splits, laps, total = splits_laps_and_total(run, ends)
    unused = sum(len(each.samples) for each in pieces) - len(run.samples)
    lost = [name for name, file in zip(names, files) if not has_sample_during(run, file.pieces)]
    has_tie = len({(each.samples[0].time, each.samples[-1].time) for each in pieces}) < len(pieces)

    for options in [], ["--laps", "watch"]:
        result = join_afresh(names, options)

        def warned_of(word):
            return [line.split(": ")[2] for line in result.stderr.splitlines() if word in line]

        assert warned_of("5 minutes") == [name for name, file in zip(names, files) if file.has_silence], result.stderr
        assert warned_of("odometer") == [name for name, file in zip(names, files) if file.has_fall], result.stderr
        assert warned_of("lap") == [
            name for name, file in zip(names, files)
            if options and not all(piece_of(mark, file) for mark in file.marks)], result.stderr
        if lost:
            refusal = result.stderr.splitlines()[-1]
            assert result.returncode == 1 and not Path("out.fit").exists(), result
            assert refusal.startswith(f"runjoin: {lost[0]}: ") and "would be lost" in refusal, result
            continue

        assert result.returncode == 0, result.stderr
        saved = Path("out.fit").read_bytes()
        written = (laps, ends) if options else (splits, [Mark(None, None, None)] * len(splits))
        check_file(saved, min(files, key=lambda file: rank(file.pieces[0])).watch, run, *written, total)
        printed = [" ".join(line.split()) for line in result.stdout.splitlines()]
        assert printed == printed_lines(run, splits, laps if options else None, total, unused), result.stdout

        if not has_tie:
            reordered = join_afresh(rng.sample(names[1:], count - 1) + names[:1], options)
            assert reordered.stdout == result.stdout and Path("out.fit").read_bytes() == saved, reordered


for seed in range(int(os.environ.get("SEEDS", 700))):
    try_files(seed, 2)
    try_files(seed, 3 + seed % 3)
