#!/usr/bin/env python3
"""Records made-up runs in pieces, joins them with $PROGRAM, and checks every sample that comes out."""
import os
import random
from collections import namedtuple
from pathlib import Path

import plain_fit as fit
import program
from plain_fit import START

Moment = namedtuple("Moment", "time distance heart_rate latitude")


def make_run(rng, count, steps):
    time, distance, run = START + rng.randrange(32), 0, []
    for _ in range(count):
        heart_rate = rng.choice([None, 0] + [rng.randrange(90, 190)] * 8)
        run.append(Moment(time, distance, heart_rate, rng.randrange(-2**30, 2**30)))
        step = rng.choice(steps)
        time += step
        distance += step * rng.randrange(200, 400)
    return run


def record(name, piece, order, is_saved):
    watch = fit.Watch(order)
    watch.add(fit.FILE_ID, None, [(0, fit.ENUM, 4)])
    watch.timer(piece[0].time, True)
    for moment in piece:
        fields = [
            (0, fit.SINT32, moment.latitude),
            (fit.DISTANCE, fit.UINT32, moment.distance - piece[0].distance),
        ]
        if moment.heart_rate is not None:
            fields.append((fit.HEART_RATE, fit.UINT8, moment.heart_rate))
        watch.add(fit.SAMPLE, moment.time, fields)
    Path(name).write_bytes(watch.saved() if is_saved else watch.interrupted())


def join(names, out, *options):
    """Returns the joined file."""
    result = program.run(names, out, "--replace", *options)
    assert result.returncode == 0, result.stderr
    return Path(out).read_bytes()


def check(file, run, pieces):
    """Each piece is a range of positions in the run that a watch recorded."""
    expected, gaps, unseen, last = [], [], 0, -1
    for piece in pieces:
        if 0 <= last < piece[0]:
            unseen += run[piece[0]].distance - run[last].distance
            gaps.append((run[last].time, run[piece[0]].time))
        for moment in run[max(last + 1, piece[0]):piece[-1] + 1]:
            expected.append(moment._replace(
                distance=moment.distance - unseen, heart_rate=moment.heart_rate or None))
        last = max(last, piece[-1])

    _, samples, events, laps, session = fit.read(file)
    assert expected == [
        Moment(each[fit.TIME], each[fit.DISTANCE], each[fit.HEART_RATE], each[0]) for each in samples]

    edges = [expected[0].time, *(time for gap in gaps for time in gap), expected[-1].time]
    assert [(each[fit.TIME], each[1]) for each in events] == [
        (time, 4 * (i % 2)) for i, time in enumerate(edges)]

    elapsed = expected[-1].time - expected[0].time
    moving = elapsed - sum(end - start for start, end in gaps)
    for field, total in [(7, elapsed * 1000), (8, moving * 1000), (9, expected[-1].distance)]:
        assert session[field] == sum(lap[field] for lap in laps) == total

    rates = [moment.heart_rate for moment in expected if moment.heart_rate]
    assert abs(session[16] - sum(rates) / len(rates)) <= 0.5 if rates else session[16] is None


def try_pieces(rng, run, pieces):
    """Joins the pieces all at once, and then in stages, where any third is joined to the program's own output."""
    names = [f"piece{i}.fit" for i in range(len(pieces))]
    for name, piece in zip(names, pieces):
        record(name, run[piece.start:piece.stop], rng.choice("<>"), rng.random() < 0.5)

    check(join(rng.sample(names, len(names)), "at-once.fit"), run, pieces)

    so_far = names[0]
    for name in names[1:]:
        file = join(rng.sample([so_far, name], 2), f"up-to-{name}")
        so_far = f"up-to-{name}"
    check(file, run, pieces)


def short_runs_in_two_or_three_pieces():
    for seed in range(100):
        print("seed", seed)
        rng = random.Random(seed)
        run = make_run(rng, 300, [1, 1, 1, 5, 31, 32, 33, 64])
        starts = [0] + sorted(rng.sample(range(1, 300), rng.choice([1, 2])))
        try_pieces(rng, run, [range(start, rng.randrange(start, 300) + 1) for start in starts])


def a_table_that_cannot_be_printed():
    run = make_run(random.Random(0), 300, [1])
    names = ["first.fit", "second.fit"]
    record(names[0], run[:100], "<", False)
    record(names[1], run[200:], "<", True)

    reading_end, writing_end = os.pipe()
    os.close(reading_end)
    result = program.run(names, "unprinted.fit", stdout=writing_end)
    assert result.returncode == 3 and "saved, but not its table" in result.stderr, result
    assert Path("unprinted.fit").read_bytes() == join(names, "printed.fit")


def a_sample_each_second_for_48_hours():
    rng = random.Random(0)
    try_pieces(rng, make_run(rng, 172_800, [1]), [range(0, 86_000), range(86_400, 172_800)])


def run_of_13_800_pieces():
    """That's as many restarts as fit in 49 days. Returns the run, and its pieces of ten samples."""
    run = [Moment(START + 310 * (i // 10) + i % 10, 300 * i, None, 0) for i in range(138_000)]
    return run, [range(at, at + 10) for at in range(0, len(run), 10)]


def many_pieces_in_two_files_or_in_a_file_each():
    run, pieces = run_of_13_800_pieces()
    record("first.fit", run[:69_000], "<", True)
    record("second.fit", run[69_000:], "<", True)
    file = join(["first.fit", "second.fit"], "restarts.fit")
    check(file, run, pieces)

    names = [f"{piece.start}.fit" for piece in pieces]
    for name, piece in zip(names, pieces):
        record(name, run[piece.start:piece.stop], "<", True)
    assert join(random.Random(0).sample(names, len(names)), "many.fit") == file


def many_pieces_within_a_recording_that_has_no_distances():
    run, pieces = run_of_13_800_pieces()
    record("pieces.fit", run, "<", True)
    times = range(START - 10, run[-1].time, 10)
    watch = fit.Watch()
    for time in sorted({*times, *(run[piece[-1]].time for piece in pieces)}):
        watch.add(fit.SAMPLE, time, [(fit.HEART_RATE, fit.UINT8, 140)])
    Path("unmeasured.fit").write_bytes(watch.saved())

    session = fit.read(join(["unmeasured.fit", "pieces.fit"], "filled.fit")).session
    assert session[9] == 9 * 300 * 13_800 and session[8] == (run[-1].time - times[0]) * 1000, session


def more_laps_than_fit_can_count():
    """The two recordings overlap, on a steady slope."""
    for name, start, height in ("low.fit", START, 0), ("high.fit", START + 30_000, 1_000_000):
        watch = fit.Watch()
        for i in range(40_001):
            watch.add(fit.SAMPLE, start + i, [
                (fit.DISTANCE, fit.UINT32, 300 * i), (fit.ENHANCED_ALTITUDE, fit.UINT32, height + i)])
        for i in reversed(range(40_001)):
            watch.add(fit.LAP, start + i, [(24, fit.ENUM, 0)])
        Path(name).write_bytes(watch.saved())

    *_, laps, session = fit.read(join(["low.fit", "high.fit"], "laps.fit", "--laps", "watch"))
    assert [(lap[fit.TIME], lap[9], lap[13]) for lap in laps] == [(START + i, 300, 3000) for i in range(1, 70_001)]
    assert sum(lap[21] for lap in laps) == session[22] == 3 * (40_000 // 15 + 29_999 // 15) and session[26] is None


def an_odometer_that_restarts_100_000_times():
    """It never gets back to its old level."""
    watch = fit.Watch()
    for i in range(200_000):
        watch.add(fit.SAMPLE, START + i, [(fit.DISTANCE, fit.UINT32, 20_000 * (100_000 - i // 2) + 300 * (i % 2))])
    Path("falls.fit").write_bytes(watch.saved())

    session = fit.read(join(["falls.fit", "falls.fit"], "fallen.fit")).session
    assert session[9] == 300 * 100_000 and session[8] == 1000 * 100_000, session


def a_timer_with_100_000_pauses_from_last_to_first():
    watch = fit.Watch()
    for i in range(100_001):
        watch.add(fit.SAMPLE, START + 3 * i, [(fit.DISTANCE, fit.UINT32, 300 * i)])
    for i in reversed(range(100_000)):
        watch.timer(START + 3 * i + 1, False)
        watch.timer(START + 3 * i + 3, True)
    Path("rests.fit").write_bytes(watch.interrupted())

    session = fit.read(join(["rests.fit", "rests.fit"], "rested.fit")).session
    assert session[9] == 300 * 100_000 and session[8] == 1000 * 100_000, session


CASES = [
    short_runs_in_two_or_three_pieces,
    a_table_that_cannot_be_printed,
    a_sample_each_second_for_48_hours,
    many_pieces_in_two_files_or_in_a_file_each,
    many_pieces_within_a_recording_that_has_no_distances,
    more_laps_than_fit_can_count,
    an_odometer_that_restarts_100_000_times,
    a_timer_with_100_000_pauses_from_last_to_first,
]

for case in CASES:
    print(case.__name__)
    case()
