"""A slow, plain model of the rules in README.md and NOTES.md. It shares no code with the program."""
from collections import namedtuple
from datetime import datetime, timedelta
from fractions import Fraction

from plain_fit import SESSION_END, UINT32

Sample = namedtuple("Sample", "time distance heart_rate height piece", defaults=[None, None])
Pause = namedtuple("Pause", "start end cause")
Run = namedtuple("Run", "samples pauses")
Mark = namedtuple("Mark", "time trigger intensity")
File = namedtuple("File", "pieces marks watch has_silence has_fall")
Split = namedtuple("Split", "start end origin distance moving rates up down")
KILOMETER = 100_000


def read(recording):
    """Returns what should be found in one of made_up.py's recordings."""
    samples = [read_sample(each) for each in recording.samples]
    pauses = read_pauses(recording.presses, samples[-1].time)

    stretches = [samples[:1]]
    for before, sample in zip(samples, samples[1:]):
        if moving_time(pauses, before.time, sample.time) > 300:
            stretches.append([])
        stretches[-1].append(sample)
    pieces = [piece for stretch in stretches for piece in cut_at_falls(without_false_readings(stretch))]
    pieces = [[each._replace(piece=(recording.watch, at)) for each in piece] for at, piece in enumerate(pieces)]
    return File(
        [Run(held_level(piece), within(pauses, piece[0].time, piece[-1].time)) for piece in pieces],
        [read_mark(lap) for lap in recording.laps], recording.watch, len(stretches) > 1, len(pieces) > len(stretches))


def read_sample(sample):
    has_enhanced = sample.enhanced_altitude is not None and sample.enhanced_type == UINT32
    height = sample.enhanced_altitude if has_enhanced else sample.altitude
    return Sample(sample.time, sample.distance, sample.heart_rate or None, height)


def read_pauses(presses, end):
    """The times of the presses are those of a stop and a start in turn."""
    return [Pause(stop, start, "timer stopped") for stop, start in zip(presses[::2], presses[1::2] + [end])]


def read_mark(lap):
    has_length = lap.start is not None and lap.elapsed is not None and lap.elapsed_type == UINT32
    return Mark(lap.start + lap.elapsed // 1000 if has_length else lap.time, lap.trigger, lap.intensity)


def within(pauses, start, end):
    cut = [pause._replace(start=max(pause.start, start), end=min(pause.end, end)) for pause in pauses]
    return [pause for pause in cut if pause.start < pause.end]


def readings(samples):
    return [sample for sample in samples if sample.distance is not None]


def without_false_readings(samples):
    believed = []
    for at, sample in enumerate(samples):
        before, after = readings(believed), readings(samples[at + 1:])
        is_false = (before and after and sample.distance is not None
                    and before[-1].distance <= after[0].distance < sample.distance - 10_000)
        believed.append(sample._replace(distance=None) if is_false else sample)
    return believed


def cut_at_falls(samples):
    pieces = [[]]
    for at, sample in enumerate(samples):
        before, after = readings(samples[:at]), readings(samples[at:])
        if before and sample.distance is not None and before[-1].distance - sample.distance > 10_000:
            rises = [b.distance - a.distance for a, b in zip(after, after[1:]) if b.distance >= before[-1].distance]
            if not rises or rises[0] <= 10_000:
                pieces.append([])
        pieces[-1].append(sample)
    return pieces


def held_level(samples):
    return [
        sample if sample.distance is None
        else sample._replace(distance=max(each.distance for each in readings(samples[:at + 1])))
        for at, sample in enumerate(samples)]


def moving_time(pauses, start, end):
    return sum(not any(pause.start <= time < pause.end for pause in pauses) for time in range(start, end))


def odometer_at(run, time):
    before = [each for each in readings(run.samples) if each.time <= time]
    after = next((each for each in readings(run.samples) if each.time > time), None)
    if not before or not after:
        return (after or before[-1]).distance
    a = before[-1]
    pauses = run.pauses if moving_time(run.pauses, a.time, after.time) else []
    share = Fraction(moving_time(pauses, a.time, time), moving_time(pauses, a.time, after.time))
    return a.distance + int((after.distance - a.distance) * share)


def join(earlier, later):
    seam = earlier.samples[-1].time
    reached = (readings(earlier.samples) or [Sample(seam, 0, None)])[-1]
    added = [
        each if each.distance is None else each._replace(
            distance=reached.distance + each.distance - odometer_at(later, reached.time))
        for each in later.samples if each.time > seam]
    after = [Pause(seam, later.samples[0].time, "not recorded")]
    after += [pause._replace(start=max(pause.start, seam)) for pause in later.pauses]
    pauses = earlier.pauses + [pause for pause in after if pause.start < pause.end]
    return Run(earlier.samples + added, pauses)


def filled(run, later):
    known, reached = readings(later.samples), (readings(run.samples) or [Sample(0, 0, None)])[-1]
    times = [
        each.time for each in run.samples
        if known and known[0].time <= each.time <= known[-1].time and each.time > reached.time]
    if not times:
        return run
    origin = odometer_at(later, reached.time if reached.time >= known[0].time else times[0])
    return run._replace(samples=[
        each._replace(distance=reached.distance + odometer_at(later, each.time) - origin)
        if each.time in times else each
        for each in run.samples])


def pieces_of(files):
    return [piece for file in files for piece in file.pieces]


def rank(piece):
    return piece.samples[0].time, -piece.samples[-1].time


def in_joining_order(pieces):
    return sorted(pieces, key=rank)


def join_all(pieces):
    pieces = in_joining_order(pieces)
    run = pieces[0]
    for at, later in enumerate(pieces[1:], 1):
        earlier = max(pieces[:at], key=lambda each: each.samples[-1].time)
        run = join(run if readings(earlier.samples) else filled(run, later), later)
    return run


def has_sample_during(run, pieces):
    return any(pieces[0].samples[0].time <= each.time <= pieces[-1].samples[-1].time for each in run.samples)


def piece_of(mark, file):
    started = [each for each in file.pieces if mark.time is not None and each.samples[0].time <= mark.time]
    return started[-1] if started else None


def lap_ends(run, files):
    start, end, used = run.samples[0].time, run.samples[-1].time, {}
    order = in_joining_order(pieces_of(files))
    for file in files:
        for mark in file.marks:
            piece = piece_of(mark, file)
            if piece is None:
                continue
            time = min(mark.time, piece.samples[-1].time)
            if time == start or any(time <= each.samples[-1].time for each in order[:order.index(piece)]):
                continue
            if mark.trigger != SESSION_END or time == end:
                used.setdefault(time, mark._replace(time=time))
    used.setdefault(end, Mark(end, SESSION_END, None))
    return [used[time] for time in sorted(used)]


def is_inside_pause(run, time):
    return any(pause.start < time < pause.end for pause in run.pauses)


def heights(run):
    return [each for each in run.samples if each.height is not None and not is_inside_pause(run, each.time)]


def climb_by(run, time):
    """Returns the run's ascent and descent by then, in whole meters."""
    up, down, last, reference = 0, 0, None, None
    for each in [each for each in heights(run) if each.time <= time]:
        meters = Fraction(each.height, 5) - 500
        if not last or last.piece != each.piece or within(run.pauses, last.time, each.time):
            reference = meters
        elif abs(meters - reference) >= 3:
            up, down, reference = up + max(meters - reference, 0), down + max(reference - meters, 0), meters
        last = each
    return int(up), int(down)


def held(figure):
    return figure if figure is not None and figure < 0xFFFF else None


def splits_laps_and_total(run, ends):
    start, end, known = run.samples[0].time, run.samples[-1].time, readings(run.samples)
    paused = {time for pause in run.pauses for time in range(pause.start, pause.end)}
    clock = {start: 0}
    for time in range(start, end):
        clock[time + 1] = clock[time] + (time not in paused)

    first, last = (known[0].distance, known[-1].distance) if known else (0, 0)
    edges = [(start, first)]
    for distance in range(first - first % KILOMETER + KILOMETER, last, KILOMETER):
        a, b = next((a, b) for a, b in zip(known, known[1:]) if a.distance < distance <= b.distance)
        share = Fraction(distance - a.distance, b.distance - a.distance)
        due = clock[a.time] + round(share * (clock[b.time] - clock[a.time]))
        edges.append((next(time for time in range(a.time, b.time + 1) if clock[time] == due), distance))
    edges.append((end, last))

    def split(a, b, is_first):
        own = [
            each for each in run.samples
            if (is_first or each.time > a[0]) and each.time <= b[0] and not is_inside_pause(run, each.time)]
        rates = [each.heart_rate for each in own if each.heart_rate]
        climb = [None, None]
        if any(each.height is not None for each in own):
            before = (0, 0) if is_first else climb_by(run, a[0])
            climb = [held(through - so_far) for so_far, through in zip(before, climb_by(run, b[0]))]
        return Split(a[0], b[0], a[1], b[1] - a[1], clock[b[0]] - clock[a[0]], rates, *climb)

    def divided(points):
        return [split(a, b, i == 0) for i, (a, b) in enumerate(zip(points, points[1:]))]

    laps = divided(edges[:1] + [(each.time, odometer_at(run, each.time) if known else 0) for each in ends])
    return divided(edges), laps, split(edges[0], edges[-1], True)


def average(rates):
    return int(Fraction(sum(rates), len(rates)) + Fraction(1, 2)) if rates else None


def duration(seconds):
    hours, minutes = divmod(seconds // 60, 60)
    return f"{hours}:{minutes:02}:{seconds % 60:02}" if hours else f"{minutes}:{seconds % 60:02}"


def kilometers(centimeters):
    return f"{centimeters // KILOMETER}.{centimeters % KILOMETER // 100:03}"


def printed_lines(run, splits, laps, total, unused):
    def row(name, split):
        km = kilometers(split.distance) if readings(run.samples) else "-"
        pace = duration(round(Fraction(split.moving * KILOMETER, split.distance))) if split.distance else "-"
        paused = duration(split.end - split.start - split.moving)
        return f"{name} {km} {duration(split.moving)} {pace} {paused} {average(split.rates) or '-'}"

    lines = ["Split Km Moving Pace/km Paused Heart rate"]
    lines += [row(each.origin // KILOMETER + 1, each) for each in splits] + [row("Total", total)]
    if laps:
        lines += ["", "Lap Km Moving Pace/km Paused Heart rate Up Down"]
        for name, lap in [*enumerate(laps, 1), ("Total", total)]:
            lines.append(f"{row(name, lap)} {lap.up} {lap.down}".replace("None", "-"))

    lines += ["", "Paused at (UTC) Km Length Cause" if run.pauses else "No pauses."]
    for pause in run.pauses:
        so_far = [each for each in readings(run.samples) if each.time <= pause.start]
        km = kilometers(so_far[-1].distance) if so_far else "-"
        when = datetime(1989, 12, 31) + timedelta(seconds=pause.start)
        lines.append(f"{when} {km} {duration(pause.end - pause.start)} {pause.cause}")

    if unused:
        count = "1 sample" if unused == 1 else f"{unused} samples"
        lines += ["", f"The recordings overlap, so {count} of the later one went unused."]
    return lines
