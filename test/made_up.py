"""Makes up awkward recordings. They have pauses, silences, odometers that restart or dip, false and
missing readings, ties, every overlap, and laps and heights that are as awkward."""
from collections import namedtuple

import plain_fit as fit

# These say what the watch wrote, and slow_model.py says what that means.
Recording = namedtuple("Recording", "file watch samples presses laps")
Sample = namedtuple(
    "Sample", "time distance heart_rate altitude enhanced_type enhanced_altitude", defaults=[None] * 3)
Lap = namedtuple("Lap", "time start elapsed elapsed_type trigger intensity")


def add_sample(watch, time, distance, heart_rate, height):
    fields = [(fit.DISTANCE, fit.UINT32, distance), (fit.HEART_RATE, fit.UINT8, heart_rate)]
    sample = Sample(time, distance, heart_rate, *height)
    if height:
        fields[:0] = [
            (fit.ALTITUDE, fit.UINT16, sample.altitude),
            (fit.ENHANCED_ALTITUDE, sample.enhanced_type, sample.enhanced_altitude)]
    watch.add(fit.SAMPLE, time, fields)
    return sample


def any_height(rng):
    """Returns the last three fields of a Sample."""
    return (
        rng.choice([None, 3000, 3007, 3014, 3015, 3029, 3048]),
        rng.choice([fit.UINT32, fit.SINT32]),
        rng.choice([None] * 40 + [0, 3001, 3022, 3022, 400_000]))


def add_lap(rng, watch, now):
    """Adds a lap that ends around now, or doesn't say when."""
    end = now + rng.choice([0, 0, 0, 0, 1, -1, 5, 20, -40, 350, -5000])
    lap = Lap(
        time=rng.choice([end, end, now, None]),
        start=rng.choice([end - 60, end - 60, None]),
        elapsed=rng.choice([60_000, 60_999, None]),
        elapsed_type=rng.choice([fit.UINT32] * 5 + [fit.SINT32]),
        trigger=rng.choice([None, 0, 0, 2, fit.SESSION_END, fit.SESSION_END]),
        intensity=rng.choice([None, 0, 1, 2]))
    watch.add(fit.LAP, lap.time, [
        (2, fit.UINT32, lap.start), (7, lap.elapsed_type, lap.elapsed), (9, fit.UINT32, 123),
        (23, fit.ENUM, lap.intensity), (24, fit.ENUM, lap.trigger)])
    return lap


def recording(rng, extra_rng, watch_number):
    """`rng` draws the times, pauses, readings and heart rates. `extra_rng` draws the heights, laps and
    falls to zero that go on top. So a new kind of extra leaves each seed the run that it had."""
    watch = fit.Watch(rng.choice("<>"))
    watch.add(fit.FILE_ID, None, [(0, fit.ENUM, 4), (1, fit.UINT16, watch_number)])
    time = fit.START + rng.choice([0, 0, 1, 40, 400, 4000])
    odometer = rng.choice([0, 0, 7, 250_000])
    distance_chance = rng.choice([0, 0.7, 1, 1])
    height_chance, lap_chance = extra_rng.choice([0, 0.6, 1, 1]), extra_rng.choice([0, 0.3, 0.6])
    samples, presses, laps = [], [], []
    for _ in range(rng.choice([1, 2, 8, 30])):
        error = rng.choice([0] * 24 + [-900, -900, -900, 10_000, 10_001, 300_000])
        if extra_rng.random() < 0.03:
            odometer, error = extra_rng.choice([(0, 0), (odometer, -odometer)])
        shown = max(odometer + error, 0) if rng.random() < distance_chance else None
        rate = rng.choice([None, 0, 1, 254, rng.randrange(90, 190), rng.randrange(90, 190)])
        height = any_height(extra_rng) if extra_rng.random() < height_chance else ()
        samples.append(add_sample(watch, time, shown, rate, height))
        while extra_rng.random() < lap_chance:
            laps.append(add_lap(extra_rng, watch, time))

        time += rng.choice([0, 0, 1, 7])
        is_stopped = len(presses) % 2 == 1
        if rng.random() < (0.6 if is_stopped else 0.15):
            watch.timer(time, is_running=is_stopped)
            presses.append(time)
        time += rng.choice([0, 0, 1, 1, 1, 1, 31, 31, 32, 32, 40, 40, 300, 301, 400])
        odometer += rng.choice([0, 301, 25_000, 50_000, 230_000])

    file = watch.saved() if rng.random() < 0.5 else watch.interrupted()
    return Recording(file, watch_number, samples, presses, laps)
