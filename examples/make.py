"""Makes the two sample recordings in this folder: a run with a red light and a restart."""
import random
import sys
from pathlib import Path

here = Path(__file__).parent
sys.path.append(str(here.parent / "test"))
import plain_fit as fit

rng = random.Random(1)


def run(watch, time, distance, seconds, has_strap=True):
    watch.timer(time, True)
    for second in range(0, seconds + 1, 5):
        distance += rng.randrange(1450, 1800) if second else 0
        watch.add(fit.SAMPLE, time + second, [
            (fit.DISTANCE, fit.UINT32, distance),
            (fit.HEART_RATE, fit.UINT8, rng.randrange(140, 160) if has_strap else None),
            (fit.CADENCE, fit.UINT8, rng.randrange(84, 90)),
        ])
    return time + seconds, distance


before, after = fit.Watch(), fit.Watch()
for watch in before, after:
    watch.add(fit.FILE_ID, None, [(0, fit.ENUM, 4), (1, fit.UINT16, 255)])

time, distance = run(before, 1_167_897_600, 0, 420)
before.timer(time, False)
time, _ = run(before, time + 45, distance, 420)
time, _ = run(after, time + 134, 0, 840, has_strap=False)
after.timer(time, False)

(here / "before.fit").write_bytes(before.interrupted())
(here / "after.fit").write_bytes(after.saved())
