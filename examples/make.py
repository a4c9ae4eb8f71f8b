"""Makes the sample recordings in this folder: a run with a red light and two restarts."""
import random
import sys
from pathlib import Path

here = Path(__file__).parent
sys.path.append(str(here.parent / "test"))
import plain_fit as fit

rng = random.Random(1)


def run(watch, time, distance, seconds, has_strap=True, height=lambda second: None):
    watch.timer(time, True)
    for second in range(0, seconds + 1, 5):
        distance += rng.randrange(1450, 1800) if second else 0
        fields = [
            (fit.DISTANCE, fit.UINT32, distance),
            (fit.HEART_RATE, fit.UINT8, rng.randrange(140, 160) if has_strap else None),
            (fit.CADENCE, fit.UINT8, rng.randrange(84, 90)),
        ]
        if height(second) is not None:
            fields.append((fit.ALTITUDE, fit.UINT16, 5 * (500 + height(second))))
        watch.add(fit.SAMPLE, time + second, fields)
    return time + seconds, distance


before, after, last = fit.Watch(), fit.Watch(), fit.Watch()
for watch in before, after, last:
    watch.add(fit.FILE_ID, None, [(0, fit.ENUM, 4), (1, fit.UINT16, 255)])

time, distance = run(before, 1_167_897_600, 0, 420)
before.timer(time, False)
time, _ = run(before, time + 45, distance, 420)
time, _ = run(after, time + 134, 0, 840, has_strap=False)
after.timer(time, False)

# The last part goes over a hill, with a lap at its foot and at its top.
start = time + 80
time, _ = run(last, start, 0, 600, height=lambda second: 100 + max(0, 240 - abs(second - 360)) // 10)
last.timer(time, False)
for second in 120, 360:
    last.add(fit.LAP, start + second, [(24, fit.ENUM, 0)])

(here / "before.fit").write_bytes(before.interrupted())
(here / "after.fit").write_bytes(after.saved())
(here / "last.fit").write_bytes(last.saved())
