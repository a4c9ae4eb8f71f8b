import ./join
import ./sketch { at_height, sample, track_of, with_marks, zero }

fn steady() -> Track { track_of([sample(0, 0), sample(100, 300), sample(200, 600)]) }

// Gives the second at which each lap ends, and its trigger.
fn endings(run: Track) -> List<(Int, Int?)> {
  of(run, :watch).list.map(lap => (lap.split.to.time - zero, lap.trigger.map(code => Int(code))))
}

test "laps run through the marks in order of time, and the last ends the session" {
  expect endings(steady()) == [(200, some(7))]
  expect endings(with_marks(with_marks(steady(), [150], 2), [0, 50]))
    == [(50, none), (150, some(2)), (200, some(7))]
}

test "a mark at the last second ends the last lap" {
  expect endings(with_marks(steady(), [200], 0)) == [(200, some(0))]
  expect endings(with_marks(steady(), [200])) == [(200, none)]
}

test "of the marks in one second the first counts, once any session end is left out" {
  expect endings(
    with_marks(with_marks(with_marks(steady(), [50, 90, 200], 7), [50, 200], 2), [50], 0)
  ) == [(50, some(2)), (200, some(7))]
}

test "a run of one second is one lap" {
  run = with_marks(track_of([sample(0, 0), sample(0, 5)]), [0], 0)
  expect endings(run) == [(0, some(7))] and of(run, :watch).list[0].split.distance() == 500
}

test "the distance at a mark goes by moving time, or is the nearest reading" {
  run = track_of([sample(0, none), sample(10, 50), sample(110, 200), sample(120, none)], [(20, 70)])
  laps = of(with_marks(run, [5, 40, 80, 115]), :watch).list
  expect laps.map(lap => (lap.split.distance() / 100, lap.split.moving, lap.split.paused()))
    == [(0, 5, 0), (30, 15, 20), (30, 10, 30), (90, 35, 0), (0, 5, 0)]
}

test "a heart rate on a mark belongs to the lap that ends there" {
  run = track_of([sample(0, 0, 100), sample(10, 30, 120), sample(20, 60, 180)])
  expect of(with_marks(run, [10, 15]), :watch).list.map(lap => lap.split.pulse?.average)
    == [some(110), none, 180]
}

type Seconds = Int where 0 <= it <= 3
data Stride { seconds: Seconds, meters: u8, height: u8?, is_paused: Bool, ends_lap: Bool }
type Strides = List<Stride> where it.size <= 20

// The altimeter starts out by `error`, and is out by that much more after each pause.
fn piece_of(strides: [Stride], start: Int, error: Int) -> Track {
  var samples = [at_height(sample(start, 0), error)].list(), pauses = List<(Int, Int)>()
  var ends = List<Int>(), now = start, meters = 0
  for stride in strides {
    if stride.is_paused and stride.seconds > 0 { pauses.push((now, now + stride.seconds)) }
    now += stride.seconds
    meters += stride.meters
    height = stride.height.map(known => Int(known) + error * (pauses.size + 1))
    samples.push(at_height(sample(now, meters), height))
    if stride.ends_lap { ends.push(now) }
  }

  with_marks(track_of(samples, pauses), ends)
}

test "an altimeter that jumps in a pause or a restart changes no lap" (
  a: Strides,
  b: Strides,
  delay: Seconds,
) {
  (kind, start) = (each(LapKind.all), 10 * delay)
  steady_run = join.all([piece_of(a, 0, 0), piece_of(b, start, 0)])
  jumpy_run = join.all([piece_of(a, 0, 100), piece_of(b, start, 2900)])
  expect of(jumpy_run, kind) == of(steady_run, kind)
}
