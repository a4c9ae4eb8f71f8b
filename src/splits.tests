import ./sketch { sample, track_of, zero }

// Gives each split's meters, moving seconds and paused seconds.
fn outline(run: Track) -> List<(Int, Int, Int)> {
  by_kilometer(run).map(split => (split.distance() / 100, split.moving, split.paused()))
}

test "a kilometer that ends between two samples is timed in proportion" {
  expect outline(track_of([sample(0, 0), sample(290, 990), sample(300, 1040), sample(420, 1500)]))
    == [(1000, 292, 0), (500, 128, 0)]
  expect outline(track_of([sample(0, 0), sample(700, 3500)]))
    == [(1000, 200, 0), (1000, 200, 0), (1000, 200, 0), (500, 100, 0)]
}

test "a pause doesn't count toward a split's time" {
  expect outline(track_of([sample(0, 0), sample(700, 2000)], [(100, 200)]))
    == [(1000, 300, 100), (1000, 300, 0)]
}

test "a pause that starts on a whole kilometer belongs to the next split" {
  run = track_of(
    [sample(0, 0), sample(300, 1000), sample(400, 1000), sample(430, 1100)],
    [(300, 400)],
  )
  expect outline(run) == [(1000, 300, 0), (100, 30, 100)]
}

test "a run that ends on a whole kilometer has no empty split after it" {
  expect outline(track_of([sample(0, 0), sample(300, 1000), sample(305, 1000)])) == [(1000, 305, 0)]
}

test "an odometer that starts late is split at its own kilometers" {
  expect outline(track_of([sample(0, 5800), sample(120, 6200)])) == [(200, 60, 0), (200, 60, 0)]
}

test "a run with no distances, or one sample, is one split" {
  expect outline(track_of([sample(0, none), sample(60, none)])) == [(0, 60, 0)]
  expect outline(track_of([sample(0, 1000)])) == [(0, 0, 0)]
}

test "a split's heart rate leaves out missing readings, and those taken in a pause" {
  run = track_of(
    [
      sample(0, 0, 140),
      sample(100, 400, none),
      sample(150, 400, 80),
      sample(300, 1000, 150),
      sample(600, 2000, none),
      sample(700, 2300, 170),
    ],
    [(100, 200)],
  )
  expect by_kilometer(run).map(split => split.pulse?.average) == [some(145), none, some(170)]
  expect whole_run(run).pulse == Pulse { average: 153, highest: 170 }
}

type Meters = Int where 0 <= it <= 2500
data Stride { seconds: u8, meters: Meters?, pause: (u8, u8)? }

test "the splits add up to the run" (strides: List<Stride>) {
  var samples: List<Sample> = [sample(0, 0)], pauses = List<(Int, Int)>(), now = 0, meters = 0
  for stride in strides {
    if stride.pause is some((delay, length)) { pauses.push((now + delay, now + delay + length)) }
    now += stride.seconds
    meters += stride.meters else 0
    samples.push(sample(now, if stride.meters is none { none } else { meters }))
  }

  run = track_of(samples, pauses)
  splits = by_kilometer(run)
  paused = run.pauses.sum(pause => pause.end - pause.start)
  expect splits.size == max(meters.ceil_div(1000), 1)
  expect splits[..splits.size - 1].all(split => split.distance() == kilometer)
  expect splits.all(split => split.moving >= 0 and split.paused() >= 0)
  expect splits.sum(split => split.distance()) == meters * 100
  expect splits.sum(split => split.paused()) == paused
  expect splits.sum(split => split.moving) == now - paused
  expect whole_run(run).moving == now - paused and whole_run(run).to.time == zero + now
}
