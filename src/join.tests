import ./sketch { centimeters, pause_seconds, sample, seconds, track_of }

test "the distance carries on from where it stopped, whatever the watch restarted from" {
  restart = each(0, 7, 90_000)
  joined = join(
    track_of([sample(0, 0), sample(100, 300), sample(101, none)]),
    track_of([sample(200, none), sample(201, restart), sample(211, restart + 30)]),
  )
  expect seconds(joined) == [0, 100, 101, 200, 201, 211]
  expect centimeters(joined) == [some(0), 30_000, none, none, 30_000, 33_000]
  expect pause_seconds(joined) == [(101, 200)] and joined.pauses[0].cause is :not_recorded
}

test "an overlap is counted once, and isn't a pause" {
  joined = join(
    track_of([sample(0, 0), sample(90, 270), sample(100, 300, 150)]),
    track_of([sample(90, 0), sample(100, 31, 99), sample(110, 61, 152)]),
  )
  expect seconds(joined) == [0, 90, 100, 110]
  expect centimeters(joined) == [some(0), 27_000, 30_000, 33_000]
  expect joined.samples[2].heart_rate == 150 and joined.pauses.is_empty()
}

test "an overlap that ends between two samples keeps the share after it" {
  joined =
    join(track_of([sample(0, 0), sample(100, 300)]), track_of([sample(96, 0), sample(106, 30)]))
  expect centimeters(joined) == [some(0), 30_000, 31_800]
}

test "an overlap that ends beside a pause counts no stretch twice" {
  joined = join(
    track_of(List.filled_by(101, second => sample(second, 3 * second))),
    track_of([sample(90, 0), sample(160, 30), sample(170, 60)], [(100, 160)]),
  )
  expect centimeters(joined)[100..] == [some(30_000), 30_000, 33_000]
}

test "readings with no moving time between them are interpolated by the clock, rounding down" {
  joined = join(
    track_of([sample(0, 0), sample(100, 300)]),
    track_of([sample(98, 0), sample(101, 1)], [(98, 101)]),
  )
  expect centimeters(joined) == [some(0), 30_000, 30_034]
}

test "the later odometer covers a stretch in which the earlier one had gone quiet" {
  joined = join(
    track_of([sample(0, 0), sample(90, 270), sample(100, none)]),
    track_of([sample(80, 0), sample(90, 30), sample(100, 60), sample(110, 90)]),
  )
  expect centimeters(joined) == [some(0), 27_000, none, 33_000]
}

test "tracks that meet at one second have no gap" {
  joined = join(track_of([sample(0, 0), sample(9, 27)]), track_of([sample(9, 0), sample(10, 3)]))
  expect centimeters(joined) == [some(0), 2700, 3000] and joined.pauses.is_empty()
}

test "a track inside the other adds nothing" {
  whole = track_of([sample(0, 0), sample(100, 300)], [(10, 20)])
  expect join(whole, whole) == whole
  expect join(whole, track_of([sample(30, 0), sample(60, 500)], [(40, 50)])) == whole
}

test "timer pauses are kept, and in an overlap only the earlier track's" {
  earlier = track_of([sample(0, 0), sample(100, 300)], [(10, 20)])
  expect pause_seconds(join(earlier, track_of([sample(150, 0), sample(200, 9)], [(160, 170)])))
    == [(10, 20), (100, 150), (160, 170)]
  overlapping = track_of([sample(50, 0), sample(200, 9)], [(60, 70), (90, 120)])
  expect pause_seconds(join(earlier, overlapping)) == [(10, 20), (100, 120)]
}

test "a timer pause is kept however short or long it is" {
  length = each(1, 301, 86_400)
  joined = join(
    track_of([sample(0, 0), sample(100_000, 300)], [(10, 10 + length)]),
    track_of([sample(200_000, 0), sample(300_000, 300)], [(200_000, 200_000 + length)]),
  )
  expect pause_seconds(joined)
    == [(10, 10 + length), (100_000, 200_000), (200_000, 200_000 + length)]
  expect joined.pauses.map(pause => pause.cause) == [:timer_stopped, :not_recorded, :timer_stopped]
}

test "a track with no distances leaves the other's alone" {
  expect centimeters(join(track_of([sample(0, none)]), track_of([sample(5, 2), sample(6, 5)])))
    == [none, some(0), 300]
  expect centimeters(join(track_of([sample(0, 4)]), track_of([sample(5, none)])))
    == [some(400), none]
}

test "a track with no distances takes them from the later one's moving time, rounding down" {
  joined = all([
    track_of([0, 10, 12, 15, 21, 30].map(second => sample(second, none, 140))),
    track_of([sample(5, none), sample(8, 7), sample(22, 17), sample(35, none)], [(12, 20)]),
  ])
  expect centimeters(joined) == [none, some(0), 333, 333, 500, none, none]
  expect joined.samples.map(each => each.heart_rate) == [some(140), 140, 140, 140, 140, 140, none]
}

test "each piece within a track that has no distances counts on from the run so far" {
  joined = all([
    track_of([sample(0, 0), sample(10, 30)]),
    track_of(List.filled_by(7, i => sample(400 + 100 * i, none))),
    track_of([sample(400, 5), sample(500, 305)]),
    track_of([sample(900, 0), sample(1100, 600)]),
  ])
  expect centimeters(joined)
    == [some(0), 3000, 3000, 33_000, none, none, none, 33_000, 63_000, 93_000]
}

fn unmeasured(seconds: [Int]) -> Track { track_of(seconds.map(second => sample(second, none))) }

test "two pieces that overlap each other, within one that has no distances, count once" {
  joined = all([
    unmeasured([0, 10, 20, 30, 40, 50]),
    track_of([sample(10, 0), sample(35, 75)]),
    track_of([sample(each(15, 30), 500), sample(30, 530), sample(50, 610)]),
  ])
  expect centimeters(joined) == [none, some(0), 3000, 6000, 10_000, 14_000]
}

test "a track with no distances carries on from the one before it, by a third that spans both" {
  joined = all([
    track_of([sample(0, 0), sample(20, 60)]),
    unmeasured([10, 20, 30, 40]),
    track_of([sample(15, 0), sample(55, 160)]),
  ])
  expect centimeters(joined) == [some(0), 6000, 10_000, 14_000, 20_000]
}

test "a piece fills in nothing up to the run's last reading" {
  outer = unmeasured([0, 10, 20, 30, 40])
  inner = track_of([sample(5, none), sample(20, 0), sample(30, 30)])
  expect all([outer, inner, track_of([sample(10, 0), sample(each(15, 25, 30, 39), 900)])])
    == all([outer, inner])
}

test "a track that has a distance of its own isn't filled in" {
  earlier = track_of([sample(0, 0), sample(10, none), sample(20, none)])
  expect all([earlier, track_of([sample(10, 0), sample(20, 30)])]) == earlier
}

test "distances that FIT can't hold aren't filled in" {
  expect all([
    track_of([sample(0, 42_949_672)]),
    track_of([sample(400, none), sample(401, none)]),
    track_of([sample(400, 0), sample(401, 1)]),
  ]) fails TooFar {}
}

test "a total that FIT can't hold is refused" {
  expect join(
    track_of([sample(0, 42_949_672)]),
    track_of([sample(1, 0), sample(2, 1)]),
  ) fails TooFar {}
}

test "of two tracks that start together, the longer goes first" {
  (short, long) = (track_of([sample(0, 0)]), track_of([sample(0, 0), sample(1, 3)]))
  expect rank(long) < rank(short) < rank(track_of([sample(1, 0), sample(9, 3)]))
}

// One real run is recorded in two pieces, the second with its odometer back at zero.
test "two pieces give back the run, less only what neither saw" (
  strides: List<u8>,
  stop: u8,
  restart: u8,
) {
  var truth = [0] + strides.map(stride => Int(stride))
  for i in 1..truth.size { truth[i] += truth[i - 1] }
  (last, first) = (Int(stop) % truth.size, Int(restart) % truth.size)

  joined = join(
    track_of(List.filled_by(last + 1, i => sample(i, truth[i]))),
    track_of(List.filled_by(truth.size - first, i => {
      sample(first + i, truth[first + i] - truth[first])
    })),
  )

  unseen = if first > last { truth[first] - truth[last] } else { 0 }
  var expected = List<Sample>()
  for second, meters in truth {
    if second <= last {
      expected.push(sample(second, meters))
    } else if second >= first {
      expected.push(sample(second, meters - unseen))
    }
  }

  expect joined.samples == expected
}

data Second { rests: Bool, is_sampled: Bool }

// The runner does 3 m in each second that isn't a rest. The second recording starts before the
// first one stops, and has a sample only now and then.
test "an even pace gives the true distance, wherever the rests and the samples fall" (
  run: List<Second>,
  stop: u8,
  restart: u8,
) {
  var truth: List<Int> = [0], rests = List<(Int, Int)>()
  for at, second in run {
    truth.push(truth[at] + if second.rests { 0 } else { 3 })
    if second.rests { rests.push((at, at + 1)) }
  }

  last = Int(stop) % truth.size
  first = Int(restart) % (last + 1)
  sampled = List
    .filled_by(truth.size, at => at)
    .filter(at => at == first or at == run.size or (at > first and run[at].is_sampled))

  joined = join(
    track_of(List.filled_by(last + 1, at => sample(at, truth[at])), rests),
    track_of(sampled.map(at => sample(at, truth[at] - truth[first])), rests),
  )
  expect joined.samples == seconds(joined).map(at => sample(at, truth[at]))
}
