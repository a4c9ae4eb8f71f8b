// Divides a run at each whole kilometer of its odometer, or at given times.
part proofs/splits

import ./fit/timestamps { Time }
import ./odometer { Odometer, shown_at }
import ./pulse { Pulse }
import ./stopwatch { Stopwatch, moving_between, moving_time_is_bounded }
import ./track { HeartRate, Pause, Reading, Sample, Track, never_overlap }

pub const kilometer = 100_000

// A stretch of the run. `moving` is in seconds. The odometer's readings are in centimeters, and are
// both zero in a run that has no distances.
pub data Split { from: Reading, to: Reading, moving: Int, pulse: Pulse? }

pub fn Split.distance(self) -> Int { @to.distance - @from.distance }
pub fn Split.elapsed(self) -> Int { @to.time - @from.time }
pub fn Split.paused(self) -> Int { @elapsed() - @moving }

// In millimeters a second of moving time, rounded down.
pub fn Split.speed(self) -> Int? {
  claim (result is none) == (@moving <= 0)
  claim if result is some(speed) and @distance() >= 0 {
    speed * @moving <= @distance() * 10 < (speed + 1) * @moving
  }

  if @moving > 0 { @distance() * 10 / @moving } else { none }
}

pub fn whole_run(run: Track) -> Split {
  claim result.from == start_line(run) and result.to == finish_line(run)
  claim result.elapsed() - result.moving == run.pauses.sum(pause => pause.end - pause.start)
  claim is_timed(result, run.pauses) and result.moving >= 0 and result.distance() >= 0
  claim has_pulse_of(result, run.samples, run.pauses)

  proof moving_time_is_bounded(run.pauses, run.start(), run.end())
  measure(start_line(run), finish_line(run), run.samples, Stopwatch.new(run))
}

pub fn by_kilometer(run: Track) -> List<Split> {
  claim divides(result, run)

  // Each split ends at the next whole kilometer, unless the run ends first.
  claim every split in result {
    split.to.distance == min(next_kilometer(split.from.distance), finish_line(run).distance)
  }

  // Each kilometer ends when the readings on either side of it say that it does.
  claim every i in 0..result.size - 1 { is_on_pace(result[i].to, run.readings(), run.pauses) }

  // None is empty, unless the whole run is.
  claim result.size == 1 or every split in result { split.distance() > 0 }

  stopwatch = Stopwatch.new(run)
  var ends = kilometer_crossings(run, stopwatch)
  ends.push(finish_line(run))
  divide(run, ends, stopwatch)
}

// There's a split that ends at each of the times, and the last of those is the run's end.
pub fn ending_at(run: Track, times: [Time]) -> List<Split> {
  require times.is_sorted(), times.last() == run.end(), run.start() <= times[0]
  claim divides(result, run)
  claim result.size == times.size and every i, split in result {
    split.to.time == times[i] and split.to.distance == shown_at(run, times[i])
  }

  odometer = Odometer.new(run)
  prove every i in 1..times.size { odometer.shown(times[i - 1]) <= odometer.shown(times[i]) } by {
    odometer.never_falls(times[i - 1], times[i])
  }

  divide(run, times.map(time => Reading { time, distance: odometer.at(time) }), Stopwatch.new(run))
}

pub spec fn divides(splits: [Split], run: Track) -> Bool {
  whole = whole_run(run)

  // The splits cover the run from start to finish, and each begins where the one before it ends.
  splits.size > 0
    and splits[0].from == start_line(run)
    and splits[splits.size - 1].to == finish_line(run)
    and (every i in 1..splits.size { splits[i].from == splits[i - 1].to })
    // A split's paused time is the part of the pauses that falls within it, and the rest is moving.
    and (every split in splits { is_timed(split, run.pauses) })
    // No time or distance is negative.
    and (every split in splits {
      0 <= split.moving <= split.elapsed() and split.distance() >= 0
    })
    // They add up to the run.
    and splits.sum(split => split.moving) == whole.moving
    and splits.sum(split => split.to.time - split.from.time - split.moving) == whole.paused()
    and splits.sum(split => split.to.distance - split.from.distance) == whole.distance()
    // Each sample's heart rate counts toward just one split.
    and every i, split in splits {
      has_pulse_of(split, samples_in(run, split, i == 0), run.pauses)
    }
}

fn divide(run: Track, ends: [Reading], stopwatch: Stopwatch) -> List<Split> {
  proved require stopwatch.follows(run) and ends.last() == finish_line(run)
  proved require every i, to in ends {
    from = if i == 0 { start_line(run) } else { ends[i - 1] }
    from.time <= to.time and from.distance <= to.distance
  }

  claim divides(result, run)
  claim result.size == ends.size and every i, split in result { split.to == ends[i] }

  // A sample that's exactly between two splits belongs to the earlier.
  var splits = List<Split>(), from = start_line(run), rest = run.samples[..]
  for at, to in ends {
    invariant splits.size == at and from == if at == 0 { start_line(run) } else { ends[at - 1] }
    invariant every i in 0..at {
      splits[i].to == ends[i]
        and splits[i].from == if i == 0 { start_line(run) } else { ends[i - 1] }
    }

    invariant every split in splits {
      is_timed(split, run.pauses) and 0 <= split.moving <= split.elapsed()
    }

    invariant splits.sum(split => split.moving)
      == moving_between(run.pauses, run.start(), from.time)
    invariant splits.sum(split => split.to.time - split.from.time - split.moving)
      == from.time - run.start() - splits.sum(split => split.moving)
    invariant splits.sum(split => split.to.distance - split.from.distance)
      == from.distance - start_line(run).distance
    invariant rest == run.samples[if at == 0 { 0 } else { count_by(run, from.time) }..]
    invariant every i, split in splits {
      has_pulse_of(split, samples_in(run, split, i == 0), run.pauses)
    }

    proof moving_time_is_bounded(run.pauses, from.time, to.time)
    count = rest.partition_point(sample => sample.time <= to.time)
    prove count == count_by(run, to.time) - (run.samples.size - rest.size)
    splits.push(measure(from, to, rest[..count], stopwatch))
    from = to
    rest = rest[count..]
  }

  splits
}

fn start_line(run: Track) -> Reading {
  claim result.time == run.samples[0].time
  claim result.distance == (run.readings().first()?.distance else 0)

  first = run.samples.first_where(sample => sample.distance is not none)
  Reading { time: run.start(), distance: first?.distance else 0 }
}

fn finish_line(run: Track) -> Reading {
  claim result.time == run.samples[run.samples.size - 1].time
  claim result.distance == (run.readings().last()?.distance else 0)

  Reading { time: run.end(), distance: run.last_reading?.distance else 0 }
}

// Returns when each whole kilometer between the start and the finish was reached.
fn kilometer_crossings(run: Track, stopwatch: Stopwatch) -> List<Reading> {
  proved require stopwatch.follows(run)
  spec first = next_kilometer(start_line(run).distance)
  claim every k, crossing in result {
    crossing.distance == first + k * kilometer and crossing.distance < finish_line(run).distance
  }

  claim finish_line(run).distance <= first + result.size * kilometer
  claim every crossing in result { run.start() <= crossing.time <= run.end() }
  claim every k in 1..result.size { result[k - 1].time <= result[k].time }
  claim every crossing in result { is_on_pace(crossing, run.readings(), run.pauses) }

  readings = run.readings()
  finish = finish_line(run).distance

  var crossings = List<Reading>(), next = (start_line(run).distance / kilometer + 1) * kilometer
  for i in 1..readings.size {
    invariant next == first + crossings.size * kilometer

    while next <= readings[i].distance and next < finish {
      // The last one is before these two readings, or else was timed between them as this will be.
      invariant if crossings.last() is some(crossing) {
        crossing.time <= readings[i - 1].time
          or is_crossing(crossing, readings[i - 1], readings[i], run.pauses)
      }

      time = crossing_time(readings[i - 1], readings[i], next, stopwatch)
      spec crossing = Reading { time, distance: next }
      prove if crossings.last() is some(previous) and previous.time > readings[i - 1].time {
        previous.time <= time
      } by {
        crossings_are_in_order(
          crossings[crossings.size - 1],
          crossing,
          readings[i - 1],
          readings[i],
          run.pauses,
        )
      }

      crossings.push(Reading { time, distance: next })
      next += kilometer
    }
  }

  crossings
}

// Assumes an even pace over the moving time between two readings, and rounds to a second.
fn crossing_time(before: Reading, after: Reading, distance: Int, stopwatch: Stopwatch) -> Time {
  require before.distance < distance <= after.distance
  proved require stopwatch.start <= before.time <= after.time
  claim before.time <= result <= after.time
  claim is_crossing(Reading { time: result, distance }, before, after, stopwatch.pauses())

  spec pauses = stopwatch.pauses()
  proof moving_time_is_bounded(pauses, before.time, after.time)
  (start, end) = (stopwatch.moving_at(before.time), stopwatch.moving_at(after.time))
  share = (end - start).mul_div(
    distance - before.distance,
    after.distance - before.distance,
    :half_even,
  ) else panic("a share is no more than the whole")

  prove 0 <= share <= end - start
  spec first = stopwatch.time_at(start + share)
  proof if first < before.time { moving_time_is_bounded(pauses, first, before.time) }
  proof if first > after.time { moving_time_is_bounded(pauses, after.time, first - 1) }

  // If `before` is in or at the end of a pause, the stopwatch showed its time earlier too.
  max(stopwatch.time_at(start + share), before.time)
}

fn measure(from: Reading, to: Reading, samples: [Sample], stopwatch: Stopwatch) -> Split {
  claim result.from == from and result.to == to
  claim is_timed(result, stopwatch.pauses())
  claim has_pulse_of(result, samples, stopwatch.pauses())

  rates =
    samples.map(each => if stopwatch.is_paused_at(each.time) { none } else { each.heart_rate })
  moving = stopwatch.moving_at(to.time) - stopwatch.moving_at(from.time)
  Split { from, to, moving, pulse: pulse.summarize(rates) }
}

spec fn next_kilometer(distance: Int) -> Int { (distance / 100_000 + 1) * 100_000 }

spec fn is_timed(split: Split, pauses: [Pause]) -> Bool {
  split.moving == moving_between(pauses, split.from.time, split.to.time)
}

// A sample between two splits belongs to the earlier, and the first split has those at its start
// too.
spec fn samples_in(run: Track, split: Split, is_first: Bool) -> [Sample] {
  first = if is_first { 0 } else { count_by(run, split.from.time) }
  run.samples[first..max(first, count_by(run, split.to.time))]
}

// How many samples were taken at or before `time`.
spec fn count_by(run: Track, time: Int) -> Int {
  claim 0 <= result <= run.samples.size
  claim every i, sample in run.samples { (i < result) == (sample.time <= time) }

  run.samples.find_where(sample => sample.time > time) else run.samples.size
}

// Whether a split's heart rate is that of these samples, without those taken inside a pause.
spec fn has_pulse_of(split: Split, samples: [Sample], pauses: [Pause]) -> Bool {
  opaque
  pulse.summarizes(split.pulse, samples.map(sample => counted_rate(sample, pauses)))
}

spec fn counted_rate(sample: Sample, pauses: [Pause]) -> HeartRate? {
  if any pause in pauses { pause.start < sample.time < pause.end } {
    none
  } else {
    sample.heart_rate
  }
}

spec fn is_on_pace(crossing: Reading, readings: [Reading], pauses: [Pause]) -> Bool {
  any i in 1..readings.size { is_crossing(crossing, readings[i - 1], readings[i], pauses) }
}

// Whether `crossing` is within half a second of an even pace between two readings, leaving out
// pauses. Of the times in a pause, only the first will do.
spec fn is_crossing(crossing: Reading, before: Reading, after: Reading, pauses: [Pause]) -> Bool {
  opaque
  before.distance < crossing.distance <= after.distance
    and before.time <= crossing.time <= after.time
    and is_rounded_share(
      moving_between(pauses, before.time, crossing.time),
      moving_between(pauses, before.time, after.time),
      crossing.distance - before.distance,
      after.distance - before.distance,
    )
    and (crossing.time == before.time
      or moving_between(pauses, crossing.time - 1, crossing.time) > 0)
}

// Whether `share` is the nearest number to `amount * part / whole`.
spec fn is_rounded_share(share: Int, amount: Int, part: Int, whole: Int) -> Bool {
  -whole <= 2 * (share * whole - amount * part) <= whole
}
