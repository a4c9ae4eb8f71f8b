// Divides a run at each whole kilometer of its odometer.
import ./fit/timestamps { Time }
import ./pulse { Pulse }
import ./stopwatch { Stopwatch }
import ./track { Reading, Sample, Track }

pub const kilometer = 100_000

// A stretch of the run. `moving` is in seconds. The odometer's readings are in centimeters, and are
// both zero in a run that has no distances.
pub data Split { from: Reading, to: Reading, moving: Int, pulse: Pulse? }

pub fn Split.distance(self) -> Int { @to.distance - @from.distance }
pub fn Split.elapsed(self) -> Int { @to.time - @from.time }
pub fn Split.paused(self) -> Int { @elapsed() - @moving }

pub fn whole_run(run: Track) -> Split {
  claim result.from == start_line(run) and result.to == finish_line(run)

  measure(start_line(run), finish_line(run), run.samples, Stopwatch.new(run))
}

pub fn by_kilometer(run: Track) -> List<Split> {
  // The splits cover the run from start to finish, and each begins where the one before it ends.
  claim result.size > 0
  claim result[0].from == start_line(run) and result[result.size - 1].to == finish_line(run)
  claim every i in 1..result.size { result[i].from == result[i - 1].to }

  stopwatch = Stopwatch.new(run)
  var ends = kilometer_marks(run, stopwatch)
  ends.push(finish_line(run))

  // A sample that's exactly on a mark belongs to the split that ends there.
  var splits = List<Split>(), from = start_line(run), rest = run.samples[..]
  for at, to in ends {
    invariant splits.size == at and from == if at == 0 { start_line(run) } else { ends[at - 1] }
    invariant every i in 0..at {
      splits[i].to == ends[i]
        and splits[i].from == if i == 0 { start_line(run) } else { ends[i - 1] }
    }

    count = rest.partition_point(sample => sample.time <= to.time)
    splits.push(measure(from, to, rest[..count], stopwatch))
    from = to
    rest = rest[count..]
  }

  splits
}

fn start_line(run: Track) -> Reading {
  claim result.time == run.samples[0].time

  first = run.samples.first_where(sample => sample.distance is not none)
  Reading { time: run.start(), distance: first?.distance else 0 }
}

fn finish_line(run: Track) -> Reading {
  claim result.time == run.samples[run.samples.size - 1].time

  Reading { time: run.end(), distance: run.last_reading_by(run.end())?.distance else 0 }
}

// Returns when each whole kilometer between the start and the finish was reached.
fn kilometer_marks(run: Track, stopwatch: Stopwatch) -> List<Reading> {
  readings = run.readings()
  finish = finish_line(run).distance

  var marks = List<Reading>(), next = (start_line(run).distance / kilometer + 1) * kilometer
  for i in 1..readings.size {
    while next <= readings[i].distance and next < finish {
      time = crossing_time(readings[i - 1], readings[i], next, stopwatch)
      marks.push(Reading { time, distance: next })
      next += kilometer
    }
  }

  marks
}

// Assumes an even pace over the moving time between two readings, and rounds to a second.
fn crossing_time(before: Reading, after: Reading, distance: Int, stopwatch: Stopwatch) -> Time {
  require before.distance < distance <= after.distance

  (start, end) = (stopwatch.moving_at(before.time), stopwatch.moving_at(after.time))
  share = (end - start).mul_div(
    distance - before.distance,
    after.distance - before.distance,
    :half_even,
  ) else panic("a share is no more than the whole")

  // If `before` is in or at the end of a pause, the stopwatch showed its time earlier too.
  max(stopwatch.time_at(start + share), before.time)
}

fn measure(from: Reading, to: Reading, samples: [Sample], stopwatch: Stopwatch) -> Split {
  claim result.from == from and result.to == to

  rates =
    samples.map(each => if stopwatch.is_paused_at(each.time) { none } else { each.heart_rate })
  moving = stopwatch.moving_at(to.time) - stopwatch.moving_at(from.time)
  Split { from, to, moving, pulse: pulse.summarize(rates) }
}
