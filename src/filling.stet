// Fills in the distances of a recording that has none, from a later one that overlaps it.
import ./odometer { Odometer, shown_at }
import ./track { Centimeters, Sample, TooFar, Track }

// Gives the run's samples distances by `later`'s odometer, from its first reading to its last. A
// third piece may have measured some of that time, so this starts after the run's last reading.
pub fn fill_in(take run: Track, later: Track) -> Track fails TooFar {
  spec earlier = old run
  spec latest = earlier.samples.last_where(sample => sample.distance is not none)
  spec so_far = latest?.distance else 0
  spec origin = if latest is some(sample) and measures(later, sample.time) {
    sample.time
  } else {
    earlier.samples.first_where(sample => fills(later, latest?.time, sample.time))?.time else 0
  }

  claim if succeeds {
    result.pauses == earlier.pauses and result.samples.size == earlier.samples.size
  }

  claim if succeeds {
    result.marks == earlier.marks and result.seams == earlier.seams
  }

  // Each has the distance so far, plus what was counted since the run's last reading. If `later`
  // wasn't measuring yet at that reading, it's what was counted since the first that's filled in.
  claim if succeeds {
    every i, sample in earlier.samples {
      is_same_but_for_distance(result.samples[i], sample)
        and if fills(later, latest?.time, sample.time) {
          result.samples[i].distance is some(total)
            and total - so_far == shown_at(later, sample.time) - shown_at(later, origin)
        } else {
          result.samples[i].distance == sample.distance
        }
    }
  }

  // Only distances that are too large for FIT when they're added together can be refused.
  claim if fails {
    so_far + (later.last_reading?.distance else 0) >= 0xffff_ffff
  }

  odometer = Odometer.new(later)
  first = odometer.readings.first() else return run
  last = odometer.readings[odometer.readings.size - 1]
  reached = run.last_reading
  from = run.samples.partition_point(sample => {
    sample.time < first.time or (reached is some(reading) and sample.time <= reading.time)
  })

  to = run.samples.partition_point(sample => sample.time <= last.time)
  if from >= to { return run }

  since = if reached is some(reading) and reading.time >= first.time {
    reading.time
  } else {
    run.samples[from].time
  }

  shift = (reached?.distance else 0) - odometer.at(since)
  prove every i, sample in earlier.samples {
    fills(later, latest?.time, sample.time) == (from <= i < to)
  }

  prove origin == since and shift == so_far - odometer.shown(origin)
  prove last.distance == later.last_reading?.distance
  for at in from..to {
    invariant (run.last_reading?.distance else 0)
      == odometer.shown(if at == from { since } else { earlier.samples[at - 1].time }) + shift
    invariant every i, sample in earlier.samples {
      is_same_but_for_distance(run.samples[i], sample)
        and if from <= i < at {
          run.samples[i].distance is some(total) and total == odometer.shown(sample.time) + shift
        } else {
          run.samples[i].distance == sample.distance
        }
    }

    time = run.samples[at].time
    proof odometer.never_falls(if at == from { since } else { earlier.samples[at - 1].time }, time)
    run.set_distance(at, Centimeters.of(odometer.at(time) + shift) else fail TooFar {})
  }

  run
}

// `latest` is the time of the run's last reading.
spec fn fills(later: Track, latest: Int?, time: Int) -> Bool {
  measures(later, time) and if latest is some(known) { time > known }
}

// Whether `time` is from a track's first reading to its last.
spec fn measures(run: Track, time: Int) -> Bool {
  readings = run.readings()
  readings.size > 0 and readings[0].time <= time <= readings[readings.size - 1].time
}

spec fn is_same_but_for_distance(a: Sample, b: Sample) -> Bool {
  a.time == b.time and a.heart_rate == b.heart_rate and a.extras == b.extras
}
