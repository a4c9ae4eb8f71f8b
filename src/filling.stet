// Fills in the distances of a recording that has none, from a later one that overlaps it.
import ./fit/timestamps { Time }
import ./odometer { Odometer, shown_at }
import ./track { Centimeters, Sample, TooFar, Track }

pub fn is_unmeasured_from(run: Track, time: Time) -> Bool {
  run.last_reading is not some(reading) or reading.time < time
}

// Gives the run's samples distances by `later`'s odometer, from its first reading to its last.
pub fn fill_in(take run: Track, later: Track) -> Track fails TooFar {
  // The pieces of one file never overlap, so no third piece has measured any of this time.
  require is_unmeasured_from(run, later.start())

  spec earlier = old run
  spec so_far = earlier.samples.last_where(sample => sample.distance is not none)?.distance else 0
  spec origin = earlier.samples.first_where(sample => measures(later, sample.time))?.time else 0
  claim if succeeds {
    result.pauses == earlier.pauses and result.samples.size == earlier.samples.size
  }

  claim if succeeds {
    result.marks == earlier.marks and result.seams == earlier.seams
  }

  // The first that's filled in has the distance so far, and the rest add what was counted since.
  claim if succeeds {
    every i, sample in earlier.samples {
      is_same_but_for_distance(result.samples[i], sample)
        and if measures(later, sample.time) {
          result.samples[i].distance is some(total)
            and total - so_far == shown_at(later, sample.time) - shown_at(later, origin)
        } else {
          result.samples[i].distance == sample.distance
        }
    }
  }

  // Only distances that are too large for FIT when they're added together can be refused.
  claim if fails {
    so_far + (later.last_reading?.distance else 0) >= 0xffff_ffff
  }

  odometer = Odometer.new(later)
  first = odometer.readings.first() else return run
  last = odometer.readings[odometer.readings.size - 1]
  from = run.samples.partition_point(sample => sample.time < first.time)
  to = run.samples.partition_point(sample => sample.time <= last.time)
  if from == to { return run }

  shift = (run.last_reading?.distance else 0) - odometer.at(run.samples[from].time)
  prove every i, sample in earlier.samples { measures(later, sample.time) == (from <= i < to) }
  prove origin == earlier.samples[from].time and shift == so_far - odometer.shown(origin)
  prove last.distance == later.last_reading?.distance
  for at in from..to {
    invariant run.pauses == earlier.pauses and run.samples.size == earlier.samples.size
    invariant (run.last_reading?.distance else 0)
      == odometer.shown(earlier.samples[max(at - 1, from)].time) + shift
    invariant every i, sample in earlier.samples {
      is_same_but_for_distance(run.samples[i], sample)
        and if from <= i < at {
          run.samples[i].distance is some(total) and total == odometer.shown(sample.time) + shift
        } else {
          run.samples[i].distance == sample.distance
        }
    }

    time = run.samples[at].time
    proof odometer.never_falls(earlier.samples[max(at - 1, from)].time, time)
    proof odometer.is_between_readings(time)
    prove odometer.shown(time) <= last.distance and shift <= so_far
    run.set_distance(at, Centimeters.of(odometer.at(time) + shift) else fail TooFar {})
  }

  run
}

// Whether `time` is from a track's first reading to its last.
spec fn measures(run: Track, time: Int) -> Bool {
  readings = run.readings()
  readings.size > 0 and readings[0].time <= time <= readings[readings.size - 1].time
}

spec fn is_same_but_for_distance(a: Sample, b: Sample) -> Bool {
  a.time == b.time and a.heart_rate == b.heart_rate and a.extras == b.extras
}
