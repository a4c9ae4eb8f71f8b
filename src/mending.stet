// Mends an odometer's readings, where one is false, where it restarted and where it only dipped.
import ./track { Centimeters, Sample, differs_only_in_distance, distance_never_falls }

// A longer step between readings is a fall if it's down, and a jump if it's up. It's 100 m.
const max_step = 10_000

// Takes the distance from each sample whose reading is false, and returns how many there were. A
// false reading is as good as missing, so it isn't the previous one of the reading after it.
pub fn drop_false_readings(edit samples: List<Sample>) -> Int {
  claim samples.size == old samples.size
  claim every i, sample in old samples {
    samples[i]
      == if is_false(samples[..i], sample, (old samples)[i + 1..]) {
        Sample { ..sample, distance: none }
      } else {
        sample
      }
  }

  // An odometer that never fell is believed, however fast it rose.
  claim if distance_never_falls(old samples) { samples == old samples }
  claim result == range_list(0, samples.size).count(i => samples[i] != (old samples)[i])
  claim result >= 0 and if result == 0 { samples == old samples }

  var previous: Centimeters? = none, dropped = 0
  for at in 0..samples.size {
    invariant previous == samples[..at].last_where(each => each.distance is not none)?.distance

    reading = samples[at].distance else continue
    if previous is some(before)
        and samples[at + 1..].first_where(each => each.distance is not none)?.distance is some(next)
        and before <= next
        and reading > next + max_step {
      samples[at].distance = none
      dropped += 1
    } else {
      previous = reading
    }
  }

  dropped
}

spec fn is_false(before: [Sample], sample: Sample, after: [Sample]) -> Bool {
  reading = sample.distance else return false
  previous = before.last_where(each => each.distance is not none)?.distance else return false
  next = after.first_where(each => each.distance is not none)?.distance else return false
  reading - next > 100 * 100 and previous <= next
}

// The sample at `at` has a reading that fell from `level`.
data Fall { at: Size, level: Centimeters }

// Says of each sample whether the odometer restarted at it.
pub fn find_restarts(samples: [Sample]) -> List<Bool> {
  claim result.size == samples.size
  claim every at, restarted in result { restarted == is_restart(samples, at) }

  // `open` has the falls whose levels haven't been reached again, with the lowest level last.
  var restarts = List.filled(samples.size, false), open = List<Fall>()
  var previous: Centimeters? = none
  for at, sample in samples {
    invariant previous == reading_before(samples, at)
    invariant are_open(open, samples, at) and restarts.size == samples.size

    reading = sample.distance else continue
    if previous is some(before) {
      while open.last() is some(fall) and fall.level <= reading {
        invariant every each in open { restarts[each.at] and each.level > before }
        invariant every i in at..samples.size { not restarts[i] }
        invariant every i in 0..at {
          restarts[i] == is_restart(samples, i) or any each in open { each.at == i }
        }

        // This reading is the first that's back at the level, so it settles what the fall was.
        prove is_first_to_reach(samples, fall.level, fall.at, at)
        if reading - before > max_step { restarts[fall.at] = false }
        _ = open.pop()
      }

      if before - reading > max_step {
        restarts[at] = true
        open.push(Fall { at, level: before })
      }
    }

    previous = reading
  }

  restarts
}

// Each of these fell before `until`, and hasn't got back by then. The later ones have lower levels.
spec fn are_open(open: [Fall], samples: [Sample], until: Int) -> Bool {
  (every fall in open {
    fall.at < until
      and reading_before(samples, fall.at) == fall.level
      and step_to(samples, fall.at) < -max_step
      and every i in fall.at..until { not reaches(samples, i, fall.level) }
  })
    and every j in 0..open.size {
      every i in 0..j { open[i].at < open[j].at and open[i].level > open[j].level }
    }
}

// It fell by over 100 m, and didn't get back to its old level by a jump of over 100 m.
pub spec fn is_restart(samples: [Sample], at: Int) -> Bool {
  level = reading_before(samples, at) else return false
  step_to(samples, at) < -100 * 100 and not any back in at + 1..samples.size {
    is_first_to_reach(samples, level, at, back) and step_to(samples, back) > 100 * 100
  }
}

spec fn is_first_to_reach(samples: [Sample], level: Int, from: Int, at: Int) -> Bool {
  reaches(samples, at, level) and every i in from..at { not reaches(samples, i, level) }
}

spec fn reaches(samples: [Sample], at: Int, level: Int) -> Bool {
  samples.get(at)?.distance is some(reading) and reading >= level
}

// How far a sample's reading is above the one before it. It's zero if either is missing.
spec fn step_to(samples: [Sample], at: Int) -> Int {
  reading = samples.get(at)?.distance else return 0
  reading - (reading_before(samples, at) else reading)
}

pub spec fn reading_before(samples: [Sample], at: Int) -> Int? {
  claim if 0 <= at <= samples.size {
    result == samples[..at].last_where(each => each.distance is not none)?.distance
  }

  if not 0 < at <= samples.size { return none }
  if samples[at - 1].distance is some(reading) { reading } else { reading_before(samples, at - 1) }
}

// Holds the distance at its highest value wherever it dips. Returns how many samples that changed.
pub fn hold_dips(edit samples: List<Sample>) -> Int {
  claim distance_never_falls(samples)
  claim samples.size == old samples.size
  claim if distance_never_falls(old samples) { samples == old samples }
  claim every i, sample in samples { differs_only_in_distance(sample, (old samples)[i]) }
  claim every i, sample in samples {
    if sample.distance is some(distance) { distance == highest_distance((old samples)[..i + 1]) }
  }

  claim if result == 0 { samples == old samples }
  claim result == range_list(0, samples.size).count(i => samples[i] != (old samples)[i])

  var highest: Centimeters = 0, held = 0
  for at in 0..samples.size {
    invariant highest == highest_distance((old samples)[..at])
    invariant if distance_never_falls(old samples) {
      samples == old samples and every later in at..samples.size {
        if samples[later].distance is some(distance) { highest <= distance }
      }
    }

    distance = samples[at].distance else continue
    if distance < highest {
      samples[at].distance = highest
      held += 1
    } else {
      highest = distance
    }
  }

  held
}

spec fn highest_distance(samples: [Sample]) -> Int {
  last = samples.last() else return 0
  max(highest_distance(samples[..samples.size - 1]), last.distance else 0)
}
