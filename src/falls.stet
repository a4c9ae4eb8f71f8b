// Tells where an odometer restarted from where it only dipped.
import ./track { Centimeters, Sample }

// A longer step between readings is a fall if it's down, and a jump if it's up. It's 100 m.
const max_step = 10_000

// The sample at `at` has a reading that fell from `level`.
data Fall { at: Size, level: Centimeters }

// Says of each sample whether the odometer restarted at it.
pub fn find_restarts(samples: [Sample]) -> List<Bool> {
  claim result.size == samples.size
  claim every at, restarted in result { restarted == is_restart(samples, at) }

  // `open` has the falls whose levels haven't been reached again, with the lowest level last.
  var restarts = List.filled(samples.size, false), open = List<Fall>()
  var previous: Centimeters? = none
  for at, sample in samples {
    invariant previous == reading_before(samples, at)
    invariant are_open(open, samples, at) and restarts.size == samples.size

    reading = sample.distance else continue
    if previous is some(before) {
      while open.last() is some(fall) and fall.level <= reading {
        invariant every each in open { restarts[each.at] and each.level > before }
        invariant every i in at..samples.size { not restarts[i] }
        invariant every i in 0..at {
          restarts[i] == is_restart(samples, i) or any each in open { each.at == i }
        }

        // This reading is the first that's back at the level, so it settles what the fall was.
        prove is_first_to_reach(samples, fall.level, fall.at, at)
        if reading - before > max_step { restarts[fall.at] = false }
        _ = open.pop()
      }

      if before - reading > max_step {
        restarts[at] = true
        open.push(Fall { at, level: before })
      }
    }

    previous = reading
  }

  restarts
}

// Each of these fell before `until`, and hasn't got back by then. The later ones have lower levels.
spec fn are_open(open: [Fall], samples: [Sample], until: Int) -> Bool {
  (every fall in open {
    fall.at < until
      and reading_before(samples, fall.at) == fall.level
      and step_to(samples, fall.at) < -max_step
      and every i in fall.at..until { not reaches(samples, i, fall.level) }
  })
    and every j in 0..open.size {
      every i in 0..j { open[i].at < open[j].at and open[i].level > open[j].level }
    }
}

// It fell by over 100 m, and didn't get back to its old level by a jump of over 100 m.
pub spec fn is_restart(samples: [Sample], at: Int) -> Bool {
  level = reading_before(samples, at) else return false
  step_to(samples, at) < -100 * 100 and not any back in at + 1..samples.size {
    is_first_to_reach(samples, level, at, back) and step_to(samples, back) > 100 * 100
  }
}

spec fn is_first_to_reach(samples: [Sample], level: Int, from: Int, at: Int) -> Bool {
  reaches(samples, at, level) and every i in from..at { not reaches(samples, i, level) }
}

spec fn reaches(samples: [Sample], at: Int, level: Int) -> Bool {
  samples.get(at)?.distance is some(reading) and reading >= level
}

// How far a sample's reading is above the one before it. It's zero if either is missing.
spec fn step_to(samples: [Sample], at: Int) -> Int {
  reading = samples.get(at)?.distance else return 0
  reading - (reading_before(samples, at) else reading)
}

pub spec fn reading_before(samples: [Sample], at: Int) -> Int? {
  claim if 0 <= at <= samples.size {
    result == samples[..at].last_where(each => each.distance is not none)?.distance
  }

  if not 0 < at <= samples.size { return none }
  if samples[at - 1].distance is some(reading) { reading } else { reading_before(samples, at - 1) }
}
