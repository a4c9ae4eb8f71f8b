// Mends an odometer's readings, where one is false, where it restarted and where it only dipped.
import ./track {
  Centimeters, Sample, Track, differs_only_in_distance, distance_never_falls, is_in_time_order,
  samples_of,
}

// A longer step between readings is a fall if it's down, and a jump if it's up. It's 100 m.
const max_step = 10_000

// How many readings were left out as false, how often the odometer restarted, and how many readings
// were held level.
pub data Mends { too_high: Size = 0, restarts: Size = 0, held: Size = 0 }

pub fn Mends.add(edit self, more: Mends) {
  @too_high += more.too_high
  @restarts += more.restarts
  @held += more.held
}

// Returns a piece for each start of the odometer, with no pauses yet. The order of the steps
// matters, since a false reading would look like a fall, and a fall that's held can't be seen.
pub fn mend(recorded: [Sample]) -> (List<Track>, Mends) {
  proved require recorded.size > 0 and is_in_time_order(recorded)
  claim result.0.size > 0 and are_mended_from(samples_of(result.0), recorded, result.1)
  claim result.0[0].start() == recorded[0].time
  claim result.0[result.0.size - 1].end() == recorded[recorded.size - 1].time
  claim every piece in result.0 { piece.pauses.is_empty() and piece.seams.is_empty() }
  claim every i in 1..result.0.size { falls_between(result.0[i - 1], result.0[i]) }

  var samples = copy recorded
  too_high = drop_false_readings(edit samples)
  (pieces, held) = take hold_each(cut_at_restarts(samples))
  mends = Mends { too_high, restarts: pieces.size - 1, held }
  (pieces, mends)
}

pub spec fn are_mended_from(samples: [Sample], recorded: [Sample], mends: Mends) -> Bool {
  samples.size == recorded.size and every i, sample in samples {
    sample.time == recorded[i].time
      and sample.heart_rate == recorded[i].heart_rate
      and is_mended_from(sample.distance, recorded[i].distance, mends)
  }
}

// A distance is as it was recorded, unless some are counted as left out or as held.
pub spec fn is_mended_from(distance: Int?, recorded: Int?, mends: Mends) -> Bool {
  distance == recorded
    or (recorded is not none and if distance is none { mends.too_high > 0 } else { mends.held > 0 })
}

// Whether a piece begins with a reading that's over 100 m below the last of the piece before it.
pub spec fn falls_between(earlier: Track, later: Track) -> Bool {
  earlier.last_reading is some(last)
    and later.samples[0].distance is some(first)
    and last.distance - first > 100 * 100
}

// Takes the distance from each sample whose reading is false, and returns how many there were. A
// false reading is as good as missing, so it isn't the previous one of the reading after it.
fn drop_false_readings(edit samples: List<Sample>) -> Int {
  claim samples.size == old samples.size
  claim every i, sample in old samples {
    samples[i]
      == if is_false(samples[..i], sample, (old samples)[i + 1..]) {
        Sample { ..sample, distance: none }
      } else {
        sample
      }
  }

  // An odometer that never fell is believed, however fast it rose.
  claim if distance_never_falls(old samples) { samples == old samples }
  claim result == range_list(0, samples.size).count(i => samples[i] != (old samples)[i])
  claim result >= 0 and if result == 0 { samples == old samples }

  var previous: Centimeters? = none, dropped = 0
  for at in 0..samples.size {
    invariant previous == samples[..at].last_where(each => each.distance is not none)?.distance

    reading = samples[at].distance else continue
    if previous is some(before)
        and samples[at + 1..].first_where(each => each.distance is not none)?.distance is some(next)
        and before <= next
        and reading > next + max_step {
      samples[at].distance = none
      dropped += 1
    } else {
      previous = reading
    }
  }

  dropped
}

spec fn is_false(before: [Sample], sample: Sample, after: [Sample]) -> Bool {
  reading = sample.distance else return false
  previous = before.last_where(each => each.distance is not none)?.distance else return false
  next = after.first_where(each => each.distance is not none)?.distance else return false
  reading - next > 100 * 100 and previous <= next
}

fn cut_at_restarts(take samples: List<Sample>) -> List<List<Sample>> {
  proved require samples.size > 0 and is_in_time_order(samples)
  claim result.size > 0 and result.flat_map(part => part) == old samples
  claim result[0].first()?.time == (old samples)[0].time
  claim every part in result { part.size > 0 and is_in_time_order(part) }
  claim every i in 1..result.size { begins_below(result[i], result[i - 1]) }

  restarts = find_restarts(samples)

  // Most odometers never restart, and then the samples needn't be copied again.
  if not restarts.has(true) { return [samples] }

  var parts = List<List<Sample>>(), from = 0
  for to in 1..samples.size + 1 {
    invariant from < to and (from == samples.size) == (to == samples.size + 1)
    invariant if parts.first() is some(first) { first.first()?.time == samples[0].time }
    invariant parts.flat_map(part => part) == samples[..from]
    invariant if parts.last() is some(last) and from < samples.size {
      begins_below(samples[from..], last)
    }

    if to < samples.size and not restarts[to] { continue }

    parts.push(copy samples[from..to])
    from = to
  }

  parts
}

// Whether `later` begins with a reading that's over 100 m below one of `earlier`'s.
spec fn begins_below(later: [Sample], earlier: [Sample]) -> Bool {
  low = later.first()?.distance else return false
  any sample in earlier { sample.distance is some(high) and high - low > 100 * 100 }
}

// The sample at `at` has a reading that fell from `level`.
data Fall { at: Size, level: Centimeters }

// Says of each sample whether the odometer restarted at it.
fn find_restarts(samples: [Sample]) -> List<Bool> {
  claim result.size == samples.size
  claim every at, restarted in result { restarted == is_restart(samples, at) }

  // `open` has the falls whose levels haven't been reached again, with the lowest level last.
  var restarts = List.filled(samples.size, false), open = List<Fall>()
  var previous: Centimeters? = none
  for at, sample in samples {
    invariant previous == reading_before(samples, at)
    invariant are_open(open, samples, at) and restarts.size == samples.size

    reading = sample.distance else continue
    if previous is some(before) {
      while open.last() is some(fall) and fall.level <= reading {
        invariant every each in open { restarts[each.at] and each.level > before }
        invariant every i in at..samples.size { not restarts[i] }
        invariant every i in 0..at {
          restarts[i] == is_restart(samples, i) or any each in open { each.at == i }
        }

        // This reading is the first that's back at the level, so it settles what the fall was.
        prove is_first_to_reach(samples, fall.level, fall.at, at)
        if reading - before > max_step { restarts[fall.at] = false }
        _ = open.pop()
      }

      if before - reading > max_step {
        restarts[at] = true
        open.push(Fall { at, level: before })
      }
    }

    previous = reading
  }

  restarts
}

// Each of these fell before `until`, and hasn't got back by then. The later ones have lower levels.
spec fn are_open(open: [Fall], samples: [Sample], until: Int) -> Bool {
  (every fall in open {
    fall.at < until
      and reading_before(samples, fall.at) == fall.level
      and step_to(samples, fall.at) < -max_step
      and every i in fall.at..until { not reaches(samples, i, fall.level) }
  })
    and every j in 0..open.size {
      every i in 0..j { open[i].at < open[j].at and open[i].level > open[j].level }
    }
}

// It fell by over 100 m, and didn't get back to its old level by a jump of over 100 m.
spec fn is_restart(samples: [Sample], at: Int) -> Bool {
  level = reading_before(samples, at) else return false
  step_to(samples, at) < -100 * 100 and not any back in at + 1..samples.size {
    is_first_to_reach(samples, level, at, back) and step_to(samples, back) > 100 * 100
  }
}

spec fn is_first_to_reach(samples: [Sample], level: Int, from: Int, at: Int) -> Bool {
  reaches(samples, at, level) and every i in from..at { not reaches(samples, i, level) }
}

spec fn reaches(samples: [Sample], at: Int, level: Int) -> Bool {
  samples.get(at)?.distance is some(reading) and reading >= level
}

// How far a sample's reading is above the one before it. It's zero if either is missing.
spec fn step_to(samples: [Sample], at: Int) -> Int {
  reading = samples.get(at)?.distance else return 0
  reading - (reading_before(samples, at) else reading)
}

spec fn reading_before(samples: [Sample], at: Int) -> Int? {
  claim if 0 <= at <= samples.size {
    result == samples[..at].last_where(each => each.distance is not none)?.distance
  }

  if not 0 < at <= samples.size { return none }
  if samples[at - 1].distance is some(reading) { reading } else { reading_before(samples, at - 1) }
}

// Makes a piece of each part, with its dips held. Also returns how many samples that changed.
fn hold_each(take parts: List<List<Sample>>) -> (List<Track>, Size) {
  proved require every part in parts { part.size > 0 and is_in_time_order(part) }

  spec given = old parts
  claim are_mended_from(samples_of(result.0), given.flat_map(part => part), Mends {
    held: result.1,
  })

  claim result.0.size == given.size and every i, piece in result.0 { is_held_from(piece, given[i]) }

  var pieces = List<Track>(), held: Size = 0
  for at, part in take parts {
    invariant pieces.size == at and every i, piece in pieces { is_held_from(piece, given[i]) }
    invariant are_mended_from(samples_of(pieces), given[..at].flat_map(each => each), Mends {
      held,
    })

    var samples = part
    held += hold_dips(edit samples)
    pieces.push(Track.new(samples))
    prove is_held_from(pieces[at], given[at])
  }

  (pieces, held)
}

// Whether a piece has no pauses yet, begins and ends as the part does, and gets as far.
spec fn is_held_from(piece: Track, part: [Sample]) -> Bool {
  piece.pauses.is_empty()
    and piece.seams.is_empty()
    and piece.start() == part.first()?.time
    and piece.end() == part.last()?.time
    and piece.samples[0].distance == part.first()?.distance
    and every sample in part {
      if sample.distance is some(distance) {
        piece.last_reading is some(last) and last.distance >= distance
      }
    }
}

// Holds the distance at its highest value wherever it dips. Returns how many samples that changed.
fn hold_dips(edit samples: List<Sample>) -> Int {
  claim distance_never_falls(samples)
  claim samples.size == old samples.size
  claim if distance_never_falls(old samples) { samples == old samples }
  claim every i, sample in samples { differs_only_in_distance(sample, (old samples)[i]) }
  claim every i, sample in samples {
    if sample.distance is some(distance) { distance == highest_distance((old samples)[..i + 1]) }
  }

  claim if result == 0 { samples == old samples }
  claim result == range_list(0, samples.size).count(i => samples[i] != (old samples)[i])

  var highest: Centimeters = 0, held = 0
  for at in 0..samples.size {
    invariant highest == highest_distance((old samples)[..at])
    invariant if distance_never_falls(old samples) {
      samples == old samples and every later in at..samples.size {
        if samples[later].distance is some(distance) { highest <= distance }
      }
    }

    distance = samples[at].distance else continue
    if distance < highest {
      samples[at].distance = highest
      held += 1
    } else {
      highest = distance
    }
  }

  held
}

spec fn highest_distance(samples: [Sample]) -> Int {
  last = samples.last() else return 0
  max(highest_distance(samples[..samples.size - 1]), last.distance else 0)
}
