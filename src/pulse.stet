// Summarizes heart rates, some of which may be missing.
import ./track { HeartRate }

pub data Pulse { average: Int, highest: HeartRate }

// The average is over the readings that exist, rounded to the nearest beat.
pub fn summarize(readings: [HeartRate?]) -> Pulse? {
  claim summarizes(result, readings)

  // However many readings are missing, they can't pull the average below every real one.
  claim if result is some(pulse) {
    any reading in readings { reading is some(rate) and rate <= pulse.average }
  }

  var known = 0, sum = 0, highest: HeartRate = 1
  for at, reading in readings {
    invariant if known == 0 { highest == 1 } else { readings[..at].has(highest) }

    rate = reading else continue
    known += 1
    sum += rate
    highest = max(highest, rate)
  }

  if known == 0 { return none }
  Pulse { average: (2 * sum + known) / (2 * known), highest }
}

pub spec fn summarizes(summary: Pulse?, readings: [HeartRate?]) -> Bool {
  count = readings.count(reading => reading is not none)
  total = readings.sum(reading => reading else 0)
  pulse = summary else return count == 0
  count > 0
    and 2 * (pulse.average * count - total).abs() <= count
    and readings.has(pulse.highest)
    and every reading in readings { (reading else 0) <= pulse.highest }
}

expect summarize([]) is none
expect summarize([none, none]) is none
expect summarize([none, 151, none, 140]) == Pulse { average: 146, highest: 151 }
