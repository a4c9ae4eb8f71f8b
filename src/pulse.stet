// Summarizes heart rates, some of which may be missing.
import ./track { HeartRate }

pub data Pulse { average: Int, highest: HeartRate }

// The average is over the readings that exist, rounded to the nearest beat.
pub fn summarize(readings: [HeartRate?]) -> Pulse? {
  spec count = readings.count(reading => reading is not none)
  spec total = readings.sum(reading => reading else 0)

  claim (result is none) == (count == 0)
  claim if result is some(pulse) { 2 * (pulse.average * count - total).abs() <= count }

  // However many readings are missing, they can't pull the average below every real one.
  claim if result is some(pulse) {
    any reading in readings { reading is some(rate) and rate <= pulse.average }
  }

  var known = 0, sum = 0, highest: HeartRate = 1
  for reading in readings {
    rate = reading else continue
    known += 1
    sum += rate
    highest = max(highest, rate)
  }

  if known == 0 { return none }
  Pulse { average: (2 * sum + known) / (2 * known), highest }
}

expect summarize([]) is none
expect summarize([none, none]) is none
expect summarize([none, 151, none, 140]) == Pulse { average: 146, highest: 151 }
