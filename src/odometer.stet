// Says what a track's odometer showed at any time, including those between its readings.
part proofs/odometer

import ./fit/timestamps { Time }
import ./stopwatch { Stopwatch, moving_between, moving_time_is_bounded }
import ./track { Centimeters, Pause, Reading, Track }

pub type Odometer { pub readonly readings: List<Reading>, stopwatch: Stopwatch }
  claim every j in 0..@readings.size {
    every i in 0..j {
      @readings[i].time <= @readings[j].time and @readings[i].distance <= @readings[j].distance
    }
  }

pub fn Odometer.new(run: Track) -> Odometer {
  claim result.readings == run.readings()
  claim every time: Time { result.shown(time) == shown_at(run, time) }

  Odometer { readings: run.readings(), stopwatch: Stopwatch.new(run) }
}

pub fn Odometer.at(self, time: Time) -> Centimeters {
  claim result == @shown(time)
  claim every reading in @readings {
    if reading.time <= time { reading.distance <= result } else { result <= reading.distance }
  }

  next = @readings.partition_point(each => each.time <= time)
  after = @readings.get(next) else return @readings.last()?.distance else 0
  before = @readings.get(next - 1) else return after.distance
  proof moving_time_is_bounded(@stopwatch.pauses(), before.time, time)
  proof moving_time_is_bounded(@stopwatch.pauses(), time, after.time)

  start = @stopwatch.moving_at(before.time)
  moving = @stopwatch.moving_at(after.time) - start
  (part, whole) = if moving > 0 {
    (@stopwatch.moving_at(time) - start, moving)
  } else {
    (time - before.time, after.time - before.time)
  }

  share = (after.distance - before.distance).mul_div(part, whole, :down)
    else panic("a share is no more than the whole")
  before.distance + share
}

pub spec fn shown_at(run: Track, time: Int) -> Int {
  interpolated(run.readings(), run.pauses, time)
}

pub spec fn Odometer.shown(self, time: Int) -> Int {
  interpolated(@readings, @stopwatch.pauses(), time)
}

// The pace is even over the moving time between two readings, or by the clock if there's none.
// Nothing was measured before the first reading or after the last, so that counts as standing
// still.
spec fn interpolated(readings: [Reading], pauses: [Pause], time: Int) -> Int {
  next = readings.find_where(each => each.time > time) else return readings.last()?.distance else 0
  if next == 0 { return readings[0].distance }

  (before, after) = (readings[next - 1], readings[next])
  (gain, moving) =
    (after.distance - before.distance, moving_between(pauses, before.time, after.time))
  if moving == 0 {
    before.distance + gain * (time - before.time) / (after.time - before.time)
  } else {
    before.distance + gain * moving_between(pauses, before.time, time) / moving
  }
}
