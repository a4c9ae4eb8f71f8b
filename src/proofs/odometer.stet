// Why an interpolated odometer never falls.
part of odometer

pub proof fn Odometer.never_falls(self, a: Int, b: Int) {
  require a <= b
  claim @shown(a) <= @shown(b)

  pauses = @stopwatch.pauses()
  moving_time_is_bounded(pauses, a, b)
  prove every time in a..=b {
    every reading in @readings {
      if reading.time <= time {
        reading.distance <= @shown(time)
      } else {
        @shown(time) <= reading.distance
      }
    }
  } by {
    @is_between_readings(time)
  }
}

pub proof fn Odometer.is_between_readings(self, time: Int) {
  claim every reading in @readings {
    if reading.time <= time {
      reading.distance <= @shown(time)
    } else {
      @shown(time) <= reading.distance
    }
  }

  if @readings.find_where(each => each.time > time) is some(next) and next > 0 {
    moving_time_is_bounded(@stopwatch.pauses(), time, @readings[next].time)
  }
}
