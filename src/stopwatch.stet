// Converts between the time of day and moving time, which stands still in each pause.
import ./fit/timestamps { Time }
import ./track { Pause, Track }

// `moving` is the seconds on the stopwatch throughout the pause.
data Stop { pause: Pause, moving: Int }

pub type Stopwatch { start: Time, stops: List<Stop> }

pub fn Stopwatch.new(run: Track) -> Stopwatch {
  var stops = List<Stop>(), paused = 0
  for pause in run.pauses {
    stops.push(Stop { pause, moving: pause.start - run.start() - paused })
    paused += pause.end - pause.start
  }

  Stopwatch { start: run.start(), stops }
}

// Returns the seconds of moving time from the start of the run to `time`.
pub fn Stopwatch.moving_at(self, time: Time) -> Int {
  stop = @last_stop_before(time) else return time - @start
  stop.moving + max(time - stop.pause.end, 0)
}

// Returns the first time at which the stopwatch showed `moving`.
pub fn Stopwatch.time_at(self, moving: Int) -> Time {
  stop = @stops[..@stops.partition_point(each => each.moving < moving)].last()
    else return @start + moving
  stop.pause.end + moving - stop.moving
}

// The seconds at which a pause starts and ends count as moving.
pub fn Stopwatch.is_paused_at(self, time: Time) -> Bool {
  @last_stop_before(time) is some(stop) and time < stop.pause.end
}

fn Stopwatch.last_stop_before(self, time: Time) -> Stop? {
  try @stops[..@stops.partition_point(each => each.pause.start < time)].last()
}
