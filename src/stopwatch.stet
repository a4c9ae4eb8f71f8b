// Converts between the time of day and moving time, which stands still in each pause.
import ./fit/timestamps { Time }
import ./track { Cause, Pause, Track, is_paused, never_overlap }

// `moving` is the seconds on the stopwatch throughout the pause.
data TimedPause { pause: Pause, moving: Int }

pub type Stopwatch { pub readonly start: Time, timed: List<TimedPause> }
  claim every entry in @timed { @start <= entry.pause.start }
  claim every j in 0..@timed.size {
    every i in 0..j {
      @timed[i].pause.end <= @timed[j].pause.start and @timed[i].moving <= @timed[j].moving
    }
  }
  claim every at, entry in @timed {
    entry.moving
      == if at == 0 {
        entry.pause.start - @start
      } else {
        @timed[at - 1].moving + entry.pause.start - @timed[at - 1].pause.end
      }
  }

// The seconds before `time` that are in a pause.
pub spec fn paused_before(pauses: [Pause], time: Int) -> Int {
  pauses.sum(pause => min(pause.end, time) - min(pause.start, time))
}

pub spec fn moving_between(pauses: [Pause], from: Int, to: Int) -> Int {
  to - from - (paused_before(pauses, to) - paused_before(pauses, from))
}

// Whether the timer never runs for over five minutes between one sample and the next.
pub spec fn has_no_silence(run: Track) -> Bool {
  every i in 1..run.samples.size {
    moving_between(run.pauses, run.samples[i - 1].time, run.samples[i].time) <= 300
  }
}

pub proof fn moving_time_is_bounded(pauses: [Pause], from: Int, to: Int) {
  require never_overlap(pauses), from <= to
  claim 0 <= moving_between(pauses, from, to) <= to - from

  prove every n in 1..=pauses.size {
    0
      <= paused_before(pauses[..n], to) - paused_before(pauses[..n], from)
      <= max(min(pauses[n - 1].end, to) - from, 0)
  }
}

// Pauses that cover the same seconds of a stretch leave it the same moving time.
pub proof fn same_moving_time(a: [Pause], b: [Pause], from: Int, to: Int) {
  require never_overlap(a), never_overlap(b), from <= to
  require every time in from..to {
    every cause: Cause { is_paused(a, time, cause) == is_paused(b, time, cause) }
  }

  claim moving_between(a, from, to) == moving_between(b, from, to)
  decreases to - from

  if from < to {
    same_moving_time(a, b, from, to - 1)

    // The last second is paused or moving by `a`.
    one_second(a, to - 1)

    // It counts alike by `b`.
    one_second(b, to - 1)
  }
}

proof fn one_second(pauses: [Pause], time: Int) {
  require never_overlap(pauses)
  claim moving_between(pauses, time, time + 1)
    == if is_paused(pauses, time, :timer_stopped) or is_paused(pauses, time, :not_recorded) {
      0
    } else {
      1
    }
}

pub spec fn Stopwatch.pauses(self) -> [Pause] {
  claim never_overlap(result)

  @timed.map(each => each.pause)
}

pub spec fn Stopwatch.follows(self, run: Track) -> Bool {
  @start == run.start() and @pauses() == run.pauses
}

pub fn Stopwatch.new(run: Track) -> Stopwatch {
  claim result.follows(run)

  var timed = List<TimedPause>(), paused = 0
  for pause in run.pauses {
    timed.push(TimedPause { pause, moving: pause.start - run.start() - paused })
    paused += pause.end - pause.start
  }

  Stopwatch { start: run.start(), timed }
}

// Returns the seconds of moving time from the start of the run to `time`.
pub fn Stopwatch.moving_at(self, time: Time) -> Int {
  claim result == time - @start - paused_before(@pauses(), time)

  spec count = @timed.partition_point(each => each.pause.start < time)
  proof @paused_in_first(count, time)
  last = @last_pause_before(time) else return time - @start
  last.moving + max(time - last.pause.end, 0)
}

// Returns the first time at which the stopwatch showed `moving`.
pub fn Stopwatch.time_at(self, moving: Int) -> Time {
  require moving >= 0
  claim result >= @start and @moving_at(result) == moving
  claim if result > @start { @moving_at(result - 1) < moving }

  last = @timed[..@timed.partition_point(each => each.moving < moving)].last()
    else return @start + moving
  last.pause.end + moving - last.moving
}

// The seconds at which a pause starts and ends count as moving.
pub fn Stopwatch.is_paused_at(self, time: Time) -> Bool {
  claim result == any pause in @pauses() { pause.start < time < pause.end }

  @last_pause_before(time) is some(last) and time < last.pause.end
}

fn Stopwatch.last_pause_before(self, time: Time) -> TimedPause? {
  try @timed[..@timed.partition_point(each => each.pause.start < time)].last()
}

// If just the first `count` pauses begin before `time`, the last of those says how long was paused.
proof fn Stopwatch.paused_in_first(self, count: Int, time: Int) {
  require 0 <= count <= @timed.size
  require every at, entry in @timed { (at < count) == (entry.pause.start < time) }
  claim paused_before(@pauses(), time)
    == if count == 0 {
      0
    } else {
      min(time, @timed[count - 1].pause.end) - @start - @timed[count - 1].moving
    }

  prove every n in 0..=@timed.size {
    paused_before(@pauses()[..n], time)
      == if min(n, count) == 0 {
        0
      } else {
        min(time, @timed[min(n, count) - 1].pause.end) - @start - @timed[min(n, count) - 1].moving
      }
  }
}
