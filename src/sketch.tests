// Short ways for tests to write samples and tracks.
import ./fit/message { Message }
import ./fit/profile
import ./track { Sample, Track }

// Tests count their times from here, which is 2021-09-08 01:46:40 UTC.
pub const zero = 1_000_000_000

pub fn sample(second: Int, meters: Int?, heart_rate: Int? = none) -> Sample {
  Sample {
    time: zero + second,
    distance: if meters is some(known) { known * 100 } else { none },
    heart_rate: if heart_rate is some(known) { known } else { none },
    extras: Message.new(profile.sample),
  }
}

// Each pause is the seconds at which the timer was stopped and started.
pub fn track_of(samples: [Sample], pauses: [(Int, Int)] = []) -> Track {
  expect samples.filter_map(each => each.distance).is_sorted()

  var track = Track.new(samples)
  for (start, end) in pauses { track.add_pause(zero + start, zero + end, :timer_stopped) }
  track
}

pub fn pause_seconds(track: Track) -> List<(Int, Int)> {
  track.pauses.map(pause => (pause.start - zero, pause.end - zero))
}
