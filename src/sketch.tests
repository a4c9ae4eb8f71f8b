// Short ways for tests to write samples and tracks.
import ./fit/message { Message }
import ./fit/profile { Code }
import ./recording { Recording }
import ./track { Mark, Sample, Track }

// Tests count their times from here, which is 2021-09-08 01:46:40 UTC.
pub const zero = 1_000_000_000

pub fn sample(second: Int, meters: Int?, heart_rate: Int? = none) -> Sample {
  Sample {
    time: zero + second,
    distance: if meters is some(known) { known * 100 } else { none },
    heart_rate: if heart_rate is some(known) { known } else { none },
    extras: Message.new(profile.sample),
  }
}

// The height is in FIT's units, which are fifths of a meter above -500 m.
pub fn at_height(take sample: Sample, height: Int?) -> Sample {
  sample.extras.set(2, :uint16, height)
  sample
}

// Each pause is the seconds at which the timer was stopped and started.
pub fn track_of(samples: [Sample], pauses: [(Int, Int)] = []) -> Track {
  expect samples.filter_map(each => each.distance).is_sorted()

  var track = Track.new(samples)
  for (start, end) in pauses { track.add_pause(zero + start, zero + end, :timer_stopped) }
  track
}

// The run in a file that has no restart in it.
pub fn only_piece(found: Recording) -> Track {
  expect found.pieces.size == 1
  found.pieces[0]
}

pub fn with_marks(take track: Track, seconds: [Int], trigger: Code? = none) -> Track {
  for second in seconds {
    track.add_mark(Mark { time: zero + second, trigger, intensity: none })
  }

  track
}

pub fn pause_seconds(track: Track) -> List<(Int, Int)> {
  track.pauses.map(pause => (pause.start - zero, pause.end - zero))
}

pub fn seconds(track: Track) -> List<Int> { track.samples.map(each => each.time - zero) }

pub fn mark_seconds(track: Track) -> List<Int> { track.marks.map(mark => mark.time - zero) }

pub fn centimeters(track: Track) -> List<Int?> {
  track.samples.map(each => if each.distance is some(known) { some(Int(known)) } else { none })
}

// A sample as a watch would write it. Unlike a Sample, it can have a heart rate of zero.
pub fn sample_message(second: Int, meters: Int?, heart_rate: Int? = none) -> Message {
  var message = Message.new(20, zero + second)
  if meters is some(known) { message.set(5, :uint32, known * 100) }
  message.set(3, :uint8, heart_rate)
  message
}

pub fn timer_message(second: Int, event_type: Int) -> Message {
  var message = Message.new(21, zero + second)
  message.set(0, :choice, 0)
  message.set(1, :choice, event_type)
  message
}

// The trigger 0 is "manual", and 7 is "session end".
pub fn lap_message(second: Int, trigger: Int? = 0) -> Message {
  var message = Message.new(19, zero + second)
  message.set(24, :choice, trigger)
  message
}
