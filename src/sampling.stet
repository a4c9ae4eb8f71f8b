// Reads the samples in a file's messages.
import ./apps { Apps }
import ./fit/message { Message }
import ./fit/profile
import ./fit/timestamps
import ./mending { Mends, is_mended_from }
import ./track { Centimeters, HeartRate, Sample }

// Returns the samples that have a date, in the file's order.
pub fn dated_samples(messages: [Message], declared: Apps) -> List<Sample> {
  claim if succeeds {
    are_read_from(result, messages.filter(each => is_dated_sample(each)), Mends {})
  }

  var samples = List<Sample>()
  for at, message in messages {
    invariant are_read_from(samples, messages[..at].filter(each => is_dated_sample(each)), Mends {})

    if take to_sample(message, declared) is some(sample) { samples.push(sample) }
  }

  samples
}

// Returns none for another kind of message, or a sample that can't be placed in time.
fn to_sample(message: Message, declared: Apps) -> Sample? {
  claim if succeeds { (result is not none) == is_dated_sample(message) }
  claim if succeeds and result is some(sample) { is_read_from(sample, message, Mends {}) }

  if message.kind() != profile.sample { return none }
  time = try message.date()

  // Some watches write a heart rate of zero when the sensor has no contact.
  heart_rate = if message.get(profile.sample_heart_rate) is some(n) {
    HeartRate.of(n)
  } else {
    none
  }

  distance = if message.get(profile.sample_distance) is some(n) { Centimeters.of(n) } else { none }

  var extras = Message { ..message, time: none }
  extras.remove(profile.sample_heart_rate)
  extras.remove(profile.sample_distance)
  extras.renumber_apps(field => if declared.describes(field) { field.app } else { none })

  // These would fall back to zero in the middle of the joined run.
  for total in profile.sample_running_totals { extras.remove(total) }

  Sample { time, distance, heart_rate, extras }
}

pub spec fn is_dated_sample(message: Message) -> Bool {
  message.kind() == profile.sample and (message.time else 0) >= timestamps.first_calendar_time
}

pub spec fn are_read_from(samples: [Sample], messages: [Message], mends: Mends) -> Bool {
  samples.size == messages.size
    and every i, sample in samples { is_read_from(sample, messages[i], mends) }
}

pub spec fn is_read_from(sample: Sample, message: Message, mends: Mends) -> Bool {
  message.kind() == profile.sample
    and message.time == sample.time
    and message.get(profile.sample_heart_rate) returns rate
    and (if 0 < (rate else 0) < 255 {
      sample.heart_rate == rate
    } else {
      sample.heart_rate is none
    })
    and message.get(profile.sample_distance) returns distance
    and is_mended_from(sample.distance, distance, mends)
}
