// Finds the run in one file's messages, and counts what had to be mended on the way.
import ./apps { Apps }
import ./details { Details }
import ./fit/message { Message }
import ./fit/packed
import ./fit/profile { EventType }
import ./fit/reader
import ./fit/timestamps { Time }
import ./ordering
import ./timer
import ./track {
  Centimeters, HeartRate, Sample, Track, differs_only_in_distance, distance_never_falls,
}

// A reading that's further than this above the next one may be false. It's 100 m.
const max_believed_fall = 10_000

pub data Recording { track: Track, details: Details, apps: Apps, repairs: Repairs }

pub data Repairs {
  is_unfinished: Bool = false,
  unread_bytes: Int = 0,

  // Each of these is a number of samples. The first two kinds are left out.
  untimed: Int = 0,
  out_of_order: Int = 0,
  distance_too_high: Int = 0,
  distance_held: Int = 0,

  // How many presses of the timer had a wrong date, or none.
  presses_retimed: Int = 0,
}

pub table Unusable | message: LogLine {
  not_activity     | "it isn't a recording of an activity"
  no_samples       | "it has no samples"
  clock_not_set    | "none of its samples has a date, so the watch's clock wasn't set"
}

Unusable is Shown {
  fn text(self) -> LogLine { @message }
}

pub fn from_file(file: [u8]) -> Recording {
  var contents = reader.read(file)
  packed.unpack(edit contents.messages)
  var found = from_messages(contents.messages)
  found.repairs.is_unfinished = not contents.is_finished
  found.repairs.unread_bytes = contents.unread
  found
}

pub fn from_messages(messages: [Message]) -> Recording {
  // Each sample is as the watch recorded it, unless there's a warning about its distances.
  claim if succeeds {
    every sample in result.track.samples {
      any message in messages { is_read_from(sample, message, result.repairs) }
    }
  }

  // None is left out without being counted, and so warned of.
  claim if succeeds {
    result.track.samples.size + result.repairs.untimed + result.repairs.out_of_order
      == messages.count(each => each.kind() == profile.sample)
  }

  // Unless the clock went back, each one that has a date is kept.
  spec sound = messages.filter(each => is_dated_sample(each))
  claim if succeeds and sound.map(each => each.time else 0).is_sorted() {
    are_read_from(result.track.samples, sound, result.repairs)
  }

  found = details.find(messages)
  if found.file_id is some(id) and id.get(profile.file_id_type) != profile.activity_file {
    fail Unusable.not_activity
  }

  count = messages.count(each => each.kind() == profile.sample)
  if count == 0 { fail Unusable.no_samples }

  declared = apps.find(messages)
  dated = dated_samples(messages, declared)
  kept = ordering.longest_in_order(dated.map(each => Int(each.time)))
  var samples = kept.map(at => dated[at])
  if samples.is_empty() { fail Unusable.clock_not_set }

  var repairs = Repairs {
    untimed: count - dated.size,
    out_of_order: dated.size - samples.size,
    distance_too_high: drop_false_readings(edit samples),
    distance_held: hold_distance(edit samples),
  }

  var run = Track.new(samples)
  repairs.presses_retimed = timer.add_pauses(edit run, timer_presses(messages, kept))
  Recording { track: run, details: found, apps: declared, repairs }
}

fn calendar_time(message: Message) -> Time? {
  time = try message.time
  if time >= timestamps.first_calendar_time { time } else { none }
}

fn dated_samples(messages: [Message], declared: Apps) -> List<Sample> {
  claim if succeeds {
    are_read_from(result, messages.filter(each => is_dated_sample(each)), Repairs {})
  }

  var samples = List<Sample>()
  for at, message in messages {
    invariant are_read_from(
      samples,
      messages[..at].filter(each => is_dated_sample(each)),
      Repairs {},
    )

    if take to_sample(message, declared) is some(sample) { samples.push(sample) }
  }

  samples
}

// Returns none for another kind of message, or a sample that can't be placed in time.
fn to_sample(message: Message, declared: Apps) -> Sample? {
  claim if succeeds { (result is not none) == is_dated_sample(message) }
  claim if succeeds and result is some(sample) { is_read_from(sample, message, Repairs {}) }

  if message.kind() != profile.sample { return none }
  time = try calendar_time(message)

  // Some watches write a heart rate of zero when the sensor has no contact.
  heart_rate = if message.get(profile.sample_heart_rate) is some(n) {
    HeartRate.of(n)
  } else {
    none
  }

  distance = if message.get(profile.sample_distance) is some(n) { Centimeters.of(n) } else { none }

  var extras = Message { ..message, time: none }
  extras.remove(profile.sample_heart_rate)
  extras.remove(profile.sample_distance)
  extras.renumber_apps(field => if declared.describes(field) { field.app } else { none })

  // These would fall back to zero in the middle of the joined run.
  for total in profile.sample_running_totals { extras.remove(total) }

  Sample { time, distance, heart_rate, extras }
}

spec fn is_dated_sample(message: Message) -> Bool {
  message.kind() == profile.sample and (message.time else 0) >= timestamps.first_calendar_time
}

spec fn are_read_from(samples: [Sample], messages: [Message], repairs: Repairs) -> Bool {
  samples.size == messages.size
    and every i, sample in samples { is_read_from(sample, messages[i], repairs) }
}

spec fn is_read_from(sample: Sample, message: Message, repairs: Repairs) -> Bool {
  message.kind() == profile.sample
    and message.time == sample.time
    and message.get(profile.sample_heart_rate) returns rate
    and (if 0 < (rate else 0) < 255 {
      sample.heart_rate == rate
    } else {
      sample.heart_rate is none
    })
    and message.get(profile.sample_distance) returns distance
    and (sample.distance == distance
      or (distance is not none
        and if sample.distance is none {
          repairs.distance_too_high > 0
        } else {
          repairs.distance_held > 0
        }))
}

// Takes the distance from each sample whose reading is false, and returns how many there were. A
// false reading is as good as missing, so it isn't the previous one of the reading after it.
fn drop_false_readings(edit samples: List<Sample>) -> Int {
  claim samples.size == old samples.size
  claim every i, sample in old samples {
    samples[i]
      == if is_false(samples[..i], sample, (old samples)[i + 1..]) {
        Sample { ..sample, distance: none }
      } else {
        sample
      }
  }

  // An odometer that never fell is believed, however fast it rose.
  claim if distance_never_falls(old samples) { samples == old samples }
  claim result == range_list(0, samples.size).count(i => samples[i] != (old samples)[i])
  claim result >= 0 and if result == 0 { samples == old samples }

  var previous: Centimeters? = none, dropped = 0
  for at in 0..samples.size {
    invariant previous == samples[..at].last_where(each => each.distance is not none)?.distance

    reading = samples[at].distance else continue
    if previous is some(before)
        and samples[at + 1..].first_where(each => each.distance is not none)?.distance is some(next)
        and before <= next
        and reading > next + max_believed_fall {
      samples[at].distance = none
      dropped += 1
    } else {
      previous = reading
    }
  }

  dropped
}

spec fn is_false(before: [Sample], sample: Sample, after: [Sample]) -> Bool {
  reading = sample.distance else return false
  previous = before.last_where(each => each.distance is not none)?.distance else return false
  next = after.first_where(each => each.distance is not none)?.distance else return false
  reading - next > 100 * 100 and previous <= next
}

// Holds the distance at its highest value wherever it dips. Returns how many samples that changed.
fn hold_distance(edit samples: List<Sample>) -> Int {
  claim distance_never_falls(samples)
  claim samples.size == old samples.size
  claim if distance_never_falls(old samples) { samples == old samples }
  claim every i, sample in samples { differs_only_in_distance(sample, (old samples)[i]) }
  claim every i, sample in samples {
    if sample.distance is some(distance) { distance == highest_distance((old samples)[..i + 1]) }
  }

  claim if result == 0 { samples == old samples }
  claim result == range_list(0, samples.size).count(i => samples[i] != (old samples)[i])

  var highest: Centimeters = 0, held = 0
  for at in 0..samples.size {
    invariant highest == highest_distance((old samples)[..at])
    invariant if distance_never_falls(old samples) {
      samples == old samples and every later in at..samples.size {
        if samples[later].distance is some(distance) { highest <= distance }
      }
    }

    distance = samples[at].distance else continue
    if distance < highest {
      samples[at].distance = highest
      held += 1
    } else {
      highest = distance
    }
  }

  held
}

spec fn highest_distance(samples: [Sample]) -> Int {
  last = samples.last() else return 0
  max(highest_distance(samples[..samples.size - 1]), last.distance else 0)
}

// `kept` has the positions, among the samples with a date, of those that are in the run.
fn timer_presses(messages: [Message], kept: [Int]) -> List<timer.Press> {
  var presses = List<timer.Press>(), dated = 0
  for each in messages {
    date = calendar_time(each)
    if each.kind() == profile.sample and date is not none { dated += 1 }

    change = timer_change(each) else continue
    samples_before = kept.partition_point(at => at < dated)
    presses.push(timer.Press { starts: change is :start, date, samples_before })
  }

  presses
}

fn timer_change(message: Message) -> EventType? {
  if message.kind() != profile.event { return none }
  if message.get(profile.event_subject) != profile.timer_subject { return none }
  code = try message.get(profile.event_type)
  EventType.all.first_where(each => each.code == code)
}
