// Finds the run in one file's messages, and counts what had to be mended on the way.
import ./apps { Apps }
import ./details { Details }
import ./mending
import ./fit/message { Message }
import ./fit/packed
import ./fit/profile
import ./fit/reader
import ./fit/timestamps { Time }
import ./marks
import ./ordering
import ./stopwatch { Stopwatch, has_no_silence, moving_between, same_moving_time }
import ./timer
import ./track { Centimeters, HeartRate, Sample, Track, is_in_time_order, is_paused_like }

// If the timer runs for more seconds than this between two samples, that's a restart.
const max_wait = 300

// There's one more piece for each restart within the file, and each has its own odometer.
pub type Recording {
  pub readonly pieces: List<Track>,
  pub readonly details: Details,
  pub readonly apps: Apps,
  pub readonly repairs: Repairs,
}
  claim @pieces.size > 0
  claim every piece in @pieces { has_no_silence(piece) }
  claim every piece in @pieces { piece.seams.is_empty() }

pub fn Recording.start(self) -> Time { @pieces[0].start() }
pub fn Recording.end(self) -> Time { @pieces[@pieces.size - 1].end() }

pub data Repairs {
  is_unfinished: Bool = false,
  unread_bytes: Int = 0,

  // Each of these is a number of samples. The first two kinds are left out.
  untimed: Int = 0,
  out_of_order: Int = 0,
  distance_too_high: Int = 0,
  distance_held: Int = 0,

  // How many pieces begin at a fall of the odometer. The others that follow one begin at a silence.
  odometer_restarts: Int = 0,

  // How many presses of the timer had a wrong date, or none.
  presses_retimed: Int = 0,

  // How many of the watch's laps have no time, or ended before the first sample.
  laps_left_out: Int = 0,
}

pub table Unusable | message: LogLine {
  not_activity     | "it isn't a recording of an activity"
  no_samples       | "it has no samples"
  clock_not_set    | "none of its samples has a date, so the watch's clock wasn't set"
}

Unusable is Shown {
  fn text(self) -> LogLine { @message }
}

pub fn from_file(file: [u8]) -> Recording {
  var contents = reader.read(file)
  packed.unpack(edit contents.messages)
  var found = from_messages(contents.messages)
  found.repairs.is_unfinished = not contents.is_finished
  found.repairs.unread_bytes = contents.unread
  found
}

pub fn from_messages(messages: [Message]) -> Recording {
  // Each sample is as the watch recorded it, unless there's a warning about its distances.
  claim if succeeds {
    every sample in samples_of(result.pieces) {
      any message in messages { is_read_from(sample, message, result.repairs) }
    }
  }

  // None is left out without being counted, and so warned of.
  claim if succeeds {
    samples_of(result.pieces).size + result.repairs.untimed + result.repairs.out_of_order
      == messages.count(each => each.kind() == profile.sample)
  }

  // Unless the clock went back, each one that has a date is kept.
  spec sound = messages.filter(each => is_dated_sample(each))
  claim if succeeds and sound.map(each => each.time else 0).is_sorted() {
    are_read_from(samples_of(result.pieces), sound, result.repairs)
  }

  found = details.find(messages)
  if found.file_id is some(id) and id.get(profile.file_id_type) != profile.activity_file {
    fail Unusable.not_activity
  }

  count = messages.count(each => each.kind() == profile.sample)
  if count == 0 { fail Unusable.no_samples }

  declared = apps.find(messages)
  var samples = dated_samples(messages, declared)
  dated = samples.size
  kept = ordering.longest_in_order(samples.map(each => Int(each.time)))
  if kept.size < dated { samples = kept.map(at => samples[at]) }
  if samples.is_empty() { fail Unusable.clock_not_set }

  // The timer is the whole file's, but distances can't be mended until the pieces are known.
  var timeline = Track.new(samples.map(each => Sample {
    time: each.time,
    distance: none,
    heart_rate: none,
    extras: Message.new(profile.sample),
  }))

  var repairs = Repairs {
    untimed: count - dated,
    out_of_order: dated - samples.size,
    presses_retimed: timer.add_pauses(edit timeline, timer.find_presses(messages, kept)),
  }

  var pieces = cut_at_silences(samples, timeline, edit repairs)
  repairs.laps_left_out = marks.add_all(edit pieces, messages)
  Recording { pieces, details: found, apps: declared, repairs }
}

// A wrong clock looks just like a frozen watch, so any long silence is taken as a restart.
fn cut_at_silences(samples: [Sample], timeline: Track, edit repairs: Repairs) -> List<Track> {
  proved require samples.size > 0 and is_in_time_order(samples)
  proved require repairs.distance_too_high >= 0 and repairs.distance_held >= 0
  claim result.size > 0 and are_mended_from(samples_of(result), samples, repairs)
  claim repairs.untimed == old repairs.untimed and repairs.out_of_order == old repairs.out_of_order

  claim every piece in result { piece.seams.is_empty() }

  // It's cut at every silence, and otherwise only where the odometer fell.
  claim every piece in result { is_paused_like(piece, timeline) and has_no_silence(piece) }
  claim every i in 1..result.size {
    moving_between(timeline.pauses, result[i - 1].end(), result[i].start()) > 5 * 60
      or falls_between(result[i - 1], result[i])
  }

  stopwatch = Stopwatch.new(timeline)
  var pieces = List<Track>(), from = 0
  for at, sample in samples {
    invariant if at == samples.size { from == at }
    invariant are_mended_from(samples_of(pieces), samples[..from], repairs)

    // There's been no silence since `from`, and there was one just before it.
    invariant every i in from + 1..min(at + 1, samples.size) {
      moving_between(timeline.pauses, samples[i - 1].time, samples[i].time) <= 300
    }

    invariant if pieces.last() is some(last) and from < samples.size {
      moving_between(timeline.pauses, last.end(), samples[from].time) > 300
    }

    if samples.get(at + 1) is some(next)
        and stopwatch.moving_at(next.time) - stopwatch.moving_at(sample.time) <= max_wait {
      continue
    }

    pieces.append(cut_at_falls(samples[from..at + 1], timeline, edit repairs))
    from = at + 1
  }

  pieces
}

fn cut_at_falls(recorded: [Sample], timeline: Track, edit repairs: Repairs) -> List<Track> {
  proved require recorded.size > 0 and is_in_time_order(recorded)
  proved require repairs.distance_too_high >= 0 and repairs.distance_held >= 0
  proved require every i in 1..recorded.size {
    moving_between(timeline.pauses, recorded[i - 1].time, recorded[i].time) <= 300
  }

  claim result.size > 0 and are_mended_from(samples_of(result), recorded, repairs)
  claim result[0].start() == recorded[0].time
  claim result[result.size - 1].end() == recorded[recorded.size - 1].time
  claim every piece in result {
    is_paused_like(piece, timeline) and has_no_silence(piece) and piece.seams.is_empty()
  }

  claim every i in 1..result.size { falls_between(result[i - 1], result[i]) }
  claim repairs.untimed == old repairs.untimed and repairs.out_of_order == old repairs.out_of_order
  claim repairs.distance_too_high >= old repairs.distance_too_high
  claim repairs.distance_held >= old repairs.distance_held

  var samples = copy recorded
  repairs.distance_too_high += mending.drop_false_readings(edit samples)

  restarts = mending.find_restarts(samples)

  // Most odometers never restart, and then the samples needn't be copied again.
  if not restarts.has(true) { return [to_piece(samples, timeline, edit repairs)] }

  var pieces = List<Track>(), from = 0
  for to in 1..samples.size + 1 {
    invariant from < to and (from == samples.size) == (to == samples.size + 1)
    invariant (from == 0) == pieces.is_empty()
    invariant are_mended_from(samples_of(pieces), recorded[..from], repairs)
    invariant if pieces.last() is some(last) {
      pieces[0].start() == recorded[0].time and last.end() == recorded[from - 1].time
    }

    invariant if pieces.last() is some(last) and from < samples.size {
      last.last_reading is some(reached)
        and samples[from].distance is some(low)
        and reached.distance - low > 10_000
    }

    if to < samples.size and not restarts[to] { continue }

    pieces.push(to_piece(samples[from..to], timeline, edit repairs))
    from = to
  }

  repairs.odometer_restarts += pieces.size - 1
  pieces
}

// Whether a piece begins with a reading that's over 100 m below the last of the piece before it.
spec fn falls_between(earlier: Track, later: Track) -> Bool {
  earlier.last_reading is some(last)
    and later.samples[0].distance is some(first)
    and last.distance - first > 100 * 100
}

fn to_piece(take samples: List<Sample>, timeline: Track, edit repairs: Repairs) -> Track {
  proved require samples.size > 0 and is_in_time_order(samples)
  proved require repairs.distance_too_high >= 0 and repairs.distance_held >= 0
  proved require every i in 1..samples.size {
    moving_between(timeline.pauses, samples[i - 1].time, samples[i].time) <= 300
  }

  spec recorded = old samples
  claim are_mended_from(result.samples, recorded, repairs)
  claim result.samples[0].distance == recorded[0].distance
  claim every sample in recorded {
    if sample.distance is some(distance) {
      result.last_reading is some(last) and last.distance >= distance
    }
  }

  claim is_paused_like(result, timeline) and has_no_silence(result) and result.seams.is_empty()
  claim repairs.untimed == old repairs.untimed and repairs.out_of_order == old repairs.out_of_order
  claim repairs.distance_too_high >= old repairs.distance_too_high
  claim repairs.distance_held >= old repairs.distance_held

  repairs.distance_held += mending.hold_dips(edit samples)

  var piece = Track.new(samples)
  piece.copy_pauses(timeline)
  prove every i in 1..recorded.size {
    moving_between(piece.pauses, recorded[i - 1].time, recorded[i].time) <= 300
  } by {
    same_moving_time(piece.pauses, timeline.pauses, recorded[i - 1].time, recorded[i].time)
  }

  piece
}

spec fn samples_of(pieces: [Track]) -> [Sample] { pieces.flat_map(piece => piece.samples) }

spec fn are_mended_from(samples: [Sample], recorded: [Sample], repairs: Repairs) -> Bool {
  samples.size == recorded.size and every i, sample in samples {
    sample.time == recorded[i].time
      and sample.heart_rate == recorded[i].heart_rate
      and is_mended_from(sample.distance, recorded[i].distance, repairs)
  }
}

// A distance is as it was recorded, unless some are counted as left out or as held.
spec fn is_mended_from(distance: Int?, recorded: Int?, repairs: Repairs) -> Bool {
  distance == recorded
    or (recorded is not none
      and if distance is none { repairs.distance_too_high > 0 } else { repairs.distance_held > 0 })
}

fn dated_samples(messages: [Message], declared: Apps) -> List<Sample> {
  claim if succeeds {
    are_read_from(result, messages.filter(each => is_dated_sample(each)), Repairs {})
  }

  var samples = List<Sample>()
  for at, message in messages {
    invariant are_read_from(
      samples,
      messages[..at].filter(each => is_dated_sample(each)),
      Repairs {},
    )

    if take to_sample(message, declared) is some(sample) { samples.push(sample) }
  }

  samples
}

// Returns none for another kind of message, or a sample that can't be placed in time.
fn to_sample(message: Message, declared: Apps) -> Sample? {
  claim if succeeds { (result is not none) == is_dated_sample(message) }
  claim if succeeds and result is some(sample) { is_read_from(sample, message, Repairs {}) }

  if message.kind() != profile.sample { return none }
  time = try message.date()

  // Some watches write a heart rate of zero when the sensor has no contact.
  heart_rate = if message.get(profile.sample_heart_rate) is some(n) {
    HeartRate.of(n)
  } else {
    none
  }

  distance = if message.get(profile.sample_distance) is some(n) { Centimeters.of(n) } else { none }

  var extras = Message { ..message, time: none }
  extras.remove(profile.sample_heart_rate)
  extras.remove(profile.sample_distance)
  extras.renumber_apps(field => if declared.describes(field) { field.app } else { none })

  // These would fall back to zero in the middle of the joined run.
  for total in profile.sample_running_totals { extras.remove(total) }

  Sample { time, distance, heart_rate, extras }
}

spec fn is_dated_sample(message: Message) -> Bool {
  message.kind() == profile.sample and (message.time else 0) >= timestamps.first_calendar_time
}

spec fn are_read_from(samples: [Sample], messages: [Message], repairs: Repairs) -> Bool {
  samples.size == messages.size
    and every i, sample in samples { is_read_from(sample, messages[i], repairs) }
}

spec fn is_read_from(sample: Sample, message: Message, repairs: Repairs) -> Bool {
  message.kind() == profile.sample
    and message.time == sample.time
    and message.get(profile.sample_heart_rate) returns rate
    and (if 0 < (rate else 0) < 255 {
      sample.heart_rate == rate
    } else {
      sample.heart_rate is none
    })
    and message.get(profile.sample_distance) returns distance
    and is_mended_from(sample.distance, distance, repairs)
}
