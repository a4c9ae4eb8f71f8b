// Finds the run in one file's messages, and counts what had to be mended on the way.
import ./apps { Apps }
import ./cutting
import ./details { Details }
import ./fit/message { Message }
import ./fit/packed
import ./fit/profile
import ./fit/reader
import ./fit/timestamps { Time }
import ./marks
import ./mending { Mends }
import ./ordering
import ./sampling { are_read_from, is_dated_sample, is_read_from }
import ./stopwatch { has_no_silence }
import ./timer
import ./track { Sample, Track, samples_of }

// There's one more piece for each restart within the file, and each has its own odometer.
pub type Recording {
  pub readonly pieces: List<Track>,
  pub readonly details: Details,
  pub readonly apps: Apps,
  pub readonly repairs: Repairs,
}
  claim @pieces.size > 0
  claim every piece in @pieces { has_no_silence(piece) }
  claim every piece in @pieces { piece.seams.is_empty() }

pub fn Recording.start(self) -> Time { @pieces[0].start() }
pub fn Recording.end(self) -> Time { @pieces[@pieces.size - 1].end() }

pub data Repairs {
  is_unfinished: Bool = false,
  unread_bytes: Int = 0,

  // How many samples were left out, for each reason.
  untimed: Int = 0,
  out_of_order: Int = 0,

  // How many times the timer ran for over five minutes without a sample.
  silences: Int = 0,

  odometer: Mends = Mends {},

  // How many presses of the timer had a wrong date, or none.
  presses_retimed: Int = 0,

  // How many of the watch's laps have no time, or ended before the first sample.
  laps_left_out: Int = 0,
}

pub table Unusable | message: LogLine {
  not_activity     | "it isn't a recording of an activity"
  no_samples       | "it has no samples"
  clock_not_set    | "none of its samples has a date, so the watch's clock wasn't set"
}

Unusable is Shown {
  fn text(self) -> LogLine { @message }
}

pub fn from_file(file: [u8]) -> Recording {
  var contents = reader.read(file)
  packed.unpack(edit contents.messages)
  var found = from_messages(contents.messages)
  found.repairs.is_unfinished = not contents.is_finished
  found.repairs.unread_bytes = contents.unread
  found
}

pub fn from_messages(messages: [Message]) -> Recording {
  // Each sample is as the watch recorded it, unless there's a warning about its distances.
  claim if succeeds {
    every sample in samples_of(result.pieces) {
      any message in messages { is_read_from(sample, message, result.repairs.odometer) }
    }
  }

  // None is left out without being counted, and so warned of.
  claim if succeeds {
    samples_of(result.pieces).size + result.repairs.untimed + result.repairs.out_of_order
      == messages.count(each => each.kind() == profile.sample)
  }

  // Unless the clock went back, each one that has a date is kept.
  spec sound = messages.filter(each => is_dated_sample(each))
  claim if succeeds and sound.map(each => each.time else 0).is_sorted() {
    are_read_from(samples_of(result.pieces), sound, result.repairs.odometer)
  }

  found = details.find(messages)
  if found.file_id is some(id) and id.get(profile.file_id_type) != profile.activity_file {
    fail Unusable.not_activity
  }

  count = messages.count(each => each.kind() == profile.sample)
  if count == 0 { fail Unusable.no_samples }

  declared = apps.find(messages)
  var samples = sampling.dated_samples(messages, declared)
  dated = samples.size
  kept = ordering.longest_in_order(samples.map(each => Int(each.time)))
  if kept.size < dated { samples = kept.map(at => samples[at]) }
  if samples.is_empty() { fail Unusable.clock_not_set }

  // The timer is the whole file's, but distances can't be mended until the pieces are known.
  var timeline = times_alone(samples)
  presses_retimed = timer.add_pauses(edit timeline, timer.find_presses(messages, kept))
  var cut = cutting.into_pieces(samples, timeline)
  laps_left_out = marks.add_all(edit cut.pieces, messages)
  repairs = Repairs {
    untimed: count - dated,
    out_of_order: dated - samples.size,
    silences: cut.silences,
    odometer: cut.mends,
    presses_retimed,
    laps_left_out,
  }

  Recording { pieces: cut.pieces, details: found, apps: declared, repairs }
}

fn times_alone(samples: [Sample]) -> Track {
  Track.new(samples.map(each => Sample {
    time: each.time,
    distance: none,
    heart_rate: none,
    extras: Message.new(profile.sample),
  }))
}
