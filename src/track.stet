// A run as samples and pauses, whatever file it came from.
import ./fit/message { Message }
import ./fit/profile { Code }
import ./fit/timestamps { Time }

// These are FIT's ranges. A heart rate can't be zero, so zero can't stand in for a missing one.
pub type Centimeters = Int where 0 <= it < 0xffff_ffff
pub type HeartRate = Int where 1 <= it < 0xff

pub data TooFar {}

TooFar is Shown {
  fn text(self) -> LogLine {
    "the total distance is more than the 42,949 km that FIT can hold"
  }
}

// `distance` is the total so far. `extras` has the sample's other fields, such as its position.
pub data Sample { time: Time, distance: Centimeters?, heart_rate: HeartRate?, extras: Message }

// What the odometer showed at some time.
pub data Reading { time: Time, distance: Centimeters }

pub type Cause = timer_stopped | not_recorded
pub data Pause { start: Time, end: Time, cause: Cause } where start < end

// Where one of the watch's own laps ended.
pub data Mark { time: Time, trigger: Code?, intensity: Code? }

// `marks` are in their file's order, which may not be that of their times. `seams` has each time
// after which the samples come from another piece. `last_reading` is kept so that adding to a long
// track never has to search back through it.
pub type Track {
  pub readonly samples: List<Sample>,
  pub readonly pauses: List<Pause>,
  pub readonly marks: List<Mark> = [],
  pub readonly seams: List<Time> = [],
  pub readonly last_reading: Reading?,
}
  claim @samples.size > 0 and is_in_time_order(@samples)
  claim distance_never_falls(@samples)
  claim every pause in @pauses {
    @samples[0].time <= pause.start and pause.end <= @samples[@samples.size - 1].time
  }
  claim never_overlap(@pauses)
  claim every mark in @marks {
    @samples[0].time <= mark.time <= @samples[@samples.size - 1].time
  }
  claim @seams.is_sorted() and every seam in @seams { seam <= @samples[@samples.size - 1].time }
  claim is_last_reading(@last_reading, @samples)

pub spec fn is_in_time_order(samples: [Sample]) -> Bool {
  every j in 0..samples.size {
    every i in 0..j { samples[i].time <= samples[j].time }
  }
}

pub spec fn distance_never_falls(samples: [Sample]) -> Bool {
  every j in 0..samples.size {
    every i in 0..j {
      if samples[i].distance is some(before) and samples[j].distance is some(after) {
        before <= after
      }
    }
  }
}

spec fn is_last_reading(last: Reading?, samples: [Sample]) -> Bool {
  reading = last else return every sample in samples { sample.distance is none }
  (any sample in samples {
    sample.time == reading.time and sample.distance == reading.distance
  })
    and every sample in samples {
      if sample.distance is some(distance) {
        sample.time <= reading.time and distance <= reading.distance
      }
    }
}

pub spec fn samples_of(pieces: [Track]) -> [Sample] { pieces.flat_map(piece => piece.samples) }

pub spec fn never_overlap(pauses: [Pause]) -> Bool {
  every j in 0..pauses.size {
    every i in 0..j { pauses[i].end <= pauses[j].start }
  }
}

pub spec fn differs_only_in_distance(a: Sample, b: Sample) -> Bool {
  a.time == b.time
    and a.heart_rate == b.heart_rate
    and a.extras == b.extras
    and (a.distance is none) == (b.distance is none)
}

// Whether a pause with this cause covers the second that begins at `time`.
pub spec fn is_paused(pauses: [Pause], time: Int, cause: Cause) -> Bool {
  any pause in pauses { pause.start <= time < pause.end and pause.cause == cause }
}

pub spec fn is_paused_like(piece: Track, whole: Track) -> Bool {
  every time in piece.start()..piece.end() {
    every cause: Cause {
      is_paused(piece.pauses, time, cause) == is_paused(whole.pauses, time, cause)
    }
  }
}

pub fn Track.new(take samples: List<Sample>) -> Track {
  require samples.size > 0, samples.is_sorted_by(sample => sample.time)
  proved require distance_never_falls(samples)

  last_reading = samples.last_where(each => each.distance is not none)?.reading()
  Track { samples, pauses: [], last_reading }
}

pub fn Track.start(self) -> Time { @samples[0].time }
pub fn Track.end(self) -> Time { @samples[@samples.size - 1].time }

pub fn Track.push(edit self, take sample: Sample) {
  proved require sample.time >= @end()
  proved require if sample.distance is some(next) { next >= (@last_reading?.distance else 0) }

  if sample.reading() is some(reading) { @last_reading = reading }
  @samples.push(sample)
}

pub fn Track.add_mark(edit self, mark: Mark) {
  proved require @start() <= mark.time <= @end()

  @marks.push(mark)
}

// Notes that the samples from now on are another piece's.
pub fn Track.add_seam(edit self) { @seams.push(@end()) }

// Gives a distance to a sample that's after all of those that have one.
pub fn Track.set_distance(edit self, at: Size, distance: Centimeters) {
  proved require at < @samples.size and distance >= (@last_reading?.distance else 0)
  proved require every i in at..@samples.size { @samples[i].distance is none }

  @samples[at].distance = distance
  @last_reading = Reading { time: @samples[at].time, distance }
}

// Adds the part of a pause that's within the run and after the pauses so far, if there is one.
pub fn Track.add_pause(edit self, start: Time, end: Time, cause: Cause) {
  claim @samples == old @samples

  from = max(start, @pauses.last()?.end else @start())
  to = min(end, @end())
  if from < to { @pauses.push(Pause { start: from, end: to, cause }) }
}

// Gives a track that has no pauses the ones that `whole` has in its time.
pub fn Track.copy_pauses(edit self, whole: Track) {
  proved require @pauses.is_empty()
  claim @samples == old @samples
  claim is_paused_like(self, whole)

  first = whole.pauses.partition_point(pause => pause.end <= @start())
  for at in first..whole.pauses.partition_point(pause => pause.start < @end()) {
    invariant every added in @pauses { at > 0 and added.end <= whole.pauses[at - 1].end }

    pause = whole.pauses[at]
    @add_pause(pause.start, pause.end, pause.cause)
  }
}

pub fn Track.edit_extras(edit self, change: fn(edit Message)) {
  for at in 0..@samples.size { change(edit @samples[at].extras) }
}

pub fn Sample.reading(self) -> Reading? { Reading { time: @time, distance: try @distance } }

pub fn Track.readings(self) -> List<Reading> {
  claim every reading: Reading {
    result.has(reading) == any sample in @samples {
      sample.time == reading.time and sample.distance == reading.distance
    }
  }

  claim every reading in result { @start() <= reading.time <= @end() }
  claim every j in 0..result.size {
    every i in 0..j {
      result[i].time <= result[j].time and result[i].distance <= result[j].distance
    }
  }

  @samples.filter_map(each => each.reading())
}

pub fn Track.has_distance(self) -> Bool { @samples.any(each => each.distance is not none) }
