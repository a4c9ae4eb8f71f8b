// Adds up the height that a run gains and loses.
import ./fit/profile
import ./fit/timestamps { Time }
import ./stopwatch { Stopwatch }
import ./track { Sample, Track }

// FIT gives heights in fifths of a meter, and a change of under 3 m is taken for noise.
const fifths_per_meter = 5
const least_change = 3 * fifths_per_meter

// These are in whole meters.
pub data Climb { up: Int, down: Int }

// A height, and the run's ascent and descent as far as that. All three are in fifths of a meter.
data Level { time: Time, height: Int, up: Int, down: Int }

// There's a level for each sample whose height counts.
pub type Altimeter { levels: List<Level> }

pub fn Altimeter.new(run: Track) -> Altimeter {
  stopwatch = Stopwatch.new(run)
  var levels = List<Level>(), reference = 0, up = 0, down = 0
  for sample in run.samples {
    height = height_of(sample) else continue
    if stopwatch.is_paused_at(sample.time) { continue }

    if levels.last() is not some(last) or has_break(run, last.time, sample.time) {
      reference = height
    } else if (height - reference).abs() >= least_change {
      up += max(height - reference, 0)
      down += max(reference - height, 0)
      reference = height
    }

    levels.push(Level { time: sample.time, height, up, down })
  }

  Altimeter { levels }
}

// The climb of the samples that are later than `after`, up to and including those at `end`. It's
// none if they have no heights.
pub fn Altimeter.between(self, after: Int, end: Time) -> Climb? {
  (from, to) = (@count_by(after), @count_by(end))
  if from >= to { return none }

  // Rounding the run's totals, and not the lap's, makes the laps add up.
  (before, through) = (@climb_in_first(from), @climb_in_first(to))
  Climb { up: through.up - before.up, down: through.down - before.down }
}

fn Altimeter.count_by(self, time: Int) -> Size {
  @levels.partition_point(level => level.time <= time)
}

fn Altimeter.climb_in_first(self, count: Size) -> Climb {
  level = @levels[..count].last() else return Climb { up: 0, down: 0 }
  Climb { up: level.up / fifths_per_meter, down: level.down / fifths_per_meter }
}

fn height_of(sample: Sample) -> u32? {
  sample.extras.get_if_unsigned(profile.sample_enhanced_altitude)
    else sample.extras.get_if_unsigned(profile.sample_altitude)
}

// Whether a pause starts between two samples, or they're from different pieces. A restarted
// altimeter can be far out, so heights aren't compared across either.
fn has_break(run: Track, from: Time, to: Time) -> Bool {
  next_pause = run.pauses.get(run.pauses.partition_point(pause => pause.start < from))?.start
  next_seam = run.seams.get(run.seams.partition_point(seam => seam < from))
  (next_pause else to) < to or (next_seam else to) < to
}
