// Adds up the height that a run gains and loses.
import ./fit/profile
import ./fit/timestamps { Time }
import ./stopwatch { Stopwatch }
import ./track { Pause, Sample, Track }

// FIT gives heights in fifths of a meter, and a change of under 3 m is taken for noise.
const fifths_per_meter = 5
const least_change = 3 * fifths_per_meter

// These are in whole meters.
pub data Climb { up: Int, down: Int }

// A height, the reference for the next one, and the run's ascent and descent so far. All four are
// in fifths of a meter.
data Level { time: Time, height: Int, reference: Int, up: Int, down: Int }

// There's a level for each sample whose height counts.
pub type Altimeter { levels: List<Level> }
  claim @levels.is_sorted_by(level => level.time)

pub fn Altimeter.new(run: Track) -> Altimeter {
  claim result.levels.map(level => (level.time, level.height))
    == counted_heights(run.samples, run.pauses)
  claim follow_the_rule(result.levels, run)
  claim result.up_by(run.start() - 1) == 0 and result.down_by(run.start() - 1) == 0

  // Nothing that's gained or lost in a pause or across a restart is climb, then or later.
  claim every i, level in result.levels { is_earned(level, result.levels[..i + 1], run) }

  stopwatch = Stopwatch.new(run)
  var levels = List<Level>()
  for at, sample in run.samples {
    invariant levels.map(level => (level.time, level.height))
      == counted_heights(run.samples[..at], run.pauses)

    height = height_of(sample) else continue
    if stopwatch.is_paused_at(sample.time) { continue }

    levels.push(
      if levels.last() is some(last) {
        last.followed_by(sample.time, height, has_break(run, last.time, sample.time))
      } else {
        Level { time: sample.time, height, reference: height, up: 0, down: 0 }
      }
    )
  }

  Altimeter { levels }
}

fn Level.followed_by(self, time: Time, height: Int, is_after_break: Bool) -> Level {
  change = height - @reference
  if is_after_break { return Level { ..self, time, height, reference: height } }
  if change.abs() < least_change { return Level { ..self, time, height } }

  Level { time, height, reference: height, up: @up + max(change, 0), down: @down + max(-change, 0) }
}

// The climb of the samples that are later than `after`, up to and including those at `end`. It's
// none if they have no heights.
pub fn Altimeter.between(self, after: Int, end: Time) -> Climb? {
  require after <= end
  claim (result is not none) == @has_heights(after, end)
  claim (result?.up else 0) == @up_by(end) - @up_by(after)
  claim (result?.down else 0) == @down_by(end) - @down_by(after)

  (from, to) = (@count_by(after), @count_by(end))
  if from == to { return none }

  // Rounding the run's totals, and not the lap's, makes the laps add up.
  (before, through) = (@climb_in_first(from), @climb_in_first(to))
  Climb { up: through.up - before.up, down: through.down - before.down }
}

fn Altimeter.count_by(self, time: Int) -> Size {
  @levels.partition_point(level => level.time <= time)
}

fn Altimeter.climb_in_first(self, count: Size) -> Climb {
  level = @levels[..count].last() else return Climb { up: 0, down: 0 }
  Climb { up: level.up / fifths_per_meter, down: level.down / fifths_per_meter }
}

fn height_of(sample: Sample) -> u32? {
  sample.extras.get_if_unsigned(profile.sample_enhanced_altitude)
    else sample.extras.get_if_unsigned(profile.sample_altitude)
}

// Whether a pause starts between two samples, or they're from different pieces. A restarted
// altimeter can be far out, so heights aren't compared across either.
fn has_break(run: Track, from: Time, to: Time) -> Bool {
  claim result
    == ((any pause in run.pauses { from <= pause.start < to })
      or any seam in run.seams { from <= seam < to })

  next_pause = run.pauses.get(run.pauses.partition_point(pause => pause.start < from))?.start
  next_seam = run.seams.get(run.seams.partition_point(seam => seam < from))
  (next_pause else to) < to or (next_seam else to) < to
}

pub spec fn Altimeter.has_heights(self, after: Int, end: Int) -> Bool {
  any level in @levels { after < level.time <= end }
}

// The run's ascent and descent by some time, rounded down to a meter.
pub spec fn Altimeter.up_by(self, time: Int) -> Int {
  (@levels.last_where(level => level.time <= time)?.up else 0) / 5
}

pub spec fn Altimeter.down_by(self, time: Int) -> Int {
  (@levels.last_where(level => level.time <= time)?.down else 0) / 5
}

spec fn counted_heights(samples: [Sample], pauses: [Pause]) -> [(Time, Int)] {
  samples.filter_map(sample => {
    if height_of(sample) is some(height)
        and not any pause in pauses { pause.start < sample.time < pause.end } {
      some((sample.time, Int(height)))
    } else {
      none
    }
  })
}

spec fn follow_the_rule(levels: [Level], run: Track) -> Bool {
  every i, level in levels {
    if i == 0 {
      level.reference == level.height and level.up == 0 and level.down == 0
    } else {
      is_next(level, levels[i - 1], is_unbroken(run, levels[i - 1].time, level.time))
    }
  }
}

spec fn is_next(level: Level, last: Level, is_comparable: Bool) -> Bool {
  rise = level.height - last.reference
  level.up == last.up + (if is_comparable and rise >= 15 { rise } else { 0 })
    and level.down == last.down + (if is_comparable and rise <= -15 { -rise } else { 0 })
    and level.reference
      == if is_comparable and -15 < rise < 15 { last.reference } else { level.height }
}

// Whether the timer ran all the way from one sample to another, in one piece.
spec fn is_unbroken(run: Track, from: Int, to: Int) -> Bool {
  (every pause in run.pauses { pause.end <= from or to <= pause.start })
    and every seam in run.seams { seam < from or to <= seam }
}

// Whether the totals, even with the change that hasn't counted yet, are no more than the heights
// rose and fell while the run was unbroken.
spec fn is_earned(level: Level, so_far: [Level], run: Track) -> Bool {
  level.up + max(level.height - level.reference, 0) <= unbroken_change(so_far, run, 1)
    and level.down + max(level.reference - level.height, 0) <= unbroken_change(so_far, run, -1)
}

// `direction` is 1 to add up the rises, and -1 for the falls.
spec fn unbroken_change(levels: [Level], run: Track, direction: Int) -> Int {
  [.., last, level] = levels else return 0
  unbroken_change(levels[..levels.size - 1], run, direction)
    + if is_unbroken(run, last.time, level.time) {
      max(direction * (level.height - last.height), 0)
    } else {
      0
    }
}
