// Joins tracks into one.
part proofs/join

import ./filling
import ./fit/timestamps { Time }
import ./odometer { Odometer, shown_at }
import ./stopwatch { has_no_silence, moving_between, moving_time_is_bounded, same_moving_time }
import ./track {
  Cause, Centimeters, Pause, Reading, Sample, TooFar, Track, differs_only_in_distance, is_paused,
}

// Pieces are joined from the lowest rank up. Of two that start together, the longer is the earlier.
pub fn rank(piece: Track) -> (Int, Int) {
  claim result.0 == piece.start() and result.1 == -piece.end()

  (piece.start(), -piece.end())
}

// Joins the pieces in order of start. Of two with just the same time, the first given is kept.
pub fn all(take pieces: List<Track>) -> Track fails TooFar {
  require pieces.size > 0

  spec in_order = (old pieces).sorted_by(rank)
  claim if succeeds { one_by_one(in_order) == result } else { one_by_one(in_order) is none }
  claim if succeeds and every piece in old pieces { has_no_silence(piece) } {
    has_no_silence(result)
  }

  pieces.sort_by(rank)
  prove identical(pieces, in_order)

  // The run needs distances while it ends with a piece that had none, even once that's partly
  // filled in, since more pieces may lie within it.
  var run = pieces[0], needs_distances = not run.has_distance()
  spec var leader = 0
  for at in 1..pieces.size {
    invariant one_by_one(pieces[..at]) == run and run.start() == pieces[0].start()
    invariant 0 <= leader < at and pieces[leader].end() == run.end()
    invariant every i in 0..leader { pieces[i].end() < run.end() }
    invariant every i in 0..at { pieces[i].end() <= run.end() }
    invariant needs_distances == not pieces[leader].has_distance()
    invariant if every piece in pieces { has_no_silence(piece) } { has_no_silence(run) }

    prove pieces[..at].find_where(piece => piece.end() >= run.end()) == leader
    prove needs_distances == ends_unmeasured(run, pieces[..at])
    prove one_by_one(pieces[..at + 1][..at]) == run
    prove one_by_one(pieces[..at + 1]) == next_step(run, pieces[at], needs_distances)
    proof stays_refused(pieces, at + 1)
    later = pieces[at]
    if needs_distances { run = filling.fill_in(run, later) }
    if later.end() > run.end() {
      needs_distances = not later.has_distance()
      spec leader = at
    }

    run = join(run, later)
  }

  run
}

// Unless pieces tie, the order in which they're given doesn't change the run.
pub proof fn order_is_ignored(a: List<Track>, b: List<Track>) {
  require a.size > 0, is_permutation(a, b), has_no_ties(a)
  claim if all(a) returns one and all(b) returns other { one == other }

  // Without ties, the pieces have just one order by rank.
  (first, second) = (a.sorted_by(rank), b.sorted_by(rank))
  permutation_sorted(second, first, (x, y) => rank(x) < rank(y))
}

pub spec fn has_no_ties(pieces: [Track]) -> Bool {
  every j in 0..pieces.size {
    every i in 0..j {
      pieces[i].start() != pieces[j].start() or pieces[i].end() != pieces[j].end()
    }
  }
}

// Each piece is joined to the run so far, so what's claimed of `fill_in` and `join` holds at each
// step.
spec fn one_by_one(pieces: [Track]) -> Track? {
  last = try pieces.last()
  if pieces.size == 1 { return last }

  before = pieces[..pieces.size - 1]
  so_far = try one_by_one(before)
  next_step(so_far, last, ends_unmeasured(so_far, before))
}

spec fn next_step(so_far: Track, later: Track, needs_distances: Bool) -> Track? {
  earlier = try if not needs_distances {
    some(so_far)
  } else if filling.fill_in(so_far, later) returns filled {
    some(filled)
  } else {
    none
  }

  if earlier.start() <= later.start() and join(earlier, later) returns run { run } else { none }
}

// Whether the piece that gave the run its last sample has no distances.
spec fn ends_unmeasured(run: Track, pieces: [Track]) -> Bool {
  pieces.first_where(piece => piece.end() >= run.end()) is some(piece)
    and every sample in piece.samples { sample.distance is none }
}

// Returns how many of `later`'s samples are from a time that `earlier` already covers.
fn overlap(earlier: Track, later: Track) -> Size {
  claim result <= later.samples.size
  claim every i, sample in later.samples { (i < result) == (sample.time <= earlier.end()) }

  later.samples.find_where(sample => sample.time > earlier.end()) else later.samples.size
}

// This adds to the earlier track, `run`, without copying it, so many pieces are joined quickly.
fn join(take run: Track, later: Track) -> Track fails TooFar {
  require run.start() <= later.start()

  spec earlier = old run
  spec kept = later.samples[overlap(earlier, later)..]
  spec seam = earlier.samples.size

  // Only distances that are too large for FIT when they're added together can be refused.
  claim if fails {
    any a in earlier.samples {
      any b in kept {
        a.distance is some(x) and b.distance is some(y) and x + y >= 0xffff_ffff
      }
    }
  }

  // The earlier samples are unchanged. The later ones that aren't in the overlap follow, and only
  // their distances differ.
  claim if succeeds {
    result.samples.size == seam + kept.size and result.samples[..seam] == earlier.samples
  }

  claim if succeeds {
    every i, sample in kept { differs_only_in_distance(result.samples[seam + i], sample) }
  }

  // Between any two of the later samples, the runner goes as far as the watch said.
  claim if succeeds {
    every i in 0..kept.size {
      every j in 0..kept.size {
        gain(result.samples[seam + i], result.samples[seam + j]) == gain(kept[i], kept[j])
      }
    }
  }

  // After a gap, the first distance is the same as the last one before it.
  claim if succeeds and earlier.end() < later.start() {
    every i in 0..seam {
      every j in seam..result.samples.size {
        if are_consecutive_readings(result.samples, i, j) {
          gain(result.samples[i], result.samples[j]) == 0
        }
      }
    }
  }

  // Gap or overlap, each distance that's added is the earlier track's last, plus what the later
  // odometer has counted since then. So no stretch is lost, and none is counted twice.
  spec last = earlier.samples.last_where(sample => sample.distance is not none)
  claim if succeeds {
    every i, sample in kept {
      if sample.distance is some(recorded) and result.samples[seam + i].distance is some(total) {
        total - (last?.distance else 0) == recorded - shown_at(later, last?.time else earlier.end())
      }
    }
  }

  // A gap is a pause, from the last sample before it to the first one after it.
  claim if succeeds { marks_any_gap(result.pauses, earlier.end(), later) }

  // No pause is lost, and no other is made up.
  claim if succeeds {
    has_the_pauses_of(result.pauses, earlier.pauses, earlier.end(), later)
  }

  // The later track's marks are kept just if they're after the earlier one's last sample.
  claim if succeeds {
    result.marks == earlier.marks + later.marks.filter(mark => mark.time > earlier.end())
  }

  // There's a new seam just if the later track adds a sample.
  claim if succeeds {
    result.seams == if kept.is_empty() { earlier.seams } else { earlier.seams + [earlier.end()] }
  }

  // The join makes no silence of its own.
  claim if succeeds and has_no_silence(earlier) and has_no_silence(later) { has_no_silence(result) }

  (end, unused) = (run.end(), overlap(run, later))
  reached = run.last_reading else Reading { time: end, distance: 0 }
  shift = reached.distance - Odometer.new(later).at(reached.time)
  if later.end() > end { run.add_seam() }
  for sample in later.samples[unused..] { run.push(shifted(sample, shift)) }
  for mark in later.marks {
    if mark.time > end { run.add_mark(mark) }
  }

  add_pauses(edit run, end, later)
  proof if has_no_silence(earlier) and has_no_silence(later) {
    adds_no_silence(run, earlier, later, unused)
  }

  run
}

// `end` is when the earlier track ended.
fn add_pauses(edit joined: Track, end: Time, later: Track) {
  proved require joined.start() <= end and joined.end() == max(end, later.end())
  proved require every pause in joined.pauses { pause.end <= end }
  claim joined.samples == old joined.samples
  claim joined.marks == old joined.marks and joined.seams == old joined.seams
  claim marks_any_gap(joined.pauses, end, later)
  claim has_the_pauses_of(joined.pauses, old joined.pauses, end, later)

  joined.add_pause(end, later.start(), :not_recorded)
  for at, pause in later.pauses {
    invariant every added in joined.pauses {
      added.end <= max(end, if at == 0 { later.start() } else { later.pauses[at - 1].end })
    }

    joined.add_pause(max(pause.start, end), pause.end, pause.cause)
  }
}

fn shifted(sample: Sample, shift: Int) -> Sample fails TooFar {
  proved require if sample.distance is some(distance) { distance + shift >= 0 }

  distance = sample.distance else return sample
  Sample { ..sample, distance: Centimeters.of(distance + shift) else fail TooFar {} }
}

spec fn marks_any_gap(pauses: [Pause], end: Int, later: Track) -> Bool {
  if end < later.start() {
    any pause in pauses {
      pause.start == end and pause.end == later.start() and pause.cause is :not_recorded
    }
  }
}

// Each second is paused or moving as it was in the track that supplies it, and for the same cause.
spec fn has_the_pauses_of(pauses: [Pause], earlier: [Pause], end: Int, later: Track) -> Bool {
  every time: Time {
    every cause: Cause {
      is_paused(pauses, time, cause)
        == if time < end {
          is_paused(earlier, time, cause)
        } else if time < later.start() {
          cause is :not_recorded
        } else {
          is_paused(later.pauses, time, cause)
        }
    }
  }
}

spec fn gain(from: Sample, to: Sample) -> Int? { (try to.distance) - (try from.distance) }

spec fn are_consecutive_readings(samples: [Sample], i: Int, j: Int) -> Bool {
  0 <= i < j < samples.size
    and samples[i].distance is not none
    and samples[j].distance is not none
    and every between in i + 1..j { samples[between].distance is none }
}
