// Cuts a file's samples into pieces wherever the watch restarted.
import ./mending { Mends, are_mended_from, falls_between }
import ./stopwatch { Stopwatch, has_no_silence, moving_between, same_moving_time }
import ./track { Sample, Track, is_in_time_order, is_paused_like, samples_of }

// If the timer runs for more seconds than this between two samples, that's a silence.
const max_wait = 300

pub data Cut { pieces: List<Track>, silences: Int, mends: Mends }

// `timeline` has the whole file's pauses. No reading is compared with one across a silence.
pub fn into_pieces(samples: [Sample], timeline: Track) -> Cut {
  proved require samples.size > 0 and is_in_time_order(samples)
  claim result.pieces.size > 0 and are_mended_from(samples_of(result.pieces), samples, result.mends)
  claim every piece in result.pieces { piece.seams.is_empty() }

  // It's cut at every silence, and otherwise only where the odometer fell.
  claim every piece in result.pieces { is_paused_like(piece, timeline) and has_no_silence(piece) }
  claim every i in 1..result.pieces.size {
    is_silence(result.pieces[i - 1].end(), result.pieces[i].start(), timeline)
      or falls_between(result.pieces[i - 1], result.pieces[i])
  }

  stretches = cut_at_silences(samples, timeline)
  var pieces = List<Track>(), mends = Mends {}
  for at, stretch in stretches {
    invariant are_mended_from(samples_of(pieces), stretches[..at].flat_map(each => each), mends)
    invariant if pieces.last() is some(last) {
      last.end() == stretches[at - 1][stretches[at - 1].size - 1].time
    }

    (mended, more) = mending.mend(stretch)
    pieces.append(with_pauses(mended, timeline))
    mends.add(more)
  }

  Cut { pieces, silences: stretches.size - 1, mends }
}

// A wrong clock looks just like a frozen watch, so any long silence is taken as a restart.
fn cut_at_silences(samples: [Sample], timeline: Track) -> List<[Sample]> {
  proved require samples.size > 0 and is_in_time_order(samples)
  claim result.size > 0 and result.flat_map(stretch => stretch) == samples
  claim every stretch in result { is_unbroken(stretch, timeline) }
  claim every i in 1..result.size {
    is_silence(result[i - 1][result[i - 1].size - 1].time, result[i][0].time, timeline)
  }

  stopwatch = Stopwatch.new(timeline)
  var stretches = List<[Sample]>(), from = 0
  for at, sample in samples {
    invariant if at == samples.size { from == at }
    invariant stretches.flat_map(stretch => stretch) == samples[..from]
    invariant every stretch in stretches { is_unbroken(stretch, timeline) }

    // There's been no silence since `from`, and there was one just before it.
    invariant every i in from + 1..min(at + 1, samples.size) {
      not is_silence(samples[i - 1].time, samples[i].time, timeline)
    }

    invariant if stretches.last() is some(last) and from < samples.size {
      is_silence(last[last.size - 1].time, samples[from].time, timeline)
    }

    if samples.get(at + 1) is some(next)
        and stopwatch.moving_at(next.time) - stopwatch.moving_at(sample.time) <= max_wait {
      continue
    }

    stretches.push(samples[from..at + 1])
    from = at + 1
  }

  stretches
}

fn with_pauses(take pieces: List<Track>, timeline: Track) -> List<Track> {
  proved require is_unbroken(samples_of(pieces), timeline)
  proved require every piece in pieces { piece.pauses.is_empty() }
  claim samples_of(result) == samples_of(old pieces)
  claim result.size == old pieces.size and every i, piece in old pieces {
    result[i].samples == piece.samples
      and result[i].seams == piece.seams
      and result[i].last_reading == piece.last_reading
  }

  claim every piece in result { is_paused_like(piece, timeline) and has_no_silence(piece) }

  for at in 0..pieces.size {
    invariant samples_of(pieces) == samples_of(old pieces)

    spec skipped = samples_of(pieces[..at]).size
    prove every i, sample in pieces[at].samples { samples_of(pieces)[skipped + i] == sample }
    pieces[at].copy_pauses(timeline)
    proof keeps_no_silence(pieces[at], timeline)
  }

  pieces
}

proof fn keeps_no_silence(piece: Track, timeline: Track) {
  require is_paused_like(piece, timeline), is_unbroken(piece.samples, timeline)
  claim has_no_silence(piece)

  prove every i in 1..piece.samples.size {
    moving_between(piece.pauses, piece.samples[i - 1].time, piece.samples[i].time) <= 300
  } by {
    same_moving_time(
      piece.pauses,
      timeline.pauses,
      piece.samples[i - 1].time,
      piece.samples[i].time,
    )
  }
}

spec fn is_silence(from: Int, to: Int, timeline: Track) -> Bool {
  moving_between(timeline.pauses, from, to) > 5 * 60
}

// Whether there are samples, in order, with no silence among them.
spec fn is_unbroken(samples: [Sample], timeline: Track) -> Bool {
  samples.size > 0 and is_in_time_order(samples) and every i in 1..samples.size {
    not is_silence(samples[i - 1].time, samples[i].time, timeline)
  }
}
