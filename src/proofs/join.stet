// Why a join makes no silence, and why a piece that can't be joined fails the whole run.
part of join

proof fn adds_no_silence(joined: Track, earlier: Track, later: Track, unused: Int) {
  spec seam = earlier.samples.size

  require has_no_silence(earlier), has_no_silence(later)
  require has_the_pauses_of(joined.pauses, earlier.pauses, earlier.end(), later)
  require 0 <= unused <= later.samples.size
  require every i, sample in later.samples { (i < unused) == (sample.time <= earlier.end()) }
  require joined.samples.size == seam + later.samples.size - unused
  require every i, sample in joined.samples {
    sample.time
      == if i < seam { earlier.samples[i].time } else { later.samples[unused + i - seam].time }
  }

  claim has_no_silence(joined)

  prove every i in 1..joined.samples.size {
    moving_between(joined.pauses, joined.samples[i - 1].time, joined.samples[i].time) <= 300
  } by {
    (from, to) = (joined.samples[i - 1].time, joined.samples[i].time)
    at = unused + i - seam
    if i < seam {
      same_moving_time(joined.pauses, earlier.pauses, from, to)
    } else if at > 0 {
      // This is within one of the later track's own waits.
      same_moving_time(joined.pauses, later.pauses, from, to)
      moving_time_is_bounded(later.pauses, later.samples[at - 1].time, from)
    } else {
      same_moving_time(
        joined.pauses,
        [Pause { start: from, end: to, cause: :not_recorded }],
        from,
        to,
      )
    }
  }
}

proof fn stays_refused(pieces: [Track], count: Int) {
  require 0 < count <= pieces.size
  claim if one_by_one(pieces[..count]) is none { one_by_one(pieces) is none }
  decreases pieces.size - count

  if count < pieces.size { stays_refused(pieces, count + 1) }
}
