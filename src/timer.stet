// Finds a recording's pauses from the presses of its timer, whose dates may be wrong.
import ./fit/message { Message }
import ./fit/profile { EventType }
import ./fit/timestamps { Time }
import ./track { Pause, Track }

// `samples_before` is how many of the run's samples come before this press in the file.
pub data Press { starts: Bool, date: Time?, samples_before: Size }

// It's empty unless `from` is before `to`.
data Span { from: Time, to: Time }

// The spans may overlap. `retimed` is how many presses were timed by the samples around them.
data Found { spans: List<Span> = [], retimed: Int = 0 }

// `kept` has the positions, among the samples with a date, of those that are in the run.
pub fn find_presses(messages: [Message], kept: [Int]) -> List<Press> {
  var presses = List<Press>(), dated = 0
  for each in messages {
    date = each.date()
    if each.kind() == profile.sample and date is not none { dated += 1 }

    change = timer_change(each) else continue
    samples_before = kept.partition_point(at => at < dated)
    presses.push(Press { starts: change is :start, date, samples_before })
  }

  presses
}

fn timer_change(message: Message) -> EventType? {
  if message.kind() != profile.event { return none }
  if message.get(profile.event_subject) != profile.timer_subject { return none }
  code = try message.get(profile.event_type)
  EventType.all.first_where(each => each.code == code)
}

// Returns how many presses were timed by the samples around them, in place of their own dates.
pub fn add_pauses(edit run: Track, presses: [Press]) -> Int {
  proved require run.pauses.is_empty()
  claim run.samples == old run.samples

  // A stop and the next start, if their dates are believed, are paused whole and without a break,
  // whatever the other presses are.
  claim every i, stop in presses {
    every j, start in presses {
      if is_next_start(presses, i, j)
          and stop.date is some(from)
          and start.date is some(to)
          and is_credible(from, to, presses, old run) {
        covers(run.pauses, max(from, run.start()), min(to, run.end()))
      }
    }
  }

  // Some programs list the timer apart from the samples, and then its place says nothing.
  is_listed_apart = presses.all(press => press.samples_before == 0)
    or presses.all(press => press.samples_before == run.samples.size)

  // Each start ends the stops that are listed since the start before it.
  var found = Found {}, first_stop = 0
  for at, press in presses {
    invariant first_stop <= at and (first_stop == 0 or presses[first_stop - 1].starts)
    invariant every i in 0..at {
      every j in 0..at {
        if is_next_start(presses, i, j) {
          has_if_believed(found.spans, presses[i], presses[j], run, is_listed_apart)
        }
      }
    }

    if not press.starts { continue }
    found.add_rest(presses[first_stop..at], press, run, is_listed_apart)
    first_stop = at + 1
  }

  found.add_last_rest(presses[first_stop..], run, is_listed_apart)
  add_spans(edit run, found.spans)
  found.retimed
}

// The first stop makes a pause even if its dates have to be mended. Any other makes one only if its
// dates are believed, so that a stray stop can't hide the true one after it.
fn Found.add_rest(edit self, stops: [Press], start: Press, run: Track, is_listed_apart: Bool) {
  claim every span in old @spans { @spans.has(span) }
  claim every stop in stops { has_if_believed(@spans, stop, start, run, is_listed_apart) }

  first = stops.find_where(stop => can_be_timed(stop, is_listed_apart))
  for at, stop in stops {
    if stop.date is some(from)
        and start.date is some(to)
        and are_believed(from, to, run, is_listed_apart) {
      @spans.push(Span { from, to })
    } else if at == first {
      from = @mended_date(stop, run)
      to = @mended_date(start, run)
      @spans.push(Span { from, to })
    }
  }
}

// No start follows these stops, so the first of them pauses the rest of the run.
fn Found.add_last_rest(edit self, stops: [Press], run: Track, is_listed_apart: Bool) {
  stop = stops.first_where(each => can_be_timed(each, is_listed_apart)) else return

  // A stop at or after the last sample is how a run ends. So that date is believed wherever it's
  // listed, and leaves nothing to pause.
  from = match stop.date {
    some(date) if date >= run.end() => return
    some(date) if are_believed(date, run.end(), run, is_listed_apart) => date
    else => @mended_date(stop, run)
  }

  @spans.push(Span { from, to: run.end() })
}

// A stop with no date can only be timed by a sample that it's known to come after.
fn can_be_timed(stop: Press, is_listed_apart: Bool) -> Bool {
  stop.date is not none or (stop.samples_before > 0 and not is_listed_apart)
}

// The samples bear out a pause that has none of them inside it, wherever it is in the file.
fn are_believed(from: Time, to: Time, run: Track, is_listed_apart: Bool) -> Bool {
  if is_listed_apart { return true }

  next = run.samples.partition_point(sample => sample.time <= from)
  run.start() <= from <= to <= (run.samples.get(next)?.time else run.end())
}

// Returns a press's date if that's in order with the samples around it in the file. If it isn't, a
// stop counts from the sample before it, and a start from the sample after it.
fn Found.mended_date(edit self, press: Press, run: Track) -> Time {
  before = run.samples.get(press.samples_before - 1)?.time
  after = run.samples.get(press.samples_before)?.time
  if press.date is some(date) and (before else date) <= date <= (after else date) { return date }

  @retimed += 1
  if press.starts { after else run.end() } else { before else run.start() }
}

fn add_spans(edit run: Track, spans: [Span]) {
  proved require run.pauses.is_empty()
  claim run.samples == old run.samples
  claim every span in spans {
    covers(run.pauses, max(span.from, run.start()), min(span.to, run.end()))
  }

  separate = merged(spans)
  for at, span in separate {
    invariant every pause in run.pauses {
      any i in 0..at { pause.end <= separate[i].to }
    }

    invariant every i in 0..at {
      covers(run.pauses, max(separate[i].from, run.start()), min(separate[i].to, run.end()))
    }

    run.add_pause(span.from, span.to, :timer_stopped)
  }
}

// Puts the spans in order, and makes one of those that overlap. Two that only touch stay apart, as
// a stopped timer and the gap after it do in a joined file.
fn merged(spans: [Span]) -> List<Span> {
  claim are_separate(result)
  claim every span in spans {
    any each in result { each.from <= span.from and span.to <= each.to }
  }

  in_order = spans.sorted_by(each => each.from)
  var separate = List<Span>()
  for at, span in in_order {
    invariant every each in separate { at > 0 and each.from <= in_order[at - 1].from }
    invariant every i in 0..at {
      any each in separate { each.from <= in_order[i].from and in_order[i].to <= each.to }
    }

    if edit separate.last() is some(last) and span.from < last.to {
      last.to = max(last.to, span.to)
    } else {
      separate.push(span)
    }
  }

  separate
}

spec fn are_separate(spans: [Span]) -> Bool {
  every j in 0..spans.size {
    every i in 0..j { spans[i].to <= spans[j].from }
  }
}

spec fn has_if_believed(
  spans: [Span],
  stop: Press,
  start: Press,
  run: Track,
  is_listed_apart: Bool,
) -> Bool {
  if stop.date is some(from)
      and start.date is some(to)
      and are_believed(from, to, run, is_listed_apart) {
    spans.has(Span { from, to })
  }
}

spec fn is_next_start(presses: [Press], stop: Int, start: Int) -> Bool {
  0 <= stop < start < presses.size
    and presses[start].starts
    and every i in stop..start { not presses[i].starts }
}

// Whether the timer is listed apart, or the pause has no sample inside it.
spec fn is_credible(from: Int, to: Int, presses: [Press], run: Track) -> Bool {
  (every press in presses { press.samples_before == 0 })
    or (every press in presses { press.samples_before == run.samples.size })
    or every sample in run.samples { not from < sample.time < to }
}

spec fn covers(pauses: [Pause], from: Int, to: Int) -> Bool {
  from >= to or any pause in pauses { pause.start <= from and to <= pause.end }
}
