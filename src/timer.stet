// Finds a recording's pauses from the presses of its timer, whose dates may be wrong.
import ./fit/message { Message }
import ./fit/profile { EventType }
import ./fit/timestamps { Time }
import ./track { Pause, Track }

// `samples_before` is how many of the run's samples come before this press in the file.
pub data Press { starts: Bool, date: Time?, samples_before: Size }

// It's empty unless `from` is before `to`.
data Span { from: Time, to: Time }

// `kept` has the positions, among the samples with a date, of those that are in the run.
pub fn find_presses(messages: [Message], kept: [Int]) -> List<Press> {
  var presses = List<Press>(), dated = 0
  for each in messages {
    date = each.date()
    if each.kind() == profile.sample and date is not none { dated += 1 }

    change = timer_change(each) else continue
    samples_before = kept.partition_point(at => at < dated)
    presses.push(Press { starts: change is :start, date, samples_before })
  }

  presses
}

fn timer_change(message: Message) -> EventType? {
  if message.kind() != profile.event { return none }
  if message.get(profile.event_subject) != profile.timer_subject { return none }
  code = try message.get(profile.event_type)
  EventType.all.first_where(each => each.code == code)
}

// Returns how many presses were timed by the samples around them, in place of their own dates.
pub fn add_pauses(edit run: Track, presses: [Press]) -> Int {
  proved require run.pauses.is_empty()
  claim run.samples == old run.samples

  // A stop and the next start, if their dates are believed, are paused whole and without a break,
  // whatever the other presses are.
  claim every i, stop in presses {
    every j, start in presses {
      if is_next_start(presses, i, j)
          and stop.date is some(from)
          and start.date is some(to)
          and is_credible(from, to, presses, old run) {
        covers(run.pauses, max(from, run.start()), min(to, run.end()))
      }
    }
  }

  // Some programs list the timer apart from the samples, and then its place says nothing.
  is_listed_apart = presses.all(press => press.samples_before == 0)
    or presses.all(press => press.samples_before == run.samples.size)

  var spans = believed_spans(run, presses, is_listed_apart), retimed = 0
  for (stop, start) in rests(run, presses, is_listed_apart) {
    if by_dates(run, stop, start, is_listed_apart) is some(span) {
      spans.push(span)
    } else {
      (from, to) = (time_in_place(run, stop), time_in_place(run, start))
      spans.push(Span { from, to })
      retimed += [stop.date != from, start.date != to].count(is_moved => is_moved)
    }
  }

  add_spans(edit run, spans)
  retimed
}

fn add_spans(edit run: Track, spans: [Span]) {
  proved require run.pauses.is_empty()
  claim run.samples == old run.samples
  claim every span in spans {
    covers(run.pauses, max(span.from, run.start()), min(span.to, run.end()))
  }

  separate = merged(spans)
  for at, span in separate {
    invariant every pause in run.pauses {
      any i in 0..at { pause.end <= separate[i].to }
    }

    invariant every i in 0..at {
      covers(run.pauses, max(separate[i].from, run.start()), min(separate[i].to, run.end()))
    }

    run.add_pause(span.from, span.to, :timer_stopped)
  }
}

// Tries every stop with the next start, so that a stray stop can't hide the pause after it.
fn believed_spans(run: Track, presses: [Press], is_listed_apart: Bool) -> List<Span> {
  claim every i, stop in presses {
    every j, start in presses {
      if is_next_start(presses, i, j)
          and by_dates(run, stop, start, is_listed_apart) is some(span) {
        result.has(span)
      }
    }
  }

  var spans = List<Span>(), next_start: Press? = none
  for at, press in reverse presses {
    invariant every j in at..presses.size {
      if presses[j].starts and every i in at..j { not presses[i].starts } {
        next_start == presses[j]
      }
    }

    if press.starts {
      next_start = press
    } else if next_start is some(start)
        and by_dates(run, press, start, is_listed_apart) is some(span) {
      spans.push(span)
    }
  }

  spans
}

// Returns none unless the dates of both presses are believed.
fn by_dates(run: Track, stop: Press, start: Press, is_listed_apart: Bool) -> Span? {
  (from, to) = (try stop.date, try start.date)
  if is_listed_apart or is_between_samples(run, from, to) { Span { from, to } } else { none }
}

// Puts the spans in order, and makes one of those that overlap. Two that only touch stay apart, as
// a stopped timer and the gap after it do in a joined file.
fn merged(spans: [Span]) -> List<Span> {
  claim are_separate(result)
  claim every span in spans {
    any each in result { each.from <= span.from and span.to <= each.to }
  }

  in_order = spans.sorted_by(each => each.from)
  var separate = List<Span>()
  for at, span in in_order {
    invariant every each in separate { at > 0 and each.from <= in_order[at - 1].from }
    invariant every i in 0..at {
      any each in separate { each.from <= in_order[i].from and in_order[i].to <= each.to }
    }

    if edit separate.last() is some(last) and span.from < last.to {
      last.to = max(last.to, span.to)
    } else {
      separate.push(span)
    }
  }

  separate
}

spec fn are_separate(spans: [Span]) -> Bool {
  every j in 0..spans.size {
    every i in 0..j { spans[i].to <= spans[j].from }
  }
}

spec fn is_next_start(presses: [Press], stop: Int, start: Int) -> Bool {
  0 <= stop < start < presses.size
    and presses[start].starts
    and every i in stop..start { not presses[i].starts }
}

// Whether the timer is listed apart, or the pause has no sample inside it.
spec fn is_credible(from: Int, to: Int, presses: [Press], run: Track) -> Bool {
  (every press in presses { press.samples_before == 0 })
    or (every press in presses { press.samples_before == run.samples.size })
    or every sample in run.samples { not from < sample.time < to }
}

spec fn covers(pauses: [Pause], from: Int, to: Int) -> Bool {
  from >= to or any pause in pauses { pause.start <= from and to <= pause.end }
}

// Pairs each first stop with the next start, or else with the end of the run. A stop with no date
// is ignored if it's from before the run, or if its place says nothing. A start always counts.
fn rests(run: Track, presses: [Press], is_listed_apart: Bool) -> List<(Press, Press)> {
  var pairs = List<(Press, Press)>(), stopped: Press? = none
  for press in presses {
    if press.starts {
      if stopped.take() is some(stop) { pairs.push((stop, press)) }
    } else if stopped is none
        and (press.date is not none or (press.samples_before > 0 and not is_listed_apart)) {
      stopped = press
    }
  }

  if stopped is some(stop) and (stop.date else 0) < run.end() {
    pairs.push((stop, Press { starts: true, date: run.end(), samples_before: run.samples.size }))
  }

  pairs
}

// The samples bear out a pause that has none of them inside it, wherever it is in the file.
fn is_between_samples(run: Track, from: Time, to: Time) -> Bool {
  next = run.samples.partition_point(sample => sample.time <= from)
  run.start() <= from <= to <= (run.samples.get(next)?.time else run.end())
}

// Returns a press's date if that's in order with the samples around it in the file. If it isn't, a
// stop counts from the sample before it, and a start from the sample after it.
fn time_in_place(run: Track, press: Press) -> Time {
  before = run.samples.get(press.samples_before - 1)?.time
  after = run.samples.get(press.samples_before)?.time
  if press.date is some(date) and (before else date) <= date <= (after else date) { return date }

  if press.starts { after else run.end() } else { before else run.start() }
}
