import ./recording { Repairs, from_messages }
import ./sketch { only_piece, pause_seconds, sample_message, timer_message, zero }

fn pauses_in(messages: [Message]) -> List<(Int, Int)> {
  pause_seconds(only_piece(from_messages(messages)))
}

test "a timer that was stopped before the clock was set makes no pause" {
  run = only_piece(from_messages([
    timer_message(45 - zero, 4),
    sample_message(0, 0),
    timer_message(10, 0),
    sample_message(20, 60),
  ]))
  expect run.pauses.is_empty()
}

test "a pause lasts from the timer's first stop to its next start" {
  var other_event = timer_message(5, 1)
  other_event.set(0, :choice, 9)
  run = only_piece(from_messages([
    timer_message(0, 0),
    sample_message(0, 0),
    other_event,
    timer_message(10, each(1, 4, 8, 9)),
    timer_message(12, 4),
    timer_message(20, 0),
    timer_message(25, 0),
    timer_message(28, 3),
    timer_message(40, 4),
    sample_message(50, 100),
  ]))
  expect pause_seconds(run) == [(10, 20), (40, 50)]
}

type Wait = Int where 0 <= it <= 5
data DrawnPress { wait: Wait, starts: Bool }

test "the pauses are the seconds of the run in which the timer stood still" (
  presses: List<DrawnPress>,
) {
  var messages: List<Message> = [sample_message(4, 0), sample_message(30, 0)]
  var now = 0, is_running = true, stopped = List<Int>()
  for press in presses {
    if not is_running { stopped.extend(List.filled_by(press.wait, i => now + i)) }
    now += press.wait
    is_running = press.starts
    messages.push(timer_message(now, if press.starts { 0 } else { 4 }))
  }

  pauses = pauses_in(messages)
  for second in 0..40 {
    stood_still = if second < now { stopped.has(second) } else { not is_running }
    expect pauses.any(((start, end)) => start <= second < end) == (4 <= second < 30 and stood_still)
  }
}

test "a pause is kept however short or long it is" {
  length = each(1, 301, 86_400)
  run = only_piece(from_messages([
    sample_message(0, 0),
    timer_message(10, 4),
    timer_message(10 + length, 0),
    sample_message(20 + length, 60),
  ]))
  expect pause_seconds(run) == [(10, 10 + length)] and run.pauses[0].cause is :timer_stopped
}

// The timer is stopped from 110 to 190, and then for good at 300, if these are the dates given.
fn run_with_timer(stop: Int, restart: Int, last_stop: Int) -> List<Message> {
  [
    timer_message(0, 0),
    sample_message(0, 0),
    sample_message(100, 300),
    timer_message(stop, 4),
    timer_message(restart, 0),
    sample_message(200, 330),
    sample_message(250, 480),
    sample_message(300, 630),
    timer_message(last_stop, 4),
  ]
}

test "a timer event with a wrong date is timed by the samples around it" {
  wrong = each(-86_400, 86_400, 45 - zero)
  expect pauses_in(run_with_timer(110, wrong, 300)) == [(110, 200)]
  expect pauses_in(run_with_timer(wrong, 190, 300)) == [(100, 190)]
  expect pauses_in(run_with_timer(wrong, wrong, 300)) == [(100, 200)]
  expect pauses_in(run_with_timer(110, 190, wrong)) == [(110, 190)]
}

test "only the timer events that were given another time are counted" {
  (stop, restart, last_stop, count) = each(
    (110, 190, 300, 0),
    (110, 190, 86_400, 0),
    (110, 86_400, 300, 1),
    (110, 190, 120, 1),
    (86_400, 86_480, 300, 2),
  )
  expect from_messages(run_with_timer(stop, restart, last_stop)).repairs
    == Repairs { presses_retimed: count }
}

test "a last stop that's dated at or after the run's end is ignored, wherever it's listed" {
  var messages = List.filled_by(3, i => sample_message(10 * i, 0))
  messages.insert(each(0..=3), timer_message(each(20, 86_400), 4))
  expect pauses_in(messages).is_empty() and from_messages(messages).repairs == Repairs {}
}

test "a timer event is placed among the samples that are kept" {
  run = only_piece(from_messages([
    Message.new(20),
    sample_message(0, 0),
    sample_message(9000, 0),
    sample_message(10, 30),
    sample_message(20, 60),
    timer_message(9000, 4),
    timer_message(25, 0),
    sample_message(30, 60),
    sample_message(40, 90),
  ]))
  expect pause_seconds(run) == [(20, 25)]
}

test "a pause with no sample in it is believed, wherever it is in the file" {
  var messages = run_with_timer(110, 190, 300)
  pause = [messages.remove(3), messages.remove(3)]
  at = each(1..6)
  found = from_messages(messages[..at] + pause + messages[at..])
  expect pause_seconds(only_piece(found)) == [(110, 190)] and found.repairs == Repairs {}
}

test "a timer that's listed apart from the samples is taken by its dates" {
  presses = [timer_message(0, 0), timer_message(5, 4), timer_message(25, 0), timer_message(35, 4)]
  samples = List.filled_by(5, i => sample_message(10 * i, 0))
  found = from_messages(each(presses + samples, samples + presses))
  expect pause_seconds(only_piece(found)) == [(5, 25), (35, 40)] and found.repairs == Repairs {}
}

type AnyDate = Int where -300 <= it <= 300
data Slip { press: u8, second: AnyDate? }

// There's a sample every ten seconds. After each for which `rests` is true, the timer is stopped
// from the third second to the seventh. One of these presses then loses its date, or gets any
// other.
test "whatever a press is dated, running isn't a pause" (rests: List<Bool>, slip: Slip) {
  var messages: List<Message> = [timer_message(0, 0), sample_message(0, 0)], presses = List<Int>()
  for i, is_rest in rests {
    if is_rest {
      presses.extend([messages.size, messages.size + 1])
      messages.extend([timer_message(10 * i + 3, 4), timer_message(10 * i + 7, 0)])
    }

    messages.push(sample_message(10 * i + 10, 30 * i + 30))
  }

  if presses.is_empty() { return }
  messages[presses[Int(slip.press) % presses.size]].time = slip.second.map(second => zero + second)
  pauses = pauses_in(messages)

  // A date within a rest's ten seconds could be true, and may shorten that rest.
  for i, is_rest in rests {
    (from, to) = (10 * i, 10 * i + 10)
    if not is_rest {
      expect not pauses.any(((start, end)) => start < to and from < end)
    } else if not from <= (slip.second else -1) <= to {
      expect pauses.any(((start, end)) => start <= from + 3 and from + 7 <= end)
    }
  }
}

type Listing = in_place | before_samples | after_samples
data Rest { has_stop_date: Bool, has_start_date: Bool }

fn press_at(second: Int, event_type: Int, has_date: Bool) -> List<Message> {
  [
    Message {
      ..timer_message(second, event_type),
      time: if has_date { zero + second } else { none },
    },
  ]
}

// As above, but the first of these rests is before the first sample, and there's no other press.
test "wherever presses with no date are listed, running isn't a pause" (
  rests: List<Rest?>,
  listing: Listing,
) {
  var messages = List<Message>(), apart = List<Message>()
  for i, slot in rests + [none] {
    if slot is some(rest) {
      edit list = if listing is :in_place { messages } else { apart }
      list.append(press_at(10 * i - 7, 4, rest.has_stop_date))
      list.append(press_at(10 * i - 3, 0, rest.has_start_date))
    }

    messages.push(sample_message(10 * i, 30 * i))
  }

  found =
    from_messages(if listing is :before_samples { apart + messages } else { messages + apart })
  pauses = pause_seconds(only_piece(found))
  for i, slot in rests + [none] {
    (from, to) = (10 * i - 10, 10 * i)
    match slot {
      none => expect not pauses.any(((start, end)) => start < to and from < end)
      some(rest) => if rest.has_stop_date and not rest.has_start_date {
        expect found.repairs.presses_retimed > 0
      } else if rest.has_stop_date and i > 0 {
        expect pauses.has((from + 3, from + 7))
      }
    }
  }
}

type Moment = Int where -2 <= it <= 22

// Pauses that only touch stay apart, so the break between two is a moment that neither has inside.
test "pauses in any order all count whole, and are one if they overlap" (
  listed: List<(Moment, Moment)>,
  is_after: Bool,
) {
  samples = List.filled_by(21, second => sample_message(second, 0))
  presses = listed.flat_map(((from, to)) => [timer_message(from, 4), timer_message(to, 0)])
  found = from_messages(if is_after { samples + presses } else { presses + samples })
  expect found.repairs == Repairs {}

  pauses = pause_seconds(only_piece(found))
  for second in 0..20 {
    expect pauses.any(((from, to)) => from <= second < to)
      == listed.any(((from, to)) => from <= second < to)
    expect pauses.any(((from, to)) => from < second < to)
      == (second > 0 and listed.any(((from, to)) => from < second < to))
  }
}
