import ./fit/message { Field, Layout }
import ./fit/writer
import ./sketch { centimeters, pause_seconds, sample_message, seconds, timer_message, zero }

// The run in a file that has no restart in it.
fn Recording.track(self) -> Track {
  expect @pieces.size == 1
  @pieces[0]
}

test "a heart rate that's absent, marked as missing or zero is missing" {
  var absent = sample_message(3, 0)
  absent.remove(3)
  run = from_messages([
    sample_message(0, 0, 140),
    sample_message(1, 0, none),
    sample_message(2, 0, 0),
    absent,
  ]).track()
  expect run.samples.map(each => each.heart_rate) == [some(140), none, none, none]
}

test "other fields are kept, apart from running totals" {
  var message = sample_message(0, 5, 140)
  others = List.filled_by(253, i => u8(i)).filter(number => number is not 3 | 5)
  for number in others { message.set(number, :uint32, 1000 + Int(number)) }

  // In FIT's profile, these count cycles (18, 19), power (28, 29) and calories (33).
  kept = others.filter(number => number is not 18 | 19 | 28 | 29 | 33)
  extras = from_messages([message]).track().samples[0].extras
  expect extras.layout.fields.map(field => field.number) == kept
  expect kept.all(number => extras.get(number) == 1000 + u32(number))
}

test "a distance that dips is held until it recovers" {
  recording = from_messages([
    sample_message(0, 100),
    sample_message(1, 0),
    sample_message(2, none),
    sample_message(3, 99),
    sample_message(4, 101),
  ])
  expect centimeters(recording.track()) == [some(10_000), 10_000, none, 10_000, 10_100]
  expect recording.repairs == Repairs { distance_held: 2 }
}

test "a sample whose distance is held keeps all else that it had" {
  var dipped = sample_message(1, 99, 150)
  dipped.set(4, :uint8, 88)
  held = from_messages([sample_message(0, 100, 140), dipped]).track().samples[1]
  expect held.time == dipped.time and held.heart_rate == 150 and held.extras.get(4) == 88
}

fn with_meters(readings: [Int?]) -> Recording {
  from_messages(List.filled_by(readings.size, at => sample_message(at, readings[at], 140)))
}

test "a reading is false just if it's over 100 m above the next, and the one before isn't" {
  expect with_meters([5, none, 106, none, 5]).repairs == Repairs { distance_too_high: 1 }
  expect with_meters([5, 105, 5]).repairs == Repairs { distance_held: 1 }
  expect with_meters([6, 900, 5]).repairs == Repairs { odometer_restarts: 1 }
  expect with_meters([none, 900, 5, 6]).repairs == Repairs { odometer_restarts: 1 }
  expect with_meters([5, 6, 900, none]).repairs == Repairs {}
}

test "a reading is judged before any is held" {
  expect centimeters(with_meters([50, 40, 900, 45]).track()) == [some(5000), 5000, none, 5000]
}

test "a false reading doesn't shield the one after it" {
  found = with_meters([0, 20_000, 10_000, 9])
  expect centimeters(found.track()) == [some(0), none, none, 900]
  expect found.repairs == Repairs { distance_too_high: 2 }
}

// Gives how many samples each piece has.
fn piece_sizes(readings: [Int?]) -> List<Int> {
  with_meters(readings).pieces.map(piece => piece.samples.size)
}

test "a piece begins at the lower reading's sample, and its dips are held by its own odometer" {
  found = with_meters([400, 500, none, 20, none, 30, 10, 40])
  expect found.pieces.map(centimeters)
    == [[some(40_000), 50_000, none], [some(2000), none, 3000, 3000, 4000]]
  expect found.repairs == Repairs { odometer_restarts: 1, distance_held: 1 }
}

test "a fall is a dip just if the first reading back at its level is a jump of over 100 m" {
  expect piece_sizes([500, 0, 399, none, 500]) == [5]
  expect piece_sizes([500, 0, 400, none, 500]) == [1, 4]
  expect piece_sizes([500, 0, 499, 500, 900]) == [1, 4]
  expect piece_sizes([500, 0, 499, 600]) == [4]
}

test "each fall is judged by itself, even within a dip" {
  expect piece_sizes([900, 500, 0, 903]) == [4]
  expect piece_sizes([900, 200, 0, 100, 200, 903]) == [2, 4]
}

test "a false reading is neither a fall nor the end of a dip" {
  expect with_meters([500, 0, 3, 9000, 9]).repairs
    == Repairs { odometer_restarts: 1, distance_too_high: 1 }
}

test "a reading after a silence isn't the end of a dip" {
  found = from_messages([sample_message(0, 500), sample_message(1, 0), sample_message(302, 503)])
  expect found.pieces.size == 3 and found.repairs == Repairs { odometer_restarts: 1 }
}

type Level = Int where 0 <= it <= 6

// The readings are in steps of 50 m, and in any order. So there are dips, and false ones in a row.
test "a false reading gives the same run as a missing one" (levels: List<Level?>) {
  readings = levels.map(level => level.map(known => 50 * known))
  for at, reading in readings {
    previous = readings[..at].filter_map(each => each).last() else continue
    next = readings[at + 1..].filter_map(each => each).first() else continue
    if reading is some(meters) and meters > next + 100 and previous <= next {
      var without = copy readings
      without[at] = none
      expect with_meters(readings).pieces == with_meters(without).pieces
    }
  }
}

test "samples with no date or a stray time are left out and counted" {
  recording = from_messages([
    Message.new(20, 45),
    Message.new(20),
    sample_message(0, 0),
    sample_message(900_000_000, 3),
    sample_message(2, 6),
    sample_message(2, 6),
  ])
  expect seconds(recording.track()) == [0, 2, 2]
  expect recording.repairs == Repairs { untimed: 2, out_of_order: 1 }
}

test "a stray time just after the first sample is left out, and not the first sample" {
  recording = from_messages([0, -86_400, 2, 3].map(second => sample_message(second, 0)))
  expect seconds(recording.track()) == [0, 2, 3]
  expect recording.repairs == Repairs { out_of_order: 1 }
}

test "FIT's first calendar time is a date, and the second before it isn't" {
  recording = from_messages([Message.new(20, 0x0fff_ffff), Message.new(20, 0x1000_0000)])
  expect recording.track().start() == 0x1000_0000 and recording.repairs == Repairs { untimed: 1 }
}

test "a timer that was stopped before the clock was set makes no pause" {
  run = from_messages([
    timer_message(45 - zero, 4),
    sample_message(0, 0),
    timer_message(10, 0),
    sample_message(20, 60),
  ]).track()
  expect run.pauses.is_empty()
}

test "a file's packed distances are read as plain ones" {
  layout = Layout { kind: 20, fields: [Field { number: 8, size: 3, type_code: 0x0d }] }
  run = from_file(writer.write([
    Message { layout, time: zero, values: [0x2c, 0x01, 0xfa] },
    Message { layout, time: zero + 3, values: [0x2d, 0x81, 0x04] },
  ])).track()
  expect centimeters(run) == [some(25_000), 26_050]
  expect run.samples.all(each => each.extras.bytes(8) is none)
}

test "a pause lasts from the timer's first stop to its next start" {
  var other_event = timer_message(5, 1)
  other_event.set(0, :choice, 9)
  run = from_messages([
    timer_message(0, 0),
    sample_message(0, 0),
    other_event,
    timer_message(10, each(1, 4, 8, 9)),
    timer_message(12, 4),
    timer_message(20, 0),
    timer_message(25, 0),
    timer_message(28, 3),
    timer_message(40, 4),
    sample_message(50, 100),
  ]).track()
  expect pause_seconds(run) == [(10, 20), (40, 50)]
}

type Wait = Int where 0 <= it <= 5
data Press { wait: Wait, starts: Bool }

test "the pauses are the seconds of the run in which the timer stood still" (presses: List<Press>) {
  var messages: List<Message> = [sample_message(4, 0), sample_message(30, 0)]
  var now = 0, is_running = true, stopped = List<Int>()
  for press in presses {
    if not is_running { stopped.extend(List.filled_by(press.wait, i => now + i)) }
    now += press.wait
    is_running = press.starts
    messages.push(timer_message(now, if press.starts { 0 } else { 4 }))
  }

  pauses = pause_seconds(from_messages(messages).track())
  for second in 0..40 {
    stood_still = if second < now { stopped.has(second) } else { not is_running }
    expect pauses.any(((start, end)) => start <= second < end) == (4 <= second < 30 and stood_still)
  }
}

test "a pause is kept however short or long it is" {
  length = each(1, 301, 86_400)
  run = from_messages([
    sample_message(0, 0),
    timer_message(10, 4),
    timer_message(10 + length, 0),
    sample_message(20 + length, 60),
  ]).track()
  expect pause_seconds(run) == [(10, 10 + length)] and run.pauses[0].cause is :timer_stopped
}

// The timer is stopped from 110 to 190, and then for good at 300, if these are the dates given.
fn run_with_timer(stop: Int, restart: Int, last_stop: Int) -> List<Message> {
  [
    timer_message(0, 0),
    sample_message(0, 0),
    sample_message(100, 300),
    timer_message(stop, 4),
    timer_message(restart, 0),
    sample_message(200, 330),
    sample_message(250, 480),
    sample_message(300, 630),
    timer_message(last_stop, 4),
  ]
}

test "a timer event with a wrong date is timed by the samples around it" {
  wrong = each(-86_400, 86_400, 45 - zero)
  expect pause_seconds(from_messages(run_with_timer(110, wrong, 300)).track()) == [(110, 200)]
  expect pause_seconds(from_messages(run_with_timer(wrong, 190, 300)).track()) == [(100, 190)]
  expect pause_seconds(from_messages(run_with_timer(wrong, wrong, 300)).track()) == [(100, 200)]
  expect pause_seconds(from_messages(run_with_timer(110, 190, wrong)).track()) == [(110, 190)]
}

test "only the timer events that were given another time are counted" {
  (stop, restart, last_stop, count) = each(
    (110, 190, 300, 0),
    (110, 190, 86_400, 0),
    (110, 86_400, 300, 1),
    (110, 190, 120, 1),
    (86_400, 86_480, 300, 2),
  )
  expect from_messages(run_with_timer(stop, restart, last_stop)).repairs
    == Repairs { presses_retimed: count }
}

test "a timer event is placed among the samples that are kept" {
  run = from_messages([
    Message.new(20),
    sample_message(0, 0),
    sample_message(9000, 0),
    sample_message(10, 30),
    sample_message(20, 60),
    timer_message(9000, 4),
    timer_message(25, 0),
    sample_message(30, 60),
    sample_message(40, 90),
  ]).track()
  expect pause_seconds(run) == [(20, 25)]
}

test "a pause with no sample in it is believed, wherever it is in the file" {
  var messages = run_with_timer(110, 190, 300)
  pause = [messages.remove(3), messages.remove(3)]
  at = each(1..6)
  found = from_messages(messages[..at] + pause + messages[at..])
  expect pause_seconds(found.track()) == [(110, 190)] and found.repairs == Repairs {}
}

test "a timer that's listed apart from the samples is taken by its dates" {
  presses = [timer_message(0, 0), timer_message(5, 4), timer_message(25, 0), timer_message(35, 4)]
  samples = List.filled_by(5, i => sample_message(10 * i, 0))
  found = from_messages(each(presses + samples, samples + presses))
  expect pause_seconds(found.track()) == [(5, 25), (35, 40)] and found.repairs == Repairs {}
}

type AnyDate = Int where -300 <= it <= 300
data Slip { press: u8, second: AnyDate? }

// There's a sample every ten seconds. After each for which `rests` is true, the timer is stopped
// from the third second to the seventh. One of these presses then loses its date, or gets any
// other.
test "whatever a press is dated, running isn't a pause" (rests: List<Bool>, slip: Slip) {
  var messages: List<Message> = [timer_message(0, 0), sample_message(0, 0)], presses = List<Int>()
  for i, is_rest in rests {
    if is_rest {
      presses.extend([messages.size, messages.size + 1])
      messages.extend([timer_message(10 * i + 3, 4), timer_message(10 * i + 7, 0)])
    }

    messages.push(sample_message(10 * i + 10, 30 * i + 30))
  }

  if presses.is_empty() { return }
  messages[presses[Int(slip.press) % presses.size]].time = slip.second.map(second => zero + second)
  pauses = pause_seconds(from_messages(messages).track())

  // A date within a rest's ten seconds could be true, and may shorten that rest.
  for i, is_rest in rests {
    (from, to) = (10 * i, 10 * i + 10)
    if not is_rest {
      expect not pauses.any(((start, end)) => start < to and from < end)
    } else if not from <= (slip.second else -1) <= to {
      expect pauses.any(((start, end)) => start <= from + 3 and from + 7 <= end)
    }
  }
}

type Listing = in_place | before_samples | after_samples
data Rest { has_stop_date: Bool, has_start_date: Bool }

fn press_at(second: Int, event_type: Int, has_date: Bool) -> List<Message> {
  [
    Message {
      ..timer_message(second, event_type),
      time: if has_date { zero + second } else { none },
    },
  ]
}

// As above, but the first of these rests is before the first sample, and there's no other press.
test "wherever presses with no date are listed, running isn't a pause" (
  rests: List<Rest?>,
  listing: Listing,
) {
  var messages = List<Message>(), apart = List<Message>()
  for i, slot in rests + [none] {
    if slot is some(rest) {
      edit list = if listing is :in_place { messages } else { apart }
      list.append(press_at(10 * i - 7, 4, rest.has_stop_date))
      list.append(press_at(10 * i - 3, 0, rest.has_start_date))
    }

    messages.push(sample_message(10 * i, 30 * i))
  }

  found =
    from_messages(if listing is :before_samples { apart + messages } else { messages + apart })
  pauses = pause_seconds(found.track())
  for i, slot in rests + [none] {
    (from, to) = (10 * i - 10, 10 * i)
    match slot {
      none => expect not pauses.any(((start, end)) => start < to and from < end)
      some(rest) => if rest.has_stop_date and not rest.has_start_date {
        expect found.repairs.presses_retimed > 0
      } else if rest.has_stop_date and i > 0 {
        expect pauses.has((from + 3, from + 7))
      }
    }
  }
}

type Moment = Int where -2 <= it <= 22

// Pauses that only touch stay apart, so the break between two is a moment that neither has inside.
test "pauses in any order all count whole, and are one if they overlap" (
  listed: List<(Moment, Moment)>,
  is_after: Bool,
) {
  samples = List.filled_by(21, second => sample_message(second, 0))
  presses = listed.flat_map(((from, to)) => [timer_message(from, 4), timer_message(to, 0)])
  found = from_messages(if is_after { samples + presses } else { presses + samples })
  expect found.repairs == Repairs {}

  pauses = pause_seconds(found.track())
  for second in 0..20 {
    expect pauses.any(((from, to)) => from <= second < to)
      == listed.any(((from, to)) => from <= second < to)
    expect pauses.any(((from, to)) => from < second < to)
      == (second > 0 and listed.any(((from, to)) => from < second < to))
  }
}

test "each piece has its own odometer, and the pauses of its own time" {
  found = from_messages([
    sample_message(0, 0),
    timer_message(5, 4),
    timer_message(8, 0),
    sample_message(10, 900),
    timer_message(20, 4),
    timer_message(30, 0),
    timer_message(321, 4),
    sample_message(330, 5),
    timer_message(335, 0),
    sample_message(340, 20),
  ])
  expect found.pieces.map(centimeters) == [[some(0), 90_000], [some(500), 2000]]
  expect found.pieces.map(pause_seconds) == [[(5, 8)], [(330, 335)]]
  expect found.repairs == Repairs {}
}

test "a file with no run in it is refused" {
  var course = Message.new(0)
  course.set(0, :choice, 6)
  expect from_messages([course, sample_message(0, 0)]) fails Unusable.not_activity
  expect from_messages([timer_message(0, 0)]) fails Unusable.no_samples
  expect from_messages([Message.new(20, 45)]) fails Unusable.clock_not_set
}
