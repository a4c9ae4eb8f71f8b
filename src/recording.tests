import ./fit/message { Field, Layout }
import ./fit/writer
import ./sketch {
  centimeters, only_piece, pause_seconds, sample_message, seconds, timer_message, zero,
}

test "a heart rate that's absent, marked as missing or zero is missing" {
  var absent = sample_message(3, 0)
  absent.remove(3)
  run = only_piece(from_messages([
    sample_message(0, 0, 140),
    sample_message(1, 0, none),
    sample_message(2, 0, 0),
    absent,
  ]))
  expect run.samples.map(each => each.heart_rate) == [some(140), none, none, none]
}

test "other fields are kept, apart from running totals" {
  var message = sample_message(0, 5, 140)
  others = List.filled_by(253, i => u8(i)).filter(number => number is not 3 | 5)
  for number in others { message.set(number, :uint32, 1000 + Int(number)) }

  // In FIT's profile, these count cycles (18, 19), power (28, 29) and calories (33).
  kept = others.filter(number => number is not 18 | 19 | 28 | 29 | 33)
  extras = only_piece(from_messages([message])).samples[0].extras
  expect extras.layout.fields.map(field => field.number) == kept
  expect kept.all(number => extras.get(number) == 1000 + u32(number))
}

test "a distance that dips is held until it recovers" {
  recording = from_messages([
    sample_message(0, 100),
    sample_message(1, 0),
    sample_message(2, none),
    sample_message(3, 99),
    sample_message(4, 101),
  ])
  expect centimeters(only_piece(recording)) == [some(10_000), 10_000, none, 10_000, 10_100]
  expect recording.repairs == Repairs { distance_held: 2 }
}

test "a sample whose distance is held keeps all else that it had" {
  var dipped = sample_message(1, 99, 150)
  dipped.set(4, :uint8, 88)
  held = only_piece(from_messages([sample_message(0, 100, 140), dipped])).samples[1]
  expect held.time == dipped.time and held.heart_rate == 150 and held.extras.get(4) == 88
}

fn with_meters(readings: [Int?]) -> Recording {
  from_messages(List.filled_by(readings.size, at => sample_message(at, readings[at], 140)))
}

test "a reading is false just if it's over 100 m above the next, and the one before isn't" {
  expect with_meters([5, none, 106, none, 5]).repairs == Repairs { distance_too_high: 1 }
  expect with_meters([5, 105, 5]).repairs == Repairs { distance_held: 1 }
  expect with_meters([6, 900, 5]).repairs == Repairs { odometer_restarts: 1 }
  expect with_meters([none, 900, 5, 6]).repairs == Repairs { odometer_restarts: 1 }
  expect with_meters([5, 6, 900, none]).repairs == Repairs {}
}

test "a reading is judged before any is held" {
  expect centimeters(only_piece(with_meters([50, 40, 900, 45]))) == [some(5000), 5000, none, 5000]
}

test "a false reading doesn't shield the one after it" {
  found = with_meters([0, 20_000, 10_000, 9])
  expect centimeters(only_piece(found)) == [some(0), none, none, 900]
  expect found.repairs == Repairs { distance_too_high: 2 }
}

// Gives how many samples each piece has.
fn piece_sizes(readings: [Int?]) -> List<Int> {
  with_meters(readings).pieces.map(piece => piece.samples.size)
}

test "a piece begins at the lower reading's sample, and its dips are held by its own odometer" {
  found = with_meters([400, 500, none, 20, none, 30, 10, 40])
  expect found.pieces.map(centimeters)
    == [[some(40_000), 50_000, none], [some(2000), none, 3000, 3000, 4000]]
  expect found.repairs == Repairs { odometer_restarts: 1, distance_held: 1 }
}

test "a fall is a dip just if the first reading back at its level is a jump of over 100 m" {
  expect piece_sizes([500, 0, 399, none, 500]) == [5]
  expect piece_sizes([500, 0, 400, none, 500]) == [1, 4]
  expect piece_sizes([500, 0, 499, 500, 900]) == [1, 4]
  expect piece_sizes([500, 0, 499, 600]) == [4]
}

test "each fall is judged by itself, even within a dip" {
  expect piece_sizes([900, 500, 0, 903]) == [4]
  expect piece_sizes([900, 200, 0, 100, 200, 903]) == [2, 4]
}

test "a false reading is neither a fall nor the end of a dip" {
  expect with_meters([500, 0, 3, 9000, 9]).repairs
    == Repairs { odometer_restarts: 1, distance_too_high: 1 }
}

test "a reading after a silence isn't the end of a dip" {
  found = from_messages([sample_message(0, 500), sample_message(1, 0), sample_message(302, 503)])
  expect found.pieces.size == 3 and found.repairs == Repairs { odometer_restarts: 1 }
}

type Level = Int where 0 <= it <= 6

// The readings are in steps of 50 m, and in any order. So there are dips, and false ones in a row.
test "a false reading gives the same run as a missing one" (levels: List<Level?>) {
  readings = levels.map(level => level.map(known => 50 * known))
  for at, reading in readings {
    previous = readings[..at].filter_map(each => each).last() else continue
    next = readings[at + 1..].filter_map(each => each).first() else continue
    if reading is some(meters) and meters > next + 100 and previous <= next {
      var without = copy readings
      without[at] = none
      expect with_meters(readings).pieces == with_meters(without).pieces
    }
  }
}

test "samples with no date or a stray time are left out and counted" {
  recording = from_messages([
    Message.new(20, 45),
    Message.new(20),
    sample_message(0, 0),
    sample_message(900_000_000, 3),
    sample_message(2, 6),
    sample_message(2, 6),
  ])
  expect seconds(only_piece(recording)) == [0, 2, 2]
  expect recording.repairs == Repairs { untimed: 2, out_of_order: 1 }
}

test "a stray time just after the first sample is left out, and not the first sample" {
  recording = from_messages([0, -86_400, 2, 3].map(second => sample_message(second, 0)))
  expect seconds(only_piece(recording)) == [0, 2, 3]
  expect recording.repairs == Repairs { out_of_order: 1 }
}

test "FIT's first calendar time is a date, and the second before it isn't" {
  recording = from_messages([Message.new(20, 0x0fff_ffff), Message.new(20, 0x1000_0000)])
  expect only_piece(recording).start() == 0x1000_0000
    and recording.repairs == Repairs { untimed: 1 }
}

test "a file's packed distances are read as plain ones" {
  layout = Layout { kind: 20, fields: [Field { number: 8, size: 3, type_code: 0x0d }] }
  run = only_piece(from_file(writer.write([
    Message { layout, time: zero, values: [0x2c, 0x01, 0xfa] },
    Message { layout, time: zero + 3, values: [0x2d, 0x81, 0x04] },
  ])))
  expect centimeters(run) == [some(25_000), 26_050]
  expect run.samples.all(each => each.extras.bytes(8) is none)
}

test "each piece has its own odometer, and the pauses of its own time" {
  found = from_messages([
    sample_message(0, 0),
    timer_message(5, 4),
    timer_message(8, 0),
    sample_message(10, 900),
    timer_message(20, 4),
    timer_message(30, 0),
    timer_message(321, 4),
    sample_message(330, 5),
    timer_message(335, 0),
    sample_message(340, 20),
  ])
  expect found.pieces.map(centimeters) == [[some(0), 90_000], [some(500), 2000]]
  expect found.pieces.map(pause_seconds) == [[(5, 8)], [(330, 335)]]
  expect found.repairs == Repairs {}
}

test "a file with no run in it is refused" {
  var course = Message.new(0)
  course.set(0, :choice, 6)
  expect from_messages([course, sample_message(0, 0)]) fails Unusable.not_activity
  expect from_messages([timer_message(0, 0)]) fails Unusable.no_samples
  expect from_messages([Message.new(20, 45)]) fails Unusable.clock_not_set
}
