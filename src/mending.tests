import ./recording { Recording, Repairs, from_messages }
import ./sketch { centimeters, only_piece, sample_message }

// What was done to the odometer of a file that needed no other repair.
fn only_mends(found: Recording) -> Mends {
  expect found.repairs == Repairs { odometer: found.repairs.odometer }
  found.repairs.odometer
}

test "a distance that dips is held until it recovers" {
  recording = from_messages([
    sample_message(0, 100),
    sample_message(1, 0),
    sample_message(2, none),
    sample_message(3, 99),
    sample_message(4, 101),
  ])
  expect centimeters(only_piece(recording)) == [some(10_000), 10_000, none, 10_000, 10_100]
  expect only_mends(recording) == Mends { held: 2 }
}

test "a sample whose distance is held keeps all else that it had" {
  var dipped = sample_message(1, 99, 150)
  dipped.set(4, :uint8, 88)
  held = only_piece(from_messages([sample_message(0, 100, 140), dipped])).samples[1]
  expect held.time == dipped.time and held.heart_rate == 150 and held.extras.get(4) == 88
}

fn with_meters(readings: [Int?]) -> Recording {
  from_messages(List.filled_by(readings.size, at => sample_message(at, readings[at], 140)))
}

test "a reading is false just if it's over 100 m above the next, and the one before isn't" {
  expect only_mends(with_meters([5, none, 106, none, 5])) == Mends { too_high: 1 }
  expect only_mends(with_meters([5, 105, 5])) == Mends { held: 1 }
  expect only_mends(with_meters([6, 900, 5])) == Mends { restarts: 1 }
  expect only_mends(with_meters([none, 900, 5, 6])) == Mends { restarts: 1 }
  expect only_mends(with_meters([5, 6, 900, none])) == Mends {}
}

test "a reading is judged before any is held" {
  expect centimeters(only_piece(with_meters([50, 40, 900, 45]))) == [some(5000), 5000, none, 5000]
}

test "a false reading doesn't shield the one after it" {
  found = with_meters([0, 20_000, 10_000, 9])
  expect centimeters(only_piece(found)) == [some(0), none, none, 900]
  expect only_mends(found) == Mends { too_high: 2 }
}

// Gives how many samples each piece has.
fn piece_sizes(readings: [Int?]) -> List<Int> {
  with_meters(readings).pieces.map(piece => piece.samples.size)
}

test "a piece begins at the lower reading's sample, and its dips are held by its own odometer" {
  found = with_meters([400, 500, none, 20, none, 30, 10, 40])
  expect found.pieces.map(centimeters)
    == [[some(40_000), 50_000, none], [some(2000), none, 3000, 3000, 4000]]
  expect only_mends(found) == Mends { restarts: 1, held: 1 }
}

test "a fall is a dip just if the first reading back at its level is a jump of over 100 m" {
  expect piece_sizes([500, 0, 399, none, 500]) == [5]
  expect piece_sizes([500, 0, 400, none, 500]) == [1, 4]
  expect piece_sizes([500, 0, 499, 500, 900]) == [1, 4]
  expect piece_sizes([500, 0, 499, 600]) == [4]
}

test "each fall is judged by itself, even within a dip" {
  expect piece_sizes([900, 500, 0, 903]) == [4]
  expect piece_sizes([900, 200, 0, 100, 200, 903]) == [2, 4]
}

test "a false reading is neither a fall nor the end of a dip" {
  expect only_mends(with_meters([500, 0, 3, 9000, 9])) == Mends { restarts: 1, too_high: 1 }
}

test "a reading after a silence isn't the end of a dip" {
  found = from_messages([sample_message(0, 500), sample_message(1, 0), sample_message(302, 503)])
  expect found.pieces.size == 3
  expect found.repairs == Repairs { silences: 1, odometer: Mends { restarts: 1 } }
}

type Level = Int where 0 <= it <= 6

// The readings are in steps of 50 m, and in any order. So there are dips, and false ones in a row.
test "a false reading gives the same run as a missing one" (levels: List<Level?>) {
  readings = levels.map(level => level.map(known => 50 * known))
  for at, reading in readings {
    previous = readings[..at].filter_map(each => each).last() else continue
    next = readings[at + 1..].filter_map(each => each).first() else continue
    if reading is some(meters) and meters > next + 100 and previous <= next {
      var without = copy readings
      without[at] = none
      expect with_meters(readings).pieces == with_meters(without).pieces
    }
  }
}
