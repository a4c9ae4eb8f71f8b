import ./recording { from_messages }
import ./sketch { only_piece, sample_message }

test "a heart rate that's absent, marked as missing or zero is missing" {
  var absent = sample_message(3, 0)
  absent.remove(3)
  run = only_piece(from_messages([
    sample_message(0, 0, 140),
    sample_message(1, 0, none),
    sample_message(2, 0, 0),
    absent,
  ]))
  expect run.samples.map(each => each.heart_rate) == [some(140), none, none, none]
}

test "other fields are kept, apart from running totals" {
  var message = sample_message(0, 5, 140)
  others = List.filled_by(253, i => u8(i)).filter(number => number is not 3 | 5)
  for number in others { message.set(number, :uint32, 1000 + Int(number)) }

  // In FIT's profile, these count cycles (18, 19), power (28, 29) and calories (33).
  kept = others.filter(number => number is not 18 | 19 | 28 | 29 | 33)
  extras = only_piece(from_messages([message])).samples[0].extras
  expect extras.layout.fields.map(field => field.number) == kept
  expect kept.all(number => extras.get(number) == 1000 + u32(number))
}
