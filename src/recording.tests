import ./fit/message { Field, Layout }
import ./fit/writer
import ./sketch { centimeters, only_piece, sample_message, seconds, timer_message, zero }

test "samples with no date or a stray time are left out and counted" {
  recording = from_messages([
    Message.new(20, 45),
    Message.new(20),
    sample_message(0, 0),
    sample_message(900_000_000, 3),
    sample_message(2, 6),
    sample_message(2, 6),
  ])
  expect seconds(only_piece(recording)) == [0, 2, 2]
  expect recording.repairs == Repairs { untimed: 2, out_of_order: 1 }
}

test "a stray time just after the first sample is left out, and not the first sample" {
  recording = from_messages([0, -86_400, 2, 3].map(second => sample_message(second, 0)))
  expect seconds(only_piece(recording)) == [0, 2, 3]
  expect recording.repairs == Repairs { out_of_order: 1 }
}

test "FIT's first calendar time is a date, and the second before it isn't" {
  recording = from_messages([Message.new(20, 0x0fff_ffff), Message.new(20, 0x1000_0000)])
  expect only_piece(recording).start() == 0x1000_0000
    and recording.repairs == Repairs { untimed: 1 }
}

test "a file's packed distances are read as plain ones" {
  layout = Layout { kind: 20, fields: [Field { number: 8, size: 3, type_code: 0x0d }] }
  run = only_piece(from_file(writer.write([
    Message { layout, time: zero, values: [0x2c, 0x01, 0xfa] },
    Message { layout, time: zero + 3, values: [0x2d, 0x81, 0x04] },
  ])))
  expect centimeters(run) == [some(25_000), 26_050]
  expect run.samples.all(each => each.extras.bytes(8) is none)
}

test "a file with no run in it is refused" {
  var course = Message.new(0)
  course.set(0, :choice, 6)
  expect from_messages([course, sample_message(0, 0)]) fails Unusable.not_activity
  expect from_messages([timer_message(0, 0)]) fails Unusable.no_samples
  expect from_messages([Message.new(20, 45)]) fails Unusable.clock_not_set
}
