import ./fit/message { AppField, Message }
import ./fit/reader
import ./sketch { sample_message }

// Declares an app with one field. Its maker's code is what tells it from other apps.
fn app_messages(number: Int, maker: Int) -> List<Message> {
  var id = Message.new(207), description = Message.new(206)
  id.set(2, :uint16, maker)
  id.set(3, :uint8, number)
  description.set(0, :uint8, number)
  description.set(1, :uint8, 0)
  description.set(2, :uint8, 2)
  [id, description]
}

// Each pair is an app's number and its value.
fn sample_with(second: Int, values: [(u8, u8)]) -> List<Message> {
  var built = sample_message(second, 0)
  for (app, value) in values {
    built.layout.app_fields.push(AppField { number: 0, size: 1, app })
    built.app_values.push(value)
  }

  [built]
}

test "each app's values stay with that app, though its number changed in the restart" {
  before = app_messages(0, 100) + sample_with(0, [(0, 11), (9, 99)])
  after = app_messages(0, 200) + app_messages(1, 100) + sample_with(60, [(0, 22), (1, 12)])
  file = of(recording.from_messages(after), recording.from_messages(before)).to_file()

  var makers = Map<u32, u32>(), found = List<(u32, u8)>()
  for each in reader.read(file).messages {
    if each.kind() == 207 and each.get(3) is some(number) and each.get(2) is some(maker) {
      makers[number] = maker
    }

    for at, field in each.layout.app_fields {
      found.push((makers.get(field.app) else panic("it's declared first"), each.app_values[at]))
    }
  }

  // App 9 was never declared, so its value is left out.
  expect found == [(100, 11), (200, 22), (100, 12)]
  expect makers.size == 2
}

test "more apps than FIT can number are refused" {
  before = List.filled_by(255, i => app_messages(i, i)).flatten() + sample_with(0, [])
  after = app_messages(0, 1000) + sample_with(60, [])
  expect of(
    recording.from_messages(before),
    recording.from_messages(after),
  ) fails apps.TooManyApps {}
}

test "a sample with as many fields as FIT allows still has room for its own" {
  var crowded = Message.new(20, 1_000_000_000)
  for number in u8(0)..255 {
    if number is not 3 | 5 | 253 { crowded.set(number, :uint8, 1) }
  }

  found = recording.from_file(writer.write([crowded]))
  expect recording.from_file(of(found, found).to_file()).track == found.track
}
