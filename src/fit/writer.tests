import cursor { ByteOrder }
import ./message { AppField }
import ./reader

fn sample_at(time: Time) -> Message {
  var message = Message.new(profile.sample, time)
  message.set(3, :uint8, 150)
  message
}

fn body_of(file: [u8]) -> [u8] { file[14..file.size - 2] }

test "a full timestamp is written when the short form would be ambiguous" {
  expect body_of(write([sample_at(0x100), sample_at(0x11f), sample_at(0x13f), sample_at(0x13e)]))
    == concat([
      [0x44, 0, 0, 20, 0, 2, 253, 4, 0x86, 3, 1, 2],
      [0x04, 0x00, 1, 0, 0, 150],
      [0x40, 0, 0, 20, 0, 1, 3, 1, 2],
      [0x9f, 150],                 // 31 seconds later
      [0x04, 0x3f, 1, 0, 0, 150],  // 32 seconds later
      [0x04, 0x3e, 1, 0, 0, 150],  // a second earlier
    ])
}

test "the sample after any other message has a full timestamp" {
  file = write([sample_at(0x100), Message.new(profile.event, 0x101), sample_at(0x102)])
  expect body_of(file).ends_with([0x05, 0x01, 1, 0, 0, 0x04, 0x02, 1, 0, 0, 150])
}

test "the header has the size and a checksum" {
  file = write([])
  expect file[..12] == concat([[14, 0x20, 0x34, 0x08, 0, 0, 0, 0], ".FIT"])
  expect framing.checksum(file[..14]) == 0 and file[14..] == [0, 0]
}

type Jump = Int where -3 <= it <= 40
type FieldNumber = u8 where it < 20
data Sketch { jump: Jump?, is_event: Bool, is_big: Bool, field: FieldNumber, value: u8, app: u8? }

test "what's written reads back the same" (start: u16, sketches: List<Sketch>) {
  var time = 1_000_000 + Int(start), messages = List<Message>()
  for sketch in sketches {
    kind = if sketch.is_event { profile.event } else { profile.sample }
    order: ByteOrder = if sketch.is_big { :big } else { :little }
    var message = Message { layout: Layout { kind, order } }
    message.set(sketch.field, :uint16, Int(sketch.value))
    if sketch.app is some(app) {
      message.layout.app_fields.push(AppField { number: sketch.field, size: 1, app })
      message.app_values.push(app)
    }

    if sketch.jump is some(jump) {
      time += jump
      message.time = time
    }

    messages.push(message)
  }

  expect reader.read(write(messages)).messages == messages
}

test "slots are reused when there are more layouts than slots" {
  step = each(1, 60)
  messages = List.filled_by(200, i => {
    var message = Message.new(profile.sample, 1000 + i * step)
    message.set(u8(i * i % 37), :uint8, i)
    message
  })

  expect reader.read(write(messages)).messages == messages
}
