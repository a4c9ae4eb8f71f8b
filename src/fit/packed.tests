import ./message { Field, Layout }

fn packed_sample(bytes: [u8]) -> Message {
  Message {
    layout: Layout { kind: 20, fields: [Field { number: 8, size: 3, type_code: 0x0d }] },
    values: bytes,
  }
}

test "a packed distance counts on from the one before, and rolls over at 256 meters" {
  var plain = Message.new(20)
  plain.set(5, :uint32, 100_000)
  var messages: List<Message> = [
    packed_sample([0x2c, 0x01, 0xfa]),  // 3 m/s, and 250 m
    packed_sample([0xff, 0xff, 0xff]),  // missing
    packed_sample([0x2d, 0x81, 0x04]),  // 3.01 m/s, and 4.5 m
    plain,
    packed_sample([0x00, 0x00, 0xe9]),  // 233 m, which is 1001 less 768
  ]
  unpack(edit messages)

  expect messages.map(each => each.get(5)) == [some(25_000), none, 26_050, 100_000, 100_100]
  expect messages.map(each => each.get(6)) == [some(3000), none, 3010, none, 0]
  expect messages.all(each => each.bytes(8) is none)
}

test "a packed distance that's too large is refused" {
  var plain = Message.new(20)
  plain.set(5, :uint32, 0xffff_fffe)
  var messages: List<Message> = [plain, packed_sample([0, 0, 0])]
  expect unpack(edit messages) fails Overflow {}
}

test "a plain speed and distance win over packed ones" {
  var both = packed_sample([0x2c, 0x01, 0xfa])
  both.set(5, :uint32, 25_003)
  both.set(6, :uint16, 3004)
  var messages: List<Message> = [both]
  unpack(edit messages)
  expect messages[0].get(5) == 25_003 and messages[0].get(6) == 3004
}

test "a packed distance counts on from a sample that has a plain one too" {
  var both = packed_sample([0x2c, 0x01, 0x2c])  // 44 m, which is 300 less 256
  both.set(5, :uint32, 30_000)
  var messages: List<Message> = [both, packed_sample([0x2c, 0x01, 0x2f])]
  unpack(edit messages)
  expect messages[1].get(5) == 30_300
}

test "standing still after a plain distance that was rounded up adds nothing" {
  var plain = Message.new(20)
  plain.set(5, :uint32, 10_019)
  var messages: List<Message> = [plain, packed_sample([0x00, 0x20, 0x64])]  // Both are 100.186 m.
  unpack(edit messages)
  expect messages[1].get(5) == 10_012
}

type Form = packed | plain | both
data Stride { millimeters: u16, is_after_break: Bool, form: Form }

// The watch rounds a plain distance to the nearest centimeter, and a packed one down. After a break
// of a kilometer, it has to give a plain one.
test "every distance is the true one, in any mix of forms" (strides: List<Stride>) {
  var messages = List<Message>(), truth = List<Int>(), millimeters = 0
  for stride in strides {
    millimeters += Int(stride.millimeters)
    if stride.is_after_break and stride.form is not :packed { millimeters += 1_000_000 }

    sixteenths = millimeters * 16 / 1000
    var built = packed_sample([0, u8.wrap(sixteenths << 4), u8.wrap(sixteenths >> 4)])
    if stride.form is :plain { built.remove(8) }
    if stride.form is not :packed { built.set(5, :uint32, (millimeters + 5) / 10) }
    messages.push(built)
    truth.push(millimeters)
  }

  unpack(edit messages)

  // A sixteenth of a meter is 63 mm, and a centimeter is lost to rounding.
  for i, each in messages {
    centimeters = each.get(5) else panic("every sample has a distance")
    expect (Int(centimeters) * 10 - truth[i]).abs() <= 73
  }
}

test "field 8 of another kind of message is left alone" {
  var lap = packed_sample([0x2c, 0x01, 0xfa])
  lap.layout.kind = 19
  var messages: List<Message> = [lap]
  unpack(edit messages)
  expect messages == [lap]
}
