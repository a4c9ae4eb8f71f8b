test "numbers are stored in the message's byte order" {
  var little = Message.new(20), big = Message { layout: Layout { kind: 20, order: :big } }
  little.set(5, :uint32, 0x0102_0304)
  big.set(5, :uint32, 0x0102_0304)
  expect little.values == [4, 3, 2, 1] and big.values == [1, 2, 3, 4]
  expect little.get(5) == 0x0102_0304 and big.get(5) == 0x0102_0304
}

test "a missing value is all ones, and not zero" {
  var message = Message.new(20)
  message.set(3, :uint8, none)
  expect message.values == [0xff]
  expect message.get(3) is none and message.get(4) is none
}

test "setting or removing a field leaves the others alone" {
  var message = Message.new(20)
  message.set(1, :uint8, 11)
  message.set(2, :uint16, 22)
  message.set(3, :uint32, 33)
  message.set(1, :uint16, 1111)
  message.remove(2)
  expect message.get(1) == 1111 and message.get(2) is none and message.get(3) == 33
  expect message.values.size == 6
}

test "a float or an array isn't taken for a number" {
  field = each(
    Field { number: 5, size: 4, type_code: 0x88 },
    Field { number: 5, size: 4, type_code: 0x02 },
  )
  message = Message { layout: Layout { kind: 20, fields: [field] }, values: [0, 0, 0, 1] }
  expect message.get(5) fails NotANumber { kind: 20, field: 5 }
}

test "only the low five bits of a type's code name it" {
  field = Field { number: 6, size: 2, type_code: 0x04 }
  expect Message { layout: Layout { kind: 20, fields: [field] }, values: [1, 2] }.get(6) == 0x201
}

test "an app field is renumbered, or removed with its bytes" {
  app_fields = [AppField { number: 1, size: 2, app: 0 }, AppField { number: 2, size: 1, app: 1 }]
  var message = Message { layout: Layout { kind: 20, app_fields }, app_values: [7, 8, 9] }
  message.renumber_apps(field => if field.app == 1 { 5 } else { none })
  expect message.layout.app_fields == [AppField { number: 2, size: 1, app: 5 }]
  expect message.app_values == [9]
}

type FewNumbers = u8 where it < 4
type Change = set(FewNumbers, Unsigned, u32?) | remove(FewNumbers)

test "a message agrees with a plain map of its fields" (is_big: Bool, changes: List<Change>) {
  order: ByteOrder = if is_big { :big } else { :little }
  var message = Message { layout: Layout { kind: 20, order } }, model = Map<u8, u32>()
  for change in changes {
    match change {
      :set(number, unsigned, some(value)) => {
        model[number] = value % unsigned.missing
        message.set(number, unsigned, Int(value % unsigned.missing))
      }
      :set(number, unsigned, none) => {
        _ = model.swap_remove(number)
        message.set(number, unsigned, none)
      }
      :remove(number) => {
        _ = model.swap_remove(number)
        message.remove(number)
      }
    }

    for number in u8(0)..4 { expect message.get(number) == model.get(number) }
    expect message.values.size == message.layout.fields.sum(field => Int(field.size))
  }
}
