fn id(app: Int, maker: Int) -> Message {
  var built = Message.new(207)
  built.set(2, :uint16, maker)
  built.set(3, :uint8, app)
  built
}

fn description(app: Int, field: Int, type_code: Int = 2) -> Message {
  var built = Message.new(206)
  built.set(1, :uint8, field)
  built.set(2, :uint8, type_code)
  built.set(0, :uint8, app)
  built
}

test "only the fields that an app described count as described" {
  apps = find([id(0, 100), description(0, 1), id(1, 200), description(1, 2)])
  (app, number) = (u8(each(0..3)), u8(each(0..3)))
  expect apps.describes(AppField { number, size: 1, app }) == ((app, number) is (0, 1) | (1, 2))
}

test "every declaration is written again, with its app's new number" {
  var apps = find([id(0, 100), description(0, 0)])
  numbers = apps.merge(find([id(0, 200), description(0, 4), description(0, 7)]))
  expect numbers.get(0) == 1
  expect apps.to_messages()
    == [id(0, 100), description(0, 0), id(1, 200), description(1, 4), description(1, 7)]
}

test "an app that describes a field differently after the restart keeps both descriptions" {
  var apps = find([id(0, 100), description(0, 0, 0x02)])
  _ = apps.merge(find([id(0, 100), description(0, 0, 0x84)]))
  expect apps.to_messages()
    == [id(0, 100), description(0, 0, 0x02), id(1, 100), description(1, 0, 0x84)]
}

test "a declaration's own time and app fields don't make it another app" {
  var later = id(5, 100)
  later.time = 1_000_000_000
  later.layout.app_fields.push(AppField { number: 0, size: 1, app: 5 })
  later.app_values.push(9)

  var apps = find([id(0, 100)])
  expect apps.merge(find([later])).get(5) == 0 and apps.to_messages() == [id(0, 100)]
}

test "an app with a description and no id is given an empty id" {
  [given, described] = find([description(4, 0)]).to_messages() else panic("there are two")
  expect given.kind() == 207 and given.get(3) == 4 and described == description(4, 0)
}
