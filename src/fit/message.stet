// One FIT message, with the layout that gives its bytes their meaning.
//
// Values stay as the bytes that the watch wrote, in its byte order, so a field that this program
// knows nothing about is passed on untouched.
import cursor { ByteOrder }
import ./timestamps { Time }

// `type_code` is FIT's base type, and `size` is in bytes.
pub data Field { number: u8, size: u8, type_code: u8 }

// A field that an add-on app wrote, such as running power from a foot pod. FIT calls it a developer
// field. `app` is a number that only means something within one file.
pub data AppField { number: u8, size: u8, app: u8 }

// What a definition message says. `kind` is FIT's global message number.
pub data Layout {
  kind: u16,
  order: ByteOrder = :little,
  fields: List<Field> = [],
  app_fields: List<AppField> = [],
}

// `values` has the bytes of each field in turn. The time isn't one of the fields, since a file may
// hold it in the message's header instead.
pub data Message {
  layout: Layout,
  time: Time? = none,
  values: List<u8> = [],
  app_values: List<u8> = [],
}

// The base types that this program interprets. Each reserves one value to mean "missing".
pub table Unsigned | code: u8 | size: u8 | missing: u32 {
  choice           | 0x00     | 1        | 0xff
  uint8            | 0x02     | 1        | 0xff
  uint16           | 0x84     | 2        | 0xffff
  uint32           | 0x86     | 4        | 0xffff_ffff
}

// Returns none for a value that this type can't hold.
pub fn Unsigned.held(self, value: Int?) -> Int? {
  known = try value
  if 0 <= known < @missing { known } else { none }
}

// A field that should hold one unsigned number holds something else.
pub data NotANumber { kind: u16, field: u8 }

NotANumber is Shown {
  fn text(self) -> LogLine {
    "field {@field} of message type {@kind} isn't an unsigned number"
  }
}

pub fn Message.new(kind: u16, time: Time? = none) -> Message {
  Message { layout: Layout { kind }, time }
}

pub fn Message.kind(self) -> u16 { @layout.kind }

// Returns the time, unless it's from before the watch's clock was set.
pub fn Message.date(self) -> Time? {
  time = try @time
  if time >= timestamps.first_calendar_time { time } else { none }
}

// Returns a field's position in the layout, and where its bytes start.
fn Layout.locate(self, number: u8) -> (Int, Int)? {
  at = try @fields.find_where(field => field.number == number)
  (at, @fields[..at].sum(field => Int(field.size)))
}

pub fn Message.bytes(self, number: u8) -> [u8]? {
  (at, start) = try @layout.locate(number)
  @values[start..start + @layout.fields[at].size]
}

// Returns none if the message has no such field, or marks its value as missing.
pub fn Message.get(self, number: u8) -> u32? {
  (at, start) = try @layout.locate(number)
  field = @layout.fields[at]

  // Only the low five bits of a code name the type.
  unsigned = Unsigned.all.first_where(
    each => each.code & 0x1f == field.type_code & 0x1f and each.size == field.size
  ) else fail NotANumber { kind: @kind(), field: number }

  var value: u32 = 0
  for i in 0..Int(field.size) {
    value |= u32(@values[start + i]) << bit_position(i, field.size, @layout.order)
  }

  if value == unsigned.missing { none } else { value }
}

// Like `get`, for a field that's no reason to refuse a file.
pub fn Message.get_if_unsigned(self, number: u8) -> u32? {
  @get(number) catch NotANumber(_) { none }
}

// Replaces or adds a field. A value of none is written as the type's value for "missing".
pub fn Message.set(edit self, number: u8, unsigned: Unsigned, value: Int?) {
  require if value is some(known) { 0 <= known < unsigned.missing }

  @remove(number)
  @layout.fields.push(Field { number, size: unsigned.size, type_code: unsigned.code })
  bits = value else Int(unsigned.missing)
  for i in 0..Int(unsigned.size) {
    @values.push(u8.wrap(bits >> bit_position(i, unsigned.size, @layout.order)))
  }
}

pub fn Message.remove(edit self, number: u8) {
  (at, start) = @layout.locate(number) else return
  field = @layout.fields.remove(at)
  @values.remove_range(start, start + field.size)
}

// Gives each app field the app number that `renumber` returns, or removes it if that's none.
pub fn Message.renumber_apps(edit self, renumber: fn(AppField) -> u8?) {
  var fields = List<AppField>(), values = List<u8>(), start = 0
  for field in @layout.app_fields {
    if renumber(field) is some(app) {
      fields.push(AppField { ..field, app })
      values.extend(@app_values[start..start + field.size])
    }

    start += field.size
  }

  @layout.app_fields = fields
  @app_values = values
}

// Returns where byte `index` of a number belongs in its value.
fn bit_position(index: Int, size: u8, order: ByteOrder) -> Int {
  8 * if order is :little { index } else { size - 1 - index }
}
