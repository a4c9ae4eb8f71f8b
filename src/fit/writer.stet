// Turns messages into a FIT file, with definitions and time anchors of its own.
import ./framing
import ./message { Field, Layout, Message, Unsigned }
import ./profile
import ./timestamps { ShortTime, Time }

const protocol_2_0: u8 = 0x20
const profile_21_00: u16 = 2100

const time_field = Field { number: framing.time_field, size: 4, type_code: Unsigned.uint32.code }

pub data TooLarge {}

TooLarge is Shown {
  fn text(self) -> LogLine {
    "the recording is larger than the 4 GiB that a FIT file can hold"
  }
}

// A run of slots, which are reused in turn once all of them are defined.
type Slots { first: Int, count: Int, layouts: List<Layout> = [], next_reused: Int = 0 }

// Short headers can only name the first few slots, so other messages stay out of those.
type Encoder {
  body: List<u8> = [],
  short_slots: Slots = Slots { first: 0, count: framing.short_slot_count },
  other_slots: Slots = Slots {
    first: framing.short_slot_count,
    count: framing.slot_count - framing.short_slot_count,
  },

  // The time of the message just written, if that was a sample. Readers differ on whether other
  // messages move their anchor, so a short time is only ever written straight after a sample.
  anchor: Time? = none,
}

pub fn write(messages: [Message]) -> List<u8> fails TooLarge {
  var encoder = Encoder {}
  for each in messages { encoder.add(each) }

  var file: List<u8> = [framing.long_header_size, protocol_2_0]
  file.put_le16(profile_21_00)
  file.put_le32(u32.of(encoder.body.size) else fail TooLarge {})
  file.extend(framing.signature)
  file.put_le16(framing.checksum(file))
  file.extend(encoder.body)
  file.put_le16(framing.checksum(file))
  file
}

fn Encoder.add(edit self, message: Message) {
  sample_time = if message.kind() == profile.sample { message.time } else { none }
  if short_form(@anchor, sample_time) is some(short) {
    slot = @short_slots.slot_for(message.layout, edit @body)
    @body.push(framing.short_time_flag | (slot << 5) | u8(short))
  } else {
    @start_with_full_time(message)
  }

  @body.extend(message.values)
  @body.extend(message.app_values)
  @anchor = sample_time
}

fn short_form(anchor: Time?, time: Time?) -> ShortTime? { timestamps.shorten(try anchor, try time) }

fn Encoder.start_with_full_time(edit self, message: Message) {
  var layout = copy message.layout
  if message.time is not none { layout.fields.insert(0, time_field) }
  slot = @other_slots.slot_for(layout, edit @body)
  @body.push(slot)

  if message.time is some(time) {
    @body.extend(if layout.order is :little { u32(time).le_bytes() } else { u32(time).be_bytes() })
  }
}

// Returns a slot that has this layout, and writes a definition first if there's none.
fn Slots.slot_for(edit self, layout: Layout, edit body: List<u8>) -> u8 {
  if @layouts.find(layout) is some(at) { return u8(@first + at) }

  var at = @layouts.size
  if at < @count {
    @layouts.push(layout)
  } else {
    at = @next_reused
    @layouts[at] = layout
    @next_reused = (at + 1) % @count
  }

  slot = u8(@first + at)
  write_definition(slot, layout, edit body)
  slot
}

fn write_definition(slot: u8, layout: Layout, edit body: List<u8>) {
  has_app_fields = not layout.app_fields.is_empty()
  app_flag = if has_app_fields { framing.app_fields_flag } else { 0 }
  body.extend([framing.definition_flag | app_flag | slot, 0])
  match layout.order {
    :little => {
      body.push(0)
      body.put_le16(layout.kind)
    }
    :big => {
      body.push(1)
      body.put_be16(layout.kind)
    }
  }

  body.push(u8(layout.fields.size))
  for field in layout.fields { body.extend([field.number, field.size, field.type_code]) }

  if has_app_fields {
    body.push(u8(layout.app_fields.size))
    for field in layout.app_fields { body.extend([field.number, field.size, field.app]) }
  }
}
