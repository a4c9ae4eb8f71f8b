// Turns a FIT file into messages that each carry their own layout and their full time.
must only panic explicitly

import cursor { ByteOrder, Cursor }
import ./blank { Body, is_blank_sector }
import ./framing
import ./message { AppField, Field, Layout, Message }
import ./timestamps { ShortTime, Time }

pub table Fault  | message: LogLine {
  not_fit        | "it isn't a FIT file"
  bad_checksum   | "its checksum is wrong, so it's damaged"
  cut_short      | "its data ends in the middle of a message"
  bad_byte_order | "a definition has an unknown byte order"
  bad_time_field | "a definition has a timestamp that isn't four bytes long"
  undefined_slot | "a message uses a slot that has no definition"
  no_anchor      | "a short time comes before any full timestamp"
  time_overflow  | "a short time is past the last one that FIT can hold"
}

pub data Damaged { fault: Fault, offset: Int }

Damaged is Shown {
  fn text(self) -> LogLine { "{@fault.message} (at byte {@offset})" }
}

// What to do with the next bytes of a data message.
type Step = keep(u8) | keep_for_app(u8) | skip(u8) | read_time

fn Step.size(self) -> Int {
  match self {
    :keep(size) | :keep_for_app(size) | :skip(size) => size
    :read_time => 4
  }
}

data Definition { layout: Layout, steps: List<Step> = [] }

// All that a message's meaning depends on, apart from its own bytes.
type Decoder { slots: [Definition?; framing.slot_count], anchor: Time? = none }

// A watch only writes a file's size and checksum when the run is saved, so a restart leaves a file
// that's unfinished. `unread` is how many bytes at the end of the file were left out.
pub data Contents { messages: List<Message>, is_finished: Bool, unread: Int }

pub fn read(file: [u8]) -> Contents fails Damaged {
  (start, end) = data_range(file)
  if end == start { return read_unfinished(file[start..], file.size - start) }
  stated = file.le16(end) else return read_unfinished(file[start..], min(end, file.size) - start)
  if stated != framing.checksum(file[..end]) { fail Damaged { fault: :bad_checksum, offset: end } }

  var decoder = Decoder.new(), messages = List<Message>(), input = cursor.new(file[start..end])
  while not input.is_at_end() {
    offset = start + input.position()
    next = decoder.next(edit input) catch e {
      match e {
        Fault(fault) => fail Damaged { fault, offset }
        cursor.Error(_) => fail Damaged { fault: :cut_short, offset }
      }
    }

    if take next is some(message) { messages.push(message) }
  }

  Contents { messages, is_finished: true, unread: file.size - end - framing.checksum_size }
}

// Two unfinished files that are the same as far as some blank storage have the same messages.
pub proof fn stops_at_blank_storage(a: [u8], b: [u8], at: Int) {
  require is_blank_sector(a, at), at >= a[0]
  require b.size >= at + 512, a[..at + 512] == b[..at + 512]
  claim if read(a) returns one and read(b) returns other {
    one.is_finished or other.is_finished or one.messages == other.messages
  }
}

// Reads as far as the last message that's whole, makes sense and isn't spoiled by blank storage.
// `rest` is all that follows the header. After its first `size` bytes may come half a checksum.
fn read_unfinished(rest: [u8], size: Size) -> Contents {
  require size <= rest.size

  (messages, used) = whole_messages(blank.find(rest, size))
  Contents { messages, is_finished: false, unread: size - used }
}

// Also returns how many bytes the messages took.
fn whole_messages(body: Body) -> (List<Message>, Size) {
  var decoder = Decoder.new(), messages = List<Message>(), input = cursor.new(body.bytes)
  var start: Size = 0
  while not body.is_blank_from(start) {
    next = decoder.next(edit input) catch _ { break }
    end = input.position()
    if body.is_blank_across(end) { break }

    if take next is some(message) {
      // A missing value is 0xff from its first byte on, so this one was only half written.
      if body.erased_offset(start, end) is some(offset)
          and decoder.is_within_field(body.bytes[start], offset) {
        break
      }

      messages.push(message)
    }

    start = end
  }

  (messages, start)
}

// Returns where the header says that the messages start and end.
fn data_range(file: [u8]) -> (Size, Size) {
  claim if succeeds { result.0 <= result.1 and result.0 <= file.size }

  not_fit = Damaged { fault: :not_fit, offset: 0 }
  header = file.slice(0, file.first() else fail not_fit) else fail not_fit
  if header.size < framing.short_header_size { fail not_fit }
  if not header[framing.signature_at..].starts_with(framing.signature) { fail not_fit }

  (header.size, header.size + header.load_le32(framing.data_size_at))
}

fn Decoder.new() -> Decoder { Decoder { slots: [none; framing.slot_count] } }

// Reads one message. Returns none for a definition, which only changes a slot.
fn Decoder.next(edit self, edit input: Cursor) -> Message? {
  header = input.u8()
  slot = slot_named_by(header)
  if header & framing.short_time_flag != 0 {
    return @read_data(slot, Int(header & 0x1f), edit input)
  }

  if header & framing.definition_flag == 0 { return @read_data(slot, none, edit input) }

  @slots[slot] = read_definition(header & framing.app_fields_flag != 0, edit input)
  none
}

fn slot_named_by(header: u8) -> u8 {
  if header & framing.short_time_flag != 0 { (header >> 5) & 0x03 } else { header & 0x0f }
}

// Whether the byte that's `offset` after a data message's header is in a field, and isn't its
// first.
fn Decoder.is_within_field(self, header: u8, offset: Size) -> Bool {
  definition = @slots[slot_named_by(header)] else panic("the message has just been read")
  var left = offset - 1
  for step in definition.steps {
    if left < step.size() { return left > 0 }
    left -= step.size()
  }

  false
}

fn read_definition(has_app_fields: Bool, edit input: Cursor) -> Definition {
  _reserved = input.u8()
  order: ByteOrder = match input.u8() {
    0 => :little
    1 => :big
    else => fail Fault.bad_byte_order
  }

  var definition = Definition { layout: Layout { kind: input.u16(order), order } }
  for _ in 0..input.u8() {
    definition.add(Field { number: input.u8(), size: input.u8(), type_code: input.u8() })
  }

  if has_app_fields {
    for _ in 0..input.u8() {
      field = AppField { number: input.u8(), size: input.u8(), app: input.u8() }
      if field.size == 0 { continue }
      definition.layout.app_fields.push(field)
      definition.steps.push(:keep_for_app(field.size))
    }
  }

  definition
}

// Fields that are empty, repeated or numbered 255 ("no field") are skipped. That leaves each layout
// room for any field that's missing from it, within FIT's limit of 255.
fn Definition.add(edit self, field: Field) {
  if field.size == 0 { return }
  if field.number == framing.time_field {
    if field.size != 4 { fail Fault.bad_time_field }
    @steps.push(:read_time)
  } else if field.number == 255 or @layout.fields.any(known => known.number == field.number) {
    @steps.push(:skip(field.size))
  } else {
    @layout.fields.push(field)
    @steps.push(:keep(field.size))
  }
}

fn Decoder.read_data(edit self, slot: u8, short: ShortTime?, edit input: Cursor) -> Message {
  require slot < framing.slot_count

  // A message has the layout that's in its slot now, and leaves every slot as it was.
  claim @slots == old @slots
  claim if succeeds {
    @slots[slot] is some(definition) and result.layout == definition.layout
  }

  // A short time is the first with those bits from the latest time on, and is then the latest.
  claim if succeeds { @anchor == (result.time else old @anchor) }
  claim if succeeds
      and short is some(bits)
      and @slots[slot] is some(definition)
      and not definition.steps.has(:read_time) {
    result.time is some(time)
      and old @anchor is some(anchor)
      and anchor <= time < anchor + 32
      and time % 32 == bits
  }

  definition = @slots[slot] else fail Fault.undefined_slot
  var message = Message { layout: definition.layout }
  for step in definition.steps {
    match step {
      :keep(size) => message.values.extend(input.bytes(size))
      :keep_for_app(size) => message.app_values.extend(input.bytes(size))
      :skip(size) => _ = input.bytes(size)
      :read_time => message.time = Time.of(input.u32(definition.layout.order))
    }
  }

  if message.time is none and short is some(bits) {
    anchor = @anchor else fail Fault.no_anchor
    message.time = timestamps.expand(anchor, bits) else fail Fault.time_overflow
  }

  @anchor = message.time else @anchor
  message
}
