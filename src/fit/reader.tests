// The files here are written out by hand, byte by byte.

fn file_of(messages: [List<u8>]) -> List<u8> {
  body = messages.flatten()
  var file: List<u8> = [12, 0x10, 0, 0]
  file.put_le32(u32(body.size))
  file.extend(".FIT")
  file.extend(body)
  file.put_le16(framing.checksum(file))
  file
}

fn messages_in(file: [u8]) -> List<Message> {
  contents = read(file)
  expect contents.is_finished and contents.unread == 0
  contents.messages
}

// Slot 5 is a sample with a time and a heart rate, and slot 1 is a sample with a heart rate alone.
const define_full: List<u8> = [0x45, 0, 0, 20, 0, 2, 253, 4, 0x86, 3, 1, 2]
const define_short: List<u8> = [0x41, 0, 0, 20, 0, 1, 3, 1, 2]
const sample_at_0x13d: List<u8> = [0x05, 0x3d, 1, 0, 0, 150]

test "short times count on from the latest time, and roll over" {
  messages = messages_in(file_of([
    define_full,
    define_short,
    sample_at_0x13d,
    [0xa0 | 0x1f, 151],
    [0xa0 | 0x02, 152],
    [0xa0 | 0x02, 153],
    [0xa0 | 0x01, 154],
  ]))
  expect messages.map(each => each.time else 0) == [0x13d, 0x13f, 0x142, 0x142, 0x161]
  expect messages.map(each => each.values[0]) == [150, 151, 152, 153, 154]
}

test "any kind of message is an anchor, unless its time is missing" {
  messages = messages_in(file_of([
    define_short,
    [0x42, 0, 0, 23, 0, 1, 253, 4, 0x86],
    [0x02, 0, 2, 0, 0],
    [0x02, 0xff, 0xff, 0xff, 0xff],
    [0xa0 | 0x05, 150],
  ]))
  expect messages[1].time is none and messages[2].time == 0x205
}

test "a slot that's defined again changes only the messages after it" {
  [before, after] = messages_in(file_of([
    define_full,
    sample_at_0x13d,
    [0x45, 0, 1, 0, 20, 2, 5, 4, 0x86, 253, 4, 0x86],
    [0x05, 0, 0, 1, 2, 0, 0, 1, 0x40],
  ])) else panic("there are two messages")
  expect before.get(3) == 150 and before.get(5) is none
  expect after.kind() == 20 and after.get(5) == 0x102 and after.time == 0x140
}

test "empty, repeated and unnumbered fields are skipped" {
  messages = messages_in(file_of([
    [0x40, 0, 0, 20, 0, 5, 7, 0, 2, 3, 1, 2, 3, 1, 2, 255, 1, 2, 4, 1, 2],
    [0x00, 150, 1, 2, 88],
  ]))
  expect messages[0].layout.fields.map(field => field.number) == [3, 4]
  expect messages[0].values == [150, 88]
}

test "an app's fields follow the watch's own" {
  [found] = messages_in(file_of([
    [0x60, 0, 0, 20, 0, 1, 3, 1, 2, 2, 7, 2, 0, 8, 1, 1],
    [0x00, 150, 1, 2, 3],
  ])) else panic("there's one message")
  expect found.values == [150] and found.app_values == [1, 2, 3]
  expect found.layout.app_fields
    == [AppField { number: 7, size: 2, app: 0 }, AppField { number: 8, size: 1, app: 1 }]
}

test "an app's empty field is skipped" {
  [found] = messages_in(file_of([[0x60, 0, 0, 20, 0, 0, 2, 7, 0, 0, 8, 1, 1], [0x00, 3]]))
    else panic("there's one message")
  expect found.layout.app_fields == [AppField { number: 8, size: 1, app: 1 }]
  expect found.app_values == [3]
}

test "each slot keeps a layout of its own, under either kind of header" {
  definitions = List.filled_by(16, slot => concat([[0x40 | u8(slot), 0, 0, u8(slot), 1, 0]]))
  full = List.filled_by(16, slot => concat([[u8(slot)]]))
  short = List.filled_by(4, slot => concat([[0x80 | (u8(slot) << 5)]]))
  messages = messages_in(file_of([define_full, sample_at_0x13d] + definitions + full + short))
  expect messages[1..].map(each => each.kind() - 256) == List.filled_by(20, at => u16(at % 16))
}

test "a full time in a message wins over a short one in its header" {
  messages = messages_in(file_of([
    [0x40] + define_full[1..],
    [0x00, 0x3d, 1, 0, 0, 150],
    [0x80 | 0x1e, 0x00, 2, 0, 0, 151],
    [0x80 | 0x01, 0xff, 0xff, 0xff, 0xff, 152],
  ]))
  expect messages.map(each => each.time else 0) == [0x13d, 0x200, 0x201]
}

test "a message that can't be understood is refused, with its place" {
  expect read(file_of([define_full, [0x06]])) fails Damaged { fault: :undefined_slot, offset: 24 }
  expect read(file_of([define_short, [0xa0, 1]])) fails Damaged { fault: :no_anchor, offset: 21 }
  expect read(file_of([define_full, [0x05, 1]])) fails Damaged { fault: :cut_short, offset: 24 }
  expect read(file_of([[0x40, 0, 2, 20, 0, 0]])) fails Damaged { fault: :bad_byte_order, .. }
  expect read(file_of([[0x40, 0, 0, 20, 0, 1, 253, 2, 0x84]])) fails Damaged {
    fault: :bad_time_field,
    ..,
  }

  expect read(file_of([
    define_full,
    define_short,
    [0x05, 0xfe, 0xff, 0xff, 0xff, 1],
    [0xa0, 1],
  ])) fails Damaged { fault: :time_overflow, .. }
}

test "other files are refused" {
  expect read(each("", "\n", "<?xml version='1.0'?>".repeat(9))) fails Damaged {
    fault: :not_fit,
    ..,
  }
}

test "a changed bit fails the checksum" {
  var file = file_of([define_full, sample_at_0x13d])
  file[each(12..32)] ^= 0x10
  expect read(file) fails Damaged { fault: :bad_checksum, .. }
}

// The file as it is while the watch is still recording, with no size or checksum.
fn unsaved(messages: [List<u8>]) -> List<u8> { file_of([])[..12] + messages.flatten() }

test "a file that's cut anywhere gives the messages before the cut" {
  parts = [define_full, sample_at_0x13d, define_short, [0xbe, 151]]
  all = messages_in(file_of(parts))
  file = each(file_of(parts)[..42].list(), unsaved(parts))
  for size in 12..=file.size {
    contents = read(file[..size])
    expect not contents.is_finished
    expect contents.messages == all[..[30, 41].count(end => end <= size)]
    expect contents.unread
      == min(size, 41) - ([12, 24, 30, 39, 41].last_where(end => end <= size) else 0)
  }
}

test "blank storage at the end of an unfinished file isn't read as samples" {
  blank: u8 = each(0x00, 0xff)
  define_blank = [if blank == 0 { 0x40 } else { 0x43 }] + define_short[1..]
  written = [define_full, define_blank, sample_at_0x13d]

  whole = read(unsaved(written + [List.filled(40, blank)]))
  expect whole.messages.size == 1 and whole.unread == 40
  torn = read(unsaved(written + [[0x05, 0x3e], List.filled(40, blank)]))
  expect torn.messages == whole.messages and torn.unread == 42
}

test "a torn sample isn't read when one kind of blank storage follows the other" {
  (first, second): (u8, u8) = each((0xff, 0x00), (0x00, 0xff))
  torn: List<u8> = [0x05, 0x3e]
  contents = read(unsaved([
    define_full,
    sample_at_0x13d,
    torn,
    List.filled(40, first),
    List.filled(40, second),
  ]))
  expect contents.messages.size == 1 and contents.unread == 82
}

// Storage is blank a page at a time, and a page is longer than a message.
data Page { is_erased: Bool, extra_size: u8 }

fn stopped_at(cut: u8) -> List<u8> {
  // Slots 0 and 3 are the ones that 0x00 and 0xff would name.
  written = concat([
    [0x40] + define_full[1..],
    [0x43] + define_short[1..],
    define_full,
    sample_at_0x13d,
    [0xfe, 151],
    [0x00, 0x40, 1, 0, 0, 152],
  ])
  written[..Int(cut) % (written.size + 1)].list()
}

test "wherever a file stops, blank storage after it adds no message" (cut: u8, pages: List<Page>) {
  stopped = stopped_at(cut)
  blank = pages.flat_map(page => {
    List.filled(16 + Int(page.extra_size), if page.is_erased { u8(0xff) } else { 0x00 })
  })

  expect read(unsaved([concat([stopped, blank])])).messages == read(unsaved([stopped])).messages
}

test "nothing after 512 blank bytes is read" (cut: u8, page: Page, leftovers: List<u8>) {
  blank = List.filled(512 + Int(page.extra_size), if page.is_erased { u8(0xff) } else { 0x00 })
  after = leftovers + sample_at_0x13d
  (whole, stopped) =
    (read(unsaved([stopped_at(cut), blank, after])), read(unsaved([stopped_at(cut)])))
  expect whole.messages == stopped.messages
  expect whole.unread == stopped.unread + blank.size + after.size
}

type FieldSize = u8 where 1 <= it <= 5
type FieldSizes = List<FieldSize> where it.size <= 4

// The sample has some fields, a time, a field that's skipped, and an app's fields. From some byte
// on it was never written, and the file ends where it would have.
test "a last sample is kept just if no field of it is half erased" (
  own: FieldSizes,
  app: FieldSizes,
  is_short: Bool,
) {
  var definition: List<u8> = [0x62, 0, 0, 20, 0, u8(own.size + 2)]
  for number, size in own { definition.extend([u8(number), size, 0x0d]) }
  definition.extend([253, 4, 0x86, 255, 2, 0x0d, u8(app.size)])
  for number, size in app { definition.extend([u8(number), size, 0]) }

  sizes = own.map(size => Int(size)) + [4, 2] + app.map(size => Int(size))
  edges = List.filled_by(sizes.size + 1, count => sizes[..count].sum())
  for written in 0..=sizes.sum() {
    sample = concat([
      [if is_short { 0xc0 } else { 0x02 }],
      List.filled(written, u8(7)),
      List.filled(sizes.sum() - written, u8(0xff)),
    ])
    contents = read(unsaved([define_full, sample_at_0x13d, definition, sample]))
    expect (contents.messages.size, contents.unread)
      == if edges.has(written) { (2, 0) } else { (1, sample.size) }
  }
}

test "an unfinished file keeps a last message that ends with a missing value" {
  zeros = List.filled(each(0, 40), u8(0))
  expect read(unsaved([define_full, [0x05, 0x3d, 1, 0, 0, 0xff], zeros])).messages.size == 1
}

test "it takes 512 bytes of one kind to hide the messages after them" {
  blank: u8 = each(0x00, 0xff)
  define_long: List<u8> = [0x42, 0, 0, 23, 0, 3, 0, 255, 0x0d, 1, 255, 0x0d, 2, 2, 0x0d]
  for (last, count) in [(blank, 0), (~blank, 2), (1, 2)] {
    long = concat([[0x02], List.filled(511, blank), [last]])
    expect read(unsaved([define_full, define_long, long, sample_at_0x13d])).messages.size == count
    expect messages_in(file_of([define_full, define_long, long, sample_at_0x13d])).size == 2
  }
}

test "a last field that ends with 0xff is kept if the file doesn't end that way" {
  parts = [[0x40, 0, 1, 0, 20, 1, 5, 4, 0x86], concat([[0x00, 0, 0, 1, 0xff]])]
  file = each(file_of(parts)[..27].list(), unsaved(parts + [List.filled(each(1, 512), u8(0))]))
  expect file.last() != 0xff and read(file).messages.size == 1
}

test "an unfinished file is read up to the first thing that makes no sense" {
  contents = read(unsaved([define_full, sample_at_0x13d, [0x09], sample_at_0x13d]))
  expect contents.messages.size == 1 and contents.unread == 7
}

test "bytes after the checksum are counted" {
  contents = read(file_of([define_full, sample_at_0x13d]) + [1, 2, 3])
  expect contents.is_finished and contents.messages.size == 1 and contents.unread == 3
}
