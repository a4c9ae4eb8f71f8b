// Finds the blank storage in a file that was cut off. Storage that was never written is 0x00 or
// 0xff, and would otherwise be read as samples. There are three rules:
// - The file is read as though it ended with its first blank sector.
// - No message is read from the blank bytes at its end, or runs on into them.
// - Erased storage is 0xff, so a field that turns to the 0xff bytes at the end was half written.
must only panic explicitly

// This many bytes in a row that are all 0x00, or all 0xff, are blank storage wherever they are.
const sector_size = 512

// `bytes` are those that may hold messages. Any mix of 0x00 and 0xff at their end begins at
// `blank_from`, and the 0xff bytes that end the file begin at `erased_from`.
pub type Body { pub readonly bytes: [u8], blank_from: Size, erased_from: Size }

// `rest` is all that follows a file's header, and only its first `size` bytes can be messages.
pub fn find(rest: [u8], size: Size) -> Body {
  require size <= rest.size

  sector = find_sector(rest)
  bytes = rest[..min(sector else size, size)]

  // If the file ends with a sector, then no byte before that is among its last 0xff bytes. A sector
  // of 0xff begins at the first of them, and one of 0x00 leaves none.
  erased_from = sector else trailing_from(rest, byte => byte == 0xff)
  Body { bytes, blank_from: trailing_from(bytes, byte => byte is 0x00 | 0xff), erased_from }
}

// Whether nothing but blank bytes is left for a message that starts here.
pub fn Body.is_blank_from(self, start: Size) -> Bool { start >= @blank_from }

// Whether a message's last byte is blank, and so is the next, in the same way. If so, that byte may
// never have been written.
pub fn Body.is_blank_across(self, end: Size) -> Bool {
  @blank_from < end < @bytes.size and @bytes[end] == @bytes[end - 1]
}

// Returns how far into a message the erased bytes begin, if that's after its header.
pub fn Body.erased_offset(self, start: Size, end: Size) -> Size? {
  if start < @erased_from < end { @erased_from - start } else { none }
}

// Returns where the last bytes that all pass a test begin.
fn trailing_from(bytes: [u8], passes: fn(u8) -> Bool) -> Size {
  if bytes.find_last_where(byte => not passes(byte)) is some(at) { at + 1 } else { 0 }
}

// Returns where the first blank sector begins.
fn find_sector(bytes: [u8]) -> Size? {
  claim if result is some(at) { is_blank_sector(bytes, at) }
  claim every at in 0..(result else bytes.size) { not is_blank_sector(bytes, at) }

  var from: Size = 0
  for at, byte in bytes {
    invariant every i in from..at { bytes[i] == bytes[from] }

    if byte != bytes[from] { from = at }
    if byte is 0x00 | 0xff and at + 1 - from == sector_size { return from }
  }

  none
}

pub spec fn is_blank_sector(bytes: [u8], at: Int) -> Bool {
  0 <= at <= bytes.size - 512
    and bytes[at] is 0x00 | 0xff
    and every i in at..at + 512 { bytes[i] == bytes[at] }
}
