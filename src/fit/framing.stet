// What the reader and the writer agree on: the file's header, its checksum, and the byte that
// starts each message.
import crc

pub const signature = ".FIT"
pub const signature_at = 8
pub const data_size_at = 4

// The longer header ends with a checksum of its own.
pub const short_header_size = 12
pub const long_header_size = 14

pub const checksum_size = 2

pub const slot_count = 16

// A header with a short time has only two bits left to name a slot.
pub const short_slot_count = 4

pub const short_time_flag: u8 = 0x80
pub const definition_flag: u8 = 0x40
pub const app_fields_flag: u8 = 0x20

// In every kind of message, this field holds the full time.
pub const time_field: u8 = 253

const crc16 = crc.Crc.of(0xa001)

pub fn checksum(bytes: [u8]) -> u16 { u16(crc16.update_raw(0, bytes)) }

// This is the published check value of CRC-16/ARC.
expect checksum("123456789") == 0xbb3d
