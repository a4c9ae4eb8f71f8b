// The numbers that FIT's profile gives to the messages, fields and values that are used here. Each
// kind of message comes first, and then its fields. FIT calls a sample a "record".

pub const file_id: u16 = 0
pub const file_id_type: u8 = 0
pub const activity_file = 4

pub const sample: u16 = 20
pub const sample_heart_rate: u8 = 3
pub const sample_distance: u8 = 5

// Counts of calories, cycles and power since the recording began.
pub const sample_running_totals: [u8; 5] = [18, 19, 28, 29, 33]

pub const event: u16 = 21
pub const event_subject: u8 = 0
pub const event_type: u8 = 1
pub const timer_subject = 0

pub table EventType | code: u8 {
  start             | 0
  stop              | 1
  stop_all          | 4
  stop_disable      | 8
  stop_disable_all  | 9
}
