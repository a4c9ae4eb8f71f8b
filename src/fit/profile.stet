// The numbers that FIT's profile gives to the messages, fields and values that are used here. Each
// kind of message comes first, and then its fields. FIT calls a sample a "record".

// The value of a field that makes a choice, such as a sport or a lap's trigger.
pub type Code = Int where 0 <= it < 0xff

pub const file_id: u16 = 0
pub const file_id_type: u8 = 0
pub const file_id_manufacturer: u8 = 1
pub const file_id_time_created: u8 = 4
pub const activity_file = 4
pub const unlisted_manufacturer = 255

pub const sport: u16 = 12
pub const sport_sport: u8 = 0
pub const sport_sub_sport: u8 = 1
pub const running = 1

pub const sample: u16 = 20
pub const sample_altitude: u8 = 2
pub const sample_heart_rate: u8 = 3
pub const sample_distance: u8 = 5
pub const sample_speed: u8 = 6
pub const sample_packed: u8 = 8
pub const sample_enhanced_altitude: u8 = 78

// Counts of calories, cycles and power since the recording began.
pub const sample_running_totals: [u8; 5] = [18, 19, 28, 29, 33]

pub const event: u16 = 21
pub const event_subject: u8 = 0
pub const event_type: u8 = 1
pub const timer_subject = 0
pub const session_subject = 8
pub const lap_subject = 9
pub const activity_subject = 26

pub table EventType | code: u8 {
  start             | 0
  stop              | 1
  stop_all          | 4
  stop_disable      | 8
  stop_disable_all  | 9
}

// Laps and sessions are both summaries, and give these fields the same numbers. They also have an
// event's subject and type.
pub const summary_start_time: u8 = 2
pub const summary_elapsed_ms: u8 = 7
pub const summary_moving_ms: u8 = 8
pub const summary_distance: u8 = 9
pub const summary_index: u8 = 254
pub const index_count = 4096

pub const lap: u16 = 19
pub const lap_average_speed: u8 = 13
pub const lap_average_heart_rate: u8 = 15
pub const lap_highest_heart_rate: u8 = 16
pub const lap_ascent: u8 = 21
pub const lap_descent: u8 = 22
pub const lap_intensity: u8 = 23
pub const lap_trigger: u8 = 24
pub const session_end_trigger = 7

pub const session: u16 = 18
pub const session_sport: u8 = 5
pub const session_sub_sport: u8 = 6
pub const session_average_speed: u8 = 14
pub const session_average_heart_rate: u8 = 16
pub const session_highest_heart_rate: u8 = 17
pub const session_ascent: u8 = 22
pub const session_descent: u8 = 23
pub const session_first_lap: u8 = 25
pub const session_lap_count: u8 = 26

pub const activity: u16 = 34
pub const activity_moving_ms: u8 = 0
pub const activity_session_count: u8 = 1
pub const activity_event_subject: u8 = 3
pub const activity_event_type: u8 = 4
pub const activity_local_time: u8 = 5

// FIT calls these "developer_data_id" and "field_description".
pub const app_id: u16 = 207
pub const app_id_app: u8 = 3
pub const description: u16 = 206
pub const description_app: u8 = 0
pub const description_field: u8 = 1
