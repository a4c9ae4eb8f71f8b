// The recordings and files that several of the command's tests make up.
import ../fit/message { Message }
import ../sketch { sample_message, timer_message }

// These two make 2.200 km in a few samples, with a stopped timer and a gap.
pub fn before_restart() -> List<Message> {
  [
    timer_message(0, 0),
    sample_message(0, 0, 140),
    sample_message(10, 30, 150),
    timer_message(100, 4),
    timer_message(130, 0),
    sample_message(330, 1000, 0),
    sample_message(480, 1500, none),
  ]
}

pub fn after_restart() -> List<Message> {
  [sample_message(600, 2), sample_message(760, 502), sample_message(820, 702, 160)]
}

// Longer runs count their seconds from 08:00:00 on 2027-01-05.
pub const eight = 1_168_070_400 - sketch.zero

// A sample each second, from `from` to `to`. Any odometer gains 3 m a second from `meters`.
pub fn running(from: Int, to: Int, meters: Int? = 0, heart_rate: Int? = none) -> List<Message> {
  List.filled_by(to - from + 1, i => {
    sample_message(eight + from + i, meters.map(first => first + 3 * i), heart_rate)
  })
}

pub fn unmeasured(from: Int, to: Int) -> List<Message> {
  running(from, to, meters: none, heart_rate: 140)
}

pub fn hour_from(start: Int) -> List<Message> { running(start, start + 3600, heart_rate: 150) }

// These two make 6.000 km in 33:20, with 16:40 not recorded between them.
pub fn first_part() -> List<Message> { running(0, 1000) }
pub fn second_part() -> List<Message> { running(2000, 3000) }

// These two make 21.600 km in 2:00:00, with 2:00 not recorded between them.
pub fn first_hour() -> List<Message> { running(0, 3600) }
pub fn second_hour() -> List<Message> { running(3720, 7320) }

// `height` gives the fifths of a meter above sea level at each sample's position.
pub fn with_heights(take samples: List<Message>, height: fn(Int) -> Int) -> List<Message> {
  for at in 0..samples.size { samples[at].set(2, :uint16, 2500 + height(at)) }
  samples
}

// The timer is stopped at `from` and started at `to`.
pub fn rest(from: Int, to: Int) -> List<Message> {
  [timer_message(eight + from, 4), timer_message(eight + to, 0)]
}

// There's no sample between 08:20:00 and 08:30:00, and the timer is stopped at the first of those.
pub fn first_hour_with_rest(seconds: Int) -> List<Message> {
  running(0, 1200) + rest(1200, 1200 + seconds) + first_hour()[1800..]
}

// A file that was cut off just after it gave its type, where 4 is an activity.
pub fn file_of_type(code: u8) -> List<u8> {
  concat([[12, 0x10, 0x34, 8, 0, 0, 0, 0], ".FIT", [0x40, 0, 0, 0, 0, 1, 0, 1, 0, 0, code]])
}

// Three samples that have no time.
pub const undated: List<u8> = [0x41, 0, 0, 20, 0, 1, 3, 1, 2, 1, 120, 1, 120, 1, 120]
