// FIT's times, and the short form that keeps only their low five bits.

// Seconds since 1989-12-31 00:00 UTC. The largest u32 means "no time".
pub type Time = Int where 0 <= it < 0xffff_ffff

pub type ShortTime = Int where 0 <= it < 32

// Smaller times count from when the watch was switched on, because its clock wasn't set.
pub const first_calendar_time = 0x1000_0000

const unix_time_of_epoch = 631_065_600

pub fn to_moment(time: Time) -> Moment { Moment.from_seconds(unix_time_of_epoch + time) }

// Returns the first time from `anchor` on that ends in these bits, or none if that's past the last
// time that FIT can hold.
pub fn expand(anchor: Time, short: ShortTime) -> Time? {
  claim every time: Time {
    (result == time) == (anchor <= time < anchor + 32 and time % 32 == short)
  }

  Time.of(anchor + (short - anchor).floor_mod(32))
}

// Returns the short form of `time`, or none if a reader at `anchor` would take it for another time.
pub fn shorten(anchor: Time, time: Time) -> ShortTime? {
  claim if result is some(short) { expand(anchor, short) == time }
  claim if result is none {
    every short: ShortTime { expand(anchor, short) != time }
  }

  if anchor <= time < anchor + 32 { time % 32 } else { none }
}

test expand {
  0x3b, 0x1b        => 0x3b
  0x3b, 0x1d        => 0x3d
  0x3d, 0x02        => 0x42
  0xffff_fffe, 0x1f => none
}

test shorten {
  100, 100 => 4
  100, 131 => 3
  100, 132 => none
  100, 99  => none
}

expect "{to_moment(1_000_000_000)}" == "2021-09-08T01:46:40.000Z"
