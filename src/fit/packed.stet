// Some older watches pack a sample's speed and the low bits of its distance into one field. Like a
// short time, such a distance depends on the samples before it, so it can't be copied across a
// join.
import ./message { Message }
import ./profile

// The field has 12 bits of speed in cm/s, and then 12 bits of distance in sixteenths of a meter.
const part_range = 1 << 12

pub data Overflow {}

Overflow is Shown {
  fn text(self) -> LogLine { "its distance is more than the 42,949 km that FIT can hold" }
}

// Replaces each packed field with a plain speed and distance, unless the sample has those already.
pub fn unpack(edit messages: List<Message>) {
  var sixteenths = 0
  for edit each in messages {
    if each.kind() != profile.sample { continue }

    bits = packed_bits(each)
    if each.get(profile.sample_distance) is some(centimeters) {
      // It may have been rounded up, and a count that's ahead of the next would add a whole 256 m.
      sixteenths = max(Int(centimeters) - 1, 0) * 16 / 100
    } else if bits is some(known) {
      sixteenths += (known / part_range - sixteenths).floor_mod(part_range)
      centimeters = sixteenths * 100 / 16
      if centimeters >= 0xffff_ffff { fail Overflow {} }
      each.set(profile.sample_distance, :uint32, centimeters)
    }

    if bits is some(known) and each.get(profile.sample_speed) is none {
      each.set(profile.sample_speed, :uint16, known % part_range * 10)
    }

    each.remove(profile.sample_packed)
  }
}

fn packed_bits(sample: Message) -> Int? {
  [low, middle, high] = (try sample.bytes(profile.sample_packed)) else return none
  bits = Int(low) | (Int(middle) << 8) | (Int(high) << 16)
  if bits == 0xff_ffff { none } else { bits }
}
