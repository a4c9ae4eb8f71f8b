// Some older watches pack a sample's speed and the low bits of its distance into one field. Like a
// short time, such a distance depends on the samples before it, so it can't be copied across a
// join.
import ./message { Message }
import ./profile

// The field has 12 bits of speed in cm/s, and then 12 bits of distance in sixteenths of a meter.
const part_range = 1 << 12

pub data Overflow {}

Overflow is Shown {
  fn text(self) -> LogLine { "its distance is more than the 42,949 km that FIT can hold" }
}

// Replaces each packed field with a plain speed and distance, unless the sample has those already.
pub fn unpack(edit messages: List<Message>) {
  var sixteenths = 0
  for edit each in messages {
    if each.kind() != profile.sample { continue }

    plain = each.get(profile.sample_distance)
    if packed_bits(each) is some(bits) {
      sixteenths += (bits / part_range - sixteenths).floor_mod(part_range)
      centimeters = sixteenths * 100 / 16
      if centimeters >= 0xffff_ffff { fail Overflow {} }
      if plain is none { each.set(profile.sample_distance, :uint32, centimeters) }
      if each.get(profile.sample_speed) is none {
        each.set(profile.sample_speed, :uint16, bits % part_range * 10)
      }
    } else if plain is some(centimeters) {
      sixteenths = Int(centimeters) * 16 / 100
    }

    each.remove(profile.sample_packed)
  }
}

fn packed_bits(sample: Message) -> Int? {
  [low, middle, high] = (try sample.bytes(profile.sample_packed)) else return none
  bits = Int(low) | (Int(middle) << 8) | (Int(high) << 16)
  if bits == 0xff_ffff { none } else { bits }
}
