// Why two kilometers that end between the same two readings are timed in order.
part of splits

proof fn shares_are_in_order(a: Int, b: Int, amount: Int, part_a: Int, part_b: Int, whole: Int) {
  require is_rounded_share(a, amount, part_a, whole), is_rounded_share(b, amount, part_b, whole)
  require amount >= 0, whole > 0, part_a < part_b
  claim a <= b
}

proof fn crossings_are_in_order(
  a: Reading,
  b: Reading,
  before: Reading,
  after: Reading,
  pauses: [Pause],
) {
  require is_crossing(a, before, after, pauses), is_crossing(b, before, after, pauses)
  require never_overlap(pauses), a.distance < b.distance
  claim a.time <= b.time

  shares_are_in_order(
    moving_between(pauses, before.time, a.time),
    moving_between(pauses, before.time, b.time),
    moving_between(pauses, before.time, after.time),
    a.distance - before.distance,
    b.distance - before.distance,
    after.distance - before.distance,
  )
  if a.time > b.time { moving_time_is_bounded(pauses, b.time, a.time - 1) }
}
