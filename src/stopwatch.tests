import ./sketch { sample, track_of, zero }

type Second = Int where 0 <= it <= 40

test "the stopwatch agrees with counting one second at a time" (pauses: List<(Second, Second)>) {
  run = track_of([sample(0, 0), sample(40, 0)], pauses.map(((a, b)) => (Int(a), Int(b))).sorted())
  stopwatch = Stopwatch.new(run)
  expect stopwatch.time_at(0) == zero

  var moving = 0
  for time in zero..zero + 40 {
    expect stopwatch.moving_at(time) == moving
    expect stopwatch.is_paused_at(time) == run.pauses.any(pause => pause.start < time < pause.end)
    if not run.pauses.any(pause => pause.start <= time < pause.end) {
      moving += 1
      expect stopwatch.time_at(moving) == time + 1
    }
  }

  expect stopwatch.moving_at(zero + 40) == moving
}
