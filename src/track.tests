import ./sketch { pause_seconds, sample, track_of }

test "pauses are cut to the run, and never overlap" {
  samples = [sample(10, 0), sample(100, 0)]
  expect pause_seconds(track_of(samples, [(0, 20), (15, 30), (90, 200)]))
    == [(10, 20), (20, 30), (90, 100)]
  expect track_of(samples, [(0, 10), (50, 50), (60, 55), (100, 110)]).pauses.is_empty()
}
