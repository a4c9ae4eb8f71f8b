import ./recording { Repairs, from_messages }
import ./sketch { centimeters, pause_seconds, sample_message, timer_message }

test "each piece has its own odometer, and the pauses of its own time" {
  found = from_messages([
    sample_message(0, 0),
    timer_message(5, 4),
    timer_message(8, 0),
    sample_message(10, 900),
    timer_message(20, 4),
    timer_message(30, 0),
    timer_message(321, 4),
    sample_message(330, 5),
    timer_message(335, 0),
    sample_message(340, 20),
  ])
  expect found.pieces.map(centimeters) == [[some(0), 90_000], [some(500), 2000]]
  expect found.pieces.map(pause_seconds) == [[(5, 8)], [(330, 335)]]
  expect found.repairs == Repairs { silences: 1 }
}
