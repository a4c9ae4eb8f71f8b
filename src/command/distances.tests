// Odometers that restart, dip or give a false reading.
import server/scenarios
import ../fit/message { Message }
import ../main { join_recordings, saved, summary, with_empty_disk }
import ../sketch { sample_message }
import ./inputs { eight, first_hour, first_part, running, second_hour, second_part }

const odometer_warning: Text = "its odometer restarted, so it's joined in pieces"

// The odometer shows 1,500 m at 08:08:20, and counts on from `centimeters` a second later.
fn first_part_falling_to(centimeters: Int) -> List<Message> {
  var messages = first_part()
  for at in 501..messages.size { messages[at].set(5, :uint32, centimeters + 300 * (at - 501)) }
  messages
}

test "one distance that's far too high doesn't spoil the run" with scenarios {
  with_empty_disk(() => {
    var first = first_hour()
    first[600] = sample_message(eight + 600, 21_800)
    expect summary(join_recordings([first, second_hour()])) == [
      "a.fit: left out 1 distance that was too high",
      "Total 21.600 2:00:00 5:33 2:00 -",
      "2027-01-05 09:00:00 10.800 2:00 not recorded",
    ]

    file = saved("out.fit")
    first[600] = sample_message(eight + 600, none)
    _ = join_recordings([first, second_hour()])
    expect saved("out.fit") == file
  })
}

test "an odometer that restarts after a short silence loses no distance" with scenarios {
  with_empty_disk(() => {
    expect summary(join_recordings([first_part() + running(1120, 1900), second_part()])) == [
      "a.fit: {odometer_warning}",
      "Total 8.340 46:20 5:33 3:40 -",
      "2027-01-05 08:16:40 3.000 2:00 not recorded",
      "2027-01-05 08:31:40 5.340 1:40 not recorded",
    ]
  })
}

test "a fall of over 100 m is a restart, and one of 100 m is held" with scenarios {
  with_empty_disk(() => {
    expect summary(join_recordings([first_part_falling_to(each(0, 139_999)), second_part()])) == [
      "a.fit: {odometer_warning}",
      "Total 5.997 33:19 5:33 16:41 -",
      "2027-01-05 08:08:20 1.500 0:01 not recorded",
      "2027-01-05 08:16:40 2.997 16:40 not recorded",
    ]
    expect summary(join_recordings([first_part_falling_to(140_000), second_part()])) == [
      "a.fit: the distance fell, and was held level for 34 samples",
      "Total 5.897 33:20 5:39 16:40 -",
      "2027-01-05 08:16:40 2.897 16:40 not recorded",
    ]
  })
}

test "a first reading that's left over from before the restart loses no distance" with scenarios {
  second = [sample_message(eight + 2000, 3000)] + second_part()[1..]
  with_empty_disk(() => {
    expect summary(join_recordings([first_part(), second])) == [
      "b.fit: {odometer_warning}",
      "Total 5.997 33:19 5:33 16:41 -",
      "2027-01-05 08:16:40 3.000 16:40 not recorded",
      "2027-01-05 08:33:20 3.000 0:01 not recorded",
    ]
  })
}

test "an odometer that falls and then jumps back only dipped" with scenarios {
  with_empty_disk(() => {
    var first = first_part()
    for at in 500..=600 { first[at] = sample_message(eight + at, 0) }
    expect summary(join_recordings([first, second_part()])) == [
      "a.fit: the distance fell, and was held level for 101 samples",
      "Total 6.000 33:20 5:33 16:40 -",
      "2027-01-05 08:16:40 3.000 16:40 not recorded",
    ]
  })
}
