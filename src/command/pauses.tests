// Timer events that are out of place, or whose dates are wrong.
import server/scenarios
import ../main { join_recordings, summary, with_empty_disk }
import ../sketch { timer_message }
import ./inputs { eight, first_part, rest, running, second_part }

test "pauses that are listed out of order all count" with scenarios {
  first = first_part() + rest(700, 800) + rest(300, 400)
  with_empty_disk(() => {
    expect summary(join_recordings([first, second_part()])) == [
      "Total 6.000 30:00 5:00 20:00 -",
      "2027-01-05 08:05:00 0.900 1:40 timer stopped",
      "2027-01-05 08:11:40 2.100 1:40 timer stopped",
      "2027-01-05 08:16:40 3.000 16:40 not recorded",
    ]
  })
}

test "a pause that's listed after the timer's last stop still counts" with scenarios {
  first = first_part() + [timer_message(eight + 1000, 4)] + rest(300, 400)
  with_empty_disk(() => {
    expect summary(join_recordings([first, second_part()])) == [
      "Total 6.000 31:40 5:17 18:20 -",
      "2027-01-05 08:05:00 0.900 1:40 timer stopped",
      "2027-01-05 08:16:40 3.000 16:40 not recorded",
    ]
  })
}

test "a pause with samples inside it is believed only if the whole timer is apart" with scenarios {
  first = first_part() + rest(300, 400)
  with_empty_disk(() => {
    expect summary(join_recordings([first, second_part()])) == [
      "Total 6.000 31:40 5:17 18:20 -",
      "2027-01-05 08:05:00 0.900 1:40 timer stopped",
      "2027-01-05 08:16:40 3.000 16:40 not recorded",
    ]
    expect summary(join_recordings([[timer_message(eight, 0)] + first, second_part()])) == [
      "a.fit: timed 2 timer events by the nearest samples, since the clock was wrong",
      "Total 6.000 33:20 5:33 16:40 -",
      "2027-01-05 08:16:40 3.000 16:40 not recorded",
    ]
  })
}

test "a pause with wrong dates takes nothing from the others" with scenarios {
  first = [
    running(0, 100),
    rest(1210, 1230),
    running(120, 300, meters: 300),
    rest(300, 400),
    running(400, 1200, meters: 840),
    rest(1200, 1300),
    running(1300, 1500, meters: 3240),
  ].flatten()
  with_empty_disk(() => {
    expect summary(join_recordings([first, second_part()])) == [
      "Total 6.840 38:20 5:36 11:40 -",
      "2027-01-05 08:05:00 0.840 1:40 timer stopped",
      "2027-01-05 08:20:00 3.240 1:40 timer stopped",
      "2027-01-05 08:25:00 3.840 8:20 not recorded",
    ]
  })
}
