// Silences within a recording, and samples whose dates are wrong.
import server/scenarios { run_command, write_file }
import ../fit/message { Message }
import ../fit/writer
import ../main { join_recordings, saved_run, summary, with_empty_disk, with_two_recordings }
import ../sketch { sample_message, timer_message }
import ./inputs { eight, first_hour, first_hour_with_rest, running, second_hour }

const silence_warning: Text = "over 5 minutes passed with no sample, so that's taken as a restart"

fn second_hour_with_early_start(seconds: Int) -> List<Message> {
  running(3720 - seconds, 3739 - seconds) + second_hour()[20..]
}

test "a silence of 300 seconds is running" with scenarios {
  with_empty_disk(() => {
    expect summary(join_recordings([running(0, 1200) + first_hour()[1500..], second_hour()]))
      == ["Total 21.600 2:00:00 5:33 2:00 -", "2027-01-05 09:00:00 10.800 2:00 not recorded"]
  })
}

test "a silence of 301 seconds is a restart, whatever the odometer does" with scenarios {
  with_empty_disk(() => {
    resumed = each(first_hour()[1501..].list(), running(1501, 3600))
    expect summary(join_recordings([running(0, 1200) + resumed, second_hour()])) == [
      "a.fit: {silence_warning}",
      "Total 20.697 1:54:59 5:33 7:01 -",
      "2027-01-05 08:20:00 3.600 5:01 not recorded",
      "2027-01-05 09:00:00 9.897 2:00 not recorded",
    ]
  })
}

test "only a running timer counts toward a silence" with scenarios {
  with_empty_disk(() => {
    expect summary(join_recordings([first_hour_with_rest(300), second_hour()])) == [
      "Total 21.600 1:55:00 5:19 7:00 -",
      "2027-01-05 08:20:00 3.600 5:00 timer stopped",
      "2027-01-05 09:00:00 10.800 2:00 not recorded",
    ]
    expect summary(join_recordings([first_hour_with_rest(299), second_hour()])) == [
      "a.fit: {silence_warning}",
      "Total 19.800 1:50:00 5:33 12:00 -",
      "2027-01-05 08:20:00 3.600 10:00 not recorded",
      "2027-01-05 09:00:00 9.000 2:00 not recorded",
    ]
  })
}

test "a last sample that's dated late doesn't hide the gap" with scenarios {
  with_empty_disk(() => {
    var first = first_hour()
    first[3600] = sample_message(eight + 4200, 10_800)
    expect summary(join_recordings([first, second_hour()])) == [
      "a.fit: {silence_warning}",
      "Total 21.597 1:59:59 5:33 2:01 -",
      "2027-01-05 08:59:59 10.797 2:01 not recorded",
      "The recordings overlap, so 1 sample of the later one went unused.",
    ]
  })
}

test "first samples that are dated into the other recording go unused" with scenarios {
  with_empty_disk(() => {
    expect summary(join_recordings([first_hour(), second_hour_with_early_start(600)])) == [
      "b.fit: {silence_warning}",
      "Total 21.540 1:59:40 5:33 2:20 -",
      "2027-01-05 09:00:00 10.800 2:20 not recorded",
      "The recordings overlap, so 20 samples of the later one went unused.",
    ]
  })
}

test "first samples that are dated before the other recording come first" with scenarios {
  with_empty_disk(() => {
    expect summary(join_recordings([first_hour(), second_hour_with_early_start(7200)])) == [
      "b.fit: {silence_warning}",
      "Total 21.597 1:59:59 5:33 1:00:01 -",
      "2027-01-05 07:02:19 0.057 57:41 not recorded",
      "2027-01-05 09:00:00 10.857 2:20 not recorded",
    ]
  })
}

test "a stale clock after the restart doesn't lose the run before it" with scenarios {
  with_two_recordings(() => {
    write_file("stale.fit", writer.write([sample_message(-3600, 0), sample_message(600, 2)]))
    expect run_command("a.fit stale.fit -o out.fit").exit_code == 0
    whole = saved_run("out.fit")
    expect sketch.seconds(whole) == [-3600, 0, 10, 330, 480, 600]
    expect sketch.centimeters(whole) == [some(0), 0, 3000, 100_000, 150_000, 150_000]
    expect sketch.pause_seconds(whole) == [(-3600, 0), (100, 130), (480, 600)]
  })
}

test "whatever was left out or changed gets a warning" with scenarios {
  with_two_recordings(() => {
    write_file("c.fit", writer.write([
      sample_message(-900_000_000, 0),
      sample_message(9000, 0),
      sample_message(600, 10),
      sample_message(601, 9),
      timer_message(0, 4),
      timer_message(602, 0),
      sample_message(602, 8),
    ]))
    result = run_command("a.fit c.fit -o out.fit")
    expect result.exit_code == 0
    expect result.stderr == """
      runjoin: warning: c.fit: left out 1 sample with no date
      runjoin: warning: c.fit: left out 1 sample where the clock jumped
      runjoin: warning: c.fit: the distance fell, and was held level for 2 samples
      runjoin: warning: c.fit: timed 1 timer event by the nearest samples, since the clock was wrong

      """
  })
}
