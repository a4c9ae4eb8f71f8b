// The watch's own laps, and the speed and climb of laps.
import server/scenarios { CommandResult, run_command }
import ../fit/message { Message }
import ../main { join_recordings, lap_rows, with_empty_disk, write_recordings, written }
import ../sketch { lap_message, timer_message }
import ./inputs { eight, hour_from, with_heights }

fn manual_laps(seconds: [Int]) -> List<Message> { seconds.map(each => lap_message(eight + each)) }

// The last lap is the one that ends the session.
fn hour_with_laps(start: Int, laps: [Int]) -> List<Message> {
  hour_from(start) + manual_laps(laps) + [lap_message(eight + start + 3600, 7)]
}

fn join_by_watch(recordings: [List<Message>]) -> CommandResult {
  join_recordings(recordings, "--laps watch")
}

fn join_over_a_hill() -> CommandResult {
  up = with_heights(hour_from(0), i => 500 + i / 5)
  down = with_heights(hour_from(3720), i => 1500 - i / 5)
  join_by_watch([
    up + manual_laps([600, 3000]) + [lap_message(eight + 3600, 7)],
    down + manual_laps([4320]) + [lap_message(eight + 7320, 7)],
  ])
}

test "the file has the watch's laps if they're asked for, and else kilometers" with scenarios {
  with_empty_disk(() => {
    expect join_over_a_hill().stderr == ""
    expect written(:lap_distance) == [some(180_000), 720_000, 360_000, 900_000]
    expect written(:lap_speed) == [some(3000), 3000, 3000, 3000]
    expect written(:lap_ascent) == [some(24), 96, 24, 0]
    expect written(:lap_descent) == [some(0), 0, 24, 120]
    expect written(:lap_trigger) == [some(0), 0, 0, 7] and written(:lap_count) == [some(4)]

    expect run_command("a.fit b.fit -o out.fit --replace{each("", " --laps km")}").exit_code == 0
    expect written(:lap_ascent).size == 22 and written(:lap_ascent)[..3] == [some(12), 12, 15]
    expect written(:lap_trigger).all(trigger => trigger is none)
    expect written(:total_speed) == [some(3000)]
    expect written(:total_ascent) == [some(144)] and written(:total_descent) == [some(144)]
  })
}

test "the laps are printed between the splits and the pauses, which don't change" with scenarios {
  with_empty_disk(() => {
    with_laps = join_over_a_hill().stdout
    (splits, some(pauses)) = run_command("a.fit b.fit -o km.fit").stdout.cut_text("\n\n")
      else panic("there are two tables")
    expect pauses.starts_with("Paused at")
    expect with_laps == """
      {splits}

      Lap        Km   Moving  Pace/km  Paused  Heart rate   Up  Down
      1       1.800    10:00     5:33    0:00         150   24     0
      2       7.200    40:00     5:33    0:00         150   96     0
      3       3.600    20:00     5:33    2:00         150   24    24
      4       9.000    50:00     5:33    0:00         150    0   120
      Total  21.600  2:00:00     5:33    2:00         150  144   144

      {pauses}
      """
  })
}

test "a lap ends by its elapsed time, and its own distance isn't used" with scenarios {
  var lap = lap_message(eight)
  lap.set(2, :uint32, sketch.zero + eight)
  lap.set(7, :uint32, 604_900)
  lap.set(9, :uint32, 500_000)
  lap.set(23, :choice, 2)
  sparse = hour_from(0).filter(each => (each.time else 1) % 10 == 0)
  with_empty_disk(() => {
    expect lap_rows(join_by_watch([sparse + [lap], hour_from(3720)]))[..2]
      == ["1 1.812 10:04 5:33 0:00 150 - -", "2 19.788 1:49:56 5:33 2:00 150 - -"]
    expect written(:lap_intensity) == [some(2), none] and written(:lap_trigger) == [some(0), 7]
  })
}

test "a lap goes on across two restarts" with scenarios {
  with_empty_disk(() => {
    write_recordings([
      hour_with_laps(0, [600]),
      hour_with_laps(3720, []),
      hour_with_laps(7500, [8100]),
    ])
    expect lap_rows(run_command("c.fit a.fit b.fit -o out.fit --laps watch")) == [
      "1 1.800 10:00 5:33 0:00 150 - -",
      "2 21.600 2:00:00 5:33 5:00 150 - -",
      "3 9.000 50:00 5:33 0:00 150 - -",
      "Total 32.400 3:00:00 5:33 5:00 150 - -",
    ]
  })
}

test "a lap from before the run gets a warning, if the watch's laps are asked for" with scenarios {
  with_empty_disk(() => {
    result = join_by_watch([hour_from(0) + manual_laps([3604, 3600, -60]), hour_from(3720)])
    expect result.stderr
      == "runjoin: warning: a.fit: left out 1 lap with no time, or from before its first sample\n"
    expect lap_rows(result)[..2]
      == ["1 10.800 1:00:00 5:33 0:00 150 - -", "2 10.800 1:00:00 5:33 2:00 150 - -"]
    expect written(:lap_ascent) == [none, none]
    expect run_command("a.fit b.fit -o km.fit").stderr == ""
  })
}

test "in an overlap, the laps and the heights are the earlier recording's" with scenarios {
  first = with_heights(hour_from(0), _ => 500) + manual_laps([3300])
  second = with_heights(hour_from(3000), _ => 700) + manual_laps([3302, 3600, 4200])
  with_empty_disk(() => {
    expect lap_rows(join_by_watch([first, second])) == [
      "1 9.900 55:00 5:33 0:00 150 0 0",
      "2 2.700 15:00 5:33 0:00 150 0 0",
      "3 7.200 40:00 5:33 0:00 150 0 0",
      "Total 19.800 1:50:00 5:33 0:00 150 0 0",
    ]
  })
}

test "a height that wavers counts only if it's by 3 m" with scenarios {
  (fifths, meters) = each((14, 0), (15, 5400))
  first = with_heights(hour_from(0), i => 500 + i % 2 * fifths) + manual_laps([3600])
  with_empty_disk(() => {
    expect lap_rows(join_by_watch([first, hour_from(3720)])) == [
      "1 10.800 1:00:00 5:33 0:00 150 {meters} {meters}",
      "2 10.800 1:00:00 5:33 2:00 150 - -",
      "Total 21.600 2:00:00 5:33 2:00 150 {meters} {meters}",
    ]
  })
}

test "height that's gained while the timer is stopped isn't climb" with scenarios {
  samples = with_heights(hour_from(0), i => if i <= 1200 { 500 } else { 650 })
  first = samples[..1201]
    + [timer_message(eight + 1200, 4)]
    + samples[1201..1260]
    + [timer_message(eight + 1260, 0)]
    + samples[1260..]
  with_empty_disk(() => {
    expect lap_rows(join_by_watch([first, hour_from(3720)]))
      == ["1 21.600 1:59:00 5:31 3:00 150 0 0", "Total 21.600 1:59:00 5:31 3:00 150 0 0"]
  })
}
