// Sound recordings become one, across gaps and overlaps.
import server/scenarios { CommandResult, run_command, write_file }
import ../fit/message { Message }
import ../fit/writer
import ../main {
  join_files, join_recordings, saved, saved_run, six_orders, summary, with_empty_disk,
  with_two_recordings, write_recordings, written,
}
import ../sketch { sample, sample_message }
import ./inputs { eight, hour_from, running, unmeasured, with_heights }

fn with_fields(kind: u16, fields: [(u8, Int)]) -> List<Message> {
  var built = Message.new(kind, sketch.zero)
  for (number, value) in fields { built.set(number, :uint32, value) }
  [built]
}

fn watch_made_by(maker: Int) -> List<Message> { with_fields(0, [(0, 4), (1, maker)]) }
fn zone_of(hours: Int) -> List<Message> { with_fields(34, [(5, sketch.zero + 3600 * hours)]) }

test "two recordings become one, in whichever order they're named" with scenarios {
  with_two_recordings(() => {
    expect run_command("a.fit b.fit -o ab.fit").exit_code == 0
    expect run_command("b.fit a.fit -o ba.fit").exit_code == 0
    expect saved("ab.fit") == saved("ba.fit")

    whole = saved_run("ab.fit")
    expect whole.samples == [
      sample(0, 0, 140),
      sample(10, 30, 150),
      sample(330, 1000),
      sample(480, 1500),
      sample(600, 1500),
      sample(760, 2000),
      sample(820, 2200, 160),
    ]
    expect sketch.pause_seconds(whole) == [(100, 130), (480, 600)]
  })
}

test "the table has each kilometer and each pause" with scenarios {
  with_two_recordings(() => {
    expect run_command("a.fit b.fit -o out.fit") == CommandResult {
      stdout: """
        Split     Km  Moving  Pace/km  Paused  Heart rate
        1      1.000    5:00     5:00    0:30         145
        2      1.000    5:10     5:10    2:00           -
        3      0.200    1:00     5:00    0:00         160
        Total  2.200   11:10     5:05    2:30         150

        Paused at (UTC)         Km  Length  Cause
        2021-09-08 01:48:20  0.030    0:30  timer stopped
        2021-09-08 01:54:40  1.500    2:00  not recorded

        """,
    }
  })
}

test "three recordings become the same one in any order, and each gap is a restart" with scenarios {
  with_empty_disk(() => {
    write_recordings([hour_from(0), hour_from(3720), hour_from(7500)])
    var files = Set<List<u8>>()
    for names in six_orders {
      expect summary(join_files(names)) == [
        "Total 32.400 3:00:00 5:33 5:00 150",
        "2027-01-05 09:00:00 10.800 2:00 not recorded",
        "2027-01-05 10:02:00 21.600 3:00 not recorded",
      ]
      files.add(saved("out.fit"))
    }

    expect files.size == 1
  })
}

test "a hundred recordings become one" with scenarios {
  with_empty_disk(() => {
    var names = List<Text>()
    for i in 0..100 {
      names.push("{i}.fit")
      write_file("{i}.fit", writer.write(hour_from(70 * i)[..61]))
    }

    lines = summary(join_files(names.join(" ")))
    expect lines[0] == "Total 18.000 1:40:00 5:33 16:30 150"
    expect lines[1..].size == 99 and lines[1..].all(line => line.ends_with(" 0:10 not recorded"))
  })
}

test "the watch, sport and time zone are each the earliest that a file has" with scenarios {
  walking = with_fields(12, [(0, 11)])
  with_empty_disk(() => {
    write_recordings([
      watch_made_by(1) + hour_from(0),
      watch_made_by(2) + hour_from(3720) + zone_of(1),
      watch_made_by(3) + walking + hour_from(7500) + zone_of(2),
    ])
    expect run_command("c.fit b.fit a.fit -o out.fit").exit_code == 0
    expect written(:watch_maker) == [some(1)] and written(:sport) == [some(11)]
    expect written(:local_time) == [some(u32(sketch.zero + eight + 11_100 + 3600))]
  })
}

test "an overlap is reported, and nothing is made up for a run with no distances" with scenarios {
  with_empty_disk(() => {
    write_file("c.fit", writer.write([sample_message(0, none), sample_message(60, none)]))
    expect run_command("c.fit c.fit -o out.fit") == CommandResult {
      stdout: """
        Split  Km  Moving  Pace/km  Paused  Heart rate
        1       -    1:00        -    0:00           -
        Total   -    1:00        -    0:00           -

        No pauses.

        The recordings overlap, so 2 samples of the later one went unused.

        """,
      stderr: "runjoin: warning: c.fit: it has no distances, so it adds only time\n".repeat(2),
    }
  })
}

test "two overlaps get one note, and neither step between altimeters is climb" with scenarios {
  with_empty_disk(() => {
    write_recordings([
      with_heights(hour_from(0), _ => 500),
      with_heights(hour_from(3000), _ => 700),
      with_heights(hour_from(6000), _ => 900),
    ])
    expect summary(join_files("b.fit c.fit a.fit")) == [
      "Total 28.800 2:40:00 5:33 0:00 150",
      "No pauses.",
      "The recordings overlap, so 1,202 samples of the later one went unused.",
    ]
    expect written(:total_ascent) == [some(0)] and written(:total_descent) == [some(0)]
  })
}

test "an overlap's distance isn't lost if the earlier recording has none" with scenarios {
  with_empty_disk(() => {
    expect summary(join_recordings([unmeasured(0, 300), running(1, 601)])) == [
      "a.fit: it has no distances, so it adds only time",
      "Total 1.800 10:01 5:34 0:00 140",
      "No pauses.",
      "The recordings overlap, so 300 samples of the later one went unused.",
    ]
  })
}

test "a recording within one that has no distances gives it its own" with scenarios {
  with_empty_disk(() => {
    expect summary(join_recordings([unmeasured(0, 900), running(100, 700)])) == [
      "a.fit: it has no distances, so it adds only time",
      "Total 1.800 15:00 8:20 0:00 140",
      "No pauses.",
      "The recordings overlap, so 601 samples of the later one went unused.",
    ]

    whole = saved_run("out.fit")
    expect whole.samples == List.filled_by(901, at => {
      sample(eight + at, if 100 <= at <= 700 { 3 * (at - 100) } else { none }, 140)
    })
  })
}

test "two overlapping recordings within one that has no distances count once" with scenarios {
  with_empty_disk(() => {
    write_recordings([unmeasured(0, 900), running(100, 500), running(400, 800)])
    expect summary(join_files(each(six_orders))) == [
      "a.fit: it has no distances, so it adds only time",
      "Total 2.100 15:00 7:09 0:00 140",
      "No pauses.",
      "The recordings overlap, so 802 samples of the later one went unused.",
    ]
  })
}
