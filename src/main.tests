// These tests run the real main on a simulated machine.
import server/scenarios {
  CommandResult, check_all_or_nothing, check_concurrent, read_file_bytes, run_command, write_file,
}
import ./command/inputs {
  after_restart, before_restart, eight, file_of_type, first_hour, first_hour_with_rest, first_part,
  hour_from, rest, running, second_hour, second_part, undated, unmeasured, with_heights,
}
import ./fit/framing
import ./fit/message { Message }
import ./fit/reader
import ./fit/writer
import ./sketch { lap_message, sample, sample_message, timer_message }
import ./track { Track }

pub fn with_empty_disk(scene: fn()) { scenarios.run(main, autostart: false, scene) }

// a.fit is from before a restart, and b.fit from after it.
pub fn with_two_recordings(scene: fn()) {
  with_empty_disk(() => {
    write_recordings([before_restart(), after_restart()])
    scene()
  })
}

const file_names: List<Text> = ["a.fit", "b.fit", "c.fit"]

pub const six_orders: List<Text> = [
  "a.fit b.fit c.fit", "a.fit c.fit b.fit", "b.fit a.fit c.fit",
  "b.fit c.fit a.fit", "c.fit a.fit b.fit", "c.fit b.fit a.fit",
]

// Writes a.fit, b.fit and perhaps c.fit.
pub fn write_files(files: [List<u8>]) {
  for at, file in files { write_file(file_names[at], file) }
}

pub fn write_recordings(recordings: [List<Message>]) {
  write_files(recordings.map(messages => writer.write(messages)))
}

// Joins the files into out.fit, which has to succeed.
pub fn join_files(names: Str, options: Str = "") -> CommandResult {
  result = run_command("{names} -o out.fit --replace {options}")
  expect result.exit_code == 0
  result
}

pub fn join_recordings(recordings: [List<Message>], options: Str = "") -> CommandResult {
  write_recordings(recordings)
  join_files(file_names[..recordings.size].join(" "), options)
}

pub fn refusal(exit_code: u8, message: Str) -> CommandResult {
  CommandResult { exit_code, stderr: "runjoin: {message}\n" }
}

// Gives the warnings, and then all that's printed from the total on, without the blank lines or the
// headings.
pub fn summary(result: CommandResult) -> List<Text> {
  printed = result.stdout.lines()
  total = printed.find_where(line => line.starts_with("Total")) else panic("there's a total")
  (result.stderr.lines() + printed[total..])
    .filter(line => not line.is_empty() and not line.starts_with("Paused at"))
    .map(line => with_single_spaces(line.trim_prefix("runjoin: warning: ")))
}

pub fn lap_rows(result: CommandResult) -> List<Text> {
  laps = result.stdout.split_text("\n\n").get(1) else panic("there are three tables")
  laps.lines()[1..].map(line => with_single_spaces(line))
}

fn with_single_spaces(line: Str) -> Text { line.words().list().join(" ") }

pub fn saved(name: Str) -> List<u8> { read_file_bytes(name) else panic("{name} wasn't saved") }

pub fn saved_run(name: Str) -> Track { sketch.only_piece(recording.from_file(saved(name))) }

// These are FIT's numbers. They aren't taken from fit/profile, so that a wrong one there is
// noticed.
pub table Figure  | kind: u16 | field: u8 {
  watch_maker     | 0         | 1
  sample_distance | 20        | 5
  lap_distance    | 19        | 9
  lap_speed       | 19        | 13
  lap_ascent      | 19        | 21
  lap_descent     | 19        | 22
  lap_intensity   | 19        | 23
  lap_trigger     | 19        | 24
  sport           | 18        | 5
  total_speed     | 18        | 14
  total_ascent    | 18        | 22
  total_descent   | 18        | 23
  lap_count       | 18        | 26
  local_time      | 34        | 5
}

// Gives a figure of out.fit, from each message of the kind that holds it.
pub fn written(figure: Figure) -> List<u32?> {
  reader.read(saved("out.fit")).messages
    .filter(each => each.kind() == figure.kind)
    .map(each => each.get(figure.field))
}

test "two recordings become one, in whichever order they're named" with scenarios {
  with_two_recordings(() => {
    expect run_command("a.fit b.fit -o ab.fit").exit_code == 0
    expect run_command("b.fit a.fit -o ba.fit").exit_code == 0
    expect saved("ab.fit") == saved("ba.fit")

    whole = saved_run("ab.fit")
    expect whole.samples == [
      sample(0, 0, 140),
      sample(10, 30, 150),
      sample(330, 1000),
      sample(480, 1500),
      sample(600, 1500),
      sample(760, 2000),
      sample(820, 2200, 160),
    ]
    expect sketch.pause_seconds(whole) == [(100, 130), (480, 600)]
  })
}

test "the table has each kilometer and each pause" with scenarios {
  with_two_recordings(() => {
    expect run_command("a.fit b.fit -o out.fit") == CommandResult {
      stdout: """
        Split     Km  Moving  Pace/km  Paused  Heart rate
        1      1.000    5:00     5:00    0:30         145
        2      1.000    5:10     5:10    2:00           -
        3      0.200    1:00     5:00    0:00         160
        Total  2.200   11:10     5:05    2:30         150

        Paused at (UTC)         Km  Length  Cause
        2021-09-08 01:48:20  0.030    0:30  timer stopped
        2021-09-08 01:54:40  1.500    2:00  not recorded

        """,
    }
  })
}

test "an overlap is reported, and nothing is made up for a run with no distances" with scenarios {
  with_empty_disk(() => {
    write_file("c.fit", writer.write([sample_message(0, none), sample_message(60, none)]))
    expect run_command("c.fit c.fit -o out.fit") == CommandResult {
      stdout: """
        Split  Km  Moving  Pace/km  Paused  Heart rate
        1       -    1:00        -    0:00           -
        Total   -    1:00        -    0:00           -

        No pauses.

        The recordings overlap, so 2 samples of the later one went unused.

        """,
      stderr: "runjoin: warning: c.fit: it has no distances, so it adds only time\n".repeat(2),
    }
  })
}

test "whatever was left out or changed gets a warning" with scenarios {
  with_two_recordings(() => {
    write_file("c.fit", writer.write([
      sample_message(-900_000_000, 0),
      sample_message(9000, 0),
      sample_message(600, 10),
      sample_message(601, 9),
      timer_message(0, 4),
      timer_message(602, 0),
      sample_message(602, 8),
    ]))
    result = run_command("a.fit c.fit -o out.fit")
    expect result.exit_code == 0
    expect result.stderr == """
      runjoin: warning: c.fit: left out 1 sample with no date
      runjoin: warning: c.fit: left out 1 sample where the clock jumped
      runjoin: warning: c.fit: the distance fell, and was held level for 2 samples
      runjoin: warning: c.fit: timed 1 timer event by the nearest samples, since the clock was wrong

      """
  })
}

test "a recording that was cut off is joined from its last whole sample" with scenarios {
  with_two_recordings(() => {
    whole = writer.write(before_restart())
    write_file("cut.fit", whole[..whole.size - 5])
    result = run_command("cut.fit b.fit -o out.fit")
    expect result.exit_code == 0
    expect result.stdout.contains("2021-09-08 01:52:10  1.000    4:30  not recorded")
    expect result.stderr == """
      runjoin: warning: cut.fit: it was cut off, so it has no checksum to verify it by
      runjoin: warning: cut.fit: left out 7 bytes at its end

      """
  })
}

test "an original is never overwritten" with scenarios {
  with_two_recordings(() => {
    expect run_command("a.fit b.fit -o {each("a.fit", "./b.fit")} --replace")
      == refusal(2, "--out names one of the recordings to join")
    expect saved("a.fit") == writer.write(before_restart())
    expect saved("b.fit") == writer.write(after_restart())
  })
}

test "each failure has its exit code, and saves nothing" with scenarios {
  with_two_recordings(() => {
    write_file("run.gpx", "<gpx/>")
    write_file("empty.fit", writer.write([]))
    write_file("next-year.fit", writer.write([sample_message(365 * 86_400, 0)]))
    write_file("far.fit", writer.write([sample_message(600, 0), sample_message(601, 42_949_672)]))

    expect run_command("a.fit run.gpx -o out.fit")
      == refusal(1, "run.gpx: it isn't a FIT file (at byte 0)")
    expect run_command("empty.fit b.fit -o out.fit") == refusal(1, "empty.fit: it has no samples")
    expect run_command("a.fit next-year.fit -o out.fit")
      == refusal(1, "the run would last longer than the 49 days that FIT can hold")
    expect run_command("a.fit far.fit -o out.fit")
      == refusal(1, "the total distance is more than the 42,949 km that FIT can hold")
    expect run_command("a.fit x -o out.fit") == refusal(2, `"x": no such file or folder`)
    expect run_command("a.fit b.fit").exit_code == 2
    expect run_command("a.fit b.fit -o x/out.fit")
      == refusal(3, `"x/out.fit": no such file or folder`)
    expect read_file_bytes("out.fit") is none
  })
}

test "a file with no run in it is refused, with the reason" with scenarios {
  (file, reason) = each(
    (file_of_type(4), "samples"),
    (file_of_type(4) + undated, "date"),
    (file_of_type(6) + undated, "activity"),
    (List<u8>(), "FIT"),
  )
  with_empty_disk(() => {
    write_files([file, file])
    result = run_command("a.fit b.fit -o out.fit")
    expect result.exit_code == 1 and result.stdout == "" and result.stderr.contains(reason)
  })
}

fn refusal_to_lose(name: Str) -> CommandResult {
  refusal(
    1,
    "{name}: it falls between two samples of another recording, and would be lost: "
      + "a clock was wrong, or pieces were joined out of order",
  )
}

test "a stale clock after the restart doesn't lose the run before it" with scenarios {
  with_two_recordings(() => {
    write_file("stale.fit", writer.write([sample_message(-3600, 0), sample_message(600, 2)]))
    expect run_command("a.fit stale.fit -o out.fit").exit_code == 0
    whole = saved_run("out.fit")
    expect sketch.seconds(whole) == [-3600, 0, 10, 330, 480, 600]
    expect sketch.centimeters(whole) == [some(0), 0, 3000, 100_000, 150_000, 150_000]
    expect sketch.pause_seconds(whole) == [(-3600, 0), (100, 130), (480, 600)]
  })
}

test "a middle piece that's joined last isn't lost" with scenarios {
  with_two_recordings(() => {
    write_file("middle.fit", writer.write([sample_message(500, 0), sample_message(580, 240)]))
    expect run_command("a.fit b.fit -o ab.fit").exit_code == 0
    expect run_command("ab.fit middle.fit -o out.fit") == refusal_to_lose("middle.fit")
    expect read_file_bytes("out.fit") is none
  })
}

test "whatever fails, the joined file is whole or as it was" with scenarios {
  with_two_recordings(() => {
    write_file("out.fit", "an older file")
    check_all_or_nothing("a.fit b.fit -o out.fit --replace")
  })
}

test "whatever fails, a new joined file is whole or isn't there" with scenarios {
  with_two_recordings(() => check_all_or_nothing("a.fit b.fit -o out.fit"))
}

test "two joins into one file act as if one ran after the other" with scenarios {
  option = each("", " --replace")
  with_two_recordings(() => {
    check_concurrent("a.fit b.fit -o out.fit{option}", "a.fit a.fit -o out.fit{option}")
  })
}

// `io.save` gives way, and changes nothing, if it meets an `io.save_new` of the same name.
test "if just one of two joins may replace the file, it may find the file busy" with scenarios {
  (first, second) = each(("", " --replace"), (" --replace", ""))
  with_two_recordings(() => {
    check_concurrent("a.fit b.fit -o out.fit{first}", "a.fit a.fit -o out.fit{second}", busy: [
      "busy",
    ])
  })
}

test "one distance that's far too high doesn't spoil the run" with scenarios {
  with_empty_disk(() => {
    var first = first_hour()
    first[600] = sample_message(eight + 600, 21_800)
    expect summary(join_recordings([first, second_hour()])) == [
      "a.fit: left out 1 distance that was too high",
      "Total 21.600 2:00:00 5:33 2:00 -",
      "2027-01-05 09:00:00 10.800 2:00 not recorded",
    ]

    file = saved("out.fit")
    first[600] = sample_message(eight + 600, none)
    _ = join_recordings([first, second_hour()])
    expect saved("out.fit") == file
  })
}

const silence_warning: Text = "over 5 minutes passed with no sample, so that's taken as a restart"

test "a last sample that's dated late doesn't hide the gap" with scenarios {
  with_empty_disk(() => {
    var first = first_hour()
    first[3600] = sample_message(eight + 4200, 10_800)
    expect summary(join_recordings([first, second_hour()])) == [
      "a.fit: {silence_warning}",
      "Total 21.597 1:59:59 5:33 2:01 -",
      "2027-01-05 08:59:59 10.797 2:01 not recorded",
      "The recordings overlap, so 1 sample of the later one went unused.",
    ]
  })
}

test "a silence of 301 seconds is a restart, whatever the odometer does" with scenarios {
  with_empty_disk(() => {
    resumed = each(first_hour()[1501..].list(), running(1501, 3600))
    expect summary(join_recordings([running(0, 1200) + resumed, second_hour()])) == [
      "a.fit: {silence_warning}",
      "Total 20.697 1:54:59 5:33 7:01 -",
      "2027-01-05 08:20:00 3.600 5:01 not recorded",
      "2027-01-05 09:00:00 9.897 2:00 not recorded",
    ]
  })
}

test "a silence of 300 seconds is running" with scenarios {
  with_empty_disk(() => {
    expect summary(join_recordings([running(0, 1200) + first_hour()[1500..], second_hour()]))
      == ["Total 21.600 2:00:00 5:33 2:00 -", "2027-01-05 09:00:00 10.800 2:00 not recorded"]
  })
}

test "only a running timer counts toward a silence" with scenarios {
  with_empty_disk(() => {
    expect summary(join_recordings([first_hour_with_rest(300), second_hour()])) == [
      "Total 21.600 1:55:00 5:19 7:00 -",
      "2027-01-05 08:20:00 3.600 5:00 timer stopped",
      "2027-01-05 09:00:00 10.800 2:00 not recorded",
    ]
    expect summary(join_recordings([first_hour_with_rest(299), second_hour()])) == [
      "a.fit: {silence_warning}",
      "Total 19.800 1:50:00 5:33 12:00 -",
      "2027-01-05 08:20:00 3.600 10:00 not recorded",
      "2027-01-05 09:00:00 9.000 2:00 not recorded",
    ]
  })
}

fn second_hour_with_early_start(seconds: Int) -> List<Message> {
  running(3720 - seconds, 3739 - seconds) + second_hour()[20..]
}

test "first samples that are dated into the other recording go unused" with scenarios {
  with_empty_disk(() => {
    expect summary(join_recordings([first_hour(), second_hour_with_early_start(600)])) == [
      "b.fit: {silence_warning}",
      "Total 21.540 1:59:40 5:33 2:20 -",
      "2027-01-05 09:00:00 10.800 2:20 not recorded",
      "The recordings overlap, so 20 samples of the later one went unused.",
    ]
  })
}

test "first samples that are dated before the other recording come first" with scenarios {
  with_empty_disk(() => {
    expect summary(join_recordings([first_hour(), second_hour_with_early_start(7200)])) == [
      "b.fit: {silence_warning}",
      "Total 21.597 1:59:59 5:33 1:00:01 -",
      "2027-01-05 07:02:19 0.057 57:41 not recorded",
      "2027-01-05 09:00:00 10.857 2:20 not recorded",
    ]
  })
}

test "an overlap's distance isn't lost if the earlier recording has none" with scenarios {
  with_empty_disk(() => {
    expect summary(join_recordings([unmeasured(0, 300), running(1, 601)])) == [
      "a.fit: it has no distances, so it adds only time",
      "Total 1.800 10:01 5:34 0:00 140",
      "No pauses.",
      "The recordings overlap, so 300 samples of the later one went unused.",
    ]
  })
}

test "a recording within one that has no distances gives it its own" with scenarios {
  with_empty_disk(() => {
    expect summary(join_recordings([unmeasured(0, 900), running(100, 700)])) == [
      "a.fit: it has no distances, so it adds only time",
      "Total 1.800 15:00 8:20 0:00 140",
      "No pauses.",
      "The recordings overlap, so 601 samples of the later one went unused.",
    ]

    whole = saved_run("out.fit")
    expect whole.samples == List.filled_by(901, at => {
      sample(eight + at, if 100 <= at <= 700 { 3 * (at - 100) } else { none }, 140)
    })
  })
}

test "--laps takes only km or watch" with scenarios {
  with_two_recordings(() => {
    result = run_command("a.fit b.fit -o out.fit {each("--laps miles", "--laps")}")
    expect result.exit_code == 2 and result.stdout == "" and result.stderr.contains("--laps")
    expect read_file_bytes("out.fit") is none
  })
}

test "laps don't make a run of a file that has none" with scenarios {
  lap: List<u8> = [0x42, 0, 0, 19, 0, 1, 24, 1, 0, 2, 7]
  (file, command, reason) = each(
    (file_of_type(4) + lap, "--laps watch a.fit b.fit -o out.fit", "samples"),
    (file_of_type(4) + undated + lap, "a.fit b.fit -o out.fit --laps km", "date"),
  )
  with_empty_disk(() => {
    write_files([file, file])
    result = run_command(command)
    expect result.exit_code == 1 and result.stdout == "" and result.stderr.contains(reason)
  })
}

fn manual_laps(seconds: [Int]) -> List<Message> { seconds.map(each => lap_message(eight + each)) }

// The last lap is the one that ends the session.
fn hour_with_laps(start: Int, laps: [Int]) -> List<Message> {
  hour_from(start) + manual_laps(laps) + [lap_message(eight + start + 3600, 7)]
}

fn join_by_watch(recordings: [List<Message>]) -> CommandResult {
  join_recordings(recordings, "--laps watch")
}

fn join_over_a_hill() -> CommandResult {
  up = with_heights(hour_from(0), i => 500 + i / 5)
  down = with_heights(hour_from(3720), i => 1500 - i / 5)
  join_by_watch([
    up + manual_laps([600, 3000]) + [lap_message(eight + 3600, 7)],
    down + manual_laps([4320]) + [lap_message(eight + 7320, 7)],
  ])
}

test "the file has the watch's laps if they're asked for, and else kilometers" with scenarios {
  with_empty_disk(() => {
    expect join_over_a_hill().stderr == ""
    expect written(:lap_distance) == [some(180_000), 720_000, 360_000, 900_000]
    expect written(:lap_speed) == [some(3000), 3000, 3000, 3000]
    expect written(:lap_ascent) == [some(24), 96, 24, 0]
    expect written(:lap_descent) == [some(0), 0, 24, 120]
    expect written(:lap_trigger) == [some(0), 0, 0, 7] and written(:lap_count) == [some(4)]

    expect run_command("a.fit b.fit -o out.fit --replace{each("", " --laps km")}").exit_code == 0
    expect written(:lap_ascent).size == 22 and written(:lap_ascent)[..3] == [some(12), 12, 15]
    expect written(:lap_trigger).all(trigger => trigger is none)
    expect written(:total_speed) == [some(3000)]
    expect written(:total_ascent) == [some(144)] and written(:total_descent) == [some(144)]
  })
}

test "a lap from before the run gets a warning, if the watch's laps are asked for" with scenarios {
  with_empty_disk(() => {
    result = join_by_watch([hour_from(0) + manual_laps([3604, 3600, -60]), hour_from(3720)])
    expect result.stderr
      == "runjoin: warning: a.fit: left out 1 lap with no time, or from before its first sample\n"
    expect lap_rows(result)[..2]
      == ["1 10.800 1:00:00 5:33 0:00 150 - -", "2 10.800 1:00:00 5:33 2:00 150 - -"]
    expect written(:lap_ascent) == [none, none]
    expect run_command("a.fit b.fit -o km.fit").stderr == ""
  })
}

test "the laps are printed between the splits and the pauses, which don't change" with scenarios {
  with_empty_disk(() => {
    with_laps = join_over_a_hill().stdout
    (splits, some(pauses)) = run_command("a.fit b.fit -o km.fit").stdout.cut_text("\n\n")
      else panic("there are two tables")
    expect pauses.starts_with("Paused at")
    expect with_laps == """
      {splits}

      Lap        Km   Moving  Pace/km  Paused  Heart rate   Up  Down
      1       1.800    10:00     5:33    0:00         150   24     0
      2       7.200    40:00     5:33    0:00         150   96     0
      3       3.600    20:00     5:33    2:00         150   24    24
      4       9.000    50:00     5:33    0:00         150    0   120
      Total  21.600  2:00:00     5:33    2:00         150  144   144

      {pauses}
      """
  })
}

test "in an overlap, the laps and the heights are the earlier recording's" with scenarios {
  first = with_heights(hour_from(0), _ => 500) + manual_laps([3300])
  second = with_heights(hour_from(3000), _ => 700) + manual_laps([3302, 3600, 4200])
  with_empty_disk(() => {
    expect lap_rows(join_by_watch([first, second])) == [
      "1 9.900 55:00 5:33 0:00 150 0 0",
      "2 2.700 15:00 5:33 0:00 150 0 0",
      "3 7.200 40:00 5:33 0:00 150 0 0",
      "Total 19.800 1:50:00 5:33 0:00 150 0 0",
    ]
  })
}

test "a lap ends by its elapsed time, and its own distance isn't used" with scenarios {
  var lap = lap_message(eight)
  lap.set(2, :uint32, sketch.zero + eight)
  lap.set(7, :uint32, 604_900)
  lap.set(9, :uint32, 500_000)
  lap.set(23, :choice, 2)
  sparse = hour_from(0).filter(each => (each.time else 1) % 10 == 0)
  with_empty_disk(() => {
    expect lap_rows(join_by_watch([sparse + [lap], hour_from(3720)]))[..2]
      == ["1 1.812 10:04 5:33 0:00 150 - -", "2 19.788 1:49:56 5:33 2:00 150 - -"]
    expect written(:lap_intensity) == [some(2), none] and written(:lap_trigger) == [some(0), 7]
  })
}

test "a height that wavers counts only if it's by 3 m" with scenarios {
  (fifths, meters) = each((14, 0), (15, 5400))
  first = with_heights(hour_from(0), i => 500 + i % 2 * fifths) + manual_laps([3600])
  with_empty_disk(() => {
    expect lap_rows(join_by_watch([first, hour_from(3720)])) == [
      "1 10.800 1:00:00 5:33 0:00 150 {meters} {meters}",
      "2 10.800 1:00:00 5:33 2:00 150 - -",
      "Total 21.600 2:00:00 5:33 2:00 150 {meters} {meters}",
    ]
  })
}

test "height that's gained while the timer is stopped isn't climb" with scenarios {
  samples = with_heights(hour_from(0), i => if i <= 1200 { 500 } else { 650 })
  first = samples[..1201]
    + [timer_message(eight + 1200, 4)]
    + samples[1201..1260]
    + [timer_message(eight + 1260, 0)]
    + samples[1260..]
  with_empty_disk(() => {
    expect lap_rows(join_by_watch([first, hour_from(3720)]))
      == ["1 21.600 1:59:00 5:31 3:00 150 0 0", "Total 21.600 1:59:00 5:31 3:00 150 0 0"]
  })
}

test "three recordings become the same one in any order, and each gap is a restart" with scenarios {
  with_empty_disk(() => {
    write_recordings([hour_from(0), hour_from(3720), hour_from(7500)])
    var files = Set<List<u8>>()
    for names in six_orders {
      expect summary(join_files(names)) == [
        "Total 32.400 3:00:00 5:33 5:00 150",
        "2027-01-05 09:00:00 10.800 2:00 not recorded",
        "2027-01-05 10:02:00 21.600 3:00 not recorded",
      ]
      files.add(saved("out.fit"))
    }

    expect files.size == 1
  })
}

test "two overlaps get one note, and neither step between altimeters is climb" with scenarios {
  with_empty_disk(() => {
    write_recordings([
      with_heights(hour_from(0), _ => 500),
      with_heights(hour_from(3000), _ => 700),
      with_heights(hour_from(6000), _ => 900),
    ])
    expect summary(join_files("b.fit c.fit a.fit")) == [
      "Total 28.800 2:40:00 5:33 0:00 150",
      "No pauses.",
      "The recordings overlap, so 1,202 samples of the later one went unused.",
    ]
    expect written(:total_ascent) == [some(0)] and written(:total_descent) == [some(0)]
  })
}

test "a lap goes on across two restarts" with scenarios {
  with_empty_disk(() => {
    write_recordings([
      hour_with_laps(0, [600]),
      hour_with_laps(3720, []),
      hour_with_laps(7500, [8100]),
    ])
    expect lap_rows(run_command("c.fit a.fit b.fit -o out.fit --laps watch")) == [
      "1 1.800 10:00 5:33 0:00 150 - -",
      "2 21.600 2:00:00 5:33 5:00 150 - -",
      "3 9.000 50:00 5:33 0:00 150 - -",
      "Total 32.400 3:00:00 5:33 5:00 150 - -",
    ]
  })
}

fn with_fields(kind: u16, fields: [(u8, Int)]) -> List<Message> {
  var built = Message.new(kind, sketch.zero)
  for (number, value) in fields { built.set(number, :uint32, value) }
  [built]
}

fn watch_made_by(maker: Int) -> List<Message> { with_fields(0, [(0, 4), (1, maker)]) }
fn zone_of(hours: Int) -> List<Message> { with_fields(34, [(5, sketch.zero + 3600 * hours)]) }

test "the watch, sport and time zone are each the earliest that a file has" with scenarios {
  walking = with_fields(12, [(0, 11)])
  with_empty_disk(() => {
    write_recordings([
      watch_made_by(1) + hour_from(0),
      watch_made_by(2) + hour_from(3720) + zone_of(1),
      watch_made_by(3) + walking + hour_from(7500) + zone_of(2),
    ])
    expect run_command("c.fit b.fit a.fit -o out.fit").exit_code == 0
    expect written(:watch_maker) == [some(1)] and written(:sport) == [some(11)]
    expect written(:local_time) == [some(u32(sketch.zero + eight + 11_100 + 3600))]
  })
}

test "a hundred recordings become one" with scenarios {
  with_empty_disk(() => {
    var names = List<Text>()
    for i in 0..100 {
      names.push("{i}.fit")
      write_file("{i}.fit", writer.write(hour_from(70 * i)[..61]))
    }

    lines = summary(join_files(names.join(" ")))
    expect lines[0] == "Total 18.000 1:40:00 5:33 16:30 150"
    expect lines[1..].size == 99 and lines[1..].all(line => line.ends_with(" 0:10 not recorded"))
  })
}

test "two overlapping recordings within one that has no distances count once" with scenarios {
  with_empty_disk(() => {
    write_recordings([unmeasured(0, 900), running(100, 500), running(400, 800)])
    expect summary(join_files(each(six_orders))) == [
      "a.fit: it has no distances, so it adds only time",
      "Total 2.100 15:00 7:09 0:00 140",
      "No pauses.",
      "The recordings overlap, so 802 samples of the later one went unused.",
    ]
  })
}

test "the first file that can't be used ends the command, unless too few are named" with scenarios {
  too_few =
    refusal(2, "too few arguments for FIRST SECOND [MORE...]: expected at least 2 (see --help)")
  (command, expected) = each(
    ("a.fit b.fit c.fit -o out.fit", refusal(1, "a.fit: it has no samples")),
    (
      "c.fit a.fit b.fit -o out.fit",
      refusal(1, "c.fit: none of its samples has a date, so the watch's clock wasn't set"),
    ),
    (
      "b.fit -o out.fit c.fit --laps watch a.fit",
      refusal(1, "b.fit: it isn't a FIT file (at byte 0)"),
    ),
    ("gone.fit a.fit b.fit c.fit -o out.fit", refusal(2, `"gone.fit": no such file or folder`)),
    ("a.fit -o out.fit", too_few),
    ("-o out.fit", too_few),
  )
  with_empty_disk(() => {
    write_files([file_of_type(4), [], file_of_type(4) + undated])
    expect run_command(command) == expected
    expect read_file_bytes("out.fit") is none
  })
}

test "warnings come in the order named, up to a file that's refused" with scenarios {
  with_empty_disk(() => {
    write_recordings([unmeasured(0, 9), unmeasured(20, 29), unmeasured(40, 49)])
    write_file("empty.fit", writer.write([]))
    expect run_command("c.fit a.fit empty.fit b.fit -o out.fit") == CommandResult {
      exit_code: 1,
      stderr: """
        runjoin: warning: c.fit: it has no distances, so it adds only time
        runjoin: warning: a.fit: it has no distances, so it adds only time
        runjoin: empty.fit: it has no samples

        """,
    }

    expect read_file_bytes("out.fit") is none
  })
}

test "none of three originals is overwritten" with scenarios {
  with_two_recordings(() => {
    write_file("c.fit", writer.write(after_restart()))
    name = each("a.fit", "b.fit", "c.fit")
    original = saved(name)
    expect run_command("a.fit b.fit c.fit -o ./{name} --replace")
      == refusal(2, "--out names one of the recordings to join")
    expect saved(name) == original
  })
}

test "a file that would be lost is named, wherever it's given" with scenarios {
  with_empty_disk(() => {
    write_recordings([first_hour_with_rest(600), second_hour(), running(1320, 1680)])
    expect run_command("{each(six_orders)} -o out.fit") == refusal_to_lose("c.fit")
    expect read_file_bytes("out.fit") is none
  })
}

test "of two files that would be lost, the first that's given is named" with scenarios {
  with_empty_disk(() => {
    write_recordings([first_hour_with_rest(600), running(1210, 1220), running(1320, 1680)])
    expect run_command("a.fit b.fit c.fit -o out.fit") == refusal_to_lose("b.fit")
    expect run_command("c.fit a.fit b.fit -o out.fit") == refusal_to_lose("c.fit")
  })
}

fn refusal_to_replace(name: Str) -> CommandResult {
  refusal(2, "{name} is already a file: name another output, or give --replace to replace it")
}

test "a recording that's named as the output by a slip is left alone" with scenarios {
  with_empty_disk(() => {
    write_recordings([running(0, 1000), running(2000, 3000), running(4000, 5000)])
    original = saved("a.fit")
    expect run_command("-o a.fit b.fit c.fit") == refusal_to_replace("a.fit")
    expect saved("a.fit") == original

    expect run_command("-o a.fit b.fit c.fit --replace").exit_code == 0
    expect run_command("-o bc.fit b.fit c.fit").exit_code == 0
    expect saved("a.fit") == saved("bc.fit")
  })
}

test "an output that's a file is refused before anything is read, unless --replace" with scenarios {
  undated_refusal =
    refusal(1, "c.fit: none of its samples has a date, so the watch's clock wasn't set")
  (command, expected) = each(
    ("-o a.fit b.fit c.fit", refusal_to_replace("a.fit")),
    ("a.fit b.fit -o a.fit", refusal_to_replace("a.fit")),
    ("gone.fit c.fit -o b.fit", refusal_to_replace("b.fit")),
    ("--replace -o a.fit c.fit b.fit", undated_refusal),
    ("b.fit c.fit -o out.fit --replace", refusal(1, "b.fit: it isn't a FIT file (at byte 0)")),
  )
  with_empty_disk(() => {
    write_files([file_of_type(4), [], file_of_type(4) + undated])
    expect run_command(command) == expected
    expect saved("a.fit") == file_of_type(4) and saved("b.fit").is_empty()
    expect read_file_bytes("out.fit") is none
  })
}

const odometer_warning: Text = "its odometer restarted, so it's joined in pieces"

test "an odometer that restarts after a short silence loses no distance" with scenarios {
  with_empty_disk(() => {
    expect summary(join_recordings([first_part() + running(1120, 1900), second_part()])) == [
      "a.fit: {odometer_warning}",
      "Total 8.340 46:20 5:33 3:40 -",
      "2027-01-05 08:16:40 3.000 2:00 not recorded",
      "2027-01-05 08:31:40 5.340 1:40 not recorded",
    ]
  })
}

// The odometer shows 1,500 m at 08:08:20, and counts on from `centimeters` a second later.
fn first_part_falling_to(centimeters: Int) -> List<Message> {
  var messages = first_part()
  for at in 501..messages.size { messages[at].set(5, :uint32, centimeters + 300 * (at - 501)) }
  messages
}

test "a fall of over 100 m is a restart, and one of 100 m is held" with scenarios {
  with_empty_disk(() => {
    expect summary(join_recordings([first_part_falling_to(each(0, 139_999)), second_part()])) == [
      "a.fit: {odometer_warning}",
      "Total 5.997 33:19 5:33 16:41 -",
      "2027-01-05 08:08:20 1.500 0:01 not recorded",
      "2027-01-05 08:16:40 2.997 16:40 not recorded",
    ]
    expect summary(join_recordings([first_part_falling_to(140_000), second_part()])) == [
      "a.fit: the distance fell, and was held level for 34 samples",
      "Total 5.897 33:20 5:39 16:40 -",
      "2027-01-05 08:16:40 2.897 16:40 not recorded",
    ]
  })
}

test "a first reading that's left over from before the restart loses no distance" with scenarios {
  second = [sample_message(eight + 2000, 3000)] + second_part()[1..]
  with_empty_disk(() => {
    expect summary(join_recordings([first_part(), second])) == [
      "b.fit: {odometer_warning}",
      "Total 5.997 33:19 5:33 16:41 -",
      "2027-01-05 08:16:40 3.000 16:40 not recorded",
      "2027-01-05 08:33:20 3.000 0:01 not recorded",
    ]
  })
}

test "an odometer that falls and then jumps back only dipped" with scenarios {
  with_empty_disk(() => {
    var first = first_part()
    for at in 500..=600 { first[at] = sample_message(eight + at, 0) }
    expect summary(join_recordings([first, second_part()])) == [
      "a.fit: the distance fell, and was held level for 101 samples",
      "Total 6.000 33:20 5:33 16:40 -",
      "2027-01-05 08:16:40 3.000 16:40 not recorded",
    ]
  })
}

// The first part as a watch leaves it, with no size or checksum. Each sample ends with a distance
// and a heart rate of 150. If `is_short`, all but the first have short times, in slot 3.
fn unsaved_first_part(is_short: Bool = false) -> List<u8> {
  var file = concat([
    file_of_type(4),
    [0x40, 0, 0, 20, 0, 3, 253, 4, 0x86, 5, 4, 0x86, 3, 1, 2],
    [0x43, 0, 0, 20, 0, 2, 5, 4, 0x86, 3, 1, 2],
  ])
  for second in 0..=1000 {
    time = sketch.zero + eight + second
    if is_short and second > 0 {
      file.push(0xe0 | u8(time % 32))
    } else {
      file.push(0)
      file.put_le32(u32(time))
    }

    file.put_le32(u32(300 * second))
    file.push(150)
  }

  file
}

// Joins a file that was cut off with the second part. Its summary is given without that warning.
fn cut_off_summary(file: List<u8>) -> List<Text> {
  write_files([file, writer.write(second_part())])
  lines = summary(join_files("a.fit b.fit"))
  expect lines[0] == "a.fit: it was cut off, so it has no checksum to verify it by"
  lines[1..].list()
}

fn blank(byte: u8, size: Int) -> List<u8> { List.filled(size, byte) }

test "a distance that was only half written isn't read" with scenarios {
  whole = unsaved_first_part()
  expect whole.ends_with([0xe0, 0x93, 0x04, 0x00, 0x96])
  after = each(List<u8>(), blank(0xff, 510) + [1])
  with_empty_disk(() => {
    expect cut_off_summary(concat([whole[..whole.size - 2], [0xff, 0xff], after])) == [
      "a.fit: left out {10 + after.size} bytes at its end",
      "Total 5.997 33:19 5:33 16:41 150",
      "2027-01-05 08:16:39 2.997 16:41 not recorded",
    ]
  })
}

test "a last sample that lacks only its heart rate is kept" with scenarios {
  whole = unsaved_first_part()
  with_empty_disk(() => {
    expect cut_off_summary(concat([whole[..whole.size - 1], [0xff]]))
      == ["Total 6.000 33:20 5:33 16:40 150", "2027-01-05 08:16:40 3.000 16:40 not recorded"]
  })
}

test "blank storage isn't read as samples, though a stray byte follows it" with scenarios {
  with_empty_disk(() => {
    expect cut_off_summary(unsaved_first_part(is_short: true) + blank(0xff, 512) + [1]) == [
      "a.fit: left out 513 bytes at its end",
      "Total 6.000 33:20 5:33 16:40 150",
      "2027-01-05 08:16:40 3.000 16:40 not recorded",
    ]
    expect written(:sample_distance).size == 2002
  })
}

test "a file with a blank sector is read as though it ended there" with scenarios {
  whole = unsaved_first_part(is_short: each(false, true))
  ended = concat([whole[..2048], blank(0x00, 512)])
  with_empty_disk(() => {
    tables = cut_off_summary(ended)[1..].list()
    file = saved("out.fit")
    expect cut_off_summary(concat([ended, whole[2560..]]))[1..] == tables
    expect saved("out.fit") == file
  })
}

test "512 zeros in a row hide the samples after them, and 510 don't" with scenarios {
  (size, reason) = each((512, "no samples"), (510, "date"))
  with_empty_disk(() => {
    write_files([file_of_type(4) + blank(0x00, size) + undated, []])
    result = run_command("a.fit b.fit -o out.fit")
    expect result.exit_code == 1 and result.stdout == "" and result.stderr.contains(reason)
  })
}

test "a timer that's started with no date, before the first sample, is running" with scenarios {
  var start = timer_message(0, 0)
  start.time = each(none, some(45))
  whole = writer.write([timer_message(eight - 10, 4), start] + first_part())
  with_empty_disk(() => {
    expect cut_off_summary(whole[..whole.size - 2]) == [
      "a.fit: timed 1 timer event by the nearest samples, since the clock was wrong",
      "Total 6.000 33:20 5:33 16:40 -",
      "2027-01-05 08:16:40 3.000 16:40 not recorded",
    ]
  })
}

test "pauses that are listed out of order all count" with scenarios {
  first = first_part() + rest(700, 800) + rest(300, 400)
  with_empty_disk(() => {
    expect summary(join_recordings([first, second_part()])) == [
      "Total 6.000 30:00 5:00 20:00 -",
      "2027-01-05 08:05:00 0.900 1:40 timer stopped",
      "2027-01-05 08:11:40 2.100 1:40 timer stopped",
      "2027-01-05 08:16:40 3.000 16:40 not recorded",
    ]
  })
}

test "a pause with wrong dates takes nothing from the others" with scenarios {
  first = [
    running(0, 100),
    rest(1210, 1230),
    running(120, 300, meters: 300),
    rest(300, 400),
    running(400, 1200, meters: 840),
    rest(1200, 1300),
    running(1300, 1500, meters: 3240),
  ].flatten()
  with_empty_disk(() => {
    expect summary(join_recordings([first, second_part()])) == [
      "Total 6.840 38:20 5:36 11:40 -",
      "2027-01-05 08:05:00 0.840 1:40 timer stopped",
      "2027-01-05 08:20:00 3.240 1:40 timer stopped",
      "2027-01-05 08:25:00 3.840 8:20 not recorded",
    ]
  })
}

test "a pause that's listed after the timer's last stop still counts" with scenarios {
  first = first_part() + [timer_message(eight + 1000, 4)] + rest(300, 400)
  with_empty_disk(() => {
    expect summary(join_recordings([first, second_part()])) == [
      "Total 6.000 31:40 5:17 18:20 -",
      "2027-01-05 08:05:00 0.900 1:40 timer stopped",
      "2027-01-05 08:16:40 3.000 16:40 not recorded",
    ]
  })
}

test "a pause with samples inside it is believed only if the whole timer is apart" with scenarios {
  first = first_part() + rest(300, 400)
  with_empty_disk(() => {
    expect summary(join_recordings([first, second_part()])) == [
      "Total 6.000 31:40 5:17 18:20 -",
      "2027-01-05 08:05:00 0.900 1:40 timer stopped",
      "2027-01-05 08:16:40 3.000 16:40 not recorded",
    ]
    expect summary(join_recordings([[timer_message(eight, 0)] + first, second_part()])) == [
      "a.fit: timed 2 timer events by the nearest samples, since the clock was wrong",
      "Total 6.000 33:20 5:33 16:40 -",
      "2027-01-05 08:16:40 3.000 16:40 not recorded",
    ]
  })
}

// An activity with three undated samples and then `more`, whose header gives its size.
fn finished_file(more: [u8]) -> List<u8> {
  var file = concat([file_of_type(4), undated, more])
  file[4] = u8(file.size - 12)
  file.put_le16(framing.checksum(file))
  file
}

test "a finished file that's damaged is refused, with the place" with scenarios {
  var changed = finished_file([])
  changed[37] += 1
  (file, reason) = each(
    (changed, "its checksum is wrong, so it's damaged"),
    (finished_file([6]), "a message uses a slot that has no definition"),
    (finished_file([1]), "its data ends in the middle of a message"),
  )
  with_empty_disk(() => {
    write_files([file, []])
    expect run_command("a.fit b.fit -o out.fit") == refusal(1, "a.fit: {reason} (at byte 38)")
    expect read_file_bytes("out.fit") is none
  })
}

test "a sport that's a signed number is refused" with scenarios {
  signed_sport: List<u8> = [0x41, 0, 0, 12, 0, 1, 0, 1, 1, 1, 1]
  with_empty_disk(() => {
    write_files([file_of_type(4) + signed_sport + undated, []])
    expect run_command("a.fit b.fit -o out.fit")
      == refusal(1, "a.fit: field 0 of message type 12 isn't an unsigned number")
    expect read_file_bytes("out.fit") is none
  })
}

test "the output has to be named" with scenarios {
  with_two_recordings(() => {
    expect run_command("a.fit b.fit") == refusal(2, "--out is needed (see --help)")
  })
}

test "--help lists the options" with scenarios {
  with_empty_disk(() => {
    expect run_command("--help") == CommandResult {
      stdout: """
        usage: runjoin [options] FIRST SECOND [MORE...]
        Joins two or more FIT recordings of one run, in any order, and prints its splits and pauses.
          MORE            any further recordings of the run
          -o, --out FILE  where to save the joined recording (required)
          --laps NAME     write a lap for each kilometer, or the watch's own laps (one of km, watch) (km by default)
          --replace       replace the output if it's already a file, but never one of those to join
          -h, --help

        """,
    }
  })
}
