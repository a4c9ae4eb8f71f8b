// Runs the real main on a simulated machine. The tests that use this are in command/, by subject.
import server/scenarios { CommandResult, read_file_bytes, run_command, write_file }
import ./command/inputs { after_restart, before_restart }
import ./fit/message { Message }
import ./fit/reader
import ./fit/writer
import ./sketch
import ./track { Track }

pub fn with_empty_disk(scene: fn()) { scenarios.run(main, autostart: false, scene) }

// a.fit is from before a restart, and b.fit from after it.
pub fn with_two_recordings(scene: fn()) {
  with_empty_disk(() => {
    write_recordings([before_restart(), after_restart()])
    scene()
  })
}

const file_names: List<Text> = ["a.fit", "b.fit", "c.fit"]

pub const six_orders: List<Text> = [
  "a.fit b.fit c.fit", "a.fit c.fit b.fit", "b.fit a.fit c.fit",
  "b.fit c.fit a.fit", "c.fit a.fit b.fit", "c.fit b.fit a.fit",
]

// Writes a.fit, b.fit and perhaps c.fit.
pub fn write_files(files: [List<u8>]) {
  for at, file in files { write_file(file_names[at], file) }
}

pub fn write_recordings(recordings: [List<Message>]) {
  write_files(recordings.map(messages => writer.write(messages)))
}

// Joins the files into out.fit, which has to succeed.
pub fn join_files(names: Str, options: Str = "") -> CommandResult {
  result = run_command("{names} -o out.fit --replace {options}")
  expect result.exit_code == 0
  result
}

pub fn join_recordings(recordings: [List<Message>], options: Str = "") -> CommandResult {
  write_recordings(recordings)
  join_files(file_names[..recordings.size].join(" "), options)
}

pub fn refusal(exit_code: u8, message: Str) -> CommandResult {
  CommandResult { exit_code, stderr: "runjoin: {message}\n" }
}

// Gives the warnings, and then all that's printed from the total on, without the blank lines or the
// headings.
pub fn summary(result: CommandResult) -> List<Text> {
  printed = result.stdout.lines()
  total = printed.find_where(line => line.starts_with("Total")) else panic("there's a total")
  (result.stderr.lines() + printed[total..])
    .filter(line => not line.is_empty() and not line.starts_with("Paused at"))
    .map(line => with_single_spaces(line.trim_prefix("runjoin: warning: ")))
}

pub fn lap_rows(result: CommandResult) -> List<Text> {
  laps = result.stdout.split_text("\n\n").get(1) else panic("there are three tables")
  laps.lines()[1..].map(line => with_single_spaces(line))
}

fn with_single_spaces(line: Str) -> Text { line.words().list().join(" ") }

pub fn saved(name: Str) -> List<u8> { read_file_bytes(name) else panic("{name} wasn't saved") }

pub fn saved_run(name: Str) -> Track { sketch.only_piece(recording.from_file(saved(name))) }

// These are FIT's numbers. They aren't taken from fit/profile, so that a wrong one there is
// noticed.
pub table Figure  | kind: u16 | field: u8 {
  watch_maker     | 0         | 1
  sample_distance | 20        | 5
  lap_distance    | 19        | 9
  lap_speed       | 19        | 13
  lap_ascent      | 19        | 21
  lap_descent     | 19        | 22
  lap_intensity   | 19        | 23
  lap_trigger     | 19        | 24
  sport           | 18        | 5
  total_speed     | 18        | 14
  total_ascent    | 18        | 22
  total_descent   | 18        | 23
  lap_count       | 18        | 26
  local_time      | 34        | 5
}

// Gives a figure of out.fit, from each message of the kind that holds it.
pub fn written(figure: Figure) -> List<u32?> {
  reader.read(saved("out.fit")).messages
    .filter(each => each.kind() == figure.kind)
    .map(each => each.get(figure.field))
}
