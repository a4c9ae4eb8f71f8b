// The text that the runner sees.
import time
import unicode
import ./fit/message { Unsigned }
import ./fit/timestamps { Time }
import ./joined { Joined }
import ./laps { Lap, LapKind }
import ./recording { Recording }
import ./splits { Split }
import ./track { Cause, Track }

const unknown = "-"

pub fn tables(whole: Joined, kind: LapKind) -> Text {
  var text = "{split_table(whole.track)}\n"
  if kind is :watch { text.add("{lap_table(whole.track)}\n") }
  text.add(pause_table(whole.track))
  if whole.overlap > 0 {
    text.add(
      "\nThe recordings overlap, so {samples(whole.overlap)} of the later one went unused.\n"
    )
  }

  text
}

// Returns a line for each way in which a recording wasn't taken as it was.
pub fn warnings(found: Recording, kind: LapKind) -> List<Text> {
  var lines = List<Text>()
  repairs = found.repairs
  if repairs.is_unfinished {
    lines.push("it was cut off, so it has no checksum to verify it by")
  }

  if repairs.unread_bytes > 0 {
    lines.push("left out {repairs.unread_bytes.with_noun("byte", "bytes")} at its end")
  }

  if repairs.untimed > 0 {
    lines.push("left out {samples(repairs.untimed)} with no date")
  }

  if repairs.out_of_order > 0 {
    lines.push("left out {samples(repairs.out_of_order)} where the clock jumped")
  }

  if repairs.silences > 0 {
    lines.push("over 5 minutes passed with no sample, so that's taken as a restart")
  }

  if repairs.odometer.restarts > 0 {
    lines.push("its odometer restarted, so it's joined in pieces")
  }

  if repairs.odometer.too_high > 0 {
    distances = repairs.odometer.too_high.with_noun("distance that was", "distances that were")
    lines.push("left out {distances} too high")
  }

  if repairs.odometer.held > 0 {
    lines.push("the distance fell, and was held level for {samples(repairs.odometer.held)}")
  }

  if repairs.presses_retimed > 0 {
    events = repairs.presses_retimed.with_noun("timer event", "timer events")
    lines.push("timed {events} by the nearest samples, since the clock was wrong")
  }

  if kind is :watch and repairs.laps_left_out > 0 {
    count = repairs.laps_left_out.with_noun("lap", "laps")
    lines.push("left out {count} with no time, or from before its first sample")
  }

  if not found.pieces.any(piece => piece.has_distance()) {
    lines.push("it has no distances, so it adds only time")
  }

  lines
}

fn split_table(run: Track) -> Text {
  has_distance = run.has_distance()
  var rows: List<List<Text>> = [["Split", "Km", "Moving", "Pace/km", "Paused", "Heart rate"]]
  for split in splits.by_kilometer(run) {
    rows.push(split_row("{split.from.distance / splits.kilometer + 1}", split, has_distance))
  }

  rows.push(split_row("Total", splits.whole_run(run), has_distance))
  unicode.format_table(rows, [:left, :right, :right, :right, :right, :right])
}

fn split_row(name: Str, split: Split, has_distance: Bool) -> List<Text> {
  pace = split.moving.mul_div(splits.kilometer, split.distance(), :half_even)
  [
    name,
    if has_distance { kilometers(split.distance()) } else { unknown },
    duration(split.moving),
    if pace is some(seconds) { duration(seconds) } else { unknown },
    duration(split.paused()),
    if split.pulse is some(pulse) { "{pulse.average}" } else { unknown },
  ]
}

fn lap_table(run: Track) -> Text {
  has_distance = run.has_distance()
  own = laps.of(run, :watch)
  var rows: List<List<Text>> = [
    ["Lap", "Km", "Moving", "Pace/km", "Paused", "Heart rate", "Up", "Down"],
  ]
  for at, lap in own.list { rows.push(lap_row("{at + 1}", lap, has_distance)) }
  rows.push(lap_row("Total", own.total, has_distance))
  unicode.format_table(rows, [:left, :right, :right, :right, :right, :right, :right, :right])
}

fn lap_row(name: Str, lap: Lap, has_distance: Bool) -> List<Text> {
  split_row(name, lap.split, has_distance) + [climbed(lap.climb?.up), climbed(lap.climb?.down)]
}

// A figure that's missing from the file, because FIT can't hold it, is missing here too.
fn climbed(meters: Int?) -> Text {
  if Unsigned.uint16.held(meters) is some(known) { "{known}" } else { unknown }
}

fn pause_table(run: Track) -> Text {
  if run.pauses.is_empty() { return "No pauses.\n" }

  readings = run.readings()
  var rows: List<List<Text>> = [["Paused at (UTC)", "Km", "Length", "Cause"]]
  for pause in run.pauses {
    latest = readings[..readings.partition_point(each => each.time <= pause.start)].last()
    rows.push([
      date_and_time(pause.start),
      if latest is some(reading) { kilometers(reading.distance) } else { unknown },
      duration(pause.end - pause.start),
      describe(pause.cause),
    ])
  }

  unicode.format_table(rows, [:left, :right, :right, :left])
}

table describe(cause: Cause) -> Str {
  :timer_stopped => "timer stopped"
  :not_recorded  => "not recorded"
}

fn samples(count: Int) -> Text { count.with_noun("sample", "samples") }

// This rounds down to a meter, so that a split that's just short doesn't look complete.
fn kilometers(centimeters: Int) -> Text {
  meters = centimeters / 100
  "{meters / 1000}.{(meters % 1000).zero_pad(3)}"
}

fn duration(seconds: Int) -> Text {
  (minutes, rest) = (seconds / 60, (seconds % 60).zero_pad(2))
  if minutes < 60 { return "{minutes}:{rest}" }
  "{minutes / 60}:{(minutes % 60).zero_pad(2)}:{rest}"
}

fn date_and_time(at: Time) -> Text {
  moment = timestamps.to_moment(at)
  clock = time.time_of_day(moment)
  "{time.date(moment)} {clock.hour.zero_pad(2)}:{clock.minute.zero_pad(2)}:{clock.second.zero_pad(2)}"
}

test duration {
  0      => "0:00"
  3599   => "59:59"
  3600   => "1:00:00"
  90_061 => "25:01:01"
}

test climbed {
  none   => "-"
  0      => "0"
  65_534 => "65534"
  65_535 => "-"
}

test kilometers {
  99_999    => "0.999"
  4_205_000 => "42.050"
}
