import ./recording
import ./sketch { at_height, sample, track_of, with_marks, zero }

fn paused_run() -> Track {
  track_of(
    [sample(0, 0, 140), sample(300, 1000, 150), sample(400, 1000), sample(430, 1100)],
    [(300, 400)],
  )
}

// With a lap for each kilometer, and no details or apps.
fn plain_messages(run: Track) -> List<Message> { to_messages(run, Details {}, Apps {}, :km) }

fn fields(message: Message, numbers: [u8]) -> List<u32?> { numbers.map(n => message.get(n)) }

test "messages come in time order, with every sample inside a running timer" {
  outline = plain_messages(paused_run()).map(each => {
    name = match each.kind() {
      0 => "file"
      18 => "session"
      19 => "lap"
      20 => "sample"
      21 => if each.get(1) == 0 { "start" } else { "stop" }
      34 => "activity"
      else => "other"
    }

    if each.time is some(time) { "{name}@{time - zero}" } else { "{name}" }
  })

  expect outline.join(" ")
    == "file start@0 sample@0 sample@300 stop@300 lap@300 start@400 sample@400 sample@430 "
      + "stop@430 lap@430 session@430 activity@430"
}

test "laps and the session have their totals, and a lap with no heart rate has none" {
  details = Details { sport: Sport { code: 11, sub_code: 3 }, utc_offset: 3600 }
  messages = to_messages(paused_run(), details, Apps {}, :km)
  [first, second] = messages.filter(each => each.kind() == 19) else panic("there are two laps")
  [.., session, activity] = messages else panic("there are summaries")

  expect fields(first, [254, 2, 7, 8, 9, 15, 16])
    == [some(0), zero, 300_000, 300_000, 100_000, 145, 150]
  expect fields(second, [254, 2, 7, 8, 9, 15, 16])
    == [some(1), zero + 300, 130_000, 30_000, 10_000, none, none]
  expect fields(session, [2, 5, 6, 7, 8, 9, 16, 17, 26])
    == [some(zero), 11, 3, 430_000, 330_000, 110_000, 145, 150, 2]
  expect fields(activity, [0, 1, 5]) == [some(330_000), 1, zero + 430 + 3600]
}

// The check before saving can't see this, since the reader takes a zero for missing too.
test "a missing heart rate or distance is written as missing, and not as zero" {
  messages = plain_messages(track_of([sample(0, none)]))
  [written] = messages.filter(each => each.kind() == 20) else panic("there's one sample")
  expect written.bytes(3) == [0xff] and written.bytes(5) == [0xff, 0xff, 0xff, 0xff]
}

test "with no details, the file is still a running activity that other programs can place" {
  messages = plain_messages(paused_run())
  [file_id, .., last_lap, whole, summary] = messages else panic("there are summaries")
  expect fields(file_id, [0, 1, 4]) == [some(4), 255, zero]
  expect fields(last_lap, [0, 1]) == [some(9), 1]
  expect fields(whole, [0, 1, 5, 6, 25, 254]) == [some(8), 1, 1, none, 0, 0]
  expect fields(summary, [3, 4, 5]) == [some(26), 1, none]
}

test "laps are numbered only as far as FIT's index goes" {
  messages = plain_messages(track_of([sample(0, 0), sample(4097, 4_097_000)]))
  indexes = messages.filter(each => each.kind() == 19).map(each => each.get(254))
  expect indexes[4094..] == [some(4094), 4095, none]
}

test "a run with no distances has no total distance" {
  messages = plain_messages(track_of([sample(0, none), sample(9, none)]))
  expect messages.filter(each => each.kind() is 18 | 19).map(each => each.get(9)) == [none, none]
}

test "the messages give back the track, with a mark where each lap ends" {
  run = each(
    paused_run(),
    track_of([sample(0, none)]),
    track_of([sample(0, 0), sample(5, 9), sample(9, 9)], [(0, 5), (5, 9)]),
  )
  ends = splits.by_kilometer(run).map(split => split.to.time - zero)
  expect recording.from_messages(plain_messages(run)).pieces == [with_marks(run, ends)]
}

test "a run that's too long for FIT's totals is refused" {
  expect plain_messages(track_of([sample(0, 0), sample(4_294_967, 42_949_672)])) succeeds
  expect plain_messages(track_of([sample(0, 0), sample(4_294_968, 0)])) fails TooLong {}
}

// Gives a field of each lap, and then one of the session.
fn figures(run: Track, in_lap: u8, in_session: u8) -> List<u32?> {
  plain_messages(run)
    .filter(each => each.kind() is 18 | 19)
    .map(each => each.get(if each.kind() == 19 { in_lap } else { in_session }))
}

fn speeds(run: Track) -> List<u32?> { figures(run, 13, 14) }

test "a speed is the distance over the moving time, rounded down" {
  expect speeds(track_of([sample(0, 0), sample(250, 1000), sample(380, 1020)], [(250, 350)]))
    == [some(4000), 666, 3642]
  expect speeds(track_of([sample(0, 5), sample(9, 5)])) == [some(0), 0]
}

test "there's no speed without distances or moving time, or if FIT can't hold it" {
  expect speeds(track_of([sample(0, none), sample(9, none)])) == [none, none]
  expect speeds(track_of([sample(0, 0), sample(9, 20)], [(0, 9)])) == [none, none]

  ending_at = Sample { ..sample(10, 0), distance: 65_534 }
  expect speeds(track_of([sample(0, 0), ending_at])) == [some(65_534), 65_534]
  expect speeds(track_of([sample(0, 0), Sample { ..ending_at, distance: 65_535 }])) == [none, none]
}

fn ascents(run: Track) -> List<u32?> { figures(run, 21, 22) }
fn descents(run: Track) -> List<u32?> { figures(run, 22, 23) }

test "a height belongs to the same lap as a heart rate, and a lap with none has no climb" {
  run = track_of([
    at_height(sample(0, 0), 100),
    at_height(sample(0, 0), 120),
    at_height(sample(300, 1000), 150),
    sample(600, 2000),
    at_height(sample(601, 2003), 100),
  ])
  expect ascents(run) == [some(10), none, 0, 10] and descents(run) == [some(0), none, 10, 10]
  expect ascents(paused_run()) == [none, none, none]
    and descents(paused_run()) == [none, none, none]
}

test "an ascent or a descent that FIT can't hold is missing" {
  run = track_of([(0, 5), (1, 5 * 65_535), (2, 0)].map(((second, height)) => {
    var high = sample(second, 0)
    high.extras.set(78, :uint32, height)
    high
  }))

  expect ascents(run) == [some(65_534), 65_534] and descents(run) == [none, none]
}

test "a count of laps that FIT can't hold is missing" {
  (count, written) = each((65_534, some(u32(65_534))), (65_535, none))
  run = with_marks(track_of([sample(0, 0), sample(count, 9)]), List.filled_by(count, at => at + 1))
  messages = to_messages(run, Details {}, Apps {}, :watch)
  expect messages.count(each => each.kind() == 19) == count
  expect messages[messages.size - 2].get(26) == written
}
