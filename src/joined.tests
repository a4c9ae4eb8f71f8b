import cursor { ByteOrder }
import ./fit/message { AppField, Layout, Message }
import ./fit/reader
import ./splits
import ./sketch { sample, sample_message, timer_message, track_of, zero }

// Declares an app with one field. Its maker's code is what tells it from other apps.
fn app_messages(number: Int, maker: Int) -> List<Message> {
  var id = Message.new(207), description = Message.new(206)
  id.set(2, :uint16, maker)
  id.set(3, :uint8, number)
  description.set(0, :uint8, number)
  description.set(1, :uint8, 0)
  description.set(2, :uint8, 2)
  [id, description]
}

// Each pair is an app's number and its value.
fn sample_with(second: Int, values: [(u8, u8)]) -> List<Message> {
  var built = sample_message(second, 0)
  for (app, value) in values {
    built.layout.app_fields.push(AppField { number: 0, size: 1, app })
    built.app_values.push(value)
  }

  [built]
}

test "each app's values stay with that app, though its number changed in the restart" {
  before = app_messages(0, 100) + sample_with(0, [(0, 11), (9, 99)])
  after = app_messages(0, 200) + app_messages(1, 100) + sample_with(60, [(0, 22), (1, 12)])
  file = of([recording.from_messages(after), recording.from_messages(before)]).to_file(:km)

  var makers = Map<u32, u32>(), found = List<(u32, u8)>()
  for each in reader.read(file).messages {
    if each.kind() == 207 and each.get(3) is some(number) and each.get(2) is some(maker) {
      makers[number] = maker
    }

    for at, field in each.layout.app_fields {
      found.push((makers.get(field.app) else panic("it's declared first"), each.app_values[at]))
    }
  }

  // App 9 was never declared, so its value is left out.
  expect found == [(100, 11), (200, 22), (100, 12)]
  expect makers.size == 2
}

test "only the later recording's app fields are renumbered, after an overlap too" {
  before = app_messages(0, 100) + sample_with(0, [(0, 11)]) + sample_with(10, [(0, 12)])
  after = app_messages(0, 200) + sample_with(10, [(0, 21)]) + sample_with(20, [(0, 22)])
  whole = of([recording.from_messages(before), recording.from_messages(after)])
  expect whole.track.samples.map(each => {
    (each.extras.layout.app_fields[0].app, each.extras.app_values[0])
  }) == [(0, 11), (0, 12), (1, 22)]
}

// Each of the details is `tag`, so that it shows which recording it came from.
fn recording_with_details(second: Int, tag: Int, more: [Message] = []) -> Recording {
  var watch = Message.new(0), sport = Message.new(12), summary = Message.new(34, zero)
  watch.set(0, :choice, 4)
  watch.set(1, :uint16, tag)
  sport.set(0, :choice, tag)
  summary.set(5, :uint32, zero + tag)
  recording.from_messages([watch, sport, sample_message(second, 0)] + more + [summary])
}

test "the file has the earlier recording's watch, sport and time zone, or else the later one's" {
  (earlier, tag) =
    each((recording_with_details(0, 11), 11), (recording.from_messages([sample_message(0, 0)]), 22))
  later = recording_with_details(60, 22)
  found = recording.from_file(each(of([earlier, later]), of([later, earlier])).to_file(:km)).details
  watch = found.file_id else panic("every joined file names a watch")
  expect watch.get(1) == u32(tag) and found.sport?.code == tag and found.utc_offset == tag
}

test "of two recordings of just the same time, the first named is kept" {
  (a, b) = (recording_with_details(0, 11), recording_with_details(0, 22))
  expect of([a, b]).details == a.details and of([b, a]).details == b.details
}

// Gives the three in each of their six orders.
fn in_any_order(a: Recording, b: Recording, c: Recording) -> List<Recording> {
  order = each([0, 1, 2], [0, 2, 1], [1, 0, 2], [1, 2, 0], [2, 0, 1], [2, 1, 0])
  files = [a, b, c]
  order.map(at => files[at])
}

test "files rank as their first pieces do, however long the rest are" {
  bare = recording.from_messages([sample_message(0, 0)])
  short = recording_with_details(60, 11, [sample_message(5000, 0)])
  long = recording_with_details(60, 22, [sample_message(61, 0)])
  expect of(in_any_order(bare, short, long)).details == long.details
}

test "apps are numbered from the earliest file on, in whichever order the files are given" {
  whole = of(
    in_any_order(
      recording.from_messages(app_messages(1, 100) + sample_with(0, [(1, 11)])),
      recording.from_messages(app_messages(1, 200) + sample_with(60, [(1, 21)])),
      recording.from_messages(
        app_messages(0, 300) + app_messages(1, 200) + sample_with(120, [(0, 31), (1, 22)])
      ),
    )
  )
  expect whole.track.samples.map(each => each.extras.layout.app_fields.map(field => field.app))
    == [[1], [0], [2, 0]]
  expect whole.apps == apps.find(app_messages(1, 100) + app_messages(0, 200) + app_messages(2, 300))
}

test "of two pieces of just the same time, the first named is kept, whichever file starts first" {
  a = recording.from_messages([sample_message(1000, 0, 111)])
  b = recording.from_messages([sample_message(0, 0), sample_message(1000, 0, 122)])
  expect of([a, b]).track.samples[1].heart_rate == 111
    and of([b, a]).track.samples[1].heart_rate == 122
}

test "each piece's app values stay with that file's app" {
  before = app_messages(0, 100) + sample_with(0, [(0, 11)]) + sample_with(1000, [(0, 12)])
  after = app_messages(0, 200) + sample_with(500, [(0, 21)]) + sample_with(1500, [(0, 22)])
  (a, b) = (recording.from_messages(before), recording.from_messages(after))
  expect each(of([a, b]), of([b, a])).track.samples.map(each => {
    (each.extras.layout.app_fields[0].app, each.extras.app_values[0])
  }) == [(0, 11), (1, 21), (0, 12), (1, 22)]
}

test "a file in pieces is refused just if the run has no sample from the time of all of it" {
  outer = recording.from_messages([
    sample_message(0, 0),
    timer_message(0, 4),
    timer_message(1000, 0),
    sample_message(1000, 0),
    sample_message(1200, 600),
  ])
  expect of([
    outer,
    recording.from_messages([sample_message(100, 0), sample_message(999, 0)]),
  ]) fails WouldBeLost { file: 1 }
  expect of([
    outer,
    recording.from_messages([sample_message(100, 0), sample_message(1001, 0)]),
  ]).overlap == 2
}

test "a recording within the other is refused just if the other has no sample from its time" {
  (from, length) = (each(0..=6), each(0..=6))
  outer = recording.from_messages([sample_message(0, 0), sample_message(4, 9)])
  inner = recording.from_messages([sample_message(from, 0), sample_message(from + length, 3)])
  if 0 < from and from + length < 4 {
    expect of([outer, inner]) fails WouldBeLost { file: 1 }
  } else {
    expect of([outer, inner]) succeeds
  }
}

test "more apps than FIT can number are refused" {
  before = List.filled_by(255, i => app_messages(i, i)).flatten() + sample_with(0, [])
  after = app_messages(0, 1000) + sample_with(60, [])
  expect of([
    recording.from_messages(before),
    recording.from_messages(after),
  ]) fails apps.TooManyApps {}
}

test "a sample with as many fields as FIT allows still has room for its own" {
  var crowded = Message.new(20, 1_000_000_000)
  for number in u8(0)..255 {
    if number is not 3 | 5 | 253 { crowded.set(number, :uint8, 1) }
  }

  found = recording.from_file(writer.write([crowded]))
  expect recording.from_file(of([found, found]).to_file(:km)).pieces
    == [sketch.with_marks(found.pieces[0], [0])]
}

fn file_of(run: Track) -> List<u8> {
  writer.write(activity.to_messages(run, Details {}, Apps {}, :km))
}

fn ending_with(last: Sample, pauses: [(Int, Int)] = [(10, 20)]) -> Track {
  track_of([sample(0, 0, 140), last], pauses)
}

test "the check before saving notices any difference in a sample or a pause" {
  last = sample(60, 200, 150)
  var with_cadence = copy last
  with_cadence.extras.set(4, :uint8, 88)
  wrong = each(
    ending_with(sample(61, 200, 150)),
    ending_with(sample(60, 201, 150)),
    ending_with(sample(60, 200, none)),
    ending_with(with_cadence),
    ending_with(last, []),
    ending_with(last, [(11, 20)]),
    ending_with(last, [(10, 21)]),
    track_of([sample(0, 0, 140), last, last], [(10, 20)]),
  )
  expect holds(file_of(wrong), wrong) and not holds(file_of(wrong), ending_with(last))
}

test "the check before saving notices a file that's damaged, cut off or too long" {
  run = ending_with(sample(60, 200, 150))
  file = file_of(run)
  var damaged = copy file
  damaged[file.size - 1] ^= 1
  expect not holds(damaged, run)
  expect not holds(file[..file.size - 2], run)
  expect not holds(file + [0], run)
}

type Second = Int where 0 <= it <= 70

table Kind    | code: u16 {
  sample      | 20
  event       | 21
  app_id      | 207
  description | 206
}

table Slot   | number: u8 {
  first      | 0
  second     | 1
  heart_rate | 3
  distance   | 5
  packed     | 8
  total      | 29
}

type FewApps = u8 where it < 2
data Scribble { kind: Kind, second: Second?, fields: List<(Slot, u8)>, apps: List<FewApps> }

// The file has these messages after one sound sample. They can be in any order and make no sense.
fn scribbled(scribbles: [Scribble], order: ByteOrder) -> Recording {
  var messages: List<Message> = [sample_message(35, 0)]
  for scribble in scribbles {
    var built = Message { layout: Layout { kind: scribble.kind.code, order } }
    if scribble.second is some(second) { built.time = zero + second }
    for (slot, value) in scribble.fields { built.set(slot.number, :uint16, Int(value)) }

    for app in scribble.apps.first_items(255) {
      built.layout.app_fields.push(AppField { number: 0, size: 1, app })
      built.app_values.push(app)
    }

    messages.push(built)
  }

  recording.from_file(writer.write(messages))
}

test "any two files that can be read make a file that reads back" (a: [Scribble], b: [Scribble]) {
  (first, second) = (scribbled(a, :little), scribbled(b, :big))

  // `of` claims just when that happens.
  whole = of([first, second]) catch WouldBeLost(_) { return }
  expect recording.from_file(whole.to_file(:km)).pieces.map(each => each.samples)
    == [whole.track.samples]
}

table Wait     | seconds: Int {
  short        | 100
  longest      | 300
  silence      | 301
  long_silence | 700
}

type Waits = List<Wait> where it.size <= 12

fn times_after(start: Int, waits: [Wait]) -> List<Int> {
  var times: List<Int> = [start]
  for wait in waits { times.push(times[times.size - 1] + wait.seconds) }
  times
}

fn is_watched(second: Int, times: [Int]) -> Bool {
  any i in 1..times.size { times[i - 1] <= second < times[i] <= times[i - 1] + 300 }
}

// The runner does 3 m every second, and both odometers count all of it, even in a silence.
test "the run is just the seconds that either file watched" (a: Waits, b: Waits, delay: u8) {
  (first, second) = (times_after(0, a), times_after(5 * Int(delay), b))
  whole = of([
    recording.from_messages(first.map(time => sample_message(time, 3 * time))),
    recording.from_messages(second.map(time => sample_message(time, 3 * time))),
  ]) catch WouldBeLost(_) {
    return
  }  // `of` claims just when that happens.

  var watched = 0, now = 0
  for each in whole.track.samples {
    for time in now..each.time - zero {
      if is_watched(time, first) or is_watched(time, second) { watched += 1 }
    }

    now = each.time - zero
    expect each.distance == 300 * watched
  }

  expect now == max(first[a.size], second[b.size])
  expect splits.whole_run(whole.track).moving == watched
}

type Minutes = Int where 0 <= it <= 20
data Stretch { delay: Minutes, length: Minutes, has_distance: Bool }
type Stretches = List<Stretch> where 1 <= it.size <= 4

// Each stretch has a sample every minute, and a silence after it. The runner does 180 m a minute.
// Also returns the minutes that the file measured.
fn recorded_in(stretches: [Stretch]) -> (Recording, Set<Int>) {
  var messages = List<Message>(), measured = Set<Int>(), now = 0
  for stretch in stretches {
    now += stretch.delay
    for i in 0..=stretch.length {
      messages.push(
        sample_message(60 * (now + i), if stretch.has_distance { 180 * i } else { none })
      )
      if stretch.has_distance and i > 0 { _ = measured.add(now + i) }
    }

    now += stretch.length + 6
  }

  (recording.from_messages(messages), measured)
}

type Files = List<Stretches> where 2 <= it.size <= 5

test "each minute that any file measured counts once" (files: Files) {
  var recordings = List<Recording>(), measured = Set<Int>()
  for stretches in files {
    (found, minutes) = recorded_in(stretches)
    recordings.push(found)
    measured.add_all(minutes)
  }

  run = of(recordings).track
  expect splits.whole_run(run).distance() == 18_000 * measured.size
  for reading in run.readings() {
    expect reading.distance == 18_000 * measured.count(minute => zero + 60 * minute <= reading.time)
  }
}

type Mishap = restart(wait: Second) | dip(samples: Second) | nothing

// The runner does 60 m from one sample to the next, apart from across a restart, and has at least
// three such steps before each mishap. A dip is left out while the odometer is below the level of a
// restart, since that looks just like one long dip.
test "all that's run counts once, however the odometer restarts or dips" (mishaps: List<Mishap>) {
  var messages: List<Message> = [sample_message(0, 0)], gaps = List<(Int, Int)>()
  var now = 0, odometer = 0, old_level = 0, total = 0
  for mishap in mishaps + [:nothing] {
    for _ in 0..3 {
      now += 20
      odometer += 60
      total += 60
      messages.push(sample_message(now, odometer))
    }

    match mishap {
      :restart(wait) => {
        gaps.push((now, now + 1 + wait))
        now += 1 + wait
        old_level = max(old_level, odometer)
        odometer = 0
        messages.push(sample_message(now, 0))
      }
      :dip(samples) if odometer >= old_level => for _ in 0..samples {
        now += 20
        odometer += 60
        total += 60
        messages.push(sample_message(now, 0))
      }
      else => {}
    }
  }

  run = of([recording.from_messages(messages)]).track
  expect splits.whole_run(run).distance() == 100 * total
  expect sketch.pause_seconds(run) == gaps and run.samples.size == messages.size
}
