import ./join
import ./sketch { lap_message, mark_seconds, sample, track_of, zero }

fn piece(start: Int, end: Int) -> Track { track_of([sample(start, none), sample(end, none)]) }

fn marked(start: Int, end: Int, seconds: [Int]) -> Track {
  var pieces: List<Track> = [piece(start, end)]
  expect add_all(edit pieces, seconds.map(second => lap_message(second))) == 0
  pieces[0]
}

test "a lap ends at its start plus its elapsed time, or else at its timestamp" {
  var lap = lap_message(0)
  lap.set(2, :uint32, zero + 10)
  expect end_of(lap) == zero

  lap.set(7, :uint32, 604_999)
  expect end_of(lap) == zero + 614 and end_of(Message { ..lap, time: none }) == zero + 614

  lap.set(2, :uint32, none)
  expect end_of(lap) == zero and end_of(Message { ..lap, time: none }) is none
}

test "a mark belongs to the latest piece that has started, and is moved back into it" {
  var pieces: List<Track> = [piece(0, 100), piece(500, 600)]
  laps = [700, 500, 499, 0, -1, 50].map(second => lap_message(second))
  expect add_all(edit pieces, laps + [Message.new(19), Message.new(18, zero + 9)]) == 2
  expect pieces.map(each => mark_seconds(each)) == [[100, 0, 50], [600, 500]]
}

test "a lap that would end after FIT's last time is moved back too" {
  var pieces: List<Track> = [piece(0, 100)], lap = lap_message(0)
  lap.set(2, :uint32, 0xffff_fffe)
  lap.set(7, :uint32, 0xffff_fffe)
  expect add_all(edit pieces, [lap]) == 0 and mark_seconds(pieces[0]) == [100]
}

test "a lap's field is missing if it isn't an unsigned number, or FIT can't hold it" {
  var pieces: List<Track> = [piece(0, 100)], sound = lap_message(50, 7), wide = lap_message(60)
  sound.set(23, :choice, 2)
  sound.set(2, :uint32, zero)
  sound.set(7, :uint32, 40_000)
  wide.set(23, :uint16, 254)
  wide.set(24, :uint16, 255)

  var signed = copy sound
  for edit field in signed.layout.fields {
    field.type_code = if field.size == 1 { 0x01 } else { 0x85 }
  }

  expect add_all(edit pieces, [sound, signed, wide]) == 0
  expect pieces[0].marks == [
    Mark { time: zero + 40, trigger: 7, intensity: 2 },
    Mark { time: zero + 50, trigger: none, intensity: none },
    Mark { time: zero + 60, trigger: none, intensity: 254 },
  ]
}

test "a join keeps just the marks that are after every piece that's joined earlier" {
  run = join.all([
    marked(50, 200, [50, 100, 101, 200]),
    marked(0, 100, [90, 100]),
    marked(60, 200, [150, 200]),
    marked(300, 400, [300]),
  ])
  expect mark_seconds(run) == [90, 100, 101, 200, 300]
}
