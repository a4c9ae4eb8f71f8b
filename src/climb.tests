import ./fit/message { Field }
import ./join
import ./sketch { at_height, sample, track_of, zero }

// There's a sample each second, and the heights are in fifths of a meter.
fn hills(heights: [Int?], pauses: [(Int, Int)] = []) -> Track {
  track_of(List.filled_by(heights.size, at => at_height(sample(at, none), heights[at])), pauses)
}

fn up_and_down(run: Track, after: Int = -1, end: Int = 1000) -> (Int, Int)? {
  found = try Altimeter.new(run).between(zero + after, zero + end)
  (found.up, found.down)
}

test "a height counts once it's 3 m from the reference, and then all of it does" {
  expect up_and_down(hills([100, 114, 86, 114])) == (0, 0)
  expect up_and_down(hills([100, 115, 100, 115])) == (6, 3)
  expect up_and_down(hills([100, 110, 120, 134, 106, 105])) == (4, 3)
}

test "a sample with no height is skipped, and a stretch with none has no climb" {
  run = hills([none, 100, none, none, 120])
  expect up_and_down(run) == (4, 0) and up_and_down(run, 3, 4) == (4, 0)
  expect up_and_down(run, -1, 0) is none and up_and_down(run, 1, 3) is none
}

test "a stretch has the difference of the run's totals, each rounded down" {
  run = hills([0, 18, 36, 54, 36, 18])
  expect List.filled_by(5, at => up_and_down(run, at, at + 1))
    == [some((3, 0)), (4, 0), (3, 0), (0, 3), (0, 4)]
}

test "heights inside a pause are skipped, and the first after it adds nothing" {
  run = hills([100, 120, 900, 500, 520], [(1, 3)])
  expect up_and_down(run) == (8, 0) and up_and_down(run, 1, 2) is none
  expect up_and_down(hills([100, none, none, none, 500, 480], [(1, 2)])) == (0, 4)
  expect up_and_down(hills([100, 200, 300], [(0, 1), (1, 2)])) == (0, 0)
}

test "a pause forgets a rise that hadn't counted yet" {
  expect up_and_down(hills([100, 110, 110, 120], [(1, 2)])) == (0, 0)
}

test "the enhanced altitude comes first, unless it's missing or isn't an unsigned number" {
  plain = at_height(sample(0, none), 3000)
  var enhanced = copy plain, missing = copy plain, signed = copy plain
  enhanced.extras.set(78, :uint32, 70_000)
  missing.extras.set(78, :uint32, none)
  signed.extras.layout.fields.push(Field { number: 78, size: 4, type_code: 0x85 })
  signed.extras.values.extend([1, 0, 0, 0])
  expect [enhanced, missing, signed].map(each => height_of(each)) == [some(70_000), 3000, 3000]

  signed.extras.layout.fields[0].type_code = 0x83
  expect height_of(signed) is none
}

// Has a sample every ten seconds, and rises 4 m at each.
fn slope(start: Int, count: Int, height: Int) -> Track {
  track_of(List.filled_by(count, at => at_height(sample(start + 10 * at, none), height + 20 * at)))
}

test "the first height from another piece adds nothing, after a gap or an overlap" {
  expect up_and_down(join.all([slope(0, 3, 100), slope(25, 3, 900)])) == (16, 0)
  expect up_and_down(join.all([slope(0, 3, 100), slope(each(15, 20), 3, 900)])) == (12, 0)
}

test "a piece that goes unused doesn't interrupt the climb" {
  expect up_and_down(join.all([slope(0, 5, 100), slope(each(0, 5, 20), 3, 900)])) == (16, 0)
}

test "a piece with no heights still parts those around it" {
  flat = track_of([sample(15, none), sample(40, none)])
  expect up_and_down(join.all([slope(0, 3, 100), flat, slope(30, 4, 900)])) == (12, 0)
}
