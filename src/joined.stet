// Joins recordings, and makes the file that holds the result.
import ./activity
import ./apps { Apps }
import ./details { Details }
import ./fit/writer
import ./join
import ./laps { LapKind }
import ./recording { Recording }
import ./stopwatch { has_no_silence }
import ./track { Sample, Track }

// `overlap` is how many samples were left out, because an earlier piece covers their time.
pub data Joined { track: Track, details: Details, apps: Apps, overlap: Int }

// `file` is the position of the first recording that would be lost, among those that were given.
pub data WouldBeLost { file: Size }

WouldBeLost is Shown {
  fn text(self) -> LogLine {
    "it falls between two samples of another recording, and would be lost: a clock was wrong, or pieces were joined out of order"
  }
}

// The recordings may be in any order.
pub fn of(files: [Recording]) -> Joined {
  require files.size > 0

  // The track is `join.all`'s, so all that's claimed of that holds here too.
  claim if succeeds {
    pool(files) returns pooled and join.all(pooled.pieces) returns run and result.track == run
  }

  claim if succeeds {
    result.overlap == files.sum(sample_count) - result.track.samples.size
  }

  claim if succeeds { has_details_of(result.details, files) }

  // Over five minutes without a sample never count as moving.
  claim if succeeds { has_no_silence(result.track) }

  // No file is lost whole: the joined run has a sample from the time of each.
  claim if succeeds {
    every file in files { has_sample_during(result.track, file) }
  }

  claim if fails {
    fails apps.TooManyApps
      or (pool(files) returns pooled
        and (join.all(pooled.pieces) fails
          or (join.all(pooled.pieces) returns run
            and any file in files { not has_sample_during(run, file) })))
  }

  claim if fails WouldBeLost(lost) {
    pool(files) returns pooled
      and join.all(pooled.pieces) returns run
      and files.find_where(file => not has_sample_during(run, file)) == lost.file
  }

  Pool { pieces, apps: all_apps } = take pool(files)
  run = join.all(pieces)
  if files.find_where(file => is_lost(file, run)) is some(file) { fail WouldBeLost { file } }

  Joined {
    overlap: files.sum(sample_count) - run.samples.size,
    track: run,
    details: details_of(files),
    apps: all_apps,
  }
}

// Returns the files' positions, from the earliest on. They rank as their first pieces do.
fn ranking(files: [Recording]) -> List<Int> {
  claim result.size == files.size and every at in result { 0 <= at < files.size }
  claim every at in 0..files.size { result.has(at) }
  claim every j in 0..result.size {
    every i in 0..j {
      is_earlier(files[result[i]].pieces[0], files[result[j]].pieces[0], result[i] < result[j])
    }
  }

  List.filled_by(files.size, at => at).sorted_by(at => join.rank(files[at].pieces[0]))
}

fn details_of(files: [Recording]) -> Details {
  claim has_details_of(result, files)

  ranked = ranking(files)
  var found = Details {}
  for done, at in ranked {
    invariant is_first_of(found.file_id, ranked[..done], files, file => file.details.file_id)
    invariant is_first_of(found.sport, ranked[..done], files, file => file.details.sport)
    invariant is_first_of(found.utc_offset, ranked[..done], files, file => file.details.utc_offset)

    found = found.filled_from(files[at].details)
  }

  found
}

// Unless two files' first pieces tie, the order in which the files are given changes no detail.
pub proof fn details_ignore_order(a: [Recording], b: [Recording]) {
  require is_permutation(a, b), join.has_no_ties(a.map(file => file.pieces[0]))
  claim details_of(a) == details_of(b)
}

spec fn is_first_of<T: Exact>(
  found: T?,
  order: [Int],
  files: [Recording],
  detail: fn(Recording) -> T?,
) -> Bool {
  if not every at in order { 0 <= at < files.size } { return false }
  if found is none {
    return every at in order { detail(files[at]) is none }
  }

  any i, at in order {
    identical(detail(files[at]), found) and every j in 0..i { detail(files[order[j]]) is none }
  }
}

fn sample_count(file: Recording) -> Int { file.pieces.sum(piece => piece.samples.size) }

fn is_lost(file: Recording, run: Track) -> Bool {
  next = run.samples.partition_point(sample => sample.time < file.start())
  run.samples.get(next) is not some(sample) or sample.time > file.end()
}

// The pieces of all the files, with one numbering of their apps.
data Pool { pieces: List<Track>, apps: Apps }

// The earliest file keeps its numbers, and the rest take theirs by rank, so that they don't depend
// on how the files were named. The pieces stay as they were named, to settle ties.
fn pool(files: [Recording]) -> Pool fails apps.TooManyApps {
  require files.size > 0

  spec given = files.flat_map(file => file.pieces)
  claim if succeeds {
    result.pieces.size == given.size
      and every i, piece in result.pieces { is_renumbered(piece, given[i]) }
  }

  spec earliest = ranking(files)[0]
  spec skipped = files[..earliest].flat_map(file => file.pieces).size
  claim if succeeds {
    every i, piece in files[earliest].pieces { result.pieces[skipped + i] == piece }
  }

  claim if succeeds {
    every piece in result.pieces { has_no_silence(piece) }
  }

  order = ranking(files)
  var all_apps = files[order[0]].apps, new_numbers = Map<Int, Map<u8, u8>>()
  for at in order[1..] { new_numbers[at] = all_apps.merge(files[at].apps) }

  prove not new_numbers.has(earliest)

  var pieces = List<Track>()
  for at, file in files {
    invariant pieces.size == files[..at].flat_map(each => each.pieces).size
    invariant if at > earliest {
      skipped + files[earliest].pieces.size <= pieces.size
        and every i, piece in files[earliest].pieces { pieces[skipped + i] == piece }
    }

    spec before = pieces
    for done, piece in file.pieces {
      invariant pieces.size == before.size + done and pieces[..before.size] == before
      invariant if at == earliest {
        every i in 0..done { pieces[skipped + i] == file.pieces[i] }
      }

      pieces.push(
        if new_numbers.get(at) is some(numbers) { renumbered(piece, numbers) } else { piece }
      )
    }
  }

  Pool { pieces, apps: all_apps }
}

fn renumbered(take piece: Track, numbers: Map<u8, u8>) -> Track {
  claim is_renumbered(result, old piece)

  piece.edit_extras((edit extras) => extras.renumber_apps(field => {
    numbers.get(field.app) else panic("a recording only keeps the fields of its declared apps")
  }))

  piece
}

spec fn is_renumbered(piece: Track, plain: Track) -> Bool {
  piece.pauses == plain.pauses
    and piece.marks == plain.marks
    and piece.seams == plain.seams
    and piece.samples.size == plain.samples.size
    and every i, sample in piece.samples { differs_only_in_app_fields(sample, plain.samples[i]) }
}

spec fn has_details_of(found: Details, files: [Recording]) -> Bool {
  is_from_earliest(found.file_id, files, file => file.details.file_id)
    and is_from_earliest(found.sport, files, file => file.details.sport)
    and is_from_earliest(found.utc_offset, files, file => file.details.utc_offset)
}

// Whether `found` is the detail of the earliest file that has it, or none if no file has.
spec fn is_from_earliest<T: Exact>(
  found: T?,
  files: [Recording],
  detail: fn(Recording) -> T?,
) -> Bool {
  if found is none {
    return every file in files { detail(file) is none }
  }

  any i, file in files {
    identical(detail(file), found) and every j, other in files {
      if is_earlier(other.pieces[0], file.pieces[0], j < i) { detail(other) is none }
    }
  }
}

spec fn is_earlier(a: Track, b: Track, is_named_first: Bool) -> Bool {
  if a.start() != b.start() { return a.start() < b.start() }
  if a.end() != b.end() { a.end() > b.end() } else { is_named_first }
}

spec fn has_sample_during(run: Track, file: Recording) -> Bool {
  any sample in run.samples { file.start() <= sample.time <= file.end() }
}

spec fn differs_only_in_app_fields(a: Sample, b: Sample) -> Bool {
  a.time == b.time
    and a.distance == b.distance
    and a.heart_rate == b.heart_rate
    and a.extras.values == b.extras.values
    and a.extras.layout.fields == b.extras.layout.fields
    and a.extras.layout.order == b.extras.layout.order
}

pub fn Joined.to_file(self, kind: LapKind) -> List<u8> {
  // This holds because of the check below, which runs every time.
  claim if succeeds { reads_back_as(result, @track) }

  file = writer.write(activity.to_messages(@track, @details, @apps, kind))

  // The runner may well delete the originals, so a bug here mustn't go unnoticed.
  if not holds(file, @track) { panic("the joined file doesn't read back as the joined run") }
  file
}

fn holds(file: [u8], run: Track) -> Bool {
  claim if result { reads_back_as(file, run) }

  found = recording.from_file(file) catch _ { return false }
  [piece] = found.pieces else return false
  found.repairs == recording.Repairs {}
    and piece.samples == run.samples
    and pause_times(piece) == pause_times(run)
}

// A file doesn't say why it's paused, so the causes aren't compared.
spec fn reads_back_as(file: [u8], run: Track) -> Bool {
  recording.from_file(file) returns found
    and found.repairs == recording.Repairs {}
    and found.pieces.size == 1
    and found.pieces[0].samples == run.samples
    and found.pieces[0].pauses.size == run.pauses.size
    and every i, pause in found.pieces[0].pauses {
      pause.start == run.pauses[i].start and pause.end == run.pauses[i].end
    }
}

fn pause_times(run: Track) -> List<(Int, Int)> { run.pauses.map(pause => (pause.start, pause.end)) }
