// Joins two recordings, and makes the file that holds the result.
import ./activity
import ./apps { Apps }
import ./details { Details }
import ./fit/writer
import ./join
import ./laps { LapKind }
import ./recording { Recording }
import ./stopwatch { has_no_silence }
import ./track { Sample, Track }

// `overlap` is how many samples were left out, because an earlier piece covers their time.
pub data Joined { track: Track, details: Details, apps: Apps, overlap: Int }

pub data WouldBeLost {}

WouldBeLost is Shown {
  fn text(self) -> LogLine {
    "one recording falls between two samples of the other, and would be lost: a clock was wrong, or pieces were joined out of order"
  }
}

// The recordings may be in either order.
pub fn of(a: Recording, b: Recording) -> Joined {
  // The track is `join.all`'s, so all that's claimed of that holds here too.
  claim if succeeds {
    pool(a, b) returns pooled and join.all(pooled.pieces) returns run and result.track == run
  }

  claim if succeeds {
    result.overlap == sample_count(a) + sample_count(b) - result.track.samples.size
  }

  claim if succeeds {
    if starts_first(a, b) { has_details_of(result, a, b) } else { has_details_of(result, b, a) }
  }

  // Over five minutes without a sample never count as moving.
  claim if succeeds { has_no_silence(result.track) }

  // Neither file is lost whole: the joined run has a sample from the time of each.
  claim if succeeds {
    has_sample_during(result.track, a) and has_sample_during(result.track, b)
  }

  claim if fails {
    fails apps.TooManyApps
      or (pool(a, b) returns pooled
        and (join.all(pooled.pieces) fails
          or (join.all(pooled.pieces) returns run
            and not (has_sample_during(run, a) and has_sample_during(run, b)))))
  }

  Pool { pieces, apps: all_apps } = take pool(a, b)
  run = join.all(pieces)
  if is_lost(a, run) or is_lost(b, run) { fail WouldBeLost {} }

  (earlier, later) = if starts_first(a, b) {
    (a.details, b.details)
  } else {
    (b.details, a.details)
  }

  Joined {
    overlap: sample_count(a) + sample_count(b) - run.samples.size,
    track: run,
    details: earlier.filled_from(later),
    apps: all_apps,
  }
}

fn starts_first(a: Recording, b: Recording) -> Bool { join.goes_first(a.pieces[0], b.pieces[0]) }

fn sample_count(file: Recording) -> Int { file.pieces.sum(piece => piece.samples.size) }

fn is_lost(file: Recording, run: Track) -> Bool {
  not run.samples.any(sample => file.start() <= sample.time <= file.end())
}

// The pieces of both files, with one numbering of their apps.
data Pool { pieces: List<Track>, apps: Apps }

// The file that starts first keeps its numbers. The pieces stay as they were named, to settle ties.
fn pool(a: Recording, b: Recording) -> Pool fails apps.TooManyApps {
  spec given = a.pieces + b.pieces
  claim if succeeds {
    result.pieces.size == given.size and every i, piece in result.pieces {
      if (i < a.pieces.size) == starts_first(a, b) {
        piece == given[i]
      } else {
        is_renumbered(piece, given[i])
      }
    }
  }

  claim if succeeds {
    every piece in result.pieces { has_no_silence(piece) }
  }

  var all_apps = if starts_first(a, b) { a.apps } else { b.apps }
  pieces = if starts_first(a, b) {
    numbers = all_apps.merge(b.apps)
    a.pieces + b.pieces.map(piece => renumbered(piece, numbers))
  } else {
    numbers = all_apps.merge(a.apps)
    a.pieces.map(piece => renumbered(piece, numbers)) + b.pieces
  }

  Pool { pieces, apps: all_apps }
}

fn renumbered(take piece: Track, numbers: Map<u8, u8>) -> Track {
  claim is_renumbered(result, old piece)

  piece.edit_extras((edit extras) => extras.renumber_apps(field => {
    numbers.get(field.app) else panic("a recording only keeps the fields of its declared apps")
  }))

  piece
}

spec fn is_renumbered(piece: Track, plain: Track) -> Bool {
  piece.pauses == plain.pauses
    and piece.marks == plain.marks
    and piece.seams == plain.seams
    and piece.samples.size == plain.samples.size
    and every i, sample in piece.samples { differs_only_in_app_fields(sample, plain.samples[i]) }
}

spec fn has_details_of(whole: Joined, earlier: Recording, later: Recording) -> Bool {
  whole.details.file_id == (earlier.details.file_id else later.details.file_id)
    and whole.details.sport == (earlier.details.sport else later.details.sport)
    and whole.details.utc_offset == (earlier.details.utc_offset else later.details.utc_offset)
}

spec fn has_sample_during(run: Track, file: Recording) -> Bool {
  any sample in run.samples { file.start() <= sample.time <= file.end() }
}

spec fn differs_only_in_app_fields(a: Sample, b: Sample) -> Bool {
  a.time == b.time
    and a.distance == b.distance
    and a.heart_rate == b.heart_rate
    and a.extras.values == b.extras.values
    and a.extras.layout.fields == b.extras.layout.fields
    and a.extras.layout.order == b.extras.layout.order
}

pub fn Joined.to_file(self, kind: LapKind = :km) -> List<u8> {
  // This holds because of the check below, which runs every time.
  claim if succeeds { reads_back_as(result, @track) }

  file = writer.write(activity.to_messages(@track, @details, @apps, kind))

  // The runner may well delete the originals, so a bug here mustn't go unnoticed.
  if not holds(file, @track) { panic("the joined file doesn't read back as the joined run") }
  file
}

fn holds(file: [u8], run: Track) -> Bool {
  claim if result { reads_back_as(file, run) }

  found = recording.from_file(file) catch _ { return false }
  [piece] = found.pieces else return false
  found.repairs == recording.Repairs {}
    and piece.samples == run.samples
    and pause_times(piece) == pause_times(run)
}

// A file doesn't say why it's paused, so the causes aren't compared.
spec fn reads_back_as(file: [u8], run: Track) -> Bool {
  recording.from_file(file) returns found
    and found.repairs == recording.Repairs {}
    and found.pieces.size == 1
    and found.pieces[0].samples == run.samples
    and found.pieces[0].pauses.size == run.pauses.size
    and every i, pause in found.pieces[0].pauses {
      pause.start == run.pauses[i].start and pause.end == run.pauses[i].end
    }
}

fn pause_times(run: Track) -> List<(Int, Int)> { run.pauses.map(pause => (pause.start, pause.end)) }
