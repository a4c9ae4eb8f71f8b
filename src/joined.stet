// Joins two recordings, and makes the file that holds the result.
import ./activity
import ./apps { Apps }
import ./details { Details }
import ./fit/writer
import ./join
import ./recording { Recording }
import ./stopwatch { has_no_silence }
import ./track { Sample, Track }

// `overlap` is how many of the later recording's samples were left out.
pub data Joined { track: Track, details: Details, apps: Apps, overlap: Int }

pub data WouldBeLost {}

WouldBeLost is Shown {
  fn text(self) -> LogLine {
    "one recording falls between two samples of the other, and would be lost: a clock was wrong, or pieces were joined out of order"
  }
}

// The recordings may be in either order.
pub fn of(a: Recording, b: Recording) -> Joined {
  spec earlier = if join.goes_first(a.track, b.track) { a } else { b }
  spec later = if join.goes_first(a.track, b.track) { b } else { a }
  claim if succeeds { is_made_from(result, earlier, later) }

  // Over five minutes without a sample never count as moving.
  claim if succeeds { has_no_silence(result.track) }

  // Neither recording is lost whole: the joined run has a sample from the time of each.
  claim if succeeds {
    has_sample_during(result.track, a.track) and has_sample_during(result.track, b.track)
  }

  claim if fails {
    fails apps.TooManyApps
      or join.join(earlier.track, later.track) fails
      or (later.track.end() < earlier.track.end()
        and not has_sample_during(earlier.track, later.track))
  }

  if join.goes_first(a.track, b.track) { in_order(a, b) } else { in_order(b, a) }
}

fn in_order(earlier: Recording, later: Recording) -> Joined {
  if later.track.falls_between_samples_of(earlier.track) { fail WouldBeLost {} }

  var all_apps = earlier.apps
  numbers = all_apps.merge(later.apps)

  var run = join.join(earlier.track, later.track)
  spec plain = run
  run.edit_extras(earlier.track.samples.size, (edit extras) => extras.renumber_apps(field => {
    numbers.get(field.app) else panic("a recording only keeps the fields of its declared apps")
  }))

  Joined {
    track: run,
    details: earlier.details.filled_from(later.details),
    apps: all_apps,
    overlap: join.overlap(earlier.track, later.track),
  }
}

// The track is `join.join`'s, so all that's claimed of that holds here too, app fields aside.
spec fn is_made_from(whole: Joined, earlier: Recording, later: Recording) -> Bool {
  seam = earlier.track.samples.size
  earlier.track.start() <= later.track.start()
    and join.join(earlier.track, later.track) returns plain
    and whole.track.pauses == plain.pauses
    and whole.track.samples.size == plain.samples.size
    and whole.track.samples[..seam] == earlier.track.samples
    and (every i, sample in whole.track.samples {
      differs_only_in_app_fields(sample, plain.samples[i])
    })
    and whole.overlap == seam + later.track.samples.size - whole.track.samples.size
    and whole.details.file_id == (earlier.details.file_id else later.details.file_id)
    and whole.details.sport == (earlier.details.sport else later.details.sport)
    and whole.details.utc_offset == (earlier.details.utc_offset else later.details.utc_offset)
}

spec fn has_sample_during(run: Track, piece: Track) -> Bool {
  any sample in run.samples { piece.start() <= sample.time <= piece.end() }
}

spec fn differs_only_in_app_fields(a: Sample, b: Sample) -> Bool {
  a.time == b.time
    and a.distance == b.distance
    and a.heart_rate == b.heart_rate
    and a.extras.values == b.extras.values
    and a.extras.layout.fields == b.extras.layout.fields
    and a.extras.layout.order == b.extras.layout.order
}

pub fn Joined.to_file(self) -> List<u8> {
  // This holds because of the check below, which runs every time.
  claim if succeeds { reads_back_as(result, @track) }

  file = writer.write(activity.to_messages(@track, @details, @apps))

  // The runner may well delete the originals, so a bug here mustn't go unnoticed.
  if not holds(file, @track) { panic("the joined file doesn't read back as the joined run") }
  file
}

fn holds(file: [u8], run: Track) -> Bool {
  claim if result { reads_back_as(file, run) }

  found = recording.from_file(file) catch _ { return false }
  found.repairs == recording.Repairs {}
    and found.track.samples == run.samples
    and pause_times(found.track) == pause_times(run)
}

// A file doesn't say why it's paused, so the causes aren't compared.
spec fn reads_back_as(file: [u8], run: Track) -> Bool {
  recording.from_file(file) returns found
    and found.repairs == recording.Repairs {}
    and found.track.samples == run.samples
    and found.track.pauses.size == run.pauses.size
    and every i, pause in found.track.pauses {
      pause.start == run.pauses[i].start and pause.end == run.pauses[i].end
    }
}

fn pause_times(run: Track) -> List<(Int, Int)> { run.pauses.map(pause => (pause.start, pause.end)) }
