// Joins two recordings, and makes the file that holds the result.
import ./activity
import ./apps { Apps }
import ./details { Details }
import ./fit/writer
import ./join
import ./recording { Recording }
import ./track { Track }

// `overlap` is how many of the later recording's samples were left out.
pub data Joined { track: Track, details: Details, apps: Apps, overlap: Int }

// The recordings may be in either order.
pub fn of(take a: Recording, take b: Recording) -> Joined {
  if join.goes_first(a.track, b.track) { in_order(a, b) } else { in_order(b, a) }
}

fn in_order(earlier: Recording, take later: Recording) -> Joined {
  var all_apps = earlier.apps
  numbers = all_apps.merge(later.apps)
  later.track.edit_extras((edit extras) => extras.renumber_apps(field => {
    numbers.get(field.app) else panic("a recording only keeps the fields of its declared apps")
  }))

  Joined {
    track: join.join(earlier.track, later.track),
    details: earlier.details.filled_from(later.details),
    apps: all_apps,
    overlap: join.overlap(earlier.track, later.track),
  }
}

pub fn Joined.to_file(self) -> List<u8> {
  file = writer.write(activity.to_messages(@track, @details, @apps))

  // The runner may well delete the originals, so a bug here mustn't go unnoticed.
  if not holds(file, @track) { panic("the joined file doesn't read back as the joined run") }
  file
}

fn holds(file: [u8], run: Track) -> Bool {
  found = recording.from_file(file) catch _ { return false }
  found.repairs == recording.Repairs {}
    and found.track.samples == run.samples
    and pause_times(found.track) == pause_times(run)
}

fn pause_times(run: Track) -> List<(Int, Int)> { run.pauses.map(pause => (pause.start, pause.end)) }
