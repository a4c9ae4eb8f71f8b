// Joins two recordings, and makes the file that holds the result.
import ./activity
import ./details { Details }
import ./fit/writer
import ./join
import ./recording { Recording }
import ./track { Track }

// `overlap` is how many of the later recording's samples were left out.
pub data Joined { track: Track, details: Details, overlap: Int }

// The recordings may be in either order.
pub fn of(a: Recording, b: Recording) -> Joined {
  if join.goes_first(a.track, b.track) { in_order(a, b) } else { in_order(b, a) }
}

fn in_order(earlier: Recording, later: Recording) -> Joined {
  Joined {
    track: join.join(earlier.track, later.track),
    details: earlier.details.filled_from(later.details),
    overlap: join.overlap(earlier.track, later.track),
  }
}

pub fn Joined.to_file(self) -> List<u8> {
  file = writer.write(activity.to_messages(@track, @details))

  // The runner may well delete the originals, so a bug here mustn't go unnoticed.
  if not holds(file, @track) { panic("the joined file doesn't read back as the joined run") }
  file
}

fn holds(file: [u8], run: Track) -> Bool {
  found = recording.from_file(file) catch _ { return false }
  found.repairs == recording.Repairs {}
    and found.track.samples == run.samples
    and pause_times(found.track) == pause_times(run)
}

fn pause_times(run: Track) -> List<(Int, Int)> { run.pauses.map(pause => (pause.start, pause.end)) }
