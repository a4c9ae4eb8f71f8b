// The laps that go in the joined file: one for each kilometer, or else the watch's own.
import ./climb { Altimeter, Climb }
import ./fit/profile { Code }
import ./splits { Split }
import ./track { Mark, Track }

pub type LapKind = km | watch

pub data Lap { split: Split, climb: Climb?, trigger: Code? = none, intensity: Code? = none }

// `total` is the whole run, as one lap.
pub data Laps { list: List<Lap>, total: Lap }

pub fn of(run: Track, kind: LapKind) -> Laps {
  altimeter = Altimeter.new(run)
  Laps {
    list: match kind {
      :km => with_climbs(splits.by_kilometer(run), altimeter)
      :watch => by_watch(run, altimeter)
    },
    total: Lap {
      split: splits.whole_run(run),
      climb: altimeter.between(run.start() - 1, run.end()),
    },
  }
}

fn by_watch(run: Track, altimeter: Altimeter) -> List<Lap> {
  ends = lap_ends(run)
  var laps = with_climbs(splits.ending_at(run, ends.map(mark => mark.time)), altimeter)
  for at, mark in ends {
    laps[at].trigger = mark.trigger
    laps[at].intensity = mark.intensity
  }

  laps
}

// Returns the mark that ends each lap, in order.
fn lap_ends(run: Track) -> List<Mark> {
  var marks = run.marks.filter(mark => can_end_a_lap(mark, run))
  marks.push(Mark { time: run.end(), trigger: profile.session_end_trigger, intensity: none })

  // The sort is stable, so the first in the file is kept of those in one second, and the mark that
  // was just added only if the watch had none there.
  marks.sort_by(mark => mark.time)
  marks.dedup_by(mark => mark.time)
  marks
}

// A "session end" only closes its file, so the lap that a restart interrupted goes on.
fn can_end_a_lap(mark: Mark, run: Track) -> Bool {
  mark.time > run.start()
    and (mark.trigger != profile.session_end_trigger or mark.time == run.end())
}

// As with heart rates, a sample on a mark belongs to the lap that ends there, and the first lap has
// those at its start too.
fn with_climbs(stretches: [Split], altimeter: Altimeter) -> List<Lap> {
  var laps = List<Lap>()
  for at, split in stretches {
    after = if at == 0 { split.from.time - 1 } else { split.from.time }
    laps.push(Lap { split, climb: altimeter.between(after, split.to.time) })
  }

  laps
}
