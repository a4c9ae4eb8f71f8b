// The laps that go in the joined file: one for each kilometer, or else the watch's own.
import ./climb { Altimeter, Climb }
import ./fit/profile { Code }
import ./fit/timestamps { Time }
import ./splits { Split }
import ./track { Mark, Track }

pub type LapKind = km | watch

pub data Lap { split: Split, climb: Climb?, trigger: Code? = none, intensity: Code? = none }

// `total` is the whole run, as one lap.
pub data Laps { list: List<Lap>, total: Lap }

pub fn of(run: Track, kind: LapKind) -> Laps {
  altimeter = Altimeter.new(run)
  Laps {
    list: match kind {
      :km => with_climbs(splits.by_kilometer(run), altimeter)
      :watch => by_watch(run, altimeter)
    },
    total: Lap {
      split: splits.whole_run(run),
      climb: altimeter.between(run.start() - 1, run.end()),
    },
  }
}

fn by_watch(run: Track, altimeter: Altimeter) -> List<Lap> {
  ends = lap_ends(run)
  var laps = with_climbs(splits.ending_at(run, ends.map(mark => mark.time)), altimeter)
  for at, mark in ends {
    laps[at].trigger = mark.trigger
    laps[at].intensity = mark.intensity
  }

  laps
}

// Returns the mark that ends each lap, in order.
fn lap_ends(run: Track) -> List<Mark> {
  claim every j in 0..result.size {
    every i in 0..j { result[i].time < result[j].time }
  }

  claim result.last()?.time == run.end() and run.start() <= result[0].time

  // No mark that can end a lap is lost.
  claim every mark in run.marks {
    if is_usable(mark, run) {
      any end in result { end.time == mark.time }
    }
  }

  // Each lap has the first such mark of its second. Only the last can have none.
  claim every end in result {
    if run.marks.first_where(mark => mark.time == end.time and is_usable(mark, run))
        is some(first) {
      end == first
    } else {
      end.time == run.end() and end.trigger == 7 and end.intensity is none
    }
  }

  var by_time = Map<Time, Mark>()
  for at, mark in run.marks {
    invariant every time: Time {
      by_time.get(time)
        == run.marks[..at].first_where(each => each.time == time and is_usable(each, run))
    }

    if can_end_a_lap(mark, run) and not by_time.has(mark.time) { by_time[mark.time] = mark }
  }

  if not by_time.has(run.end()) {
    by_time[run.end()] = Mark {
      time: run.end(),
      trigger: profile.session_end_trigger,
      intensity: none,
    }
  }

  by_time.values().sorted_by(mark => mark.time)
}

// A "session end" only closes its file, so the lap that a restart interrupted goes on.
fn can_end_a_lap(mark: Mark, run: Track) -> Bool {
  mark.time > run.start()
    and (mark.trigger != profile.session_end_trigger or mark.time == run.end())
}

// As with heart rates, a sample on a mark belongs to the lap that ends there, and the first lap has
// those at its start too.
fn with_climbs(stretches: [Split], altimeter: Altimeter) -> List<Lap> {
  var laps = List<Lap>()
  for at, split in stretches {
    after = if at == 0 { split.from.time - 1 } else { split.from.time }
    laps.push(Lap { split, climb: altimeter.between(after, split.to.time) })
  }

  laps
}

spec fn is_usable(mark: Mark, run: Track) -> Bool {
  mark.time != run.start() and if mark.trigger == 7 { mark.time == run.end() }
}
