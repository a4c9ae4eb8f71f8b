// The laps that go in the joined file: one for each kilometer, or else the watch's own.
import ./climb { Altimeter, Climb }
import ./fit/profile { Code }
import ./fit/timestamps { Time }
import ./odometer { shown_at }
import ./splits { Split }
import ./track { Mark, Track }

pub type LapKind = km | watch

pub data Lap { split: Split, climb: Climb?, trigger: Code? = none, intensity: Code? = none }

// `total` is the whole run, as one lap.
pub data Laps { list: List<Lap>, total: Lap }

pub fn of(run: Track, kind: LapKind) -> Laps {
  // The total is the same whichever kind of lap is chosen.
  claim result.total.split == splits.whole_run(run)
  claim has_climb_of(result.total, Altimeter.new(run), true)

  // The laps add up to the run in distance, time and climb.
  claim splits.divides(result.list.map(lap => lap.split), run)
  claim have_climbs_of(result.list, Altimeter.new(run))
  claim result.list.sum(lap => lap.climb?.up else 0) == (result.total.climb?.up else 0)
  claim result.list.sum(lap => lap.climb?.down else 0) == (result.total.climb?.down else 0)

  claim match kind {
    :km => result.list.map(lap => lap.split) == splits.by_kilometer(run)
    :watch => end_at(result.list, lap_ends(run), run)
  }

  altimeter = Altimeter.new(run)
  list = match kind {
    :km => with_climbs(splits.by_kilometer(run), altimeter)
    :watch => by_watch(run, altimeter)
  }

  proof climbs_add_up(list, altimeter)
  Laps {
    list,
    total: Lap {
      split: splits.whole_run(run),
      climb: altimeter.between(run.start() - 1, run.end()),
    },
  }
}

fn by_watch(run: Track, altimeter: Altimeter) -> List<Lap> {
  claim splits.divides(result.map(lap => lap.split), run) and have_climbs_of(result, altimeter)
  claim end_at(result, lap_ends(run), run)

  ends = lap_ends(run)
  var laps = with_climbs(splits.ending_at(run, ends.map(mark => mark.time)), altimeter)
  spec plain = laps
  for at, mark in ends {
    invariant laps.map(lap => lap.split) == plain.map(lap => lap.split)

    laps[at].trigger = mark.trigger
    laps[at].intensity = mark.intensity
  }

  laps
}

// Returns the mark that ends each lap, in order.
fn lap_ends(run: Track) -> List<Mark> {
  claim every j in 0..result.size {
    every i in 0..j { result[i].time < result[j].time }
  }

  claim result.last()?.time == run.end() and run.start() <= result[0].time

  // No mark that can end a lap is lost.
  claim every mark in run.marks {
    if is_usable(mark, run) {
      any end in result { end.time == mark.time }
    }
  }

  // Each lap has the first such mark of its second. Only the last can have none.
  claim every end in result {
    if run.marks.first_where(mark => mark.time == end.time and is_usable(mark, run))
        is some(first) {
      end == first
    } else {
      end.time == run.end() and end.trigger == 7 and end.intensity is none
    }
  }

  var by_time = Map<Time, Mark>()
  for at, mark in run.marks {
    invariant every time: Time {
      by_time.get(time)
        == run.marks[..at].first_where(each => each.time == time and is_usable(each, run))
    }

    if can_end_a_lap(mark, run) and not by_time.has(mark.time) { by_time[mark.time] = mark }
  }

  if not by_time.has(run.end()) {
    by_time[run.end()] = Mark {
      time: run.end(),
      trigger: profile.session_end_trigger,
      intensity: none,
    }
  }

  by_time.values().sorted_by(mark => mark.time)
}

// A "session end" only closes its file, so the lap that a restart interrupted goes on.
fn can_end_a_lap(mark: Mark, run: Track) -> Bool {
  mark.time > run.start()
    and (mark.trigger != profile.session_end_trigger or mark.time == run.end())
}

// As with heart rates, a sample on a mark belongs to the lap that ends there, and the first lap has
// those at its start too.
fn with_climbs(stretches: [Split], altimeter: Altimeter) -> List<Lap> {
  claim result.map(lap => lap.split) == stretches and have_climbs_of(result, altimeter)

  var laps = List<Lap>()
  for at, split in stretches {
    after = if at == 0 { split.from.time - 1 } else { split.from.time }
    laps.push(Lap { split, climb: altimeter.between(after, split.to.time) })
  }

  laps
}

spec fn is_usable(mark: Mark, run: Track) -> Bool {
  mark.time != run.start() and if mark.trigger == 7 { mark.time == run.end() }
}

spec fn end_at(laps: [Lap], marks: [Mark], run: Track) -> Bool {
  laps.size == marks.size and every i, lap in laps {
    lap.split.to.time == marks[i].time
      and lap.split.to.distance == shown_at(run, marks[i].time)
      and lap.trigger == marks[i].trigger
      and lap.intensity == marks[i].intensity
  }
}

spec fn have_climbs_of(laps: [Lap], altimeter: Altimeter) -> Bool {
  every i, lap in laps { has_climb_of(lap, altimeter, i == 0) }
}

spec fn has_climb_of(lap: Lap, altimeter: Altimeter, is_first: Bool) -> Bool {
  (after, end) = (lap.split.from.time - (if is_first { 1 } else { 0 }), lap.split.to.time)
  (lap.climb is not none) == altimeter.has_heights(after, end)
    and (lap.climb?.up else 0) == altimeter.up_by(end) - altimeter.up_by(after)
    and (lap.climb?.down else 0) == altimeter.down_by(end) - altimeter.down_by(after)
}

proof fn climbs_add_up(laps: [Lap], altimeter: Altimeter) {
  require laps.size > 0, have_climbs_of(laps, altimeter)
  require every i in 1..laps.size { laps[i].split.from == laps[i - 1].split.to }

  spec after = laps[0].split.from.time - 1
  spec end = laps[laps.size - 1].split.to.time
  claim laps.sum(lap => lap.climb?.up else 0) == altimeter.up_by(end) - altimeter.up_by(after)
  claim laps.sum(lap => lap.climb?.down else 0) == altimeter.down_by(end) - altimeter.down_by(after)

  decreases laps.size

  if laps.size > 1 { climbs_add_up(laps[..laps.size - 1], altimeter) }
}
