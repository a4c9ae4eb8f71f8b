// The laps that go in the joined file.
import ./climb { Altimeter, Climb }
import ./splits { Split }
import ./track { Track }

pub data Lap { split: Split, climb: Climb? }

// `total` is the whole run, as one lap.
pub data Laps { list: List<Lap>, total: Lap }

pub fn of(run: Track) -> Laps {
  altimeter = Altimeter.new(run)
  Laps {
    list: with_climbs(splits.by_kilometer(run), altimeter),
    total: Lap {
      split: splits.whole_run(run),
      climb: altimeter.between(run.start() - 1, run.end()),
    },
  }
}

// As with heart rates, a sample on a mark belongs to the lap that ends there, and the first lap has
// those at its start too.
fn with_climbs(stretches: [Split], altimeter: Altimeter) -> List<Lap> {
  var laps = List<Lap>()
  for at, split in stretches {
    after = if at == 0 { split.from.time - 1 } else { split.from.time }
    laps.push(Lap { split, climb: altimeter.between(after, split.to.time) })
  }

  laps
}
