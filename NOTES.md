# Notes

## Rules that must always hold
1. Every sample that's kept has exactly the time at which my watch took it.
2. My distance never goes down, and it doesn't grow while nothing was recording.
3. No stretch of my run is lost at a join, and none is counted twice.
4. A missing heart rate stays missing. It's never written as zero, and never lowers an average.
5. Time that wasn't recorded is shown as a pause. So over five minutes of running timer without a
   sample never count as moving, or add distance.
6. A pause with the right dates is never lost or shortened because of another pause.
7. My splits and my laps add up to my run in distance and time, and my laps in climb too.
8. Height gained or lost in a pause or across a restart never counts as climb.
9. A false reading gives the same run as a missing one.
10. Nothing that comes after blank storage changes my run.
11. The choice of laps changes no sample, split, pause or total.
12. Unless pieces tie, the order in which I name the files changes neither the joined file nor the
    tables.
13. The joined file is a valid recording, written whole or not at all. It never replaces an
    original, and replaces another file of mine only if I ask for that.

## Other rules
These add to SPEC.md and README.md. A *reading* is a sample's distance, and a *piece* is a whole
file, or the part of one between restarts.

Reading a file
- With fewer than two files, nothing is read. Otherwise they're read, and warned of, in the order
  named. The first that can't be read or is refused ends the command, and nothing is saved.
- A file with no size in its header, or that ends before its checksum, is cut off. It's read up to
  the first message that's incomplete, makes no sense or runs into blank storage. All that follows
  counts as bytes left out.
- Any other file is refused if its checksum is wrong or a message makes no sense. Anything after the
  checksum, even a chained FIT file, is left out with a warning.
- A file is refused if it isn't an activity, has no sample with a date, or has something other than
  an unsigned number in a field that the program has to interpret. In a height or a lap's field,
  that only counts as missing. An unsigned number is FIT's enum, uint8, uint16 or uint32.
- A sample with no time, or one from before the watch's clock was set, is left out with a warning.
- If the clock jumps, the fewest samples are left out that leave the rest in order, with a warning.
  Of equal choices, it's the one that ends earliest and then starts latest. Samples of one recording
  may share a second.
- A heart rate of zero, or of over 254, counts as missing.
- A packed speed and distance, as older watches write, becomes a plain speed and distance. It counts
  on from the latest plain distance, if there is one.

The timer
- A pause lasts from the timer's first stop to its next start. One with no sample inside it is
  believed, wherever it's listed. A further stop also begins a pause, up to that start, if those two
  dates are believed.
- If a pause's dates aren't believed, each is kept if it's in order with the samples around it in
  the file. Otherwise, or if it's missing, a stop counts from the sample before it and a start from
  the one after it, with a warning.
- A stop with no date is ignored before the first sample, and in a timer that's listed wholly before
  or after the samples. In such a timer, a start with no date still ends a stop, which leaves no
  pause and a warning.
- Pauses may be listed in any order. Those that overlap are listed as one, but not those that only
  touch.

Restarts and the odometer, in this order, once the pauses are known
- A silence is over 300 seconds of running timer between neighboring samples. None of the time
  between the pieces on either side is recorded, even if the timer was stopped for part of it.
- A reading is false if it's more than 100 m above the next, and the previous one is no higher than
  that next one. Its sample stays, without a distance, with a warning. This is judged between
  silences, so the first and last readings there are never false. A false reading isn't the previous
  one of the next, so of 0, 20,000, 10,000 and 9 m, both in the middle are false.
- A fall of over 100 m is only a dip if the first later reading at or above the higher one, before
  any silence, is over 100 m above the reading before it. If it's a restart, the new piece begins at
  the lower reading's sample.
- A distance that still falls is held at its highest value until it recovers, with a warning.
- A file gets one warning for all its silences, and one for all its odometer's restarts.

Joining
- The pieces of all the files are joined in order of start. Of two that start together, the longer
  counts as the earlier, or else the one from the file named first.
- A recording that ends within another adds no samples, even during the other's pauses. There's one
  overlap note, which counts the unused samples of all the files.
- A piece may go unused. A file only counts as lost if the run has no sample from that file's first
  sample to its last. If several are lost, the message names the first that was given.
- If the earlier recording has no distances, its samples from the later one's first reading to its
  last take them from the later odometer, even if the later one ends within it. But if the run
  already has a reading in or after that time, from a third recording, only the samples after the
  run's last reading take distances, and they carry on from it.
- After an overlap, the distance carries on by the later odometer from the time of the earlier one's
  last reading.
- Between two readings, the later odometer is interpolated by its own moving time, rounding down to
  a centimeter. If there's no moving time between them, it goes by the clock.
- The run lasts from its first sample to its last. Any gap between the pieces is a pause, even one
  of a second. Within a piece only a stopped timer is, and the watch's distance stands.
- A run of over 49 days or 42,949 km is refused, since FIT can't hold its totals.

Splits
- Splits end at whole kilometers of the odometer, timed to the nearest second at an even pace
  between readings. The total distance is from the first reading to the last.
- A heart rate is the plain mean of the samples' readings, without those taken inside a pause.

The watch's laps, with `--laps watch`
- Each lap in a file gives a mark at its start time plus its elapsed time, rounded down to a second,
  or at its timestamp if it lacks either. Then, in this order:
  - A mark belongs to the latest piece of its own file that starts at or before it. If it has no
    time or no such piece, it's left out, with one warning for the file.
  - A mark after its piece's last sample moves back to that sample.
  - It's unused if it's at the run's first second, or at or before the last sample of a piece that's
    joined earlier.
  - One whose trigger is "session end" is unused unless it's at the run's last second.
  - Of those left in one second, the first in the file counts.
- Laps run from the first sample, through each mark, to the last sample. Each keeps the trigger and
  intensity of the mark that ends it. If no mark ends the last, its trigger is "session end".
- Times and heart rates follow the splits' rules. The distance at a mark is the joined odometer's,
  interpolated as in an overlap, or its nearest reading if it has none on one side.

Speed and climb, of either kind of lap and of the session
- The speed is distance over moving time, rounded down to a millimeter a second. It's missing if the
  run has no distances, or there's no moving time.
- A sample's height is its enhanced altitude, or else its plain one. Samples with neither are
  skipped, and so are those strictly inside a pause. A lap or run that's left with no heights has no
  ascent or descent.
- The first height is the reference, and so is the first after any pause or from another piece. A
  height 3 m or more from the reference adds the whole difference to the ascent or descent, and
  becomes the reference.
- A lap's ascent is the run's at its end less the run's at its start, each rounded down to a meter.
  So is its descent. A sample belongs to the same lap as for heart rates.

The joined file
- A trigger, intensity or count of laps that FIT can't hold is missing.
- Without `--replace`, a file that takes the output's name during the join is left alone too, with
  the same message and exit code. A device, or a link that leads to nothing yet, needs no option.
- The watch, the sport and the time zone each come from the earliest file that has one. Files rank
  as their first pieces do. The sport is running unless a recording says otherwise.
- Samples lose their running totals of calories, cycles and power, which would restart at the join,
  and any app field that their file didn't describe.
- If a file declares one app number or app field twice, the last declaration is used throughout.
