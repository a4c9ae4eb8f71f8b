# Notes

## Open questions
- **Is a fall within a dip judged by itself?** I took it that it is: its "old level" is the reading
  just before it, and "the piece" runs on to the next silence. So of 900, 200, 0, 100, 200 and
  903 m, the fall to 200 is a dip, but the fall to 0 is a restart, and the run is 1,803 m. Holding
  the whole dip would give 903 m, but would also hide true restarts within what only looks like one.
- **Does rule 16 cover a pause that has samples inside it, and is listed before or after them all?**
  As before, it's only believed if the whole timer is listed there. So one more event elsewhere in
  the file makes its dates count as wrong, with a warning. Believing it would let a last stop with a
  wrong date pause real running.

## Rules that must always hold
1. Every sample that's kept has exactly the time at which my watch took it.
2. My distance never goes down, and it doesn't grow while nothing was recording.
3. No stretch of my run is lost at a join, and none is counted twice.
4. A missing heart rate stays missing. It's never written as zero, and never lowers an average.
5. Time that wasn't recorded is shown as a pause, and my splits add up to my run.
6. The joined file is a valid recording, written whole or not at all, and never over an original.
7. A false reading gives the same run as a missing one.
8. Over five minutes of running timer without a sample never count as moving, or add distance.
9. My laps add up to my run in distance, time and climb.
10. Height gained or lost in a pause or across a restart never counts as climb.
11. The choice of laps changes no sample, split, pause or total.
12. Unless pieces tie, the order in which I name the files changes neither the joined file nor the
    tables.
13. Two files give the same joined file and tables as when only two could be named, unless one has
    an odometer that restarts, or blank storage or a timer that was then misread.
14. No file of mine is replaced unless I ask for that.
15. Nothing that comes after blank storage changes my run.
16. A pause with the right dates is never lost or shortened because of another pause.

## Other rules
Reading
- Two files or more have to be named. With fewer, nothing is read.
- Files are read in the order named, and their warnings come in that order. The first that can't be
  read or is refused ends the command, and nothing is saved.
- A file with no size in its header, or that ends before its checksum, is unfinished. It's read up
  to the first message that's incomplete, makes no sense or runs into blank storage (0x00 or 0xff).
  - Blank storage is any mix of those at the end, or 512 of one of them in a row anywhere. The file
    is read as though it ended with the first such stretch, and the rest counts as bytes left out.
  - Its last message is also left out if the 0xff bytes that end the file begin within a field.
- A finished file is refused if its checksum is wrong or a message makes no sense. Anything after
  the checksum, even a chained FIT file, is left out with a warning.
- A file is refused if it isn't an activity, has no sample with a date, or has something other than
  an unsigned number in a field that the program has to interpret. In a height or a lap's field,
  that only counts as missing. An unsigned number is FIT's enum, uint8, uint16 or uint32.
- A sample with no time, or one from before the watch's clock was set, is left out with a warning.
- If the clock jumps, the fewest samples are left out that leave the rest in order, with a warning.
  Of equal choices, it's the one that ends earliest and then starts latest. Samples of one recording
  may share a second.
- If a timer event has no date, or one that's out of order with the samples around it in the file, a
  stop counts from the sample before it and a start from the one after it, with a warning. But a
  pause with no sample inside it is believed, and so is a timer that's listed wholly before or after
  the samples. There, a start with no date still ends a stop, which leaves no pause and a warning.
  A stop with no date is ignored there, and before the first sample.
- Pauses may be listed in any order. Those that overlap are listed as one, but not those that only
  touch. A stop while the timer is already stopped also begins a pause, up to the next start, if
  those two dates are believed.
- After those steps, over 300 seconds of running timer between neighboring samples is a restart,
  with one warning for the file. The pieces are separate recordings, each with its own odometer.
  None of the time between two of them is recorded, even if the timer was stopped for part of it.
- A reading is false if it's more than 100 m above its recording's next, and the previous one is no
  higher than that next one. Its sample stays, without a distance, with a warning. This is judged
  between silences, before any is held, and the first and last readings there are never false.
- Then a fall of over 100 m from one reading to the next is a restart too, with one warning for the
  file. The new piece begins at the lower reading's sample. But it's only a dip if the first later
  reading at or above the higher one, before any silence, is over 100 m above the reading before it.
- A distance that still falls is held at its highest value until it recovers, with a warning.
- A heart rate of zero, or of over 254, counts as missing.

Joining
- The pieces of all the files are joined in order of start. Of two that start together, the longer
  counts as the earlier, or else the one from the file named first.
- A recording that ends within another adds no samples, even during the other's pauses. There's one
  overlap note, which counts the unused samples of all the files.
- A piece may go unused. But a join is refused if it would have no sample from the time of a whole
  file, which is from that file's first sample to its last. The message names the first such file
  that was given.
- If the earlier recording has no distances, its samples from the later one's first reading to its
  last take them from the later odometer, even if the later one ends within it. The first of them
  has the run's distance so far, or zero.
- But if the run already has a reading at or after the later one's first, from a third recording,
  only the samples after the run's last reading take distances. They carry on from that reading.
- After an overlap, the distance carries on by the later odometer from the time of the earlier one's
  last reading.
- Between two readings, the later odometer is interpolated by its own moving time, rounding down to
  a centimeter. If there's no moving time between them, it goes by the clock.
- The run lasts from its first sample to its last. Any gap between the recordings is a pause, even
  one of a second. Within a recording only a stopped timer is, and the watch's distance stands.
- A run of over 49 days or 42,949 km is refused, since FIT can't hold its totals.

Splits
- Splits end at whole kilometers of the odometer, timed to the nearest second at an even pace
  between readings. The total distance is from the first reading to the last.
- A heart rate is the plain mean of the samples' readings, without those taken inside a pause.

The watch's laps, with `--laps watch`
- Each lap in a file gives a mark at its start time plus its elapsed time, rounded down to a second,
  or at its timestamp if it lacks either. Then, in this order:
  - A mark belongs to the latest piece of its own file that starts at or before it. If it has no
    time or no such piece, it's left out, with one warning for the file.
  - A mark after its piece's last sample moves back to that sample.
  - It's unused if it's at the run's first second, or at or before the last sample of a piece that's
    joined earlier.
  - One whose trigger is "session end" is unused unless it's at the run's last second.
  - Of those left in one second, the first in the file counts.
- Laps run from the first sample, through each mark, to the last sample. Each keeps the trigger and
  intensity of the mark that ends it. If no mark ends the last, its trigger is "session end".
- Times and heart rates follow the splits' rules. The distance at a mark is the joined odometer's,
  interpolated as in an overlap, or its nearest reading if it has none on one side. The watch's own
  totals aren't used.

Speed and climb, of either kind of lap and of the session
- The speed is distance over moving time, rounded down to a millimeter a second. It's missing if the
  run has no distances, or there's no moving time.
- A sample's height is its enhanced altitude, or else its plain one. Samples with neither are
  skipped, and so are those strictly inside a pause.
- The first height is the reference. A height 3 m or more from the reference adds the whole
  difference to the ascent or descent, and becomes the reference.
- The first height after any pause, or from another piece, is a new reference and adds nothing.
- A lap's ascent is the run's at its end less the run's at its start, each rounded down to a meter.
  So is its descent. A sample belongs to the same lap as for heart rates.
- A lap or run with no heights, other than skipped ones, has neither figure.

The joined file
- A speed, ascent, descent, trigger, intensity or count of laps that FIT can't hold is missing.
- Without `--replace`, a file that takes the output's name during the join is left alone too, with
  the same message and exit code. A device, or a link that leads to nothing yet, needs no option.
- The watch, the sport and the time zone each come from the earliest file that has one. Files rank
  as their first pieces do. The sport is running unless a recording says otherwise.
- Samples lose their running totals of calories, cycles and power, which would restart at the join,
  and any app field that their file didn't describe.
- If a file declares one app number or app field twice, the last declaration is used throughout.
- A packed speed and distance, as older watches write, becomes a plain speed and distance. It counts
  on from the latest plain distance, if there is one.
- The gap is written as a stopped timer, so that's how it's listed if the file is joined again.
