# Notes

## Open questions
- **Should an earlier recording that has some distances be filled in too?** It isn't: "has no
  distances" is taken to mean none at all, and otherwise it wins the overlap. So if its odometer
  goes quiet, and the later one has no reading after the earlier one's end, that stretch isn't
  counted, though rule 3 could be read to ask for it.
- **Should a filled-in recording count what falls between its samples at either end?** It doesn't,
  since its first filled sample has the distance so far. So if it has no sample at the later one's
  first or last reading, up to one wait between its samples goes uncounted at that end.
- **Is a false reading the "previous one" of the reading after it?** It isn't taken to be, because
  of rule 7. So of 0, 20,000, 10,000 and 9 m, both in the middle are false. By the readings strictly
  as recorded, the 10,000 would stay.
- **What of a file that mixes packed and plain distances?** Packed ones are unpacked first, counting
  forward through the whole file. So those just after a false plain reading inherit its error, and
  hide it. And if a piece begins with packed ones and has a plain one later, the step to that one
  can be out by a multiple of 256 m.

## Rules that must always hold
1. Every sample that's kept has exactly the time at which my watch took it.
2. My distance never goes down, and it doesn't grow while nothing was recording.
3. No stretch of my run is lost at a join, and none is counted twice.
4. A missing heart rate stays missing. It's never written as zero, and never lowers an average.
5. Time that wasn't recorded is shown as a pause, and my splits add up to my run.
6. The joined file is a valid recording, written whole or not at all, and never over an original.
7. A false reading gives the same run as a missing one.
8. Over five minutes of running timer without a sample never count as moving, or add distance.

## Other rules
Reading
- A file with no size in its header, or that ends before its checksum, is unfinished. It's read up
  to the first message that's incomplete, makes no sense or runs into blank storage (0x00 or 0xff).
- A finished file is refused if its checksum is wrong or a message makes no sense. Anything after
  the checksum, even a chained FIT file, is left out with a warning.
- A file is refused if it isn't an activity, has no sample with a date, or has something other than
  an unsigned number in a field that the program has to interpret.
- A sample with no time, or one from before the watch's clock was set, is left out with a warning.
- If the clock jumps, the fewest samples are left out that leave the rest in order, with a warning.
  Of equal choices, it's the one that ends earliest and then starts latest. Samples of one recording
  may share a second.
- If a timer event has no date, or one that's out of order with the samples around it in the file, a
  stop counts from the sample before it and a start from the one after it, with a warning. But a
  pause with no sample inside it is believed, and so is a timer that's listed wholly before or after
  the samples. A stop with no date, before the first sample, is ignored.
- After those steps, over 300 seconds of running timer between neighboring samples is a restart,
  with one warning for the file. The pieces are separate recordings, each with its own odometer.
  None of the time between two of them is recorded, even if the timer was stopped for part of it.
- A reading is false if it's more than 100 m above its recording's next, and the previous one is no
  higher than that next one. Its sample stays, without a distance, with a warning. This is judged
  before any is held, and a recording's first and last readings are never false.
- A distance that still falls is held at its highest value until it recovers, with a warning.
- A heart rate of zero, or of over 254, counts as missing.

Joining
- All the pieces of both files are joined in order of start. Of two that start together, the longer
  counts as the earlier, or else the one from the first named file.
- A recording that ends within another adds no samples, even during the other's pauses. The overlap
  note counts the unused samples of all pieces.
- A piece may go unused. But a join is refused if it would have no sample from the time of a whole
  file, which is from that file's first sample to its last.
- If the earlier recording has no distances, its samples from the later one's first reading to its
  last take them from the later odometer, even if the later one ends within it. The first of them
  has the run's distance so far, or zero.
- After an overlap, the distance carries on by the later odometer from the time of the earlier one's
  last reading.
- Between two readings, the later odometer is interpolated by its own moving time, rounding down to
  a centimeter. If there's no moving time between them, it goes by the clock.
- The run lasts from its first sample to its last. Any gap between the recordings is a pause, even
  one of a second. Within a recording only a stopped timer is, and the watch's distance stands.
- A run of over 49 days or 42,949 km is refused, since FIT can't hold its totals.

Splits
- Splits end at whole kilometers of the odometer, timed to the nearest second at an even pace
  between readings. The total distance is from the first reading to the last.
- A heart rate is the plain mean of the samples' readings, without those taken inside a pause.

The joined file
- It replaces any file of that name, other than the two originals.
- It has the watch, sport and time zone of the file with the first piece, or the other's where that
  has none. The sport is running unless a recording says otherwise.
- Samples lose their running totals of calories, cycles and power, which would restart at the join,
  and any app field that their file didn't describe.
- If a file declares one app number or app field twice, the last declaration is used throughout.
- A packed speed and distance, as older watches write, becomes a plain speed and distance. It counts
  on from the latest plain distance, if there is one.
- The gap is written as a stopped timer, so that's how it's listed if the file is joined again.
