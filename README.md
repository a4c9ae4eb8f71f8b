# runjoin

If your watch restarts in the middle of a run, it leaves two or more FIT files. `runjoin` makes them
one, with the distance carried across each break and the break itself marked as a pause. It also
prints your kilometer splits and pauses.

## Joining a run
Build the program with `stet build -o tmp/runjoin`. Then name the recordings, in any order, and the
file to save:

    $ tmp/runjoin examples/before.fit examples/after.fit -o tmp/joined.fit --replace
    runjoin: warning: examples/before.fit: it was cut off, so it has no checksum to verify it by
    runjoin: warning: examples/before.fit: left out 2 bytes at its end
    Split     Km  Moving  Pace/km  Paused  Heart rate
    1      1.000    5:08     5:08    0:00         151
    2      1.000    5:13     5:13    0:45         150
    3      1.000    5:07     5:07    2:14         148
    4      1.000    5:08     5:08    0:00           -
    5      1.000    5:06     5:06    0:00           -
    6      0.443    2:18     5:11    0:00           -
    Total  5.443   28:00     5:09    2:59         150

    Paused at (UTC)         Km  Length  Cause
    2027-01-03 08:07:00  1.357    0:45  timer stopped
    2027-01-03 08:14:45  2.709    2:14  not recorded

A `-` means that nothing was measured. The warnings are usual for a file that a restart cut off.

`--replace` lets you run this again. Without it, nothing is read or saved if the output is already a
file, or a link to one. Even with it, a file that you named to be joined is never replaced.

The joined file has your samples, with their positions, cadence and other fields, including those of
add-on apps. Its timer events and totals are new. Of the watch's laps, at most their ends, triggers
and intensities are kept, and its other messages aren't copied, so keep the originals.

A restart can also be within one file. If the timer ran for over five minutes without a sample, the
watch froze or its clock was wrong. That's taken as a restart, with a warning, and the pieces are
joined like separate recordings. So is an odometer that falls by over 100 m, unless it later jumps
back to where it was.

A join that would lose a whole file, because it falls between two samples of another, is refused.
The message names that file, so that you can leave it out.

The program exits with 1 if the recordings can't be joined, and with 3 if the output can't be
written. It exits with 2 for a wrong argument, a file that can't be read or an output that mustn't be
replaced. [NOTES.md](NOTES.md) has the finer rules.

## More files, and your own laps
If the watch restarted more than once, name all the files. The joined file has a lap for each
kilometer, unless you add `--laps watch`. Then it has your own laps, and they're printed too:

    $ tmp/runjoin examples/*.fit -o tmp/laps.fit --laps watch --replace
    runjoin: warning: examples/before.fit: it was cut off, so it has no checksum to verify it by
    runjoin: warning: examples/before.fit: left out 2 bytes at its end
    Split     Km  Moving  Pace/km  Paused  Heart rate
    1      1.000    5:08     5:08    0:00         151
    2      1.000    5:13     5:13    0:45         150
    3      1.000    5:07     5:07    2:14         148
    4      1.000    5:08     5:08    0:00           -
    5      1.000    5:06     5:06    0:00           -
    6      1.000    5:08     5:08    1:20         148
    7      1.000    5:07     5:07    0:00         149
    8      0.411    2:03     4:59    0:00         151
    Total  7.411   38:00     5:08    4:19         150

    Lap       Km  Moving  Pace/km  Paused  Heart rate  Up  Down
    1      5.837   30:00     5:08    4:19         150   0     0
    2      0.778    4:00     5:08    0:00         149  24     0
    3      0.795    4:00     5:02    0:00         150   0    24
    Total  7.411   38:00     5:08    4:19         150  24    24

    Paused at (UTC)         Km  Length  Cause
    2027-01-03 08:07:00  1.357    0:45  timer stopped
    2027-01-03 08:14:45  2.709    2:14  not recorded
    2027-01-03 08:30:59  5.443    1:20  not recorded

A lap that a restart interrupted goes on across the gap, as the first one does here.

Every lap of either kind, and the whole run, has an average speed, an ascent and a descent. `Up` and
`Down` are in meters. A change of height counts once it reaches 3 m, and never in a pause or across
a restart.

## Limits
- It reads and writes only FIT.
- The recording that started first wins an overlap. It takes distances from the other only if it
  has none at all. So if its odometer only goes quiet, and the later one has no reading after the
  earlier one's end, that stretch isn't counted.
- A recording that takes distances from the other starts them at the distance so far. So if it has
  no sample at the other's first or last reading, up to one wait between its samples goes uncounted
  at that end.
- If it takes them from several that overlap each other, each carries on from the last distance that
  was taken. What one measured before that isn't counted, even if no other had a reading there.
  So if one measured only the end, and another that started just after it measured the rest, only
  the end counts.
- A later odometer counts only from its first reading. If that's 360 m, those are left out.
- There's no speed limit. A reading is only left out as false if the next is over 100 m lower, and
  no lower than the one before. A packed distance always counts forward, so a small dip in one adds
  nearly 256 m.
- A false reading isn't "the one before" for the reading after it. So of 0, 20,000, 10,000 and 9 m,
  both in the middle are left out.
- Whether a fall is a restart or a dip is a guess, from how the odometer gets back to its old level.
  - A restart is held as a dip, and loses distance, if the odometer had counted 100 m or less, or if
    it later passes its old level in one step of over 100 m, as it may with sparse samples.
  - A dip is taken for a restart if it never ends, if it comes back in steps of 100 m or less, or if
    it jumps back to just below its old level. Its way back then counts as running, so that distance
    is counted twice. Each fall is judged by itself, so this can happen to a fall within a dip too.
  - Too high a reading that isn't found to be false, such as two in a row, counts as running, and
    the fall after it is a restart.
  - What was run between the two readings of a restart isn't counted. If they share a second, the
    pieces overlap, and one of them loses its samples from that second.
  - A packed distance never falls, so its restart isn't seen.
- In a file that mixes packed and plain distances, the packed ones are unpacked first, counting
  forward through the whole file. So those just after a false plain reading inherit its error, and
  hide it. And if a piece begins with packed ones and has a plain one later, the step to that one
  can be out by a multiple of 256 m.
- Apart from samples that are out of order and silences of over five minutes, a clock is believed.
- Distance that was covered in such a silence is left out, unless another file recorded it.
- A pause with samples inside it is only believed if its events are in their places among them, or
  if the file's whole timer is listed before or after its samples. Otherwise its dates are taken to
  be wrong, with a warning. A pause with wrong dates that's believed counts at those dates.
- What's blank storage in a cut-off file is a guess too: 512 bytes in a row that are all `00` or all
  `ff`, or any of those at its end.
  - Sound samples after such a stretch are left out, even if it was really part of a long message.
    A shorter stretch with other bytes after it is read as data, and can make up samples or distance.
  - The last message is left out if the `ff` bytes that end the file begin partway through a field,
    even if that was its true value. One that's half written is still believed if it was filled with
    `00` just to its end, or with `ff` just to its end and `00` after that.
  - A file that has a size in its header, and is long enough to hold its checksum, isn't cut off. If
    blank storage spoils that checksum, it's refused.
- A joined file is one recording if it's joined again. It doesn't show where an overlap changed from
  one recording to another, so a step between their altimeters there then counts as climb.
  Its gaps are then listed as "timer stopped", and its laps are taken for yours, even if they're
  kilometers.
- A speed of 65.535 m/s or more, or an ascent or descent of 65,535 m or more, is missing, since FIT
  can't hold it. Such a climb is `-` in the table too, so the laps that are left may not add up to
  the total. There are no calories.

## What's proved
The proofs cover every input, but they don't rule out a panic. Apart from one about blank storage,
they start from a file's decoded messages and stop at the numbers. Decoding a file and accepting a
sound one are only tested. So is putting the numbers in the joined file, the tables and the
warnings.

A *reading* is a sample's distance. A *piece* is a whole file, or the part of one between restarts.
A *mark* is where one of the watch's laps ended.

**Reading a file**
- Each sample has the time and heart rate that the watch wrote, where a heart rate of zero or over
  254 is missing. It has the watch's distance too, unless some distance in the file had to be
  mended.
- If two cut-off files are the same up to the end of 512 bytes of `00`, or of `ff`, after their
  header, they have the same messages whatever follows. That the messages before those bytes are
  read, and that a half-written one isn't, is only tested.
- Every sample that's left out is counted. Unless the clock went back, every sample with a date is
  kept, in its order.
- A short time is read as the first time that fits it, from the latest time on. The rule for writing
  shortens a time just when it would be read back the same.
- A file is cut into pieces wherever the timer ran for over five minutes without a sample, and
  otherwise only where the odometer fell by over 100 m. Each piece keeps the pauses that were found
  in its time.
- If a stop and the next start both have dates, with no sample between those or with the whole timer
  listed apart from the samples, then all of the file's time between them is found as one pause, or
  within one. That's so whatever other pauses there are. Picking out the timer's events, mending
  wrong dates, and that nothing else is paused, are only tested.
- A fall of over 100 m is found to be a restart just if it isn't a dip. That the file is then cut at
  just those falls is only tested.
- Leaving out false readings removes just those, and none from an odometer that never fell. Holding
  a distance that dips keeps it at its highest so far. Neither step changes anything else. That
  false readings are left out before restarts are looked for, and dips held after, is only tested.

**Joining**

The pieces of all the files are joined one at a time, in order of start. At each join, the earlier
recording is the run so far, and the later one is the next piece.
- All of the earlier recording's samples are kept, and all of the later one's that come after them.
  The rest of an overlap is left out, even where the earlier recording has no samples for it.
- A join changes no sample's time, heart rate or other field of the watch's own, apart from its
  distance. A missing heart rate stays missing.
- The distance never falls, and is the same on both sides of a gap. After a gap or an overlap, it's
  the earlier recording's last distance plus what the later odometer counted since. Whatever that
  odometer showed at its first reading isn't counted.
- The earlier recording's distances stay as they are, unless it ends with a piece that had none.
  Then its samples after its last reading are filled in, wherever the later odometer was measuring.
  They carry on from the distance so far.
- Between two readings, an odometer goes evenly by its own moving time, or by the clock if there's
  none.
- A gap is a pause, from the last sample before it to the first one after it. Any other second is
  paused just if it was in the recording that supplies it.

And of the finished run:
- It never has over five minutes of moving time between one sample and the next.
- It has a sample from the time of each file, or else the join is refused for the first file given
  that has none. Working out when a file starts and ends is only tested.
- The watch, sport and time zone each come from the earliest file that has one. Finding them in a
  file is only tested.
- Unless two pieces both start and end together, the order of the pieces doesn't change the run, and
  the order of the files doesn't change the watch, sport or time zone. That the saved file and the
  tables then come out the same is only tested.

**Splits**
- The splits run from the first sample to the last, with nothing between them. Each ends at the
  odometer's next whole kilometer, or at the finish. So all are a kilometer long but the last, and
  the first if the odometer didn't start on a whole kilometer.
- A kilometer ends within half a second of an even pace between the readings on either side of it.
- A split's paused time is the part of the pauses that falls within it, and the rest is moving. No
  time or distance is negative, and the distances and both kinds of time add up to the run's.
- A split's heart rate, and the run's, is the rounded mean of its samples' heart rates, without
  those that are missing or inside a pause. If that leaves none, it's missing.

**Laps, speed and climb**
- A mark goes to the latest piece of its file that has started, no later than that piece's last
  sample. It's left out just if it has no time or no such piece. Reading the marks from a file, and
  placing every one of them, is only tested.
- Each join keeps the earlier recording's marks, and just those of the later one that come after
  the earlier one's last sample.
- The watch's laps end at the marks that are kept, at the joined odometer's distance. But none ends
  at the run's first second, or at a "session end" before the finish.
- Each of those laps has the trigger and intensity of the mark that ends it, or of the first if
  several do. If no mark ends the last lap, its trigger is "session end".
- Laps of either kind run from the first sample to the last, with times and heart rates by the
  splits' rules. Their distances, times, ascents and descents add up to the run's, and the run's
  totals are the same with either kind.
- A speed is the distance over the moving time, rounded down, and there's none without moving time.
- Climb follows the 3 m rule. It skips heights inside a pause, and starts afresh after each pause or
  change of piece. So the ascent is never more than the heights rose while the timer ran within one
  piece, and likewise the descent. Reading a sample's height is only tested.
- A lap's climb is the run's at its end less that at its start, each rounded down. It's missing just
  if the lap has no heights that count.

**Saving**
- The command changes files only by a single save, to the file that `--out` names, and only after
  its check against overwriting an original has passed. An original is a file that's named to be
  joined. That the check recognizes one is only tested, through links too.
- Without `--replace`, the save is of a kind that fails if the name is taken, unless the output was
  just seen to be something other than a file, such as a device. That an existing file is refused
  before any recording is read is only tested.
- The file and the tables are made from the join of all the recordings that were named, with the
  kind of lap that was asked for. The command doesn't succeed without saving the file.

## What's checked on every run
Before it's saved, the joined file is decoded again, and must give the same samples and the same
pause times, with no restart and nothing to mend. It's proved that the check can't be skipped, and
that it compares all of that. It uses the program's own reader, so it can't see a mistake that the
reader shares with the writer, or tell a heart rate written as zero from a missing one. Tests cover
those.

## What's only tested
Besides what's named above:
- That the rules for joining lose no stretch of a true run and count none twice, within the limits
  above.
- The count of unused samples in the overlap note.
- Keeping a sample's other fields as it's read, and keeping apps' fields through a join.
- That the samples, splits and pauses are the same with either kind of lap.
- Encoding the file, so that the check passes, and its checksums, laps and totals. That includes
  leaving out the figures that FIT can't hold.
- Reading a file that was cut off, unpacking packed distances, and dropping running totals.
- That the fewest samples are left out when the clock jumps, and which ones if there's a choice.
- That files are read and warned of in the order named, up to the first that's refused.
- That a crash or a failing disk never leaves part of a file.

Two scripts check whole joins with a separate FIT reader in Python. One has runs of up to 48 hours,
and runs of 13,800 files, 70,000 laps, 100,000 pauses and 100,000 odometer restarts. The other
compares the file and the tables with a slow model of NOTES.md, on 700 awkward pairs and 700 sets of
three to five files, with each kind of lap.

Every test file is made up. No file from a real watch has been tried, and the output hasn't been
given to Garmin's own tools.
