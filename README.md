# runjoin

If your watch restarts in the middle of a run, it leaves two or more FIT files. `runjoin` makes them
one, with the distance carried across each break and the break itself marked as a pause. It also
prints your kilometer splits and pauses.

## Joining a run
Build the program with `stet build -o tmp/runjoin`. Then name the recordings, in any order, and the
file to save:

    $ tmp/runjoin examples/before.fit examples/after.fit -o tmp/joined.fit --replace
    runjoin: warning: examples/before.fit: it was cut off, so it has no checksum to verify it by
    runjoin: warning: examples/before.fit: left out 2 bytes at its end
    Split     Km  Moving  Pace/km  Paused  Heart rate
    1      1.000    5:08     5:08    0:00         151
    2      1.000    5:13     5:13    0:45         150
    3      1.000    5:07     5:07    2:14         148
    4      1.000    5:08     5:08    0:00           -
    5      1.000    5:06     5:06    0:00           -
    6      0.443    2:18     5:11    0:00           -
    Total  5.443   28:00     5:09    2:59         150

    Paused at (UTC)         Km  Length  Cause
    2027-01-03 08:07:00  1.357    0:45  timer stopped
    2027-01-03 08:14:45  2.709    2:14  not recorded

A `-` means that nothing was measured. The warnings are usual for a file that a restart cut off.

`--replace` lets you run this again. Without it, nothing is read or saved if the output is already a
file, or a link to one. Even with it, a file that you named to be joined is never replaced.

The joined file has your samples, with their positions, cadence and other fields, including those of
add-on apps. Its timer events and totals are new. Of the watch's laps, at most their ends, triggers
and intensities are kept, and its other messages aren't copied, so keep the originals.

A restart can also be within one file. If the timer ran for over five minutes without a sample, the
watch froze or its clock was wrong. That's taken as a restart, with a warning, and the pieces are
joined like separate recordings. So is an odometer that falls by over 100 m, unless it later jumps
back to where it was.

A join that would lose a whole file, because it falls between two samples of another, is refused.
The message names that file, so that you can leave it out.

The program exits with 1 if the recordings can't be joined, and with 3 if the output can't be
written. It exits with 2 for a wrong argument, a file that can't be read or an output that mustn't
be replaced. [NOTES.md](NOTES.md) has the finer rules.

## More files, and your own laps
If the watch restarted more than once, name all the files. The joined file has a lap for each
kilometer, unless you add `--laps watch`. Then it has your own laps, and they're printed too:

    $ tmp/runjoin examples/*.fit -o tmp/laps.fit --laps watch --replace
    runjoin: warning: examples/before.fit: it was cut off, so it has no checksum to verify it by
    runjoin: warning: examples/before.fit: left out 2 bytes at its end
    Split     Km  Moving  Pace/km  Paused  Heart rate
    1      1.000    5:08     5:08    0:00         151
    2      1.000    5:13     5:13    0:45         150
    3      1.000    5:07     5:07    2:14         148
    4      1.000    5:08     5:08    0:00           -
    5      1.000    5:06     5:06    0:00           -
    6      1.000    5:08     5:08    1:20         148
    7      1.000    5:07     5:07    0:00         149
    8      0.411    2:03     4:59    0:00         151
    Total  7.411   38:00     5:08    4:19         150

    Lap       Km  Moving  Pace/km  Paused  Heart rate  Up  Down
    1      5.837   30:00     5:08    4:19         150   0     0
    2      0.778    4:00     5:08    0:00         149  24     0
    3      0.795    4:00     5:02    0:00         150   0    24
    Total  7.411   38:00     5:08    4:19         150  24    24

    Paused at (UTC)         Km  Length  Cause
    2027-01-03 08:07:00  1.357    0:45  timer stopped
    2027-01-03 08:14:45  2.709    2:14  not recorded
    2027-01-03 08:30:59  5.443    1:20  not recorded

A lap that a restart interrupted goes on across the gap, as the first one does here.

Every lap of either kind, and the whole run, has an average speed, an ascent and a descent. `Up` and
`Down` are in meters. A change of height counts once it reaches 3 m, and never in a pause or across
a restart.

## Limits
You're likeliest to meet these:
- The program reads and writes only FIT. It has only been tried on made-up files, and its output
  hasn't been given to Garmin's own tools. Its totals have no calories.
- A later odometer counts only from its first reading. If that's 360 m, those are left out.
- If the timer runs for over five minutes without a sample, the distance that you covered in that
  silence is left out, unless another file recorded it.
- A false last reading, or an odometer that's restored after its first reading, adds distance. One
  false height adds climb.
- A last stop that's dated after the run is ignored. A stop with no start pauses the rest of its
  file, and can pause all of it if it's dated too early.
- A stale size in a header gets the file refused, and a local time of zero is taken for a time zone.
- Apart from samples that are out of order and silences of over five minutes, a clock is believed.
  So a clock that's set back shortens the run, and an older run's leftover samples can replace
  today's.
- A piece with no distances gets no warning if another in its file has some.
- The recording that started first wins an overlap, even while it's paused. It takes distances from
  the other only if it has none at all. So if its odometer only goes quiet, and the later one has no
  reading after the earlier one's end, that stretch isn't counted.
- A joined file is one recording if it's joined again. Its gaps are then listed as "timer stopped",
  and its laps are taken for yours, even if they're kilometers. A step between two altimeters at an
  overlap then counts as climb.
- Two apps that are declared alike become one in a later file. One app becomes two if a later file
  describes another field for it.

The rest need an unusual file. These are about the odometer:
- Whether a fall is a restart or a dip is a guess, from how the odometer gets back to its old level.
  - A restart is held as a dip, and loses distance, if the odometer had counted 100 m or less, or if
    it later passes its old level in one step of over 100 m, as it may with sparse samples.
  - A dip is taken for a restart if it never ends, if it comes back in steps of 100 m or less, or if
    it jumps back to just below its old level. Its way back is then counted twice. Each fall is
    judged by itself, so this can happen to a fall within a dip too.
  - What was run between the two readings of a restart isn't counted. If they share a second, the
    pieces overlap, and one of them loses its samples from that second.
- There's no speed limit. Too high a reading that isn't found to be false, such as two equal ones in
  a row, counts as running, and the fall after it is a restart.
- A recording that takes distances from another starts them at the distance so far. So if it has no
  sample at the other's first or last reading, up to one wait between its samples goes uncounted at
  that end.
- If it takes them from several that overlap each other, each carries on from the last distance that
  was taken. So if one measured only the end, and another that started just after it measured the
  rest, only the end counts.
- A packed distance, as older watches write, always counts forward. So its restart isn't seen, and a
  small dip in it adds nearly 256 m.
- In a file that mixes packed and plain distances, the packed ones just after a false plain reading
  inherit its error, and hide it. If a piece begins with packed ones and has a plain one later, the
  step to that one can be out by a multiple of 256 m.

These are about the timer, files that were cut off, and the largest figures:
- A pause with samples inside it is only believed if its events are in their places among them, or
  if the file's whole timer is listed before or after its samples. So one more event elsewhere makes
  its dates count as wrong, with a warning. A pause with wrong dates that's believed counts at those
  dates.
- What's blank storage in a cut-off file is a guess: 512 bytes in a row that are all `00` or all
  `ff`, or any mix of those at its end.
  - Sound samples after such a stretch are left out, even if it was really part of a long message.
    A shorter stretch with other bytes after it is read as data, and can make up samples or
    distance.
  - The last message is left out if the `ff` bytes that end the file begin partway through a field,
    even if that was its true value. One that's half written is still believed if it was filled with
    `00` just to its end, or with `ff` just to its end and `00` after that.
  - A file that has a size in its header, and is long enough to hold its checksum, isn't cut off. If
    blank storage spoils that checksum, it's refused.
- A speed of 65.535 m/s or more, or an ascent or descent of 65,535 m or more, is missing, since FIT
  can't hold it. Such a climb is `-` in the table too, so the laps that are left may not add up to
  the total.

## What's proved
The proofs cover every input, though they don't rule out a crash. Those about the run start from a
file's decoded messages, and stop at the numbers.
- Each sample that's kept has the time and heart rate that the watch wrote. A heart rate that's
  missing or zero stays missing, and is left out of the averages.
- The distance never falls, and doesn't grow across a gap. After a gap or an overlap, it carries on
  by just what the later odometer counted.
- Every gap is a pause, and there's never over five minutes of moving time between two samples.
- If a stop and the next start both have dates, with no sample between those, then all of the file's
  time between them is found as a pause, whatever other pauses it has.
- The splits and the laps add up to the run in distance and time, and the laps do in climb too.
  Height that's gained or lost in a pause or across a restart isn't climb.
- Unless two pieces both start and end together, their order doesn't change the run.
- What follows 512 blank bytes in a cut-off file changes none of its messages.
- The only change to your files is one save, to the output, after a check that it isn't an original.
  Without `--replace`, that save can't replace a file, unless the output was just seen to be
  something else, such as a device.

One rule is checked on every run. Before the joined file is saved, the program's own reader decodes
it again, and must find the same samples and pause times, with nothing to mend.

## What's only tested
Everything else is only tested, unless a claim in src/ says more. That includes:
- Decoding a file, accepting a sound one, and finding its timer events, laps and heights.
- Which samples are left out when the clock jumps, how wrong dates are mended, and that nothing is
  paused that shouldn't be.
- That a file is cut at just its odometer's restarts, and that the rules lose no stretch of a true
  run and count none twice, within the limits above.
- Carrying over each sample's other fields, and those of apps.
- Putting the right numbers in the joined file, the tables and the warnings, in whatever order the
  files are named.
- That an original is recognized under any of its names, and that a crash or a failing disk never
  leaves part of a file.

`stet prove` checks the proofs, and `stet test --scripts` runs the tests. The scripts read the
joined files with a separate FIT reader. They try runs of up to 48 hours or 13,800 files, and
compare 1,400 awkward sets of files with a slow model of the rules.
