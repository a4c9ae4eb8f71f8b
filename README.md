# runjoin

Your watch restarted in the middle of a run and left two FIT files. `runjoin` makes them one, with
the distance carried across the break and the break itself marked as a pause. It also prints your
kilometer splits and pauses.

Build it with `stet build -o tmp/runjoin`, and name the two recordings in either order:

    $ tmp/runjoin examples/before.fit examples/after.fit -o tmp/joined.fit
    runjoin: warning: examples/before.fit: it was cut off, so it has no checksum to verify it by
    runjoin: warning: examples/before.fit: left out 2 bytes at its end
    Split     Km  Moving  Pace/km  Paused  Heart rate
    1      1.000    5:08     5:08    0:00         151
    2      1.000    5:13     5:13    0:45         150
    3      1.000    5:07     5:07    2:14         148
    4      1.000    5:08     5:08    0:00           -
    5      1.000    5:06     5:06    0:00           -
    6      0.443    2:18     5:11    0:00           -
    Total  5.443   28:00     5:09    2:59         150

    Paused at (UTC)         Km  Length  Cause
    2027-01-03 08:07:00  1.357    0:45  timer stopped
    2027-01-03 08:14:45  2.709    2:14  not recorded

A `-` means that nothing was measured. If the watch restarted twice, join the first two recordings,
and then join the result to the third.

The joined file has the samples, with their positions, cadence and other fields, including those of
add-on apps. Its timer events, laps (one for each kilometer) and totals are new. The watch's own
laps and its other messages aren't copied, so keep the originals. [NOTES.md](NOTES.md) has the
finer rules.

It exits with 1 if the recordings can't be joined, 2 for a wrong argument or a file that can't be
read, and 3 if the output can't be written.

## What's proved
- The rule that shortens a time does so exactly when a reader at the previous time would get the
  same time back.
- Joining keeps all of the earlier recording's samples, and all of the later one's that come after
  them. It changes none of their times or heart rates, and a missing heart rate stays missing.
- The joined samples' distance never falls, and is the same on both sides of a gap. Between any two
  of the later samples, it grows by as much as it did before the join.
- A gap is a pause, from the last sample before it to the first one after it.
- An average heart rate is the rounded mean of the readings that exist, and there's none if there
  are no readings.
- The splits cover the time from the first sample to the last, each beginning where the one before
  it ends.
- The command changes files only by a single save, and only after its check against overwriting an
  original has passed. That the check recognizes an original is only tested.

## What's checked on every run
Before it's saved, the joined file is decoded again, and must give the same samples and pauses.

## What's only tested
- Decoding and encoding the files, and finding the samples and timer pauses in them.
- That timer pauses survive the join, and the distance at the end of an overlap.
- Each split's times and distance, which heart rates belong to it, the totals and the tables.
- That a crash or a failing disk never leaves part of a file.

One script checks whole joins, of up to 48 hours, against a separate FIT reader in Python.

Every test file is made up. No file from a real watch has been tried, and the output hasn't been
given to Garmin's own tools.
