# Reviews

## 2027-01-07, at 638ab0c

### What was tried
All of it was on the built program, with made-up files.
- 1,500 true runs, each cut into two to six files with gaps, overlaps and missing odometers. The
  distance, moving time and heart rates were right in all of them.
- The slow model on 2,000 new sets of two to eight files. It always agreed.
- 12,000 sets of files with wrong clocks, packed distances, apps and damaged bytes. About half were
  refused, and none caused a panic. No joined distance fell, and no heart rate was zero.
- Files that were cut off, padded, chained, named twice, joined again, piped in, reached by links or
  oddly named, and a folder, pipe or link as the output.
- 24,000 pieces, 100,000 pauses and laps, and 5,000 files within one. Each took under a second.

### Bugs
All four need an unusual file. Times are on 2027-01-05. Unless it says otherwise, a file has a sample
each second and gains 3 m a second from zero, and it's joined with a plain B of 08:33:20–08:50:00.

**1. A pause with wrong dates silently wipes out other pauses, whose dates are right.**
- Input: A runs 08:00:00–08:25:00. Its timer is stopped 08:01:40–08:02:00, 08:05:00–08:06:40 and
  08:20:00–08:21:40, with no samples or distance in between. Each event is in its place in the file,
  but the first stop and start are dated 08:20:10 and 08:20:30.
- Right: the second and third pauses are listed whole, as NOTES.md believes a pause with no sample
  inside it. That's 38:20 moving, or 38:00 if the first pause is mended too.
- Seen: 40:10 moving, exit 0 and no warning. The pause at 08:05:00 is gone, and so are the first ten
  seconds of the one at 08:20:00. Dated 08:18:30 and 08:18:50 instead, it gives 38:00.
- The same loss needs no wrong date. Let A run to 08:16:40, and list after its samples a pause of
  08:11:40–08:13:20 and then one of 08:05:00–08:06:40. The second is left out, with no warning.

**2. A half-written last sample can add 42,782 km.**
- Input: A runs 08:00:00–08:16:40, with no size or checksum, and each sample ends with its distance.
  The file's last byte is blank storage, so its last distance is `e0 93 04 ff`, not `e0 93 04 00`.
- Right: 5.997 km, without that sample. NOTES.md stops at a message that runs into blank storage.
- Seen: 42787.900 km is printed and saved, with exit 0 and only the usual "cut off" warning. With
  two or three blank bytes in the distance, the join is refused as too far. With one more `ff` after
  the sample, it's right. So the blank storage has to end just where the sample does, and there it
  can look like a sound sample that ends with a missing value.

**3. Two apps that are declared alike become one, in any file but the earliest.**
- Input: both files declare apps 0 and 1 with the same id and the same field 0, as two copies of one
  data field might. Each sample has 11 for app 0 and 22 for app 1. The files run 08:00:00–08:00:02
  and 08:00:10–08:00:12.
- Right: every joined sample has 11 for one app and 22 for the other. README.md keeps apps' fields.
- Seen: after the gap, each sample has app 0's field 0 twice, as 11 and 22, and nothing for app 1.
  It exits with 0, and there's no warning.

**4. A last stop that's dated in the future is ignored.**
- Input: A starts at 08:00:00. After its sample of 08:10:00 comes a stop that's dated the next day,
  and no start. Samples go on to 08:15:00, with the distance standing still.
- Right: a 5:00 pause at 08:10:00, 26:40 moving and a warning, since by NOTES.md a stop that's out
  of order counts from the sample before it. A stop that's dated the day before gives just that.
- Seen: no such pause, 31:40 moving and no warning.

### For the owner to decide
README.md or NOTES.md allows each of these, and each was seen. Any of them could hurt a runner.
- **A recording can be overwritten by a slip.** With three files, `runjoin -o *.fit` replaces a.fit
  with the join of the other two, and exits with 0. Should replacing a file need a flag?
- **A false last reading is believed, with no warning.** One that's 20 km too high made a 6 km run
  26 km. Two false readings in a row made it 23 km, and a false first one 3 km, each with only the
  warning that the distance fell. A packed distance that dips by 1 m adds 256 m, with no warning.
- **A quick restart within one file loses distance.** If the odometer goes back to zero after a
  silence of two minutes, it's held until it catches up. That lost 2.3 km, with a warning, and the
  two minutes counted as moving.
- **An overlap can drop most of a run, with only the overlap note.**
  - A is paused for an hour, and B records 10.6 km in it. That's all left out, and it isn't refused,
    because B's last sample is in the second when A resumes.
  - A's odometer goes quiet after 1.8 km, and B, within A, measures 10.7 km. The total is 1.8 km.
  - NOTES.md's open question: A has no distances, B measures only 1.5 km near the end, and C, which
    started ten seconds after B, measures 8.6 km before that. The total is 1.5 km.
- **Smaller losses.** A later odometer whose first reading is 360 m loses those, with no warning. A
  silence of 301 seconds loses the 903 m that the odometer counted in it, with a warning.
- **A clock that's a day out after the restart is believed.** The halves are swapped, with a pause
  of 23:25:00 between them and no warning.
- **An app number that's declared again in one file relabels the earlier values.** Power from before
  a restart was saved as the later app's temperature, with no warning about it.
- **Joining a joined file again can make up climb.** A flat run got 40 m from the step between two
  altimeters.

## 2027-01-07, a second look, at 68fa9b3
The code is the same as in the review above, so its four bugs still stand.

### What was tried
All of it was on the built program, with made-up files.
- 5,207 pairs against the program as it was when it took only two files (09fb6ac). The exit code,
  joined file and tables were always the same.
- 3,000 sets of two to six files with mixed byte orders, reused slots, short times, unknown messages
  and renumbered apps. In the 2,865 that were joined, a separate reader found each kept sample's
  time, other fields and app values intact. Without ties, another order changed nothing.
- Blank storage and leftover data within a cut-off file, wrong sizes in a header, timers that are
  listed apart from the samples, and clocks that go back within a file or between two.
- Odd forms of `-o`, a failing save, a full or closed standard output, and 40 runs saving to one
  name at once. The output was always whole, and a private one stayed private.
- 100 hours with 37 fields a sample took 2.4 seconds and 579 MB. 200,000 samples whose clock ran
  backward, looped or stood still took under a second.

### Bugs
Both need an unusual file. As above, times are on 2027-01-05, A runs 08:00:00–08:16:40 and is joined
with a plain B of 08:33:20–08:50:00, and each has a sample a second and gains 3 m a second from
zero. Here A has no size or checksum.

**5. Blank storage is read as samples if anything comes after it.** Unlike bug 2, it needn't end at
any special place.
- Input: each of A's samples is a time, a distance and a heart rate, in little-endian order. The
  last lacks its final two bytes. Then come 512 bytes of `ff`, and one `01`.
- Right: 5.997 km, as it gives without the `01`. NOTES.md reads such a file only up to the first
  message that runs into blank storage.
- Seen: 42787.900 km is printed and saved, with exit 0. The warnings say only that it was cut off,
  and that bytes at its end were left out.
- It also makes up samples, against rule 1. Let A's samples be whole, with short times in slot 3,
  and add the same 513 bytes. The joined file has 85 samples at 08:17:03 that the watch never took,
  and 33:43 moving in place of 33:20.
- A lost sector does it too. With that A, and its bytes 2,048 to 2,559 set to `00`, the total was
  41205.483 km, with exit 0. That figure depends on how the file is laid out.

**6. A timer start with no date is ignored, and a whole recording becomes a pause.**
- Input: before A's first sample come a stop that's dated 07:59:50, and then a start with no date,
  or one from before the clock was set. A was cut off, so it has no other timer event.
- Right: 33:20 moving, at 5:33 a kilometer. By NOTES.md a start with no date counts from the sample
  after it. And if this timer is believed, as one that's listed before the samples, it was started.
- Seen: all of A is "timer stopped", and its three kilometers take 0:00 each. The total is 16:40
  moving at 2:47, with exit 0 and no warning about the timer. With a stop after A's last sample as
  well, it's right.

### For the owner to decide
README.md or NOTES.md allows each of these, or doesn't say. Each was seen, and none is listed above.
- **An odometer that's restored after the restart counts the first half twice.** B's first reading
  is 0, and from its second it carries on from A's 3 km. A 6 km run became 9 km, with no warning.
- **A crash that leaves a size in the header makes the file unusable.** If that size is out of date,
  or the checksum's place is still `ff ff`, the file is refused as damaged, though every sample is
  sound. Should there be a way to read it as cut off?
- **A clock that's set back makes a run shorter.**
  - Back by 58 minutes at the restart, two separate hours look like an overlap. 21.6 km became
    11.2 km, with only the overlap note.
  - Back by ten minutes within a file, those minutes are lost but their distance stays. One
    kilometer took 0:00, with a warning about the samples.
- **An older run's leftover samples can replace today's.** A cut-off A was followed by 2,000 of
  yesterday's, in the same layout. All 1,001 of its own were left out "where the clock jumped".
- **One stray date on a file's last sample is believed.** A day ahead, it adds a pause of 23:10:00.
  Sixty days ahead, the whole join is refused as too long. Each is warned of only as a restart.
- **One timer event can pause a recording while its distance grows, with no warning.** A stop whose
  start is missing made 2.7 km take no time. If a file's only timer event is its last stop, and
  that's dated the day before, the whole file is paused.
- **A piece with no distances gets no warning of that,** if another piece of its file has some. Its
  8:20 added only time, and the pace went from 5:33 to 6:57.
- **One false height is believed.** A single altitude field of 0, which is -500 m, gave a flat run
  at 100 m an ascent and a descent of 600 m.
- **A local time of zero is taken for a time zone.** From A, it won over B's UTC+1, and the joined
  file's local time was on 1989-12-31.
- **One app can become two.** If B describes one more field for it than A does, the joined file
  declares its id twice, and its values change app number at the gap.
