// Files that the watch never finished, and the blank storage in them.
import server/scenarios { run_command, write_file }
import ../fit/writer
import ../main {
  join_files, saved, summary, with_empty_disk, with_two_recordings, write_files, written,
}
import ../sketch { timer_message }
import ./inputs { before_restart, eight, file_of_type, first_part, second_part, undated }

// The first part as a watch leaves it, with no size or checksum. Each sample ends with a distance
// and a heart rate of 150. If `is_short`, all but the first have short times, in slot 3.
fn unsaved_first_part(is_short: Bool = false) -> List<u8> {
  var file = concat([
    file_of_type(4),
    [0x40, 0, 0, 20, 0, 3, 253, 4, 0x86, 5, 4, 0x86, 3, 1, 2],
    [0x43, 0, 0, 20, 0, 2, 5, 4, 0x86, 3, 1, 2],
  ])
  for second in 0..=1000 {
    time = sketch.zero + eight + second
    if is_short and second > 0 {
      file.push(0xe0 | u8(time % 32))
    } else {
      file.push(0)
      file.put_le32(u32(time))
    }

    file.put_le32(u32(300 * second))
    file.push(150)
  }

  file
}

// Joins a file that was cut off with the second part. Its summary is given without that warning.
fn cut_off_summary(file: List<u8>) -> List<Text> {
  write_files([file, writer.write(second_part())])
  lines = summary(join_files("a.fit b.fit"))
  expect lines[0] == "a.fit: it was cut off, so it has no checksum to verify it by"
  lines[1..].list()
}

fn blank(byte: u8, size: Int) -> List<u8> { List.filled(size, byte) }

test "a recording that was cut off is joined from its last whole sample" with scenarios {
  with_two_recordings(() => {
    whole = writer.write(before_restart())
    write_file("cut.fit", whole[..whole.size - 5])
    result = run_command("cut.fit b.fit -o out.fit")
    expect result.exit_code == 0
    expect result.stdout.contains("2021-09-08 01:52:10  1.000    4:30  not recorded")
    expect result.stderr == """
      runjoin: warning: cut.fit: it was cut off, so it has no checksum to verify it by
      runjoin: warning: cut.fit: left out 7 bytes at its end

      """
  })
}

test "a distance that was only half written isn't read" with scenarios {
  whole = unsaved_first_part()
  expect whole.ends_with([0xe0, 0x93, 0x04, 0x00, 0x96])
  after = each(List<u8>(), blank(0xff, 510) + [1])
  with_empty_disk(() => {
    expect cut_off_summary(concat([whole[..whole.size - 2], [0xff, 0xff], after])) == [
      "a.fit: left out {10 + after.size} bytes at its end",
      "Total 5.997 33:19 5:33 16:41 150",
      "2027-01-05 08:16:39 2.997 16:41 not recorded",
    ]
  })
}

test "a last sample that lacks only its heart rate is kept" with scenarios {
  whole = unsaved_first_part()
  with_empty_disk(() => {
    expect cut_off_summary(concat([whole[..whole.size - 1], [0xff]]))
      == ["Total 6.000 33:20 5:33 16:40 150", "2027-01-05 08:16:40 3.000 16:40 not recorded"]
  })
}

test "blank storage isn't read as samples, though a stray byte follows it" with scenarios {
  with_empty_disk(() => {
    expect cut_off_summary(unsaved_first_part(is_short: true) + blank(0xff, 512) + [1]) == [
      "a.fit: left out 513 bytes at its end",
      "Total 6.000 33:20 5:33 16:40 150",
      "2027-01-05 08:16:40 3.000 16:40 not recorded",
    ]
    expect written(:sample_distance).size == 2002
  })
}

test "a file with a blank sector is read as though it ended there" with scenarios {
  whole = unsaved_first_part(is_short: each(false, true))
  ended = concat([whole[..2048], blank(0x00, 512)])
  with_empty_disk(() => {
    tables = cut_off_summary(ended)[1..].list()
    file = saved("out.fit")
    expect cut_off_summary(concat([ended, whole[2560..]]))[1..] == tables
    expect saved("out.fit") == file
  })
}

test "512 zeros in a row hide the samples after them, and 510 don't" with scenarios {
  (size, reason) = each((512, "no samples"), (510, "date"))
  with_empty_disk(() => {
    write_files([file_of_type(4) + blank(0x00, size) + undated, []])
    result = run_command("a.fit b.fit -o out.fit")
    expect result.exit_code == 1 and result.stdout == "" and result.stderr.contains(reason)
  })
}

test "a timer that's started with no date, before the first sample, is running" with scenarios {
  var start = timer_message(0, 0)
  start.time = each(none, some(45))
  whole = writer.write([timer_message(eight - 10, 4), start] + first_part())
  with_empty_disk(() => {
    expect cut_off_summary(whole[..whole.size - 2]) == [
      "a.fit: timed 1 timer event by the nearest samples, since the clock was wrong",
      "Total 6.000 33:20 5:33 16:40 -",
      "2027-01-05 08:16:40 3.000 16:40 not recorded",
    ]
  })
}
