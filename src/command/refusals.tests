// Recordings that can't be joined.
import server/scenarios { CommandResult, read_file_bytes, run_command, write_file }
import ../fit/framing
import ../fit/writer
import ../main {
  refusal, six_orders, with_empty_disk, with_two_recordings, write_files, write_recordings,
}
import ../sketch { sample_message }
import ./inputs { file_of_type, first_hour_with_rest, running, second_hour, undated }

// An activity with three undated samples and then `more`, whose header gives its size.
fn finished_file(more: [u8]) -> List<u8> {
  var file = concat([file_of_type(4), undated, more])
  file[4] = u8(file.size - 12)
  file.put_le16(framing.checksum(file))
  file
}

fn refusal_to_lose(name: Str) -> CommandResult {
  refusal(
    1,
    "{name}: it falls between two samples of another recording, and would be lost: "
      + "a clock was wrong, or pieces were joined out of order",
  )
}

test "each failure has its exit code, and saves nothing" with scenarios {
  with_two_recordings(() => {
    write_file("run.gpx", "<gpx/>")
    write_file("empty.fit", writer.write([]))
    write_file("next-year.fit", writer.write([sample_message(365 * 86_400, 0)]))
    write_file("far.fit", writer.write([sample_message(600, 0), sample_message(601, 42_949_672)]))

    expect run_command("a.fit run.gpx -o out.fit")
      == refusal(1, "run.gpx: it isn't a FIT file (at byte 0)")
    expect run_command("empty.fit b.fit -o out.fit") == refusal(1, "empty.fit: it has no samples")
    expect run_command("a.fit next-year.fit -o out.fit")
      == refusal(1, "the run would last longer than the 49 days that FIT can hold")
    expect run_command("a.fit far.fit -o out.fit")
      == refusal(1, "the total distance is more than the 42,949 km that FIT can hold")
    expect run_command("a.fit x -o out.fit") == refusal(2, `"x": no such file or folder`)
    expect run_command("a.fit b.fit").exit_code == 2
    expect run_command("a.fit b.fit -o x/out.fit")
      == refusal(3, `"x/out.fit": no such file or folder`)
    expect read_file_bytes("out.fit") is none
  })
}

test "a file with no run in it is refused, with the reason" with scenarios {
  (file, reason) = each(
    (file_of_type(4), "samples"),
    (file_of_type(4) + undated, "date"),
    (file_of_type(6) + undated, "activity"),
    (List<u8>(), "FIT"),
  )
  with_empty_disk(() => {
    write_files([file, file])
    result = run_command("a.fit b.fit -o out.fit")
    expect result.exit_code == 1 and result.stdout == "" and result.stderr.contains(reason)
  })
}

test "laps don't make a run of a file that has none" with scenarios {
  lap: List<u8> = [0x42, 0, 0, 19, 0, 1, 24, 1, 0, 2, 7]
  (file, command, reason) = each(
    (file_of_type(4) + lap, "--laps watch a.fit b.fit -o out.fit", "samples"),
    (file_of_type(4) + undated + lap, "a.fit b.fit -o out.fit --laps km", "date"),
  )
  with_empty_disk(() => {
    write_files([file, file])
    result = run_command(command)
    expect result.exit_code == 1 and result.stdout == "" and result.stderr.contains(reason)
  })
}

test "a finished file that's damaged is refused, with the place" with scenarios {
  var changed = finished_file([])
  changed[37] += 1
  (file, reason) = each(
    (changed, "its checksum is wrong, so it's damaged"),
    (finished_file([6]), "a message uses a slot that has no definition"),
    (finished_file([1]), "its data ends in the middle of a message"),
  )
  with_empty_disk(() => {
    write_files([file, []])
    expect run_command("a.fit b.fit -o out.fit") == refusal(1, "a.fit: {reason} (at byte 38)")
    expect read_file_bytes("out.fit") is none
  })
}

test "a sport that's a signed number is refused" with scenarios {
  signed_sport: List<u8> = [0x41, 0, 0, 12, 0, 1, 0, 1, 1, 1, 1]
  with_empty_disk(() => {
    write_files([file_of_type(4) + signed_sport + undated, []])
    expect run_command("a.fit b.fit -o out.fit")
      == refusal(1, "a.fit: field 0 of message type 12 isn't an unsigned number")
    expect read_file_bytes("out.fit") is none
  })
}

test "a middle piece that's joined last isn't lost" with scenarios {
  with_two_recordings(() => {
    write_file("middle.fit", writer.write([sample_message(500, 0), sample_message(580, 240)]))
    expect run_command("a.fit b.fit -o ab.fit").exit_code == 0
    expect run_command("ab.fit middle.fit -o out.fit") == refusal_to_lose("middle.fit")
    expect read_file_bytes("out.fit") is none
  })
}

test "a file that would be lost is named, wherever it's given" with scenarios {
  with_empty_disk(() => {
    write_recordings([first_hour_with_rest(600), second_hour(), running(1320, 1680)])
    expect run_command("{each(six_orders)} -o out.fit") == refusal_to_lose("c.fit")
    expect read_file_bytes("out.fit") is none
  })
}

test "of two files that would be lost, the first that's given is named" with scenarios {
  with_empty_disk(() => {
    write_recordings([first_hour_with_rest(600), running(1210, 1220), running(1320, 1680)])
    expect run_command("a.fit b.fit c.fit -o out.fit") == refusal_to_lose("b.fit")
    expect run_command("c.fit a.fit b.fit -o out.fit") == refusal_to_lose("c.fit")
  })
}
