// The output is whole or isn't there, and replaces only what it may.
import server/scenarios {
  CommandResult, check_all_or_nothing, check_concurrent, read_file_bytes, run_command, write_file,
}
import ../fit/writer
import ../main {
  refusal, saved, with_empty_disk, with_two_recordings, write_files, write_recordings,
}
import ./inputs { after_restart, before_restart, file_of_type, running, undated }

fn refusal_to_replace(name: Str) -> CommandResult {
  refusal(2, "{name} is already a file: name another output, or give --replace to replace it")
}

test "an original is never overwritten" with scenarios {
  with_two_recordings(() => {
    expect run_command("a.fit b.fit -o {each("a.fit", "./b.fit")} --replace")
      == refusal(2, "--out names one of the recordings to join")
    expect saved("a.fit") == writer.write(before_restart())
    expect saved("b.fit") == writer.write(after_restart())
  })
}

test "none of three originals is overwritten" with scenarios {
  with_two_recordings(() => {
    write_file("c.fit", writer.write(after_restart()))
    name = each("a.fit", "b.fit", "c.fit")
    original = saved(name)
    expect run_command("a.fit b.fit c.fit -o ./{name} --replace")
      == refusal(2, "--out names one of the recordings to join")
    expect saved(name) == original
  })
}

test "a recording that's named as the output by a slip is left alone" with scenarios {
  with_empty_disk(() => {
    write_recordings([running(0, 1000), running(2000, 3000), running(4000, 5000)])
    original = saved("a.fit")
    expect run_command("-o a.fit b.fit c.fit") == refusal_to_replace("a.fit")
    expect saved("a.fit") == original

    expect run_command("-o a.fit b.fit c.fit --replace").exit_code == 0
    expect run_command("-o bc.fit b.fit c.fit").exit_code == 0
    expect saved("a.fit") == saved("bc.fit")
  })
}

test "an output that's a file is refused before anything is read, unless --replace" with scenarios {
  undated_refusal =
    refusal(1, "c.fit: none of its samples has a date, so the watch's clock wasn't set")
  (command, expected) = each(
    ("-o a.fit b.fit c.fit", refusal_to_replace("a.fit")),
    ("a.fit b.fit -o a.fit", refusal_to_replace("a.fit")),
    ("gone.fit c.fit -o b.fit", refusal_to_replace("b.fit")),
    ("--replace -o a.fit c.fit b.fit", undated_refusal),
    ("b.fit c.fit -o out.fit --replace", refusal(1, "b.fit: it isn't a FIT file (at byte 0)")),
  )
  with_empty_disk(() => {
    write_files([file_of_type(4), [], file_of_type(4) + undated])
    expect run_command(command) == expected
    expect saved("a.fit") == file_of_type(4) and saved("b.fit").is_empty()
    expect read_file_bytes("out.fit") is none
  })
}

test "whatever fails, the joined file is whole or as it was" with scenarios {
  with_two_recordings(() => {
    write_file("out.fit", "an older file")
    check_all_or_nothing("a.fit b.fit -o out.fit --replace")
  })
}

test "whatever fails, a new joined file is whole or isn't there" with scenarios {
  with_two_recordings(() => check_all_or_nothing("a.fit b.fit -o out.fit"))
}

test "two joins into one file act as if one ran after the other" with scenarios {
  option = each("", " --replace")
  with_two_recordings(() => {
    check_concurrent("a.fit b.fit -o out.fit{option}", "a.fit a.fit -o out.fit{option}")
  })
}

// `io.save` gives way, and changes nothing, if it meets an `io.save_new` of the same name.
test "if just one of two joins may replace the file, it may find the file busy" with scenarios {
  (first, second) = each(("", " --replace"), (" --replace", ""))
  with_two_recordings(() => {
    check_concurrent("a.fit b.fit -o out.fit{first}", "a.fit a.fit -o out.fit{second}", busy: [
      "busy",
    ])
  })
}
