// The command line, and the order in which the files that it names are read.
import server/scenarios { CommandResult, read_file_bytes, run_command, write_file }
import ../fit/writer
import ../main { refusal, with_empty_disk, with_two_recordings, write_files, write_recordings }
import ./inputs { file_of_type, undated, unmeasured }

test "--help lists the options" with scenarios {
  with_empty_disk(() => {
    expect run_command("--help") == CommandResult {
      stdout: """
        usage: runjoin [options] FIRST SECOND [MORE...]
        Joins two or more FIT recordings of one run, in any order, and prints its splits and pauses.
          MORE            any further recordings of the run
          -o, --out FILE  where to save the joined recording (required)
          --laps NAME     write a lap for each kilometer, or the watch's own laps (one of km, watch) (km by default)
          --replace       replace the output if it's already a file, but never one of those to join
          -h, --help

        """,
    }
  })
}

test "the output has to be named" with scenarios {
  with_two_recordings(() => {
    expect run_command("a.fit b.fit") == refusal(2, "--out is needed (see --help)")
  })
}

test "--laps takes only km or watch" with scenarios {
  with_two_recordings(() => {
    result = run_command("a.fit b.fit -o out.fit {each("--laps miles", "--laps")}")
    expect result.exit_code == 2 and result.stdout == "" and result.stderr.contains("--laps")
    expect read_file_bytes("out.fit") is none
  })
}

test "the first file that can't be used ends the command, unless too few are named" with scenarios {
  too_few =
    refusal(2, "too few arguments for FIRST SECOND [MORE...]: expected at least 2 (see --help)")
  (command, expected) = each(
    ("a.fit b.fit c.fit -o out.fit", refusal(1, "a.fit: it has no samples")),
    (
      "c.fit a.fit b.fit -o out.fit",
      refusal(1, "c.fit: none of its samples has a date, so the watch's clock wasn't set"),
    ),
    (
      "b.fit -o out.fit c.fit --laps watch a.fit",
      refusal(1, "b.fit: it isn't a FIT file (at byte 0)"),
    ),
    ("gone.fit a.fit b.fit c.fit -o out.fit", refusal(2, `"gone.fit": no such file or folder`)),
    ("a.fit -o out.fit", too_few),
    ("-o out.fit", too_few),
  )
  with_empty_disk(() => {
    write_files([file_of_type(4), [], file_of_type(4) + undated])
    expect run_command(command) == expected
    expect read_file_bytes("out.fit") is none
  })
}

test "warnings come in the order named, up to a file that's refused" with scenarios {
  with_empty_disk(() => {
    write_recordings([unmeasured(0, 9), unmeasured(20, 29), unmeasured(40, 49)])
    write_file("empty.fit", writer.write([]))
    expect run_command("c.fit a.fit empty.fit b.fit -o out.fit") == CommandResult {
      exit_code: 1,
      stderr: """
        runjoin: warning: c.fit: it has no distances, so it adds only time
        runjoin: warning: a.fit: it has no distances, so it adds only time
        runjoin: empty.fit: it has no samples

        """,
    }

    expect read_file_bytes("out.fit") is none
  })
}
