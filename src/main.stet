// runjoin FIRST SECOND [MORE...] -o OUT [--laps km|watch]
//
// This is the only module that touches files or the terminal.
import cli
import io
import system
import ./joined
import ./laps { LapKind }
import ./recording { Recording }
import ./report

// Joins two or more FIT recordings of one run, in any order, and prints its splits and pauses.
data Options {
  first: cli.File,
  second: cli.File,
  more: List<cli.File>,  // any further recordings of the run
  out: cli.File,         // where to save the joined recording
  laps: LapKind = :km,   // write a lap for each kilometer, or the watch's own laps
}

Options is cli.Cli {
  first as "FIRST", second as "SECOND", more as "MORE", out as "-o --out FILE", laps as "--laps"
}

fn Options.files(self) -> List<cli.File> { [@first, @second] + @more }

table Trouble   | exit_code: u8 {
  bad_recording | 1
  bad_argument  | 2
  lost_output   | 3
}

data Failure { trouble: Trouble, message: Text }

fn load(file: cli.File, kind: LapKind) -> Recording {
  bytes = io.read(file.path()) catch e { fail Failure { trouble: :bad_argument, message: "{e}" } }
  found = recording.from_file(bytes) catch e {
    fail Failure { trouble: :bad_recording, message: "{file.text()}: {e}" }
  }

  for warning in report.warnings(found, kind) {
    Log.line("runjoin: warning: {system.unquoted_line("{file.text()}: {warning}")}")
  }

  found
}

fn is_an_input(options: Options) -> Bool {
  options.files().any(file => io.is_same_file(options.out.path(), file.path()))
}

fn run(options: Options) {
  // The only change to any file is one save, once its name is known not to be an original's.
  claim never uses files except [files.read, io.save]
  claim io.save.calls.size <= 1
  claim before io.save(_, _, _) { is_an_input returned false }

  // A save that can replace a file is only made to what was just seen to be something else.
  claim before io.save(path, _, _) {
    last io.stat(seen) returned some(found) and identical(seen, path) and found.kind is not :file
  }

  // What's saved and printed is the join of all the recordings that were named, in that order.
  claim before joined.of(given) {
    names = [options.first, options.second] + options.more
    given.size == names.size and every i, named in names {
      any load(file, _) returned found { identical(file, named) and identical(found, given[i]) }
    }
  }

  claim before joined.Joined.to_file(whole, kind) {
    kind == options.laps and last joined.of returned made and identical(made, whole)
  }

  claim before report.tables(whole, kind) {
    kind == options.laps and last joined.of returned made and identical(made, whole)
  }

  claim before io.save(path, bytes, is_durable) {
    identical(path, options.out.path())
      and is_durable
      and last joined.Joined.to_file returned file
      and file == bytes
  }

  claim if succeeds { io.save returned _ }

  recordings = options.files().map(file => load(file, options.laps))
  overwrites = is_an_input(options) catch e {
    fail Failure { trouble: :bad_argument, message: "{e}" }
  }

  if overwrites {
    fail Failure { trouble: :bad_argument, message: "--out names one of the recordings to join" }
  }

  whole = joined.of(recordings) catch e {
    message = match e {
      joined.WouldBeLost(lost) => "{options.files()[lost.file].text()}: {lost}"
      else => "{e}"
    }

    fail Failure { trouble: :bad_recording, message }
  }

  file = whole.to_file(options.laps) catch e {
    fail Failure { trouble: :bad_recording, message: "{e}" }
  }

  io.save(options.out.path(), file) catch e {
    fail Failure { trouble: :lost_output, message: "{e}" }
  }

  io.write_stdout(report.tables(whole, options.laps)) catch e {
    fail Failure {
      trouble: :lost_output,
      message: "the recording was saved, but not its table: {e}",
    }
  }
}

fn main() -> u8 {
  options = cli.read<Options>("runjoin") catch e { return cli.report(e) }
  run(options) catch e {
    return io.report(e.trouble.exit_code, "runjoin: {system.unquoted_line(e.message)}")
  }

  0
}
