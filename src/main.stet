// runjoin FIRST SECOND [MORE...] -o OUT [--laps km|watch] [--replace]
//
// This is the only module that touches files or the terminal.
import cli
import file_details
import io
import system
import ./joined
import ./laps { LapKind }
import ./recording { Recording }
import ./report

// Joins two or more FIT recordings of one run, in any order, and prints its splits and pauses.
data Options {
  first: cli.File,
  second: cli.File,
  more: List<cli.File>,  // any further recordings of the run
  out: cli.File,  // where to save the joined recording
  laps: LapKind = :km,  // write a lap for each kilometer, or the watch's own laps
  replace: Bool,  // replace the output if it's already a file, but never one of those to join
}

Options is cli.Cli {
  first as "FIRST", second as "SECOND", more as "MORE", out as "-o --out FILE", laps as "--laps"
}

fn Options.files(self) -> List<cli.File> { [@first, @second] + @more }

table Trouble   | exit_code: u8 {
  bad_recording | 1
  bad_argument  | 2
  lost_output   | 3
}

data Failure { trouble: Trouble, message: Text }

fn load(file: cli.File, kind: LapKind) -> Recording {
  bytes = io.read(file.path()) catch e { fail Failure { trouble: :bad_argument, message: "{e}" } }
  found = recording.from_file(bytes) catch e {
    fail Failure { trouble: :bad_recording, message: "{file.text()}: {e}" }
  }

  for warning in report.warnings(found, kind) {
    Log.line("runjoin: warning: {system.unquoted_line("{file.text()}: {warning}")}")
  }

  found
}

fn is_an_input(options: Options) -> Bool {
  options.files().any(file => io.is_same_file(options.out.path(), file.path()))
}

fn already_a_file(options: Options) -> Failure {
  advice = "name another output, or give --replace to replace it"
  Failure { trouble: :bad_argument, message: "{options.out.text()} is already a file: {advice}" }
}

// A file may have taken the name while the recordings were joined, so the name is looked at again,
// and is only given to the new file if it's still free. A folder or a device isn't replaced.
fn save(options: Options, file: [u8]) {
  path = options.out.path()
  if options.replace or (io.stat(path) is some(found) and found.kind is not :file) {
    io.save(path, file)
  } else {
    io.save_new(file_details.resolve_link(path), file)
  }
}

fn run(options: Options) {
  // The only change to any file is one save, once its name is known not to be an original's.
  claim never uses files except [files.read, io.save, io.save_new]
  claim io.save.calls.size + io.save_new.calls.size <= 1
  claim before io.save(_, _, _) { is_an_input returned false }
  claim before io.save_new(_, _, _) { is_an_input returned false }

  // Unless it's asked for, a save that can replace a file is only made to what was just seen to be
  // something else.
  claim before io.save(path, _, _) {
    options.replace
      or (last io.stat(seen) returned some(found)
        and identical(seen, path)
        and found.kind is not :file)
  }

  // What's saved and printed is the join of all the recordings that were named, in that order.
  claim before joined.of(given) {
    names = [options.first, options.second] + options.more
    given.size == names.size and every i, named in names {
      any load(file, _) returned found { identical(file, named) and identical(found, given[i]) }
    }
  }

  claim before joined.Joined.to_file(whole, kind) {
    kind == options.laps and last joined.of returned made and identical(made, whole)
  }

  claim before report.tables(whole, kind) {
    kind == options.laps and last joined.of returned made and identical(made, whole)
  }

  claim before io.save(path, bytes, is_durable) {
    identical(path, options.out.path())
      and is_durable
      and last joined.Joined.to_file returned file
      and file == bytes
  }

  claim before io.save_new(path, bytes, _) {
    last file_details.resolve_link(named) returned target
      and identical(named, options.out.path())
      and identical(path, target)
      and last joined.Joined.to_file returned file
      and file == bytes
  }

  claim if succeeds { io.save returned _ or io.save_new returned _ }

  if not options.replace {
    found = io.stat(options.out.path()) catch e {
      fail Failure { trouble: :bad_argument, message: "{e}" }
    }

    if found?.kind == :file { fail already_a_file(options) }
  }

  recordings = options.files().map(file => load(file, options.laps))
  overwrites = is_an_input(options) catch e {
    fail Failure { trouble: :bad_argument, message: "{e}" }
  }

  if overwrites {
    fail Failure { trouble: :bad_argument, message: "--out names one of the recordings to join" }
  }

  whole = joined.of(recordings) catch e {
    message = match e {
      joined.WouldBeLost(lost) => "{options.files()[lost.file].text()}: {lost}"
      else => "{e}"
    }

    fail Failure { trouble: :bad_recording, message }
  }

  file = whole.to_file(options.laps) catch e {
    fail Failure { trouble: :bad_recording, message: "{e}" }
  }

  save(options, file) catch e {
    if e.reason is :exists and not options.replace { fail already_a_file(options) }
    fail Failure { trouble: :lost_output, message: "{e}" }
  }

  io.write_stdout(report.tables(whole, options.laps)) catch e {
    fail Failure {
      trouble: :lost_output,
      message: "the recording was saved, but not its table: {e}",
    }
  }
}

fn main() -> u8 {
  options = cli.read<Options>("runjoin") catch e { return cli.report(e) }
  run(options) catch e {
    return io.report(e.trouble.exit_code, "runjoin: {system.unquoted_line(e.message)}")
  }

  0
}
