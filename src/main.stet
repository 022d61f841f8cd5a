// The command: reads each recording and its system's profile, and prints what it finds.
import cli
import io
import json
import system
import ./analysis
import ./layouts
import ./profile { Milliseconds, Profile }
import ./recording
import ./report
import ./setup

// Finds where an app's belief about the keyboard diverged from what a tester did.
data Options {
  recordings: Recordings,
  profiles: cli.File,   // the folder that has a NAME.json for each system
  gestures: Bool,       // also list the gestures that were rebuilt
  from: Milliseconds?,  // leave out the setup, which is the events before this time
}

type Recordings = List<cli.File> where it.size > 0

Options is cli.Cli {
  recordings as "RECORDING",
  profiles as "-p --profiles FOLDER",
  gestures as "-g --gestures",
  from as "--from MS"
}

const diverged_code: u8 = 1
const unreadable_code: u8 = 2
const output_lost_code: u8 = 3

type Unreadable { message: Text }

fn read_text(path: Path) -> Text {
  io.read_text(path) catch e { fail Unreadable { message: "{e.unquoted()}" } }
}

fn read_profile(folder: cli.File, system_name: Str) -> Profile {
  source = read_text("{folder.path()}/{system_name}.json")
  profile.parse(source) catch e {
    reason = match e {
      // The usual message leaves a map's keys out of the path, and those say which entry is wrong.
      json.Error(invalid) if invalid.path.starts_with("layouts.") => invalid.public_message()
      json.Error(invalid) => "{invalid}"
      layouts.BadKey(bad) => bad.message()
      profile.UnknownKey(unknown) => unknown.message()
    }

    fail Unreadable { message: "{folder.text()}/{system_name}.json: {reason}" }
  }
}

data Outcome { text: Text, has_diverged: Bool }

fn examine(file: cli.File, options: Options) -> Outcome {
  source = read_text(file.path())
  lines = source.lines()
  {
    system_name = recording.system_of(lines)
    habits = read_profile(options.profiles, system_name)
    var analyzed = analysis.analyze(recording.events_of(lines, habits), habits)
    var scope = system_name
    if options.from is some(start) {
      if analyzed.events.last() is some(last) and last.time < start {
        reason = "--from {start} is after its last event, at {last.time} ms"
        fail Unreadable { message: "{file.text()}: {reason}" }
      }

      analyzed = setup.leave_out(analyzed, start)
      scope += ", from {start} ms"
    }

    Outcome {
      text: report.text("{file.text()} ({scope})", analyzed, lines, options.gestures),
      has_diverged: analyzed.divergence_count() > 0,
    }
  } catch recording.BadLine(bad) {
    fail Unreadable { message: "{file.text()}:{bad.line}: {bad.problem.message()}" }
  }
}

fn complain(code: u8, message: Str) -> u8 {
  io.report(code, "stayed-down: {system.unquoted_line(message)}")
}

fn main() -> u8 {
  options = cli.read<Options>("stayed-down") catch e { return cli.report(e) }
  var code: u8 = 0, separator = ""
  for file in options.recordings {
    outcome = examine(file, options) catch e {
      code = complain(unreadable_code, e.message)
      continue
    }

    if outcome.has_diverged { code = max(code, diverged_code) }
    io.write_stdout(separator + outcome.text) catch e {
      return complain(output_lost_code, "output was lost: {e}")
    }

    separator = "\n"
  }

  code
}
