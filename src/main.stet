// extra-time ALLOWANCES LOG
import cli
import io
import system
import ./allowances
import ./audits { Policy }
import ./grace { Grace }
import ./log
import ./report
import ./roster { Roster }

type PositiveSeconds = u32 where it >= 1

// Rebuilds exam sittings from a platform's log, and reports whether students got their extra time.
data Options {
  allowances: cli.File,                     // the office's allowances, as CSV
  log: cli.File,                            // the platform's log, as CSV
  student: Text?,                           // report on this student alone
  timeline: Bool,                           // also show how every second was labeled
  heartbeat_timeout: PositiveSeconds = 60,  // trust a device for this long after each signal
  late_window: u32 = 300,                   // list the answers from up to this long after a cutoff
  grace: u32 = 0,                           // set apart shortfalls of up to this long
}

Options is cli.Cli {
  allowances as "ALLOWANCES"
  log as "LOG"
  student as "--student NAME"
  heartbeat_timeout as "--heartbeat-timeout SECONDS"
  late_window as "--late-window SECONDS"
  grace as "--grace SECONDS"
}

data Failure { exit_code: u8, message: Text }

const invalid_input: u8 = 1
const bad_arguments: u8 = 2
const lost_output: u8 = 3

fn load<T: Owned, E: Shown>(file: cli.File, name: Str, parse: fn(Str) -> T fails E) -> T {
  text = io.read_text(file.path()) catch e {
    fail Failure { exit_code: bad_arguments, message: "{e}" }
  }

  parse(text) catch e {
    fail Failure { exit_code: invalid_input, message: "{name}: {e}" }
  }
}

fn run(options: Options) {
  granted = load(options.allowances, "allowances", text => allowances.parse(text))
  if options.student is some(student) and not granted.any((id, _) => id.student == student) {
    fail Failure { exit_code: bad_arguments, message: "{student} has no allowances" }
  }

  sittings = load(options.log, "log", text => log.parse(text))
  policy = Policy { heartbeat_timeout: options.heartbeat_timeout, late_window: options.late_window }
  roster = Roster(granted, sittings, policy, options.student)
  output = report.write(roster, Grace(options.grace), options.timeline)
  io.with_stdout(add => add(output)) catch e {
    fail Failure { exit_code: lost_output, message: "the report is incomplete: {e}" }
  }
}

fn main() -> u8 {
  options = cli.read<Options>("extra-time") catch e { return cli.report(e) }
  run(options) catch e {
    return io.report(e.exit_code, "extra-time: {system.unquoted_line(e.message)}")
  }

  0
}
