// The command itself: its options, its refusals and its exit codes. These tests run the real main
// on a simulated machine.
import server/scenarios { CommandResult, run_command, write_file }

const allowances_csv = """
  student,exam,section,standard_minutes,extra_time,rest_minutes
  ann,bio,essay,4,50%,1
  bob,bio,essay,4,1m,0
  """

const log_csv = """
  time,student,exam,section,device,event,detail
  2026-05-04T09:00:00Z,ann,bio,essay,laptop,page,
  2026-05-04T09:01:00Z,ann,bio,,,pause,
  2026-05-04T09:02:10Z,ann,bio,,,resume,
  2026-05-04T09:03:00Z,ann,bio,essay,phone,heartbeat,ok
  2026-05-04T09:04:00Z,ann,bio,essay,,lock,
  2026-05-04T09:04:12Z,ann,bio,essay,phone,answer,q2
  2026-05-04T09:05:00Z,ann,bio,essay,,extension,4
  2026-05-04T09:00:00Z,cat,bio,essay,laptop,page,
  """

pub fn with_files(allowances_text: Str, log_text: Str, scene: fn()) {
  files = [("allowances", allowances_text.bytes), ("log", log_text.bytes)]
  scenarios.run(main, autostart: false, files: files, scene)
}

fn with_tool(scene: fn()) { with_files(allowances_csv, log_csv, scene) }

fn refusal(exit_code: u8, message: Str) -> CommandResult {
  CommandResult { exit_code, stderr: "extra-time: {message}\n" }
}

const readme: [u8] = embed "../README.md"
const example_allowances: [u8] = embed "../example/allowances.csv"
const example_log: [u8] = embed "../example/log.csv"

test "README.md shows what its example prints" with scenarios {
  with_files(example_allowances.utf8_lossy(), example_log.utf8_lossy(), () => {
    stdout = run_command("allowances log").stdout
    shown = stdout.lines().map(line => if line.is_empty() { "\n" } else { "    {line}\n" }).join("")
    expect readme.contains("That prints:\n\n{shown}\nAnn was allowed")
  })
}

test "a whole report" with scenarios {
  stdout = """
    ann, bio: 2026-05-04 09:00:00 to 2026-05-04 09:05:00

      essay: SHORT by 4m 00s
        Allowed      6m 00s  4m 00s standard + 2m 00s extra
        Working      2m 00s
        Rest         1m 00s  of 1m 00s permitted
        Unavailable  1m 00s  paused beyond permitted rest 0m 10s, offline 0m 50s
        Cut off at 2026-05-04 09:04:00 (line 6) with 4m 00s owed.
          Answer to q2 (line 7) arrived 0m 12s later, within the time owed.
          Never reopened.
        Extension of 4m 00s at 2026-05-04 09:05:00 (line 8).
          It makes up for nothing: the section had closed, and never reopened.

    bob, bio: not in the log

      essay: UNDETERMINED, as the log doesn't show it opening
        Allowed      5m 00s  4m 00s standard + 1m 00s extra
        Working      0m 00s
        Rest         0m 00s  of 0m 00s permitted
        Unavailable  0m 00s

    Sections: 1 short, 0 given, 0 submitted early, 1 undetermined.
    Left out: 1 sitting with no allowances.
    Times are UTC. A device counts as offline 60s after its last signal.

    """
  with_tool(() => {
    expect run_command("allowances log") == CommandResult { stdout }
  })
}

test "the timeline accounts for the whole sitting" with scenarios {
  timeline = """
      From                 Length  Section  Label
      2026-05-04 09:00:00  1m 00s  essay    working
      2026-05-04 09:01:00  1m 00s  essay    rest
      2026-05-04 09:02:00  0m 10s  essay    unavailable: paused beyond permitted rest
      2026-05-04 09:02:10  0m 50s  essay    unavailable: offline
      2026-05-04 09:03:00  1m 00s  essay    working
      2026-05-04 09:04:00  1m 00s  -        unavailable: no section open

    bob
    """
  with_tool(() => {
    expect run_command("allowances log --timeline").stdout.contains(timeline)
  })
}

test "one student's report says nothing of the others" with scenarios {
  with_tool(() => {
    stdout = run_command("allowances log --student ann").stdout
    expect stdout.contains("1 short, 0 given, 0 submitted early, 0 undetermined")
    expect not stdout.contains("bob") and not stdout.contains("Left out")
  })
}

test "a student who's in the log but has no allowances is refused" with scenarios {
  with_tool(() => {
    expect run_command("allowances log --student cat") == refusal(2, "cat has no allowances")
  })
}

test "the heartbeat timeout can be set" with scenarios {
  with_tool(() => {
    expect run_command("allowances log --heartbeat-timeout 45").stdout.contains("SHORT by 4m 30s")
    expect run_command("allowances log --heartbeat-timeout 0").exit_code == 2
  })
}

test "an answer outside the late window is only counted" with scenarios {
  with_tool(() => {
    stdout = run_command("allowances log --late-window 11").stdout
    expect stdout.contains("Not listed: 1 answer from") and not stdout.contains("q2")
  })
}

test "the late window is five minutes unless it's set" with scenarios {
  with_tool(() => {
    write_file("log", log_csv.replace("09:04:12", "09:09:00"))
    expect run_command("allowances log").stdout.contains("q2 (line 7) arrived 5m 00s later")
    write_file("log", log_csv.replace("09:04:12", "09:09:01"))
    expect run_command("allowances log").stdout.contains("Not listed: 1 answer from")
  })
}

test "the grace takes the same numbers as the late window" with scenarios {
  with_tool(() => {
    for seconds in ["1.5", "-1", "30s", "4294967296"] {
      refused = run_command("allowances log --grace {seconds}")
      expect refused.exit_code == 2 and refused.stdout == "" and refused.stderr.contains("--grace")
      expect run_command("allowances log --late-window {seconds}").exit_code == 2
    }

    expect run_command("allowances log --grace 4294967295 --late-window 4294967295").stdout
      .contains("0 short, 1 within the grace of 4294967295s, 0 given")
  })
}

test "bad input gets a message and no report" with scenarios {
  with_tool(() => {
    expect run_command("allowances x") == refusal(2, "\"x\": no such file or folder")
    expect run_command("log allowances")
      == refusal(1, "allowances: line 1: there's no column called standard_minutes")
    write_file("log", log_csv.replace("resume", "wake"))
    expect run_command("allowances log") == refusal(1, "log: line 4: there's no event called wake")
  })
}

test "a reading with no unit is a bad row" with scenarios {
  log_text = """
    time,student,exam,section,device,event,detail
    2026-05-04T09:00:00Z,ann,bio,essay,pc,page,
    2026-05-04T09:00:00Z,ann,bio,essay,,timer,90m
    2026-05-04T09:30:00Z,ann,bio,essay,,timer,60
    """
  with_tool(() => {
    write_file("log", log_text)
    expect run_command("allowances log")
      == refusal(1, "log: line 4: detail should be the time left, like 60m or 5s")
  })
}

test "a closed pipe ends the report quietly, but not as a success" with scenarios {
  with_tool(() => {
    process = scenarios.start_command("allowances log", has_piped_output: true)
    process.close_output()
    expect process.wait_for_exit(1m) == 141 and process.stderr() == ""
  })
}

test "a name can't forge a line of the report" with scenarios {
  with_tool(() => {
    write_file("allowances", allowances_csv.replace("bob", "\"b\n\u{1b}b\""))
    expect run_command("allowances log").stdout.contains("b\u{fffd}\u{fffd}b, bio")
  })
}

// Changes one byte, or cuts the text there.
fn damaged(text: Str, position: u16, new_byte: u8?) -> Text {
  var bytes = copy text.bytes
  index = Int(position) % bytes.size
  if new_byte is some(byte) { bytes[index] = byte } else { bytes.truncate(index) }
  bytes.utf8_lossy()
}

test "damaged input is reported on or refused" (in_log: Bool, position: u16, new_byte: u8?) {
  allowances_text = if in_log {
    allowances_csv
  } else {
    damaged(allowances_csv, position, new_byte)
  }

  log_text = if in_log { damaged(log_csv, position, new_byte) } else { log_csv }
  granted = allowances.parse(allowances_text) catch _ { return }
  sittings = log.parse(log_text) catch _ { return }
  roster = Roster(granted, sittings, Policy { heartbeat_timeout: 60, late_window: 300 })
  expect report.write(roster, Grace(0), shows_timeline: true).contains("Sections: ")
}
