// These tests run the real main on a simulated machine.
import server/scenarios { CommandResult, run_command, write_file }

const allowances_csv = """
  student,exam,section,standard_minutes,extra_time,rest_minutes
  ann,bio,essay,4,50%,1
  bob,bio,essay,4,1m,0
  """

const log_csv = """
  time,student,exam,section,device,event,detail
  2026-05-04T09:00:00Z,ann,bio,essay,laptop,page,
  2026-05-04T09:01:00Z,ann,bio,,,pause,
  2026-05-04T09:02:10Z,ann,bio,,,resume,
  2026-05-04T09:03:00Z,ann,bio,essay,phone,heartbeat,ok
  2026-05-04T09:04:00Z,ann,bio,essay,,lock,
  2026-05-04T09:04:12Z,ann,bio,essay,phone,answer,q2
  2026-05-04T09:05:00Z,ann,bio,essay,,extension,4
  2026-05-04T09:00:00Z,cat,bio,essay,laptop,page,
  """

pub fn with_files(allowances_text: Str, log_text: Str, scene: fn()) {
  files = [("allowances", allowances_text.bytes), ("log", log_text.bytes)]
  scenarios.run(main, autostart: false, files: files, scene)
}

fn with_tool(scene: fn()) { with_files(allowances_csv, log_csv, scene) }

fn refusal(exit_code: u8, message: Str) -> CommandResult {
  CommandResult { exit_code, stderr: "extra-time: {message}\n" }
}

test "a whole report" with scenarios {
  stdout = """
    ann, bio: 2026-05-04 09:00:00 to 2026-05-04 09:05:00

      essay: SHORT by 4m 00s
        Allowed      6m 00s  4m 00s standard + 2m 00s extra
        Working      2m 00s
        Rest         1m 00s  of 1m 00s permitted
        Unavailable  1m 00s  paused beyond permitted rest 0m 10s, offline 0m 50s
        Cut off at 2026-05-04 09:04:00 (line 6) with 4m 00s owed.
          Answer to q2 (line 7) arrived 0m 12s later, within the time owed.
          Never reopened.
        Extension of 4m 00s at 2026-05-04 09:05:00 (line 8).
          It makes up for nothing: the section had closed, and never reopened.

    bob, bio: not in the log

      essay: UNDETERMINED, as the log doesn't show it opening
        Allowed      5m 00s  4m 00s standard + 1m 00s extra
        Working      0m 00s
        Rest         0m 00s  of 0m 00s permitted
        Unavailable  0m 00s

    Sections: 1 short, 0 given, 0 submitted early, 1 undetermined.
    Left out: 1 sitting with no allowances.
    Times are UTC. A device counts as offline 60s after its last signal.

    """
  with_tool(() => {
    expect run_command("allowances log") == CommandResult { stdout }
  })
}

test "the timeline accounts for the whole sitting" with scenarios {
  timeline = """
      From                 Length  Section  Label
      2026-05-04 09:00:00  1m 00s  essay    working
      2026-05-04 09:01:00  1m 00s  essay    rest
      2026-05-04 09:02:00  0m 10s  essay    unavailable: paused beyond permitted rest
      2026-05-04 09:02:10  0m 50s  essay    unavailable: offline
      2026-05-04 09:03:00  1m 00s  essay    working
      2026-05-04 09:04:00  1m 00s  -        unavailable: no section open

    bob
    """
  with_tool(() => {
    expect run_command("allowances log --timeline").stdout.contains(timeline)
  })
}

test "one student's report says nothing of the others" with scenarios {
  with_tool(() => {
    stdout = run_command("allowances log --student ann").stdout
    expect stdout.contains("1 short, 0 given, 0 submitted early, 0 undetermined")
    expect not stdout.contains("bob") and not stdout.contains("Left out")
  })
}

test "a student who's in the log but has no allowances is refused" with scenarios {
  with_tool(() => {
    expect run_command("allowances log --student cat") == refusal(2, "cat has no allowances")
  })
}

test "the heartbeat timeout can be set" with scenarios {
  with_tool(() => {
    expect run_command("allowances log --heartbeat-timeout 45").stdout.contains("SHORT by 4m 30s")
    expect run_command("allowances log --heartbeat-timeout 0").exit_code == 2
  })
}

test "an answer outside the late window is only counted" with scenarios {
  with_tool(() => {
    stdout = run_command("allowances log --late-window 11").stdout
    expect stdout.contains("Not listed: 1 answer from") and not stdout.contains("q2")
  })
}

test "the late window is five minutes unless it's set" with scenarios {
  with_tool(() => {
    write_file("log", log_csv.replace("09:04:12", "09:09:00"))
    expect run_command("allowances log").stdout.contains("q2 (line 7) arrived 5m 00s later")
    write_file("log", log_csv.replace("09:04:12", "09:09:01"))
    expect run_command("allowances log").stdout.contains("Not listed: 1 answer from")
  })
}

test "each sitting is judged by its own events and its own allowances" with scenarios {
  allowances_text = """
    student,exam,section,standard_minutes,extra_time,rest_minutes
    ann,bio,essay,2,0,0
    bob,bio,essay,3,0,0
    ann,law,essay,4,0,0
    """
  log_text = """
    time,student,exam,section,device,event,detail
    2026-05-04T09:00:00Z,ann,law,essay,pc,page,
    2026-05-04T09:00:00Z,bob,bio,essay,pc,page,
    2026-05-04T09:00:00Z,ann,bio,essay,pc,page,
    2026-05-04T09:00:10Z,bob,bio,essay,,lock,
    2026-05-04T09:00:20Z,ann,bio,essay,,lock,
    2026-05-04T09:00:30Z,ann,law,essay,,lock,
    """
  with_tool(() => {
    write_file("allowances", allowances_text)
    write_file("log", log_text)
    stdout = run_command("allowances log").stdout
    for (sitting, end, shortfall) in [
      ("ann, bio", 20, "1m 40s"),
      ("bob, bio", 10, "2m 50s"),
      ("ann, law", 30, "3m 30s"),
    ] {
      heading = "{sitting}: 2026-05-04 09:00:00 to 2026-05-04 09:00:{end}"
      expect stdout.contains("{heading}\n\n  essay: SHORT by {shortfall}\n")
    }
  })
}

test "bad input gets a message and no report" with scenarios {
  with_tool(() => {
    expect run_command("allowances x") == refusal(2, "\"x\": no such file or folder")
    expect run_command("log allowances")
      == refusal(1, "allowances: line 1: there's no column called standard_minutes")
    write_file("log", log_csv.replace("resume", "wake"))
    expect run_command("allowances log") == refusal(1, "log: line 4: there's no event called wake")
  })
}

test "a closed pipe ends the report quietly, but not as a success" with scenarios {
  with_tool(() => {
    process = scenarios.start_command("allowances log", has_piped_output: true)
    process.close_output()
    expect process.wait_for_exit(1m) == 141 and process.stderr() == ""
  })
}

test "a name can't forge a line of the report" with scenarios {
  with_tool(() => {
    write_file("allowances", allowances_csv.replace("bob", "\"b\n\u{1b}b\""))
    expect run_command("allowances log").stdout.contains("b\u{fffd}\u{fffd}b, bio")
  })
}

// Changes one byte, or cuts the text there.
fn damaged(text: Str, position: u16, new_byte: u8?) -> Text {
  var bytes = copy text.bytes
  index = Int(position) % bytes.size
  if new_byte is some(byte) { bytes[index] = byte } else { bytes.truncate(index) }
  bytes.utf8_lossy()
}

test "damaged input is reported on or refused" (in_log: Bool, position: u16, new_byte: u8?) {
  allowances_text = if in_log {
    allowances_csv
  } else {
    damaged(allowances_csv, position, new_byte)
  }

  log_text = if in_log { damaged(log_csv, position, new_byte) } else { log_csv }
  granted = allowances.parse(allowances_text) catch _ { return }
  sittings = log.parse(log_text) catch _ { return }
  roster = Roster(granted, sittings, Policy { heartbeat_timeout: 60, late_window: 300 })
  expect report.write(roster, Grace(0), shows_timeline: true).contains("Sections: ")
}

// Runs the tool on these rows, each under its header, and trusts every signal for `timeout`.
fn expect_report(
  allowance_rows: Str,
  log_rows: Str,
  stdout: Str,
  options: Str = "",
  timeout: Int = 5400,
) {
  with_tool(() => {
    write_file("allowances", "{allowances_csv.lines()[0]}\n{allowance_rows}\n")
    write_file("log", "{log_csv.lines()[0]}\n{log_rows}\n")
    expect run_command("allowances log --heartbeat-timeout {timeout} {options}".trim())
      == CommandResult { stdout }
  })
}

test "rows in other capitals get a caution, and stay left out" with scenarios {
  log_rows = """
    2026-05-04T09:00:00Z,zoë,bio,essay,pc,page,
    2026-05-04T09:50:00Z,zoë,BIO,,,readmit,
    2026-05-04T09:20:00Z,ZOË,bio,,,lockout,
    2026-05-04T10:30:00Z,zoë,bio,essay,,lock,
    """
  stdout = """
    zoë, bio: 2026-05-04 09:00:00 to 2026-05-04 10:30:00
      Caution: line 4 names this sitting in other capitals, and was left out.

      essay: the time was given
        Allowed      90m 00s  60m 00s standard + 30m 00s extra
        Working      90m 00s
        Rest          0m 00s  of 10m 00s permitted
        Unavailable   0m 00s

    Sections: 0 short, 1 given, 0 submitted early, 0 undetermined.
    Left out: 1 sitting with no allowances.
    Times are UTC. A device counts as offline 5400s after its last signal.

    """
  expect_report("zoë,bio,essay,60,50%,10", log_rows, stdout, "--student zoë")
}

test "a complete log gets no caution for a waiting room, copies or a night between sections"
    with scenarios {
  log_rows = """
    2026-05-04T08:55:00Z,ann,bio,essay,pc,heartbeat,ok
    2026-05-04T09:00:00Z,ann,bio,essay,pc,page,
    2026-05-04T09:10:00Z,ann,bio,,,pause,
    2026-05-04T09:15:00Z,ann,bio,,,resume,
    2026-05-04T09:15:00Z,ann,bio,,,resume,
    2026-05-04T09:20:00Z,ann,bio,,,lockout,
    2026-05-04T13:20:00Z,ann,bio,,,readmit,
    2026-05-04T13:20:00Z,ann,bio,,,readmit,
    2026-05-04T13:20:00Z,ann,bio,essay,pc,page,
    2026-05-04T14:35:00Z,ann,bio,essay,,lock,
    2026-05-05T09:00:00Z,ann,bio,quiz,pc,page,
    2026-05-05T09:15:00Z,ann,bio,quiz,,lock,
    """
  stdout = """
    ann, bio: 2026-05-04 08:55:00 to 2026-05-05 09:15:00

      essay: the time was given
        Allowed       90m 00s  60m 00s standard + 30m 00s extra
        Working       90m 00s
        Rest           5m 00s  of 10m 00s permitted
        Unavailable  240m 00s  lockout 240m 00s

      quiz: the time was given
        Allowed      15m 00s  10m 00s standard + 5m 00s extra
        Working      15m 00s
        Rest          0m 00s  of 0m 00s permitted
        Unavailable   0m 00s

    Sections: 0 short, 2 given, 0 submitted early, 0 undetermined.
    Times are UTC. A device counts as offline 5400s after its last signal.

    """
  expect_report("ann,bio,essay,60,50%,10\nann,bio,quiz,10,50%,0", log_rows, stdout)
}

test "the cautions for a damaged log follow the others, in their own order" with scenarios {
  log_rows = """
    2026-05-04T08:59:00Z,ann,bio,essay,pc,heartbeat,error
    2026-05-04T09:00:00Z,ann,bio,essay,pc,heartbeat,ok
    2026-05-04T09:20:00Z,ann,bio,essay,pc,answer,q1
    2026-05-04T09:30:00Z,ann,bio,,pc,disconnect,
    2026-05-04T13:30:01Z,ann,bio,,,readmit,
    2026-05-04T13:31:00Z,Ann,bio,,,pause,
    2026-05-04T13:40:00Z,ann,bio,essay,,lock,
    2026-05-04T13:41:00Z,ann,bio,essay,,open,
    """
  stdout = """
    ann, bio: 2026-05-04 08:59:00 to 2026-05-04 13:41:00
      Caution: line 9 opens a section that had closed, so the log may lack a reopen.
      Caution: line 6 is a readmit with no lockout in force, so the log may lack a lockout.
      Caution: line 7 names this sitting in other capitals, and was left out.
      Caution: line 6 follows over 4 hours of silence with a section open, so the log may hold a retake.
      Caution: line 3 is a heartbeat before its section opened, so the log may lack an open.

      essay: SHORT by 80m 00s
        Allowed       90m 00s  60m 00s standard + 30m 00s extra
        Working       10m 00s
        Rest           0m 00s  of 10m 00s permitted
        Unavailable  250m 00s  offline 250m 00s
        Cut off at 2026-05-04 13:40:00 (line 8) with 80m 00s owed.
          Never reopened.

    Sections: 1 short, 0 given, 0 submitted early, 0 undetermined.
    Left out: 1 sitting with no allowances.
    Times are UTC. A device counts as offline 5400s after its last signal.

    """
  expect_report("ann,bio,essay,60,50%,10", log_rows, stdout)
}

test "a reading with no unit is a bad row" with scenarios {
  log_text = """
    time,student,exam,section,device,event,detail
    2026-05-04T09:00:00Z,ann,bio,essay,pc,page,
    2026-05-04T09:00:00Z,ann,bio,essay,,timer,90m
    2026-05-04T09:30:00Z,ann,bio,essay,,timer,60
    """
  with_tool(() => {
    write_file("log", log_text)
    expect run_command("allowances log")
      == refusal(1, "log: line 4: detail should be the time left, like 60m or 5s")
  })
}

test "the grace takes the same numbers as the late window" with scenarios {
  with_tool(() => {
    for seconds in ["1.5", "-1", "30s", "4294967296"] {
      refused = run_command("allowances log --grace {seconds}")
      expect refused.exit_code == 2 and refused.stdout == "" and refused.stderr.contains("--grace")
      expect run_command("allowances log --late-window {seconds}").exit_code == 2
    }

    expect run_command("allowances log --grace 4294967295 --late-window 4294967295").stdout
      .contains("0 short, 1 within the grace of 4294967295s, 0 given")
  })
}

test "the cautions for what the log can't settle come last, in their own order" with scenarios {
  allowance_rows = """
    ann,bio,essay,10,50%,0
    ann,bio,quiz,5,0,0
    """
  log_rows = """
    2026-05-04T09:00:00Z,ann,bio,essay,pc,page,error
    2026-05-04T09:01:01Z,ann,bio,essay,pc,heartbeat,
    2026-05-04T09:01:10Z,ann,bio,essay,,reopen,
    2026-05-04T09:01:20Z,ann,bio,quiz,tab,page,
    2026-05-04T09:01:50Z,ann,bio,essay,pc,heartbeat,
    2026-05-04T09:02:00Z,ann,bio,quiz,tab,heartbeat,
    2026-05-04T09:02:30Z,ann,bio,quiz,,submit,
    2026-05-04T09:02:40Z,ann,bio,quiz,tab,answer,q1
    2026-05-04T09:03:00Z,ann,bio,essay,,lock,
    2026-05-04T09:04:00Z,ann,bio,essay,,reopen,
    2026-05-04T09:04:30Z,ann,bio,essay,,lock,
    2026-05-04T09:05:00Z,ann,bio,essay,,reopen,
    2026-05-04T09:05:10Z,ann,bio,essay,,submit,
    2026-05-04T09:06:00Z,ann,bio,,,resume,
    """
  stdout = """
    ann, bio: 2026-05-04 09:00:00 to 2026-05-04 09:06:00
      Caution: line 15 is a resume with no pause in force, so the log may lack a pause.
      Caution: two or more sections were showing at once for 1m 10s, so that time may be in the wrong section.
      Caution: line 13 reopens a section after a cutoff, and the log doesn't show how much time that offered.
      Caution: line 9 is an answer after its section was submitted, so it may be lost, or the log may lack a reopen.
      Caution: line 4 reopens a section that was open, so the log may lack a lock.
      Caution: line 3 is a healthy heartbeat long after a failed page, so the questions may not have loaded.

      essay: submitted with 14m 21s unused
        Allowed      15m 00s  10m 00s standard + 5m 00s extra
        Working       0m 39s
        Rest          0m 00s  of 0m 00s permitted
        Unavailable   1m 51s  device error 1m 00s, offline 0m 51s
        Cut off at 2026-05-04 09:03:00 (line 10) with 14m 21s owed.
          Reopened at 2026-05-04 09:04:00.
        Cut off at 2026-05-04 09:04:30 (line 12) with 14m 21s owed.
          Reopened at 2026-05-04 09:05:00.

      quiz: submitted with 3m 50s unused
        Allowed      5m 00s  5m 00s standard + 0m 00s extra
        Working      1m 10s
        Rest         0m 00s  of 0m 00s permitted
        Unavailable  0m 00s

    Sections: 0 short, 0 given, 2 submitted early, 0 undetermined.
    Times are UTC. A device counts as offline 60s after its last signal.

    """
  expect_report(allowance_rows, log_rows, stdout, timeout: 60)
}
