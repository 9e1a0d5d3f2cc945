// Each line that the report can print, from a log that calls for it. Numbers that share a line are
// all different, so that no two can change places unnoticed.
import server/scenarios
import ./allowances
import ./events { Seconds }
import ./audits { Policy }
import ./log
import ./cases { Case, lines_with }

// Ann is allowed 6 minutes and 1 of rest for each of `sections`. A row of `rows` is the minutes and
// seconds past 09:00, and then the section, device, event and detail. The first is line 2 of the
// log.
fn report_on(rows: [Str], sections: [Str] = ["essay"], grace: Seconds = 0) -> Text {
  var allowances_csv = "student,exam,section,standard_minutes,extra_time,rest_minutes\n"
  for section in sections { allowances_csv.add("ann,bio,{section},4,50%,1\n") }

  var log_csv = "student,exam,time,section,device,event,detail\n"
  for row in rows {
    log_csv.add("ann,bio,2026-05-04T09:{row[..5]}Z,{row[6..]}\n")
  }

  policy = Policy { heartbeat_timeout: 3600, late_window: 300 }
  roster = Roster(allowances.parse(allowances_csv), log.parse(log_csv), policy)
  write(roster, Grace(grace), shows_timeline: false)
}

const start = "00:00 essay,pc,page,"

// Returns the essay's verdict, and the summary's counts.
fn verdict_on(rows: [Str], grace: Seconds = 0) -> (Text, Text) {
  lines = report_on(rows, grace: grace).lines().map(line => copy line)
  (lines[2], lines[lines.size - 2])
}

test "a section that had its time is reported as given" {
  expect verdict_on([start, "06:00 essay,,lock,"])
    == (
      "  essay: the time was given",
      "Sections: 0 short, 1 given, 0 submitted early, 0 undetermined.",
    )
}

test "an early submission is reported as unused time" {
  expect verdict_on([start, "04:15 essay,,submit,"])
    == (
      "  essay: submitted with 1m 45s unused",
      "Sections: 0 short, 0 given, 1 submitted early, 0 undetermined.",
    )
}

test "a submission after a brief reopening is reported as short" {
  rows: List<Str> = [
    start,
    "03:00 essay,,lock,",
    "04:00 essay,,extension,1",
    "04:00 essay,,reopen,",
    "04:45 essay,,submit,",
  ]
  expected = """
    ann, bio: 2026-05-04 09:00:00 to 2026-05-04 09:04:45
      Caution: line 5 reopens a section after a cutoff, and the log doesn't show how much time that offered.

      essay: SHORT by 2m 00s, and submitted with a further 0m 15s unused

    """
  report = report_on(rows)
  expect report.starts_with(expected)
  expect report.contains("\nSections: 1 short, 0 given, 0 submitted early, 0 undetermined.\n")
}

test "a log that stops early is reported as undetermined" {
  expect verdict_on([start, "01:20 essay,pc,heartbeat,"])
    == (
      "  essay: UNDETERMINED, as the log ends with it open and 4m 40s owed",
      "Sections: 0 short, 0 given, 0 submitted early, 1 undetermined.",
    )
}

test "a section with no allowance shows its time, and no verdict" {
  expected = """
      survey: UNDETERMINED, as it has no allowance
        Working      0m 20s
        Rest         0m 00s
        Unavailable  0m 10s  paused beyond permitted rest 0m 10s

    Sections: 0 short, 0 given, 0 submitted early, 2 undetermined.
    """
  rows: List<Str> = ["00:00 survey,pc,page,", "00:20 ,,pause,", "00:30 survey,,lock,"]
  expect report_on(rows).contains(expected)
}

test "the summary counts every section once" {
  rows: List<Str> = [
    "00:00 a,pc,page,",
    "06:00 a,,lock,",
    "06:00 b,pc,page,",
    "12:00 b,,submit,",
    "12:00 c,,lock,",
    "12:00 d,,submit,",
    "12:00 e,,submit,",
    "12:00 f,,submit,",
  ]
  expect report_on(rows, ["a", "b", "c", "d", "e", "f", "g", "h", "i", "j"])
    .contains("\nSections: 1 short, 2 given, 3 submitted early, 4 undetermined.\n")
}

test "each cause of unavailable time is named" {
  report = report_on([
    start,
    "00:10 ,,lockout,",
    "00:11 ,,readmit,",
    "00:20 ,,pause,",
    "01:22 ,,resume,",
    "01:30 essay,pc,heartbeat,error",
    "01:33 ,pc,disconnect,",
    "01:37 essay,,lock,",
  ])

  expected = """
      essay: SHORT by 5m 33s
        Allowed      6m 00s  4m 00s standard + 2m 00s extra
        Working      0m 27s
        Rest         1m 00s  of 1m 00s permitted
        Unavailable  0m 10s  lockout 0m 01s, paused beyond permitted rest 0m 02s, device error 0m 03s, offline 0m 04s
        Cut off
    """
  expect report.contains(expected)
}

test "each cutoff is followed by its own answers and its own ending" {
  report = report_on([
    start,
    "04:00 essay,,lock,",
    "06:00 essay,pc,answer,q1",
    "06:01 essay,pc,answer,q2",
    "07:00 essay,,reopen,",
    "07:10 essay,pc,answer,q3",
    "07:30 essay,,lock,",
    "12:30 essay,pc,answer,q4",
    "12:31 essay,pc,answer,q5",
    "12:32 essay,pc,answer,q6",
  ])

  expected = """
        Unavailable  0m 00s
        Cut off at 2026-05-04 09:04:00 (line 3) with 2m 00s owed.
          Answer to q1 (line 4) arrived 2m 00s later, within the time owed.
          Answer to q2 (line 5) arrived 2m 01s later, beyond the time owed.
          Reopened at 2026-05-04 09:07:00.
        Cut off at 2026-05-04 09:07:30 (line 8) with 1m 30s owed.
          Answer to q4 (line 9) arrived 5m 00s later, beyond the time owed.
          Not listed: 2 answers from after the late window.
          Never reopened.

    Sections
    """
  expect report.contains(expected)
}

test "each extension is followed by what became of it" {
  report = report_on([
    start,
    "01:00 essay,,extension,1",
    "04:00 essay,,lock,",
    "04:30 essay,,extension,2",
    "05:00 essay,,reopen,",
    "05:30 essay,,lock,",
    "06:00 essay,,extension,3",
  ])

  expected = """
          Never reopened.
        Extension of 1m 00s at 2026-05-04 09:01:00 (line 3).
          It came before the section closed.
        Extension of 2m 00s at 2026-05-04 09:04:30 (line 5).
          The section had closed, but it reopened.
        Extension of 3m 00s at 2026-05-04 09:06:00 (line 8).
          It makes up for nothing: the section had closed, and never reopened.

    Sections
    """
  expect report.contains(expected)
}

test "the timeline shows a long pause, a lockout and the time after the lock" with scenarios {
  report = Case {
    log: [
      "09:00:00,ann,bio,essay,pc,page,",
      "09:20:00,ann,bio,,,pause,",
      "09:35:00,ann,bio,,,resume,",
      "09:40:00,ann,bio,,,lockout,",
      "09:42:30,ann,bio,,,readmit,",
      "10:00:00,ann,bio,essay,,lock,",
      "10:05:00,ann,bio,essay,,extension,30",
    ],
    shows_timeline: true,
  }.expect_report("timeline")

  expect lines_with(report, ["unavailable:"]) == [
    "2026-05-04 09:30:00   5m 00s  essay    unavailable: paused beyond permitted rest",
    "2026-05-04 09:40:00   2m 30s  essay    unavailable: lockout",
    "2026-05-04 10:00:00   5m 00s  -        unavailable: no section open",
  ]
}
