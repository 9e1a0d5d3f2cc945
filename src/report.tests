// The wording of the verdicts, the totals, the summary and the timeline. The report's other lines
// are tested with their subjects. For each line, some test makes its numbers all different, so that
// no two can change places unnoticed.
import server/scenarios
import ./cases { Case, lines_with, six_minutes }

test "a section that had its time is reported as given" {
  case = Case {
    allowances: six_minutes,
    log: ["09:00:00,ann,bio,essay,pc,page,", "09:06:00,ann,bio,essay,,lock,"],
  }

  expect case.verdict_and_summary()
    == (
      "  essay: the time was given",
      "Sections: 0 short, 1 given, 0 submitted early, 0 undetermined.",
    )
}

test "an early submission is reported as unused time" {
  case = Case {
    allowances: six_minutes,
    log: ["09:00:00,ann,bio,essay,pc,page,", "09:04:15,ann,bio,essay,,submit,"],
  }

  expect case.verdict_and_summary()
    == (
      "  essay: submitted with 1m 45s unused",
      "Sections: 0 short, 0 given, 1 submitted early, 0 undetermined.",
    )
}

test "a submission after a brief reopening is reported as short" {
  case = Case {
    allowances: six_minutes,
    log: [
      "09:00:00,ann,bio,essay,pc,page,",
      "09:03:00,ann,bio,essay,,lock,",
      "09:04:00,ann,bio,essay,,extension,1",
      "09:04:00,ann,bio,essay,,reopen,",
      "09:04:45,ann,bio,essay,,submit,",
    ],
  }

  expected = """
    ann, bio: 2026-05-04 09:00:00 to 2026-05-04 09:04:45
      Caution: line 5 reopens a section after a cutoff, and the log doesn't show how much time that offered.

      essay: SHORT by 2m 00s, and submitted with a further 0m 15s unused

    """
  report = case.report()
  expect report.starts_with(expected)
  expect report.contains("\nSections: 1 short, 0 given, 0 submitted early, 0 undetermined.\n")
}

test "a log that stops early is reported as undetermined" {
  case = Case {
    allowances: six_minutes,
    log: ["09:00:00,ann,bio,essay,pc,page,", "09:01:20,ann,bio,essay,pc,heartbeat,"],
  }

  expect case.verdict_and_summary()
    == (
      "  essay: UNDETERMINED, as the log ends with it open and 4m 40s owed",
      "Sections: 0 short, 0 given, 0 submitted early, 1 undetermined.",
    )
}

test "a section with no allowance shows its time, and no verdict" {
  expected = """
      survey: UNDETERMINED, as it has no allowance
        Working      0m 20s
        Rest         0m 00s
        Unavailable  0m 10s  paused beyond permitted rest 0m 10s

    Sections: 0 short, 0 given, 0 submitted early, 2 undetermined.
    """
  case = Case {
    allowances: six_minutes,
    log: [
      "09:00:00,ann,bio,survey,pc,page,",
      "09:00:20,ann,bio,,,pause,",
      "09:00:30,ann,bio,survey,,lock,",
    ],
  }

  expect case.report().contains(expected)
}

test "the summary counts every section once" {
  sections: List<Str> = ["a", "b", "c", "d", "e", "f", "g", "h", "i", "j"]
  case = Case {
    allowances: sections.map(section => "ann,bio,{section},4,50%,1"),
    log: [
      "09:00:00,ann,bio,a,pc,page,",
      "09:06:00,ann,bio,a,,lock,",
      "09:06:00,ann,bio,b,pc,page,",
      "09:12:00,ann,bio,b,,submit,",
      "09:12:00,ann,bio,c,,lock,",
      "09:12:00,ann,bio,d,,submit,",
      "09:12:00,ann,bio,e,,submit,",
      "09:12:00,ann,bio,f,,submit,",
    ],
  }

  expect case.report()
    .contains("\nSections: 1 short, 2 given, 3 submitted early, 4 undetermined.\n")
}

test "each cause of unavailable time is named" {
  report = Case {
    allowances: six_minutes,
    log: [
      "09:00:00,ann,bio,essay,pc,page,",
      "09:00:10,ann,bio,,,lockout,",
      "09:00:11,ann,bio,,,readmit,",
      "09:00:20,ann,bio,,,pause,",
      "09:01:22,ann,bio,,,resume,",
      "09:01:30,ann,bio,essay,pc,heartbeat,error",
      "09:01:33,ann,bio,,pc,disconnect,",
      "09:01:37,ann,bio,essay,,lock,",
    ],
  }.report()

  expected = """
      essay: SHORT by 5m 33s
        Allowed      6m 00s  4m 00s standard + 2m 00s extra
        Working      0m 27s
        Rest         1m 00s  of 1m 00s permitted
        Unavailable  0m 10s  lockout 0m 01s, paused beyond permitted rest 0m 02s, device error 0m 03s, offline 0m 04s
        Cut off
    """
  expect report.contains(expected)
}

test "the timeline shows a long pause, a lockout and the time after the lock" with scenarios {
  report = Case {
    log: [
      "09:00:00,ann,bio,essay,pc,page,",
      "09:20:00,ann,bio,,,pause,",
      "09:35:00,ann,bio,,,resume,",
      "09:40:00,ann,bio,,,lockout,",
      "09:42:30,ann,bio,,,readmit,",
      "10:00:00,ann,bio,essay,,lock,",
      "10:05:00,ann,bio,essay,,extension,30",
    ],
    shows_timeline: true,
  }.expect_report("timeline")

  expect lines_with(report, ["unavailable:"]) == [
    "2026-05-04 09:30:00   5m 00s  essay    unavailable: paused beyond permitted rest",
    "2026-05-04 09:40:00   2m 30s  essay    unavailable: lockout",
    "2026-05-04 10:00:00   5m 00s  -        unavailable: no section open",
  ]
}
