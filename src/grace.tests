import server/scenarios
import ./cases { Case, lines_with, six_minutes }

test "the grace sets a slow first page apart from a real shortfall" with scenarios {
  report = Case {
    allowances: ["ann,bio,essay,60,50%,0", "bob,bio,essay,60,50%,0"],
    log: [
      "09:00:00,ann,bio,essay,,open,",
      "09:00:02,ann,bio,essay,pc,page,",
      "10:30:00,ann,bio,essay,,lock,",
      "09:00:00,bob,bio,essay,,open,",
      "09:00:02,bob,bio,essay,pc,page,",
      "10:00:00,bob,bio,essay,,lock,",
      "10:00:12,bob,bio,essay,pc,answer,q4",
    ],
    grace: 30,
  }.expect_report("grace/slow-first-page")

  expect lines_with(report, ["essay:", "Cut off", "Sections:"]) == [
    "essay: short by 0m 02s, within the grace",
    "essay: SHORT by 30m 02s",
    "Cut off at 2026-05-04 10:00:00 (line 7) with 30m 02s owed.",
    "Sections: 1 short, 1 within the grace of 30s, 0 given, 0 submitted early, 0 undetermined.",
  ]
}

test "a shortfall is within the grace up to its last second, and then shown in full" {
  case = Case {
    allowances: six_minutes,
    log: ["09:00:00,ann,bio,essay,pc,page,", "09:05:30,ann,bio,essay,,lock,"],
  }

  expect Case { ..case, grace: 30 }.verdict_and_summary()
    == (
      "  essay: short by 0m 30s, within the grace",
      "Sections: 0 short, 1 within the grace of 30s, 0 given, 0 submitted early, 0 undetermined.",
    )
  expect Case { ..case, grace: 29 }.verdict_and_summary()
    == (
      "  essay: SHORT by 0m 30s",
      "Sections: 1 short, 0 within the grace of 29s, 0 given, 0 submitted early, 0 undetermined.",
    )
}

test "with a grace of 0, one second is still SHORT" with scenarios {
  report = Case {
    allowances: ["ann,bio,essay,60,50%,0"],
    log: [
      "09:00:00,ann,bio,essay,,open,",
      "09:00:01,ann,bio,essay,pc,page,",
      "10:30:00,ann,bio,essay,,lock,",
    ],
    grace: 0,
  }.expect_report("grace/zero")

  expect lines_with(report, ["essay:", "Cut off", "Sections:"]) == [
    "essay: SHORT by 0m 01s",
    "Cut off at 2026-05-04 10:30:00 (line 4) with 0m 01s owed.",
    "Sections: 1 short, 0 given, 0 submitted early, 0 undetermined.",
  ]
}

test "the grace covers a submission's shortfall, and leaves the other verdicts alone"
    with scenarios {
  report = Case {
    allowances: ["ann,bio,essay,60,50%,0", "bob,bio,essay,60,50%,0", "cat,bio,essay,60,50%,0"],
    log: [
      "09:00:00,ann,bio,essay,,open,",
      "09:00:00,ann,bio,essay,,timer,90m",
      "09:00:08,ann,bio,essay,pc,page,",
      "10:10:00,ann,bio,essay,,submit,",
      "09:00:00,bob,bio,essay,pc,page,",
      "10:29:50,bob,bio,essay,,submit,",
      "09:00:00,cat,bio,essay,pc,page,",
      "10:29:50,cat,bio,essay,pc,heartbeat,",
    ],
    grace: 30,
  }.expect_report("grace/other-verdicts")

  expect lines_with(report, ["essay:"]) == [
    "essay: short by 0m 08s, within the grace, and submitted with a further 20m 00s unused",
    "essay: submitted with 0m 10s unused",
    "essay: UNDETERMINED, as the log ends with it open and 0m 10s owed",
  ]
}

test "each section has the whole grace to itself" with scenarios {
  report = Case {
    allowances: ["ann,bio,quiz,10,50%,0", "ann,bio,essay,10,50%,0", "ann,bio,maths,10,50%,0"],
    log: [
      "09:00:00,ann,bio,quiz,,open,",
      "09:00:30,ann,bio,quiz,pc,page,",
      "09:15:00,ann,bio,quiz,,lock,",
      "09:20:00,ann,bio,essay,,open,",
      "09:20:30,ann,bio,essay,pc,page,",
      "09:35:00,ann,bio,essay,,lock,",
      "09:40:00,ann,bio,maths,,open,",
      "09:40:31,ann,bio,maths,pc,page,",
      "09:55:00,ann,bio,maths,,lock,",
    ],
    grace: 30,
  }.expect_report("grace/each-section")

  expect lines_with(report, ["quiz:", "essay:", "maths:"]) == [
    "quiz: short by 0m 30s, within the grace",
    "essay: short by 0m 30s, within the grace",
    "maths: SHORT by 0m 31s",
  ]
}

test "the summary counts the sections within the grace, even if there are none" with scenarios {
  report = Case {
    allowances: ["ann,bio,essay,60,50%,0"],
    log: [
      "09:00:00,ann,bio,essay,pc,page,",
      "10:30:00,ann,bio,essay,,lock,",
    ],
    grace: 120,
  }.expect_report("grace/none-within")

  expect lines_with(report, ["Sections:"]) == [
    "Sections: 0 short, 0 within the grace of 120s, 1 given, 0 submitted early, 0 undetermined.",
  ]
}

test "each cutoff goes by its own numbers, whatever its section's verdict" with scenarios {
  report = Case {
    allowances: ["ann,bio,essay,60,50%,0", "bob,bio,essay,60,50%,0"],
    log: [
      // She has a large cutoff, and then one of 3 seconds.
      "09:00:00,ann,bio,essay,pc,page,",
      "10:00:00,ann,bio,essay,,lock,",
      "10:05:00,ann,bio,essay,,reopen,",
      "10:34:57,ann,bio,essay,,lock,",
      // His cutoff of 10 seconds is made up.
      "09:00:00,bob,bio,essay,pc,page,",
      "10:29:50,bob,bio,essay,,lock,",
      "10:31:00,bob,bio,essay,,extension,1",
      "10:31:00,bob,bio,essay,,reopen,",
      "10:32:00,bob,bio,essay,,lock,",
    ],
    grace: 30,
  }.expect_report("grace/each-cutoff")

  expect lines_with(report, ["essay:", "Cut off"]) == [
    "essay: short by 0m 03s, within the grace",
    "Cut off at 2026-05-04 10:00:00 (line 3) with 30m 00s owed.",
    "essay: the time was given",
  ]
}

test "a cutoff with more than the grace on the timer is listed" with scenarios {
  report = Case {
    allowances: ["ann,bio,essay,60,50%,0", "bob,bio,essay,60,50%,0"],
    log: [
      // She has 3 minutes on the timer at the lock.
      "09:00:00,ann,bio,essay,,open,",
      "09:00:00,ann,bio,essay,,timer,90m",
      "09:00:02,ann,bio,essay,pc,page,",
      "09:50:00,ann,bio,essay,,extension,3",
      "10:30:00,ann,bio,essay,,lock,",
      // He has 20 seconds.
      "09:00:00,bob,bio,essay,pc,page,",
      "09:00:00,bob,bio,essay,,timer,90m",
      "10:29:40,bob,bio,essay,,lock,",
    ],
    grace: 30,
  }.expect_report("grace/timer-at-cutoff")

  expect lines_with(report, ["Cut off"])
    == ["Cut off at 2026-05-04 10:30:00 (line 6) with 0m 02s owed, and 3m 00s on the timer."]
}

test "a cutoff's timer is within the grace up to its last second" {
  case = Case {
    allowances: six_minutes,
    log: [
      "09:00:00,ann,bio,essay,pc,page,",
      "09:06:00,ann,bio,essay,,timer,30s",
      "09:06:00,ann,bio,essay,,lock,",
    ],
  }

  expect Case { ..case, grace: 29 }.report().contains("with 0m 00s owed, and 0m 30s on the timer.")
  expect not Case { ..case, grace: 30 }.report().contains("Cut off")
}

test "a timer that's too low for a cutoff's line to show doesn't keep it in the report" {
  case = Case {
    allowances: six_minutes,
    log: [
      "09:00:00,ann,bio,essay,pc,page,",
      "09:05:58,ann,bio,essay,,timer,5s",
      "09:05:58,ann,bio,essay,,lock,",
    ],
  }

  expect Case { ..case, grace: 1 }.report().contains("with 0m 02s owed.")
  expect not Case { ..case, grace: 2 }.report().contains("Cut off")
}

test "a cutoff within the grace is still listed if an answer arrived just after it" {
  case = Case {
    allowances: six_minutes,
    log: [
      "09:00:00,ann,bio,essay,pc,page,",
      "09:05:58,ann,bio,essay,,lock,",
      "09:05:59,ann,bio,essay,pc,answer,q1",
      "09:10:58,ann,bio,essay,pc,answer,q2",
      "09:10:59,ann,bio,essay,pc,answer,q3",
    ],
  }

  expected = """
      essay: short by 0m 02s, within the grace
        Allowed      6m 00s  4m 00s standard + 2m 00s extra
        Working      5m 58s
        Rest         0m 00s  of 1m 00s permitted
        Unavailable  0m 00s
        Cut off at 2026-05-04 09:05:58 (line 3) with 0m 02s owed.
          Answer to q1 (line 4) arrived 0m 01s later, within the time owed.
          Answer to q2 (line 5) arrived 5m 00s later, beyond the time owed.
          Not listed: 1 answer from after the late window.
          Never reopened.

    Sections: 0 short, 1 within the grace of 30s
    """
  expect Case { ..case, grace: 30 }.report().contains(expected)
}

test "an answer from after the late window doesn't keep a small cutoff in the report" {
  report = Case {
    allowances: six_minutes,
    log: [
      "09:00:00,ann,bio,essay,pc,page,",
      "09:05:58,ann,bio,essay,,lock,",
      "09:10:59,ann,bio,essay,pc,answer,q1",
    ],
    grace: 30,
  }.report()

  expect report.contains("    Unavailable  0m 00s\n\nSections")
}

test "a cutoff that's left out still limits what its reopening offered" {
  case = Case {
    allowances: six_minutes,
    log: [
      "09:00:00,ann,bio,essay,pc,page,",
      "09:04:30,ann,bio,essay,,lock,",
      "09:05:00,ann,bio,essay,,extension,1",
      "09:05:00,ann,bio,essay,,reopen,",
      "09:05:45,ann,bio,essay,,submit,",
    ],
  }

  report = Case { ..case, grace: 90 }.report()
  expect not report.contains("Cut off")
  expect report.contains("by 0m 30s, within the grace, and submitted with a further 0m 15s unused")
}

// Returns the length, such as "1m 30s", that follows `marker` in the line, if that has one.
fn length_after(line: Str, marker: Str) -> Int? {
  words = (try line.cut_text(marker).1).split(' ').list()
  minutes = words[0].cut('m').0.to_int() else panic("a length begins with its minutes")
  seconds = words[1].cut('s').0.to_int() else panic("a length ends with its seconds")
  minutes * 60 + seconds
}

// A slow model of the grace, which edits the text of a report that was written with none.
fn with_grace_by_hand(report: Str, grace: Int) -> Text {
  var out = "", short = 0, within = 0, is_leaving_out = false
  lines = report.lines()
  for index, line in lines {
    if not line.starts_with("      ") {
      is_leaving_out = line.starts_with("    Cut off")
        and (length_after(line, " with ") else panic("a cutoff says what's owed")) <= grace
        and (length_after(line, " owed, and ") else 0) <= grace
        and not lines[index + 1].starts_with("      Answer to")
    }

    if is_leaving_out { continue }

    var edited = copy line
    if length_after(line, "SHORT by ") is some(shortfall) {
      if shortfall > grace {
        short += 1
      } else {
        within += 1
        (verdict, unused) = line.replace("SHORT", "short").cut(',')
        edited = "{verdict}, within the grace"
        if unused is some(rest) { edited.add(",{rest}") }
      }
    }

    if line.starts_with("Sections: ") and grace > 0 {
      counts = "{short} short, {within} within the grace of {grace}s,"
      edited = line.replace("{short + within} short,", counts)
    }

    out.add("{edited}\n")
  }

  out
}

table Happening | row: Str {
  page          | "pc,page,"
  answer        | "pc,answer,q1"
  lock          | ",lock,"
  submit        | ",submit,"
  reopen        | ",reopen,"
  extension     | ",extension,1"
  low_timer     | ",timer,4s"
  timer         | ",timer,40s"
}

type Offset = Int where 0 <= it <= 720
data Logged { at: Offset, happening: Happening, is_quiz: Bool }

fn Logged.text(self) -> Text {
  section = if @is_quiz { "quiz" } else { "essay" }
  "09:{(@at / 60).zero_pad(2)}:{(@at % 60).zero_pad(2)},ann,bio,{section},{@happening.row}"
}

test "the grace rewords small shortfalls, hides small cutoffs, and changes nothing else" (
  logged: List<Logged>,
  drawn_grace: Offset,
) {
  start: List<Text> = ["09:00:00,ann,bio,essay,pc,page,"]
  case = Case {
    allowances: ["ann,bio,essay,4,50%,1", "ann,bio,quiz,4,50%,1"],
    log: start + logged.map(row => row.text()),
  }

  plain = case.report()

  // Try each side of every number that the grace is compared with.
  var graces = Set<Int>.of([drawn_grace])
  for line in plain.lines() {
    for marker in ["SHORT by ", ") with ", " owed, and "] {
      if length_after(line, marker) is some(seconds) and seconds > 0 {
        graces.extend([seconds - 1, seconds])
      }
    }
  }

  for grace in graces {
    report = Case { ..case, grace }.report()
    expect report == with_grace_by_hand(plain, grace)
    expect report.count("Answer to") == plain.count("Answer to")
  }
}
