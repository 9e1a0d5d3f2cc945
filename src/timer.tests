import server/scenarios
import ./cases { Case, lines_with }
import ./model { Step, step }
import ./samples { Row, audit_of, essay_finding, events_at, extension, lock, open, quiz, reading }
import ./samples { reopen, submit }

// Follows an essay that allows 90 seconds.
fn readings_of(log: [Row]) -> List<Reading> { Timer(events_at(log), "essay", 90).readings }

fn gains(log: [Row]) -> List<Int> { readings_of(log).map(reading => reading.gain) }

// Returns what's expected at second 40, from a reading that's far too high.
fn expected_after(log: [Row]) -> Int {
  1000 - (gains(log + [(40, reading(1000))]).last() else panic("there's a reading"))
}

test "the timer runs just while its section is open and the student isn't paused" {
  expect expected_after([]) == 90
  expect expected_after([(0, quiz(:open)), (10, open)]) == 60
  expect expected_after([(0, open), (5, quiz(:page("pc", true)))]) == 50
  expect expected_after([(0, open), (5, :lockout), (9, :disconnect("pc"))]) == 50
  expect expected_after([(0, open), (5, :pause), (9, :lockout), (25, :resume)]) == 70
  expect expected_after([(0, open), (5, lock), (30, reopen)]) == 75
}

test "the timer stops at zero, and an extension starts from there" {
  expect expected_after([(0, open), (0, reading(10)), (30, extension(60))]) == 50
}

test "a reading within 5 seconds only confirms, so small errors add up until one is further off" {
  expect gains([(0, reading(85)), (1, reading(95)), (2, reading(84)), (3, reading(90))])
    == [0, 0, -6, 6]
}

test "a reading is compared with the extensions of its own second, whichever comes first" {
  expect gains([(0, reading(210)), (0, extension(60)), (0, extension(60))]) == [0]
  expect gains([(0, extension(60)), (0, reading(90))]) == [-60]
}

test "only a second's lowest reading counts, and of equals the earliest" {
  other = quiz(:timer(1))
  readings = readings_of([(0, reading(70)), (0, reading(60)), (0, other), (0, reading(60))])
  expect readings == [Reading { at: 0, line: 2, left: 60, gain: -30 }]
}

test "a run of readings ends at one that confirms, or that's off the other way" {
  all_gains = [-6, -7, 0, -8, 9, 10, 0, 0, 11]
  readings = List.filled_by(all_gains.size, line => {
    Reading { at: 0, line, left: 0, gain: all_gains[line] }
  })

  expect drifts(readings).map(drift => (drift.gain, drift.last.line))
    == [(-13, 1), (-8, 3), (19, 5), (11, 8)]
}

test "the first reading is given, and then each run of readings that were off" with scenarios {
  report = Case {
    log: [
      "09:00:00,ann,bio,essay,pc,page,",
      "09:00:00,ann,bio,essay,,timer,85m",
      "09:20:00,ann,bio,,,pause,",
      "09:25:00,ann,bio,essay,,timer,60m",
      "09:30:00,ann,bio,,,resume,",
      "09:30:00,ann,bio,essay,,timer,55m",
      "09:40:00,ann,bio,essay,,timer,45m",
      "09:50:00,ann,bio,essay,,timer,2094s",
      "10:00:00,ann,bio,essay,,timer,27m",
      "10:27:00,ann,bio,essay,,lock,",
    ],
  }.expect_report("timer/runs")

  expect lines_with(report, ["Timer first", "It lost", "It gained"]) == [
    "Timer first read 85m 00s at 2026-05-04 09:00:00 (line 3), 5m 00s less than expected.",
    "It lost 10m 00s by 2026-05-04 09:30:00 (line 7).",
    "It lost 0m 06s by 2026-05-04 09:50:00 (line 9).",
    "It gained 2m 06s by 2026-05-04 10:00:00 (line 10).",
  ]
}

test "a submission just before a timer that ends too soon is short" with scenarios {
  report = Case {
    log: [
      "09:00:00,ann,bio,essay,pc,page,",
      "09:00:00,ann,bio,essay,,timer,60m",
      "09:59:55,ann,bio,essay,,submit,",
      "10:00:00,ann,bio,essay,,timer,0s",
    ],
  }.expect_report("timer/ends-too-soon")

  expect lines_with(report, ["essay:", "Timer first"]) == [
    "essay: SHORT by 30m 00s, and submitted with a further 0m 05s unused",
    "Timer first read 60m 00s at 2026-05-04 09:00:00 (line 3), 30m 00s less than expected.",
  ]
}

test "the timer runs through a lockout, and a few seconds' difference is no shortfall"
    with scenarios {
  report = Case {
    allowances: ["ann,bio,essay,60,50%,10", "bob,bio,essay,60,50%,10"],
    log: [
      // Her timer runs on through a lockout of 20 minutes.
      "09:00:00,ann,bio,essay,pc,page,",
      "09:00:00,ann,bio,essay,,timer,90m",
      "09:30:00,ann,bio,,,lockout,",
      "09:50:00,ann,bio,,,readmit,",
      "10:00:00,ann,bio,essay,,timer,1795s",
      "10:29:00,ann,bio,essay,,submit,",
      // His first page takes 5 seconds.
      "09:00:00,bob,bio,essay,,open,",
      "09:00:05,bob,bio,essay,pc,page,",
      "09:00:05,bob,bio,essay,,timer,5397s",
      "10:00:00,bob,bio,essay,,submit,",
    ],
  }.expect_report("timer/lockout")

  expect lines_with(report, ["essay:"]) == [
    "essay: SHORT by 20m 00s, and submitted with a further 1m 00s unused",
    "essay: submitted with 30m 05s unused",
  ]
}

test "a reading counts before its section opens, and in the second of its submission"
    with scenarios {
  report = Case {
    allowances: ["ann,bio,essay,60,50%,10", "bob,bio,essay,60,50%,10"],
    log: [
      "08:55:00,ann,bio,essay,,timer,100m",
      "09:00:00,ann,bio,essay,pc,page,",
      "09:40:00,ann,bio,essay,,timer,75m",
      "09:40:00,ann,bio,essay,,timer,70m",
      "09:40:00,ann,bio,essay,,extension,10",
      "10:00:00,ann,bio,essay,,submit,",
      "09:00:00,bob,bio,essay,pc,page,",
      "10:00:00,bob,bio,essay,,submit,",
      "10:00:00,bob,bio,essay,,timer,12m",
    ],
  }.expect_report("timer/first-and-last-seconds")

  expect lines_with(report, ["essay:", "Timer first"]) == [
    "essay: submitted with 30m 00s unused",
    "Timer first read 100m 00s at 2026-05-04 08:55:00 (line 2), 10m 00s more than expected.",
    "essay: SHORT by 18m 00s, and submitted with a further 12m 00s unused",
    "Timer first read 12m 00s at 2026-05-04 10:00:00 (line 10), 18m 00s less than expected.",
  ]
}

test "the timer stops at zero, and a reading opens nothing and needs an allowance" with scenarios {
  report = Case {
    allowances: ["ann,bio,essay,60,50%,10", "ann,bio,quiz,10,50%,0"],
    log: [
      "09:00:00,ann,bio,essay,pc,page,",
      "09:00:00,ann,bio,essay,,timer,60m",
      "10:02:00,ann,bio,essay,,extension,10",
      "10:03:00,ann,bio,essay,,submit,",
      "10:04:00,ann,bio,quiz,pc,timer,15m",
      "10:05:00,ann,bio,oral,,timer,5m",
    ],
  }.expect_report("timer/zero-and-unopened")

  expect lines_with(report, ["essay:", "quiz:", "oral:", "Timer first"]) == [
    "essay: SHORT by 18m 00s, and submitted with a further 9m 00s unused",
    "Timer first read 60m 00s at 2026-05-04 09:00:00 (line 3), 30m 00s less than expected.",
    "quiz: UNDETERMINED, as the log doesn't show it opening",
    "Timer first read 15m 00s at 2026-05-04 10:04:00 (line 6), as expected.",
    "oral: UNDETERMINED, as it has no allowance",
  ]
}

test "a lock before an extension ran out is a cutoff, though nothing is owed" with scenarios {
  report = Case {
    log: [
      "09:00:00,ann,bio,essay,pc,page,",
      "09:00:00,ann,bio,essay,,timer,90m",
      "09:50:00,ann,bio,essay,,extension,3",
      "10:30:00,ann,bio,essay,,lock,",
      "10:30:10,ann,bio,essay,pc,answer,q8",
      "10:33:01,ann,bio,essay,pc,answer,q9",
    ],
  }.expect_report("timer/extension-ignored")

  expect lines_with(report, ["essay:", "Cut off", "Answer to"]) == [
    "essay: the time was given",
    "Cut off at 2026-05-04 10:30:00 (line 5) with 0m 00s owed, and 3m 00s on the timer.",
    "Answer to q8 (line 6) arrived 0m 10s later, within the time on the timer.",
    "Answer to q9 (line 7) arrived 3m 01s later, beyond the time owed.",
  ]
}

test "a cutoff's timer carries over to its reopening" with scenarios {
  report = Case {
    log: [
      "09:00:00,ann,bio,essay,pc,page,",
      "09:00:00,ann,bio,essay,,timer,60m",
      "09:59:50,ann,bio,essay,,extension,5",
      "10:00:00,ann,bio,essay,,lock,",
      "10:00:20,ann,bio,essay,pc,answer,q7",
      "10:01:00,ann,bio,essay,,reopen,",
      "10:01:00,ann,bio,essay,pc,page,",
      "10:05:50,ann,bio,essay,,submit,",
    ],
  }.expect_report("timer/reopening")

  expect lines_with(report, ["essay:", "Cut off"]) == [
    "essay: SHORT by 25m 00s, and submitted with a further 0m 10s unused",
    "Cut off at 2026-05-04 10:00:00 (line 5) with 30m 00s owed, and 5m 00s on the timer.",
  ]
}

test "readings count until the second in which the section closed for good" {
  finding = essay_finding([
    (60, lock),
    (65, reading(30)),
    (70, reopen),
    (80, submit),
    (80, reading(20)),
    (81, reading(0)),
  ])

  expect finding.readings.map(reading => reading.at) == [65, 80]
}

test "readings never change the verdict on a section that was locked for good" (
  before: List<Step>,
  after: List<Step>,
) {
  // The reopening makes sure that it's the lock that closes the section.
  closing = [step(1, :reopen), step(1, :lock)]
  events = model.events_of(before + closing + after.filter(next => next.kind != :reopen))
  expect audit_of(events, timeout: 1000).findings[0].verdict
    == audit_of(model.without_readings(events), timeout: 1000).findings[0].verdict
}
