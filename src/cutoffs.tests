import server/scenarios
import ./cases { Case, lines_with, six_minutes }
import ./events { Action }
import ./samples { Row, answer, audit_of, essay, essay_finding, events_at, extension, lock }
import ./samples { quiz, reading, reopen, submit }

test "a timely lock or a submission is no cutoff" {
  expect essay_finding([(90, lock), (91, answer)]).cutoffs.is_empty()
  expect essay_finding([(60, submit), (61, answer)]).cutoffs.is_empty()
}

// Returns what was owed at each cutoff, and what its line shows on the timer.
fn cutoff_times(log: [Row]) -> List<(Int, Int?)> {
  essay_finding(log).cutoffs.map(cutoff => (cutoff.owed, cutoff.on_timer))
}

test "a lock with over 5 seconds on a known timer is a cutoff, even if nothing is owed" {
  expect cutoff_times([(0, reading(100)), (94, lock)]) == [(0, 6)]
  expect cutoff_times([(0, reading(100)), (95, lock)]).is_empty()
  expect cutoff_times([(0, reading(100)), (94, submit), (94, lock)]).is_empty()
  expect cutoff_times([(0, reading(60)), (54, lock)]) == [(36, 6)]
  expect cutoff_times([(0, reading(60)), (55, lock)]) == [(35, none)]
}

test "a lock is no cutoff for an extension in its own second, or for a later reading" {
  expect cutoff_times([(0, reading(90)), (90, extension(60)), (90, lock)]).is_empty()
  expect cutoff_times([(9, extension(60)), (90, lock), (91, reopen), (91, reading(60))]).is_empty()
}

fn answer_to(question: Str) -> Action { essay(:answer("pc", question)) }

test "late answers are listed from the second of the lock to the end of the window" {
  finding = essay_finding([
    (59, answer_to("before")),
    (60, answer_to("tied")),
    (60, lock),
    (90, answer_to("owed")),
    (100, answer_to("last")),
    (101, answer_to("later")),
  ])

  [cutoff] = finding.cutoffs else panic("there's one cutoff")
  expect cutoff.owed == 30 and cutoff.later_count == 1
  expect cutoff.late_answers.map(late => (late.question, cutoff.lateness(late)))
    == [("tied", :within_owed), ("owed", :within_owed), ("last", :beyond)]
}

test "an answer in the late window's last second is listed, and later ones are counted"
    with scenarios {
  report = Case {
    log: [
      "09:00:00,ann,bio,essay,pc,page,",
      "10:00:00,ann,bio,essay,,lock,",
      "10:00:10,ann,bio,essay,pc,answer,q1",
      "10:00:11,ann,bio,essay,pc,answer,q2",
      "10:02:00,ann,bio,essay,pc,answer,q3",
    ],
    late_window: 10,
  }.expect_report("late-window")

  expect lines_with(report, ["Answer to", "Not listed"]) == [
    "Answer to q1 (line 4) arrived 0m 10s later, within the time owed.",
    "Not listed: 2 answers from after the late window.",
  ]
}

test "a cutoff that was made up is still listed, with the answers from while it lasted" {
  finding = essay_finding([
    (60, lock),
    (65, answer_to("a")),
    (70, reopen),
    (71, answer_to("b")),
    (100, lock),
  ])
  expect finding.verdict == :given
  expect finding.cutoffs.flat_map(cutoff => cutoff.late_answers.map(late => late.question)) == ["a"]
}

test "an answer to the next section isn't late" {
  found = audit_of(events_at([(0, lock), (5, quiz(:answer("pc", "q")))]))
  expect found.findings[0].verdict == :short(90)
  expect found.findings[0].cutoffs[0].late_answers.is_empty()
}

fn lateness_of(log: [Row], answered_at: [Second]) -> List<Lateness> {
  cutoff = essay_finding(log + answered_at.map(at => (at, answer))).cutoffs[0]
  cutoff.late_answers.map(late => cutoff.lateness(late))
}

test "a late answer is set against the time owed, and then against the timer that's shown" {
  expect lateness_of([(0, reading(100)), (80, lock)], [90, 91, 100, 101])
    == [:within_owed, :within_timer, :within_timer, :beyond]

  // Nothing is owed, so not even an answer in the lock's own second is within that.
  expect lateness_of([(0, reading(100)), (90, lock)], [90]) == [:within_timer]

  // The timer's 5 seconds aren't shown.
  expect lateness_of([(0, reading(70)), (88, reading(6)), (89, lock)], [90, 91])
    == [:within_owed, :beyond]
}

test "each cutoff is followed by its own answers and its own ending" {
  report = Case {
    allowances: six_minutes,
    log: [
      "09:00:00,ann,bio,essay,pc,page,",
      "09:04:00,ann,bio,essay,,lock,",
      "09:06:00,ann,bio,essay,pc,answer,q1",
      "09:06:01,ann,bio,essay,pc,answer,q2",
      "09:07:00,ann,bio,essay,,reopen,",
      "09:07:10,ann,bio,essay,pc,answer,q3",
      "09:07:30,ann,bio,essay,,lock,",
      "09:12:30,ann,bio,essay,pc,answer,q4",
      "09:12:31,ann,bio,essay,pc,answer,q5",
      "09:12:32,ann,bio,essay,pc,answer,q6",
    ],
  }.report()

  expected = """
        Unavailable  0m 00s
        Cut off at 2026-05-04 09:04:00 (line 3) with 2m 00s owed.
          Answer to q1 (line 4) arrived 2m 00s later, within the time owed.
          Answer to q2 (line 5) arrived 2m 01s later, beyond the time owed.
          Reopened at 2026-05-04 09:07:00.
        Cut off at 2026-05-04 09:07:30 (line 8) with 1m 30s owed.
          Answer to q4 (line 9) arrived 5m 00s later, beyond the time owed.
          Not listed: 2 answers from after the late window.
          Never reopened.

    Sections
    """
  expect report.contains(expected)
}
