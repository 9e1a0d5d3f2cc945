// The order of the cautions, and the logs that should get none. Each one's own rule is tested in
// cautions/, apart from other capitals, which is in roster.tests.
import server/scenarios
import ./cases { Case, lines_with, six_minutes }
import ./ordinary { Parts, complete_log }
import ./samples { answer, audit_of, cautions_of, essay, events_at, extension, heartbeat }
import ./samples { lock, open, quiz, reopen, submit }

test "all fifteen cautions come in their printed order" {
  events = events_at([
    (0, heartbeat),
    (1, answer),
    (1, essay(:page("pc", false))),
    (63, heartbeat),
    (63, quiz(:page("phone", true))),
    (70, heartbeat),
    (70, quiz(:heartbeat("phone", true))),
    (124, reopen),
    (125, quiz(:submit)),
    (126, quiz(:answer("phone", "q"))),
    (127, :resume),
    (128, :readmit),
    (130, extension(60)),
    (130, extension(60)),
    (140, :pause),
    (141, answer),
    (142, :lockout),
    (143, answer),
    (20_000, lock),
    (20_001, open),
    (20_002, reopen),
    (20_002, submit),
  ])

  expect find(events, audit_of(events).findings, timeout: 60, miscased_line: 99) == [
    :answer_in_pause(16),
    :answer_in_lockout(18),
    :open_after_closing(20),
    :tie(21, 22),
    :repeated_extension(14, 13),
    :readmit_without_lockout(12),
    :resume_without_pause(11),
    :other_capitals(99),
    :long_silence(19),
    :heartbeat_without_opening(1),
    :shared_time(62),
    :unread_reopening(21),
    :answer_after_submission(10),
    :reopening_without_lock(8),
    :heartbeat_after_failed_page(4),
  ]
}

test "contradictions come in the log's order, then ties, and then repeats" with scenarios {
  report = Case {
    log: [
      "09:00:00,ann,bio,essay,pc,page,",
      "09:05:00,ann,bio,essay,,extension,5",
      "09:05:00,ann,bio,essay,,extension,5",
      "09:10:00,ann,bio,,,lockout,",
      "09:11:00,ann,bio,essay,pc,answer,q1",
      "09:12:00,ann,bio,,,readmit,",
      "09:20:00,ann,bio,,,pause,",
      "09:21:00,ann,bio,essay,pc,answer,q2",
      "09:25:00,ann,bio,,,resume,",
      "10:00:00,ann,bio,essay,,submit,",
      "10:00:00,ann,bio,essay,,lock,",
    ],
  }.expect_report("cautions/order-of-first-five")

  expect lines_with(report, ["Caution"]) == [
    "Caution: line 6 is an answer during a lockout, so the log may lack a readmit.",
    "Caution: line 9 is an answer during a pause, so the log may lack a resume.",
    "Caution: lines 11 and 12 are in the same second, and their order may decide the verdict.",
    "Caution: line 4 repeats the extension on line 3, and may be only a copy.",
  ]
}

test "each of the three contradictions names its line and the row that may be missing" {
  report = Case {
    allowances: six_minutes,
    log: [
      "09:00:00,ann,bio,essay,pc,page,",
      "09:01:00,ann,bio,,,pause,",
      "09:01:10,ann,bio,essay,pc,answer,q1",
      "09:02:00,ann,bio,,,lockout,",
      "09:02:10,ann,bio,essay,pc,answer,q2",
      "09:03:00,ann,bio,essay,,lock,",
      "09:03:10,ann,bio,essay,,open,",
    ],
  }.report()

  expected = """
    ann, bio: 2026-05-04 09:00:00 to 2026-05-04 09:03:10
      Caution: line 4 is an answer during a pause, so the log may lack a resume.
      Caution: line 6 is an answer during a lockout, so the log may lack a readmit.
      Caution: line 8 opens a section that had closed, so the log may lack a reopen.

      essay
    """
  expect report.starts_with(expected)
}

test "the cautions from a lost lockout to a lost opening come in their own order" with scenarios {
  report = Case {
    log: [
      "08:59:00,ann,bio,essay,pc,heartbeat,error",
      "09:00:00,ann,bio,essay,pc,heartbeat,ok",
      "09:20:00,ann,bio,essay,pc,answer,q1",
      "09:30:00,ann,bio,,pc,disconnect,",
      "13:30:01,ann,bio,,,readmit,",
      "13:31:00,Ann,bio,,,pause,",
      "13:40:00,ann,bio,essay,,lock,",
      "13:41:00,ann,bio,essay,,open,",
    ],
    timeout: 5400,
  }.expect_report("cautions/order-of-middle-five")

  expect lines_with(report, ["Caution"]) == [
    "Caution: line 9 opens a section that had closed, so the log may lack a reopen.",
    "Caution: line 6 is a readmit with no lockout in force, so the log may lack a lockout.",
    "Caution: line 7 names this sitting in other capitals, and was left out.",
    "Caution: line 6 follows over 4 hours of silence with a section open, so the log may hold a retake.",
    "Caution: line 3 is a heartbeat before its section opened, so the log may lack an open.",
  ]
}

test "the cautions from two sections showing to a failed page come last, in their own order"
    with scenarios {
  report = Case {
    allowances: ["ann,bio,essay,10,50%,0", "ann,bio,quiz,5,0,0"],
    log: [
      "09:00:00,ann,bio,essay,pc,page,error",
      "09:01:01,ann,bio,essay,pc,heartbeat,",
      "09:01:10,ann,bio,essay,,reopen,",
      "09:01:20,ann,bio,quiz,tab,page,",
      "09:01:50,ann,bio,essay,pc,heartbeat,",
      "09:02:00,ann,bio,quiz,tab,heartbeat,",
      "09:02:30,ann,bio,quiz,,submit,",
      "09:02:40,ann,bio,quiz,tab,answer,q1",
      "09:03:00,ann,bio,essay,,lock,",
      "09:04:00,ann,bio,essay,,reopen,",
      "09:04:30,ann,bio,essay,,lock,",
      "09:05:00,ann,bio,essay,,reopen,",
      "09:05:10,ann,bio,essay,,submit,",
      "09:06:00,ann,bio,,,resume,",
    ],
    timeout: 60,
  }.expect_report("cautions/order-of-last-five")

  expect lines_with(report, ["Caution"]) == [
    "Caution: line 15 is a resume with no pause in force, so the log may lack a pause.",
    "Caution: two or more sections were showing at once for 1m 10s, so that time may be in the wrong section.",
    "Caution: line 13 reopens a section after a cutoff, and the log doesn't show how much time that offered.",
    "Caution: line 9 is an answer after its section was submitted, so it may be lost, or the log may lack a reopen.",
    "Caution: line 4 reopens a section that was open, so the log may lack a lock.",
    "Caution: line 3 is a healthy heartbeat long after a failed page, so the questions may not have loaded.",
  ]
}

test "a complete log gets no caution for a waiting room, copies or a night between sections"
    with scenarios {
  report = Case {
    allowances: ["ann,bio,essay,60,50%,10", "ann,bio,quiz,10,50%,0"],
    log: [
      "08:55:00,ann,bio,essay,pc,heartbeat,ok",
      "09:00:00,ann,bio,essay,pc,page,",
      "09:10:00,ann,bio,,,pause,",
      "09:15:00,ann,bio,,,resume,",
      "09:15:00,ann,bio,,,resume,",
      "09:20:00,ann,bio,,,lockout,",
      "13:20:00,ann,bio,,,readmit,",
      "13:20:00,ann,bio,,,readmit,",
      "13:20:00,ann,bio,essay,pc,page,",
      "14:35:00,ann,bio,essay,,lock,",
      "2026-05-05T09:00:00Z,ann,bio,quiz,pc,page,",
      "2026-05-05T09:15:00Z,ann,bio,quiz,,lock,",
    ],
    timeout: 5400,
  }.expect_report("cautions/complete-log")

  expect lines_with(report, ["Caution"]).is_empty()
}

// Its sections have no allowances here, and so no cutoffs.
test "an ordinary sitting, even logged twice, gets cautions only for the order within a second" (
  parts: Parts,
) {
  events = complete_log(parts)
  logged_twice = events.flat_map(event => [event, event])
  for log in [events, logged_twice] {
    expect cautions_of(log).all(caution => caution is :tie(_, _))
  }

  // A second export's answer or opening can also land after a pause or a lock in its own second.
  exported_twice = (events + events).sorted_by(event => event.at)
  expect cautions_of(exported_twice).all(
    caution => caution is :tie(_, _)
      | :answer_in_pause(_)
      | :answer_in_lockout(_)
      | :open_after_closing(_)
  )
}
