// The cautions for a lost lock or reopening, and for what a reopening offered.
import server/scenarios
import ../cases { Case, lines_with }
import ../cautions { Caution }
import ../events { Action }
import ../ordinary { Parts, complete_log }
import ../samples { Row, answer, cautions_in, cautions_of, lock, open, quiz, reopen, submit }

// An ordinary sitting can have ties, and losing a row can join two waits into a long silence.
fn without_ties_or_silences(cautions: [Caution]) -> List<Caution> {
  cautions.filter(caution => caution is not :tie(_, _) | :long_silence(_))
}

test "opening a closed section is flagged, but a late answer isn't" {
  expect cautions_in([(0, lock), (1, answer), (2, open)]) == [:open_after_closing(3)]
  expect cautions_in([(0, each(Action.pause, :lockout)), (1, lock), (2, answer)]).is_empty()
}

test "a submission after a cutoff gets a caution, unless a reading shows what was offered"
    with scenarios {
  report = Case {
    allowances: [
      "ann,bio,essay,60,50%,0", "bob,bio,essay,60,50%,0", "cat,bio,essay,60,50%,0",
      "dan,bio,essay,60,50%,0",
    ],
    log: [
      // She has no reading.
      "09:00:00,ann,bio,essay,pc,page,",
      "10:00:00,ann,bio,essay,,lock,",
      "10:05:00,ann,bio,essay,,reopen,",
      "10:05:05,ann,bio,essay,,submit,",
      // His is from before the cutoff.
      "09:00:00,bob,bio,essay,pc,page,",
      "09:00:00,bob,bio,essay,,timer,90m",
      "10:00:00,bob,bio,essay,,lock,",
      "10:01:00,bob,bio,essay,,extension,5",
      "10:01:00,bob,bio,essay,,reopen,",
      "10:05:55,bob,bio,essay,,submit,",
      // Hers is in the second of the reopening.
      "09:00:00,cat,bio,essay,pc,page,",
      "10:00:00,cat,bio,essay,,lock,",
      "10:01:00,cat,bio,essay,,timer,5m",
      "10:01:00,cat,bio,essay,,reopen,",
      "10:05:55,cat,bio,essay,,submit,",
      // He has all of his time.
      "09:00:00,dan,bio,essay,pc,page,",
      "10:00:00,dan,bio,essay,,lock,",
      "10:05:00,dan,bio,essay,,reopen,",
      "10:35:00,dan,bio,essay,,submit,",
    ],
  }.expect_report("cautions/unread-reopening")

  expect lines_with(report, ["Caution"]) == [
    "Caution: line 4 reopens a section after a cutoff, and the log doesn't show how much time that offered.",
    "Caution: line 10 reopens a section after a cutoff, and the log doesn't show how much time that offered.",
  ]
}

test "a cutoff that the grace hides still gets the caution for its reopening" with scenarios {
  report = Case {
    allowances: ["ann,bio,essay,60,50%,0", "bob,bio,essay,60,50%,0"],
    log: [
      // Her cutoff is hidden.
      "09:00:00,ann,bio,essay,pc,page,",
      "10:29:50,ann,bio,essay,,lock,",
      "10:31:00,ann,bio,essay,,reopen,",
      "10:31:04,ann,bio,essay,,submit,",
      // His late answer keeps his listed.
      "09:00:00,bob,bio,essay,pc,page,",
      "10:29:58,bob,bio,essay,,lock,",
      "10:29:59,bob,bio,essay,pc,answer,q7",
    ],
    grace: 30,
  }.expect_report("cautions/hidden-cutoff")

  expect lines_with(report, ["Caution", "Cut off"]) == [
    "Caution: line 4 reopens a section after a cutoff, and the log doesn't show how much time that offered.",
    "Cut off at 2026-05-04 10:29:58 (line 7) with 0m 02s owed.",
  ]
}

test "of two unread reopenings the earlier is named, and each section needs its own reading" {
  rows: List<Row> = [
    (0, lock),
    (0, quiz(:lock)),
    (1, quiz(:reopen)),
    (1, reopen),
    (2, submit),
    (2, quiz(:submit)),
  ]

  expect cautions_in(rows) == [:unread_reopening(3)]
  expect cautions_in(rows + [(2, quiz(:timer(0)))]) == [:unread_reopening(4)]
  expect cautions_in(rows + [(3, quiz(:timer(0)))]) == [:unread_reopening(3)]
}

test "an answer in a later second than its section's submission gets a caution" with scenarios {
  report = Case {
    allowances: [
      "ann,bio,essay,60,50%,0", "bob,bio,essay,60,50%,0", "cat,bio,essay,60,50%,0",
      "dan,bio,essay,60,50%,0",
    ],
    log: [
      // She goes on working after it.
      "09:00:00,ann,bio,essay,pc,page,",
      "09:10:00,ann,bio,essay,,submit,",
      "09:11:00,ann,bio,essay,pc,page,",
      "09:30:00,ann,bio,essay,pc,answer,q1",
      "10:00:00,ann,bio,essay,,lock,",
      "10:00:02,ann,bio,essay,pc,answer,q2",
      // His answer comes a second later.
      "09:00:00,bob,bio,essay,pc,page,",
      "09:00:00,bob,bio,essay,,timer,60m",
      "10:00:00,bob,bio,essay,,submit,",
      "10:00:01,bob,bio,essay,pc,answer,q7",
      // Hers comes in the same second.
      "09:00:00,cat,bio,essay,pc,page,",
      "10:00:00,cat,bio,essay,,submit,",
      "10:00:00,cat,bio,essay,pc,answer,q7",
      // It was a lock that closed his section.
      "09:00:00,dan,bio,essay,pc,page,",
      "10:00:00,dan,bio,essay,,lock,",
      "10:00:01,dan,bio,essay,,submit,",
      "10:00:02,dan,bio,essay,pc,answer,q7",
    ],
  }.expect_report("cautions/answer-after-submission")

  expect lines_with(report, ["Caution"]) == [
    "Caution: line 5 is an answer after its section was submitted, so it may be lost, or the log may lack a reopen.",
    "Caution: line 11 is an answer after its section was submitted, so it may be lost, or the log may lack a reopen.",
  ]
}

test "of two answers in one second, the one with the earlier exact time is named" with scenarios {
  report = Case {
    header: "student,exam,event,time,section,device,detail,room",
    log: [
      "ann,bio,page,2026-05-04T11:00:00+02:00,essay,pc,,B12",
      "ann,bio,submit,2026-05-04T09:10:00Z,essay,,,B12",
      "ann,bio,answer,2026-05-04T09:15:00.9Z,essay,pc,q2,B12",
      "ann,bio,answer,2026-05-04T09:15:00.1Z,essay,pc,q1,B12",
    ],
  }.expect_report("cautions/exact-time")

  expect lines_with(report, ["Caution"]) == [
    "Caution: line 5 is an answer after its section was submitted, so it may be lost, or the log may lack a reopen.",
  ]
}

test "an answer in the second of a reopening is after the submission only if its row comes first" {
  expect cautions_in([(0, submit), (1, answer), (1, reopen)]) == [:answer_after_submission(2)]
  expect cautions_in([(0, submit), (1, reopen), (1, answer)]).is_empty()
}

test "losing the reopening of a submitted section gets a caution, if it would hide an answer" (
  parts: Parts,
) {
  events = complete_log(parts)
  for index, submission in events {
    :in_section(section, :submit) = submission.action else continue
    reopening = Action.in_section(section, :reopen)
    if events.get(index + 1)?.action != reopening { continue }

    after = events[index + 2..]
    hidden = after[..after.find_where(event => event.action == reopening) else after.size]
    first = hidden.first_where(event => {
      event.action == :in_section(section, :answer("pc", "q")) and event.at > submission.at
    }) else continue

    expect without_ties_or_silences(cautions_of(events[..=index] + after))
      == [:answer_after_submission(first.line)]
  }
}

test "a reopening of an open section gets a caution, unless it's a copy" with scenarios {
  report = Case {
    allowances: ["ann,bio,essay,60,50%,0", "bob,bio,essay,60,50%,0", "cat,bio,essay,60,50%,0"],
    log: [
      // Her lock is lost.
      "09:00:00,ann,bio,essay,pc,page,",
      "10:25:00,ann,bio,essay,,reopen,",
      "10:30:00,ann,bio,essay,,lock,",
      // His reopening is logged twice in one second.
      "09:00:00,bob,bio,essay,pc,page,",
      "10:00:00,bob,bio,essay,,lock,",
      "10:25:00,bob,bio,essay,,reopen,",
      "10:25:00,bob,bio,essay,,reopen,",
      "10:30:00,bob,bio,essay,,lock,",
      // Hers is logged again a second later.
      "09:00:00,cat,bio,essay,,reopen,",
      "09:00:00,cat,bio,essay,,reopen,",
      "09:00:00,cat,bio,essay,pc,page,",
      "09:00:01,cat,bio,essay,,reopen,",
      "10:30:00,cat,bio,essay,,lock,",
    ],
  }.expect_report("cautions/no-lock")

  expect lines_with(report, ["Caution"]) == [
    "Caution: line 3 reopens a section that was open, so the log may lack a lock.",
    "Caution: line 13 reopens a section that was open, so the log may lack a lock.",
  ]
}

test "a reopening is only a copy in the second of one that opened its own section" {
  expect cautions_in([(0, open), (1, reopen), (1, lock), (1, reopen)]) == [:tie(2, 3), :tie(3, 4)]
  expect cautions_in([(0, open), (1, reopen), (1, reopen)]) == [:reopening_without_lock(2)]
  expect cautions_in([(0, open), (1, quiz(:reopen)), (1, reopen)]) == [:reopening_without_lock(3)]
}

test "losing any lock or submission that took time gets a caution at its reopening" (parts: Parts) {
  events = complete_log(parts)
  for index, reopening in events {
    if reopening.action is not :in_section(_, :reopen) { continue }
    if events[index - 1].at == reopening.at { continue }

    expect without_ties_or_silences(cautions_of(events[..index - 1] + events[index..]))
      == [:reopening_without_lock(reopening.line)]
  }
}
