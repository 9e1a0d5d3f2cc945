import server/scenarios
import ./cases { Case, lines_with }
import ./ordinary { Part, Parts, complete_log }
import ./samples { Row, answer, audit_of, cautions_in, cautions_of, essay, extension, heartbeat }
import ./samples { lock, open, quiz, reading, reopen, submit }

test "each tie is flagged, but only between events that undo or compete with each other" {
  expect cautions_in([(0, :pause), (0, lock), (0, :resume), (0, submit)])
    == [:tie(1, 3), :tie(2, 4)]
  expect cautions_in([(0, :pause), (0, :readmit), (0, lock), (0, lock), (0, quiz(:submit))])
    == [:readmit_without_lockout(2)]
}

test "an extension is a repeat only for the same section, length and second" {
  minute = extension(60)
  expect cautions_in([(0, minute), (0, quiz(:extension(60))), (0, extension(120)), (0, minute)])
    == [:repeated_extension(4, 1)]
  expect cautions_in([(0, minute), (1, minute)]).is_empty()
}

// Its sections have no allowances here, and so no cutoffs.
test "an ordinary sitting gets no caution but for a tie, even with every row repeated" (
  parts: Parts,
) {
  events = complete_log(parts)
  logged_twice = events.flat_map(event => [event, event])
  for log in [events, logged_twice] {
    expect cautions_of(log).all(caution => caution is :tie(_, _))
  }

  // A second export's answer or opening can also land after a pause or a lock in its own second.
  exported_twice = (events + events).sorted_by(event => event.at)
  expect cautions_of(exported_twice).all(
    caution => caution is :tie(_, _)
      | :answer_in_pause(_)
      | :answer_in_lockout(_)
      | :open_after_closing(_)
  )
}

test "contradictions come in the log's order, then ties, and then repeats" with scenarios {
  report = Case {
    log: [
      "09:00:00,ann,bio,essay,pc,page,",
      "09:05:00,ann,bio,essay,,extension,5",
      "09:05:00,ann,bio,essay,,extension,5",
      "09:10:00,ann,bio,,,lockout,",
      "09:11:00,ann,bio,essay,pc,answer,q1",
      "09:12:00,ann,bio,,,readmit,",
      "09:20:00,ann,bio,,,pause,",
      "09:21:00,ann,bio,essay,pc,answer,q2",
      "09:25:00,ann,bio,,,resume,",
      "10:00:00,ann,bio,essay,,submit,",
      "10:00:00,ann,bio,essay,,lock,",
    ],
  }.expect_report("cautions/order-of-first-five")

  expect lines_with(report, ["Caution"]) == [
    "Caution: line 6 is an answer during a lockout, so the log may lack a readmit.",
    "Caution: line 9 is an answer during a pause, so the log may lack a resume.",
    "Caution: lines 11 and 12 are in the same second, and their order may decide the verdict.",
    "Caution: line 4 repeats the extension on line 3, and may be only a copy.",
  ]
}
