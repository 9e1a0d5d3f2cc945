// The cautions for a pause or a lockout that lost its start or its end.
import server/scenarios
import ../cases { Case, lines_with }
import ../cautions { Caution }
import ../events { Action }
import ../ordinary { Parts, complete_log }
import ../samples { answer, cautions_in, cautions_of }

test "an answer during a pause or a lockout is flagged once" {
  expect cautions_in([(0, :pause), (1, answer), (2, answer), (3, :lockout), (4, answer)])
    == [:answer_in_pause(2), :answer_in_lockout(5)]
  expect cautions_in([(0, :lockout), (1, answer)]) == [:answer_in_lockout(2)]
  expect cautions_in([(0, :pause), (1, :resume), (2, answer)]).is_empty()
  expect cautions_in([(0, :lockout), (1, :readmit), (2, answer)]).is_empty()
}

test "a log with an answer in place of its resume gets a caution" with scenarios {
  report = Case {
    allowances: ["ann,bio,essay,4,50%,1", "bob,bio,essay,4,1m,0"],
    log: [
      "09:00:00,ann,bio,essay,laptop,page,",
      "09:01:00,ann,bio,,,pause,",
      "09:02:10,ann,bio,essay,laptop,answer,q1",
      "09:03:00,ann,bio,essay,phone,heartbeat,ok",
      "09:04:00,ann,bio,essay,,lock,",
      "09:04:12,ann,bio,essay,phone,answer,q2",
      "09:05:00,ann,bio,essay,,extension,4",
      "09:00:00,cat,bio,essay,laptop,page,",
    ],
    timeout: 60,
  }.expect_report("cautions/answer-in-pause")

  expect lines_with(report, ["Caution"])
    == ["Caution: line 4 is an answer during a pause, so the log may lack a resume."]
}

test "a readmit or a resume with nothing to end gets a caution" with scenarios {
  report = Case {
    log: [
      "09:00:00,ann,bio,essay,pc,page,",
      "09:20:00,ann,bio,,,resume,",
      "09:50:00,ann,bio,,,readmit,",
      "10:00:00,ann,bio,,,readmit,",
      "10:30:00,ann,bio,essay,,lock,",
    ],
    timeout: 5400,
  }.expect_report("cautions/nothing-to-end")

  expect lines_with(report, ["Caution"]) == [
    "Caution: line 4 is a readmit with no lockout in force, so the log may lack a lockout.",
    "Caution: line 3 is a resume with no pause in force, so the log may lack a pause.",
  ]
}

test "an end is only a copy in the second of one that ended something of its own kind" {
  expect cautions_in([(0, :lockout), (0, :readmit), (0, :readmit)]) == [:tie(1, 2)]
  expect cautions_in([(0, :lockout), (1, :readmit), (2, :readmit)]) == [:readmit_without_lockout(3)]
  expect cautions_in([(0, :readmit), (0, :readmit)]) == [:readmit_without_lockout(1)]
  expect cautions_in([(0, :lockout), (0, :readmit), (0, :resume)])
    == [:tie(1, 2), :resume_without_pause(3)]
}

test "losing the start of any pause or lockout that took time gets a caution at its end" (
  parts: Parts,
) {
  events = complete_log(parts)
  for index, start in events {
    if start.action is not :pause | :lockout { continue }
    ending: Action = if start.action == :pause { :resume } else { :readmit }
    end = events[index..].first_where(event => event.action == ending) else continue
    if end.at == start.at { continue }

    caution: Caution = if start.action == :pause {
      :resume_without_pause(end.line)
    } else {
      :readmit_without_lockout(end.line)
    }

    expect cautions_of(events[..index] + events[index + 1..]).has(caution)
  }
}
