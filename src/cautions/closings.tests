// The cautions for a lost lock or reopening, and for what a reopening offered.
import server/scenarios
import ../cases { Case, lines_with }

test "of two answers in one second, the one with the earlier exact time is named" with scenarios {
  report = Case {
    header: "student,exam,event,time,section,device,detail,room",
    log: [
      "ann,bio,page,2026-05-04T11:00:00+02:00,essay,pc,,B12",
      "ann,bio,submit,2026-05-04T09:10:00Z,essay,,,B12",
      "ann,bio,answer,2026-05-04T09:15:00.9Z,essay,pc,q2,B12",
      "ann,bio,answer,2026-05-04T09:15:00.1Z,essay,pc,q1,B12",
    ],
  }.expect_report("cautions/exact-time")

  expect lines_with(report, ["Caution"]) == [
    "Caution: line 5 is an answer after its section was submitted, so it may be lost, or the log may lack a reopen.",
  ]
}
