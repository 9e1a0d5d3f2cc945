import server/scenarios
import ./cases { Case, lines_with }

test "an answer in the late window's last second is listed, and later ones are counted"
    with scenarios {
  report = Case {
    log: [
      "09:00:00,ann,bio,essay,pc,page,",
      "10:00:00,ann,bio,essay,,lock,",
      "10:00:10,ann,bio,essay,pc,answer,q1",
      "10:00:11,ann,bio,essay,pc,answer,q2",
      "10:02:00,ann,bio,essay,pc,answer,q3",
    ],
    late_window: 10,
  }.expect_report("late-window")

  expect lines_with(report, ["Answer to", "Not listed"]) == [
    "Answer to q1 (line 4) arrived 0m 10s later, within the time owed.",
    "Not listed: 2 answers from after the late window.",
  ]
}
