import server/scenarios
import ./cases { Case, lines_with }

test "contradictions come in the log's order, then ties, and then repeats" with scenarios {
  report = Case {
    log: [
      "09:00:00,ann,bio,essay,pc,page,",
      "09:05:00,ann,bio,essay,,extension,5",
      "09:05:00,ann,bio,essay,,extension,5",
      "09:10:00,ann,bio,,,lockout,",
      "09:11:00,ann,bio,essay,pc,answer,q1",
      "09:12:00,ann,bio,,,readmit,",
      "09:20:00,ann,bio,,,pause,",
      "09:21:00,ann,bio,essay,pc,answer,q2",
      "09:25:00,ann,bio,,,resume,",
      "10:00:00,ann,bio,essay,,submit,",
      "10:00:00,ann,bio,essay,,lock,",
    ],
  }.expect_report("cautions/order-of-first-five")

  expect lines_with(report, ["Caution"]) == [
    "Caution: line 6 is an answer during a lockout, so the log may lack a readmit.",
    "Caution: line 9 is an answer during a pause, so the log may lack a resume.",
    "Caution: lines 11 and 12 are in the same second, and their order may decide the verdict.",
    "Caution: line 4 repeats the extension on line 3, and may be only a copy.",
  ]
}
