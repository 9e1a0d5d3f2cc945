// The cautions for ties and repeated extensions.
import server/scenarios
import ../cases { Case, lines_with }

test "a lock between two reopenings in its second ties with each, and lacks no lock"
    with scenarios {
  report = Case {
    log: [
      "09:00:00,ann,bio,essay,pc,page,",
      "10:00:00,ann,bio,essay,,reopen,",
      "10:00:00,ann,bio,essay,,lock,",
      "10:00:00,ann,bio,essay,,reopen,",
      "10:30:00,ann,bio,essay,,lock,",
    ],
  }.expect_report("cautions/lock-between-reopenings")

  expect lines_with(report, ["Caution"]) == [
    "Caution: lines 3 and 4 are in the same second, and their order may decide the verdict.",
    "Caution: lines 4 and 5 are in the same second, and their order may decide the verdict.",
  ]
}
