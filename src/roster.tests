import server/scenarios
import ./cases { Case, lines_with }

test "a sitting with no rows is reported, and one with no allowances is counted" with scenarios {
  report = Case {
    allowances: ["ann,bio,essay,60,50%,10", "bob,bio,essay,60,15m,0"],
    log: [
      "09:00:00,ann,bio,essay,pc,page,",
      "10:30:00,ann,bio,essay,,lock,",
      "09:00:00,cat,bio,essay,pc,page,",
    ],
  }.expect_report("unmatched-sittings")

  expect lines_with(report, ["bob", "cat", "Left out"])
    == ["bob, bio: not in the log", "Left out: 1 sitting with no allowances."]
}
