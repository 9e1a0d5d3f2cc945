import server/scenarios
import ./cases { Case, lines_with }

test "a sitting with no rows is reported, and one with no allowances is counted" with scenarios {
  report = Case {
    allowances: ["ann,bio,essay,60,50%,10", "bob,bio,essay,60,15m,0"],
    log: [
      "09:00:00,ann,bio,essay,pc,page,",
      "10:30:00,ann,bio,essay,,lock,",
      "09:00:00,cat,bio,essay,pc,page,",
    ],
  }.expect_report("unmatched-sittings")

  expect lines_with(report, ["bob", "cat", "Left out"])
    == ["bob, bio: not in the log", "Left out: 1 sitting with no allowances."]
}

test "each sitting is judged by its own events and its own allowances" with scenarios {
  report = Case {
    allowances: ["ann,bio,essay,2,0,0", "bob,bio,essay,3,0,0", "ann,law,essay,4,0,0"],
    log: [
      "09:00:00,ann,law,essay,pc,page,",
      "09:00:00,bob,bio,essay,pc,page,",
      "09:00:00,ann,bio,essay,pc,page,",
      "09:00:10,bob,bio,essay,,lock,",
      "09:00:20,ann,bio,essay,,lock,",
      "09:00:30,ann,law,essay,,lock,",
    ],
    timeout: 60,
  }.expect_report("three-sittings")

  expect lines_with(report, [" to 2026", "essay:"]) == [
    "ann, bio: 2026-05-04 09:00:00 to 2026-05-04 09:00:20",
    "essay: SHORT by 1m 40s",
    "bob, bio: 2026-05-04 09:00:00 to 2026-05-04 09:00:10",
    "essay: SHORT by 2m 50s",
    "ann, law: 2026-05-04 09:00:00 to 2026-05-04 09:00:30",
    "essay: SHORT by 3m 30s",
  ]
}

test "rows in other capitals get a caution, and stay left out" with scenarios {
  report = Case {
    allowances: ["zoë,bio,essay,60,50%,10"],
    log: [
      "09:00:00,zoë,bio,essay,pc,page,",
      "09:50:00,zoë,BIO,,,readmit,",
      "09:20:00,ZOË,bio,,,lockout,",
      "10:30:00,zoë,bio,essay,,lock,",
    ],
    timeout: 5400,
    student: "zoë",
  }.expect_report("other-capitals")

  expect lines_with(report, ["Caution", "Left out"]) == [
    "Caution: line 4 names this sitting in other capitals, and was left out.",
    "Left out: 1 sitting with no allowances.",
  ]
}

// Spellings with the same `plain` differ only in their capitals.
table Student | spelling: Str | plain: Str {
  lower       | "zoë"         | "zoë"
  title       | "Zoë"         | "zoë"
  upper       | "ZOË"         | "zoë"
  unaccented  | "Zoe"         | "zoe"
}

table Exam | spelling: Str | plain: Str {
  lower    | "maß"         | "maß"
  upper    | "MASS"        | "maß"
  other    | "law"         | "law"
}

type Tenths = Int where 0 <= it <= 19
data Row { student: Student, exam: Exam, time: Tenths, is_lockout: Bool }

fn Row.text(self, exam_suffix: Str = "") -> Text {
  event = if @is_lockout { "lockout" } else { "page" }
  time = "09:00:0{@time / 10}.{@time % 10}"
  "{time},{@student.spelling},{@exam.spelling}{exam_suffix},essay,pc,{event},"
}

test "the earliest row in other capitals adds a caution to the report, and changes nothing else" (
  rows: List<Row>,
  is_title_allowed: Bool,
  is_for_one_student: Bool,
) {
  allowed: List<Student> = if is_title_allowed { [:lower, :title] } else { [:lower] }
  case = Case {
    allowances: allowed.map(student => "{student.spelling},maß,essay,4,50%,1"),
    log: rows.map(row => row.text()),
    timeout: 60,
    student: if is_for_one_student { "zoë" } else { none },
    shows_timeline: true,
  }

  // The second log has the same rows, but those with no allowances are plainly another exam's.
  var renamed = List<Text>(), miscased = List<(Int, Int)>()
  for index, row in rows {
    is_left_out = not allowed.has(row.student) or row.exam != :lower
    renamed.push(row.text(if is_left_out { " 2" } else { "" }))
    if is_left_out and row.student.plain == "zoë" and row.exam.plain == "maß" {
      miscased.push((row.time, index + 2))
    }
  }

  var expected = Case { ..case, log: renamed }.report()
  if miscased.min() is some((_, line)) {
    caution = "Caution: line {line} names this sitting in other capitals, and was left out."
    expected = expected.replace("\n\n  essay:", "\n  {caution}\n\n  essay:")
  }

  expect case.report() == expected
}
