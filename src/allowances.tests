import server/scenarios
import ./cases { Case, lines_with }

const header = "student,exam,section,standard_minutes,extra_time,rest_minutes\n"

fn complaint(text: Str) -> Text {
  _ = parse(text) catch e { return "{e}" }
  "accepted"
}

test "extra time is a percentage, to the nearest second, or minutes" {
  expect parse_extra("50%", 3600) == 1800
  expect parse_extra("33.33%", 3600) == 1200
  expect parse_extra("0.01%", 60) == 0
  expect parse_extra("2.5%", 60) == 2
  expect parse_extra("7.5%", 60) == 5
  expect parse_extra("15m", 3600) == 900
  expect parse_extra("0", 3600) == 0
}

test "extra time that's ambiguous, negative or enormous is refused" {
  text = each("", "50", "1.5", "-5%", "-5m", "%", "m", "90000000000000000%", "99999999999m")
  expect parse_extra(text, 3600) is none
}

test "a spreadsheet's export is read" {
  text = "\u{feff}Exam,Student,Section,Note,Standard_Minutes,Extra_Time, Rest_Minutes\r\n"
    + "bio, ann ,essay,\"a, b\",60,25%,5\r\n"
  expect parse(text).get(SittingId { student: "ann", exam: "bio" })
    == Map.of_pairs([("essay", Allowance { standard: 3600, extra: 900, rest: 300 })])
}

test "a mistake is reported with its line" {
  expect complaint("") == "line 1: there's no column called student"
  expect complaint(header).ends_with("there are no allowances")
  expect complaint(header + "ann,bio,,60,0,0") == "line 2: section is empty"
  expect complaint(header + "ann,bio,a,0,0,0") == "line 2: standard_minutes should be at least 1"
  expect complaint(header + "ann,bio,a,60,1.5,0")
    == "line 2: extra_time should be like 50%, 33.33%, 15m or 0"
  expect complaint(header + "ann,bio,a,60,0,-1")
    == "line 2: rest_minutes should be a whole number of minutes"
  expect complaint(header + "ann,bio,a,60,0,0\nann,bio,a,60,50%,0")
    == "line 3: the student already has an allowance for this section"
}

// Beyond 166 minutes, two decimals can be half a second out.
test "any whole minutes, written as a percentage to two decimals, come back exactly" {
  for standard in 1..=166 {
    for extra in 0..=2 * standard {
      hundredths = (20_000 * extra + standard) / (2 * standard)
      expect parse_extra(percent_text(hundredths), standard * 60) == extra * 60
    }
  }
}

test "a percentage is never more than half a second out, and a half goes up" (
  minutes: u16,
  hundredths: u16,
) {
  standard = Int(minutes) * 60
  extra = parse_extra(percent_text(hundredths), standard) else panic("it's a valid percentage")
  expect -5000 < extra * 10_000 - standard * hundredths <= 5000
}

fn percent_text(hundredths: Int) -> Text { "{hundredths / 100}.{(hundredths % 100).zero_pad(2)}%" }

test "two thirds extra on an hour is 40 minutes" with scenarios {
  report = Case {
    allowances: ["ann,bio,essay,60,66.67%,0", "ann,bio,quiz,1,2.5%,0"],
    log: [
      "09:00:00,ann,bio,essay,pc,page,",
      "10:00:00,ann,bio,essay,pc,heartbeat,ok",
      "10:40:00,ann,bio,essay,,lock,",
      "10:40:00,ann,bio,quiz,pc,page,",
      "10:41:02,ann,bio,quiz,,lock,",
    ],
    timeout: 5400,
  }.expect_report("two-thirds-extra")

  expect lines_with(report, ["Allowed"]) == [
    "Allowed      100m 00s  60m 00s standard + 40m 00s extra",
    "Allowed      1m 02s  1m 00s standard + 0m 02s extra",
  ]
}
