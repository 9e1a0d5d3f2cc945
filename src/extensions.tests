import ./cases { Case, six_minutes }
import ./samples { essay_finding, extension, lock, reopen }

test "each extension is told apart by when it was granted" {
  finding = essay_finding([
    (10, extension(5)),
    (60, lock),
    (70, extension(5)),
    (70, reopen),
    (75, lock),
    (75, extension(30)),
  ])

  expect finding.extensions.map(extension => extension.outcome)
    == [:in_time, :reopened, :never_reopened]
  expect finding.verdict == :short(25)
}

test "each extension is followed by what became of it" {
  report = Case {
    allowances: six_minutes,
    log: [
      "09:00:00,ann,bio,essay,pc,page,",
      "09:01:00,ann,bio,essay,,extension,1",
      "09:04:00,ann,bio,essay,,lock,",
      "09:04:30,ann,bio,essay,,extension,2",
      "09:05:00,ann,bio,essay,,reopen,",
      "09:05:30,ann,bio,essay,,lock,",
      "09:06:00,ann,bio,essay,,extension,3",
    ],
  }.report()

  expected = """
          Never reopened.
        Extension of 1m 00s at 2026-05-04 09:01:00 (line 3).
          It came before the section closed.
        Extension of 2m 00s at 2026-05-04 09:04:30 (line 5).
          The section had closed, but it reopened.
        Extension of 3m 00s at 2026-05-04 09:06:00 (line 8).
          It makes up for nothing: the section had closed, and never reopened.

    Sections
    """
  expect report.contains(expected)
}
