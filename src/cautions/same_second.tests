// The cautions for ties and repeated extensions.
import server/scenarios
import ../cases { Case, lines_with, six_minutes }
import ../events { Event }
import ../model { Kind, step }
import ../samples { audit_of, cautions_in, cautions_of, extension, lock, quiz, submit }

test "a lock between two reopenings in its second ties with each, and lacks no lock"
    with scenarios {
  report = Case {
    log: [
      "09:00:00,ann,bio,essay,pc,page,",
      "10:00:00,ann,bio,essay,,reopen,",
      "10:00:00,ann,bio,essay,,lock,",
      "10:00:00,ann,bio,essay,,reopen,",
      "10:30:00,ann,bio,essay,,lock,",
    ],
  }.expect_report("cautions/lock-between-reopenings")

  expect lines_with(report, ["Caution"]) == [
    "Caution: lines 3 and 4 are in the same second, and their order may decide the verdict.",
    "Caution: lines 4 and 5 are in the same second, and their order may decide the verdict.",
  ]
}

test "each tie is flagged, but only between events that undo or compete with each other" {
  expect cautions_in([(0, :pause), (0, lock), (0, :resume), (0, submit)])
    == [:tie(1, 3), :tie(2, 4)]
  expect cautions_in([(0, :pause), (0, :readmit), (0, lock), (0, lock), (0, quiz(:submit))])
    == [:readmit_without_lockout(2)]
}

test "a verdict that hangs on the order of one second's rows gets a caution" {
  expected = """
      Caution: lines 3 and 4 are in the same second, and their order may decide the verdict.

      essay: submitted with 2m 00s unused
    """
  expect Case {
    allowances: six_minutes,
    log: [
      "09:00:00,ann,bio,essay,pc,page,",
      "09:04:00,ann,bio,essay,,submit,",
      "09:04:00,ann,bio,essay,,lock,",
    ],
  }.report().contains(expected)
}

test "an extension is a repeat only for the same section, length and second" {
  minute = extension(60)
  expect cautions_in([(0, minute), (0, quiz(:extension(60))), (0, extension(120)), (0, minute)])
    == [:repeated_extension(4, 1)]
  expect cautions_in([(0, minute), (1, minute)]).is_empty()
}

test "an extension that's logged twice gets a caution" {
  report = Case {
    allowances: six_minutes,
    log: [
      "09:00:00,ann,bio,essay,pc,page,",
      "09:04:00,ann,bio,essay,,lock,",
      "09:05:00,ann,bio,essay,,extension,1",
      "09:05:00,ann,bio,essay,,reopen,",
      "09:05:00,ann,bio,essay,,extension,1",
      "09:05:50,ann,bio,essay,,submit,",
    ],
  }.report()

  expected = """
      Caution: line 6 repeats the extension on line 4, and may be only a copy.
      Caution: line 5 reopens a section after a cutoff, and the log doesn't show how much time that offered.

      essay: submitted with 1m 10s unused
    """
  expect report.contains(expected)
}

// The events that change a sitting until another one changes it back.
type Change = pause | resume | lockout | readmit | lock | submit | reopen | extension | timer
type Changes = List<(Change, Bool)> where it.size <= 20

// The essay's page, and then each change, a second later if its Bool is true. Then comes a lock.
fn events_of_changes(changes: Changes) -> List<Event> {
  steps = changes.map(((change, is_later)) => {
    kind = Kind.from_name(change.name) else panic("every change is a kind")
    step(if is_later { 1 } else { 0 }, kind)
  })

  model.events_of([step(0, :page)] + steps + [step(5, :lock)])
}

test "reversing the rows of each second changes no verdict without a caution" (changes: Changes) {
  events = events_of_changes(changes)
  changed = events.reversed().sorted_by(event => event.at)
  expect audit_of(changed).findings[0].verdict == audit_of(events).findings[0].verdict
    or cautions_of(changed).any(caution => caution is :tie(_, _) | :repeated_extension(_, _))
}

test "changes in their own seconds get a caution only for a needless end or an unread reopening" (
  changes: Changes,
) {
  for caution in cautions_of(events_of_changes(changes.map(change => (change.0, true)))) {
    expect caution is :readmit_without_lockout(_)
      | :resume_without_pause(_)
      | :reopening_without_lock(_)
      | :unread_reopening(_)
  }
}

// `copied` says which rows a second export also has. Its copies come after the first's.
fn expect_copies_are_harmless_or_flagged(events: [Event], copied: [Bool]) {
  var both = copy events
  for index, event in events {
    if copied.get(index) != false { both.push(Event { ..event, line: both.size + 1 }) }
  }

  changed = both.sorted_by(event => event.at)
  expect audit_of(changed).findings[0].verdict == audit_of(events).findings[0].verdict
    or cautions_of(changed).any(caution => caution is :tie(_, _) | :repeated_extension(_, _))
}

test "joining overlapping exports changes no verdict without a caution" (
  changes: Changes,
  copied: List<Bool>,
) {
  expect_copies_are_harmless_or_flagged(events_of_changes(changes), copied)

  // Drawn changes seldom make a brief reopening, so they're also tried inside one.
  before: Changes = [(:lock, true), (:extension, true), (:reopen, true)]
  brief = before + changes.first_items(4) + [(:submit, true)]
  expect_copies_are_harmless_or_flagged(events_of_changes(brief), copied)
}
