import ./events { Action, SectionAction }
import ./timeline { Second }

// Audits an essay that allows 90 seconds. The student's one page load, at second 0, is trusted
// throughout.
fn essay(log: [(Second, SectionAction)]) -> Finding {
  var events: List<Event> = [
    Event { at: 0, line: 0, action: :in_section("essay", :page("pc", true)) },
  ]
  for (at, action) in log {
    events.push(Event { at, line: events.size, action: :in_section("essay", action) })
  }

  audit_essay(events).findings[0]
}

fn audit_essay(events: [Event]) -> Audit {
  allowances =
    Map<Text, Allowance>.of_pairs([("essay", Allowance { standard: 60, extra: 30, rest: 0 })])
  audit(allowances, events, Policy { heartbeat_timeout: 1000 })
}

test "a lock is judged to the second" {
  expect essay([(60, :lock)]).verdict == :short(30)
  expect essay([(89, :lock)]).verdict == :short(1)
  expect essay([(90, :lock)]).verdict == :given
}

test "the first of a lock and a submission says how the section ended" {
  expect essay([(60, :lock), (60, :submit)]).verdict == :short(30)
  expect essay([(60, :submit), (60, :lock)]).verdict == :submitted(30)
}

test "an extension after the lock makes up only the time for which the section reopened" {
  extended: List<(Second, SectionAction)> = [(60, :lock), (65, :extension(30))]
  expect essay(extended + [(95, :lock)]).verdict == :short(30)
  expect essay(extended + [(70, :reopen), (95, :lock)]).verdict == :short(5)
  expect essay(extended + [(70, :reopen), (100, :lock)]).verdict == :given
}

test "a log that stops early settles nothing" {
  expect essay([(40, :heartbeat("pc", true))]).verdict == :unfinished(50)
  expect audit_essay([]).findings[0].verdict == :not_opened
}

test "a section with no allowance is reported after the others" {
  findings = audit_essay([Event { at: 0, line: 1, action: :in_section("survey", :open) }]).findings
  expect findings.map(finding => (finding.section, finding.verdict))
    == [("essay", :not_opened), ("survey", :no_allowance)]
}
