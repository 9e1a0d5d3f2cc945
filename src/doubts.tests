import ./allowances { Allowance }
import ./findings { Audit, Policy }
import ./model { Device, Kind, Section, Short, Step }
import ./ordinary { Parts, complete_log }

// Both sections allow 30 seconds.
fn audit_of(events: [Event], timeout: Seconds) -> Audit {
  require events.map(event => event.at).is_sorted()

  allowance = Allowance { standard: 20, extra: 10, rest: 0 }
  allowances = Map<Text, Allowance>.of_pairs([("essay", allowance), ("quiz", allowance)])
  findings.audit(allowances, events, Policy { heartbeat_timeout: timeout, late_window: 9 })
}

fn step(wait: Short, kind: Kind, section: Section = :essay, device: Device = :laptop) -> Step {
  Step { wait, kind, section, device }
}

// The first step is on line 0.
fn doubts_in(steps: [Step]) -> List<Doubt> { audit_of(model.events_of(steps), timeout: 3).doubts }

// The sections of an ordinary sitting have no allowances here, and so no cutoffs.
test "an ordinary sitting raises no doubt, even with every row repeated" (parts: Parts) {
  events = complete_log(parts)
  logged_twice = events.flat_map(event => [event, event])
  exported_twice = (events + events).sorted_by(event => event.at)
  for log in [events, logged_twice, exported_twice] {
    expect audit_of(log, timeout: 60).doubts.is_empty()
  }
}

fn expect_order_is_cheap_or_flagged(before: [Step], tied: [Step], after: [Step], timeout: Seconds) {
  one = audit_of(model.events_of(before + tied + after), timeout)
  other = audit_of(model.events_of(before + tied.reversed() + after), timeout)
  is_flagged = [one, other].all(audit => {
    audit.conflicts.any(conflict => conflict is :tie(_, _))
      or audit.doubts.any(doubt => doubt is :shared_time(_))
  })

  for section in Section.all {
    moved =
      one.timeline.total(section.name, :working) - other.timeline.total(section.name, :working)
    expect is_flagged or moved.abs() <= 2 * timeout
  }
}

test "swapping any two rows of a second moves at most two timeouts of work without a caution" {
  set_time_limit(120s)
  essay_tab = step(1, :heartbeat)
  tabs: List<Step> = [essay_tab, step(0, :heartbeat, :quiz, each(Device.all))]
  beats = tabs.first_items(each(1, 2))
  after = List.filled(12, copy beats).flat_map(round => round)
  before = [step(0, :page), step(0, :page, :quiz)].first_items(each(0..=2))
  for first in Kind.all {
    for second in Kind.all {
      for section in Section.all {
        for device in Device.all {
          tied = [step(0, first), step(0, second, section, device)]
          expect_order_is_cheap_or_flagged(before, tied, after, timeout: 3)
        }
      }
    }
  }
}

test "of two unread reopenings the earlier is named, and each section needs its own reading" {
  steps = [
    step(0, :lock),
    step(0, :lock, :quiz),
    step(1, :reopen, :quiz),
    step(0, :reopen),
    step(1, :submit),
    step(0, :submit, :quiz),
  ]

  expect doubts_in(steps) == [:unread_reopening(2)]
  expect doubts_in(steps + [step(0, :timer, :quiz)]) == [:unread_reopening(3)]
  expect doubts_in(steps + [step(1, :timer, :quiz)]) == [:unread_reopening(2)]
}

test "losing the reopening of a submitted section gets a caution, if it would hide an answer" (
  parts: Parts,
) {
  events = complete_log(parts)
  for index, submission in events {
    :in_section(section, :submit) = submission.action else continue
    reopening = Action.in_section(section, :reopen)
    if events.get(index + 1)?.action != reopening { continue }

    after = events[index + 2..]
    hidden = after[..after.find_where(event => event.action == reopening) else after.size]
    answer = hidden.first_where(event => {
      event.action == :in_section(section, :answer("pc", "q")) and event.at > submission.at
    }) else continue

    expect audit_of(events[..=index] + after, timeout: 60).doubts
      == [:answer_after_submission(answer.line)]
  }
}

test "an answer in the second of a reopening is after the submission only if its row comes first" {
  expect doubts_in([step(0, :submit), step(1, :answer), step(0, :reopen)])
    == [:answer_after_submission(1)]
  expect doubts_in([step(0, :submit), step(1, :reopen), step(0, :answer)]).is_empty()
}

test "losing any lock or submission that took time gets a caution at its reopening" (parts: Parts) {
  events = complete_log(parts)
  for index, reopening in events {
    if reopening.action is not :in_section(_, :reopen) { continue }
    if events[index - 1].at == reopening.at { continue }

    expect audit_of(events[..index - 1] + events[index..], timeout: 60).doubts
      == [:no_lock(reopening.line)]
  }
}

test "a reopening is only a copy in the second of one that opened its own section" {
  open = step(0, :open)
  expect doubts_in([open, step(1, :reopen), step(0, :lock), step(0, :reopen)]).is_empty()
  expect doubts_in([open, step(1, :reopen), step(0, :reopen)]) == [:no_lock(1)]
  expect doubts_in([open, step(1, :reopen, :quiz), step(0, :reopen)]) == [:no_lock(2)]
}

test "if a page fails for good, at most two timeouts of work follow without a caution" (
  before: List<Step>,
  after: List<Step>,
  device: Device,
  timeout: Short,
) {
  // The essay stays open, and never shows that its questions loaded.
  failed = before + [step(0, :reopen), step(0, :failed_page, :essay, device)]
  blank = after.filter(
    next => next.section == :quiz
      or next.kind is not :page | :failed_page | :answer | :lock | :submit
  )
  events =
    model.events_of(failed + blank + List.filled(30, step(1, :heartbeat)).first_items(each(0, 30)))

  audit = audit_of(events, timeout)
  failed_at = events[failed.size - 1].at
  since = audit.timeline.total("essay", :working)
    - audit.timeline.total_before(failed_at, "essay", :working)
  expect since <= 2 * timeout or audit.doubts.any(doubt => doubt is :failed_page(_))
}

test "a failed page stands until its own section's next page or answer, even through a closing" {
  failed = [step(0, :failed_page)]
  beat = [step(4, :heartbeat)]
  expect doubts_in(failed + [step(0, :answer, :essay, :phone)] + beat).is_empty()
  expect doubts_in(failed + [step(1, :failed_page), step(3, :heartbeat)]).is_empty()
  expect doubts_in(failed + [step(0, :page, :quiz)] + beat) == [:failed_page(2)]
  expect doubts_in(failed + [step(0, :lock), step(0, :reopen)] + beat) == [:failed_page(3)]
}
