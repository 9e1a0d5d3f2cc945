// Whole audits, mostly against the slow model.
import ./cautions { Caution }
import ./model { Kind, Left, Short, Sitting, Step, step }
import ./samples { audit_of, events_at, lock, open, quiz }
import ./timeline { Activity }

test "a section with no allowance is reported after the others" {
  findings = audit_of(events_at([(0, :in_section("survey", :open))])).findings
  expect findings.map(finding => (finding.section, finding.verdict))
    == [("essay", :not_opened), ("quiz", :not_opened), ("survey", :no_allowance)]
}

test "a pause that runs into the next section draws on that section's own rest" {
  allowances = Map<Text, Allowance>.of_pairs([
    ("essay", Allowance { standard: 60, extra: 0, rest: 10 }),
    ("quiz", Allowance { standard: 60, extra: 0, rest: 25 }),
  ])
  events = events_at([(0, open), (0, :pause), (4, lock), (4, quiz(:open)), (50, :resume)])
  timeline = audit(allowances, events, Policy { heartbeat_timeout: 60, late_window: 40 }).timeline
  expect timeline.total("essay", :rest) == 4 and timeline.total("quiz", :rest) == 25
}

test "shortfalls and cutoffs match the model's seconds" (
  steps: List<Step>,
  extra: Short,
  rest: Short,
) {
  events = model.events_of(steps)
  allowance = Allowance { standard: 5, extra, rest }
  both = Map<Text, Allowance>.of_pairs([("essay", allowance), ("quiz", allowance)])
  finding = audit(both, events, Policy { heartbeat_timeout: 9, late_window: 9 }).findings[0]

  seconds = model.seconds_of(events, rest, 9)
  working = Activity { section: "essay", label: :working }
  var is_closed = false, shortfall: Int? = none, expected = List<(Int, Int)>()
  for event in events {
    :in_section("essay", action) = event.action else continue
    owed = 5 + extra - seconds[..event.at - events[0].at].count(second => second == working)
    if action is :lock and not is_closed and owed > 0 {
      expected.push((event.line, owed))
      shortfall = owed
    }

    if action is :lock | :submit { is_closed = true }
    if action is :reopen {
      is_closed = false
      shortfall = none
    }
  }

  owing = finding.cutoffs.filter(cutoff => cutoff.owed > 0 or cutoff.on_timer is none)
  expect owing.map(cutoff => (cutoff.lock.line, cutoff.owed)) == expected
  expect shortfall == if finding.verdict is :short(found) { some(found) } else { none }
}

// The two sections have different allowances, so that neither can be judged by the other's.
fn expect_findings_of_model(steps: [Step], extra: Short, rest: Short, window: Short) {
  events = model.events_of(steps)
  allowances = Map<Text, Allowance>.of_pairs([
    ("essay", Allowance { standard: 5, extra, rest }),
    ("quiz", Allowance { standard: 20, extra, rest }),
  ])

  seconds = model.seconds_of(events, rest, 9)
  var unread_lines = List<Int>()
  expected = allowances.map((section, allowance) => {
    sitting = Sitting(events, seconds, section, allowance.standard + allowance.extra)
    if sitting.unread_reopening() is some(line) { unread_lines.push(line) }
    Finding {
      section,
      allowance,
      verdict: sitting.verdict(),
      readings: sitting.readings(),
      cutoffs: sitting.cutoffs(window),
      extensions: sitting.extensions(),
    }
  })

  policy = Policy { heartbeat_timeout: 9, late_window: window }
  found = audit(allowances, events, policy)
  expect found.findings == expected
  expect cautions.find(events, found.findings, 9).filter(caution => caution is :unread_reopening(_))
    == unread_lines.sorted().first_items(1).map(line => Caution.unread_reopening(line))
}

test "verdicts, readings, late answers and extensions match the model's" (
  steps: List<Step>,
  extra: Short,
  rest: Short,
  window: Short,
) {
  expect_findings_of_model(steps, extra, rest, window)

  // Most drawn logs have a reading, which would leave the guess about reopenings untried.
  expect_findings_of_model(steps.filter(next => next.kind != :timer), extra, rest, window)
}

// Drawn logs seldom put a lock, an extension, a reopening and a submission in just the right order.
test "every four events around a lock, with and without ties, match the model" {
  set_time_limit(120s)
  kinds: List<Kind> = [:lock, :submit, :reopen, :extension, :answer]
  choices = kinds.flat_map(kind => [step(0, kind), step(2, kind)])
  first = each(choices)
  for second in choices {
    for third in choices {
      for fourth in choices {
        steps = [step(0, :page), first, second, third, fourth]
        expect_findings_of_model(steps, extra: 1, rest: 0, window: 2)
      }
    }
  }
}

fn essay_reading(left: Left) -> Step { Step { ..step(0, :timer), left } }

// The essay allows 14 seconds, so one reading is far too low and the other sometimes confirms.
test "every four events around a reading, with and without ties, match the model" {
  set_time_limit(120s)
  kinds: List<Kind> = [:lock, :submit, :reopen, :extension]
  at_once = kinds.map(kind => step(0, kind)) + [essay_reading(2), essay_reading(7)]
  choices = at_once + at_once.map(next => Step { ..next, wait: 2 })
  first = each(choices)
  for second in choices {
    for third in choices {
      for fourth in choices {
        steps = [step(0, :page), first, second, third, fourth]
        expect_findings_of_model(steps, extra: 9, rest: 0, window: 2)
      }
    }
  }
}

type Reentry { wait: Short, is_extended: Bool, is_cut_off: Bool }
type Reentries = List<Reentry> where it.size <= 4

test "a cutoff and any few reopenings match the model" (reopenings: Reentries, extra: Short) {
  var steps: List<Step> = [step(0, :page), step(1, :lock)]
  for reopening in reopenings {
    if reopening.is_extended { steps.push(step(1, :extension)) }
    steps.push(step(1, :reopen))
    steps.push(step(reopening.wait, if reopening.is_cut_off { :lock } else { :submit }))
  }

  expect_findings_of_model(steps, extra, rest: 0, window: 2)
}
