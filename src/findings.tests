import ./audits { Policy, audit }
import ./cautions { Caution }
import ./events { Action }
import ./model { Kind, Left, Short, Sitting, Step, step }
import ./samples { Row, answer, audit_of, cautions_of, essay, essay_finding, events_at }
import ./samples { extension, heartbeat, lock, open, quiz, reading, reopen, submit }
import ./timeline { Activity, Second }

test "a lock is judged to the second" {
  expect essay_finding([(60, lock)]).verdict == :short(30)
  expect essay_finding([(89, lock)]).verdict == :short(1)
  expect essay_finding([(90, lock)]).verdict == :given
}

test "the first of a lock and a submission says how the section ended" {
  expect essay_finding([(60, lock), (60, submit)]).verdict == :short(30)
  expect essay_finding([(60, submit), (60, lock)]).verdict == :submitted(30)
}

test "an extension after the lock makes up only the time for which the section reopened" {
  extended: List<Row> = [(60, lock), (65, extension(30))]
  expect essay_finding(extended + [(95, lock)]).verdict == :short(30)
  expect essay_finding(extended + [(70, reopen), (95, lock)]).verdict == :short(5)
  expect essay_finding(extended + [(70, reopen), (100, lock)]).verdict == :given
}

test "a log that stops early settles nothing" {
  expect essay_finding([(40, heartbeat)]).verdict == :unfinished(50)
  expect audit_of([]).findings[0].verdict == :not_opened
}

test "a section with no allowance is reported after the others" {
  findings = audit_of(events_at([(0, :in_section("survey", :open))])).findings
  expect findings.map(finding => (finding.section, finding.verdict))
    == [("essay", :not_opened), ("quiz", :not_opened), ("survey", :no_allowance)]
}

test "a pause that runs into the next section draws on that section's own rest" {
  allowances = Map<Text, Allowance>.of_pairs([
    ("essay", Allowance { standard: 60, extra: 0, rest: 10 }),
    ("quiz", Allowance { standard: 60, extra: 0, rest: 25 }),
  ])
  events = events_at([(0, open), (0, :pause), (4, lock), (4, quiz(:open)), (50, :resume)])
  timeline = audit(allowances, events, Policy { heartbeat_timeout: 60, late_window: 40 }).timeline
  expect timeline.total("essay", :rest) == 4 and timeline.total("quiz", :rest) == 25
}

fn answer_to(question: Str) -> Action { essay(:answer("pc", question)) }

test "late answers are listed from the second of the lock to the end of the window" {
  finding = essay_finding([
    (59, answer_to("before")),
    (60, answer_to("tied")),
    (60, lock),
    (90, answer_to("owed")),
    (100, answer_to("last")),
    (101, answer_to("later")),
  ])

  [cutoff] = finding.cutoffs else panic("there's one cutoff")
  expect cutoff.owed == 30 and cutoff.later_count == 1
  expect cutoff.late_answers.map(late => (late.question, cutoff.lateness(late)))
    == [("tied", :within_owed), ("owed", :within_owed), ("last", :beyond)]
}

test "a timely lock or a submission is no cutoff" {
  expect essay_finding([(90, lock), (91, answer)]).cutoffs.is_empty()
  expect essay_finding([(60, submit), (61, answer)]).cutoffs.is_empty()
}

test "a cutoff that was made up is still listed, with the answers from while it lasted" {
  finding = essay_finding([
    (60, lock),
    (65, answer_to("a")),
    (70, reopen),
    (71, answer_to("b")),
    (100, lock),
  ])
  expect finding.verdict == :given
  expect finding.cutoffs.flat_map(cutoff => cutoff.late_answers.map(late => late.question)) == ["a"]
}

test "an answer to the next section isn't late" {
  found = audit_of(events_at([(0, lock), (5, quiz(:answer("pc", "q")))]))
  expect found.findings[0].verdict == :short(90)
  expect found.findings[0].cutoffs[0].late_answers.is_empty()
}

test "each extension is told apart by when it was granted" {
  finding = essay_finding([
    (10, extension(5)),
    (60, lock),
    (70, extension(5)),
    (70, reopen),
    (75, lock),
    (75, extension(30)),
  ])

  expect finding.extensions.map(extension => extension.outcome)
    == [:in_time, :reopened, :never_reopened]
  expect finding.verdict == :short(25)
}

test "submitting doesn't waive the time that a brief reopening never offered" {
  brief: List<Row> = [(60, lock), (70, reopen), (70, extension(10))]
  expect essay_finding(brief + [(78, submit)]).verdict == :short_and_submitted(20, 2)
  expect essay_finding(brief + [(85, submit)]).verdict == :short_and_submitted(15, 0)
  expect essay_finding(brief + [(78, submit), (79, extension(20))]).verdict
    == :short_and_submitted(20, 2)
  expect essay_finding(brief + [(75, extension(20)), (78, submit)]).verdict == :submitted(22)
  expect essay_finding([(60, lock), (70, reopen), (78, submit)]).verdict == :submitted(22)
}

test "a second brief reopening doesn't waive it either, unless one of them had no limit" {
  brief: List<Row> = [(60, lock), (70, reopen), (70, extension(10)), (78, submit)]
  unlimited: List<Row> = [(60, lock), (70, reopen), (78, submit)]
  again: List<Row> = [(80, extension(5)), (80, reopen), (83, submit)]
  expect essay_finding(brief + again).verdict == :short_and_submitted(15, 4)
  expect essay_finding(brief + [(80, extension(20)), (80, reopen), (83, submit)]).verdict
    == :submitted(19)
  expect essay_finding(brief + [(80, reopen), (83, submit)]).verdict == :submitted(19)
  expect essay_finding(unlimited + again).verdict == :submitted(19)
}

test "a submission in the second of the reopening doesn't waive it" {
  instant: List<Row> = [(60, lock), (70, extension(10)), (70, reopen), (70, submit)]
  expect essay_finding(instant).verdict == :short_and_submitted(20, 10)
  expect essay_finding(instant).extensions[0].outcome == :reopened
  expect essay_finding(instant + [(80, extension(5)), (80, reopen), (83, submit)]).verdict
    == :short_and_submitted(15, 12)
}

test "a reopening on an extension of nothing offers nothing" {
  expect essay_finding([(60, lock), (70, extension(0)), (70, reopen), (71, submit)]).verdict
    == :short_and_submitted(29, 0)
}

test "a submission is short if over 5 seconds more is missing than the timer held" {
  expect essay_finding([(0, reading(60)), (55, submit)]).verdict == :short_and_submitted(30, 5)
  expect essay_finding([(0, reading(60)), (65, submit)]).verdict == :short_and_submitted(25, 0)
  expect essay_finding([(0, reading(84)), (55, submit)]).verdict == :short_and_submitted(6, 29)
  expect essay_finding([(0, reading(60)), (1, reading(84)), (55, submit)]).verdict == :submitted(35)
  expect essay_finding([(0, reading(500)), (55, submit)]).verdict == :submitted(35)
  expect essay_finding([(0, reading(60)), (90, submit)]).verdict == :given
}

test "the timer is known from the second of its first reading" {
  expect essay_finding([(55, submit), (55, reading(5))]).verdict == :short_and_submitted(30, 5)
  expect essay_finding([(55, submit), (56, reading(5))]).verdict == :submitted(35)
}

test "an extension in the second of a submission isn't on the timer then" {
  extended: List<Row> = [(0, reading(60)), (55, extension(30)), (55, submit)]
  expect essay_finding(extended).verdict == :short_and_submitted(30, 5)
  expect essay_finding(extended + [(55, reading(20))]).verdict == :short_and_submitted(35, 0)
}

test "a known timer replaces the guess about a reopening, either way" {
  brief: List<Row> = [(60, lock), (70, reopen), (70, extension(10))]
  expect essay_finding(brief + [(70, reading(30)), (78, submit)]).verdict == :submitted(22)
  expect essay_finding([(60, lock), (70, reopen), (70, reading(10)), (78, submit)]).verdict
    == :short_and_submitted(20, 2)
}

// Returns what was owed at each cutoff, and what its line shows on the timer.
fn cutoff_times(log: [Row]) -> List<(Int, Int?)> {
  essay_finding(log).cutoffs.map(cutoff => (cutoff.owed, cutoff.on_timer))
}

test "a lock with over 5 seconds on a known timer is a cutoff, even if nothing is owed" {
  expect cutoff_times([(0, reading(100)), (94, lock)]) == [(0, 6)]
  expect cutoff_times([(0, reading(100)), (95, lock)]).is_empty()
  expect cutoff_times([(0, reading(100)), (94, submit), (94, lock)]).is_empty()
  expect cutoff_times([(0, reading(60)), (54, lock)]) == [(36, 6)]
  expect cutoff_times([(0, reading(60)), (55, lock)]) == [(35, none)]
}

test "a lock is no cutoff for an extension in its own second, or for a later reading" {
  expect cutoff_times([(0, reading(90)), (90, extension(60)), (90, lock)]).is_empty()
  expect cutoff_times([(9, extension(60)), (90, lock), (91, reopen), (91, reading(60))]).is_empty()
}

fn lateness_of(log: [Row], answered_at: [Second]) -> List<cutoffs.Lateness> {
  cutoff = essay_finding(log + answered_at.map(at => (at, answer))).cutoffs[0]
  cutoff.late_answers.map(late => cutoff.lateness(late))
}

test "a late answer is set against the time owed, and then against the timer that's shown" {
  expect lateness_of([(0, reading(100)), (80, lock)], [90, 91, 100, 101])
    == [:within_owed, :within_timer, :within_timer, :beyond]

  // Nothing is owed, so not even an answer in the lock's own second is within that.
  expect lateness_of([(0, reading(100)), (90, lock)], [90]) == [:within_timer]

  // The timer's 5 seconds aren't shown.
  expect lateness_of([(0, reading(70)), (88, reading(6)), (89, lock)], [90, 91])
    == [:within_owed, :beyond]
}

test "readings count until the second in which the section closed for good" {
  finding = essay_finding([
    (60, lock),
    (65, reading(30)),
    (70, reopen),
    (80, submit),
    (80, reading(20)),
    (81, reading(0)),
  ])

  expect finding.readings.map(reading => reading.at) == [65, 80]
}

test "shortfalls and cutoffs match the model's seconds" (
  steps: List<Step>,
  extra: Short,
  rest: Short,
) {
  events = model.events_of(steps)
  allowance = Allowance { standard: 5, extra, rest }
  both = Map<Text, Allowance>.of_pairs([("essay", allowance), ("quiz", allowance)])
  finding = audit(both, events, Policy { heartbeat_timeout: 9, late_window: 9 }).findings[0]

  seconds = model.seconds_of(events, rest, 9)
  working = Activity { section: "essay", label: :working }
  var is_closed = false, shortfall: Int? = none, expected = List<(Int, Int)>()
  for event in events {
    :in_section("essay", action) = event.action else continue
    owed = 5 + extra - seconds[..event.at - events[0].at].count(second => second == working)
    if action is :lock and not is_closed and owed > 0 {
      expected.push((event.line, owed))
      shortfall = owed
    }

    if action is :lock | :submit { is_closed = true }
    if action is :reopen {
      is_closed = false
      shortfall = none
    }
  }

  owing = finding.cutoffs.filter(cutoff => cutoff.owed > 0 or cutoff.on_timer is none)
  expect owing.map(cutoff => (cutoff.lock.line, cutoff.owed)) == expected
  expect shortfall == if finding.verdict is :short(found) { some(found) } else { none }
}

// The two sections have different allowances, so that neither can be judged by the other's.
fn expect_findings_of_model(steps: [Step], extra: Short, rest: Short, window: Short) {
  events = model.events_of(steps)
  allowances = Map<Text, Allowance>.of_pairs([
    ("essay", Allowance { standard: 5, extra, rest }),
    ("quiz", Allowance { standard: 20, extra, rest }),
  ])

  seconds = model.seconds_of(events, rest, 9)
  var unread_lines = List<Int>()
  expected = allowances.map((section, allowance) => {
    sitting = Sitting(events, seconds, section, allowance.standard + allowance.extra)
    if sitting.unread_reopening() is some(line) { unread_lines.push(line) }
    Finding {
      section,
      allowance,
      verdict: sitting.verdict(),
      readings: sitting.readings(),
      cutoffs: sitting.cutoffs(window),
      extensions: sitting.extensions(),
    }
  })

  policy = Policy { heartbeat_timeout: 9, late_window: window }
  found = audit(allowances, events, policy)
  expect found.findings == expected
  expect cautions.find(events, found.findings, 9).filter(caution => caution is :unread_reopening(_))
    == unread_lines.sorted().first_items(1).map(line => Caution.unread_reopening(line))
}

test "verdicts, readings, late answers and extensions match the model's" (
  steps: List<Step>,
  extra: Short,
  rest: Short,
  window: Short,
) {
  expect_findings_of_model(steps, extra, rest, window)

  // Most drawn logs have a reading, which would leave the guess about reopenings untried.
  expect_findings_of_model(steps.filter(next => next.kind != :timer), extra, rest, window)
}

// Drawn logs seldom put a lock, an extension, a reopening and a submission in just the right order.
test "every four events around a lock, with and without ties, match the model" {
  set_time_limit(120s)
  kinds: List<Kind> = [:lock, :submit, :reopen, :extension, :answer]
  choices = kinds.flat_map(kind => [step(0, kind), step(2, kind)])
  first = each(choices)
  for second in choices {
    for third in choices {
      for fourth in choices {
        steps = [step(0, :page), first, second, third, fourth]
        expect_findings_of_model(steps, extra: 1, rest: 0, window: 2)
      }
    }
  }
}

// The essay allows 14 seconds, so one reading is far too low and the other sometimes confirms.
test "every four events around a reading, with and without ties, match the model" {
  set_time_limit(120s)
  kinds: List<Kind> = [:lock, :submit, :reopen, :extension]
  at_once = kinds.map(kind => step(0, kind)) + [essay_reading(2), essay_reading(7)]
  choices = at_once + at_once.map(next => Step { ..next, wait: 2 })
  first = each(choices)
  for second in choices {
    for third in choices {
      for fourth in choices {
        steps = [step(0, :page), first, second, third, fourth]
        expect_findings_of_model(steps, extra: 9, rest: 0, window: 2)
      }
    }
  }
}

type Reentry { wait: Short, is_extended: Bool, is_cut_off: Bool }
type Reentries = List<Reentry> where it.size <= 4

test "a cutoff and any few reopenings match the model" (reopenings: Reentries, extra: Short) {
  var steps: List<Step> = [step(0, :page), step(1, :lock)]
  for reopening in reopenings {
    if reopening.is_extended { steps.push(step(1, :extension)) }
    steps.push(step(1, :reopen))
    steps.push(step(reopening.wait, if reopening.is_cut_off { :lock } else { :submit }))
  }

  expect_findings_of_model(steps, extra, rest: 0, window: 2)
}

// What a proctor really offered: the student waits, is let back in for `length`, and submits.
type Offer { wait: Short, length: Short, uses: Short, is_reopened_first: Bool }
type Offers = List<Offer> where 1 <= it.size <= 3

test "the time that no proctor offered stays short, however soon the student submits" (
  offers: Offers,
) {
  var log: List<Row> = [(60, lock)], now = 60
  for offer in offers {
    now += offer.wait
    grant: List<Row> = [(now, extension(offer.length)), (now, reopen)]
    log += if offer.is_reopened_first { grant.reversed() } else { grant }
    now += min(offer.uses, offer.length)
    log.push((now, submit))
  }

  offered = offers.sum(offer => Int(offer.length))
  used = offers.sum(offer => Int(min(offer.uses, offer.length)))
  finding = essay_finding(log)
  expect finding.verdict == :short_and_submitted(30 - offered, offered - used)
  expect finding.extensions.all(extension => extension.outcome == :reopened)
}

test "readings never change the verdict on a section that was locked for good" (
  before: List<Step>,
  after: List<Step>,
) {
  // The reopening makes sure that it's the lock that closes the section.
  closing = [step(1, :reopen), step(1, :lock)]
  events = model.events_of(before + closing + after.filter(next => next.kind != :reopen))
  expect audit_of(events, timeout: 1000).findings[0].verdict
    == audit_of(model.without_readings(events), timeout: 1000).findings[0].verdict
}

fn essay_reading(left: Left) -> Step { Step { ..step(0, :timer), left } }
