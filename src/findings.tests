import ./audits { Audit, Policy, audit }
import ./cautions { Caution }
import ./events { Action, SectionAction }
import ./model { Kind, Left, Short, Sitting, Step }
import ./timeline { Activity, Second }

// Audits an essay that allows 90 seconds. The student's one page load, at second 0, is trusted
// throughout.
fn essay(log: [(Second, SectionAction)]) -> Finding {
  var events: List<Event> = [
    Event { at: 0, line: 0, action: :in_section("essay", :page("pc", true)) },
  ]
  for (at, action) in log {
    events.push(Event { at, line: events.size, action: :in_section("essay", action) })
  }

  audit_essay(events).findings[0]
}

fn audit_essay(events: [Event]) -> Audit {
  require events.map(event => event.at).is_sorted()

  allowances =
    Map<Text, Allowance>.of_pairs([("essay", Allowance { standard: 60, extra: 30, rest: 0 })])
  audit(allowances, events, Policy { heartbeat_timeout: 1000, late_window: 40 })
}

fn essay_cautions(events: [Event]) -> List<Caution> {
  require events.map(event => event.at).is_sorted()

  cautions.find(events, audit_essay(events).findings, 1000)
}

test "a lock is judged to the second" {
  expect essay([(60, :lock)]).verdict == :short(30)
  expect essay([(89, :lock)]).verdict == :short(1)
  expect essay([(90, :lock)]).verdict == :given
}

test "the first of a lock and a submission says how the section ended" {
  expect essay([(60, :lock), (60, :submit)]).verdict == :short(30)
  expect essay([(60, :submit), (60, :lock)]).verdict == :submitted(30)
}

test "an extension after the lock makes up only the time for which the section reopened" {
  extended: List<(Second, SectionAction)> = [(60, :lock), (65, :extension(30))]
  expect essay(extended + [(95, :lock)]).verdict == :short(30)
  expect essay(extended + [(70, :reopen), (95, :lock)]).verdict == :short(5)
  expect essay(extended + [(70, :reopen), (100, :lock)]).verdict == :given
}

test "a log that stops early settles nothing" {
  expect essay([(40, :heartbeat("pc", true))]).verdict == :unfinished(50)
  expect audit_essay([]).findings[0].verdict == :not_opened
}

test "a section with no allowance is reported after the others" {
  findings = audit_essay([Event { at: 0, line: 1, action: :in_section("survey", :open) }]).findings
  expect findings.map(finding => (finding.section, finding.verdict))
    == [("essay", :not_opened), ("survey", :no_allowance)]
}

test "a pause that runs into the next section draws on that section's own rest" {
  allowances = Map<Text, Allowance>.of_pairs([
    ("essay", Allowance { standard: 60, extra: 0, rest: 10 }),
    ("quiz", Allowance { standard: 60, extra: 0, rest: 25 }),
  ])
  log: List<(Second, Action)> = [
    (0, :in_section("essay", :open)),
    (0, :pause),
    (4, :in_section("essay", :lock)),
    (4, :in_section("quiz", :open)),
    (50, :resume),
  ]

  events = log.map(((at, action)) => Event { at, line: 1, action })
  timeline = audit(allowances, events, Policy { heartbeat_timeout: 60, late_window: 40 }).timeline
  expect timeline.total("essay", :rest) == 4 and timeline.total("quiz", :rest) == 25
}

fn answer(question: Str) -> SectionAction { :answer("pc", question) }

test "late answers are listed from the second of the lock to the end of the window" {
  finding = essay([
    (59, answer("before")),
    (60, answer("tied")),
    (60, :lock),
    (90, answer("owed")),
    (100, answer("last")),
    (101, answer("later")),
  ])

  [cutoff] = finding.cutoffs else panic("there's one cutoff")
  expect cutoff.owed == 30 and cutoff.later_count == 1
  expect cutoff.late_answers.map(late => (late.question, cutoff.lateness(late)))
    == [("tied", :within_owed), ("owed", :within_owed), ("last", :beyond)]
}

test "a timely lock or a submission is no cutoff" {
  expect essay([(90, :lock), (91, answer("q"))]).cutoffs.is_empty()
  expect essay([(60, :submit), (61, answer("q"))]).cutoffs.is_empty()
}

test "a cutoff that was made up is still listed, with the answers from while it lasted" {
  finding = essay([(60, :lock), (65, answer("a")), (70, :reopen), (71, answer("b")), (100, :lock)])
  expect finding.verdict == :given
  expect finding.cutoffs.flat_map(cutoff => cutoff.late_answers.map(late => late.question)) == ["a"]
}

test "an answer to the next section isn't late" {
  found = audit_essay([
    Event { at: 0, line: 1, action: :in_section("essay", :lock) },
    Event { at: 5, line: 2, action: :in_section("quiz", answer("q")) },
  ])

  expect found.findings[0].verdict == :short(90)
  expect found.findings[0].cutoffs[0].late_answers.is_empty()
}

test "each extension is told apart by when it was granted" {
  finding = essay([
    (10, :extension(5)),
    (60, :lock),
    (70, :extension(5)),
    (70, :reopen),
    (75, :lock),
    (75, :extension(30)),
  ])

  expect finding.extensions.map(extension => extension.outcome)
    == [:in_time, :reopened, :never_reopened]
  expect finding.verdict == :short(25)
}

test "submitting doesn't waive the time that a brief reopening never offered" {
  brief: List<(Second, SectionAction)> = [(60, :lock), (70, :reopen), (70, :extension(10))]
  expect essay(brief + [(78, :submit)]).verdict == :short_and_submitted(20, 2)
  expect essay(brief + [(85, :submit)]).verdict == :short_and_submitted(15, 0)
  expect essay(brief + [(78, :submit), (79, :extension(20))]).verdict == :short_and_submitted(20, 2)
  expect essay(brief + [(75, :extension(20)), (78, :submit)]).verdict == :submitted(22)
  expect essay([(60, :lock), (70, :reopen), (78, :submit)]).verdict == :submitted(22)
}

test "a second brief reopening doesn't waive it either, unless one of them had no limit" {
  brief: List<(Second, SectionAction)> = [
    (60, :lock),
    (70, :reopen),
    (70, :extension(10)),
    (78, :submit),
  ]
  unlimited: List<(Second, SectionAction)> = [(60, :lock), (70, :reopen), (78, :submit)]
  again: List<(Second, SectionAction)> = [(80, :extension(5)), (80, :reopen), (83, :submit)]
  expect essay(brief + again).verdict == :short_and_submitted(15, 4)
  expect essay(brief + [(80, :extension(20)), (80, :reopen), (83, :submit)]).verdict
    == :submitted(19)
  expect essay(brief + [(80, :reopen), (83, :submit)]).verdict == :submitted(19)
  expect essay(unlimited + again).verdict == :submitted(19)
}

test "a submission in the second of the reopening doesn't waive it" {
  instant: List<(Second, SectionAction)> = [
    (60, :lock),
    (70, :extension(10)),
    (70, :reopen),
    (70, :submit),
  ]
  expect essay(instant).verdict == :short_and_submitted(20, 10)
  expect essay(instant).extensions[0].outcome == :reopened
  expect essay(instant + [(80, :extension(5)), (80, :reopen), (83, :submit)]).verdict
    == :short_and_submitted(15, 12)
}

test "a reopening on an extension of nothing offers nothing" {
  expect essay([(60, :lock), (70, :extension(0)), (70, :reopen), (71, :submit)]).verdict
    == :short_and_submitted(29, 0)
}

test "a submission is short if over 5 seconds more is missing than the timer held" {
  expect essay([(0, :timer(60)), (55, :submit)]).verdict == :short_and_submitted(30, 5)
  expect essay([(0, :timer(60)), (65, :submit)]).verdict == :short_and_submitted(25, 0)
  expect essay([(0, :timer(84)), (55, :submit)]).verdict == :short_and_submitted(6, 29)
  expect essay([(0, :timer(60)), (1, :timer(84)), (55, :submit)]).verdict == :submitted(35)
  expect essay([(0, :timer(500)), (55, :submit)]).verdict == :submitted(35)
  expect essay([(0, :timer(60)), (90, :submit)]).verdict == :given
}

test "the timer is known from the second of its first reading" {
  expect essay([(55, :submit), (55, :timer(5))]).verdict == :short_and_submitted(30, 5)
  expect essay([(55, :submit), (56, :timer(5))]).verdict == :submitted(35)
}

test "an extension in the second of a submission isn't on the timer then" {
  extended: List<(Second, SectionAction)> = [(0, :timer(60)), (55, :extension(30)), (55, :submit)]
  expect essay(extended).verdict == :short_and_submitted(30, 5)
  expect essay(extended + [(55, :timer(20))]).verdict == :short_and_submitted(35, 0)
}

test "a known timer replaces the guess about a reopening, either way" {
  brief: List<(Second, SectionAction)> = [(60, :lock), (70, :reopen), (70, :extension(10))]
  expect essay(brief + [(70, :timer(30)), (78, :submit)]).verdict == :submitted(22)
  expect essay([(60, :lock), (70, :reopen), (70, :timer(10)), (78, :submit)]).verdict
    == :short_and_submitted(20, 2)
}

// Returns what was owed at each cutoff, and what its line shows on the timer.
fn cutoff_times(log: [(Second, SectionAction)]) -> List<(Int, Int?)> {
  essay(log).cutoffs.map(cutoff => (cutoff.owed, cutoff.on_timer))
}

test "a lock with over 5 seconds on a known timer is a cutoff, even if nothing is owed" {
  expect cutoff_times([(0, :timer(100)), (94, :lock)]) == [(0, 6)]
  expect cutoff_times([(0, :timer(100)), (95, :lock)]).is_empty()
  expect cutoff_times([(0, :timer(100)), (94, :submit), (94, :lock)]).is_empty()
  expect cutoff_times([(0, :timer(60)), (54, :lock)]) == [(36, 6)]
  expect cutoff_times([(0, :timer(60)), (55, :lock)]) == [(35, none)]
}

test "a lock is no cutoff for an extension in its own second, or for a later reading" {
  expect cutoff_times([(0, :timer(90)), (90, :extension(60)), (90, :lock)]).is_empty()
  expect cutoff_times([(9, :extension(60)), (90, :lock), (91, :reopen), (91, :timer(60))])
    .is_empty()
}

fn lateness_of(log: [(Second, SectionAction)], answered_at: [Second]) -> List<cutoffs.Lateness> {
  cutoff = essay(log + answered_at.map(at => (at, answer("q")))).cutoffs[0]
  cutoff.late_answers.map(late => cutoff.lateness(late))
}

test "a late answer is set against the time owed, and then against the timer that's shown" {
  expect lateness_of([(0, :timer(100)), (80, :lock)], [90, 91, 100, 101])
    == [:within_owed, :within_timer, :within_timer, :beyond]

  // Nothing is owed, so not even an answer in the lock's own second is within that.
  expect lateness_of([(0, :timer(100)), (90, :lock)], [90]) == [:within_timer]

  // The timer's 5 seconds aren't shown.
  expect lateness_of([(0, :timer(70)), (88, :timer(6)), (89, :lock)], [90, 91])
    == [:within_owed, :beyond]
}

test "readings count until the second in which the section closed for good" {
  finding = essay([
    (60, :lock),
    (65, :timer(30)),
    (70, :reopen),
    (80, :submit),
    (80, :timer(20)),
    (81, :timer(0)),
  ])

  expect finding.readings.map(reading => reading.at) == [65, 80]
}

test "shortfalls and cutoffs match the model's seconds" (
  steps: List<Step>,
  extra: Short,
  rest: Short,
) {
  events = model.events_of(steps)
  allowance = Allowance { standard: 5, extra, rest }
  both = Map<Text, Allowance>.of_pairs([("essay", allowance), ("quiz", allowance)])
  finding = audit(both, events, Policy { heartbeat_timeout: 9, late_window: 9 }).findings[0]

  seconds = model.seconds_of(events, rest, 9)
  working = Activity { section: "essay", label: :working }
  var is_closed = false, shortfall: Int? = none, expected = List<(Int, Int)>()
  for event in events {
    :in_section("essay", action) = event.action else continue
    owed = 5 + extra - seconds[..event.at - events[0].at].count(second => second == working)
    if action is :lock and not is_closed and owed > 0 {
      expected.push((event.line, owed))
      shortfall = owed
    }

    if action is :lock | :submit { is_closed = true }
    if action is :reopen {
      is_closed = false
      shortfall = none
    }
  }

  owing = finding.cutoffs.filter(cutoff => cutoff.owed > 0 or cutoff.on_timer is none)
  expect owing.map(cutoff => (cutoff.lock.line, cutoff.owed)) == expected
  expect shortfall == if finding.verdict is :short(found) { some(found) } else { none }
}

// The two sections have different allowances, so that neither can be judged by the other's.
fn expect_findings_of_model(steps: [Step], extra: Short, rest: Short, window: Short) {
  events = model.events_of(steps)
  allowances = Map<Text, Allowance>.of_pairs([
    ("essay", Allowance { standard: 5, extra, rest }),
    ("quiz", Allowance { standard: 20, extra, rest }),
  ])

  seconds = model.seconds_of(events, rest, 9)
  var unread_lines = List<Int>()
  expected = allowances.map((section, allowance) => {
    sitting = Sitting(events, seconds, section, allowance.standard + allowance.extra)
    if sitting.unread_reopening() is some(line) { unread_lines.push(line) }
    Finding {
      section,
      allowance,
      verdict: sitting.verdict(),
      readings: sitting.readings(),
      cutoffs: sitting.cutoffs(window),
      extensions: sitting.extensions(),
    }
  })

  policy = Policy { heartbeat_timeout: 9, late_window: window }
  found = audit(allowances, events, policy)
  expect found.findings == expected
  expect cautions.find(events, found.findings, 9).filter(caution => caution is :unread_reopening(_))
    == unread_lines.sorted().first_items(1).map(line => Caution.unread_reopening(line))
}

test "verdicts, readings, late answers and extensions match the model's" (
  steps: List<Step>,
  extra: Short,
  rest: Short,
  window: Short,
) {
  expect_findings_of_model(steps, extra, rest, window)

  // Most drawn logs have a reading, which would leave the guess about reopenings untried.
  expect_findings_of_model(steps.filter(step => step.kind != :timer), extra, rest, window)
}

// Drawn logs seldom put a lock, an extension, a reopening and a submission in just the right order.
test "every four events around a lock, with and without ties, match the model" {
  set_time_limit(120s)
  kinds: List<Kind> = [:lock, :submit, :reopen, :extension, :answer]
  choices = kinds.flat_map(kind => [essay_step(0, kind), essay_step(2, kind)])
  first = each(choices)
  for second in choices {
    for third in choices {
      for fourth in choices {
        steps = [essay_step(0, :page), first, second, third, fourth]
        expect_findings_of_model(steps, extra: 1, rest: 0, window: 2)
      }
    }
  }
}

// The essay allows 14 seconds, so one reading is far too low and the other sometimes confirms.
test "every four events around a reading, with and without ties, match the model" {
  set_time_limit(120s)
  kinds: List<Kind> = [:lock, :submit, :reopen, :extension]
  at_once = kinds.map(kind => essay_step(0, kind)) + [essay_reading(2), essay_reading(7)]
  choices = at_once + at_once.map(step => Step { ..step, wait: 2 })
  first = each(choices)
  for second in choices {
    for third in choices {
      for fourth in choices {
        steps = [essay_step(0, :page), first, second, third, fourth]
        expect_findings_of_model(steps, extra: 9, rest: 0, window: 2)
      }
    }
  }
}

type Reentry { wait: Short, is_extended: Bool, is_cut_off: Bool }
type Reentries = List<Reentry> where it.size <= 4

test "a cutoff and any few reopenings match the model" (reopenings: Reentries, extra: Short) {
  var steps: List<Step> = [essay_step(0, :page), essay_step(1, :lock)]
  for reopening in reopenings {
    if reopening.is_extended { steps.push(essay_step(1, :extension)) }
    steps.push(essay_step(1, :reopen))
    steps.push(essay_step(reopening.wait, if reopening.is_cut_off { :lock } else { :submit }))
  }

  expect_findings_of_model(steps, extra, rest: 0, window: 2)
}

// What a proctor really offered: the student waits, is let back in for `length`, and submits.
type Offer { wait: Short, length: Short, uses: Short, is_reopened_first: Bool }
type Offers = List<Offer> where 1 <= it.size <= 3

test "the time that no proctor offered stays short, however soon the student submits" (
  offers: Offers,
) {
  var log: List<(Second, SectionAction)> = [(60, :lock)], now = 60
  for offer in offers {
    now += offer.wait
    grant: List<(Second, SectionAction)> = [(now, :extension(offer.length)), (now, :reopen)]
    log += if offer.is_reopened_first { grant.reversed() } else { grant }
    now += min(offer.uses, offer.length)
    log.push((now, :submit))
  }

  offered = offers.sum(offer => Int(offer.length))
  used = offers.sum(offer => Int(min(offer.uses, offer.length)))
  finding = essay(log)
  expect finding.verdict == :short_and_submitted(30 - offered, offered - used)
  expect finding.extensions.all(extension => extension.outcome == :reopened)
}

test "readings never change the verdict on a section that was locked for good" (
  before: List<Step>,
  after: List<Step>,
) {
  // The reopening makes sure that it's the lock that closes the section.
  closing = [essay_step(1, :reopen), essay_step(1, :lock)]
  events = model.events_of(before + closing + after.filter(step => step.kind != :reopen))
  expect audit_essay(events).findings[0].verdict
    == audit_essay(model.without_readings(events)).findings[0].verdict
}

// The events that change a sitting until another one changes it back.
type Change = pause | resume | lockout | readmit | lock | submit | reopen | extension | timer
type Changes = List<(Change, Bool)> where it.size <= 20

// The essay's page, and then each change, a second later if its Bool is true. Then comes a lock.
fn events_of_changes(changes: Changes) -> List<Event> {
  steps = changes.map(((change, is_later)) => {
    kind = Kind.from_name(change.name) else panic("every change is a kind")
    essay_step(if is_later { 1 } else { 0 }, kind)
  })

  model.events_of([essay_step(0, :page)] + steps + [essay_step(5, :lock)])
}

test "reversing the rows of each second changes no verdict without a caution" (changes: Changes) {
  events = events_of_changes(changes)
  changed = events.reversed().sorted_by(event => event.at)
  expect audit_essay(changed).findings[0].verdict == audit_essay(events).findings[0].verdict
    or essay_cautions(changed).any(caution => caution is :tie(_, _) | :repeated_extension(_, _))
}

test "changes in their own seconds get a caution only for a needless end or an unread reopening" (
  changes: Changes,
) {
  for caution in essay_cautions(events_of_changes(changes.map(change => (change.0, true)))) {
    expect caution is :readmit_without_lockout(_)
      | :resume_without_pause(_)
      | :reopening_without_lock(_)
      | :unread_reopening(_)
  }
}

// `copied` says which rows a second export also has. Its copies come after the first's.
fn expect_copies_are_harmless_or_flagged(events: [Event], copied: [Bool]) {
  var both = copy events
  for index, event in events {
    if copied.get(index) != false { both.push(Event { ..event, line: both.size }) }
  }

  changed = both.sorted_by(event => event.at)
  expect audit_essay(changed).findings[0].verdict == audit_essay(events).findings[0].verdict
    or essay_cautions(changed).any(caution => caution is :tie(_, _) | :repeated_extension(_, _))
}

test "joining overlapping exports changes no verdict without a caution" (
  changes: Changes,
  copied: List<Bool>,
) {
  expect_copies_are_harmless_or_flagged(events_of_changes(changes), copied)

  // Drawn changes seldom make a brief reopening, so they're also tried inside one.
  before: Changes = [(:lock, true), (:extension, true), (:reopen, true)]
  brief = before + changes.first_items(4) + [(:submit, true)]
  expect_copies_are_harmless_or_flagged(events_of_changes(brief), copied)
}

fn essay_step(wait: Short, kind: Kind) -> Step {
  Step { wait, kind, section: :essay, device: :laptop }
}

fn essay_reading(left: Left) -> Step { Step { ..essay_step(0, :timer), left } }
