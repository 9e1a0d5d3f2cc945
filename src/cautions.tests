import server/scenarios
import ./allowances { Allowance }
import ./cases { Case, lines_with }
import ./events { SectionAction }
import ./audits { Audit, Policy }
import ./model { Device, Kind, Section, Short, Step }
import ./ordinary { Part, Parts, complete_log, timed }

fn cautions_in(actions: [Action]) -> List<Caution> {
  cautions_of(List.filled_by(actions.size, at => Event { at, line: at + 1, action: actions[at] }))
}

fn cautions_at_once(actions: [Action]) -> List<Caution> {
  cautions_of(List.filled_by(actions.size, index => Event {
    at: 0,
    line: index + 1,
    action: actions[index],
  }))
}

const answer: Action = :in_section("essay", :answer("pc", "q"))
const lock: Action = :in_section("essay", :lock)

test "an answer during a pause or a lockout is flagged once" {
  expect cautions_in([:pause, answer, answer, :lockout, answer])
    == [:answer_in_pause(2), :answer_in_lockout(5)]
  expect cautions_in([:lockout, answer]) == [:answer_in_lockout(2)]
  expect cautions_in([:pause, :resume, answer]).is_empty()
  expect cautions_in([:lockout, :readmit, answer]).is_empty()
}

test "opening a closed section is flagged, but a late answer isn't" {
  expect cautions_in([lock, answer, :in_section("essay", :open)]) == [:open_after_closing(3)]
  expect cautions_in([each(Action.pause, :lockout), lock, answer]).is_empty()
}

test "each tie is flagged, but only between events that undo or compete with each other" {
  submit = Action.in_section("essay", :submit)
  expect cautions_at_once([:pause, lock, :resume, submit]) == [:tie(1, 3), :tie(2, 4)]
  expect cautions_at_once([:pause, :readmit, lock, lock, :in_section("quiz", :submit)])
    == [:readmit_without_lockout(2)]
}

test "an extension is a repeat only for the same section, length and second" {
  extension = Action.in_section("essay", :extension(60))
  others: List<Action> = [
    :in_section("quiz", :extension(60)),
    :in_section("essay", :extension(120)),
  ]
  expect cautions_at_once([extension] + others + [extension]) == [:repeated_extension(4, 1)]
  expect cautions_in([extension, extension]).is_empty()
}

// Its sections have no allowances here, and so no cutoffs.
test "an ordinary sitting gets no caution but for a tie, even with every row repeated" (
  parts: Parts,
) {
  events = complete_log(parts)
  logged_twice = events.flat_map(event => [event, event])
  for log in [events, logged_twice] {
    expect cautions_of(log).all(caution => caution is :tie(_, _))
  }

  // A second export's answer or opening can also land after a pause or a lock in its own second.
  exported_twice = (events + events).sorted_by(event => event.at)
  expect cautions_of(exported_twice).all(
    caution => caution is :tie(_, _)
      | :answer_in_pause(_)
      | :answer_in_lockout(_)
      | :open_after_closing(_)
  )
}

test "losing the start of any pause or lockout that took time gets a caution at its end" (
  parts: Parts,
) {
  events = complete_log(parts)
  for index, start in events {
    if start.action is not :pause | :lockout { continue }
    ending: Action = if start.action == :pause { :resume } else { :readmit }
    end = events[index..].first_where(event => event.action == ending) else continue
    if end.at == start.at { continue }

    caution: Caution = if start.action == :pause {
      :resume_without_pause(end.line)
    } else {
      :readmit_without_lockout(end.line)
    }

    expect cautions_of(events[..index] + events[index + 1..]).has(caution)
  }
}

test "an end is only a copy in the second of one that ended something of its own kind" {
  expect cautions_at_once([:lockout, :readmit, :readmit]) == [:tie(1, 2)]
  expect cautions_in([:lockout, :readmit, :readmit]) == [:readmit_without_lockout(3)]
  expect cautions_at_once([:readmit, :readmit]) == [:readmit_without_lockout(1)]
  expect cautions_at_once([:lockout, :readmit, :resume]) == [:tie(1, 2), :resume_without_pause(3)]
}

test "a retake gets a caution, wherever in a section the first try broke off" (
  part: Part,
  retake: Part,
  delay: u32,
) {
  first_try = complete_log([part])
  for count in 1..first_try.size {
    last = first_try[count - 1]
    is_waiting = count == 1 and part.has_waiting_room
    if is_waiting or last.action is :in_section(_, :lock | :submit) { continue }

    start = last.at + 14_401 + delay
    second_try = complete_log([retake])
      .map(event => Event { ..event, at: start + event.at, line: count + event.line })
    expect cautions_of(first_try[..count] + second_try).has(:long_silence(count + 1))
  }
}

test "only the first silence of over four hours with a section open is flagged" {
  expect cautions_of(timed([(0, answer), (14_400, answer), (14_401, answer), (14_401, lock)]))
    == [:long_silence(3)]
  expect cautions_of(timed([(0, :pause), (14_401, :resume), (0, lock), (14_401, answer)]))
    .is_empty()
}

test "a reading breaks a silence or follows one, as any row does, but isn't an opening" {
  reading = Action.in_section("essay", :timer(60))
  expect cautions_of(timed([(0, answer), (14_400, reading), (14_400, lock)])).is_empty()
  expect cautions_of(timed([(0, answer), (14_401, reading)])) == [:long_silence(2)]
  expect cautions_in([heartbeat_in("essay"), reading, lock]) == [:heartbeat_without_opening(1)]
}

test "losing a section's opening gets a caution, if it would hide any heartbeat's work" (
  parts: Parts,
) {
  events = complete_log(parts)
  for index, opening in events {
    :in_section(section, :open | :page(_, _)) = opening.action else continue
    next = events[index + 1..].first_where(event => event.action is :in_section(_, _))
    if next?.action is not some(:in_section(_, :heartbeat(_, _))) { continue }

    heartbeat = events.first_where(
      event => event.action == :in_section(section, :heartbeat("pc", true))
    ) else panic("there's one after the opening")
    expect cautions_of(events[..index] + events[index + 1..])
      .has(:heartbeat_without_opening(heartbeat.line))
  }
}

fn heartbeat_in(section: Str, is_healthy: Bool = true) -> Action {
  :in_section(section, :heartbeat("pc", is_healthy))
}

test "a waiting room's heartbeats, and those that fail or lead nowhere, aren't flagged" {
  opening = each(SectionAction.open, :page("pc", true), :page("pc", false), :reopen)
  expect cautions_in([heartbeat_in("essay"), :in_section("essay", opening), lock]).is_empty()
  expect cautions_in([heartbeat_in("essay", false), heartbeat_in("quiz"), lock]).is_empty()
}

test "of two sections with no opening, the one with the earlier heartbeat is flagged" {
  quiz_lock = Action.in_section("quiz", :lock)
  expect cautions_in([heartbeat_in("quiz"), heartbeat_in("essay"), answer, quiz_lock])
    == [:heartbeat_without_opening(1)]
}

// Both sections allow 30 seconds.
fn audit_of(events: [Event], timeout: Seconds) -> Audit {
  require events.map(event => event.at).is_sorted()

  allowance = Allowance { standard: 20, extra: 10, rest: 0 }
  allowances = Map<Text, Allowance>.of_pairs([("essay", allowance), ("quiz", allowance)])
  audits.audit(allowances, events, Policy { heartbeat_timeout: timeout, late_window: 9 })
}

fn cautions_of(events: [Event], timeout: Seconds = 60) -> List<Caution> {
  require events.map(event => event.at).is_sorted()

  find(events, audit_of(events, timeout).findings, timeout)
}

// An ordinary sitting can have ties, and losing a row can join two waits into a long silence.
fn telling(cautions: [Caution]) -> List<Caution> {
  cautions.filter(caution => caution is not :tie(_, _) | :long_silence(_))
}

fn step(wait: Short, kind: Kind, section: Section = :essay, device: Device = :laptop) -> Step {
  Step { wait, kind, section, device }
}

// The first step is on line 0.
fn cautions_after(steps: [Step]) -> List<Caution> {
  cautions_of(model.events_of(steps), timeout: 3)
}

fn expect_order_is_cheap_or_flagged(before: [Step], tied: [Step], after: [Step], timeout: Seconds) {
  logs = [model.events_of(before + tied + after), model.events_of(before + tied.reversed() + after)]
  (one, other) = (audit_of(logs[0], timeout), audit_of(logs[1], timeout))
  is_flagged = logs.all(events => {
    cautions_of(events, timeout).any(caution => caution is :tie(_, _) | :shared_time(_))
  })

  for section in Section.all {
    moved =
      one.timeline.total(section.name, :working) - other.timeline.total(section.name, :working)
    expect is_flagged or moved.abs() <= 2 * timeout
  }
}

test "swapping any two rows of a second moves at most two timeouts of work without a caution" {
  set_time_limit(120s)
  essay_tab = step(1, :heartbeat)
  tabs: List<Step> = [essay_tab, step(0, :heartbeat, :quiz, each(Device.all))]
  beats = tabs.first_items(each(1, 2))
  after = List.filled(12, copy beats).flat_map(round => round)
  before = [step(0, :page), step(0, :page, :quiz)].first_items(each(0..=2))
  for first in Kind.all {
    for second in Kind.all {
      for section in Section.all {
        for device in Device.all {
          tied = [step(0, first), step(0, second, section, device)]
          expect_order_is_cheap_or_flagged(before, tied, after, timeout: 3)
        }
      }
    }
  }
}

test "of two unread reopenings the earlier is named, and each section needs its own reading" {
  steps = [
    step(0, :lock),
    step(0, :lock, :quiz),
    step(1, :reopen, :quiz),
    step(0, :reopen),
    step(1, :submit),
    step(0, :submit, :quiz),
  ]

  expect cautions_after(steps) == [:unread_reopening(2)]
  expect cautions_after(steps + [step(0, :timer, :quiz)]) == [:unread_reopening(3)]
  expect cautions_after(steps + [step(1, :timer, :quiz)]) == [:unread_reopening(2)]
}

test "losing the reopening of a submitted section gets a caution, if it would hide an answer" (
  parts: Parts,
) {
  events = complete_log(parts)
  for index, submission in events {
    :in_section(section, :submit) = submission.action else continue
    reopening = Action.in_section(section, :reopen)
    if events.get(index + 1)?.action != reopening { continue }

    after = events[index + 2..]
    hidden = after[..after.find_where(event => event.action == reopening) else after.size]
    first = hidden.first_where(event => {
      event.action == :in_section(section, :answer("pc", "q")) and event.at > submission.at
    }) else continue

    expect telling(cautions_of(events[..=index] + after)) == [:answer_after_submission(first.line)]
  }
}

test "an answer in the second of a reopening is after the submission only if its row comes first" {
  expect cautions_after([step(0, :submit), step(1, :answer), step(0, :reopen)])
    == [:answer_after_submission(1)]
  expect cautions_after([step(0, :submit), step(1, :reopen), step(0, :answer)]).is_empty()
}

test "losing any lock or submission that took time gets a caution at its reopening" (parts: Parts) {
  events = complete_log(parts)
  for index, reopening in events {
    if reopening.action is not :in_section(_, :reopen) { continue }
    if events[index - 1].at == reopening.at { continue }

    expect telling(cautions_of(events[..index - 1] + events[index..]))
      == [:reopening_without_lock(reopening.line)]
  }
}

test "a reopening is only a copy in the second of one that opened its own section" {
  open = step(0, :open)
  expect cautions_after([open, step(1, :reopen), step(0, :lock), step(0, :reopen)])
    == [:tie(1, 2), :tie(2, 3)]
  expect cautions_after([open, step(1, :reopen), step(0, :reopen)]) == [:reopening_without_lock(1)]
  expect cautions_after([open, step(1, :reopen, :quiz), step(0, :reopen)])
    == [:reopening_without_lock(2)]
}

test "if a page fails for good, at most two timeouts of work follow without a caution" (
  before: List<Step>,
  after: List<Step>,
  device: Device,
  timeout: Short,
) {
  // The essay stays open, and never shows that its questions loaded.
  failed = before + [step(0, :reopen), step(0, :failed_page, :essay, device)]
  blank = after.filter(
    next => next.section == :quiz
      or next.kind is not :page | :failed_page | :answer | :lock | :submit
  )
  events =
    model.events_of(failed + blank + List.filled(30, step(1, :heartbeat)).first_items(each(0, 30)))

  audit = audit_of(events, timeout)
  failed_at = events[failed.size - 1].at
  since = audit.timeline.total("essay", :working)
    - audit.timeline.total_before(failed_at, "essay", :working)
  expect since <= 2 * timeout
    or cautions_of(events, timeout).any(caution => caution is :heartbeat_after_failed_page(_))
}

test "a failed page stands until its own section's next page or answer, even through a closing" {
  failed = [step(0, :failed_page)]
  beat = [step(4, :heartbeat)]
  expect cautions_after(failed + [step(0, :answer, :essay, :phone)] + beat).is_empty()
  expect cautions_after(failed + [step(1, :failed_page), step(3, :heartbeat)]).is_empty()
  expect cautions_after(failed + [step(0, :page, :quiz)] + beat)
    == [:heartbeat_after_failed_page(2)]
  expect cautions_after(failed + [step(0, :lock), step(0, :reopen)] + beat)
    == [:tie(1, 2), :heartbeat_after_failed_page(3)]
}

test "contradictions come in the log's order, then ties, and then repeats" with scenarios {
  report = Case {
    log: [
      "09:00:00,ann,bio,essay,pc,page,",
      "09:05:00,ann,bio,essay,,extension,5",
      "09:05:00,ann,bio,essay,,extension,5",
      "09:10:00,ann,bio,,,lockout,",
      "09:11:00,ann,bio,essay,pc,answer,q1",
      "09:12:00,ann,bio,,,readmit,",
      "09:20:00,ann,bio,,,pause,",
      "09:21:00,ann,bio,essay,pc,answer,q2",
      "09:25:00,ann,bio,,,resume,",
      "10:00:00,ann,bio,essay,,submit,",
      "10:00:00,ann,bio,essay,,lock,",
    ],
  }.expect_report("cautions/order-of-first-five")

  expect lines_with(report, ["Caution"]) == [
    "Caution: line 6 is an answer during a lockout, so the log may lack a readmit.",
    "Caution: line 9 is an answer during a pause, so the log may lack a resume.",
    "Caution: lines 11 and 12 are in the same second, and their order may decide the verdict.",
    "Caution: line 4 repeats the extension on line 3, and may be only a copy.",
  ]
}
