import server/scenarios
import ./cases { Case, lines_with }
import ./events { SectionAction }
import ./model { Device, Kind, Section, Short, Step, step }
import ./ordinary { Part, Parts, complete_log }
import ./samples { Row, answer, audit_of, cautions_in, cautions_of, essay, extension, heartbeat }
import ./samples { lock, open, quiz, reading, reopen, submit }

test "an answer during a pause or a lockout is flagged once" {
  expect cautions_in([(0, :pause), (1, answer), (2, answer), (3, :lockout), (4, answer)])
    == [:answer_in_pause(2), :answer_in_lockout(5)]
  expect cautions_in([(0, :lockout), (1, answer)]) == [:answer_in_lockout(2)]
  expect cautions_in([(0, :pause), (1, :resume), (2, answer)]).is_empty()
  expect cautions_in([(0, :lockout), (1, :readmit), (2, answer)]).is_empty()
}

test "opening a closed section is flagged, but a late answer isn't" {
  expect cautions_in([(0, lock), (1, answer), (2, open)]) == [:open_after_closing(3)]
  expect cautions_in([(0, each(Action.pause, :lockout)), (1, lock), (2, answer)]).is_empty()
}

test "each tie is flagged, but only between events that undo or compete with each other" {
  expect cautions_in([(0, :pause), (0, lock), (0, :resume), (0, submit)])
    == [:tie(1, 3), :tie(2, 4)]
  expect cautions_in([(0, :pause), (0, :readmit), (0, lock), (0, lock), (0, quiz(:submit))])
    == [:readmit_without_lockout(2)]
}

test "an extension is a repeat only for the same section, length and second" {
  minute = extension(60)
  expect cautions_in([(0, minute), (0, quiz(:extension(60))), (0, extension(120)), (0, minute)])
    == [:repeated_extension(4, 1)]
  expect cautions_in([(0, minute), (1, minute)]).is_empty()
}

// Its sections have no allowances here, and so no cutoffs.
test "an ordinary sitting gets no caution but for a tie, even with every row repeated" (
  parts: Parts,
) {
  events = complete_log(parts)
  logged_twice = events.flat_map(event => [event, event])
  for log in [events, logged_twice] {
    expect cautions_of(log).all(caution => caution is :tie(_, _))
  }

  // A second export's answer or opening can also land after a pause or a lock in its own second.
  exported_twice = (events + events).sorted_by(event => event.at)
  expect cautions_of(exported_twice).all(
    caution => caution is :tie(_, _)
      | :answer_in_pause(_)
      | :answer_in_lockout(_)
      | :open_after_closing(_)
  )
}

test "losing the start of any pause or lockout that took time gets a caution at its end" (
  parts: Parts,
) {
  events = complete_log(parts)
  for index, start in events {
    if start.action is not :pause | :lockout { continue }
    ending: Action = if start.action == :pause { :resume } else { :readmit }
    end = events[index..].first_where(event => event.action == ending) else continue
    if end.at == start.at { continue }

    caution: Caution = if start.action == :pause {
      :resume_without_pause(end.line)
    } else {
      :readmit_without_lockout(end.line)
    }

    expect cautions_of(events[..index] + events[index + 1..]).has(caution)
  }
}

test "an end is only a copy in the second of one that ended something of its own kind" {
  expect cautions_in([(0, :lockout), (0, :readmit), (0, :readmit)]) == [:tie(1, 2)]
  expect cautions_in([(0, :lockout), (1, :readmit), (2, :readmit)]) == [:readmit_without_lockout(3)]
  expect cautions_in([(0, :readmit), (0, :readmit)]) == [:readmit_without_lockout(1)]
  expect cautions_in([(0, :lockout), (0, :readmit), (0, :resume)])
    == [:tie(1, 2), :resume_without_pause(3)]
}

test "a retake gets a caution, wherever in a section the first try broke off" (
  part: Part,
  retake: Part,
  delay: u32,
) {
  first_try = complete_log([part])
  for count in 1..first_try.size {
    last = first_try[count - 1]
    is_waiting = count == 1 and part.has_waiting_room
    if is_waiting or last.action is :in_section(_, :lock | :submit) { continue }

    start = last.at + 14_401 + delay
    second_try = complete_log([retake])
      .map(event => Event { ..event, at: start + event.at, line: count + event.line })
    expect cautions_of(first_try[..count] + second_try).has(:long_silence(count + 1))
  }
}

test "only the first silence of over four hours with a section open is flagged" {
  expect cautions_in([(0, answer), (14_400, answer), (28_801, answer), (43_202, lock)])
    == [:long_silence(3)]
  expect cautions_in([(0, :pause), (14_401, :resume), (14_401, lock), (28_802, answer)]).is_empty()
}

test "a reading breaks a silence or follows one, as any row does, but isn't an opening" {
  expect cautions_in([(0, answer), (14_400, reading(60)), (28_800, lock)]).is_empty()
  expect cautions_in([(0, answer), (14_401, reading(60))]) == [:long_silence(2)]
  expect cautions_in([(0, heartbeat), (1, reading(60)), (2, lock)])
    == [:heartbeat_without_opening(1)]
}

test "losing a section's opening gets a caution, if it would hide any heartbeat's work" (
  parts: Parts,
) {
  events = complete_log(parts)
  for index, opening in events {
    :in_section(section, :open | :page(_, _)) = opening.action else continue
    next = events[index + 1..].first_where(event => event.action is :in_section(_, _))
    if next?.action is not some(:in_section(_, :heartbeat(_, _))) { continue }

    first = events.first_where(
      event => event.action == :in_section(section, :heartbeat("pc", true))
    ) else panic("there's one after the opening")
    expect cautions_of(events[..index] + events[index + 1..])
      .has(:heartbeat_without_opening(first.line))
  }
}

test "a waiting room's heartbeats, and those that fail or lead nowhere, aren't flagged" {
  opening = each(SectionAction.open, :page("pc", true), :page("pc", false), :reopen)
  expect cautions_in([(0, heartbeat), (1, essay(opening)), (2, lock)]).is_empty()

  failed = essay(:heartbeat("pc", false))
  expect cautions_in([(0, failed), (1, quiz(:heartbeat("pc", true))), (2, lock)]).is_empty()
}

test "of two sections with no opening, the one with the earlier heartbeat is flagged" {
  quiz_heartbeat = quiz(:heartbeat("pc", true))
  expect cautions_in([(0, quiz_heartbeat), (1, heartbeat), (2, answer), (3, quiz(:lock))])
    == [:heartbeat_without_opening(1)]
}

// An ordinary sitting can have ties, and losing a row can join two waits into a long silence.
fn telling(cautions: [Caution]) -> List<Caution> {
  cautions.filter(caution => caution is not :tie(_, _) | :long_silence(_))
}

fn expect_order_is_cheap_or_flagged(before: [Step], tied: [Step], after: [Step], timeout: Seconds) {
  logs = [model.events_of(before + tied + after), model.events_of(before + tied.reversed() + after)]
  (one, other) = (audit_of(logs[0], timeout), audit_of(logs[1], timeout))
  is_flagged = logs.all(events => {
    cautions_of(events, timeout).any(caution => caution is :tie(_, _) | :shared_time(_))
  })

  for section in Section.all {
    moved =
      one.timeline.total(section.name, :working) - other.timeline.total(section.name, :working)
    expect is_flagged or moved.abs() <= 2 * timeout
  }
}

test "swapping any two rows of a second moves at most two timeouts of work without a caution" {
  set_time_limit(120s)
  essay_tab = step(1, :heartbeat)
  tabs: List<Step> = [essay_tab, step(0, :heartbeat, :quiz, each(Device.all))]
  beats = tabs.first_items(each(1, 2))
  after = List.filled(12, copy beats).flat_map(round => round)
  before = [step(0, :page), step(0, :page, :quiz)].first_items(each(0..=2))
  for first in Kind.all {
    for second in Kind.all {
      for section in Section.all {
        for device in Device.all {
          tied = [step(0, first), step(0, second, section, device)]
          expect_order_is_cheap_or_flagged(before, tied, after, timeout: 3)
        }
      }
    }
  }
}

test "of two unread reopenings the earlier is named, and each section needs its own reading" {
  rows: List<Row> = [
    (0, lock),
    (0, quiz(:lock)),
    (1, quiz(:reopen)),
    (1, reopen),
    (2, submit),
    (2, quiz(:submit)),
  ]

  expect cautions_in(rows) == [:unread_reopening(3)]
  expect cautions_in(rows + [(2, quiz(:timer(0)))]) == [:unread_reopening(4)]
  expect cautions_in(rows + [(3, quiz(:timer(0)))]) == [:unread_reopening(3)]
}

test "losing the reopening of a submitted section gets a caution, if it would hide an answer" (
  parts: Parts,
) {
  events = complete_log(parts)
  for index, submission in events {
    :in_section(section, :submit) = submission.action else continue
    reopening = Action.in_section(section, :reopen)
    if events.get(index + 1)?.action != reopening { continue }

    after = events[index + 2..]
    hidden = after[..after.find_where(event => event.action == reopening) else after.size]
    first = hidden.first_where(event => {
      event.action == :in_section(section, :answer("pc", "q")) and event.at > submission.at
    }) else continue

    expect telling(cautions_of(events[..=index] + after)) == [:answer_after_submission(first.line)]
  }
}

test "an answer in the second of a reopening is after the submission only if its row comes first" {
  expect cautions_in([(0, submit), (1, answer), (1, reopen)]) == [:answer_after_submission(2)]
  expect cautions_in([(0, submit), (1, reopen), (1, answer)]).is_empty()
}

test "losing any lock or submission that took time gets a caution at its reopening" (parts: Parts) {
  events = complete_log(parts)
  for index, reopening in events {
    if reopening.action is not :in_section(_, :reopen) { continue }
    if events[index - 1].at == reopening.at { continue }

    expect telling(cautions_of(events[..index - 1] + events[index..]))
      == [:reopening_without_lock(reopening.line)]
  }
}

test "a reopening is only a copy in the second of one that opened its own section" {
  expect cautions_in([(0, open), (1, reopen), (1, lock), (1, reopen)]) == [:tie(2, 3), :tie(3, 4)]
  expect cautions_in([(0, open), (1, reopen), (1, reopen)]) == [:reopening_without_lock(2)]
  expect cautions_in([(0, open), (1, quiz(:reopen)), (1, reopen)]) == [:reopening_without_lock(3)]
}

test "if a page fails for good, at most two timeouts of work follow without a caution" (
  before: List<Step>,
  after: List<Step>,
  device: Device,
  timeout: Short,
) {
  // The essay stays open, and never shows that its questions loaded.
  failed = before + [step(0, :reopen), step(0, :failed_page, :essay, device)]
  blank = after.filter(
    next => next.section == :quiz
      or next.kind is not :page | :failed_page | :answer | :lock | :submit
  )
  events =
    model.events_of(failed + blank + List.filled(30, step(1, :heartbeat)).first_items(each(0, 30)))

  audit = audit_of(events, timeout)
  failed_at = events[failed.size - 1].at
  since = audit.timeline.total("essay", :working)
    - audit.timeline.total_before(failed_at, "essay", :working)
  expect since <= 2 * timeout
    or cautions_of(events, timeout).any(caution => caution is :heartbeat_after_failed_page(_))
}

test "a failed page stands until its own section's next page or answer, even through a closing" {
  failed = essay(:page("pc", false))
  on_phone = essay(:answer("phone", "q"))
  expect cautions_in([(0, failed), (0, on_phone), (4, heartbeat)], timeout: 3).is_empty()
  expect cautions_in([(0, failed), (1, failed), (4, heartbeat)], timeout: 3).is_empty()
  expect cautions_in([(0, failed), (0, quiz(:page("pc", true))), (4, heartbeat)], timeout: 3)
    == [:heartbeat_after_failed_page(3)]
  expect cautions_in([(0, failed), (0, lock), (0, reopen), (4, heartbeat)], timeout: 3)
    == [:tie(2, 3), :heartbeat_after_failed_page(4)]
}

test "contradictions come in the log's order, then ties, and then repeats" with scenarios {
  report = Case {
    log: [
      "09:00:00,ann,bio,essay,pc,page,",
      "09:05:00,ann,bio,essay,,extension,5",
      "09:05:00,ann,bio,essay,,extension,5",
      "09:10:00,ann,bio,,,lockout,",
      "09:11:00,ann,bio,essay,pc,answer,q1",
      "09:12:00,ann,bio,,,readmit,",
      "09:20:00,ann,bio,,,pause,",
      "09:21:00,ann,bio,essay,pc,answer,q2",
      "09:25:00,ann,bio,,,resume,",
      "10:00:00,ann,bio,essay,,submit,",
      "10:00:00,ann,bio,essay,,lock,",
    ],
  }.expect_report("cautions/order-of-first-five")

  expect lines_with(report, ["Caution"]) == [
    "Caution: line 6 is an answer during a lockout, so the log may lack a readmit.",
    "Caution: line 9 is an answer during a pause, so the log may lack a resume.",
    "Caution: lines 11 and 12 are in the same second, and their order may decide the verdict.",
    "Caution: line 4 repeats the extension on line 3, and may be only a copy.",
  ]
}
