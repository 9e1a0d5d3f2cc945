import ./events { Action, SectionAction }
import ./ordinary { Part, Parts, complete_log, timed }

fn conflicts_in(actions: [Action]) -> List<Conflict> {
  find(List.filled_by(actions.size, at => Event { at, line: at + 1, action: actions[at] }))
}

fn conflicts_at_once(actions: [Action]) -> List<Conflict> {
  find(List.filled_by(actions.size, index => Event {
    at: 0,
    line: index + 1,
    action: actions[index],
  }))
}

const answer: Action = :in_section("essay", :answer("pc", "q"))
const lock: Action = :in_section("essay", :lock)

test "an answer during a pause or a lockout is flagged once" {
  expect conflicts_in([:pause, answer, answer, :lockout, answer])
    == [:missing(:resume, 2), :missing(:readmit, 5)]
  expect conflicts_in([:lockout, answer]) == [:missing(:readmit, 2)]
  expect conflicts_in([:pause, :resume, answer]).is_empty()
  expect conflicts_in([:lockout, :readmit, answer]).is_empty()
}

test "opening a closed section is flagged, but a late answer isn't" {
  expect conflicts_in([lock, answer, :in_section("essay", :open)]) == [:missing(:reopen, 3)]
  expect conflicts_in([each(Action.pause, :lockout), lock, answer]).is_empty()
}

test "each tie is flagged, but only between events that undo or compete with each other" {
  submit = Action.in_section("essay", :submit)
  expect conflicts_at_once([:pause, lock, :resume, submit]) == [:tie(1, 3), :tie(2, 4)]
  expect conflicts_at_once([:pause, :readmit, lock, lock, :in_section("quiz", :submit)])
    == [:no_lockout(2)]
}

test "an extension is a repeat only for the same section, length and second" {
  extension = Action.in_section("essay", :extension(60))
  others: List<Action> = [
    :in_section("quiz", :extension(60)),
    :in_section("essay", :extension(120)),
  ]
  expect conflicts_at_once([extension] + others + [extension]) == [:repeat(4, 1)]
  expect conflicts_in([extension, extension]).is_empty()
}

test "an ordinary sitting shows no sign of damage, even with every row repeated" (parts: Parts) {
  events = complete_log(parts)
  logged_twice = events.flat_map(event => [event, event])
  for log in [events, logged_twice] { expect find(log).all(conflict => conflict is :tie(_, _)) }

  // A second export's answer or opening can also land after a pause or a lock in its own second.
  exported_twice = (events + events).sorted_by(event => event.at)
  expect find(exported_twice).all(conflict => conflict is :tie(_, _) | :missing(_, _))
}

test "losing the start of any pause or lockout that took time gets a caution at its end" (
  parts: Parts,
) {
  events = complete_log(parts)
  for index, start in events {
    if start.action is not :pause | :lockout { continue }
    ending: Action = if start.action == :pause { :resume } else { :readmit }
    end = events[index..].first_where(event => event.action == ending) else continue
    if end.at == start.at { continue }

    caution: Conflict = if start.action == :pause {
      :no_pause(end.line)
    } else {
      :no_lockout(end.line)
    }

    expect find(events[..index] + events[index + 1..]).has(caution)
  }
}

test "an end is only a copy in the second of one that ended something of its own kind" {
  expect conflicts_at_once([:lockout, :readmit, :readmit]) == [:tie(1, 2)]
  expect conflicts_in([:lockout, :readmit, :readmit]) == [:no_lockout(3)]
  expect conflicts_at_once([:readmit, :readmit]) == [:no_lockout(1)]
  expect conflicts_at_once([:lockout, :readmit, :resume]) == [:tie(1, 2), :no_pause(3)]
}

test "a retake gets a caution, wherever in a section the first try broke off" (
  part: Part,
  retake: Part,
  delay: u32,
) {
  first_try = complete_log([part])
  for count in 1..first_try.size {
    last = first_try[count - 1]
    is_waiting = count == 1 and part.has_waiting_room
    if is_waiting or last.action is :in_section(_, :lock | :submit) { continue }

    start = last.at + 14_401 + delay
    second_try = complete_log([retake])
      .map(event => Event { ..event, at: start + event.at, line: count + event.line })
    expect find(first_try[..count] + second_try).has(:retake(count + 1))
  }
}

test "only the first silence of over four hours with a section open is flagged" {
  expect find(timed([(0, answer), (14_400, answer), (14_401, answer), (14_401, lock)]))
    == [:retake(3)]
  expect find(timed([(0, :pause), (14_401, :resume), (0, lock), (14_401, answer)])).is_empty()
}

test "a reading breaks a silence or follows one, as any row does, but isn't an opening" {
  reading = Action.in_section("essay", :timer(60))
  expect find(timed([(0, answer), (14_400, reading), (14_400, lock)])).is_empty()
  expect find(timed([(0, answer), (14_401, reading)])) == [:retake(2)]
  expect conflicts_in([heartbeat_in("essay"), reading, lock]) == [:no_opening(1)]
}

test "losing a section's opening gets a caution, if it would hide any heartbeat's work" (
  parts: Parts,
) {
  events = complete_log(parts)
  for index, opening in events {
    :in_section(section, :open | :page(_, _)) = opening.action else continue
    next = events[index + 1..].first_where(event => event.action is :in_section(_, _))
    if next?.action is not some(:in_section(_, :heartbeat(_, _))) { continue }

    heartbeat = events.first_where(
      event => event.action == :in_section(section, :heartbeat("pc", true))
    ) else panic("there's one after the opening")
    expect find(events[..index] + events[index + 1..]).has(:no_opening(heartbeat.line))
  }
}

fn heartbeat_in(section: Str, is_healthy: Bool = true) -> Action {
  :in_section(section, :heartbeat("pc", is_healthy))
}

test "a waiting room's heartbeats, and those that fail or lead nowhere, aren't flagged" {
  opening = each(SectionAction.open, :page("pc", true), :page("pc", false), :reopen)
  expect conflicts_in([heartbeat_in("essay"), :in_section("essay", opening), lock]).is_empty()
  expect conflicts_in([heartbeat_in("essay", false), heartbeat_in("quiz"), lock]).is_empty()
}

test "of two sections with no opening, the one with the earlier heartbeat is flagged" {
  quiz_lock = Action.in_section("quiz", :lock)
  expect conflicts_in([heartbeat_in("quiz"), heartbeat_in("essay"), answer, quiz_lock])
    == [:no_opening(1)]
}
