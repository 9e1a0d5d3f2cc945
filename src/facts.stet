// What a log says, as terms for claims. Each is a search of the events themselves, and shares only
// types with the code that it judges. `past` is a sitting's events so far, in time order.
part proofs/facts

import ./events { Action, Event }
import ./history { Closure, Reopening }
import ./timeline { Activity, Timeline }

pub spec fn is_in_order(events: [Event]) -> Bool {
  every index in 1..events.size { events[index - 1].at <= events[index].at }
}

pub spec fn closes(event: Event, section: Str) -> Bool {
  event.action is :in_section(name, :lock | :submit) and name == section
}

pub spec fn reopens(event: Event, section: Str) -> Bool {
  event.action is :in_section(name, :reopen) and name == section
}

// The section was locked or submitted, and hasn't reopened since.
pub spec fn is_closed(past: [Event], section: Str) -> Bool {
  any index in 0..past.size {
    closes(past[index], section)
      and every later in index + 1..past.size { not reopens(past[later], section) }
  }
}

// A lock closed the section, and it never reopened.
pub spec fn is_locked_for_good(events: [Event], section: Str) -> Bool {
  any index in 0..events.size {
    events[index].action is :in_section(name, :lock)
      and name == section
      and not is_closed(events[..index], section)
      and every later in index + 1..events.size { not reopens(events[later], section) }
  }
}

// The section has been opened in some way, and isn't closed.
pub spec fn is_open(past: [Event], section: Str) -> Bool {
  has_opened = any event in past {
    event.action is :in_section(name, :open | :reopen | :page(_, _) | :answer(_, _))
      and name == section
  }

  has_opened and not is_closed(past, section)
}

// The section's first reopening from this index on.
pub spec fn next_reopening(events: [Event], from: Int, section: Str) -> Reopening? {
  decreases events.size - from
  claim if from >= 0 {
    (result is none) == every index in from..events.size { not reopens(events[index], section) }
  }

  event = try events.get(from)
  if not reopens(event, section) { return next_reopening(events, from + 1, section) }

  // A proof's lists can be of any length, but no real one is long enough to reach this bound.
  Reopening { at: event.at, index: min(from, Int.max_value()) }
}

// The closure that begins with the event at this index, if that's a lock or a submission of a
// section that wasn't closed already.
pub spec fn closure_at(events: [Event], index: Int, section: Str) -> Closure? {
  event = try events.get(index)
  if not closes(event, section) or is_closed(events[..index], section) { return none }
  Closure {
    at: event.at,
    line: event.line,
    ending: if event.action is :in_section(_, :lock) { :locked } else { :submitted },
    reopening: next_reopening(events, index + 1, section),
  }
}

// The closure that begins at this index, if it's a submission that no reopening follows.
pub spec fn final_submission_at(events: [Event], index: Int, section: Str) -> Closure? {
  closure = try closure_at(events, index, section)
  if closure.ending == :submitted and closure.reopening is none { closure } else { none }
}

// The section closed in or before this second, and no closure ended in this second or later.
pub spec fn is_closed_for_good_by(events: [Event], section: Str, second: Int) -> Bool {
  has_closed = any index in 0..events.size {
    closure_at(events, index, section) is some(closure)
      and closure.at <= second
      and closure.reopening is none
  }

  has_closed and every index in 0..events.size {
    if closure_at(events, index, section)?.reopening?.at is some(at) { at < second }
  }
}

// The closures that begin among the first `count` events, in order.
pub spec fn closures(events: [Event], count: Int, section: Str) -> [Closure] {
  decreases count
  claim every index in 0..count {
    if closure_at(events, index, section) is some(closure) { result.has(closure) }
  }

  claim every closure in result {
    any index in 0..count { closure_at(events, index, section) == closure }
  }

  if count <= 0 { return [] }
  earlier = closures(events, count - 1, section)
  if closure_at(events, count - 1, section) is some(closure) {
    earlier + [closure]
  } else {
    earlier
  }
}

// `begin` has happened, and `end` hasn't since.
pub spec fn is_in_force(past: [Event], begin: Action, end: Action) -> Bool {
  any index in 0..past.size {
    past[index].action == begin
      and every later in index + 1..past.size { past[later].action != end }
  }
}

pub spec fn is_paused(past: [Event]) -> Bool { is_in_force(past, :pause, :resume) }
pub spec fn is_locked_out(past: [Event]) -> Bool { is_in_force(past, :lockout, :readmit) }

// Every device that was heard from has disconnected since.
pub spec fn is_disconnected(past: [Event]) -> Bool {
  every index, event in past {
    if event.action
        is :in_section(_, :page(device, _) | :heartbeat(device, _) | :answer(device, _)) {
      any later in index + 1..past.size { past[later].action == :disconnect(device) }
    }
  }
}

// The student loads the section and then only thinks, while any devices send healthy heartbeats
// often enough. Any event may end the log.
pub spec fn is_silent(events: [Event], section: Str, timeout: Int) -> Bool {
  events.size >= 2
    and (events[0].action is :in_section(name, :page(_, true)) and name == section)
    and every index in 1..events.size - 1 {
      events[index].action is :in_section(other, :heartbeat(_, true)) and other == section
    }
    and every index in 1..events.size { 0 <= events[index].at - events[index - 1].at <= timeout }
}

// The event at this index shows that the section was usable on the device.
pub spec fn vouches(past: [Event], index: Int, device: Str, section: Str) -> Bool {
  match past.get(index)?.action {
    some(:in_section(name, :page(from, is_healthy) | :heartbeat(from, is_healthy))) => {
      from == device and name == section and is_healthy
    }
    some(:in_section(name, :answer(from, _))) => {
      from == device and name == section and not is_closed(past[..index], name)
    }
    else => false
  }
}

// The event at this index shows that the device disconnected, failed in the section, or left it for
// a page of one that isn't closed. Nothing else that it says of other sections bears on this one.
pub spec fn interrupts(past: [Event], index: Int, device: Str, section: Str) -> Bool {
  match past.get(index)?.action {
    some(:disconnect(from)) => from == device
    some(:in_section(name, :page(from, _))) if name != section => {
      from == device and not is_closed(past[..index], name)
    }
    some(:in_section(name, :page(from, is_healthy) | :heartbeat(from, is_healthy))) => {
      from == device and name == section and not is_healthy
    }
    else => false
  }
}

// Something vouched for the device less than `timeout` ago, and nothing has interrupted it since.
pub spec fn is_showing(past: [Event], device: Str, section: Str, now: Int, timeout: Int) -> Bool {
  any index in 0..past.size {
    vouches(past, index, device, section)
      and now < past[index].at + timeout
      and every later in index + 1..past.size { not interrupts(past, later, device, section) }
  }
}

pub spec fn could_work(past: [Event], section: Str, now: Int, timeout: Int) -> Bool {
  is_open(past, section)
    and not is_paused(past)
    and not is_locked_out(past)
    and any device: Text { is_showing(past, device, section, now, timeout) }
}

// A second is working time just when the student could work on some section, and it then counts
// toward such a section. It's rest only during a pause.
pub spec fn bears_out(past: [Event], activity: Activity, now: Int, timeout: Int) -> Bool {
  if activity.label == :working {
    return activity.section is some(section) and could_work(past, section, now, timeout)
  }

  (activity.label != :rest or (is_paused(past) and not is_locked_out(past)))
    and every section: Text { not could_work(past, section, now, timeout) }
}

pub spec fn logged_by(events: [Event], now: Int) -> [Event] {
  events.filter(event => event.at <= now)
}

// Each second of the timeline is borne out by the events up to and including that second.
pub spec fn is_true_to(timeline: Timeline, events: [Event], timeout: Int) -> Bool {
  opaque
  every now in timeline.start..timeline.end {
    timeline.activity_at(now) is some(activity)
      and bears_out(logged_by(events, now), activity, now, timeout)
  }
}

// The student could work on two or more sections.
pub spec fn is_shared(past: [Event], now: Int, timeout: Int) -> Bool {
  any section: Text, other: Text {
    section != other
      and could_work(past, section, now, timeout)
      and could_work(past, other, now, timeout)
  }
}

// Counts, one by one, the sitting's shared seconds before `limit`.
pub spec fn shared_before(events: [Event], limit: Int, timeout: Int) -> Int {
  first = events.first() else return 0
  range_list(first.at, limit).count(now => is_shared(logged_by(events, now), now, timeout))
}

pub spec fn shared_seconds(events: [Event], timeout: Int) -> Int {
  shared_before(events, events.last()?.at else 0, timeout)
}

// The second counts as work on one section, and the student could have been working on another.
pub spec fn could_be_misplaced(
  timeline: Timeline,
  events: [Event],
  now: Int,
  timeout: Int,
) -> Bool {
  timeline.activity_at(now) is some(activity) and activity.label == :working and any other: Text {
    activity.section != other and could_work(logged_by(events, now), other, now, timeout)
  }
}

pub spec fn misplaced_seconds(timeline: Timeline, events: [Event], timeout: Int) -> Int {
  range_list(timeline.start, timeline.end)
    .count(now => could_be_misplaced(timeline, events, now, timeout))
}

// The first event whose index passes the test is on this line.
pub spec fn is_first(events: [Event], line: Int, passes: fn(Int) -> Bool) -> Bool {
  any index in 0..events.size {
    events[index].line == line
      and passes(index)
      and every earlier in 0..index { not passes(earlier) }
  }
}

// The event at this index is an `end`, and `begin` was in force.
pub spec fn ends(events: [Event], index: Int, begin: Action, end: Action) -> Bool {
  events.get(index)?.action == end and is_in_force(events[..index], begin, end)
}

// The event at this index is an `end` that ends nothing, and nor did one before it in its second.
pub spec fn lacks_start(events: [Event], index: Int, begin: Action, end: Action) -> Bool {
  events.get(index)?.action == end and every other in 0..=index {
    not (events[other].at == events[index].at and ends(events, other, begin, end))
  }
}

// The event at this index came over four hours after the one before, with a section open meanwhile.
pub spec fn follows_long_silence(events: [Event], index: Int) -> Bool {
  0 < index < events.size
    and events[index].at - events[index - 1].at > 14_400
    and any section: Text { is_open(events[..index], section) }
}

pub spec fn opens_or_closes(event: Event, section: Str) -> Bool {
  event.action is :in_section(name, :open | :reopen | :page(_, _) | :answer(_, _) | :lock | :submit)
    and name == section
}

pub spec fn first_opens_or_closes(events: [Event], index: Int, section: Str) -> Bool {
  events.get(index) is some(event)
    and opens_or_closes(event, section)
    and every earlier in 0..index { not opens_or_closes(events[earlier], section) }
}

// The event at this index is a healthy heartbeat, and what first opens or closes its section is a
// later answer, lock or submission.
pub spec fn lacks_opening(events: [Event], index: Int) -> Bool {
  events.get(index)?.action is some(:in_section(section, :heartbeat(_, true)))
    and any later in index + 1..events.size {
      first_opens_or_closes(events, later, section)
        and events[later].action is :in_section(_, :answer(_, _) | :lock | :submit)
    }
}

// The event at this index is an answer to a section that a submission closed in an earlier second,
// and that hasn't reopened since.
pub spec fn follows_submission(events: [Event], index: Int) -> Bool {
  events.get(index)?.action is some(:in_section(section, :answer(_, _)))
    and any earlier in 0..index {
      is_closed_by(events[..index], earlier, section)
        and events[earlier].action is :in_section(_, :submit)
        and events[earlier].at < events[index].at
    }
}

// The event at this index closed the section, which hasn't reopened since.
pub spec fn is_closed_by(past: [Event], index: Int, section: Str) -> Bool {
  past.get(index) is some(event)
    and closes(event, section)
    and not is_closed(past[..index], section)
    and every later in index + 1..past.size { not reopens(past[later], section) }
}

// The event at this index is a reopening of a section that was open, and so is each of that
// section's reopenings in its second.
pub spec fn lacks_lock(events: [Event], index: Int) -> Bool {
  events.get(index)?.action is some(:in_section(section, :reopen))
    and every other in 0..events.size {
      if reopens(events[other], section) and events[other].at == events[index].at {
        is_open(events[..other], section)
      }
    }
}

pub spec fn is_page_or_answer(event: Event, section: Str) -> Bool {
  event.action is :in_section(name, :page(_, _) | :answer(_, _)) and name == section
}

// The event at this index is a failed page, and is its section's latest page or answer.
pub spec fn is_standing_failure(past: [Event], index: Int, section: Str) -> Bool {
  past.get(index)?.action is some(:in_section(name, :page(_, false)))
    and name == section
    and every later in index + 1..past.size { not is_page_or_answer(past[later], section) }
}

// The event at this index is a healthy heartbeat for an open section, whose latest page or answer
// is a failed page from more than the timeout before.
pub spec fn follows_failed_page(events: [Event], index: Int, timeout: Int) -> Bool {
  events.get(index)?.action is some(:in_section(section, :heartbeat(_, true)))
    and is_open(events[..index], section)
    and any earlier in 0..index {
      is_standing_failure(events[..index], earlier, section)
        and events[index].at - events[earlier].at > timeout
    }
}

// The total length of the section's extensions in this second.
pub spec fn extended_in(events: [Event], section: Str, now: Int) -> Int {
  events.sum(event => match event.action {
    :in_section(name, :extension(length)) if name == section and event.at == now => length
    else => 0
  })
}

// What the event says was left on the section's timer, if it's a reading of that.
pub spec fn reading_of(event: Event, section: Str) -> Int? {
  if event.action is :in_section(name, :timer(left)) and name == section { left } else { none }
}

pub spec fn is_read_in(events: [Event], section: Str, now: Int) -> Bool {
  any event in events { event.at == now and reading_of(event, section) is not none }
}

pub spec fn lowest_reading_in(events: [Event], section: Str, now: Int) -> Int? {
  claim every event in events {
    if event.at == now and reading_of(event, section) is some(left) {
      result is some(lowest) and lowest <= left
    }
  }

  claim result is none
    or any event in events { event.at == now and reading_of(event, section) == result }

  last = try events.last()
  earlier = lowest_reading_in(events[..events.size - 1], section, now)
  left = reading_of(last, section) else return earlier
  if last.at == now { min(left, earlier else left) } else { earlier }
}

// The timer's value once a second's extensions and reading have been applied to `before`.
pub spec fn settled(events: [Event], section: Str, now: Int, before: Int) -> Int {
  expected = before + extended_in(events, section, now)
  left = lowest_reading_in(events, section, now) else return expected
  if expected - 5 <= left <= expected + 5 { expected } else { left }
}

// The timer's value as this second begins, found by ticking through all the seconds before it.
pub spec fn timer_entering(events: [Event], section: Str, allowed: Int, now: Int) -> Int {
  decreases now - (events.first()?.at else now)

  if events.is_empty() or now <= events[0].at { return allowed }
  value = settled(events, section, now - 1, timer_entering(events, section, allowed, now - 1))
  past = logged_by(events, now - 1)
  if is_open(past, section) and not is_paused(past) { max(value - 1, 0) } else { value }
}

pub spec fn is_timer_known(events: [Event], section: Str, now: Int) -> Bool {
  any event in events { event.at <= now and reading_of(event, section) is not none }
}

// The timer at a lock or a submission in this second, or none if it wasn't known yet.
pub spec fn timer_at(events: [Event], section: Str, allowed: Int, now: Int) -> Int? {
  if not is_timer_known(events, section, now) { return none }
  value = settled(events, section, now, timer_entering(events, section, allowed, now))
  max(value - extended_in(events, section, now), 0)
}
