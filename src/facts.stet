// What a log says, as terms for claims. Each is a search of the events themselves, and shares only
// types with the code that it judges. `past` is a sitting's events so far, in time order.
import ./events { Event }
import ./history { Closure }
import ./timeline { Second }

pub spec fn closes(event: Event, section: Str) -> Bool {
  event.action is :in_section(name, :lock | :submit) and name == section
}

pub spec fn reopens(event: Event, section: Str) -> Bool {
  event.action is :in_section(name, :reopen) and name == section
}

// The section was locked or submitted, and hasn't reopened since.
pub spec fn is_closed(past: [Event], section: Str) -> Bool {
  any index in 0..past.size {
    closes(past[index], section)
      and every later in index + 1..past.size { not reopens(past[later], section) }
  }
}

// A lock closed the section, and it never reopened.
pub spec fn is_locked_for_good(events: [Event], section: Str) -> Bool {
  any index in 0..events.size {
    events[index].action is :in_section(name, :lock)
      and name == section
      and not is_closed(events[..index], section)
      and every later in index + 1..events.size { not reopens(events[later], section) }
  }
}

// The section has been opened in some way, and isn't closed.
pub spec fn is_open(past: [Event], section: Str) -> Bool {
  has_opened = any event in past {
    event.action is :in_section(name, :open | :reopen | :page(_, _) | :answer(_, _))
      and name == section
  }

  has_opened and not is_closed(past, section)
}

// The time of the section's first reopening from this index on.
pub spec fn next_reopening(events: [Event], from: Int, section: Str) -> Second? {
  decreases events.size - from
  claim if from >= 0 {
    (result is none) == every index in from..events.size { not reopens(events[index], section) }
  }

  event = try events.get(from)
  if reopens(event, section) { event.at } else { next_reopening(events, from + 1, section) }
}

// The closure that begins with the event at this index, if that's a lock or a submission of a
// section that wasn't closed already.
pub spec fn closure_at(events: [Event], index: Int, section: Str) -> Closure? {
  event = try events.get(index)
  if not closes(event, section) or is_closed(events[..index], section) { return none }
  Closure {
    at: event.at,
    line: event.line,
    ending: if event.action is :in_section(_, :lock) { :locked } else { :submitted },
    reopened_at: next_reopening(events, index + 1, section),
  }
}

// The closures that begin among the first `count` events, in order.
pub spec fn closures(events: [Event], count: Int, section: Str) -> [Closure] {
  decreases count
  claim every index in 0..count {
    if closure_at(events, index, section) is some(closure) { result.has(closure) }
  }

  claim every closure in result {
    any index in 0..count { closure_at(events, index, section) == closure }
  }

  if count <= 0 { return [] }
  earlier = closures(events, count - 1, section)
  if closure_at(events, count - 1, section) is some(closure) {
    earlier + [closure]
  } else {
    earlier
  }
}

pub proof fn phase_after_one_more(events: [Event], index: Int, section: Str) {
  require 0 <= index < events.size

  claim is_closed(events[..index + 1], section)
    == (closes(events[index], section)
      or (is_closed(events[..index], section) and not reopens(events[index], section)))
}
