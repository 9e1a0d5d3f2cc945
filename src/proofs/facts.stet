// How one more event changes what a log says.
part of facts

pub proof fn showing_after_one_more(
  events: [Event],
  index: Int,
  device: Str,
  section: Str,
  now: Int,
  timeout: Int,
) {
  require 0 <= index < events.size

  claim is_showing(events[..index + 1], device, section, now, timeout)
    == ((vouches(events, index, device, section) and now < events[index].at + timeout)
      or (is_showing(events[..index], device, section, now, timeout)
        and not interrupts(events, index, device, section)))
}

pub proof fn logged_by_is_prefix(events: [Event], count: Int, now: Int) {
  require is_in_order(events) and 0 < count < events.size
  require events[count - 1].at <= now < events[count].at

  claim logged_by(events, now) == events[..count]

  prove every event in events[..count] { event.at <= now }
  prove every event in events[count..] { event.at > now }
  prove events == events[..count] + events[count..]

  filter_join(events[..count], events[count..], event => event.at <= now)
}

pub proof fn phase_after_one_more(events: [Event], index: Int, section: Str) {
  require 0 <= index < events.size

  claim is_closed(events[..index + 1], section)
    == (closes(events[index], section)
      or (is_closed(events[..index], section) and not reopens(events[index], section)))
}

proof fn next_reopening_is_no_later(events: [Event], from: Int, later: Int, section: Str) {
  require is_in_order(events) and 0 <= from <= later
  decreases events.size - from

  claim if next_reopening(events, later, section)?.at is some(limit) {
    from < events.size
      and next_reopening(events, from, section)?.at is some(at)
      and events[from].at <= at <= limit
  }

  if from < events.size {
    next_reopening_is_no_later(events, from + 1, max(from + 1, later), section)
  }
}

pub proof fn closures_reopen_in_order(events: [Event], count: Int, section: Str) {
  require is_in_order(events)
  decreases count

  found = closures(events, count, section)

  claim every first in 0..found.size, second in first..found.size {
    found[first].reopens_no_later_than(found[second])
  }

  if count > 0 {
    closures_reopen_in_order(events, count - 1, section)
    prove every index in 0..count {
      if closure_at(events, index, section) is some(earlier)
          and closure_at(events, count - 1, section) is some(last) {
        earlier.reopens_no_later_than(last)
      }
    } by {
      next_reopening_is_no_later(events, index + 1, count, section)
    }
  }
}
