// How one more event changes what a log says.
part of facts

pub proof fn showing_after_one_more(
  events: [Event],
  index: Int,
  device: Str,
  section: Str,
  now: Int,
  timeout: Int,
) {
  require 0 <= index < events.size

  claim is_showing(events[..index + 1], device, section, now, timeout)
    == ((vouches(events, index, device, section) and now < events[index].at + timeout)
      or (is_showing(events[..index], device, section, now, timeout)
        and not interrupts(events, index, device, section)))
}

pub proof fn logged_by_is_prefix(events: [Event], count: Int, now: Int) {
  require is_in_order(events) and 0 < count < events.size
  require events[count - 1].at <= now < events[count].at

  claim logged_by(events, now) == events[..count]

  prove every event in events[..count] { event.at <= now }
  prove every event in events[count..] { event.at > now }
  prove events == events[..count] + events[count..]

  filter_join(events[..count], events[count..], event => event.at <= now)
}

pub proof fn phase_after_one_more(events: [Event], index: Int, section: Str) {
  require 0 <= index < events.size

  claim is_closed(events[..index + 1], section)
    == (closes(events[index], section)
      or (is_closed(events[..index], section) and not reopens(events[index], section)))
}
