// Why following the timer from event to event agrees with ticking through every second.
part of timer

// The timer has recorded these events, and holds those of second `now` until it's settled.
spec fn Timer.has_recorded(self, past: [Event], section: Str, now: Int) -> Bool {
  opaque
  (@phase == :closed) == facts.is_closed(past, section)
    and (@phase == :open) == facts.is_open(past, section)
    and @is_paused == facts.is_paused(past)
    and @extended == facts.extended_in(past, section, now)
    and @lowest?.left == facts.lowest_reading_in(past, section, now)
    and @is_closing == closes_in(past, section, now)
}

spec fn closes_in(events: [Event], section: Str, now: Int) -> Bool {
  any event in events { event.at == now and facts.closes(event, section) }
}

// The timer has settled every second up to and including `last`.
spec fn Timer.has_settled(self, events: [Event], section: Str, allowed: Int, last: Int) -> Bool {
  opaque
  @readings.is_empty() == not facts.is_timer_known(events, section, last) and every now: Second {
    @closings.get(now)
      == if now <= last and closes_in(events, section, now) {
        facts.timer_at(events, section, allowed, now)
      } else {
        none
      }
  }
}

proof fn second_is_empty(events: [Event], section: Str, now: Int) {
  require every event in events { event.at != now }

  claim facts.extended_in(events, section, now) == 0
  claim facts.lowest_reading_in(events, section, now) is none
}

proof fn second_is_over(events: [Event], section: Str, count: Int, now: Int) {
  require 0 <= count <= events.size
  require every index in count..events.size { events[index].at > now }
  decreases events.size

  claim facts.extended_in(events[..count], section, now) == facts.extended_in(events, section, now)
  claim facts.lowest_reading_in(events[..count], section, now)
    == facts.lowest_reading_in(events, section, now)

  if count < events.size {
    second_is_over(events[..events.size - 1], section, count, now)
  }
}

// Between two events, the timer either stands still or runs down.
proof fn runs_between(events: [Event], section: Str, allowed: Int, count: Int, now: Int) {
  require is_in_order(events) and 0 < count < events.size
  require events[count - 1].at < now <= events[count].at
  decreases now - events[count - 1].at

  since = events[count - 1].at
  value =
    facts.settled(events, section, since, facts.timer_entering(events, section, allowed, since))
  is_running = facts.is_open(events[..count], section) and not facts.is_paused(events[..count])

  claim facts.timer_entering(events, section, allowed, now)
    == if is_running { max(value - (now - since), 0) } else { value }

  facts.logged_by_is_prefix(events, count, now - 1)
  if since < now - 1 {
    runs_between(events, section, allowed, count, now - 1)
    second_is_empty(events, section, now - 1)
  }
}

proof fn stays_settled(timer: Timer, events: [Event], section: Str, allowed: Int, count: Int) {
  require is_in_order(events) and 0 < count < events.size
  require events[count - 1].at < events[count].at
  require timer.has_settled(events, section, allowed, events[count - 1].at)

  claim timer.has_settled(events, section, allowed, events[count].at - 1)
}
