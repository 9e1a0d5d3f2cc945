// Why adding up spans between events and expiries counts the shared seconds.
part of recap

// No event comes and no signal expires inside the span, so all of it is shared or none is.
proof fn span_is_alike(state: State, events: [Event], index: Int, start: Int, end: Int) {
  require is_in_order(events) and 0 < index < events.size
  require events[index - 1].at <= start <= end <= events[index].at
  require state.reflects(events[..index], events[index - 1].at)
  require every signal in state.signals { signal.expires <= start or end <= signal.expires }
  decreases end - start

  timeout = state.heartbeat_timeout

  claim facts.shared_before(events, end, timeout)
    == facts.shared_before(events, start, timeout)
      + if state.allows_two(start) { end - start } else { 0 }

  if start < end {
    now = end - 1
    span_is_alike(state, events, index, start, now)
    facts.logged_by_is_prefix(events, index, now)
    allows_as_log_does(state, events[..index], events[index - 1].at, now)
    prove every section: Text {
      state.allows_work(section, now) == state.allows_work(section, start)
    }
  }
}

// Whichever section a timeline gives each second to, those that could be another's are the shared
// ones.
pub proof fn misplaced_is_shared(timeline: Timeline, events: [Event], timeout: Int) {
  require facts.is_true_to(timeline, events, timeout) and not events.is_empty()
  require timeline.start == events[0].at and timeline.end == events[events.size - 1].at

  claim facts.misplaced_seconds(timeline, events, timeout) == facts.shared_seconds(events, timeout)
}
