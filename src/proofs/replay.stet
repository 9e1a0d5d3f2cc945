// Why labeling the seconds between two events keeps a timeline true to its log.
part of replay

// The timeline is `before`, and then seconds whose labels the state explains.
spec fn continues(timeline: Timeline, before: Timeline, state: State) -> Bool {
  opaque
  every now: Int {
    if before.end <= now < timeline.end {
      timeline.activity_at(now) is some(activity) and state.explains(activity, now)
    } else {
      timeline.activity_at(now) == before.activity_at(now)
    }
  }
}

proof fn stays_true(before: Timeline, after: Timeline, state: State, events: [Event], index: Int) {
  require is_in_order(events) and 0 <= index < events.size
  require before.end == events[max(index - 1, 0)].at and after.end == events[index].at
  require after.start == before.start and continues(after, before, state)
  require state.reflects(events[..index], before.end)
  require facts.is_true_to(before, events, state.heartbeat_timeout)

  claim facts.is_true_to(after, events, state.heartbeat_timeout)

  prove every now in before.end..after.end {
    after.activity_at(now) is some(activity)
      and facts.bears_out(facts.logged_by(events, now), activity, now, state.heartbeat_timeout)
  } by {
    facts.logged_by_is_prefix(events, index, now)
    if after.activity_at(now) is some(found) {
      explains_as_log_does(state, events[..index], before.end, found, now)
    }
  }
}
