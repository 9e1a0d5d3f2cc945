// Why a replay keeps its timeline true to the log, and why that credits a silent sitting in full.
part of replay

// The timeline is `before`, and then seconds whose labels the state explains.
spec fn continues(timeline: Timeline, before: Timeline, state: State) -> Bool {
  opaque
  every now: Int {
    if before.end <= now < timeline.end {
      timeline.activity_at(now) is some(activity) and state.explains(activity, now)
    } else {
      timeline.activity_at(now) == before.activity_at(now)
    }
  }
}

proof fn stays_true(before: Timeline, after: Timeline, state: State, events: [Event], index: Int) {
  require is_in_order(events) and 0 <= index < events.size
  require before.end == events[max(index - 1, 0)].at and after.end == events[index].at
  require after.start == before.start and continues(after, before, state)
  require state.reflects(events[..index], before.end)
  require facts.is_true_to(before, events, state.heartbeat_timeout)

  claim facts.is_true_to(after, events, state.heartbeat_timeout)

  prove every now in before.end..after.end {
    after.activity_at(now) is some(activity)
      and facts.bears_out(facts.logged_by(events, now), activity, now, state.heartbeat_timeout)
  } by {
    facts.logged_by_is_prefix(events, index, now)
    if after.activity_at(now) is some(found) {
      explains_as_log_does(state, events[..index], before.end, found, now)
    }
  }
}

// In a silent sitting, each second before the event at index `count` is working time.
proof fn silent_second_is_working(
  events: [Event],
  section: Text,
  activity: Activity,
  timeout: Int,
  count: Int,
  now: Int,
) {
  require facts.is_silent(events, section, timeout) and 0 < count < events.size
  require events[0].at <= now < events[count].at
  require facts.bears_out(facts.logged_by(events, now), activity, now, timeout)
  decreases count

  claim activity == Activity { section, label: :working }

  if now < events[count - 1].at {
    silent_second_is_working(events, section, activity, timeout, count - 1, now)
  } else if events[count - 1].action is :in_section(_, :page(device, _) | :heartbeat(device, _)) {
    past = events[..count]
    facts.logged_by_is_prefix(events, count, now)
    prove facts.vouches(past, count - 1, device, section)
  }
}

proof fn silence_is_working(events: [Event], section: Text, timeline: Timeline, timeout: Int) {
  require facts.is_silent(events, section, timeout) and facts.is_true_to(timeline, events, timeout)
  require timeline.start == events[0].at and timeline.end == events[events.size - 1].at

  claim timeline.count_before(timeline.end, section, :working) == timeline.end - timeline.start

  prove every now in timeline.start..timeline.end {
    timeline.activity_at(now) == Activity { section, label: :working }
  } by {
    if timeline.activity_at(now) is some(activity) {
      silent_second_is_working(events, section, activity, timeout, events.size - 1, now)
    }
  }
}
