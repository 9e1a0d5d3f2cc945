// Rebuilds a sitting's timeline by replaying its events.
part proofs/replay

import ./events { Event, Seconds }
import ./facts { is_in_order }
import ./state { State, explains_as_log_does, keeps_reflecting }
import ./timeline { Activity, Second, Timeline }

// The time of the section's first lock or submission that no reopening follows.
spec fn closed_for_good_at(events: [Event], section: Str) -> Int? {
  last = events.last() else return none
  earlier = closed_for_good_at(events[..events.size - 1], section)
  match last.action {
    :in_section(name, :reopen) if name == section => none
    :in_section(name, :lock | :submit) if name == section => earlier else last.at
    else => earlier
  }
}

// Labels every second from the first event to the last. The events are in time order, and `rest`
// is the rest that's permitted in each section. A section that it doesn't name has none.
pub fn rebuild(events: [Event], rest: Map<Text, Seconds>, heartbeat_timeout: Seconds) -> Timeline {
  claim if not events.is_empty() and is_in_order(events) {
    result.start == events[0].at and result.end == events[events.size - 1].at
  }

  // A second is working time just when the log shows that the student could work.
  claim if is_in_order(events) { facts.is_true_to(result, events, heartbeat_timeout) }

  // Unless a section reopens, nothing adds a second to it after it closes, not even an extension.
  claim every section: Text {
    if is_in_order(events) and closed_for_good_at(events, section) is some(at) {
      result.is_over_by(section, at)
    }
  }

  claim every section: Text { result.seconds(section, :rest) <= (rest.get(section) else 0) }

  first = events.first() else return Timeline.new(0)
  var timeline = Timeline.new(first.at), state = State.new(heartbeat_timeout), rest_left = copy rest
  for index, event in events {
    invariant timeline.start == first.at
    invariant if is_in_order(events) { timeline.end == events[max(index - 1, 0)].at }
    invariant every section: Text {
      rest_budget(timeline, rest_left, section) == (rest.get(section) else 0)
    }

    invariant every section: Text {
      if is_in_order(events) and closed_for_good_at(events[..index], section) is some(at) {
        state.phase(section) == :closed and timeline.is_over_by(section, at)
      }
    }

    invariant state.heartbeat_timeout == heartbeat_timeout
    invariant if is_in_order(events) { state.reflects(events[..index], timeline.end) }
    invariant if is_in_order(events) { facts.is_true_to(timeline, events, heartbeat_timeout) }

    spec labeled = timeline
    spec before = state
    label_until(edit timeline, edit rest_left, state, event.at)
    prove if is_in_order(events) { facts.is_true_to(timeline, events, heartbeat_timeout) } by {
      stays_true(labeled, timeline, state, events, index)
    }

    state.apply(event)
    prove if is_in_order(events) { state.reflects(events[..index + 1], event.at) } by {
      keeps_reflecting(before, state, events, index, labeled.end)
    }
  }

  timeline
}

// The next two rules are worded from the student's side, so they also check `facts.is_true_to`.

// A sitting of silence with healthy heartbeats is working time from its first second to its last.
pub proof fn silence_counts_in_full(
  events: [Event],
  section: Text,
  rest: Map<Text, Seconds>,
  timeout: Seconds,
) {
  require facts.is_silent(events, section, timeout)

  claim if rebuild(events, rest, timeout) returns timeline {
    timeline.count_before(timeline.end, section, :working)
      == events[events.size - 1].at - events[0].at
  }

  if rebuild(events, rest, timeout) returns rebuilt {
    silence_is_working(events, section, rebuilt, timeout)
  }
}

// No second is working time while the student is paused or locked out, or its section is closed, or
// every device that was heard from has disconnected since.
pub proof fn lost_time_is_never_working(
  events: [Event],
  section: Text,
  now: Second,
  rest: Map<Text, Seconds>,
  timeout: Seconds,
) {
  require is_in_order(events)

  past = facts.logged_by(events, now)

  require facts.is_paused(past)
    or facts.is_locked_out(past)
    or facts.is_closed(past, section)
    or facts.is_disconnected(past)

  claim if rebuild(events, rest, timeout) returns timeline {
    timeline.activity_at(now) != Activity { section, label: :working }
  }
}

spec fn rest_budget(timeline: Timeline, rest_left: Map<Text, Seconds>, section: Str) -> Int {
  timeline.seconds(section, :rest) + (rest_left.get(section) else 0)
}

// Labels the seconds up to the next event, which is at `limit`.
fn label_until(
  edit timeline: Timeline,
  edit rest_left: Map<Text, Seconds>,
  state: State,
  limit: Second,
) {
  claim timeline.start == old timeline.start and timeline.end == max(old timeline.end, limit)
  claim continues(timeline, old timeline, state)
  claim every section: Text {
    rest_budget(timeline, rest_left, section) == rest_budget(old timeline, old rest_left, section)
  }

  claim every section: Text, at: Int {
    if state.phase(section) == :closed and (old timeline).is_over_by(section, at) {
      timeline.is_over_by(section, at)
    }
  }

  while timeline.end < limit {
    invariant old timeline.end <= timeline.end and continues(timeline, old timeline, state)
    invariant every section: Text, at: Int {
      if state.phase(section) == :closed and (old timeline).is_over_by(section, at) {
        timeline.is_over_by(section, at)
      }
    }

    label_next_span(edit timeline, edit rest_left, state, limit)
  }
}

// Extends the timeline toward `limit`, stopping early if a signal expires or the rest runs out.
fn label_next_span(
  edit timeline: Timeline,
  edit rest_left: Map<Text, Seconds>,
  state: State,
  limit: Second,
) {
  require timeline.end < limit

  claim continues(timeline, old timeline, state)

  now = timeline.end
  section = state.current_section(now)
    else return timeline.extend(limit, Activity { section: none, label: :unavailable(:closed) })

  rest = rest_left.get(section) else 0
  label = state.label(now, section, has_rest_left: rest > 0)
  var end = state.next_expiry(now, limit)
  if label == :rest {
    end = min(end, now + rest)
    rest_left[section] = rest - (end - now)
  }

  timeline.extend(end, Activity { section, label })
}
