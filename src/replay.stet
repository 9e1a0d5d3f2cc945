// Rebuilds a sitting's timeline by replaying its events.
import ./events { Event, Seconds }
import ./state { State }
import ./timeline { Activity, Second, Timeline }

// Labels every second from the first event to the last. The events are in time order, and `rest`
// is the rest that's permitted in each section. A section that it doesn't name has none.
pub fn rebuild(events: [Event], rest: Map<Text, Seconds>, heartbeat_timeout: Seconds) -> Timeline {
  first = events.first() else return Timeline.new(0)
  var timeline = Timeline.new(first.at), state = State.new(heartbeat_timeout), rest_left = copy rest
  for event in events {
    while timeline.end < event.at {
      label_next_span(edit timeline, edit rest_left, state, event.at)
    }

    state.apply(event)
  }

  timeline
}

// Extends the timeline toward `limit`, stopping early if a signal expires or the rest runs out.
fn label_next_span(
  edit timeline: Timeline,
  edit rest_left: Map<Text, Seconds>,
  state: State,
  limit: Second,
) {
  require timeline.end < limit

  now = timeline.end
  section = state.current_section(now)
    else return timeline.extend(limit, Activity { section: none, label: :unavailable(:closed) })

  rest = rest_left.get(section) else 0
  label = state.label(now, section, has_rest_left: rest > 0)
  var end = state.next_expiry(now, limit)
  if label == :rest {
    end = min(end, now + rest)
    rest_left[section] = rest - (end - now)
  }

  timeline.extend(end, Activity { section, label })
}
