// Events that contradict the rest of the log. Each suggests that a line is missing, and so that a
// shortfall may be overstated.
import ./events { Event }
import ./state { State }

pub type MissingEvent = resume | readmit | reopen

pub data Conflict { missing: MissingEvent, first_line: Int }

fn missing_before(event: Event, state: State) -> MissingEvent? {
  :in_section(section, action) = event.action else return none
  if state.phase(section) == :closed {
    return if action is :open { :reopen } else { none }
  }

  if action is not :answer(_, _) { return none }
  if state.is_locked_out { :readmit } else if state.is_paused { :resume } else { none }
}

// Returns the first conflict of each kind. The events are in time order.
pub fn find(events: [Event]) -> List<Conflict> {
  // Devices don't matter here.
  var state = State.new(heartbeat_timeout: 0), found = List<Conflict>()
  for event in events {
    if missing_before(event, state) is some(missing)
        and found.all(seen => seen.missing != missing) {
      found.push(Conflict { missing, first_line: event.line })
    }

    state.apply(event)
  }

  found
}
