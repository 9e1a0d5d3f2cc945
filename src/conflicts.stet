// Events that contradict the rest of the log, or that could be read two ways. Each puts a verdict
// in doubt.
import ./events { Action, Event, Seconds }
import ./facts { is_first, is_in_order, lacks_start }
import ./state { State }
import ./timeline { Second }

pub type MissingEvent = resume | readmit | reopen

pub type Conflict =
  | missing(event: MissingEvent, first_line: Int)
  | tie(line: Int, next_line: Int)
  | repeat(line: Int, first_line: Int)
  | no_lockout(line: Int)
  | no_pause(line: Int)

// The events are in time order.
pub fn find(events: [Event]) -> List<Conflict> {
  claim every line: Int {
    if is_in_order(events) {
      result.has(:no_lockout(line))
          == is_first(events, line, index => lacks_start(events, index, :lockout, :readmit))
        and result.has(:no_pause(line))
          == is_first(events, line, index => lacks_start(events, index, :pause, :resume))
    }
  }

  missing_events(events) + ties(events) + repeats(events)
}

fn missing_before(event: Event, state: State) -> MissingEvent? {
  :in_section(section, action) = event.action else return none
  if state.phase(section) == :closed {
    return if action is :open { :reopen } else { none }
  }

  if action is not :answer(_, _) { return none }
  if state.is_locked_out { :readmit } else if state.is_paused { :resume } else { none }
}

// Returns the first sign of each kind of missing event.
fn missing_events(events: [Event]) -> List<Conflict> {
  // Devices don't matter here.
  var state = State.new(heartbeat_timeout: 0), first_lines = Map<MissingEvent, Int>()
  for event in events {
    if missing_before(event, state) is some(missing) and not first_lines.has(missing) {
      first_lines[missing] = event.line
    }

    state.apply(event)
  }

  first_lines.map((missing, line) => Conflict.missing(missing, line))
}

// Something that stays as an event leaves it, until another event changes it.
type Switch = pause | lockout | section(Text)

fn switch_of(action: Action) -> Switch? {
  match action {
    :pause | :resume => :pause
    :lockout | :readmit => :lockout
    :in_section(name, :lock | :submit | :reopen) => :section(name)
    else => none
  }
}

// Finds different events that work one switch in the same second. The log may not have those in
// their true order, and the effect of a wrong order can last for the rest of the sitting.
fn ties(events: [Event]) -> List<Conflict> {
  var latest = Map<Switch, Event>(), found = List<Conflict>()
  for event in events {
    switch = switch_of(event.action) else continue
    if latest.get(switch) is some(last) and last.at == event.at and last.action != event.action {
      found.push(:tie(last.line, event.line))
    }

    latest[switch] = event
  }

  found
}

// Finds extensions that are logged again in the same second, as when exports overlap. Unlike other
// events, extensions add up.
fn repeats(events: [Event]) -> List<Conflict> {
  var first_lines = Map<(Second, Text, Seconds), Int>(), found = List<Conflict>()
  for event in events {
    :in_section(section, :extension(length)) = event.action else continue
    first_line = first_lines.get_or_insert((event.at, section, length), event.line)
    if first_line != event.line { found.push(:repeat(event.line, first_line)) }
  }

  found
}
