// Events that contradict the rest of the log, or that could be read two ways. Each puts a verdict
// in doubt.
import ./events { Action, Event, Phase, Seconds }
import ./facts { follows_long_silence, is_first, is_in_order, lacks_opening, lacks_start }
import ./state { State }
import ./timeline { Second }

const max_silence: Seconds = 4 * 60 * 60

pub type MissingEvent = resume | readmit | reopen

pub type Conflict =
  | missing(event: MissingEvent, first_line: Int)
  | tie(line: Int, next_line: Int)
  | repeat(line: Int, first_line: Int)
  | no_lockout(line: Int)
  | no_pause(line: Int)
  | other_capitals(line: Int)
  | retake(line: Int)
  | no_opening(line: Int)

// The events are in time order. `miscased_line` is the first row that isn't among them only because
// it names the sitting in other capitals.
pub fn find(events: [Event], miscased_line: Int? = none) -> List<Conflict> {
  claim every line: Int {
    if is_in_order(events) {
      result.has(:no_lockout(line))
          == is_first(events, line, index => lacks_start(events, index, :lockout, :readmit))
        and result.has(:no_pause(line))
          == is_first(events, line, index => lacks_start(events, index, :pause, :resume))
    }
  }

  claim every line: Int {
    result.has(:retake(line))
      == is_first(events, line, index => follows_long_silence(events, index))
  }

  claim every line: Int {
    result.has(:no_opening(line)) == is_first(events, line, index => lacks_opening(events, index))
  }

  var found = missing_events(events) + ties(events) + repeats(events)
  if end_without_start(events, :lockout, :readmit) is some(line) { found.push(:no_lockout(line)) }
  if end_without_start(events, :pause, :resume) is some(line) { found.push(:no_pause(line)) }
  if miscased_line is some(line) { found.push(:other_capitals(line)) }
  if after_long_silence(events) is some(line) { found.push(:retake(line)) }
  if heartbeat_without_opening(events) is some(line) { found.push(:no_opening(line)) }
  found
}

fn missing_before(event: Event, state: State) -> MissingEvent? {
  :in_section(section, action) = event.action else return none
  if state.phase(section) == :closed {
    return if action is :open { :reopen } else { none }
  }

  if action is not :answer(_, _) { return none }
  if state.is_locked_out { :readmit } else if state.is_paused { :resume } else { none }
}

// Returns the first sign of each kind of missing event.
fn missing_events(events: [Event]) -> List<Conflict> {
  claim every conflict in result { conflict is :missing(_, _) }

  // Devices don't matter here.
  var state = State.new(heartbeat_timeout: 0), first_lines = Map<MissingEvent, Int>()
  for event in events {
    if missing_before(event, state) is some(missing) and not first_lines.has(missing) {
      first_lines[missing] = event.line
    }

    state.apply(event)
  }

  first_lines.map((missing, line) => Conflict.missing(missing, line))
}

// Something that stays as an event leaves it, until another event changes it.
type Switch = pause | lockout | section(Text)

fn switch_of(action: Action) -> Switch? {
  match action {
    :pause | :resume => :pause
    :lockout | :readmit => :lockout
    :in_section(name, :lock | :submit | :reopen) => :section(name)
    else => none
  }
}

// Finds different events that work one switch in the same second. The log may not have those in
// their true order, and the effect of a wrong order can last for the rest of the sitting.
fn ties(events: [Event]) -> List<Conflict> {
  claim every conflict in result { conflict is :tie(_, _) }

  var latest = Map<Switch, Event>(), found = List<Conflict>()
  for event in events {
    switch = switch_of(event.action) else continue
    if latest.get(switch) is some(last) and last.at == event.at and last.action != event.action {
      found.push(:tie(last.line, event.line))
    }

    latest[switch] = event
  }

  found
}

// Finds extensions that are logged again in the same second, as when exports overlap. Unlike other
// events, extensions add up.
fn repeats(events: [Event]) -> List<Conflict> {
  claim every conflict in result { conflict is :repeat(_, _) }

  var first_lines = Map<(Second, Text, Seconds), Int>(), found = List<Conflict>()
  for event in events {
    :in_section(section, :extension(length)) = event.action else continue
    first_line = first_lines.get_or_insert((event.at, section, length), event.line)
    if first_line != event.line { found.push(:repeat(event.line, first_line)) }
  }

  found
}

// Returns the line of the first `end` that has no `start` in force. One in the same second as an
// `end` that had is only a copy.
fn end_without_start(events: [Event], start: Action, end: Action) -> Int? {
  claim every line: Int {
    if is_in_order(events) {
      (result == line) == is_first(events, line, index => lacks_start(events, index, start, end))
    }
  }

  var is_in_force = false, ended_at: Second? = none
  for index, event in events {
    invariant is_in_force == facts.is_in_force(events[..index], start, end)
    invariant if ended_at is some(at) {
      any earlier in 0..index {
        events[earlier].at == at and facts.ends(events, earlier, start, end)
      }
    }

    invariant every earlier in 0..index {
      if is_in_order(events) and facts.ends(events, earlier, start, end) {
        ended_at is some(at) and events[earlier].at <= at
      }
    }

    invariant every earlier in 0..index { not lacks_start(events, earlier, start, end) }

    if event.action == end {
      if not is_in_force and ended_at != event.at { return event.line }
      is_in_force = false
      ended_at = event.at
    }

    if event.action == start { is_in_force = true }
  }

  none
}

// Returns the line of the first event that comes after too long a silence with a section open.
fn after_long_silence(events: [Event]) -> Int? {
  claim every line: Int {
    (result == line) == is_first(events, line, index => follows_long_silence(events, index))
  }

  var state = State.new(heartbeat_timeout: 0)
  for index, event in events {
    invariant every section: Text {
      (state.phase(section) == :closed) == facts.is_closed(events[..index], section)
        and (state.phase(section) == :open) == facts.is_open(events[..index], section)
    }

    invariant every earlier in 0..index { not follows_long_silence(events, earlier) }

    if not state.open_sections.is_empty() and event.at - events[index - 1].at > max_silence {
      return event.line
    }

    state.apply(event)
  }

  none
}

// Returns the line of the first healthy heartbeat that comes before its section opens or closes,
// and leads to an answer, a lock or a submission. A waiting room's would lead to an opening.
fn heartbeat_without_opening(events: [Event]) -> Int? {
  claim every line: Int {
    (result == line) == is_first(events, line, index => lacks_opening(events, index))
  }

  // The index of the event that first opens or closes each section.
  var firsts = Map<Text, Int>()
  for index, event in events {
    invariant every section: Text {
      if firsts.get(section) is some(first) {
        first < index and facts.first_opens_or_closes(events, first, section)
      } else {
        every earlier in 0..index { not facts.opens_or_closes(events[earlier], section) }
      }
    }

    :in_section(section, action) = event.action else continue
    if Phase.waiting.after(action) != :waiting { _ = firsts.get_or_insert(section, index) }
  }

  for index, event in events {
    :in_section(section, :heartbeat(_, true)) = event.action else continue
    first = firsts.get(section) else continue
    if index < first and events[first].action is :in_section(_, :answer(_, _) | :lock | :submit) {
      return event.line
    }
  }

  none
}
