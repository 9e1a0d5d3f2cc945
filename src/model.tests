// Generated sittings, and a slow model that labels each second by searching the log afresh. The
// model shares only types with the program.
import ./events { Action, Event, SectionAction }
import ./timeline { Activity, Label }

pub type Section = essay | quiz
pub type Device = laptop | phone
pub type Short = Int where 0 <= it <= 9

pub type Kind =
  | pause
  | resume
  | lockout
  | readmit
  | disconnect
  | open
  | lock
  | submit
  | reopen
  | extension
  | page
  | failed_page
  | heartbeat
  | failed_heartbeat
  | answer

pub data Step { wait: Short, kind: Kind, section: Section, device: Device }

fn Step.action(self) -> Action {
  device = @device.name
  action: SectionAction = match @kind {
    :pause => return :pause
    :resume => return :resume
    :lockout => return :lockout
    :readmit => return :readmit
    :disconnect => return :disconnect(device)
    :open => :open
    :lock => :lock
    :submit => :submit
    :reopen => :reopen
    :extension => :extension(3)
    :page => :page(device, true)
    :failed_page => :page(device, false)
    :heartbeat => :heartbeat(device, true)
    :failed_heartbeat => :heartbeat(device, false)
    :answer => :answer(device, "q")
  }

  :in_section(@section.name, action)
}

pub fn events_of(steps: [Step]) -> List<Event> {
  var events = List<Event>(), at = 0
  for line, step in steps {
    at += step.wait
    events.push(Event { at, line, action: step.action() })
  }

  events
}

fn is_open(past: [Event], section: Str) -> Bool {
  actions = past.filter_map(event => {
    if event.action is :in_section(name, action) and name == section { some(action) } else { none }
  })

  if actions.last_where(action => action is :lock | :submit | :reopen) is some(last) {
    return last is :reopen
  }

  actions.any(action => action is :open | :page(_, _) | :answer(_, _))
}

// Returns the section that a device is showing and whether it's healthy, or none if it's offline.
fn showing(past: [Event], device: Str, now: Int, timeout: Int) -> (Text, Bool)? {
  for index, event in reverse past {
    if now - event.at >= timeout { break }
    match event.action {
      :disconnect(from) if from == device => break
      :in_section(name, :page(from, healthy) | :heartbeat(from, healthy)) if from == device => {
        return (name, healthy)
      }
      :in_section(name, :answer(from, _))
          if from == device and is_open(past[..index + 1], name) => {
        return (name, true)
      }
      else => {}
    }
  }

  none
}

fn activity(past: [Event], earlier: [Activity], now: Int, rest: Int, timeout: Int) -> Activity {
  shown = Device.all.filter_map(device => showing(past, device.name, now, timeout))
  var visited = List<Text>()
  for event in past {
    :in_section(name, action) = event.action else continue
    if action is not :heartbeat(_, _) | :extension(_) and is_open(past, name) { visited.push(name) }
  }

  if visited.is_empty() {
    return Activity { section: none, label: :unavailable(:closed) }
  }

  section = visited.last_where(name => shown.has((name, true))) else visited[visited.size - 1]
  actions = past.map(event => event.action)
  rested = earlier.count(before => before == Activity { section, label: :rest })
  label: Label = if actions.last_where(action => action is :lockout | :readmit) is some(:lockout) {
    :unavailable(:lockout)
  } else if actions.last_where(action => action is :pause | :resume) is some(:pause) {
    if rested < rest { :rest } else { :unavailable(:long_pause) }
  } else if shown.has((section, true)) {
    :working
  } else {
    :unavailable(if shown.has((section, false)) { :device_error } else { :offline })
  }

  Activity { section, label }
}

// Returns the activity of each second from the first event to the last.
pub fn seconds_of(events: [Event], rest: Int, timeout: Int) -> List<Activity> {
  var seconds = List<Activity>()
  if events.is_empty() { return seconds }
  for now in events[0].at..events[events.size - 1].at {
    seconds.push(activity(events.filter(event => event.at <= now), seconds, now, rest, timeout))
  }

  seconds
}
