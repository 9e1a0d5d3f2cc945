// Generated sittings, and a slow model that labels each second and judges each section by searching
// the log afresh. The model shares only types with the program.
import ./cutoffs { Answer, Cutoff }
import ./events { Action, Event, SectionAction }
import ./extensions { Extension, Outcome }
import ./history { Closure, Reopening }
import ./samples { Row, events_at }
import ./timeline { Activity, Label, Second }
import ./timer { Reading }
import ./verdicts { Verdict }

pub type Section = essay | quiz
pub type Device = laptop | phone
pub type Short = Int where 0 <= it <= 9
pub type Left = Int where 0 <= it <= 40

pub type Kind =
  | pause
  | resume
  | lockout
  | readmit
  | disconnect
  | open
  | lock
  | submit
  | reopen
  | extension
  | timer
  | page
  | failed_page
  | heartbeat
  | failed_heartbeat
  | answer

// A step comes `wait` seconds after the one before. `left` is what a reading of the timer says.
pub data Step { wait: Short, kind: Kind, section: Section, device: Device, left: Left = 0 }

pub fn step(wait: Short, kind: Kind, section: Section = :essay, device: Device = :laptop) -> Step {
  Step { wait, kind, section, device }
}

fn Step.action(self) -> Action {
  device = @device.name
  action: SectionAction = match @kind {
    :pause => return :pause
    :resume => return :resume
    :lockout => return :lockout
    :readmit => return :readmit
    :disconnect => return :disconnect(device)
    :open => :open
    :lock => :lock
    :submit => :submit
    :reopen => :reopen
    :extension => :extension(3)
    :timer => :timer(@left)
    :page => :page(device, true)
    :failed_page => :page(device, false)
    :heartbeat => :heartbeat(device, true)
    :failed_heartbeat => :heartbeat(device, false)
    :answer => :answer(device, "q{@wait}")
  }

  :in_section(@section.name, action)
}

pub fn events_of(steps: [Step]) -> List<Event> {
  var rows = List<Row>(), now = 0
  for next in steps {
    now += next.wait
    rows.push((now, next.action()))
  }

  events_at(rows)
}

pub fn without_readings(events: [Event]) -> List<Event> {
  events.filter(event => event.action is not :in_section(_, :timer(_)))
}

fn is_open(past: [Event], section: Str) -> Bool {
  actions = past.filter_map(event => {
    if event.action is :in_section(name, action) and name == section { some(action) } else { none }
  })

  if actions.last_where(action => action is :lock | :submit | :reopen) is some(last) {
    return last is :reopen
  }

  actions.any(action => action is :open | :page(_, _) | :answer(_, _))
}

// Says whether the device is healthy in the section, or returns none if it isn't showing it.
fn health(past: [Event], device: Str, section: Str, now: Int, timeout: Int) -> Bool? {
  for index, event in reverse past {
    if now - event.at >= timeout { break }
    match event.action {
      :disconnect(from) if from == device => break
      :in_section(name, :page(from, healthy) | :heartbeat(from, healthy))
        if from == device and name == section => return healthy
      :in_section(name, :page(from, _)) if from == device and is_open(past[..index + 1], name) =>
        break
      :in_section(name, :answer(from, _))
        if from == device and name == section and is_open(past[..index + 1], name) => return true
      else => {}
    }
  }

  none
}

fn activity(past: [Event], earlier: [Activity], now: Int, rest: Int, timeout: Int) -> Activity {
  var shown = List<(Text, Bool)>()
  for device in Device.all {
    for tab in Section.all {
      if health(past, device.name, tab.name, now, timeout) is some(is_healthy) {
        shown.push((tab.name, is_healthy))
      }
    }
  }

  var visited = List<Text>()
  for event in past {
    :in_section(name, action) = event.action else continue
    if action is :heartbeat(_, _) | :extension(_) | :timer(_) { continue }
    if is_open(past, name) { visited.push(name) }
  }

  if visited.is_empty() {
    return Activity { section: none, label: :unavailable(:closed) }
  }

  section = visited.last_where(name => shown.has((name, true))) else visited[visited.size - 1]
  actions = past.map(event => event.action)
  rested = earlier.count(before => before == Activity { section, label: :rest })
  label: Label = if actions.last_where(action => action is :lockout | :readmit) is some(:lockout) {
    :unavailable(:lockout)
  } else if actions.last_where(action => action is :pause | :resume) is some(:pause) {
    if rested < rest { :rest } else { :unavailable(:long_pause) }
  } else if shown.has((section, true)) {
    :working
  } else {
    :unavailable(if shown.has((section, false)) { :device_error } else { :offline })
  }

  Activity { section, label }
}

// Returns the activity of each second from the first event to the last.
pub fn seconds_of(events: [Event], rest: Int, timeout: Int) -> List<Activity> {
  var seconds = List<Activity>()
  if events.is_empty() { return seconds }
  for now in events[0].at..events[events.size - 1].at {
    seconds.push(activity(events.filter(event => event.at <= now), seconds, now, rest, timeout))
  }

  seconds
}

// One section's events, and the whole sitting's activity for each second from `start` on.
pub data Sitting {
  section: Text,
  allowed: Int,
  log: List<Entry>,
  start: Int,
  seconds: List<Activity>,
  is_timer_running: List<Bool>,
}

pub data Entry { at: Second, line: Int, index: Int, action: SectionAction }

pub fn Sitting.new(events: [Event], seconds: [Activity], section: Str, allowed: Int) -> Sitting {
  var log = List<Entry>()
  for index, event in events {
    :in_section(name, action) = event.action else continue
    if name == section {
      log.push(Entry { at: event.at, line: event.line, index, action })
    }
  }

  start = events.first()?.at else 0
  is_timer_running = List.filled_by(seconds.size, offset => {
    past = events.filter(event => event.at <= start + offset)
    last_break = past.last_where(event => event.action is :pause | :resume)
    is_open(past, section) and last_break?.action != :pause
  })

  Sitting { section, allowed, log, start, seconds, is_timer_running }
}

fn Sitting.owed_at(self, now: Int) -> Int {
  working = Activity { section: @section, label: :working }
  @allowed - @seconds[..now - @start].count(second => second == working)
}

// A section closes at the first lock or submission of each stretch between reopenings.
fn Sitting.closures(self) -> List<Closure> {
  var closures = List<Closure>()
  for index, entry in @log {
    if entry.action is not :lock | :submit { continue }
    previous = @log[..index].last_where(other => other.action is :lock | :submit | :reopen)
    if previous?.action is some(:lock | :submit) { continue }

    next = @log[index..].first_where(other => other.action is :reopen)
    closures.push(Closure {
      at: entry.at,
      line: entry.line,
      ending: if entry.action is :lock { :locked } else { :submitted },
      reopening: next.map(other => Reopening { at: other.at, index: other.index }),
    })
  }

  closures
}

fn Sitting.extended_in(self, now: Int) -> Int {
  @log.sum(entry => if entry.at == now and entry.action is :extension(length) { length } else { 0 })
}

// Returns the reading that counts in this second.
fn Sitting.reading_in(self, now: Int) -> Reading? {
  if @closures().any(closure => closure.reopening is none and closure.at < now) { return none }
  candidates = @log.filter_map(entry => {
    :timer(left) = entry.action else return none
    if entry.at == now { Reading { at: entry.at, line: entry.line, left } } else { none }
  })

  candidates.sorted_by(reading => (reading.left, reading.line)).first()
}

// Ticks through every second up to `last`. Returns the timer's value then, and its readings so far.
fn Sitting.timer_in(self, last: Int) -> (Int, List<Reading>) {
  var value = @allowed, readings = List<Reading>()
  for now in @start..=last {
    if now > @start and @is_timer_running[now - 1 - @start] and value > 0 { value -= 1 }
    value += @extended_in(now)
    reading = @reading_in(now) else continue
    if value - 5 <= reading.left <= value + 5 {
      readings.push(reading)
    } else {
      readings.push(Reading { ..reading, gain: reading.left - value })
      value = reading.left
    }
  }

  (value, readings)
}

pub fn Sitting.readings(self) -> List<Reading> { @timer_in(@start + @seconds.size).1 }

fn Sitting.timer_at(self, closure: Closure) -> Int? {
  (value, readings) = @timer_in(closure.at)
  if readings.is_empty() { none } else { max(value - @extended_in(closure.at), 0) }
}

// Returns the seconds, up to `last`, in which something counts as arriving while it was closed.
fn closed_seconds(closure: Closure, last: Int) -> List<Int> {
  List.filled_by((closure.reopening?.at else last) - closure.at + 1, offset => closure.at + offset)
}

pub fn Sitting.cutoffs(self, window: Int) -> List<Cutoff> {
  var cutoffs = List<Cutoff>()
  for lock in @closures() {
    if lock.ending != :locked { continue }

    var cutoff = Cutoff { lock, owed: 0, on_timer: none, late_answers: [], later_count: 0 }
    if @owed_at(lock.at) >= 1 { cutoff.owed = @owed_at(lock.at) }
    if @timer_at(lock) is some(left) and left >= 6 { cutoff.on_timer = left }
    if cutoff.owed == 0 and cutoff.on_timer is none { continue }

    for entry in @log {
      :answer(_, question) = entry.action else continue
      delay = closed_seconds(lock, @start + @seconds.size).find(entry.at) else continue
      if delay > window {
        cutoff.later_count += 1
      } else {
        cutoff.late_answers.push(Answer { at: entry.at, line: entry.line, question })
      }
    }

    cutoffs.push(cutoff)
  }

  cutoffs
}

pub fn Sitting.extensions(self) -> List<Extension> {
  var extensions = List<Extension>()
  for entry in @log {
    :extension(length) = entry.action else continue
    during = @closures()
      .first_where(closure => closed_seconds(closure, @start + @seconds.size).has(entry.at))
    outcome: Outcome = match during {
      none => :in_time
      some(closure) => if closure.reopening is none { :never_reopened } else { :reopened }
    }

    extensions.push(Extension { at: entry.at, line: entry.line, length, outcome })
  }

  extensions
}

pub fn Sitting.verdict(self) -> Verdict {
  missing = @owed_at(@start + @seconds.size)
  if missing <= 0 { return :given }

  closures = @closures().reversed()
  if closures.is_empty() or closures[0].reopening is not none {
    has_opened = @log.any(entry => entry.action is not :heartbeat(_, _) | :extension(_) | :timer(_))
    return if has_opened { :unfinished(missing) } else { :not_opened }
  }

  if closures[0].ending == :locked { return :short(missing) }

  if @timer_at(closures[0]) is some(left) {
    if missing <= left + 5 { return :submitted(missing) }
    return :short_and_submitted(missing - left, left)
  }

  // Go back to the last lock, for as long as each reopening had an extension.
  var counted = List<Extension>()
  for index in 1..closures.size {
    closure = closures[index]
    last_second =
      max(closure.reopening?.at else panic("it closed again"), closures[index - 1].at - 1)
    granted = @extensions().filter(extension => closure.at <= extension.at <= last_second)
    if granted.is_empty() { break }
    for extension in granted { counted.push_unique(extension) }
    if closure.ending == :submitted { continue }

    extended = counted.sum(extension => Int(extension.length))
    never_offered = min(@owed_at(closure.at) - extended, missing)
    if never_offered <= 0 { break }
    return :short_and_submitted(never_offered, missing - never_offered)
  }

  :submitted(missing)
}

// Returns the line of the reopening that ended the last cutoff, if the section ends in a submission
// with time missing, and has no reading from the second of the one through that of the other.
pub fn Sitting.unread_reopening(self) -> Int? {
  lock = (try @cutoffs(window: 0).last()).lock
  ending = @closures().last() else panic("a cutoff is a closure")
  if ending.ending != :submitted or ending.reopening is not none { return none }
  if @owed_at(@start + @seconds.size) <= 0 { return none }

  reopening = @log.first_where(entry => entry.line > lock.line and entry.action is :reopen)
    else panic("it closed again")
  is_read = @log.any(entry => entry.action is :timer(_) and reopening.at <= entry.at <= ending.at)
  if is_read { none } else { reopening.line }
}
