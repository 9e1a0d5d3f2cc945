// Why a state that has applied a log's events says what that log says.
part of state

pub spec fn State.shows(self, device: Str, section: Str, now: Int) -> Bool {
  any signal in @signals {
    signal.device == device
      and signal.section == section
      and signal.is_healthy
      and now < signal.expires
  }
}

pub spec fn State.allows_two(self, now: Int) -> Bool {
  any section: Text, other: Text {
    section != other and @allows_work(section, now) and @allows_work(other, now)
  }
}

// The state agrees with the events so far about every second from `since` on.
pub spec fn State.reflects(self, past: [Event], since: Int) -> Bool {
  opaque
  @is_paused == facts.is_paused(past)
    and @is_locked_out == facts.is_locked_out(past)
    and every section: Text {
      (@phase(section) == :closed) == facts.is_closed(past, section)
        and (@phase(section) == :open) == facts.is_open(past, section)
    }
    and every signal in @signals { signal.expires <= since + @heartbeat_timeout }
    and every device: Text, section: Text, now: Int {
      if since <= now {
        @shows(device, section, now)
          == facts.is_showing(past, device, section, now, @heartbeat_timeout)
      }
    }
}

// Says whether the state has the signal once it has applied the event.
spec fn State.has_after(self, event: Event, signal: Signal) -> Bool {
  was_kept = @signals.has(signal) and signal.expires > event.at
  (section, device, is_healthy) = match event.action {
    :disconnect(from) => return was_kept and signal.device != from
    :in_section(name, :page(from, healthy) | :heartbeat(from, healthy)) => (name, from, healthy)
    :in_section(name, :answer(from, _)) if @phase(name) != :closed => (name, from, true)
    else => return was_kept
  }

  if signal.device != device { return was_kept }
  if signal.section != section {
    return was_kept
      and (event.action is not :in_section(_, :page(_, _)) or @phase(section) == :closed)
  }

  signal.is_healthy == is_healthy and signal.expires == event.at + @heartbeat_timeout
}

pub spec fn State.follows(self, before: State, event: Event) -> Bool {
  opaque
  @heartbeat_timeout == before.heartbeat_timeout
    and @is_paused == (event.action == :pause or (before.is_paused and event.action != :resume))
    and @is_locked_out
      == (event.action == :lockout or (before.is_locked_out and event.action != :readmit))
    and every signal: Signal { @signals.has(signal) == before.has_after(event, signal) }
    and every section: Text {
      phase = before.phase(section)
      @phase(section)
        == if event.action is :in_section(name, action) and name == section {
          phase.after(action)
        } else {
          phase
        }
    }
}

// The label is :working just when some section allows work, and :rest only during a pause.
pub spec fn State.explains(self, activity: Activity, now: Int) -> Bool {
  if activity.label == :working {
    return activity.section is some(section) and @allows_work(section, now)
  }

  (activity.label != :rest or (@is_paused and not @is_locked_out))
    and every section: Text { not @allows_work(section, now) }
}

proof fn shows_after(
  before: State,
  after: State,
  events: [Event],
  index: Int,
  device: Text,
  section: Text,
  now: Int,
) {
  require 0 <= index < events.size and events[index].at <= now
  require after.follows(before, events[index])
  require every name: Text {
    (before.phase(name) == :closed) == facts.is_closed(events[..index], name)
  }

  require every signal in before.signals {
    signal.expires <= events[index].at + before.heartbeat_timeout
  }

  claim after.shows(device, section, now)
    == ((facts.vouches(events, index, device, section)
        and now < events[index].at + before.heartbeat_timeout)
      or (before.shows(device, section, now)
        and not facts.interrupts(events, index, device, section)))

  event = events[index]
  fresh = Signal { device, section, is_healthy: true, expires: event.at + before.heartbeat_timeout }
  prove if facts.vouches(events, index, device, section) { after.signals.has(fresh) }
  prove every signal in before.signals {
    after.signals.has(signal) == before.has_after(event, signal)
  }

  prove every signal in after.signals { before.has_after(event, signal) }
}

pub proof fn keeps_reflecting(
  before: State,
  after: State,
  events: [Event],
  index: Int,
  since: Int,
) {
  require 0 <= index < events.size and since <= events[index].at
  require before.reflects(events[..index], since) and after.follows(before, events[index])

  claim after.reflects(events[..index + 1], events[index].at)

  past = events[..index + 1]
  timeout = before.heartbeat_timeout

  prove every device: Text, section: Text, now: Int {
    if events[index].at <= now {
      after.shows(device, section, now) == facts.is_showing(past, device, section, now, timeout)
    }
  } by {
    // The event changes the state's answer.
    shows_after(before, after, events, index, device, section, now)

    // It changes the log's answer in the same way.
    facts.showing_after_one_more(events, index, device, section, now, timeout)
  }
}

pub proof fn explains_as_log_does(
  state: State,
  past: [Event],
  since: Int,
  activity: Activity,
  now: Second,
) {
  require state.reflects(past, since) and since <= now and state.explains(activity, now)

  claim facts.bears_out(past, activity, now, state.heartbeat_timeout)

  allows_as_log_does(state, past, since, now)
}

pub proof fn allows_as_log_does(state: State, past: [Event], since: Int, now: Int) {
  require state.reflects(past, since) and since <= now

  claim every section: Text {
    state.allows_work(section, now) == facts.could_work(past, section, now, state.heartbeat_timeout)
  } by {
    prove every signal in state.signals {
      if signal.section == section and signal.is_healthy and now < signal.expires {
        state.shows(signal.device, section, now)
      }
    }
  }
}
