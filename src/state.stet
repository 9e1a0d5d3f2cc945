// What the events so far say about a sitting, and the rule that labels a second from that.
part proofs/state

import ./events { Event, Phase, Seconds, SectionAction }
import ./facts
import ./timeline { Activity, Label, Second }

// A device's latest signal for a section, which is trusted up to, but not including, `expires`.
pub data Signal { device: Text, section: Text, is_healthy: Bool, expires: Int }

pub type State {
  pub readonly heartbeat_timeout: Seconds,
  // The one that the student turned to most recently is last.
  pub readonly open_sections: List<Text> = [],
  closed_sections: Set<Text> = Set(),
  pub readonly signals: List<Signal> = [],
  pub readonly is_paused: Bool = false,
  pub readonly is_locked_out: Bool = false,
}

pub fn State.new(heartbeat_timeout: Seconds) -> State { State { heartbeat_timeout } }

pub fn State.phase(self, section: Str) -> Phase {
  if @open_sections.has(section) { return :open }
  if @closed_sections.has(section) { :closed } else { :waiting }
}

pub fn State.apply(edit self, event: Event) {
  claim every section: Text {
    before = (old self).phase(section)
    @phase(section)
      == if event.action is :in_section(name, action) and name == section {
        before.after(action)
      } else {
        before
      }
  }

  claim @follows(old self, event)

  @signals.retain(signal => signal.expires > event.at)
  match event.action {
    :pause => @is_paused = true
    :resume => @is_paused = false
    :lockout => @is_locked_out = true
    :readmit => @is_locked_out = false
    :disconnect(device) => @signals.retain(signal => signal.device != device)
    :in_section(section, action) => {
      @update_section(section, action)
      @update_signal(event.at, section, action)
    }
  }
}

fn State.update_section(edit self, section: Str, action: SectionAction) {
  // These don't show that the student has turned to the section.
  if action is :heartbeat(_, _) | :extension(_) | :timer(_) { return }

  phase = @phase(section).after(action)
  @open_sections.retain(name => name != section)
  if phase == :open {
    @open_sections.push(section)
    _ = @closed_sections.swap_remove(section)
  } else {
    @closed_sections.add(section)
  }
}

fn State.update_signal(edit self, at: Second, section: Str, action: SectionAction) {
  (device, is_healthy) = match action {
    :page(from, healthy) | :heartbeat(from, healthy) => (from, healthy)
    :answer(from, _) if @open_sections.has(section) => (from, true)
    else => return
  }

  // Only loading a section that's open shows that the device has left the others. Any other signal
  // may come from a second tab, or may have been on its way when the student moved on.
  has_moved = action is :page(_, _) and @open_sections.has(section)
  @signals.retain(signal => {
    signal.device != device or (signal.section != section and not has_moved)
  })

  @signals.push(Signal { device, section, is_healthy, expires: at + @heartbeat_timeout })
}

fn State.has_signal(self, now: Second, section: Str, is_healthy: Bool) -> Bool {
  @signals.any(signal => {
    signal.section == section and signal.is_healthy == is_healthy and now < signal.expires
  })
}

pub spec fn State.allows_work(self, section: Str, now: Int) -> Bool {
  @open_sections.has(section) and not @is_paused and not @is_locked_out and any signal in @signals {
    signal.section == section and signal.is_healthy and now < signal.expires
  }
}

// Chooses the one section that a second counts toward. Of the open sections, it prefers those that
// a healthy device is showing, and then the one that the student turned to last.
pub fn State.current_section(self, now: Second) -> Text? {
  claim (result is none) == @open_sections.is_empty()
  claim if result is some(section) { @open_sections.has(section) }
  claim every name: Text {
    if @allows_work(name, now) { result is some(section) and @allows_work(section, now) }
  }

  @open_sections.last_where(name => @has_signal(now, name, is_healthy: true))
    else @open_sections.last()
}

// Says whether the student could be working on two or more sections.
pub fn State.is_shared(self, now: Second) -> Bool {
  claim result == @allows_two(now)

  if @is_paused or @is_locked_out { return false }
  current = @current_section(now) else return false
  @signals.any(signal => {
    signal.section != current
      and signal.is_healthy
      and now < signal.expires
      and @open_sections.has(signal.section)
  })
}

// Labels a second of an open section.
pub fn State.label(self, now: Second, section: Str, has_rest_left: Bool) -> Label {
  claim (result == :working)
    == (not @is_locked_out and not @is_paused and any signal in @signals {
      signal.section == section and signal.is_healthy and now < signal.expires
    })

  claim (result == :rest) == (@is_paused and has_rest_left and not @is_locked_out)

  if @is_locked_out { return :unavailable(:lockout) }
  if @is_paused {
    return if has_rest_left { :rest } else { :unavailable(:long_pause) }
  }

  if @has_signal(now, section, is_healthy: true) { return :working }
  :unavailable(if @has_signal(now, section, is_healthy: false) { :device_error } else { :offline })
}

// Returns the first second after `now` at which a signal expires, or `limit` if that's sooner.
pub fn State.next_expiry(self, now: Second, limit: Second) -> Second {
  require now < limit

  claim now < result <= limit
  claim every signal in @signals { signal.expires <= now or result <= signal.expires }

  var next = limit
  for signal in @signals {
    if now < signal.expires < next { next = signal.expires }
  }

  next
}
