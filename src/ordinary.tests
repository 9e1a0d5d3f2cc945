// Generated logs of ordinary sittings, with no row lost.
import ./events { Action, Event, SectionAction }

pub table Wait | seconds: Int {
  no_time      | 0
  a_second     | 1
  four_hours   | 14_400
}

// `pause` and `lockout` each begin one, or end the one that's in force.
pub type Doing =
  | pause
  | lockout
  | think
  | answer
  | disconnect
  | get_cut_off
  | submit_by_mistake
  | read_timer

// One section of an ordinary sitting. The break before it can be of any length.
pub data Part {
  break_length: u16,
  has_waiting_room: Bool,
  logs_opening: Bool,
  doings: List<(Wait, Doing)>,
  is_submitted: Bool,
}

pub type Parts = List<Part> where it.size <= 3

pub fn complete_log(parts: Parts) -> List<Event> {
  var rows = List<(Int, Action)>(), is_paused = false, is_locked_out = false
  for number, part in parts {
    section = "part {number}"
    heartbeat = Action.in_section(section, :heartbeat("pc", true))
    if part.has_waiting_room { rows.push((part.break_length, heartbeat)) }
    opening: SectionAction = if part.logs_opening { :open } else { :page("pc", true) }
    rows.push((part.break_length, :in_section(section, opening)))
    for (wait, doing) in part.doings {
      if doing == :pause { is_paused = not is_paused }
      if doing == :lockout { is_locked_out = not is_locked_out }
      action: Action = match doing {
        :pause => if is_paused { :pause } else { :resume }
        :lockout => if is_locked_out { :lockout } else { :readmit }
        :answer if not is_paused and not is_locked_out => :in_section(section, :answer("pc", "q"))
        :think | :answer => heartbeat
        :disconnect => :disconnect("pc")
        :read_timer => :in_section(section, :timer(60))
        :get_cut_off => :in_section(section, :lock)
        :submit_by_mistake => :in_section(section, :submit)
      }

      rows.push((wait.seconds, action))
      if doing is :get_cut_off | :submit_by_mistake {
        rows.push((part.break_length, :in_section(section, :reopen)))
      }
    }

    rows.push((1, :in_section(section, if part.is_submitted { :submit } else { :lock })))
  }

  timed(rows)
}

// Each row gives the seconds since the one before it. The first is on line 1.
pub fn timed(rows: [(Int, Action)]) -> List<Event> {
  var events = List<Event>(), at = 0
  for (wait, action) in rows {
    at += wait
    events.push(Event { at, line: events.size + 1, action })
  }

  events
}
