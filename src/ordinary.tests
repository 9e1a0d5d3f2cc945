// Generated logs of ordinary sittings, with no row lost.
import ./events { Action, Event, SectionAction }
import ./samples { Row, events_at }

pub table Wait | seconds: Int {
  no_time      | 0
  a_second     | 1
  four_hours   | 14_400
}

// `pause` and `lockout` each begin one, or end the one that's in force.
pub type Doing =
  | pause
  | lockout
  | think
  | answer
  | disconnect
  | get_cut_off
  | submit_by_mistake
  | read_timer

// One section of an ordinary sitting. The break before it can be of any length.
pub data Part {
  break_length: u16,
  has_waiting_room: Bool,
  logs_opening: Bool,
  doings: List<(Wait, Doing)>,
  is_submitted: Bool,
}

pub type Parts = List<Part> where it.size <= 3

pub fn complete_log(parts: Parts) -> List<Event> {
  var rows = List<Row>(), now = 0, is_paused = false, is_locked_out = false
  for number, part in parts {
    section = "part {number}"
    heartbeat = Action.in_section(section, :heartbeat("pc", true))
    if part.has_waiting_room {
      now += part.break_length
      rows.push((now, heartbeat))
    }

    opening: SectionAction = if part.logs_opening { :open } else { :page("pc", true) }
    now += part.break_length
    rows.push((now, :in_section(section, opening)))
    for (wait, doing) in part.doings {
      if doing == :pause { is_paused = not is_paused }
      if doing == :lockout { is_locked_out = not is_locked_out }
      action: Action = match doing {
        :pause => if is_paused { :pause } else { :resume }
        :lockout => if is_locked_out { :lockout } else { :readmit }
        :answer if not is_paused and not is_locked_out => :in_section(section, :answer("pc", "q"))
        :think | :answer => heartbeat
        :disconnect => :disconnect("pc")
        :read_timer => :in_section(section, :timer(60))
        :get_cut_off => :in_section(section, :lock)
        :submit_by_mistake => :in_section(section, :submit)
      }

      now += wait.seconds
      rows.push((now, action))
      if doing is :get_cut_off | :submit_by_mistake {
        now += part.break_length
        rows.push((now, :in_section(section, :reopen)))
      }
    }

    now += 1
    rows.push((now, :in_section(section, if part.is_submitted { :submit } else { :lock })))
  }

  events_at(rows)
}
