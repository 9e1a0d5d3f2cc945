// When one section closed and reopened.
import ./events { Event, Phase, SectionAction }
import ./timeline { Second }

pub type Ending = locked | submitted

pub data Closure { at: Second, line: Int, ending: Ending, reopened_at: Second? = none }

// The seconds of the closing and the reopening both count, since a log that's merged from several
// sources may not have one second's events in their true order.
pub fn Closure.includes(self, second: Second) -> Bool {
  @at <= second and if @reopened_at is some(reopened) { second <= reopened } else { true }
}

pub type History { pub readonly phase: Phase = :waiting, pub readonly closures: List<Closure> = [] }

// The events are a whole sitting's, in time order.
pub fn History.new(events: [Event], section: Str) -> History {
  var history = History {}
  for event in events {
    if event.action is :in_section(name, action) and name == section {
      history.record(event.at, event.line, action)
    }
  }

  history
}

// Only the event that closes a section says how it ended, so a platform may submit a locked
// section, or lock a submitted one, without changing that.
fn History.record(edit self, at: Second, line: Int, action: SectionAction) {
  was_closed = @phase == :closed
  @phase = @phase.after(action)
  if @phase == :closed and not was_closed {
    @closures.push(Closure {
      at,
      line,
      ending: if action is :submit { :submitted } else { :locked },
    })
  } else if @phase != :closed and was_closed {
    @closures[@closures.size - 1].reopened_at = at
  }
}

// Returns the closure that was never undone.
pub fn History.final_closure(self) -> Closure? {
  if @phase == :closed { @closures.last() } else { none }
}
