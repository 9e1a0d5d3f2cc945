// When one section closed and reopened.
import ./events { Event, Phase, SectionAction }
import ./facts
import ./timeline { Second }

pub type Ending = locked | submitted

// `index` is the event's place in its sitting, which also orders the reopenings of one second.
pub data Reopening { at: Second, index: Int }

pub data Closure { at: Second, line: Int, ending: Ending, reopening: Reopening? = none }

// The seconds of the closing and the reopening both count, since a log that's merged from several
// sources may not have one second's events in their true order.
pub fn Closure.includes(self, second: Second) -> Bool {
  @at <= second and if @reopening is some(reopening) { second <= reopening.at } else { true }
}

pub spec fn Closure.reopens_no_later_than(self, other: Closure) -> Bool {
  later = other.reopening?.at else return true
  @reopening?.at is some(at) and at <= later
}

pub type History { pub readonly phase: Phase = :waiting, pub readonly closures: List<Closure> = [] }

// The events are a whole sitting's, in time order.
pub fn History.new(events: [Event], section: Str) -> History {
  // It has each closure that the log shows, once and in order, with the reopening that ended it.
  claim result.closures == facts.closures(events, events.size, section)
  claim (result.phase == :closed) == facts.is_closed(events, section)
  claim (result.phase == :open) == facts.is_open(events, section)
  claim every closure: Closure {
    (result.final_closure() == closure)
      == (result.closures.has(closure) and closure.reopening is none)
  }

  claim (result.final_closure()?.ending == :locked) == facts.is_locked_for_good(events, section)

  var history = History {}
  for index, event in events {
    invariant (history.phase == :closed) == facts.is_closed(events[..index], section)
    invariant (history.phase == :open) == facts.is_open(events[..index], section)
    invariant history.phase != :closed or not history.closures.is_empty()
    invariant every at, closure in history.closures {
      (closure.reopening is none) == (history.phase == :closed and at == history.closures.size - 1)
    }

    invariant history.if_reopened(facts.next_reopening(events, index, section))
      == facts.closures(events, index, section)

    proof facts.phase_after_one_more(events, index, section)

    if event.action is :in_section(name, action) and name == section {
      history.record(event, index, action)
    }
  }

  history
}

// The closures as they'll be once the section has this reopening, if it's closed now.
spec fn History.if_reopened(self, reopening: Reopening?) -> [Closure] {
  last = @closures.last() else return []
  if @phase != :closed { return @closures }
  @closures[..@closures.size - 1] + [Closure { ..last, reopening }]
}

// Only the event that closes a section says how it ended, so a platform may submit a locked
// section, or lock a submitted one, without changing that.
fn History.record(edit self, event: Event, index: Int, action: SectionAction) {
  was_closed = @phase == :closed
  @phase = @phase.after(action)
  if @phase == :closed and not was_closed {
    @closures.push(Closure {
      at: event.at,
      line: event.line,
      ending: if action is :submit { :submitted } else { :locked },
    })
  } else if @phase != :closed and was_closed {
    @closures[@closures.size - 1].reopening = Reopening { at: event.at, index }
  }
}

// Returns the closure that was never undone.
pub fn History.final_closure(self) -> Closure? {
  if @phase == :closed { @closures.last() } else { none }
}

// Says whether the section reopened in this second or later.
pub fn History.reopens_from(self, second: Second) -> Bool {
  @closures.any(closure => closure.reopening?.at is some(at) and second <= at)
}
