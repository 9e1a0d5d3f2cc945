// Sittings that tests write out as events, and what the program makes of them.
import ./allowances { Allowance }
import ./audits { Audit, Policy }
import ./cautions { Caution }
import ./events { Action, Event, Seconds, SectionAction }
import ./findings { Finding }
import ./timeline { Second }

// The second in which something happened, and what it was.
pub type Row = (Second, Action)

// The first row is on line 1.
pub fn events_at(rows: [Row]) -> List<Event> {
  List.filled_by(rows.size, index => {
    (at, action) = rows[index]
    Event { at, line: index + 1, action }
  })
}

pub fn essay(action: SectionAction) -> Action { :in_section("essay", action) }
pub fn quiz(action: SectionAction) -> Action { :in_section("quiz", action) }

// These are all in the essay, and on one device.
pub const open = essay(:open)
pub const lock = essay(:lock)
pub const submit = essay(:submit)
pub const reopen = essay(:reopen)
pub const page = essay(:page("pc", true))
pub const heartbeat = essay(:heartbeat("pc", true))
pub const answer = essay(:answer("pc", "q"))
pub fn extension(length: Seconds) -> Action { essay(:extension(length)) }
pub fn reading(left: Seconds) -> Action { essay(:timer(left)) }

const usual_timeout: Seconds = 60

// The essay and the quiz each allow 90 seconds and no rest, and the late window is 40 seconds.
pub fn audit_of(events: [Event], timeout: Seconds = usual_timeout) -> Audit {
  require events.map(event => event.at).is_sorted()

  allowance = Allowance { standard: 60, extra: 30, rest: 0 }
  allowances = Map<Text, Allowance>.of_pairs([("essay", allowance), ("quiz", allowance)])
  audits.audit(allowances, events, Policy { heartbeat_timeout: timeout, late_window: 40 })
}

pub fn cautions_of(events: [Event], timeout: Seconds = usual_timeout) -> List<Caution> {
  require events.map(event => event.at).is_sorted()

  cautions.find(events, audit_of(events, timeout).findings, timeout)
}

pub fn cautions_in(rows: [Row], timeout: Seconds = usual_timeout) -> List<Caution> {
  cautions_of(events_at(rows), timeout)
}

// Returns the essay's finding, if its page loads at second 0 and is trusted throughout these rows.
pub fn essay_finding(rows: [Row]) -> Finding {
  audit_of(events_at([(0, page)] + rows), timeout: 1000).findings[0]
}
