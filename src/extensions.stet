// What became of each extension that a proctor granted.
import ./events { Event, Seconds }
import ./history { History }
import ./timeline { Second }

pub type Outcome = in_time | reopened | never_reopened

pub data Extension { at: Second, line: Int, length: Seconds, outcome: Outcome }

pub spec fn Extension.is_granted_by(self, event: Event, section: Str) -> Bool {
  event.action is :in_section(name, :extension(length))
    and name == section
    and (event.at, event.line, length) == (@at, @line, @length)
}

fn outcome(at: Second, history: History) -> Outcome {
  // A section that reopens and closes again in the extension's own second has still reopened.
  if history.final_closure() is some(closure)
      and closure.at <= at
      and not history.reopens_from(at) {
    return :never_reopened
  }

  if history.closures.any(closure => closure.includes(at)) { :reopened } else { :in_time }
}

pub fn find(section: Str, events: [Event], history: History) -> List<Extension> {
  claim every event in events {
    if event.action is :in_section(name, :extension(_)) and name == section {
      any extension in result { extension.is_granted_by(event, section) }
    }
  }

  claim every extension in result {
    is_too_late = history.final_closure() is some(closure)
      and closure.at <= extension.at
      and not history.reopens_from(extension.at)
    (extension.outcome == :never_reopened) == is_too_late
      and any event in events { extension.is_granted_by(event, section) }
  }

  events.filter_map(event => {
    :in_section(name, :extension(length)) = event.action else return none
    if name != section { return none }
    Extension { at: event.at, line: event.line, length, outcome: outcome(event.at, history) }
  })
}
