// Sets the time that each section gave beside the time that it should have.
import ./allowances { Allowance }
import ./conflicts { Conflict }
import ./cutoffs { Cutoff }
import ./events { Event, Seconds }
import ./extensions { Extension }
import ./history { History }
import ./replay
import ./timeline { Timeline }

// `late_window` is how long after a cutoff an answer counts as just after it.
pub data Policy { heartbeat_timeout: Seconds, late_window: Seconds }

pub type Verdict =
  | given
  | short(Int)
  | reopened_briefly(shortfall: Int, unused: Int)
  | submitted(unused: Int)
  | unfinished(missing: Int)  // The log ends with the section open.
  | not_opened
  | no_allowance

pub data Finding {
  section: Text,
  allowance: Allowance?,
  verdict: Verdict,
  cutoffs: List<Cutoff> = [],
  extensions: List<Extension> = [],
}

pub data Audit { timeline: Timeline, findings: List<Finding>, conflicts: List<Conflict> }

// Returns how much of the allowance a student who submitted could have had. The log doesn't show
// the timer, so that's taken to be all of it, unless the section was last cut off and then reopened
// on extensions that were shorter than the time owed.
fn offered_time(allowed: Int, history: History, last_cutoff: Cutoff?, granted: [Extension]) -> Int {
  cutoff = last_cutoff else return allowed
  if history.closures.get(history.closures.size - 2) != cutoff.lock { return allowed }

  extended = extensions.usable_since(cutoff.lock.at, granted)
  if 0 < extended < cutoff.owed { allowed - cutoff.owed + Int(extended) } else { allowed }
}

fn judge(allowed: Int, working: Int, history: History, offered: Int) -> Verdict {
  claim (result == :given) == (working >= allowed)
  claim if working < allowed and history.final_closure()?.ending == :locked {
    result is :short(shortfall) and working + shortfall == allowed
  }

  // The office is never asked to make up more than is missing.
  claim if result is :short(shortfall) | :reopened_briefly(shortfall, _) {
    0 < shortfall <= allowed - working
  }

  if working >= allowed { return :given }

  missing = allowed - working
  closure = history.final_closure() else {
    return if history.phase == :open { :unfinished(missing) } else { :not_opened }
  }

  match closure.ending {
    :locked => :short(missing)
    :submitted if offered < allowed => {
      unused = max(offered - working, 0)
      :reopened_briefly(missing - unused, unused)
    }
    :submitted => :submitted(missing)
  }
}

fn examine(
  section: Str,
  allowance: Allowance?,
  events: [Event],
  timeline: Timeline,
  policy: Policy,
) -> Finding {
  var finding = Finding { section, allowance, verdict: :no_allowance }
  history = History(events, section)
  finding.extensions = extensions.find(section, events, history)
  allowed = allowance?.allowed() else return finding

  answers = cutoffs.answers_to(section, events)
  finding.cutoffs =
    cutoffs.find(section, allowed, history.closures, answers, timeline, policy.late_window)
  offered = offered_time(allowed, history, finding.cutoffs.last(), finding.extensions)
  finding.verdict = judge(allowed, timeline.total(section, :working), history, offered)
  finding
}

// Examines each section that has an allowance, and then any others that the log names. The events
// are in time order.
pub fn audit(allowances: Map<Text, Allowance>, events: [Event], policy: Policy) -> Audit {
  rest = Map.of_pairs(allowances.map((section, allowance) => (section, allowance.rest)))
  timeline = replay.rebuild(events, rest, policy.heartbeat_timeout)
  var sections = Set.of(allowances.keys())
  for event in events {
    if event.action is :in_section(section, _) { sections.add(section) }
  }

  findings =
    sections.map(section => examine(section, allowances.get(section), events, timeline, policy))
  Audit { timeline, findings, conflicts: conflicts.find(events) }
}
