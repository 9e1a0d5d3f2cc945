// Rebuilds one sitting, and examines each of its sections. Most of what's proved is claimed here.
import ./allowances { Allowance }
import ./events { Event, Seconds }
import ./facts
import ./findings { Finding, examine }
import ./replay
import ./timeline { Timeline }

// `late_window` is how long after a cutoff an answer counts as just after it.
pub data Policy { heartbeat_timeout: Seconds, late_window: Seconds }

pub data Audit { timeline: Timeline, findings: List<Finding> }

// Examines each section that has an allowance, and then any others that the log names.
pub fn audit(allowances: Map<Text, Allowance>, events: [Event], policy: Policy) -> Audit {
  proved require facts.is_in_order(events)

  claim if not events.is_empty() {
    result.timeline.start == events[0].at and result.timeline.end == events[events.size - 1].at
  }

  claim facts.is_true_to(result.timeline, events, policy.heartbeat_timeout)
  claim every section, _ in allowances {
    any finding in result.findings { finding.section == section }
  }

  claim every finding in result.findings {
    finding.allowance == allowances.get(finding.section)
      and finding.has_fair_verdict(events, result.timeline)
      and finding.is_judged_by_timer(events, result.timeline)
      and finding.has_fair_unused_time(events)
      and finding.has_exact_cutoffs(events, result.timeline)
      and finding.has_exact_late_answers(events, policy.late_window)
      and finding.has_exact_extensions(events)
      and finding.cutoffs_reopen_in_order()
      and finding.has_logged_readings(events)
  }

  claim every section: Text {
    result.timeline.seconds(section, :rest) <= (allowances.get(section)?.rest else 0)
  }

  rest = Map.of_pairs(allowances.map((section, allowance) => (section, allowance.rest)))
  timeline = replay.rebuild(events, rest, policy.heartbeat_timeout)

  var sections = Set.of(allowances.keys())
  for event in events {
    if event.action is :in_section(section, _) { sections.add(section) }
  }

  findings = sections.map(section => {
    examine(section, allowances.get(section), events, timeline, policy.late_window)
  })

  Audit { timeline, findings }
}
