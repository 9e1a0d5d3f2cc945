// Sets the time that a section gave beside the time that it should have.
part specs/findings

import ./allowances { Allowance }
import ./cutoffs { Answer, Cutoff }
import ./events { Event, Seconds }
import ./extensions { Extension }
import ./facts
import ./history { Closure, History }
import ./timeline { Timeline }
import ./timer { Reading, Timer }
import ./verdicts { Verdict, judge }

pub data Finding {
  section: Text,
  allowance: Allowance?,
  verdict: Verdict,
  readings: List<Reading> = [],
  cutoffs: List<Cutoff> = [],
  extensions: List<Extension> = [],
}

pub fn examine(
  section: Str,
  allowance: Allowance?,
  events: [Event],
  timeline: Timeline,
  late_window: Seconds,
) -> Finding {
  proved require facts.is_in_order(events)

  claim result.section == section and result.allowance == allowance
  claim result.has_fair_verdict(events, timeline)
  claim result.is_judged_by_timer(events, timeline)
  claim result.has_fair_unused_time(events)
  claim result.has_exact_cutoffs(events, timeline)
  claim result.has_exact_late_answers(events, late_window)
  claim result.has_exact_extensions(events)
  claim result.cutoffs_reopen_in_order()
  claim result.has_logged_readings(events)

  var finding = Finding { section, allowance, verdict: :no_allowance }
  history = History(events, section)
  proof facts.closures_reopen_in_order(events, events.size, section)
  finding.extensions = extensions.find(section, events, history)
  allowed = allowance?.allowed() else return finding

  timer = Timer(events, section, allowed)
  finding.readings = timer.readings_until(history.final_closure())
  answers = cutoffs.answers_to(section, events)
  finding.cutoffs =
    cutoffs.find(section, allowed, history.closures, answers, timeline, timer, late_window)
  working = timeline.total(section, :working)
  finding.verdict =
    judge(allowed, working, history, timer, finding.cutoffs.last(), finding.extensions)
  finding
}
