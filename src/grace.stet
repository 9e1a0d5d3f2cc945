// The grace sets small shortfalls apart, and hides small cutoffs. It's applied to the findings as
// they're worded. The audit never sees it, so it can change no label or number.
import ./allowances { Allowance }
import ./audits { Policy, audit }
import ./cutoffs { Answer, Cutoff }
import ./events { Event, Seconds }
import ./facts

pub data Grace { seconds: Seconds }

pub fn Grace.new(seconds: Seconds) -> Grace { Grace { seconds } }

// A shortfall that's covered is still reported in full, but isn't called SHORT.
pub fn Grace.covers(self, shortfall: Int) -> Bool { shortfall <= @seconds }

// Says whether the cutoff is too small to follow up, so that the report leaves it out. An answer
// that arrived just after a cutoff must always be listed, so that keeps its cutoff in.
pub fn Grace.hides(self, cutoff: Cutoff) -> Bool {
  claim result
    == (cutoff.owed <= @seconds
      and (cutoff.on_timer else 0) <= @seconds
      and cutoff.late_answers.size == 0)

  if cutoff.on_timer is some(left) and not @covers(left) { return false }
  @covers(cutoff.owed) and cutoff.late_answers.is_empty()
}

// No grace hides a cutoff if the log has an answer just after it.
pub proof fn grace_hides_no_late_answer(
  allowances: Map<Text, Allowance>,
  events: [Event],
  policy: Policy,
  grace: Grace,
) {
  require facts.is_in_order(events)

  claim if audit(allowances, events, policy) returns found {
    every finding in found.findings {
      every cutoff in finding.cutoffs {
        every answer: Answer {
          if cutoffs.is_logged(answer, finding.section, events)
              and cutoffs.is_just_after(answer, cutoff.lock, policy.late_window) {
            not grace.hides(cutoff)
          }
        }
      }
    }
  }
}

pub proof fn zero_grace_covers_nothing(
  allowances: Map<Text, Allowance>,
  events: [Event],
  policy: Policy,
) {
  require facts.is_in_order(events)

  claim if audit(allowances, events, policy) returns found {
    every finding in found.findings {
      (every cutoff in finding.cutoffs { not Grace(0).hides(cutoff) })
        and if finding.verdict is :short(shortfall) | :short_and_submitted(shortfall, _) {
          not Grace(0).covers(shortfall)
        }
    }
  }
}
