// Matches the log's sittings with their allowances, and audits each one that has any.
import ./allowances { Allowances, SittingId }
import ./audits { Audit, Policy }
import ./cautions { Caution }
import ./facts
import ./log { Sittings }
import ./recap

// A sitting with allowances is reviewed even if the log has none of its rows.
pub data Review { id: SittingId, is_logged: Bool, audit: Audit, cautions: List<Caution> }

// `left_out` counts the log's sittings that have no allowances.
pub data Roster { policy: Policy, reviews: List<Review>, left_out: Int }

fn is_wanted(id: SittingId, student: Text?) -> Bool { student is none or student == id.student }

// For each folded id, returns the line of the earliest row whose own sitting has no allowances.
fn first_lines_left_out(allowances: Allowances, sittings: Sittings) -> Map<SittingId, Int> {
  var lines = Map<SittingId, Int>()
  for id, events in sittings {
    if not allowances.has(id) { _ = lines.get_or_insert(id.folded(), events[0].line) }
  }

  lines
}

// Reviews one student's sittings, or everyone's, in the order of their allowances.
pub fn Roster.new(
  allowances: Allowances,
  sittings: Sittings,
  policy: Policy,
  student: Text? = none,
) -> Roster {
  proved require every _, events in sittings { facts.is_in_order(events) }

  spec timeout = policy.heartbeat_timeout

  claim every review in result.reviews {
    cautions.follow_their_rules(review.cautions, sittings.get(review.id) else [], timeout)
  }

  // If over a heartbeat timeout of working time could belong to another section, there's a caution.
  claim every review in result.reviews {
    events = sittings.get(review.id) else []
    misplaced = facts.misplaced_seconds(review.audit.timeline, events, timeout)
    if not events.is_empty() and misplaced > timeout {
      review.cautions.has(:shared_time(misplaced))
    }
  }

  // If time is called unused after a cutoff, with no reading since it reopened, there's a caution.
  claim every review in result.reviews {
    every finding in review.audit.findings {
      if finding.guesses_unused_time(sittings.get(review.id) else []) {
        any caution in review.cautions { caution is :unread_reopening(_) }
      }
    }
  }

  left_out_lines = first_lines_left_out(allowances, sittings)
  var reviews = List<Review>()
  for id, sections in allowances {
    if not is_wanted(id, student) { continue }
    events = sittings.get(id) else []
    audit = audits.audit(sections, events, policy)
    proof if not events.is_empty() { recap.misplaced_is_shared(audit.timeline, events, timeout) }

    miscased_line = left_out_lines.get(id.folded())
    found = cautions.find(events, audit.findings, policy.heartbeat_timeout, miscased_line)
    reviews.push(Review { id, is_logged: sittings.has(id), audit, cautions: found })
  }

  left_out = sittings.count((id, _) => is_wanted(id, student) and not allowances.has(id))
  Roster { policy, reviews, left_out }
}
