// Matches the log's sittings with their allowances, and audits each one that has any.
import ./allowances { Allowances, SittingId }
import ./facts
import ./findings { Audit, Policy }
import ./log { Sittings }

// A sitting with allowances is reviewed even if the log has none of its rows.
pub data Review { id: SittingId, is_logged: Bool, audit: Audit }

// `left_out` counts the log's sittings that have no allowances.
pub data Roster { policy: Policy, reviews: List<Review>, left_out: Int }

fn is_wanted(id: SittingId, student: Text?) -> Bool { student is none or student == id.student }

// For each folded id, returns the line of the earliest row whose own sitting has no allowances.
fn first_lines_left_out(allowances: Allowances, sittings: Sittings) -> Map<SittingId, Int> {
  var lines = Map<SittingId, Int>()
  for id, events in sittings {
    if not allowances.has(id) { _ = lines.get_or_insert(id.folded(), events[0].line) }
  }

  lines
}

// Reviews one student's sittings, or everyone's, in the order of their allowances.
pub fn Roster.new(
  allowances: Allowances,
  sittings: Sittings,
  policy: Policy,
  student: Text? = none,
) -> Roster {
  proved require every _, events in sittings { facts.is_in_order(events) }

  left_out_lines = first_lines_left_out(allowances, sittings)
  var reviews = List<Review>()
  for id, sections in allowances {
    if not is_wanted(id, student) { continue }
    events = sittings.get(id) else []
    audit = findings.audit(sections, events, policy, left_out_lines.get(id.folded()))
    reviews.push(Review { id, is_logged: sittings.has(id), audit })
  }

  left_out = sittings.count((id, _) => is_wanted(id, student) and not allowances.has(id))
  Roster { policy, reviews, left_out }
}
