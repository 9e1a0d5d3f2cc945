// Matches the log's sittings with their allowances, and reviews each one that has any.
import ./allowances { Allowance, Allowances, SittingId }
import ./audits { Audit, Policy }
import ./cautions { Caution }
import ./facts
import ./log { Sittings }
import ./recap

// A sitting with allowances is reviewed even if the log has none of its rows.
pub data Review { id: SittingId, is_logged: Bool, audit: Audit, cautions: List<Caution> }

pub type Roster {
  allowances: Allowances,
  sittings: Sittings,
  pub readonly policy: Policy,
  student: Text?,
  // For each folded id, the line of the earliest row whose own sitting has no allowances.
  lines_left_out: Map<SittingId, Int>,
}
  claim every _, events in @sittings { facts.is_in_order(events) }

// It covers one student's sittings, or everyone's.
pub fn Roster.new(
  take allowances: Allowances,
  take sittings: Sittings,
  policy: Policy,
  student: Text? = none,
) -> Roster {
  proved require every _, events in sittings { facts.is_in_order(events) }

  var lines_left_out = Map<SittingId, Int>()
  for id, events in sittings {
    if not allowances.has(id) {
      _ = lines_left_out.get_or_insert(id.folded(), events[0].line)
    }
  }

  Roster { allowances, sittings, policy, student, lines_left_out }
}

fn Roster.wants(self, id: SittingId) -> Bool { @student is none or @student == id.student }

// Counts the log's sittings that have no allowances.
pub fn Roster.left_out_count(self) -> Int {
  @sittings.count((id, _) => @wants(id) and not @allowances.has(id))
}

// The reviews come in the order of the allowances, and one at a time, so that a large class's
// timelines are never all in memory.
pub fn Roster.for_each_review(self, handle: fn(Review)) {
  for id, sections in @allowances {
    if @wants(id) { handle(@review(id, sections)) }
  }
}

fn Roster.review(self, id: SittingId, sections: Map<Text, Allowance>) -> Review {
  spec logged = @sittings.get(id) else []
  spec timeout = @policy.heartbeat_timeout

  claim cautions.follow_their_rules(result.cautions, logged, timeout)

  // If over a heartbeat timeout of working time could belong to another section, there's a caution.
  claim if not logged.is_empty() {
    misplaced = facts.misplaced_seconds(result.audit.timeline, logged, timeout)
    if misplaced > timeout { result.cautions.has(:shared_time(misplaced)) }
  }

  // If time is called unused after a cutoff, with no reading since it reopened, there's a caution.
  claim every finding in result.audit.findings {
    if finding.guesses_unused_time(logged) {
      any caution in result.cautions { caution is :unread_reopening(_) }
    }
  }

  events = @sittings.get(id) else []
  audit = audits.audit(sections, events, @policy)
  proof if not events.is_empty() { recap.misplaced_is_shared(audit.timeline, events, timeout) }

  miscased_line = @lines_left_out.get(id.folded())
  found = cautions.find(events, audit.findings, @policy.heartbeat_timeout, miscased_line)
  Review { id, is_logged: @sittings.has(id), audit, cautions: found }
}
