// Questions that the log can't settle, though a verdict depends on them. Each gets a caution.
part proofs/doubts

import ./events { Action, Event, Seconds }
import ./facts { follows_failed_page, follows_submission, is_first, is_in_order, lacks_lock }
import ./findings { Finding }
import ./history { History }
import ./state { State, allows_as_log_does, keeps_reflecting }
import ./timeline { Second, Timeline }

pub type Doubt =
  | shared_time(seconds: Int)
  | unread_reopening(line: Int)
  | answer_after_submission(line: Int)
  | no_lock(line: Int)
  | failed_page(line: Int)

// The events are a whole sitting's, in time order.
pub fn find(events: [Event], findings: [Finding], timeout: Seconds) -> List<Doubt> {
  proved require is_in_order(events)

  claim every seconds: Int {
    result.has(:shared_time(seconds))
      == (seconds == facts.shared_seconds(events, timeout) and seconds > timeout)
  }

  claim every finding in findings {
    if finding.cutoffs_reopen_in_order() and finding.guesses_unused_time(events) {
      any doubt in result { doubt is :unread_reopening(_) }
    }
  }

  claim every line: Int {
    result.has(:answer_after_submission(line))
      == is_first(events, line, index => follows_submission(events, index))
  }

  claim every line: Int {
    result.has(:no_lock(line)) == is_first(events, line, index => lacks_lock(events, index))
  }

  claim every line: Int {
    result.has(:failed_page(line))
      == is_first(events, line, index => follows_failed_page(events, index, timeout))
  }

  var found = List<Doubt>()
  shared = shared_seconds(events, timeout)
  if shared > timeout { found.push(:shared_time(shared)) }
  if findings.filter_map(finding => unread_reopening(finding, events)).min() is some(index) {
    found.push(:unread_reopening(events[index].line))
  }

  if answer_after_submission(events) is some(line) { found.push(:answer_after_submission(line)) }
  if reopening_without_lock(events) is some(line) { found.push(:no_lock(line)) }
  if heartbeat_after_failed_page(events, timeout) is some(line) { found.push(:failed_page(line)) }
  found
}

// Adds up the working seconds in which devices were showing two or more open sections.
fn shared_seconds(events: [Event], timeout: Seconds) -> Int {
  proved require is_in_order(events)

  claim result == facts.shared_seconds(events, timeout)

  var now = events.first()?.at else return 0
  var state = State.new(timeout), seconds = 0
  for index, event in events {
    // The state agrees with the log so far, as it does in the replay.
    invariant state.heartbeat_timeout == timeout and state.reflects(events[..index], now)
    invariant now == events[max(index - 1, 0)].at
    invariant seconds == facts.shared_before(events, now, timeout)

    spec since = now
    spec before = state
    while now < event.at {
      invariant since <= now <= event.at and seconds == facts.shared_before(events, now, timeout)

      end = state.next_expiry(now, event.at)
      proof span_is_alike(state, events, index, now, end)
      if state.is_shared(now) { seconds += end - now }
      now = end
    }

    state.apply(event)
    proof keeps_reflecting(before, state, events, index, since)
  }

  seconds
}

// Returns the index of the reopening that ended the section's last cutoff, if the section was then
// submitted with time missing, and no reading shows how much that reopening offered.
fn unread_reopening(finding: Finding, events: [Event]) -> Int? {
  claim if finding.cutoffs_reopen_in_order() and finding.guesses_unused_time(events) {
    result is not none
  }

  if finding.verdict is not :submitted(_) | :short_and_submitted(_, _) { return none }
  lock = (try finding.cutoffs.last()).lock
  reopened_at = lock.reopened_at else panic("a submission closed it later")
  submission = History(events, finding.section).final_closure() else panic("it was submitted")
  is_read = events.any(event => {
    event.action is :in_section(name, :timer(_))
      and name == finding.section
      and reopened_at <= event.at <= submission.at
  })

  if is_read { return none }

  reopening = Action.in_section(finding.section, :reopen)
  lock_index = events.find_where(event => event.line == lock.line) else panic("it's in the log")
  offset =
    events[lock_index..].find_where(event => event.action == reopening) else panic("it reopened")
  lock_index + offset
}

// Returns the line of the first answer to a section that a submission closed in an earlier second.
fn answer_after_submission(events: [Event]) -> Int? {
  claim every line: Int {
    (result == line) == is_first(events, line, index => follows_submission(events, index))
  }

  // For each section that's closed, the index of the event that closed it.
  var closings = Map<Text, Int>()
  for index, event in events {
    invariant every section: Text {
      if closings.get(section) is some(closing) {
        facts.is_closed_by(events[..index], closing, section)
      } else {
        not facts.is_closed(events[..index], section)
      }
    }

    invariant every earlier in 0..index { not follows_submission(events, earlier) }

    :in_section(section, action) = event.action else continue
    match action {
      :lock | :submit => _ = closings.get_or_insert(section, index)
      :reopen => _ = closings.swap_remove(section)
      :answer(_, _) => {
        closing = events[closings.get(section) else continue]
        if closing.action is :in_section(_, :submit) and closing.at < event.at { return event.line }
      }
      else => {}
    }
  }

  none
}

// Returns the line of the first reopening of a section that was open. One in the same second as a
// reopening that did open that section is only a copy, whichever comes first.
fn reopening_without_lock(events: [Event]) -> Int? {
  claim every line: Int {
    (result == line) == is_first(events, line, index => lacks_lock(events, index))
  }

  var state = State.new(heartbeat_timeout: 0), opened = Set<(Text, Second)>()
  for index, event in events {
    invariant every section: Text {
      (state.phase(section) == :closed) == facts.is_closed(events[..index], section)
        and (state.phase(section) == :open) == facts.is_open(events[..index], section)
    }

    invariant every section: Text, at: Second {
      opened.has((section, at)) == any earlier in 0..index {
        facts.reopens(events[earlier], section)
          and events[earlier].at == at
          and not facts.is_open(events[..earlier], section)
      }
    }

    // A heartbeat changes no section's phase, and most events are heartbeats.
    if event.action is :in_section(_, :heartbeat(_, _)) { continue }
    if event.action is :in_section(section, :reopen) and state.phase(section) != :open {
      opened.add((section, event.at))
    }

    state.apply(event)
  }

  events.first_where(event => {
    event.action is :in_section(section, :reopen) and not opened.has((section, event.at))
  })?.line
}

// Returns the line of the first healthy heartbeat for an open section whose latest page or answer
// is a failed page from more than the timeout before.
fn heartbeat_after_failed_page(events: [Event], timeout: Seconds) -> Int? {
  claim every line: Int {
    (result == line) == is_first(events, line, index => follows_failed_page(events, index, timeout))
  }

  // `failures` has the index of each section's latest page or answer, if that's a failed page.
  var state = State.new(heartbeat_timeout: 0), failures = Map<Text, Int>()
  for index, event in events {
    invariant every section: Text {
      (state.phase(section) == :closed) == facts.is_closed(events[..index], section)
        and (state.phase(section) == :open) == facts.is_open(events[..index], section)
    }

    invariant every section: Text {
      if failures.get(section) is some(failure) {
        facts.is_standing_failure(events[..index], failure, section)
      } else {
        every earlier in 0..index {
          not facts.is_standing_failure(events[..index], earlier, section)
        }
      }
    }

    invariant every earlier in 0..index { not follows_failed_page(events, earlier, timeout) }

    :in_section(section, action) = event.action else continue
    match action {
      :page(_, false) => failures[section] = index
      :page(_, true) | :answer(_, _) => _ = failures.swap_remove(section)
      :heartbeat(_, true) => {
        failed_at = events[failures.get(section) else continue].at
        if event.at - failed_at > timeout and state.phase(section) == :open { return event.line }
      }
      else => {}
    }

    state.apply(event)
  }

  none
}
