// Signs that a log is damaged, or can't settle a verdict. The report prints each above the
// verdicts, which are reached without them.
part specs/cautions

import ./events { Action, Event, Phase, Seconds }
import ./facts { follows_failed_page, follows_long_silence, follows_submission, is_first }
import ./facts { is_in_order, lacks_lock, lacks_opening, lacks_start }
import ./findings { Finding }
import ./history { Reopening }
import ./recap { Recap, Standing }
import ./timeline { Second }

const max_silence: Seconds = 4 * 60 * 60

// Each case is named for what the log shows. A new one also needs its place in `find`, its wording
// in report.stet and its entry in README.md.
pub type Caution =
  | answer_in_pause(line: Int)
  | answer_in_lockout(line: Int)
  | open_after_closing(line: Int)
  | tie(line: Int, next_line: Int)
  | repeated_extension(line: Int, first_line: Int)
  | readmit_without_lockout(line: Int)
  | resume_without_pause(line: Int)
  | other_capitals(line: Int)
  | long_silence(line: Int)
  | heartbeat_without_opening(line: Int)
  | shared_time(seconds: Int)
  | unread_reopening(line: Int)
  | answer_after_submission(line: Int)
  | reopening_without_lock(line: Int)
  | heartbeat_after_failed_page(line: Int)

// Returns a sitting's cautions in their printed order. `miscased_line` is the first row that isn't
// among its events only because it names the sitting in other capitals.
pub fn find(
  events: [Event],
  findings: [Finding],
  timeout: Seconds,
  miscased_line: Int? = none,
) -> List<Caution> {
  proved require is_in_order(events)

  claim follow_their_rules(result, events, timeout)
  claim every finding in findings {
    if finding.cutoffs_reopen_in_order()
        and finding.has_logged_readings(events)
        and finding.guesses_unused_time(events) {
      any caution in result { caution is :unread_reopening(_) }
    }
  }

  Recap { standings, shared_seconds } = Recap(events, timeout)
  var found = contradictions(events, standings) + ties(events) + repeated_extensions(events)
  if end_without_start(events, :lockout, :readmit) is some(line) {
    found.push(:readmit_without_lockout(line))
  }

  if end_without_start(events, :pause, :resume) is some(line) {
    found.push(:resume_without_pause(line))
  }

  if miscased_line is some(line) { found.push(:other_capitals(line)) }
  if after_long_silence(events, standings) is some(line) { found.push(:long_silence(line)) }
  if heartbeat_without_opening(events) is some(line) {
    found.push(:heartbeat_without_opening(line))
  }

  if shared_seconds > timeout { found.push(:shared_time(shared_seconds)) }
  if findings.filter_map(finding => unread_reopening(finding)?.index).min() is some(index) {
    found.push(:unread_reopening(events[index].line))
  }

  if answer_after_submission(events) is some(line) { found.push(:answer_after_submission(line)) }
  if reopening_without_lock(events, standings) is some(line) {
    found.push(:reopening_without_lock(line))
  }

  if heartbeat_after_failed_page(events, standings, timeout) is some(line) {
    found.push(:heartbeat_after_failed_page(line))
  }

  found
}

// Returns a caution if the event shouldn't have been possible as things stood.
fn contradiction(event: Event, standing: Standing) -> Caution? {
  :in_section(_, action) = event.action else return none
  if standing.phase == :closed {
    return if action is :open { :open_after_closing(event.line) } else { none }
  }

  if action is not :answer(_, _) { return none }
  if standing.is_locked_out { return :answer_in_lockout(event.line) }
  if standing.is_paused { :answer_in_pause(event.line) } else { none }
}

table is_same_contradiction(one: Caution, other: Caution) -> Bool {
  :answer_in_pause(_)    | :answer_in_pause(_)    => true
  :answer_in_lockout(_)  | :answer_in_lockout(_)  => true
  :open_after_closing(_) | :open_after_closing(_) => true
  _                      | _                      => false
}

// Returns the first contradiction of each kind, in the order of their events.
fn contradictions(events: [Event], standings: [Standing]) -> List<Caution> {
  claim every caution in result {
    caution is :answer_in_pause(_) | :answer_in_lockout(_) | :open_after_closing(_)
  }

  var found = List<Caution>()
  for index, event in events {
    caution = contradiction(event, standings[index]) else continue
    if not found.any(earlier => is_same_contradiction(earlier, caution)) { found.push(caution) }
  }

  found
}

// Something that stays as an event leaves it, until another event changes it.
type Switch = pause | lockout | section(Text)

fn switch_of(action: Action) -> Switch? {
  match action {
    :pause | :resume => :pause
    :lockout | :readmit => :lockout
    :in_section(name, :lock | :submit | :reopen) => :section(name)
    else => none
  }
}

// Finds different events that work one switch in the same second. The log may not have those in
// their true order, and the effect of a wrong order can last for the rest of the sitting.
fn ties(events: [Event]) -> List<Caution> {
  claim every caution in result { caution is :tie(_, _) }

  var latest = Map<Switch, Event>(), found = List<Caution>()
  for event in events {
    switch = switch_of(event.action) else continue
    if latest.get(switch) is some(last) and last.at == event.at and last.action != event.action {
      found.push(:tie(last.line, event.line))
    }

    latest[switch] = event
  }

  found
}

// Finds extensions that are logged again in the same second, as when exports overlap. Unlike other
// events, extensions add up.
fn repeated_extensions(events: [Event]) -> List<Caution> {
  claim every caution in result { caution is :repeated_extension(_, _) }

  var first_lines = Map<(Second, Text, Seconds), Int>(), found = List<Caution>()
  for event in events {
    :in_section(section, :extension(length)) = event.action else continue
    first_line = first_lines.get_or_insert((event.at, section, length), event.line)
    if first_line != event.line { found.push(:repeated_extension(event.line, first_line)) }
  }

  found
}

// Returns the line of the first `end` that has no `start` in force. One in the same second as an
// `end` that had is only a copy.
fn end_without_start(events: [Event], start: Action, end: Action) -> Int? {
  claim every line: Int {
    if is_in_order(events) {
      (result == line) == is_first(events, line, index => lacks_start(events, index, start, end))
    }
  }

  var is_in_force = false, ended_at: Second? = none
  for index, event in events {
    invariant is_in_force == facts.is_in_force(events[..index], start, end)
    invariant if ended_at is some(at) {
      any earlier in 0..index {
        events[earlier].at == at and facts.ends(events, earlier, start, end)
      }
    }

    invariant every earlier in 0..index {
      if is_in_order(events) and facts.ends(events, earlier, start, end) {
        ended_at is some(at) and events[earlier].at <= at
      }
    }

    invariant every earlier in 0..index { not lacks_start(events, earlier, start, end) }

    if event.action == end {
      if not is_in_force and ended_at != event.at { return event.line }
      is_in_force = false
      ended_at = event.at
    }

    if event.action == start { is_in_force = true }
  }

  none
}

// Returns the line of the first event that comes after too long a silence with a section open.
fn after_long_silence(events: [Event], standings: [Standing]) -> Int? {
  proved require recap.are_true_to(standings, events)

  claim every line: Int {
    (result == line) == is_first(events, line, index => follows_long_silence(events, index))
  }

  for index in 1..events.size {
    silence = events[index].at - events[index - 1].at
    if silence > max_silence and standings[index].is_any_open { return events[index].line }
  }

  none
}

// Returns the line of the first healthy heartbeat that comes before its section opens or closes,
// and leads to an answer, a lock or a submission. A waiting room's would lead to an opening.
fn heartbeat_without_opening(events: [Event]) -> Int? {
  claim every line: Int {
    (result == line) == is_first(events, line, index => lacks_opening(events, index))
  }

  // The index of the event that first opens or closes each section.
  var firsts = Map<Text, Int>()
  for index, event in events {
    invariant every section: Text {
      if firsts.get(section) is some(first) {
        first < index and facts.first_opens_or_closes(events, first, section)
      } else {
        every earlier in 0..index { not facts.opens_or_closes(events[earlier], section) }
      }
    }

    :in_section(section, action) = event.action else continue
    if Phase.waiting.after(action) != :waiting { _ = firsts.get_or_insert(section, index) }
  }

  for index, event in events {
    :in_section(section, :heartbeat(_, true)) = event.action else continue
    first = firsts.get(section) else continue
    if index < first and events[first].action is :in_section(_, :answer(_, _) | :lock | :submit) {
      return event.line
    }
  }

  none
}

// Returns the reopening that ended the section's last cutoff, if the section was then submitted
// with time missing, and no reading shows how much that reopening offered.
fn unread_reopening(finding: Finding) -> Reopening? {
  if finding.verdict is not :submitted(_) | :short_and_submitted(_, _) { return none }
  reopening = (try finding.cutoffs.last()).lock.reopening else panic("a submission closed it later")

  // A finding has no readings from after the second of its final submission.
  if finding.readings.any(reading => reading.at >= reopening.at) { none } else { reopening }
}

// Returns the line of the first answer to a section that a submission closed in an earlier second.
fn answer_after_submission(events: [Event]) -> Int? {
  claim every line: Int {
    (result == line) == is_first(events, line, index => follows_submission(events, index))
  }

  // For each section that's closed, the index of the event that closed it.
  var closings = Map<Text, Int>()
  for index, event in events {
    invariant every section: Text {
      if closings.get(section) is some(closing) {
        facts.is_closed_by(events[..index], closing, section)
      } else {
        not facts.is_closed(events[..index], section)
      }
    }

    invariant every earlier in 0..index { not follows_submission(events, earlier) }

    :in_section(section, action) = event.action else continue
    match action {
      :lock | :submit => _ = closings.get_or_insert(section, index)
      :reopen => _ = closings.swap_remove(section)
      :answer(_, _) => {
        closing = events[closings.get(section) else continue]
        if closing.action is :in_section(_, :submit) and closing.at < event.at { return event.line }
      }
      else => {}
    }
  }

  none
}

// Returns the line of the first reopening of a section that was open. One in the same second as a
// reopening that did open that section is only a copy, whichever comes first.
fn reopening_without_lock(events: [Event], standings: [Standing]) -> Int? {
  proved require recap.are_true_to(standings, events)

  claim every line: Int {
    (result == line) == is_first(events, line, index => lacks_lock(events, index))
  }

  var opened = Set<(Text, Second)>()
  for index, event in events {
    invariant every section: Text, at: Second {
      opened.has((section, at)) == any earlier in 0..index {
        facts.reopens(events[earlier], section)
          and events[earlier].at == at
          and not facts.is_open(events[..earlier], section)
      }
    }

    if event.action is :in_section(section, :reopen) and standings[index].phase != :open {
      opened.add((section, event.at))
    }
  }

  events.first_where(event => {
    event.action is :in_section(section, :reopen) and not opened.has((section, event.at))
  })?.line
}

// Returns the line of the first healthy heartbeat for an open section whose latest page or answer
// is a failed page from more than the timeout before.
fn heartbeat_after_failed_page(events: [Event], standings: [Standing], timeout: Seconds) -> Int? {
  proved require recap.are_true_to(standings, events)

  claim every line: Int {
    (result == line) == is_first(events, line, index => follows_failed_page(events, index, timeout))
  }

  // `failures` has the index of each section's latest page or answer, if that's a failed page.
  var failures = Map<Text, Int>()
  for index, event in events {
    invariant every section: Text {
      if failures.get(section) is some(failure) {
        facts.is_standing_failure(events[..index], failure, section)
      } else {
        every earlier in 0..index {
          not facts.is_standing_failure(events[..index], earlier, section)
        }
      }
    }

    invariant every earlier in 0..index { not follows_failed_page(events, earlier, timeout) }

    :in_section(section, action) = event.action else continue
    match action {
      :page(_, false) => failures[section] = index
      :page(_, true) | :answer(_, _) => _ = failures.swap_remove(section)
      :heartbeat(_, true) => {
        failed_at = events[failures.get(section) else continue].at
        if event.at - failed_at > timeout and standings[index].phase == :open { return event.line }
      }
      else => {}
    }
  }

  none
}
