// Words the findings for the disability office.
import printf
import time
import unicode
import ./cautions { Caution }
import ./cutoffs { Cutoff, Lateness }
import ./extensions { Extension, Outcome }
import ./findings { Finding }
import ./grace { Grace }
import ./roster { Review, Roster }
import ./timeline { Cause, Label, Second, Timeline }
import ./timer { Reading }
import ./verdicts { Verdict }

fn length(seconds: Int) -> Text { "{seconds / 60}m {(seconds % 60).zero_pad(2)}s" }

fn clock(at: Second) -> Text {
  moment = Moment.from_seconds(at)
  "{time.date(moment)} {time.time_of_day(moment)}"
}

table cause_name(cause: Cause) -> Str {
  :closed       => "no section open"
  :lockout      => "lockout"
  :long_pause   => "paused beyond permitted rest"
  :device_error => "device error"
  :offline      => "offline"
}

fn label_text(label: Label) -> Text {
  match label {
    :working => "working"
    :rest => "rest"
    :unavailable(cause) => "unavailable: {cause_name(cause)}"
  }
}

fn shortfall_text(shortfall: Int, grace: Grace) -> Text {
  if grace.covers(shortfall) {
    "short by {length(shortfall)}, within the grace"
  } else {
    "SHORT by {length(shortfall)}"
  }
}

fn verdict_text(verdict: Verdict, grace: Grace) -> Text {
  // A section is called SHORT just when its shortfall is more than the grace.
  claim result.starts_with("SHORT")
    == (verdict is :short(shortfall) | :short_and_submitted(shortfall, _)
      and shortfall > grace.seconds)

  match verdict {
    :given => "the time was given"
    :short(shortfall) => shortfall_text(shortfall, grace)
    :short_and_submitted(shortfall, unused) => {
      "{shortfall_text(shortfall, grace)}, and submitted with a further {length(unused)} unused"
    }
    :submitted(unused) => "submitted with {length(unused)} unused"
    :unfinished(missing) => "UNDETERMINED, as the log ends with it open and {length(missing)} owed"
    :not_opened => "UNDETERMINED, as the log doesn't show it opening"
    :no_allowance => "UNDETERMINED, as it has no allowance"
  }
}

// Names come from the input files, so no line may carry their control characters to a terminal.
fn add_line(edit out: Text, line: Str) { out.add("{printf.replace_control_chars(line)}\n") }

fn totals_table(finding: Finding, timeline: Timeline) -> Text {
  var cells = List<List<Text>>(), rest_note = ""
  if finding.allowance is some(allowance) {
    parts = "{length(allowance.standard)} standard + {length(allowance.extra)} extra"
    cells.push(["Allowed", length(allowance.allowed()), parts])
    rest_note = "of {length(allowance.rest)} permitted"
  }

  var unavailable = 0, causes = List<Text>()
  for cause in Cause.all {
    seconds = timeline.total(finding.section, :unavailable(cause))
    unavailable += seconds
    if seconds > 0 { causes.push("{cause_name(cause)} {length(seconds)}") }
  }

  cells.push(["Working", length(timeline.total(finding.section, :working))])
  cells.push(["Rest", length(timeline.total(finding.section, :rest)), rest_note])
  cells.push(["Unavailable", length(unavailable), causes.join(", ")])
  unicode.format_table(cells, [:left, :right])
}

fn evidence(at: Second, line: Int) -> Text { "{clock(at)} (line {line})" }

fn gain_text(gain: Int) -> Text {
  if gain == 0 { return "as expected" }
  "{length(gain.abs())} {if gain < 0 { "less" } else { "more" }} than expected"
}

fn add_readings(edit out: Text, readings: [Reading]) {
  first = readings.first() else return
  shown = "{length(first.left)} at {evidence(first.at, first.line)}"
  add_line(edit out, "    Timer first read {shown}, {gain_text(first.gain)}.")
  for drift in timer.drifts(readings[1..]) {
    change = "{if drift.gain < 0 { "lost" } else { "gained" }} {length(drift.gain.abs())}"
    add_line(edit out, "      It {change} by {evidence(drift.last.at, drift.last.line)}.")
  }
}

table lateness_text(lateness: Lateness) -> Str {
  :within_owed  => "within the time owed"
  :within_timer => "within the time on the timer"
  :beyond       => "beyond the time owed"
}

fn add_cutoff(edit out: Text, cutoff: Cutoff) {
  lock = cutoff.lock
  var remaining = "{length(cutoff.owed)} owed"
  if cutoff.on_timer is some(left) { remaining.add(", and {length(left)} on the timer") }
  add_line(edit out, "    Cut off at {evidence(lock.at, lock.line)} with {remaining}.")
  for answer in cutoff.late_answers {
    delay = length(answer.at - lock.at)
    lateness = lateness_text(cutoff.lateness(answer))
    subject = "Answer to {answer.question} (line {answer.line})"
    add_line(edit out, "      {subject} arrived {delay} later, {lateness}.")
  }

  if cutoff.later_count > 0 {
    count = cutoff.later_count.with_noun("answer", "answers")
    add_line(edit out, "      Not listed: {count} from after the late window.")
  }

  ending = if lock.reopening?.at is some(at) {
    "Reopened at {clock(at)}."
  } else {
    "Never reopened."
  }

  add_line(edit out, "      {ending}")
}

table outcome_text(outcome: Outcome) -> Str {
  :in_time        => "It came before the section closed."
  :reopened       => "The section had closed, but it reopened."
  :never_reopened => "It makes up for nothing: the section had closed, and never reopened."
}

fn add_extension(edit out: Text, extension: Extension) {
  granted = evidence(extension.at, extension.line)
  add_line(edit out, "    Extension of {length(extension.length)} at {granted}.")
  add_line(edit out, "      {outcome_text(extension.outcome)}")
}

fn add_finding(edit out: Text, finding: Finding, timeline: Timeline, grace: Grace) {
  add_line(edit out, "  {finding.section}: {verdict_text(finding.verdict, grace)}")
  for line in totals_table(finding, timeline).lines() {
    add_line(edit out, "    {line.trim_end()}")
  }

  add_readings(edit out, finding.readings)
  for cutoff in finding.cutoffs {
    if not grace.hides(cutoff) { add_cutoff(edit out, cutoff) }
  }

  for extension in finding.extensions { add_extension(edit out, extension) }
}

fn caution_text(caution: Caution) -> Text {
  match caution {
    :answer_in_pause(line) =>
      "line {line} is an answer during a pause, so the log may lack a resume"
    :answer_in_lockout(line) => {
      "line {line} is an answer during a lockout, so the log may lack a readmit"
    }
    :open_after_closing(line) => {
      "line {line} opens a section that had closed, so the log may lack a reopen"
    }
    :tie(line, next) => {
      "lines {line} and {next} are in the same second, and their order may decide the verdict"
    }
    :repeated_extension(line, first) => {
      "line {line} repeats the extension on line {first}, and may be only a copy"
    }
    :readmit_without_lockout(line) => {
      "line {line} is a readmit with no lockout in force, so the log may lack a lockout"
    }
    :resume_without_pause(line) => {
      "line {line} is a resume with no pause in force, so the log may lack a pause"
    }
    :other_capitals(line) => "line {line} names this sitting in other capitals, and was left out"
    :long_silence(line) => {
      "line {line} follows over 4 hours of silence with a section open, so the log may hold a retake"
    }
    :heartbeat_without_opening(line) => {
      "line {line} is a heartbeat before its section opened, so the log may lack an open"
    }
    :shared_time(seconds) => {
      "two or more sections were showing at once for {length(seconds)}, so that time may be in the wrong section"
    }
    :unread_reopening(line) => {
      "line {line} reopens a section after a cutoff, and the log doesn't show how much time that offered"
    }
    :answer_after_submission(line) => {
      "line {line} is an answer after its section was submitted, so it may be lost, or the log may lack a reopen"
    }
    :reopening_without_lock(line) =>
      "line {line} reopens a section that was open, so the log may lack a lock"
    :heartbeat_after_failed_page(line) => {
      "line {line} is a healthy heartbeat long after a failed page, so the questions may not have loaded"
    }
  }
}

fn add_sitting(edit out: Text, review: Review, grace: Grace) {
  Review { id, is_logged, audit, cautions } = review
  period = "{clock(audit.timeline.start)} to {clock(audit.timeline.end)}"
  add_line(edit out, "{id.student}, {id.exam}: {if is_logged { period } else { "not in the log" }}")
  for caution in cautions { add_line(edit out, "  Caution: {caution_text(caution)}.") }

  for finding in audit.findings {
    out.add("\n")
    add_finding(edit out, finding, audit.timeline, grace)
  }

  out.add("\n")
}

fn add_timeline(edit out: Text, timeline: Timeline) {
  if timeline.spans.is_empty() { return }

  var cells: List<List<Text>> = [["From", "Length", "Section", "Label"]]
  for span in timeline.spans {
    section = span.activity.section else "-"
    label = label_text(span.activity.label)
    cells.push([clock(span.start), length(span.end - span.start), section, label])
  }

  for line in unicode.format_table(cells, [:left, :right]).lines() {
    add_line(edit out, "  {line}")
  }

  out.add("\n")
}

fn summary(verdicts: [Verdict], grace: Grace) -> Text {
  var short = 0, within = 0, given = 0, submitted = 0, undetermined = 0
  for verdict in verdicts {
    match verdict {
      :short(shortfall) | :short_and_submitted(shortfall, _) => {
        if grace.covers(shortfall) { within += 1 } else { short += 1 }
      }
      :given => given += 1
      :submitted(_) => submitted += 1
      :unfinished(_) | :not_opened | :no_allowance => undetermined += 1
    }
  }

  var line = "Sections: {short} short, "
  if grace.seconds > 0 { line.add("{within} within the grace of {grace.seconds}s, ") }
  line + "{given} given, {submitted} submitted early, {undetermined} undetermined."
}

pub fn write(roster: Roster, grace: Grace, shows_timeline: Bool) -> Text {
  var out = "", verdicts = List<Verdict>()
  roster.for_each_review(review => {
    add_sitting(edit out, review, grace)
    if shows_timeline { add_timeline(edit out, review.audit.timeline) }
    verdicts += review.audit.findings.map(finding => finding.verdict)
  })

  add_line(edit out, summary(verdicts, grace))
  left_out = roster.left_out_count()
  if left_out > 0 {
    add_line(edit out, "Left out: {left_out.with_noun("sitting", "sittings")} with no allowances.")
  }

  timeout = roster.policy.heartbeat_timeout
  add_line(edit out, "Times are UTC. A device counts as offline {timeout}s after its last signal.")
  out
}
