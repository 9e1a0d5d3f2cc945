// Holds whole logs against the spec's own sentences. A story says what really happened to a
// student. A pretend platform logs it, and the program has to get the story back from that log. So
// unlike the model, nothing here decides what a signal means or how long it lasts.
import time
import ./allowances { Allowance, SittingId }
import ./audits { Policy }
import ./log
import ./verdicts { Verdict }

type Doing = thinking | paused | locked_out | paused_and_locked_out | cut_off
type Link = healthy | failing | disconnected
type Length = Int where 1 <= it <= 150
type Interval = Int where 1 <= it <= 60

// `old_tab` is a tab on the laptop that was left on an earlier section.
data Scene {
  length: Length,
  doing: Doing,
  laptop: Link,
  phone: Link,
  old_tab: Link = :disconnected,
}

fn Scene.is_paused(self) -> Bool { @doing is :paused | :paused_and_locked_out }
fn Scene.is_locked_out(self) -> Bool { @doing is :locked_out | :paused_and_locked_out }

const before_exam = Scene {
  length: 1,
  doing: :thinking,
  laptop: :disconnected,
  phone: :disconnected,
}

// A row of the log, from its section on.
type Row = Text

fn switch_rows(was_on: Bool, is_on: Bool, on: Str, off: Str) -> List<Row> {
  if was_on == is_on { [] } else if is_on { [on] } else { [off] }
}

// A device that's connected keeps beating, even if the student is paused, locked out or cut off.
fn device_rows(device: Str, was: Link, link: Link, is_beat_due: Bool) -> List<Row> {
  if link == :disconnected {
    return if was == link { [] } else { [",{device},disconnect,"] }
  }

  if was == link and not is_beat_due { return [] }
  [heartbeat_row("essay", device, link)]
}

fn old_tab_rows(link: Link, is_beat_due: Bool) -> List<Row> {
  if link != :disconnected and is_beat_due { [heartbeat_row("quiz", "laptop", link)] } else { [] }
}

fn heartbeat_row(section: Str, device: Str, link: Link) -> Row {
  "{section},{device},heartbeat,{if link == :healthy { "ok" } else { "error" }}"
}

// The student never loads a page or answers. The log ends with a lock, and an extension that comes
// too late.
fn log_of(seconds: [Scene], interval: Interval) -> Text {
  var rows: List<(Int, Row)> = [(0, "quiz,,submit,"), (0, "essay,,open,")], was = before_exam
  for at, now in seconds {
    changes = switch_rows(was.is_paused(), now.is_paused(), ",,pause,", ",,resume,")
      + switch_rows(was.is_locked_out(), now.is_locked_out(), ",,lockout,", ",,readmit,")
      + switch_rows(was.doing == :cut_off, now.doing == :cut_off, "essay,,lock,", "essay,,reopen,")
      + device_rows("laptop", was.laptop, now.laptop, at % interval == 0)
      + device_rows("phone", was.phone, now.phone, (at + 7) % interval == 0)
      + old_tab_rows(now.old_tab, (at + 3) % interval == 0)
    for row in changes { rows.push((at, row)) }
    was = now
  }

  rows.push((seconds.size, "essay,,lock,"))
  rows.push((seconds.size + 30, "essay,,extension,10"))

  // The latest second comes first, as it does in some exports.
  rows.sort_by(row => -row.0)
  lines = rows.map(((at, row)) => "ann,bio,{time.format(Moment.from_seconds(at))},{row}\n")
  "student,exam,time,section,device,event,detail\n" + lines.join("")
}

fn expect_story_is_told(scenes: [Scene], interval: Interval, allowance: Allowance) {
  seconds = scenes.flat_map(scene => List.filled(scene.length, scene))
  events =
    log.parse(log_of(seconds, interval)).get(SittingId { student: "ann", exam: "bio" }) else []
  policy = Policy { heartbeat_timeout: 60, late_window: 300 }
  audit = audits.audit(Map.of_pairs([("essay", allowance)]), events, policy)

  worked = seconds.map(now => {
    now.doing == :thinking and (now.laptop == :healthy or now.phone == :healthy)
  })

  counted = audit.timeline.spans.flat_map(span => {
    List.filled(span.end - span.start, span.activity.label == :working)
  })

  expect counted == worked + List.filled(30, false)

  paused = seconds.count(now => now.doing == :paused)
  expect audit.timeline.total("essay", :rest) == min(paused, allowance.rest)

  missing = allowance.standard + allowance.extra - worked.count(was_working => was_working)
  expect audit.findings[0].verdict == if missing > 0 { Verdict.short(missing) } else { :given }
}

test "a second is working time just when the student could really work" (
  scenes: List<Scene>,
  interval: Interval,
  extra: Length,
  rest: Length,
) {
  expect_story_is_told(scenes, interval, Allowance { standard: 60, extra, rest })
}

test "three silent hours count in full, up to the slowest heartbeat that's trusted" {
  scene = Scene { length: 150, doing: :thinking, laptop: :healthy, phone: each(Link.all) }
  allowance = Allowance { standard: 7200, extra: each(3600, 3601), rest: 0 }
  expect_story_is_told(List.filled(72, scene), each(30, 59, 60), allowance)
}
