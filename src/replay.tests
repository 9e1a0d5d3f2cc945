import ./events { Action, SectionAction }
import ./model { Short, Step }
import ./timeline { Span }

fn essay_timeline(log: [(Second, Action)], rest: Seconds = 0) -> Timeline {
  events = log.map(((at, action)) => Event { at, line: 1, action })
  rebuild(events, Map.of_pairs([("essay", rest)]), 60)
}

const page: Action = :in_section("essay", :page("laptop", true))
const lock: Action = :in_section("essay", :lock)
fn heartbeat(device: Str) -> Action { :in_section("essay", :heartbeat(device, true)) }

test "silence with healthy heartbeats is working time, and two devices don't double it" {
  timeline = essay_timeline([
    (0, page),
    (30, heartbeat("phone")),
    (60, heartbeat("laptop")),
    (90, heartbeat("phone")),
    (150, lock),
  ])

  expect timeline.spans
    == [Span { start: 0, end: 150, activity: Activity { section: "essay", label: :working } }]
}

test "a tab that's left on another section takes no time from the one being worked on" {
  quiz = each(SectionAction.lock, :open, :extension(60))  // It's closed, open or yet to open.
  old_tab = Action.in_section("quiz", :heartbeat("laptop", each(true, false)))
  timeline = essay_timeline([
    (0, :in_section("quiz", quiz)),
    (0, page),
    (1, old_tab),
    (30, heartbeat("laptop")),
    (31, old_tab),
    (60, lock),
  ])

  expect timeline.total("essay", :working) == 60
}

test "the last section's final answer or page takes no time from the next" {
  answer = Action.in_section("quiz", :answer("laptop", "q9"))
  reload = Action.in_section("quiz", :page("laptop", true))
  submit = Action.in_section("quiz", :submit)
  (first, second) = each((answer, submit), (submit, reload))
  timeline = essay_timeline([(0, page), (1, first), (1, second), (30, lock)])
  expect timeline.total("essay", :working) == 30
}

test "a gap before a reconnection is unavailable from the timeout on" {
  timeline = essay_timeline([(0, page), (300, heartbeat("phone")), (310, lock)])
  expect timeline.total("essay", :working) == 70
  expect timeline.total("essay", :unavailable(:offline)) == 240
}

test "a section's pauses share its permitted rest" {
  log: List<(Second, Action)> = [(0, page), (5, :pause), (25, :resume), (30, :pause), (55, lock)]
  timeline = essay_timeline(log, rest: 30)
  expect timeline.total("essay", :rest) == 30
  expect timeline.total("essay", :unavailable(:long_pause)) == 15
}

fn activities(timeline: Timeline) -> List<Activity> {
  timeline.spans.flat_map(span => List.filled(span.end - span.start, span.activity))
}

test "every second has the model's label" (steps: List<Step>, rest: Short, timeout: Short) {
  events = model.events_of(steps)
  timeline = rebuild(events, Map.of_pairs([("essay", rest), ("quiz", rest)]), timeout)
  expect activities(timeline) == model.seconds_of(events, rest, timeout)
}

test "readings change no second's label" (steps: List<Step>, rest: Short, timeout: Short) {
  events = model.events_of(steps)
  rests = Map<Text, Seconds>.of_pairs([("essay", rest), ("quiz", rest)])
  read = rebuild(events, rests, timeout)
  unread = rebuild(model.without_readings(events), rests, timeout)
  if unread.spans.is_empty() { return }

  // Like any row, a reading can make the sitting longer.
  expect activities(read)[unread.start - read.start..unread.end - read.start] == activities(unread)
}
