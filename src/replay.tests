import ./events { SectionAction }
import ./model { Short, Step }
import ./samples { Row, essay, events_at, heartbeat, lock, page, quiz }
import ./timeline { Span }

fn replayed(log: [Row], rest: Seconds = 0) -> Timeline {
  rebuild(events_at(log), Map.of_pairs([("essay", rest)]), 60)
}

const phone_heartbeat = essay(:heartbeat("phone", true))

test "silence with healthy heartbeats is working time, and two devices don't double it" {
  timeline = replayed([
    (0, page),
    (30, phone_heartbeat),
    (60, heartbeat),
    (90, phone_heartbeat),
    (150, lock),
  ])

  expect timeline.spans
    == [Span { start: 0, end: 150, activity: Activity { section: "essay", label: :working } }]
}

test "a tab that's left on another section takes no time from the one being worked on" {
  earlier = each(SectionAction.lock, :open, :extension(60))  // It's closed, open or yet to open.
  old_tab = quiz(:heartbeat("pc", each(true, false)))
  timeline = replayed([
    (0, quiz(earlier)),
    (0, page),
    (1, old_tab),
    (30, heartbeat),
    (31, old_tab),
    (60, lock),
  ])

  expect timeline.total("essay", :working) == 60
}

test "the last section's final answer or page takes no time from the next" {
  answer = quiz(:answer("pc", "q9"))
  reload = quiz(:page("pc", true))
  submit = quiz(:submit)
  (first, second) = each((answer, submit), (submit, reload))
  timeline = replayed([(0, page), (1, first), (1, second), (30, lock)])
  expect timeline.total("essay", :working) == 30
}

test "a gap before a reconnection is unavailable from the timeout on" {
  timeline = replayed([(0, page), (300, phone_heartbeat), (310, lock)])
  expect timeline.total("essay", :working) == 70
  expect timeline.total("essay", :unavailable(:offline)) == 240
}

test "a section's pauses share its permitted rest" {
  log: List<Row> = [(0, page), (5, :pause), (25, :resume), (30, :pause), (55, lock)]
  timeline = replayed(log, rest: 30)
  expect timeline.total("essay", :rest) == 30
  expect timeline.total("essay", :unavailable(:long_pause)) == 15
}

fn activities(timeline: Timeline) -> List<Activity> {
  timeline.spans.flat_map(span => List.filled(span.end - span.start, span.activity))
}

test "every second has the model's label" (steps: List<Step>, rest: Short, timeout: Short) {
  events = model.events_of(steps)
  timeline = rebuild(events, Map.of_pairs([("essay", rest), ("quiz", rest)]), timeout)
  expect activities(timeline) == model.seconds_of(events, rest, timeout)
}

test "readings change no second's label" (steps: List<Step>, rest: Short, timeout: Short) {
  events = model.events_of(steps)
  rests = Map<Text, Seconds>.of_pairs([("essay", rest), ("quiz", rest)])
  read = rebuild(events, rests, timeout)
  unread = rebuild(model.without_readings(events), rests, timeout)
  if unread.spans.is_empty() { return }

  // Like any row, a reading can make the sitting longer.
  expect activities(read)[unread.start - read.start..unread.end - read.start] == activities(unread)
}
