fn sample() -> Timeline {
  var timeline = Timeline.new(100)
  timeline.extend(110, Activity { section: "essay", label: :working })
  timeline.extend(130, Activity { section: "essay", label: :working })
  timeline.extend(135, Activity { section: "essay", label: :rest })
  timeline.extend(142, Activity { section: "quiz", label: :working })
  timeline.extend(150, Activity { section: "essay", label: :working })
  timeline
}

test "neighbors with the same activity become one span" {
  expect sample().spans.map(span => (span.start, span.end))
    == [(100, 130), (130, 135), (135, 142), (142, 150)]
}

test "a total counts one label of one section" {
  expect sample().total("essay", :working) == 38
  expect sample().total("essay", :rest) == 5
  expect sample().total("quiz", :working) == 7
  expect sample().total("quiz", :rest) == 0
}

test "a total can stop in the middle of a span" {
  expect sample().total_before(100, "essay", :working) == 0
  expect sample().total_before(145, "essay", :working) == 33
}
