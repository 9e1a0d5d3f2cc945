// Why adding up the spans' lengths counts their seconds.
part of timeline

spec fn length_before(spans: [Span], limit: Int, section: Text, label: Label) -> Int {
  spans.sum(span => {
    is_wanted = span.activity.section == section and span.activity.label == label
    if is_wanted and span.start < limit { min(span.end, limit) - span.start } else { 0 }
  })
}

proof fn one_more_second(spans: [Span], second: Int, section: Text, label: Label) {
  require every span in spans { span.start < span.end }
  require spans.count(span => span.covers(second)) <= 1

  claim length_before(spans, second + 1, section, label)
    == length_before(spans, second, section, label)
      + if spans.last_where(span => span.covers(second))?.activity == Activity { section, label } {
        1
      } else {
        0
      }

  if not spans.is_empty() {
    one_more_second(spans[..spans.size - 1], second, section, label)
  }
}

proof fn lengths_count_seconds(timeline: Timeline, limit: Int, section: Text, label: Label) {
  require limit <= 1 << 40
  decreases limit - timeline.start

  claim length_before(timeline.spans, limit, section, label)
    == timeline.count_before(limit, section, label)

  if timeline.start < limit {
    lengths_count_seconds(timeline, limit - 1, section, label)
    one_more_second(timeline.spans, limit - 1, section, label)
  }
}
