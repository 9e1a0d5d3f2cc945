// A sitting's seconds, each with one label.
part proofs/timeline

// A time, in whole seconds since 1970. The range holds every Moment.
pub type Second = Int where -(1 << 40) <= it <= 1 << 40

// Why the questions were unavailable.
pub type Cause = closed | lockout | long_pause | device_error | offline

pub type Label = working | rest | unavailable(Cause)

// How a second was spent, and the section that it counts toward, if any was open.
pub data Activity { section: Text?, label: Label }

// The seconds from `start` up to, but not including, `end`.
pub data Span { start: Second, end: Second, activity: Activity }

pub spec fn Span.covers(self, second: Int) -> Bool { @start <= second < @end }

pub type Timeline {
  pub readonly start: Second,
  pub readonly end: Second,
  pub readonly spans: List<Span>,
}
  claim @start <= @end
  claim every span in @spans { @start <= span.start < span.end <= @end }
  claim if @spans.last() is some(last) { last.end == @end }
  // Every second of the sitting has exactly one label, and no other second has any.
  claim every second: Int {
    @spans.count(span => span.covers(second)) == if @start <= second < @end { 1 } else { 0 }
  }

pub fn Timeline.new(start: Second) -> Timeline { Timeline { start, end: start, spans: [] } }

// No second from `limit` on counts toward the section.
pub spec fn Timeline.is_over_by(self, section: Str, limit: Int) -> Bool {
  every span in @spans {
    if span.activity.section == section { span.end <= limit }
  }
}

pub spec fn Timeline.activity_at(self, second: Int) -> Activity? {
  @spans.last_where(span => span.covers(second))?.activity
}

// Counts, one by one, the section's seconds before `limit` that have this label.
pub spec fn Timeline.count_before(self, limit: Int, section: Text, label: Label) -> Int {
  range_list(@start, max(@start, limit))
    .count(second => @activity_at(second) == Activity { section, label })
}

pub spec fn Timeline.seconds(self, section: Str, label: Label) -> Int {
  @spans.sum(span => if span.activity.section == section and span.activity.label == label {
    span.end - span.start
  } else {
    0
  })
}

// Labels the seconds from the timeline's end up to `until`.
pub fn Timeline.extend(edit self, until: Second, activity: Activity) {
  require @end < until

  claim @start == old @start and @end == until
  claim every second: Int {
    @activity_at(second)
      == if old @end <= second < until { some(activity) } else { (old self).activity_at(second) }
  }

  claim every section: Text, limit: Int {
    if activity.section != section and (old self).is_over_by(section, limit) {
      @is_over_by(section, limit)
    }
  }

  claim every section: Text, label: Label {
    added = if activity.section == section and activity.label == label {
      until - old @end
    } else {
      0
    }

    @seconds(section, label) == (old self).seconds(section, label) + added
  }

  if edit @spans.last() is some(last) and last.activity == activity {
    last.end = until
  } else {
    @spans.push(Span { start: @end, end: until, activity })
  }

  @end = until
}

// Counts a section's seconds that have this label.
pub fn Timeline.total(self, section: Str, label: Label) -> Int {
  claim result == @seconds(section, label)
  claim result == @count_before(@end, section, label)

  @total_before(@end, section, label)
}

pub fn Timeline.total_before(self, limit: Second, section: Str, label: Label) -> Int {
  claim result == @count_before(limit, section, label)

  proof lengths_count_seconds(self, limit, section, label)

  @spans.sum(span => {
    is_wanted = span.activity.section == section and span.activity.label == label
    if is_wanted and span.start < limit { min(span.end, limit) - span.start } else { 0 }
  })
}
