// What the claims say of a finding, in the terms of facts.stet.
part of findings

// The part of the allowance that the section's working seconds before `limit` leave uncovered.
spec fn Finding.owed_at(self, limit: Int, timeline: Timeline) -> Int {
  allowance = @allowance else return 0
  allowance.standard + allowance.extra - timeline.count_before(limit, @section, :working)
}

// The time is called given just when none is missing. A section that's locked for good before then
// is short by every missing second, whatever extensions were granted, and no shortfall is larger.
pub spec fn Finding.has_fair_verdict(self, events: [Event], timeline: Timeline) -> Bool {
  missing = @owed_at(timeline.end, timeline)
  is_cut_short = missing > 0 and facts.is_locked_for_good(events, @section)
  match @verdict {
    :no_allowance => @allowance is none
    :given => @allowance is not none and missing <= 0
    :short(shortfall) => is_cut_short and shortfall == missing
    :short_and_submitted(shortfall, unused) =>
      not is_cut_short and shortfall > 0 and unused >= 0 and shortfall + unused == missing
    :submitted(seconds) | :unfinished(seconds) =>
      not is_cut_short and missing > 0 and seconds == missing
    :not_opened => not is_cut_short and missing > 0
  }
}

// What the log says was on the timer when the section closed, if it has an allowance.
spec fn Finding.timer_at(self, closure: Closure, events: [Event]) -> Int? {
  allowance = try @allowance
  facts.timer_at(events, @section, allowance.standard + allowance.extra, closure.at)
}

// If the section ended in a submission with time missing and the timer known, the timer decides.
pub spec fn Finding.is_judged_by_timer(self, events: [Event], timeline: Timeline) -> Bool {
  missing = @owed_at(timeline.end, timeline)
  every index in 0..events.size {
    if facts.final_submission_at(events, index, @section) is some(submission)
        and missing > 0
        and @timer_at(submission, events) is some(left) {
      if missing > left + 5 {
        @verdict is :short_and_submitted(shortfall, unused)
          and (shortfall, unused) == (missing - left, left)
      } else {
        @verdict is :submitted(unused) and unused == missing
      }
    }
  }
}

// A student who submitted is never said to have given up much more time than a known timer held.
pub spec fn Finding.has_fair_unused_time(self, events: [Event]) -> Bool {
  :submitted(unused) | :short_and_submitted(_, unused) = @verdict else return true
  every index in 0..events.size {
    if facts.final_submission_at(events, index, @section) is some(submission)
        and @timer_at(submission, events) is some(left) {
      unused <= left + 5
    }
  }
}

// Its cutoffs are just the log's locks that closed the section while time was owed, or with over 5
// seconds on a known timer.
pub spec fn Finding.has_exact_cutoffs(self, events: [Event], timeline: Timeline) -> Bool {
  none_is_lost = every index in 0..events.size {
    if facts.closure_at(events, index, @section) is some(lock)
        and lock.ending == :locked
        and (@owed_at(lock.at, timeline) > 0 or (@timer_at(lock, events) else 0) > 5) {
      any cutoff in @cutoffs { cutoff.lock == lock }
    }
  }

  none_is_lost and every cutoff in @cutoffs {
    left = @timer_at(cutoff.lock, events) else 0
    cutoff.lock.ending == :locked
      and (cutoff.owed > 0 or left > 5)
      and cutoff.owed == max(@owed_at(cutoff.lock.at, timeline), 0)
      and (if left > 5 { cutoff.on_timer == left } else { cutoff.on_timer is none })
      and any index in 0..events.size { facts.closure_at(events, index, @section) == cutoff.lock }
  }
}

// Each cutoff lists just the answers to its own section that arrived just after it.
pub spec fn Finding.has_exact_late_answers(self, events: [Event], window: Int) -> Bool {
  every cutoff in @cutoffs {
    every answer: Answer {
      cutoff.late_answers.has(answer)
        == (cutoffs.is_logged(answer, @section, events)
          and cutoffs.is_just_after(answer, cutoff.lock, window))
    }
  }
}

// It lists just the section's own extensions. One is said to make up for nothing just when the
// section had closed for good, and so never if it reopened in that second or later.
pub spec fn Finding.has_exact_extensions(self, events: [Event]) -> Bool {
  none_is_lost = every event in events {
    if event.action is :in_section(name, :extension(_)) and name == @section {
      any extension in @extensions { extension.is_granted_by(event, @section) }
    }
  }

  none_is_lost and every extension in @extensions {
    (extension.outcome == :never_reopened)
        == facts.is_closed_for_good_by(events, @section, extension.at)
      and any event in events { extension.is_granted_by(event, @section) }
  }
}

// No cutoff reopens after the last one does, so a reading since then is one since each of them.
pub spec fn Finding.cutoffs_reopen_in_order(self) -> Bool {
  every cutoff in @cutoffs {
    @cutoffs.last() is some(last) and cutoff.lock.reopens_no_later_than(last.lock)
  }
}

// Each of its readings is in a second in which the log has one.
pub spec fn Finding.has_logged_readings(self, events: [Event]) -> Bool {
  every reading in @readings { facts.is_read_in(events, @section, reading.at) }
}

// It calls time unused after a cutoff, with no reading in or after the second of its reopening.
pub spec fn Finding.guesses_unused_time(self, events: [Event]) -> Bool {
  @verdict is :submitted(_) | :short_and_submitted(_, _) and any cutoff in @cutoffs {
    cutoff.lock.reopening?.at is some(reopened_at) and every event in events {
      event.at < reopened_at or facts.reading_of(event, @section) is none
    }
  }
}
