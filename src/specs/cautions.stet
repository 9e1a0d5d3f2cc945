// What the claims say of a sitting's cautions, in the terms of facts.stet.
part of cautions

// Each of these cautions is given just when its rule says, and names the first such event or
// the exact time.
pub spec fn follow_their_rules(cautions: [Caution], events: [Event], timeout: Int) -> Bool {
  rows_are_exact = every line: Int {
    cautions.has(:readmit_without_lockout(line))
        == is_first(events, line, index => lacks_start(events, index, :lockout, :readmit))
      and cautions.has(:resume_without_pause(line))
        == is_first(events, line, index => lacks_start(events, index, :pause, :resume))
      and cautions.has(:long_silence(line))
        == is_first(events, line, index => follows_long_silence(events, index))
      and cautions.has(:heartbeat_without_opening(line))
        == is_first(events, line, index => lacks_opening(events, index))
      and cautions.has(:answer_after_submission(line))
        == is_first(events, line, index => follows_submission(events, index))
      and cautions.has(:reopening_without_lock(line))
        == is_first(events, line, index => lacks_lock(events, index))
      and cautions.has(:heartbeat_after_failed_page(line))
        == is_first(events, line, index => follows_failed_page(events, index, timeout))
  }

  rows_are_exact and every seconds: Int {
    cautions.has(:shared_time(seconds))
      == (seconds == facts.shared_seconds(events, timeout) and seconds > timeout)
  }
}
