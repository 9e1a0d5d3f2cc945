// Premature cutoffs, and the answers that arrived after them.
import ./events { Event, Seconds }
import ./history { Closure }
import ./timeline { Second, Timeline }
import ./timer { Timer, tolerance }

pub data Answer { at: Second, line: Int, question: Text }

// A lock that came while working time was still owed, or time was still on the timer, even if that
// was made up later.
pub data Cutoff {
  lock: Closure,
  owed: Int,
  // This is none unless the timer was known, and held more than the tolerance.
  on_timer: Int?,
  late_answers: List<Answer>,
  // How many more answers arrived while it was locked, too late to count as just after.
  later_count: Int,
}

pub spec fn is_logged(answer: Answer, section: Str, events: [Event]) -> Bool {
  any event in events {
    event.action is :in_section(name, :answer(_, question))
      and name == section
      and answer == Answer { at: event.at, line: event.line, question }
  }
}

pub spec fn is_just_after(answer: Answer, lock: Closure, window: Int) -> Bool {
  had_reopened = lock.reopening?.at is some(at) and at < answer.at
  lock.at <= answer.at <= lock.at + window and not had_reopened
}

pub fn answers_to(section: Str, events: [Event]) -> List<Answer> {
  claim every event in events {
    if event.action is :in_section(name, :answer(_, question)) and name == section {
      result.has(Answer { at: event.at, line: event.line, question })
    }
  }

  claim every answer in result { is_logged(answer, section, events) }

  events.filter_map(event => {
    :in_section(name, :answer(_, question)) = event.action else return none
    if name == section { Answer { at: event.at, line: event.line, question } } else { none }
  })
}

fn Cutoff.new(
  lock: Closure,
  owed: Int,
  on_timer: Int?,
  answers: [Answer],
  window: Seconds,
) -> Cutoff {
  claim result.lock == lock and result.owed == owed and result.on_timer == on_timer
  claim every answer: Answer {
    result.late_answers.has(answer) == (answers.has(answer) and is_just_after(answer, lock, window))
  }

  while_locked = answers.filter(answer => lock.includes(answer.at))
  late_answers = while_locked.filter(answer => answer.at - lock.at <= window)
  Cutoff { lock, owed, on_timer, late_answers, later_count: while_locked.size - late_answers.size }
}

pub fn find(
  section: Str,
  allowed: Int,
  closures: [Closure],
  answers: [Answer],
  timeline: Timeline,
  timer: Timer,
  window: Seconds,
) -> List<Cutoff> {
  claim every closure in closures {
    if closure.ending == :locked
        and (timeline.count_before(closure.at, section, :working) < allowed
          or (timer.left_at(closure.at) else 0) > 5) {
      any cutoff in result { cutoff.lock == closure }
    }
  }

  claim every cutoff in result {
    working = timeline.count_before(cutoff.lock.at, section, :working)
    left = timer.left_at(cutoff.lock.at) else 0
    closures.has(cutoff.lock)
      and cutoff.lock.ending == :locked
      and (cutoff.owed > 0 or left > 5)
      and cutoff.owed == max(allowed - working, 0)
      and (if left > 5 { cutoff.on_timer == left } else { cutoff.on_timer is none })
  }

  claim every cutoff in result {
    every answer: Answer {
      cutoff.late_answers.has(answer)
        == (answers.has(answer) and is_just_after(answer, cutoff.lock, window))
    }
  }

  claim if every first in 0..closures.size, second in first..closures.size {
    closures[first].reopens_no_later_than(closures[second])
  } {
    every cutoff in result {
      result.last() is some(last) and cutoff.lock.reopens_no_later_than(last.lock)
    }
  }

  closures.filter_map(closure => {
    owed = max(allowed - timeline.total_before(closure.at, section, :working), 0)
    on_timer = if timer.left_at(closure.at) is some(left) and left > tolerance {
      some(left)
    } else {
      none
    }

    if closure.ending == :locked and (owed > 0 or on_timer is not none) {
      Cutoff(closure, owed, on_timer, answers, window)
    } else {
      none
    }
  })
}

pub type Lateness = within_owed | within_timer | beyond

// Says whether the answer would have been on time, had the section stayed open for what was owed,
// or else for what was on the timer.
pub fn Cutoff.lateness(self, answer: Answer) -> Lateness {
  delay = answer.at - @lock.at
  if @owed > 0 and delay <= @owed { return :within_owed }
  if @on_timer is some(left) and delay <= left { :within_timer } else { :beyond }
}
