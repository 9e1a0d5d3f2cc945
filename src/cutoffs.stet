// Premature cutoffs, and the answers that arrived after them.
import ./events { Event, Seconds }
import ./history { Closure }
import ./timeline { Second, Timeline }

pub data Answer { at: Second, line: Int, question: Text }

// A lock that came while working time was still owed, even if that was made up later.
pub data Cutoff {
  lock: Closure,
  owed: Int,
  late_answers: List<Answer>,
  // How many more answers arrived while it was locked, too late to count as just after.
  later_count: Int,
}

pub spec fn is_logged(answer: Answer, section: Str, events: [Event]) -> Bool {
  any event in events {
    event.action is :in_section(name, :answer(_, question))
      and name == section
      and answer == Answer { at: event.at, line: event.line, question }
  }
}

pub spec fn is_just_after(answer: Answer, lock: Closure, window: Int) -> Bool {
  had_reopened = lock.reopened_at is some(at) and at < answer.at
  lock.at <= answer.at <= lock.at + window and not had_reopened
}

pub fn answers_to(section: Str, events: [Event]) -> List<Answer> {
  claim every event in events {
    if event.action is :in_section(name, :answer(_, question)) and name == section {
      result.has(Answer { at: event.at, line: event.line, question })
    }
  }

  claim every answer in result { is_logged(answer, section, events) }

  events.filter_map(event => {
    :in_section(name, :answer(_, question)) = event.action else return none
    if name == section { Answer { at: event.at, line: event.line, question } } else { none }
  })
}

fn Cutoff.new(lock: Closure, owed: Int, answers: [Answer], window: Seconds) -> Cutoff {
  claim result.lock == lock and result.owed == owed
  claim every answer: Answer {
    result.late_answers.has(answer) == (answers.has(answer) and is_just_after(answer, lock, window))
  }

  while_locked = answers.filter(answer => lock.includes(answer.at))
  late_answers = while_locked.filter(answer => answer.at - lock.at <= window)
  Cutoff { lock, owed, late_answers, later_count: while_locked.size - late_answers.size }
}

pub fn find(
  section: Str,
  allowed: Int,
  closures: [Closure],
  answers: [Answer],
  timeline: Timeline,
  window: Seconds,
) -> List<Cutoff> {
  claim every closure in closures {
    if closure.ending == :locked
        and timeline.count_before(closure.at, section, :working) < allowed {
      any cutoff in result { cutoff.lock == closure }
    }
  }

  claim every cutoff in result {
    working = timeline.count_before(cutoff.lock.at, section, :working)
    closures.has(cutoff.lock)
      and cutoff.lock.ending == :locked
      and cutoff.owed > 0
      and working + cutoff.owed == allowed
  }

  claim every cutoff in result {
    every answer: Answer {
      cutoff.late_answers.has(answer)
        == (answers.has(answer) and is_just_after(answer, cutoff.lock, window))
    }
  }

  closures.filter_map(closure => {
    owed = allowed - timeline.total_before(closure.at, section, :working)
    if closure.ending == :locked and owed > 0 {
      Cutoff(closure, owed, answers, window)
    } else {
      none
    }
  })
}

// Says whether the answer would have been on time, had the section stayed open for what was owed.
pub fn Cutoff.is_within_owed(self, answer: Answer) -> Bool { answer.at - @lock.at <= @owed }
