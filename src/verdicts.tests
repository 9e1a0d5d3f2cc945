import ./model { Short }
import ./samples { Row, audit_of, essay_finding, extension, heartbeat, lock, reading, reopen }
import ./samples { submit }

test "a lock is judged to the second" {
  expect essay_finding([(60, lock)]).verdict == :short(30)
  expect essay_finding([(89, lock)]).verdict == :short(1)
  expect essay_finding([(90, lock)]).verdict == :given
}

test "the first of a lock and a submission says how the section ended" {
  expect essay_finding([(60, lock), (60, submit)]).verdict == :short(30)
  expect essay_finding([(60, submit), (60, lock)]).verdict == :submitted(30)
}

test "an extension after the lock makes up only the time for which the section reopened" {
  extended: List<Row> = [(60, lock), (65, extension(30))]
  expect essay_finding(extended + [(95, lock)]).verdict == :short(30)
  expect essay_finding(extended + [(70, reopen), (95, lock)]).verdict == :short(5)
  expect essay_finding(extended + [(70, reopen), (100, lock)]).verdict == :given
}

test "a log that stops early settles nothing" {
  expect essay_finding([(40, heartbeat)]).verdict == :unfinished(50)
  expect audit_of([]).findings[0].verdict == :not_opened
}

test "a submission is short if over 5 seconds more is missing than the timer held" {
  expect essay_finding([(0, reading(60)), (55, submit)]).verdict == :short_and_submitted(30, 5)
  expect essay_finding([(0, reading(60)), (65, submit)]).verdict == :short_and_submitted(25, 0)
  expect essay_finding([(0, reading(84)), (55, submit)]).verdict == :short_and_submitted(6, 29)
  expect essay_finding([(0, reading(60)), (1, reading(84)), (55, submit)]).verdict == :submitted(35)
  expect essay_finding([(0, reading(500)), (55, submit)]).verdict == :submitted(35)
  expect essay_finding([(0, reading(60)), (90, submit)]).verdict == :given
}

test "the timer is known from the second of its first reading" {
  expect essay_finding([(55, submit), (55, reading(5))]).verdict == :short_and_submitted(30, 5)
  expect essay_finding([(55, submit), (56, reading(5))]).verdict == :submitted(35)
}

test "an extension in the second of a submission isn't on the timer then" {
  extended: List<Row> = [(0, reading(60)), (55, extension(30)), (55, submit)]
  expect essay_finding(extended).verdict == :short_and_submitted(30, 5)
  expect essay_finding(extended + [(55, reading(20))]).verdict == :short_and_submitted(35, 0)
}

test "submitting doesn't waive the time that a brief reopening never offered" {
  brief: List<Row> = [(60, lock), (70, reopen), (70, extension(10))]
  expect essay_finding(brief + [(78, submit)]).verdict == :short_and_submitted(20, 2)
  expect essay_finding(brief + [(85, submit)]).verdict == :short_and_submitted(15, 0)
  expect essay_finding(brief + [(78, submit), (79, extension(20))]).verdict
    == :short_and_submitted(20, 2)
  expect essay_finding(brief + [(75, extension(20)), (78, submit)]).verdict == :submitted(22)
  expect essay_finding([(60, lock), (70, reopen), (78, submit)]).verdict == :submitted(22)
}

test "a second brief reopening doesn't waive it either, unless one of them had no limit" {
  brief: List<Row> = [(60, lock), (70, reopen), (70, extension(10)), (78, submit)]
  unlimited: List<Row> = [(60, lock), (70, reopen), (78, submit)]
  again: List<Row> = [(80, extension(5)), (80, reopen), (83, submit)]
  expect essay_finding(brief + again).verdict == :short_and_submitted(15, 4)
  expect essay_finding(brief + [(80, extension(20)), (80, reopen), (83, submit)]).verdict
    == :submitted(19)
  expect essay_finding(brief + [(80, reopen), (83, submit)]).verdict == :submitted(19)
  expect essay_finding(unlimited + again).verdict == :submitted(19)
}

test "a submission in the second of the reopening doesn't waive it" {
  instant: List<Row> = [(60, lock), (70, extension(10)), (70, reopen), (70, submit)]
  expect essay_finding(instant).verdict == :short_and_submitted(20, 10)
  expect essay_finding(instant).extensions[0].outcome == :reopened
  expect essay_finding(instant + [(80, extension(5)), (80, reopen), (83, submit)]).verdict
    == :short_and_submitted(15, 12)
}

test "a reopening on an extension of nothing offers nothing" {
  expect essay_finding([(60, lock), (70, extension(0)), (70, reopen), (71, submit)]).verdict
    == :short_and_submitted(29, 0)
}

test "a known timer replaces the guess about a reopening, either way" {
  brief: List<Row> = [(60, lock), (70, reopen), (70, extension(10))]
  expect essay_finding(brief + [(70, reading(30)), (78, submit)]).verdict == :submitted(22)
  expect essay_finding([(60, lock), (70, reopen), (70, reading(10)), (78, submit)]).verdict
    == :short_and_submitted(20, 2)
}

// What a proctor really offered: the student waits, is let back in for `length`, and submits.
type Offer { wait: Short, length: Short, uses: Short, is_reopened_first: Bool }
type Offers = List<Offer> where 1 <= it.size <= 3

test "the time that no proctor offered stays short, however soon the student submits" (
  offers: Offers,
) {
  var log: List<Row> = [(60, lock)], now = 60
  for offer in offers {
    now += offer.wait
    grant: List<Row> = [(now, extension(offer.length)), (now, reopen)]
    log += if offer.is_reopened_first { grant.reversed() } else { grant }
    now += min(offer.uses, offer.length)
    log.push((now, submit))
  }

  offered = offers.sum(offer => Int(offer.length))
  used = offers.sum(offer => Int(min(offer.uses, offer.length)))
  finding = essay_finding(log)
  expect finding.verdict == :short_and_submitted(30 - offered, offered - used)
  expect finding.extensions.all(extension => extension.outcome == :reopened)
}
