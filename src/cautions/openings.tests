// The cautions for a lost opening, and for a long silence that may hide a retake.
import server/scenarios
import ../cases { Case, lines_with }
import ../events { Event, SectionAction }
import ../ordinary { Part, Parts, complete_log }
import ../samples { answer, cautions_in, cautions_of, essay, heartbeat, lock, quiz, reading }

test "heartbeats and then a lock, with no opening, get a caution" with scenarios {
  report = Case {
    log: [
      "09:00:00,ann,bio,essay,pc,heartbeat,ok",
      "09:30:00,ann,bio,essay,pc,heartbeat,ok",
      "10:00:00,ann,bio,essay,,lock,",
    ],
    timeout: 5400,
  }.expect_report("cautions/no-opening")

  expect lines_with(report, ["Caution"])
    == ["Caution: line 2 is a heartbeat before its section opened, so the log may lack an open."]
}

test "a waiting room's heartbeats, and those that fail or lead nowhere, aren't flagged" {
  opening = each(SectionAction.open, :page("pc", true), :page("pc", false), :reopen)
  expect cautions_in([(0, heartbeat), (1, essay(opening)), (2, lock)]).is_empty()

  failed = essay(:heartbeat("pc", false))
  expect cautions_in([(0, failed), (1, quiz(:heartbeat("pc", true))), (2, lock)]).is_empty()
}

test "of two sections with no opening, the one with the earlier heartbeat is flagged" {
  quiz_heartbeat = quiz(:heartbeat("pc", true))
  expect cautions_in([(0, quiz_heartbeat), (1, heartbeat), (2, answer), (3, quiz(:lock))])
    == [:heartbeat_without_opening(1)]
}

test "losing a section's opening gets a caution, if it would hide any heartbeat's work" (
  parts: Parts,
) {
  events = complete_log(parts)
  for index, opening in events {
    :in_section(section, :open | :page(_, _)) = opening.action else continue
    next = events[index + 1..].first_where(event => event.action is :in_section(_, _))
    if next?.action is not some(:in_section(_, :heartbeat(_, _))) { continue }

    first = events.first_where(
      event => event.action == :in_section(section, :heartbeat("pc", true))
    ) else panic("there's one after the opening")
    expect cautions_of(events[..index] + events[index + 1..])
      .has(:heartbeat_without_opening(first.line))
  }
}

test "a second try a week later gets a caution" with scenarios {
  report = Case {
    log: [
      "09:00:00,ann,bio,essay,pc,page,",
      "09:40:00,ann,bio,,pc,disconnect,",
      "2026-05-11T09:00:00Z,ann,bio,essay,pc,page,",
      "2026-05-11T10:00:00Z,ann,bio,essay,,lock,",
    ],
    timeout: 5400,
  }.expect_report("cautions/retake")

  expect lines_with(report, ["Caution"]) == [
    "Caution: line 4 follows over 4 hours of silence with a section open, so the log may hold a retake.",
  ]
}

test "only the first silence of over four hours with a section open is flagged" {
  expect cautions_in([(0, answer), (14_400, answer), (28_801, answer), (43_202, lock)])
    == [:long_silence(3)]
  expect cautions_in([(0, :pause), (14_401, :resume), (14_401, lock), (28_802, answer)]).is_empty()
}

test "a reading breaks a silence or follows one, as any row does, but isn't an opening" {
  expect cautions_in([(0, answer), (14_400, reading(60)), (28_800, lock)]).is_empty()
  expect cautions_in([(0, answer), (14_401, reading(60))]) == [:long_silence(2)]
  expect cautions_in([(0, heartbeat), (1, reading(60)), (2, lock)])
    == [:heartbeat_without_opening(1)]
}

test "a retake gets a caution, wherever in a section the first try broke off" (
  part: Part,
  retake: Part,
  delay: u32,
) {
  first_try = complete_log([part])
  for count in 1..first_try.size {
    last = first_try[count - 1]
    is_waiting = count == 1 and part.has_waiting_room
    if is_waiting or last.action is :in_section(_, :lock | :submit) { continue }

    start = last.at + 14_401 + delay
    second_try = complete_log([retake])
      .map(event => Event { ..event, at: start + event.at, line: count + event.line })
    expect cautions_of(first_try[..count] + second_try).has(:long_silence(count + 1))
  }
}
