// The cautions for what the devices were showing: two sections at once, or a page that failed.
import server/scenarios
import ../cases { Case, lines_with }
import ../events { Seconds }
import ../model { Device, Kind, Section, Short, Step, step }
import ../samples { audit_of, cautions_in, cautions_of, essay, heartbeat, lock, quiz, reopen }

test "two tabs get a caution, whichever of their rows comes first" with scenarios {
  report = Case {
    allowances: [
      "ann,bio,essay,60,50%,0", "ann,bio,quiz,60,50%,0", "bob,bio,essay,60,50%,0",
      "bob,bio,quiz,60,50%,0",
    ],
    log: [
      // Her quiz's page comes before her essay's answer.
      "09:00:00,ann,bio,essay,pc,page,",
      "09:30:00,ann,bio,essay,pc,heartbeat,",
      "10:00:00,ann,bio,quiz,pc,page,",
      "10:00:00,ann,bio,essay,pc,answer,q9",
      "10:00:30,ann,bio,essay,pc,heartbeat,",
      "10:30:00,ann,bio,essay,pc,heartbeat,",
      "10:30:00,ann,bio,quiz,pc,heartbeat,",
      "11:00:00,ann,bio,essay,,lock,",
      "11:00:00,ann,bio,quiz,,lock,",
      // His comes after it.
      "09:00:00,bob,bio,essay,pc,page,",
      "09:30:00,bob,bio,essay,pc,heartbeat,",
      "10:00:00,bob,bio,essay,pc,answer,q9",
      "10:00:00,bob,bio,quiz,pc,page,",
      "10:00:30,bob,bio,essay,pc,heartbeat,",
      "10:30:00,bob,bio,essay,pc,heartbeat,",
      "10:30:00,bob,bio,quiz,pc,heartbeat,",
      "11:00:00,bob,bio,essay,,lock,",
      "11:00:00,bob,bio,quiz,,lock,",
    ],
    timeout: 1800,
  }.expect_report("cautions/two-tabs")

  expect lines_with(report, ["Caution"]) == [
    "Caution: two or more sections were showing at once for 60m 00s, so that time may be in the wrong section.",
    "Caution: two or more sections were showing at once for 59m 30s, so that time may be in the wrong section.",
  ]
}

test "two devices get a caution for over a timeout of working time in two sections" with scenarios {
  report = Case {
    allowances: ["ann,bio,essay,2,50%,1", "bob,bio,essay,2,50%,1", "cat,bio,essay,2,50%,1"],
    log: [
      // She has both showing for exactly a timeout.
      "09:00:00,ann,bio,essay,pc,page,",
      "09:00:00,ann,bio,sheet,tab,page,",
      "09:00:50,ann,bio,essay,pc,heartbeat,",
      "09:01:40,ann,bio,essay,,lock,",
      // He has them for a second more.
      "09:00:00,bob,bio,essay,pc,page,",
      "09:00:00,bob,bio,sheet,tab,page,",
      "09:00:01,bob,bio,sheet,tab,heartbeat,",
      "09:00:50,bob,bio,essay,pc,heartbeat,",
      "09:01:40,bob,bio,essay,,lock,",
      // She does too, but is paused for part of it.
      "09:00:00,cat,bio,essay,pc,page,",
      "09:00:00,cat,bio,sheet,tab,page,",
      "09:00:01,cat,bio,sheet,tab,heartbeat,",
      "09:00:10,cat,bio,,,pause,",
      "09:00:20,cat,bio,,,resume,",
      "09:00:50,cat,bio,essay,pc,heartbeat,",
      "09:01:40,cat,bio,essay,,lock,",
    ],
    timeout: 60,
  }.expect_report("cautions/two-devices")

  expect lines_with(report, ["Caution"]) == [
    "Caution: two or more sections were showing at once for 1m 01s, so that time may be in the wrong section.",
  ]
}

fn expect_order_is_cheap_or_flagged(before: [Step], tied: [Step], after: [Step], timeout: Seconds) {
  logs = [model.events_of(before + tied + after), model.events_of(before + tied.reversed() + after)]
  (one, other) = (audit_of(logs[0], timeout), audit_of(logs[1], timeout))
  is_flagged = logs.all(events => {
    cautions_of(events, timeout).any(caution => caution is :tie(_, _) | :shared_time(_))
  })

  for section in Section.all {
    moved =
      one.timeline.total(section.name, :working) - other.timeline.total(section.name, :working)
    expect is_flagged or moved.abs() <= 2 * timeout
  }
}

test "swapping any two rows of a second moves at most two timeouts of work without a caution" {
  set_time_limit(120s)
  essay_tab = step(1, :heartbeat)
  tabs: List<Step> = [essay_tab, step(0, :heartbeat, :quiz, each(Device.all))]
  beats = tabs.first_items(each(1, 2))
  after = List.filled(12, copy beats).flat_map(round => round)
  before = [step(0, :page), step(0, :page, :quiz)].first_items(each(0..=2))
  for first in Kind.all {
    for second in Kind.all {
      for section in Section.all {
        for device in Device.all {
          tied = [step(0, first), step(0, second, section, device)]
          expect_order_is_cheap_or_flagged(before, tied, after, timeout: 3)
        }
      }
    }
  }
}

test "a healthy heartbeat over a timeout after a failed page gets a caution" with scenarios {
  report = Case {
    allowances: ["ann,bio,essay,60,50%,0", "bob,bio,essay,60,50%,0", "cat,bio,essay,60,50%,0"],
    log: [
      // Her heartbeats go on after the failure.
      "09:00:00,ann,bio,essay,pc,page,",
      "09:10:00,ann,bio,essay,pc,page,error",
      "09:10:00,ann,bio,essay,pc,heartbeat,",
      "09:40:00,ann,bio,essay,pc,heartbeat,",
      "09:40:01,ann,bio,essay,pc,heartbeat,",
      "10:10:00,ann,bio,essay,pc,heartbeat,",
      "10:30:00,ann,bio,essay,,lock,",
      // His phone loads the page.
      "09:00:00,bob,bio,essay,pc,page,",
      "09:10:00,bob,bio,essay,pc,page,error",
      "09:11:00,bob,bio,essay,phone,page,",
      "09:41:00,bob,bio,essay,pc,heartbeat,",
      "10:10:00,bob,bio,essay,pc,heartbeat,",
      "10:30:00,bob,bio,essay,,lock,",
      // Her only healthy heartbeat comes after the lock.
      "09:00:00,cat,bio,essay,pc,page,",
      "09:10:00,cat,bio,essay,pc,page,error",
      "09:50:00,cat,bio,essay,pc,heartbeat,error",
      "10:30:00,cat,bio,essay,,lock,",
      "10:30:10,cat,bio,essay,pc,heartbeat,",
    ],
    timeout: 1800,
  }.expect_report("cautions/failed-page")

  expect lines_with(report, ["Caution"]) == [
    "Caution: line 6 is a healthy heartbeat long after a failed page, so the questions may not have loaded.",
  ]
}

test "a failed page stands until its own section's next page or answer, even through a closing" {
  failed = essay(:page("pc", false))
  on_phone = essay(:answer("phone", "q"))
  expect cautions_in([(0, failed), (0, on_phone), (4, heartbeat)], timeout: 3).is_empty()
  expect cautions_in([(0, failed), (1, failed), (4, heartbeat)], timeout: 3).is_empty()
  expect cautions_in([(0, failed), (0, quiz(:page("pc", true))), (4, heartbeat)], timeout: 3)
    == [:heartbeat_after_failed_page(3)]
  expect cautions_in([(0, failed), (0, lock), (0, reopen), (4, heartbeat)], timeout: 3)
    == [:tie(2, 3), :heartbeat_after_failed_page(4)]
}

test "if a page fails for good, at most two timeouts of work follow without a caution" (
  before: List<Step>,
  after: List<Step>,
  device: Device,
  timeout: Short,
) {
  // The essay stays open, and never shows that its questions loaded.
  failed = before + [step(0, :reopen), step(0, :failed_page, :essay, device)]
  blank = after.filter(
    next => next.section == :quiz
      or next.kind is not :page | :failed_page | :answer | :lock | :submit
  )
  events =
    model.events_of(failed + blank + List.filled(30, step(1, :heartbeat)).first_items(each(0, 30)))

  audit = audit_of(events, timeout)
  failed_at = events[failed.size - 1].at
  since = audit.timeline.total("essay", :working)
    - audit.timeline.total_before(failed_at, "essay", :working)
  expect since <= 2 * timeout
    or cautions_of(events, timeout).any(caution => caution is :heartbeat_after_failed_page(_))
}
