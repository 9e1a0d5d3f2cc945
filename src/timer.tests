import ./events { Action, SectionAction }

// Follows an essay that allows 90 seconds. The first row is on line 1.
fn essay_timer(log: [(Second, Action)]) -> Timer {
  events = List.filled_by(log.size, index => {
    Event { at: log[index].0, line: index + 1, action: log[index].1 }
  })

  Timer(events, "essay", 90)
}

fn gains(log: [(Second, Action)]) -> List<Int> {
  essay_timer(log).readings.map(reading => reading.gain)
}

fn essay(action: SectionAction) -> Action { :in_section("essay", action) }
fn reading(left: Seconds) -> Action { essay(:timer(left)) }

// Returns what's expected at second 40, from a reading that's far too high.
fn expected_after(log: [(Second, Action)]) -> Int {
  1000 - (gains(log + [(40, reading(1000))]).last() else panic("there's a reading"))
}

test "the timer runs just while its section is open and the student isn't paused" {
  open = essay(:open)
  expect expected_after([]) == 90
  expect expected_after([(0, :in_section("quiz", :open)), (10, open)]) == 60
  expect expected_after([(0, open), (5, :in_section("quiz", :page("pc", true)))]) == 50
  expect expected_after([(0, open), (5, :lockout), (9, :disconnect("pc"))]) == 50
  expect expected_after([(0, open), (5, :pause), (9, :lockout), (25, :resume)]) == 70
  expect expected_after([(0, open), (5, essay(:lock)), (30, essay(:reopen))]) == 75
}

test "the timer stops at zero, and an extension starts from there" {
  expect expected_after([(0, essay(:open)), (0, reading(10)), (30, essay(:extension(60)))]) == 50
}

test "a reading within 5 seconds only confirms, so small errors add up until one is further off" {
  expect gains([(0, reading(85)), (1, reading(95)), (2, reading(84)), (3, reading(90))])
    == [0, 0, -6, 6]
}

test "a reading is compared with the extensions of its own second, whichever comes first" {
  extension = essay(:extension(60))
  expect gains([(0, reading(210)), (0, extension), (0, extension)]) == [0]
  expect gains([(0, extension), (0, reading(90))]) == [-60]
}

test "only a second's lowest reading counts, and of equals the earliest" {
  other = Action.in_section("quiz", :timer(1))
  timer = essay_timer([(0, reading(70)), (0, reading(60)), (0, other), (0, reading(60))])
  expect timer.readings == [Reading { at: 0, line: 2, left: 60, gain: -30 }]
}

test "a run of readings ends at one that confirms, or that's off the other way" {
  all_gains = [-6, -7, 0, -8, 9, 10, 0, 0, 11]
  readings = List.filled_by(all_gains.size, line => {
    Reading { at: 0, line, left: 0, gain: all_gains[line] }
  })

  expect drifts(readings).map(drift => (drift.gain, drift.last.line))
    == [(-13, 1), (-8, 3), (19, 5), (11, 8)]
}
