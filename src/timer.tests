import ./samples { Row, events_at, extension, lock, open, quiz, reading, reopen }

// Follows an essay that allows 90 seconds.
fn readings_of(log: [Row]) -> List<Reading> { Timer(events_at(log), "essay", 90).readings }

fn gains(log: [Row]) -> List<Int> { readings_of(log).map(reading => reading.gain) }

// Returns what's expected at second 40, from a reading that's far too high.
fn expected_after(log: [Row]) -> Int {
  1000 - (gains(log + [(40, reading(1000))]).last() else panic("there's a reading"))
}

test "the timer runs just while its section is open and the student isn't paused" {
  expect expected_after([]) == 90
  expect expected_after([(0, quiz(:open)), (10, open)]) == 60
  expect expected_after([(0, open), (5, quiz(:page("pc", true)))]) == 50
  expect expected_after([(0, open), (5, :lockout), (9, :disconnect("pc"))]) == 50
  expect expected_after([(0, open), (5, :pause), (9, :lockout), (25, :resume)]) == 70
  expect expected_after([(0, open), (5, lock), (30, reopen)]) == 75
}

test "the timer stops at zero, and an extension starts from there" {
  expect expected_after([(0, open), (0, reading(10)), (30, extension(60))]) == 50
}

test "a reading within 5 seconds only confirms, so small errors add up until one is further off" {
  expect gains([(0, reading(85)), (1, reading(95)), (2, reading(84)), (3, reading(90))])
    == [0, 0, -6, 6]
}

test "a reading is compared with the extensions of its own second, whichever comes first" {
  expect gains([(0, reading(210)), (0, extension(60)), (0, extension(60))]) == [0]
  expect gains([(0, extension(60)), (0, reading(90))]) == [-60]
}

test "only a second's lowest reading counts, and of equals the earliest" {
  other = quiz(:timer(1))
  readings = readings_of([(0, reading(70)), (0, reading(60)), (0, other), (0, reading(60))])
  expect readings == [Reading { at: 0, line: 2, left: 60, gain: -30 }]
}

test "a run of readings ends at one that confirms, or that's off the other way" {
  all_gains = [-6, -7, 0, -8, 9, 10, 0, 0, 11]
  readings = List.filled_by(all_gains.size, line => {
    Reading { at: 0, line, left: 0, gain: all_gains[line] }
  })

  expect drifts(readings).map(drift => (drift.gain, drift.last.line))
    == [(-13, 1), (-8, 3), (19, 5), (11, 8)]
}
