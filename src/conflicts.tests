import ./events { Action }

fn conflicts_in(actions: [Action]) -> List<(MissingEvent, Int)> {
  events = List.filled_by(actions.size, at => Event { at, line: at + 1, action: actions[at] })
  find(events).map(conflict => (conflict.missing, conflict.first_line))
}

const answer: Action = :in_section("essay", :answer("pc", "q"))
const lock: Action = :in_section("essay", :lock)

test "an answer during a pause or a lockout is flagged once" {
  expect conflicts_in([:pause, answer, answer, :lockout, answer]) == [(:resume, 2), (:readmit, 5)]
  expect conflicts_in([:lockout, answer]) == [(:readmit, 2)]
  expect conflicts_in([:pause, :resume, answer]).is_empty()
  expect conflicts_in([:lockout, :readmit, answer]).is_empty()
}

test "opening a closed section is flagged, but a late answer isn't" {
  expect conflicts_in([lock, answer, :in_section("essay", :open)]) == [(:reopen, 3)]
  expect conflicts_in([each(Action.pause, :lockout), lock, answer]).is_empty()
}
