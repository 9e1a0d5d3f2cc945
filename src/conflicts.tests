import ./events { Action }

fn conflicts_in(actions: [Action]) -> List<Conflict> {
  find(List.filled_by(actions.size, at => Event { at, line: at + 1, action: actions[at] }))
}

fn conflicts_at_once(actions: [Action]) -> List<Conflict> {
  find(List.filled_by(actions.size, index => Event {
    at: 0,
    line: index + 1,
    action: actions[index],
  }))
}

const answer: Action = :in_section("essay", :answer("pc", "q"))
const lock: Action = :in_section("essay", :lock)

test "an answer during a pause or a lockout is flagged once" {
  expect conflicts_in([:pause, answer, answer, :lockout, answer])
    == [:missing(:resume, 2), :missing(:readmit, 5)]
  expect conflicts_in([:lockout, answer]) == [:missing(:readmit, 2)]
  expect conflicts_in([:pause, :resume, answer]).is_empty()
  expect conflicts_in([:lockout, :readmit, answer]).is_empty()
}

test "opening a closed section is flagged, but a late answer isn't" {
  expect conflicts_in([lock, answer, :in_section("essay", :open)]) == [:missing(:reopen, 3)]
  expect conflicts_in([each(Action.pause, :lockout), lock, answer]).is_empty()
}

test "each tie is flagged, but only between events that undo or compete with each other" {
  submit = Action.in_section("essay", :submit)
  expect conflicts_at_once([:pause, lock, :resume, submit]) == [:tie(1, 3), :tie(2, 4)]
  expect conflicts_at_once([:pause, :readmit, lock, lock, :in_section("quiz", :submit)]).is_empty()
}

test "an extension is a repeat only for the same section, length and second" {
  extension = Action.in_section("essay", :extension(60))
  others: List<Action> = [
    :in_section("quiz", :extension(60)),
    :in_section("essay", :extension(120)),
  ]
  expect conflicts_at_once([extension] + others + [extension]) == [:repeat(4, 1)]
  expect conflicts_in([extension, extension]).is_empty()
}
