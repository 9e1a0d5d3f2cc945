import ./events { Action }
import ./samples { events_at }

// Applies the actions at second 0, trusting each signal for 60 seconds.
fn after(actions: [Action]) -> State {
  var state = State.new(60)
  for event in events_at(actions.map(action => (0, copy action))) { state.apply(event) }
  state
}

fn page(section: Str, device: Str, is_healthy: Bool = true) -> Action {
  :in_section(section, :page(device, is_healthy))
}

test "a signal is trusted until its timeout" {
  state = after([page("essay", "laptop")])
  expect state.label(59, "essay", true) == :working
  expect state.label(60, "essay", true) == :unavailable(:offline)
  expect state.next_expiry(0, 100) == 60
  expect state.next_expiry(60, 100) == 100
}

test "one healthy device is enough" {
  both: List<Action> = [page("essay", "laptop"), page("essay", "phone", false)]
  expect after(both).label(0, "essay", true) == :working
  expect after(both + [:disconnect("phone")]).label(0, "essay", true) == :working
  expect after(both + [:disconnect("laptop")]).label(0, "essay", true)
    == :unavailable(:device_error)
}

test "a pause is rest while there's rest left, unless the student is locked out" {
  paused: List<Action> = [page("essay", "laptop"), :pause]
  expect after(paused).label(500, "essay", true) == :rest
  expect after(paused).label(0, "essay", false) == :unavailable(:long_pause)
  expect after(paused + [:lockout]).label(0, "essay", true) == :unavailable(:lockout)
}

test "with a section on each device, the latest page decides, and a heartbeat doesn't" {
  both: List<Action> = [page("essay", "laptop"), page("quiz", "phone")]
  heartbeat = Action.in_section("essay", :heartbeat("laptop", true))
  expect after(both + [heartbeat]).current_section(0) == "quiz"
  expect after(both + [:disconnect("phone")]).current_section(0) == "essay"
}

test "only a reopening undoes a lock" {
  locked: List<Action> = [page("essay", "laptop"), :in_section("essay", :lock)]
  action = each(SectionAction.open, :extension(600), :page("laptop", true), :answer("laptop", "1"))
  expect after(locked + [:in_section("essay", action)]).current_section(0) is none
  expect after(locked + [:in_section("essay", :reopen)]).current_section(0) == "essay"
}

test "a late answer doesn't take its device away from the next section" {
  late = Action.in_section("essay", :answer("laptop", "1"))
  state = after([:in_section("essay", :lock), page("quiz", "laptop"), late])
  expect state.label(0, "quiz", true) == :working
}

test "a reading opens nothing, and doesn't turn the student to its section" {
  reading = Action.in_section("essay", :timer(60))
  expect after([reading]).phase("essay") == :waiting
  expect after([page("essay", "laptop"), page("quiz", "phone"), reading]).current_section(0)
    == "quiz"
}
