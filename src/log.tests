const header = "time,student,exam,section,device,event,detail\n"

fn events_of_ann(lines: [Str]) -> List<Event> {
  parse(header + lines.join("\n")).get(SittingId { student: "ann", exam: "bio" }) else []
}

fn action_of(cells: Str) -> Action {
  events_of_ann(["1970-01-01T00:00:00Z,ann,bio,{cells}"])[0].action
}

fn complaint(cells: Str) -> Text {
  _ = action_of(cells) catch e { return "{e}" }
  "accepted"
}

test "each kind of event is read" {
  expect action_of(",,pause,") == :pause
  expect action_of("a,pc,Resume,") == :resume
  expect action_of(",,lockout,left full screen") == :lockout
  expect action_of(",,readmit,") == :readmit
  expect action_of(",pc,disconnect,") == :disconnect("pc")
  expect action_of("a,,open,") == :in_section("a", :open)
  expect action_of("a,,lock,") == :in_section("a", :lock)
  expect action_of("a,,submit,") == :in_section("a", :submit)
  expect action_of("a,,reopen,") == :in_section("a", :reopen)
  expect action_of("a,,extension,10") == :in_section("a", :extension(600))
  expect action_of("a,,timer,60m") == :in_section("a", :timer(3600))
  expect action_of("a,pc,Timer, 5s") == :in_section("a", :timer(5))
  expect action_of("a,,timer,0s") == :in_section("a", :timer(0))
  expect action_of("a,pc,page,") == :in_section("a", :page("pc", true))
  expect action_of("a,pc,heartbeat,ok") == :in_section("a", :heartbeat("pc", true))
  expect action_of("a,pc,heartbeat,error") == :in_section("a", :heartbeat("pc", false))
  expect action_of("a,pc,answer,q1") == :in_section("a", :answer("pc", "q1"))
}

test "a sitting's events are ordered by exact time, and then by line" {
  events = events_of_ann([
    "1970-01-01T00:00:07.9Z,ann,bio,,,resume,",
    "1970-01-01T00:00:07.1Z,ann,bio,,,pause,",
    "1970-01-01T00:00:01Z,bob,bio,,,pause,",
    "1970-01-01T00:00:01Z,ann,law,,,pause,",
    "1970-01-01T02:00:05+02:00,ann,bio,,,lockout,",
    "1970-01-01T00:00:05Z,ann,bio,,,readmit,",
  ])

  expect events.map(event => (event.at, event.line)) == [(5, 6), (5, 7), (7, 3), (7, 2)]
}

test "a row that can't be understood is refused" {
  expect complaint("a,pc,kicked,") == "line 2: there's no event called kicked"
  expect complaint(",pc,lock,") == "line 2: section is empty"
  expect complaint("a,,heartbeat,") == "line 2: device is empty"
  expect complaint("a,pc,heartbeat,slow") == "line 2: detail should be ok, error or empty"
  expect complaint("a,,extension,-5") == "line 2: detail should be a whole number of minutes"
  expect events_of_ann(["2026-05-04T09:00:00,ann,bio,,,pause,"]) fails rows.Problem { line: 2, .. }
}

test "a reading needs a section, and a whole number with its unit" {
  expect complaint(",,timer,60m") == "line 2: section is empty"

  detail = each("", "60", "0", "m", "s", "-5s", "+5m", "1.5m", "5 s", "5M", "1h", "5ms", "1m30s")
  expect complaint("a,,timer,{detail}") == "line 2: detail should be the time left, like 60m or 5s"
}
