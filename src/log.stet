// Reads the platform's log: one row for each event, in any order.
import csv
import time
import ./allowances { SittingId }
import ./events { Action, Event, Seconds, SectionAction }
import ./facts
import ./rows

// Each sitting's events, in time order. The sittings are in the order of their first events, by
// exact time and then by line.
pub type Sittings = Map<SittingId, List<Event>>

// An event with its exact time, which orders the events of one second.
type Entry { moment: Moment, event: Event }
  claim @event.at == @moment.seconds()

fn device(row: csv.Reader) -> Str { rows.required(row, "device") }

fn is_healthy(row: csv.Reader) -> Bool {
  match rows.cell(row, "detail").lower_ascii() {
    "" | "ok" => true
    "error" => false
    else => fail rows.problem(row, "detail should be ok, error or empty")
  }
}

// Reads "60m" or "5s". A bare number is refused, since it could be either.
fn parse_time_left(text: Str) -> Seconds? {
  if text.strip_suffix("m") is some(minutes) { return rows.parse_minutes(minutes) }
  Seconds.of(try (try text.strip_suffix("s")).to_u64())
}

fn time_left(row: csv.Reader) -> Seconds {
  parse_time_left(rows.cell(row, "detail"))
    else fail rows.problem(row, "detail should be the time left, like 60m or 5s")
}

// An unknown event is refused and not skipped, since it could be another word for a lockout.
fn read_action(row: csv.Reader) -> Action {
  action: SectionAction = match rows.required(row, "event").lower_ascii() {
    "pause" => return :pause
    "resume" => return :resume
    "lockout" => return :lockout
    "readmit" => return :readmit
    "disconnect" => return :disconnect(device(row))
    "open" => :open
    "lock" => :lock
    "submit" => :submit
    "reopen" => :reopen
    "extension" => :extension(rows.minutes(row, "detail"))
    "timer" => :timer(time_left(row))
    "page" => :page(device(row), is_healthy(row))
    "heartbeat" => :heartbeat(device(row), is_healthy(row))
    "answer" => :answer(device(row), rows.required(row, "detail"))
    unknown => fail rows.problem(row, "there's no event called {unknown}")
  }

  :in_section(rows.required(row, "section"), action)
}

fn read_entry(row: csv.Reader) -> Entry {
  moment = time.parse(rows.cell(row, "time"))
    else fail rows.problem(row, "time should be like 2026-05-04T09:00:00Z, with Z or an offset")

  Entry { moment, event: Event { at: moment.seconds(), line: row.line, action: read_action(row) } }
}

// Returns the time and the line of a sitting's first event.
fn start_of(entries: [Entry]) -> (Moment, Int) {
  entries.map(entry => (entry.moment, entry.event.line)).min() else panic("a sitting has a row")
}

pub fn parse(text: Str) -> Sittings {
  claim if succeeds {
    every _, events in result { facts.is_in_order(events) }
  }

  var row = rows.open(text, ["time", "student", "exam", "section", "device", "event", "detail"])
  var by_sitting = Map<SittingId, List<Entry>>()
  while row.next() {
    by_sitting.get_or_insert(allowances.sitting_id(row), []).push(read_entry(row))
  }

  starts = by_sitting.map((id, entries) => (id, start_of(entries)))
  var sittings: Sittings = Map()
  for (id, _) in starts.sorted_by(start => start.1) {
    invariant every _, events in sittings { facts.is_in_order(events) }

    var entries = by_sitting.swap_remove(id) else panic("each sitting has one start")
    entries.sort_by(entry => entry.moment)  // Ties keep the file's order.
    sittings[id] = entries.map(entry => entry.event)
  }

  sittings
}
