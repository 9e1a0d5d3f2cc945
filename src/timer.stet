// Follows the platform's timer for one section, and compares each reading with what's expected.
part proofs/timer

import ./events { Event, Phase, Seconds }
import ./facts { is_in_order }
import ./history { Closure }
import ./timeline { Second }

// A difference of up to this many seconds is put down to the platform's delays.
pub const tolerance = 5

// `gain` is how much more it showed than was expected, and is 0 if it only confirmed that.
pub data Reading { at: Second, line: Int, left: Seconds, gain: Int = 0 }

// An unbroken run of readings that were off in the same direction, and the sum of their gains.
pub data Drift { gain: Int, last: Reading }

pub type Timer {
  left: Int,
  phase: Phase = :waiting,
  is_paused: Bool = false,
  // What the current second has held so far, which only takes effect once it's settled.
  extended: Int = 0,
  lowest: Reading? = none,
  is_closing: Bool = false,
  pub readonly readings: List<Reading> = [],
  // The time left at each lock or submission, from the first reading on.
  closings: Map<Second, Int> = Map(),
}
  claim every _, left in @closings { left >= 0 }

// The events are a whole sitting's, in time order.
pub fn Timer.new(events: [Event], section: Str, allowed: Int) -> Timer {
  claim every event in events {
    if is_in_order(events) and facts.closes(event, section) {
      result.left_at(event.at) == facts.timer_at(events, section, allowed, event.at)
    }
  }

  claim every reading in result.readings { facts.is_read_in(events, section, reading.at) }

  var timer = Timer { left: allowed }
  for index, event in events {
    invariant if timer.lowest is some(reading) { facts.is_read_in(events, section, reading.at) }
    invariant if is_in_order(events) and events.get(index)?.at is some(now) {
      timer.left == facts.timer_entering(events, section, allowed, now)
        and timer.has_recorded(events[..index], section, now)
        and timer.has_settled(events, section, allowed, now - 1)
    }

    invariant if is_in_order(events) and 0 < index == events.size {
      timer.has_settled(events, section, allowed, events[index - 1].at)
    }

    timer.record(event, section)
    proof facts.phase_after_one_more(events, index, section)
    prove if is_in_order(events) { timer.has_recorded(events[..index + 1], section, event.at) }

    next = events.get(index + 1)?.at
    if next == event.at { continue }

    spec recorded = timer
    timer.settle(event.at)
    prove if is_in_order(events) {
      timer.has_settled(events, section, allowed, event.at)
        and timer.left == facts.settled(events, section, event.at, recorded.left)
    } by {
      second_is_over(events, section, index + 1, event.at)
    }

    if next is some(until) {
      timer.run(until - event.at)
      prove if is_in_order(events) {
        timer.left == facts.timer_entering(events, section, allowed, until)
      } by {
        runs_between(events, section, allowed, index + 1, until)
      }

      prove if is_in_order(events) { timer.has_recorded(events[..index + 1], section, until) } by {
        second_is_empty(events[..index + 1], section, until)
      }

      prove if is_in_order(events) { timer.has_settled(events, section, allowed, until - 1) } by {
        stays_settled(timer, events, section, allowed, index + 1)
      }
    }
  }

  timer
}

fn Timer.record(edit self, event: Event, section: Str) {
  match event.action {
    :pause => @is_paused = true
    :resume => @is_paused = false
    :in_section(name, action) if name == section => {
      @phase = @phase.after(action)
      if action is :lock | :submit { @is_closing = true }
      if action is :extension(length) { @extended += length }
      if action is :timer(left) and not (@lowest is some(lowest) and lowest.left <= left) {
        @lowest = Reading { at: event.at, line: event.line, left }
      }
    }
    else => {}
  }
}

// Applies a second's extensions and then its reading, in whatever order the log had them.
fn Timer.settle(edit self, now: Second) {
  @left += @extended
  if @lowest.take() is some(reading) {
    gain = if (reading.left - @left).abs() > tolerance { reading.left - @left } else { 0 }
    @left += gain
    @readings.push(Reading { ..reading, gain })
  }

  // An extension in the second of a closing came too late to be on the timer then.
  if @is_closing and not @readings.is_empty() { @closings[now] = max(@left - @extended, 0) }
  @extended = 0
  @is_closing = false
}

fn Timer.run(edit self, seconds: Int) {
  if @phase == :open and not @is_paused { @left = max(@left - seconds, 0) }
}

// Returns the time that was left at a lock or a submission, or none if the timer wasn't known yet.
pub fn Timer.left_at(self, closing: Second) -> Int? { @closings.get(closing) }

// Returns the readings that count. None does after the second in which the section closed for good.
pub fn Timer.readings_until(self, final_closure: Closure?) -> List<Reading> {
  closure = final_closure else return @readings
  @readings.filter(reading => reading.at <= closure.at)
}

pub fn drifts(readings: [Reading]) -> List<Drift> {
  readings
    .chunks_by(reading => reading.gain.sign())
    .filter(run => run[0].gain != 0)
    .map(run => Drift { gain: run.sum(reading => reading.gain), last: run[run.size - 1] })
}
