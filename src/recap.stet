// What the cautions need to know of a sitting's state, from one replay of its events.
part specs/recap, proofs/recap

import ./events { Event, Phase, Seconds }
import ./facts { is_in_order }
import ./state { State, allows_as_log_does, keeps_reflecting }
import ./timeline { Timeline }

// How things stood just before an event. `phase` is that of its own section, if it has one.
pub data Standing { phase: Phase?, is_any_open: Bool, is_paused: Bool, is_locked_out: Bool }

pub data Recap {
  // There's one for each event, at the same index.
  standings: List<Standing>,
  // The working seconds in which devices were showing two or more open sections.
  shared_seconds: Int,
}

fn Standing.new(state: State, event: Event) -> Standing {
  Standing {
    phase: if event.action is :in_section(section, _) { state.phase(section) } else { none },
    is_any_open: not state.open_sections.is_empty(),
    is_paused: state.is_paused,
    is_locked_out: state.is_locked_out,
  }
}

pub fn Recap.new(events: [Event], timeout: Seconds) -> Recap {
  proved require is_in_order(events)

  claim are_true_to(result.standings, events)
  claim result.shared_seconds == facts.shared_seconds(events, timeout)

  var now = events.first()?.at else return Recap { standings: [], shared_seconds: 0 }
  var state = State.new(timeout), standings = List<Standing>(), shared = 0
  for index, event in events {
    // The state agrees with the log so far, as it does in the replay.
    invariant state.heartbeat_timeout == timeout and state.reflects(events[..index], now)
    invariant now == events[max(index - 1, 0)].at
    invariant standings.size == index and every earlier in 0..index {
      standings[earlier].knows_open_sections(events[..earlier], events[earlier])
    }

    invariant shared == facts.shared_before(events, now, timeout)

    spec since = now
    spec before = state
    while now < event.at {
      invariant since <= now <= event.at and shared == facts.shared_before(events, now, timeout)

      end = state.next_expiry(now, event.at)
      proof span_is_alike(state, events, index, now, end)
      if state.is_shared(now) { shared += end - now }
      now = end
    }

    standing = Standing(state, event)
    prove standing.knows_open_sections(events[..index], event) by {
      prove state.open_sections.is_empty() or state.phase(state.open_sections[0]) == :open
    }

    standings.push(standing)
    state.apply(event)
    proof keeps_reflecting(before, state, events, index, since)
  }

  Recap { standings, shared_seconds: shared }
}
