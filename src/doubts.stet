// Questions that the log can't settle, though a verdict depends on them. Each gets a caution.
part proofs/doubts

import ./events { Event, Seconds }
import ./facts { is_in_order }
import ./findings { Finding }
import ./state { State, allows_as_log_does, keeps_reflecting }
import ./timeline { Timeline }

pub type Doubt = shared_time(seconds: Int) | unread_reopening(line: Int)

// The events are a whole sitting's, in time order.
pub fn find(events: [Event], _findings: [Finding], timeout: Seconds) -> List<Doubt> {
  proved require is_in_order(events)

  claim every seconds: Int {
    result.has(:shared_time(seconds))
      == (seconds == facts.shared_seconds(events, timeout) and seconds > timeout)
  }

  var found = List<Doubt>()
  shared = shared_seconds(events, timeout)
  if shared > timeout { found.push(:shared_time(shared)) }
  found
}

// Adds up the working seconds in which devices were showing two or more open sections.
fn shared_seconds(events: [Event], timeout: Seconds) -> Int {
  proved require is_in_order(events)

  claim result == facts.shared_seconds(events, timeout)

  var now = events.first()?.at else return 0
  var state = State.new(timeout), seconds = 0
  for index, event in events {
    invariant now == events[max(index - 1, 0)].at
    invariant state.heartbeat_timeout == timeout and state.reflects(events[..index], now)
    invariant seconds == facts.shared_before(events, now, timeout)

    spec since = now
    spec before = state
    while now < event.at {
      invariant since <= now <= event.at and seconds == facts.shared_before(events, now, timeout)

      end = state.next_expiry(now, event.at)
      proof span_is_alike(state, events, index, now, end)
      if state.is_shared(now) { seconds += end - now }
      now = end
    }

    state.apply(event)
    proof keeps_reflecting(before, state, events, index, since)
  }

  seconds
}
