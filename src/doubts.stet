// Questions that the log can't settle, though a verdict depends on them. Each gets a caution.
import ./events { Event, Seconds }
import ./facts { is_in_order }

pub type Doubt = | shared_time(seconds: Int)

// The events are a whole sitting's, in time order.
pub fn find(events: [Event], timeout: Seconds) -> List<Doubt> {
  proved require is_in_order(events)

  claim every seconds: Int {
    result.has(:shared_time(seconds))
      == (seconds == facts.shared_seconds(events, timeout) and seconds > timeout)
  }

  []
}
