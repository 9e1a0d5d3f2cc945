// What a platform logs about one student's sitting of one exam.
import ./timeline { Second }

// A length of time. The range holds any u32 count of minutes.
pub type Seconds = Int where 0 <= it <= 1 << 40

// `line` is the event's line in the log, which the report cites as evidence.
pub data Event { at: Second, line: Int, action: Action }

// Pauses and lockouts apply to every section and every device.
pub type Action =
  | pause
  | resume
  | lockout
  | readmit
  | disconnect(device: Text)
  | in_section(section: Text, SectionAction)

pub type SectionAction =
  | open
  | lock
  | submit
  | reopen
  | extension(Seconds)
  | timer(left: Seconds)
  | page(device: Text, is_healthy: Bool)
  | heartbeat(device: Text, is_healthy: Bool)
  | answer(device: Text, question: Text)

pub type Phase = waiting | open | closed

// Not every platform logs an opening, so the first page or answer also opens a section.
pub fn Phase.after(self, action: SectionAction) -> Phase {
  claim if action is :lock | :submit { result == :closed }
  claim if self == :closed { (result != :closed) == (action is :reopen) }

  match action {
    :lock | :submit => :closed
    :reopen => :open
    :open | :page(_, _) | :answer(_, _) => if self == :waiting { :open } else { self }
    :extension(_) | :timer(_) | :heartbeat(_, _) => self
  }
}
