// What the claims say of a recap, in the terms of facts.stet.
part of recap

pub spec fn Standing.knows_open_sections(self, past: [Event], event: Event) -> Bool {
  opaque
  @is_any_open == (any section: Text { facts.is_open(past, section) })
    and if event.action is :in_section(section, _) {
      (@phase == :open) == facts.is_open(past, section)
    }
}

pub spec fn are_true_to(standings: [Standing], events: [Event]) -> Bool {
  standings.size == events.size and every index in 0..events.size {
    standings[index].knows_open_sections(events[..index], events[index])
  }
}
