zoë, bio: 2026-05-04 09:00:00 to 2026-05-04 10:30:00
  Caution: line 4 names this sitting in other capitals, and was left out.

  essay: the time was given
    Allowed      90m 00s  60m 00s standard + 30m 00s extra
    Working      90m 00s
    Rest          0m 00s  of 10m 00s permitted
    Unavailable   0m 00s

Sections: 0 short, 1 given, 0 submitted early, 0 undetermined.
Left out: 1 sitting with no allowances.
Times are UTC. A device counts as offline 5400s after its last signal.
