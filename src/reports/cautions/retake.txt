ann, bio: 2026-05-04 09:00:00 to 2026-05-11 10:00:00
  Caution: line 4 follows over 4 hours of silence with a section open, so the log may hold a retake.

  essay: the time was given
    Allowed         90m 00s  60m 00s standard + 30m 00s extra
    Working        100m 00s
    Rest             0m 00s  of 10m 00s permitted
    Unavailable  10040m 00s  offline 10040m 00s

Sections: 0 short, 1 given, 0 submitted early, 0 undetermined.
Times are UTC. A device counts as offline 5400s after its last signal.
