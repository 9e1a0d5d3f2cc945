ann, bio: 2026-05-04 09:00:00 to 2026-05-04 10:30:00

  essay: the time was given
    Allowed      90m 00s  60m 00s standard + 30m 00s extra
    Working      90m 00s
    Rest          0m 00s  of 0m 00s permitted
    Unavailable   0m 00s

Sections: 0 short, 0 within the grace of 120s, 1 given, 0 submitted early, 0 undetermined.
Times are UTC. A device counts as offline 7200s after its last signal.
