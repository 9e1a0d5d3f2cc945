ann, bio: 2026-05-04 08:55:00 to 2026-05-05 09:15:00

  essay: the time was given
    Allowed       90m 00s  60m 00s standard + 30m 00s extra
    Working       90m 00s
    Rest           5m 00s  of 10m 00s permitted
    Unavailable  240m 00s  lockout 240m 00s

  quiz: the time was given
    Allowed      15m 00s  10m 00s standard + 5m 00s extra
    Working      15m 00s
    Rest          0m 00s  of 0m 00s permitted
    Unavailable   0m 00s

Sections: 0 short, 2 given, 0 submitted early, 0 undetermined.
Times are UTC. A device counts as offline 5400s after its last signal.
