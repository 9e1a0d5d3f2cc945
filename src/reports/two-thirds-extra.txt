ann, bio: 2026-05-04 09:00:00 to 2026-05-04 10:41:02

  essay: the time was given
    Allowed      100m 00s  60m 00s standard + 40m 00s extra
    Working      100m 00s
    Rest           0m 00s  of 0m 00s permitted
    Unavailable    0m 00s

  quiz: the time was given
    Allowed      1m 02s  1m 00s standard + 0m 02s extra
    Working      1m 02s
    Rest         0m 00s  of 0m 00s permitted
    Unavailable  0m 00s

Sections: 0 short, 2 given, 0 submitted early, 0 undetermined.
Times are UTC. A device counts as offline 5400s after its last signal.
