ann, bio: 2026-05-04 09:00:00 to 2026-05-04 09:55:00

  quiz: short by 0m 30s, within the grace
    Allowed      15m 00s  10m 00s standard + 5m 00s extra
    Working      14m 30s
    Rest          0m 00s  of 0m 00s permitted
    Unavailable   0m 30s  offline 0m 30s

  essay: short by 0m 30s, within the grace
    Allowed      15m 00s  10m 00s standard + 5m 00s extra
    Working      14m 30s
    Rest          0m 00s  of 0m 00s permitted
    Unavailable   0m 30s  offline 0m 30s

  maths: SHORT by 0m 31s
    Allowed      15m 00s  10m 00s standard + 5m 00s extra
    Working      14m 29s
    Rest          0m 00s  of 0m 00s permitted
    Unavailable   0m 31s  offline 0m 31s
    Cut off at 2026-05-04 09:55:00 (line 10) with 0m 31s owed.
      Never reopened.

Sections: 1 short, 2 within the grace of 30s, 0 given, 0 submitted early, 0 undetermined.
Times are UTC. A device counts as offline 7200s after its last signal.
