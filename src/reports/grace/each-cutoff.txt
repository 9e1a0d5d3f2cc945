ann, bio: 2026-05-04 09:00:00 to 2026-05-04 10:34:57

  essay: short by 0m 03s, within the grace
    Allowed      90m 00s  60m 00s standard + 30m 00s extra
    Working      89m 57s
    Rest          0m 00s  of 0m 00s permitted
    Unavailable   0m 00s
    Cut off at 2026-05-04 10:00:00 (line 3) with 30m 00s owed.
      Reopened at 2026-05-04 10:05:00.

bob, bio: 2026-05-04 09:00:00 to 2026-05-04 10:32:00

  essay: the time was given
    Allowed      90m 00s  60m 00s standard + 30m 00s extra
    Working      90m 50s
    Rest          0m 00s  of 0m 00s permitted
    Unavailable   0m 00s
    Extension of 1m 00s at 2026-05-04 10:31:00 (line 8).
      The section had closed, but it reopened.

Sections: 0 short, 1 within the grace of 30s, 1 given, 0 submitted early, 0 undetermined.
Times are UTC. A device counts as offline 7200s after its last signal.
