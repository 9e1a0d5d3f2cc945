ann, bio: 2026-05-04 09:00:00 to 2026-05-04 10:30:00

  essay: short by 0m 02s, within the grace
    Allowed      90m 00s  60m 00s standard + 30m 00s extra
    Working      89m 58s
    Rest          0m 00s  of 0m 00s permitted
    Unavailable   0m 02s  offline 0m 02s

bob, bio: 2026-05-04 09:00:00 to 2026-05-04 10:00:12

  essay: SHORT by 30m 02s
    Allowed      90m 00s  60m 00s standard + 30m 00s extra
    Working      59m 58s
    Rest          0m 00s  of 0m 00s permitted
    Unavailable   0m 02s  offline 0m 02s
    Cut off at 2026-05-04 10:00:00 (line 7) with 30m 02s owed.
      Answer to q4 (line 8) arrived 0m 12s later, within the time owed.
      Never reopened.

Sections: 1 short, 1 within the grace of 30s, 0 given, 0 submitted early, 0 undetermined.
Times are UTC. A device counts as offline 7200s after its last signal.
