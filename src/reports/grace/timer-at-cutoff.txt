ann, bio: 2026-05-04 09:00:00 to 2026-05-04 10:30:00

  essay: short by 0m 02s, within the grace
    Allowed      90m 00s  60m 00s standard + 30m 00s extra
    Working      89m 58s
    Rest          0m 00s  of 0m 00s permitted
    Unavailable   0m 02s  offline 0m 02s
    Timer first read 90m 00s at 2026-05-04 09:00:00 (line 3), as expected.
    Cut off at 2026-05-04 10:30:00 (line 6) with 0m 02s owed, and 3m 00s on the timer.
      Never reopened.
    Extension of 3m 00s at 2026-05-04 09:50:00 (line 5).
      It came before the section closed.

bob, bio: 2026-05-04 09:00:00 to 2026-05-04 10:29:40

  essay: short by 0m 20s, within the grace
    Allowed      90m 00s  60m 00s standard + 30m 00s extra
    Working      89m 40s
    Rest          0m 00s  of 0m 00s permitted
    Unavailable   0m 00s
    Timer first read 90m 00s at 2026-05-04 09:00:00 (line 8), as expected.

Sections: 0 short, 2 within the grace of 30s, 0 given, 0 submitted early, 0 undetermined.
Times are UTC. A device counts as offline 7200s after its last signal.
