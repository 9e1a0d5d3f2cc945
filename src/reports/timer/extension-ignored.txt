ann, bio: 2026-05-04 09:00:00 to 2026-05-04 10:33:01

  essay: the time was given
    Allowed      90m 00s  60m 00s standard + 30m 00s extra
    Working      90m 00s
    Rest          0m 00s  of 10m 00s permitted
    Unavailable   0m 00s
    Timer first read 90m 00s at 2026-05-04 09:00:00 (line 3), as expected.
    Cut off at 2026-05-04 10:30:00 (line 5) with 0m 00s owed, and 3m 00s on the timer.
      Answer to q8 (line 6) arrived 0m 10s later, within the time on the timer.
      Answer to q9 (line 7) arrived 3m 01s later, beyond the time owed.
      Never reopened.
    Extension of 3m 00s at 2026-05-04 09:50:00 (line 4).
      It came before the section closed.

Sections: 0 short, 1 given, 0 submitted early, 0 undetermined.
Times are UTC. A device counts as offline 7200s after its last signal.
