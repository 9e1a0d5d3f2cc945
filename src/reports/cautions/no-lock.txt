ann, bio: 2026-05-04 09:00:00 to 2026-05-04 10:30:00
  Caution: line 3 reopens a section that was open, so the log may lack a lock.

  essay: the time was given
    Allowed      90m 00s  60m 00s standard + 30m 00s extra
    Working      90m 00s
    Rest          0m 00s  of 0m 00s permitted
    Unavailable   0m 00s

bob, bio: 2026-05-04 09:00:00 to 2026-05-04 10:30:00

  essay: SHORT by 25m 00s
    Allowed      90m 00s  60m 00s standard + 30m 00s extra
    Working      65m 00s
    Rest          0m 00s  of 0m 00s permitted
    Unavailable   0m 00s
    Cut off at 2026-05-04 10:00:00 (line 6) with 30m 00s owed.
      Reopened at 2026-05-04 10:25:00.
    Cut off at 2026-05-04 10:30:00 (line 9) with 25m 00s owed.
      Never reopened.

cat, bio: 2026-05-04 09:00:00 to 2026-05-04 10:30:00
  Caution: line 13 reopens a section that was open, so the log may lack a lock.

  essay: the time was given
    Allowed      90m 00s  60m 00s standard + 30m 00s extra
    Working      90m 00s
    Rest          0m 00s  of 0m 00s permitted
    Unavailable   0m 00s

Sections: 1 short, 2 given, 0 submitted early, 0 undetermined.
Times are UTC. A device counts as offline 7200s after its last signal.
