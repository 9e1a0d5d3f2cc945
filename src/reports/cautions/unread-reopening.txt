ann, bio: 2026-05-04 09:00:00 to 2026-05-04 10:05:05
  Caution: line 4 reopens a section after a cutoff, and the log doesn't show how much time that offered.

  essay: submitted with 29m 55s unused
    Allowed      90m 00s  60m 00s standard + 30m 00s extra
    Working      60m 05s
    Rest          0m 00s  of 0m 00s permitted
    Unavailable   0m 00s
    Cut off at 2026-05-04 10:00:00 (line 3) with 30m 00s owed.
      Reopened at 2026-05-04 10:05:00.

bob, bio: 2026-05-04 09:00:00 to 2026-05-04 10:05:55
  Caution: line 10 reopens a section after a cutoff, and the log doesn't show how much time that offered.

  essay: submitted with 25m 05s unused
    Allowed      90m 00s  60m 00s standard + 30m 00s extra
    Working      64m 55s
    Rest          0m 00s  of 0m 00s permitted
    Unavailable   0m 00s
    Timer first read 90m 00s at 2026-05-04 09:00:00 (line 7), as expected.
    Cut off at 2026-05-04 10:00:00 (line 8) with 30m 00s owed, and 30m 00s on the timer.
      Reopened at 2026-05-04 10:01:00.
    Extension of 5m 00s at 2026-05-04 10:01:00 (line 9).
      The section had closed, but it reopened.

cat, bio: 2026-05-04 09:00:00 to 2026-05-04 10:05:55

  essay: SHORT by 25m 00s, and submitted with a further 0m 05s unused
    Allowed      90m 00s  60m 00s standard + 30m 00s extra
    Working      64m 55s
    Rest          0m 00s  of 0m 00s permitted
    Unavailable   0m 00s
    Timer first read 5m 00s at 2026-05-04 10:01:00 (line 14), 25m 00s less than expected.
    Cut off at 2026-05-04 10:00:00 (line 13) with 30m 00s owed.
      Reopened at 2026-05-04 10:01:00.

dan, bio: 2026-05-04 09:00:00 to 2026-05-04 10:35:00

  essay: the time was given
    Allowed      90m 00s  60m 00s standard + 30m 00s extra
    Working      90m 00s
    Rest          0m 00s  of 0m 00s permitted
    Unavailable   0m 00s
    Cut off at 2026-05-04 10:00:00 (line 18) with 30m 00s owed.
      Reopened at 2026-05-04 10:05:00.

Sections: 1 short, 1 given, 2 submitted early, 0 undetermined.
Times are UTC. A device counts as offline 7200s after its last signal.
