ann, bio: 2026-05-04 09:00:00 to 2026-05-04 10:05:50
  Caution: line 7 reopens a section after a cutoff, and the log doesn't show how much time that offered.

  essay: SHORT by 25m 00s, and submitted with a further 0m 10s unused
    Allowed      90m 00s  60m 00s standard + 30m 00s extra
    Working      64m 50s
    Rest          0m 00s  of 10m 00s permitted
    Unavailable   0m 00s
    Timer first read 60m 00s at 2026-05-04 09:00:00 (line 3), 30m 00s less than expected.
    Cut off at 2026-05-04 10:00:00 (line 5) with 30m 00s owed, and 5m 00s on the timer.
      Answer to q7 (line 6) arrived 0m 20s later, within the time owed.
      Reopened at 2026-05-04 10:01:00.
    Extension of 5m 00s at 2026-05-04 09:59:50 (line 4).
      It came before the section closed.

Sections: 1 short, 0 given, 0 submitted early, 0 undetermined.
Times are UTC. A device counts as offline 7200s after its last signal.
