ann, bio: 2026-05-04 09:00:00 to 2026-05-04 10:31:04
  Caution: line 4 reopens a section after a cutoff, and the log doesn't show how much time that offered.

  essay: submitted with 0m 06s unused
    Allowed      90m 00s  60m 00s standard + 30m 00s extra
    Working      89m 54s
    Rest          0m 00s  of 0m 00s permitted
    Unavailable   0m 00s

bob, bio: 2026-05-04 09:00:00 to 2026-05-04 10:29:59

  essay: short by 0m 02s, within the grace
    Allowed      90m 00s  60m 00s standard + 30m 00s extra
    Working      89m 58s
    Rest          0m 00s  of 0m 00s permitted
    Unavailable   0m 00s
    Cut off at 2026-05-04 10:29:58 (line 7) with 0m 02s owed.
      Answer to q7 (line 8) arrived 0m 01s later, within the time owed.
      Never reopened.

Sections: 0 short, 1 within the grace of 30s, 0 given, 1 submitted early, 0 undetermined.
Times are UTC. A device counts as offline 7200s after its last signal.
