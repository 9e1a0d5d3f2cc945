ann, bio: 2026-05-04 09:00:00 to 2026-05-04 10:30:00
  Caution: lines 3 and 4 are in the same second, and their order may decide the verdict.
  Caution: lines 4 and 5 are in the same second, and their order may decide the verdict.

  essay: the time was given
    Allowed      90m 00s  60m 00s standard + 30m 00s extra
    Working      90m 00s
    Rest          0m 00s  of 10m 00s permitted
    Unavailable   0m 00s
    Cut off at 2026-05-04 10:00:00 (line 4) with 30m 00s owed.
      Reopened at 2026-05-04 10:00:00.

Sections: 0 short, 1 given, 0 submitted early, 0 undetermined.
Times are UTC. A device counts as offline 7200s after its last signal.
