ann, bio: 2026-05-04 09:00:00 to 2026-05-04 10:30:00

  essay: SHORT by 0m 01s
    Allowed      90m 00s  60m 00s standard + 30m 00s extra
    Working      89m 59s
    Rest          0m 00s  of 0m 00s permitted
    Unavailable   0m 01s  offline 0m 01s
    Cut off at 2026-05-04 10:30:00 (line 4) with 0m 01s owed.
      Never reopened.

Sections: 1 short, 0 given, 0 submitted early, 0 undetermined.
Times are UTC. A device counts as offline 7200s after its last signal.
