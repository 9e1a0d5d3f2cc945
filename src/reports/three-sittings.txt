ann, bio: 2026-05-04 09:00:00 to 2026-05-04 09:00:20

  essay: SHORT by 1m 40s
    Allowed      2m 00s  2m 00s standard + 0m 00s extra
    Working      0m 20s
    Rest         0m 00s  of 0m 00s permitted
    Unavailable  0m 00s
    Cut off at 2026-05-04 09:00:20 (line 6) with 1m 40s owed.
      Never reopened.

bob, bio: 2026-05-04 09:00:00 to 2026-05-04 09:00:10

  essay: SHORT by 2m 50s
    Allowed      3m 00s  3m 00s standard + 0m 00s extra
    Working      0m 10s
    Rest         0m 00s  of 0m 00s permitted
    Unavailable  0m 00s
    Cut off at 2026-05-04 09:00:10 (line 5) with 2m 50s owed.
      Never reopened.

ann, law: 2026-05-04 09:00:00 to 2026-05-04 09:00:30

  essay: SHORT by 3m 30s
    Allowed      4m 00s  4m 00s standard + 0m 00s extra
    Working      0m 30s
    Rest         0m 00s  of 0m 00s permitted
    Unavailable  0m 00s
    Cut off at 2026-05-04 09:00:30 (line 7) with 3m 30s owed.
      Never reopened.

Sections: 3 short, 0 given, 0 submitted early, 0 undetermined.
Times are UTC. A device counts as offline 60s after its last signal.
