ann, bio: 2026-05-04 09:00:00 to 2026-05-04 09:01:40

  essay: SHORT by 2m 20s
    Allowed      3m 00s  2m 00s standard + 1m 00s extra
    Working      0m 40s
    Rest         0m 00s  of 1m 00s permitted
    Unavailable  0m 00s
    Cut off at 2026-05-04 09:01:40 (line 5) with 2m 20s owed.
      Never reopened.

  sheet: UNDETERMINED, as it has no allowance
    Working      1m 00s
    Rest         0m 00s
    Unavailable  0m 00s

bob, bio: 2026-05-04 09:00:00 to 2026-05-04 09:01:40
  Caution: two or more sections were showing at once for 1m 01s, so that time may be in the wrong section.

  essay: SHORT by 2m 21s
    Allowed      3m 00s  2m 00s standard + 1m 00s extra
    Working      0m 39s
    Rest         0m 00s  of 1m 00s permitted
    Unavailable  0m 00s
    Cut off at 2026-05-04 09:01:40 (line 10) with 2m 21s owed.
      Never reopened.

  sheet: UNDETERMINED, as it has no allowance
    Working      1m 01s
    Rest         0m 00s
    Unavailable  0m 00s

cat, bio: 2026-05-04 09:00:00 to 2026-05-04 09:01:40

  essay: SHORT by 2m 21s
    Allowed      3m 00s  2m 00s standard + 1m 00s extra
    Working      0m 39s
    Rest         0m 00s  of 1m 00s permitted
    Unavailable  0m 00s
    Cut off at 2026-05-04 09:01:40 (line 17) with 2m 21s owed.
      Never reopened.

  sheet: UNDETERMINED, as it has no allowance
    Working      0m 51s
    Rest         0m 00s
    Unavailable  0m 10s  paused beyond permitted rest 0m 10s

Sections: 3 short, 0 given, 0 submitted early, 3 undetermined.
Times are UTC. A device counts as offline 60s after its last signal.
