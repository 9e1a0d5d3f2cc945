ann, bio: 2026-05-04 09:00:00 to 2026-05-04 10:30:00
  Caution: line 6 is a healthy heartbeat long after a failed page, so the questions may not have loaded.

  essay: the time was given
    Allowed      90m 00s  60m 00s standard + 30m 00s extra
    Working      90m 00s
    Rest          0m 00s  of 0m 00s permitted
    Unavailable   0m 00s

bob, bio: 2026-05-04 09:00:00 to 2026-05-04 10:30:00

  essay: SHORT by 1m 00s
    Allowed      90m 00s  60m 00s standard + 30m 00s extra
    Working      89m 00s
    Rest          0m 00s  of 0m 00s permitted
    Unavailable   1m 00s  device error 1m 00s
    Cut off at 2026-05-04 10:30:00 (line 14) with 1m 00s owed.
      Never reopened.

cat, bio: 2026-05-04 09:00:00 to 2026-05-04 10:30:10

  essay: SHORT by 80m 00s
    Allowed      90m 00s  60m 00s standard + 30m 00s extra
    Working      10m 00s
    Rest          0m 00s  of 0m 00s permitted
    Unavailable  80m 00s  device error 60m 00s, offline 20m 00s
    Cut off at 2026-05-04 10:30:00 (line 18) with 80m 00s owed.
      Never reopened.

Sections: 2 short, 1 given, 0 submitted early, 0 undetermined.
Times are UTC. A device counts as offline 1800s after its last signal.
