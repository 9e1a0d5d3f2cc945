ann, bio: 2026-05-04 09:00:00 to 2026-05-04 10:00:00
  Caution: line 2 is a heartbeat before its section opened, so the log may lack an open.

  essay: SHORT by 90m 00s
    Allowed      90m 00s  60m 00s standard + 30m 00s extra
    Working       0m 00s
    Rest          0m 00s  of 10m 00s permitted
    Unavailable   0m 00s
    Cut off at 2026-05-04 10:00:00 (line 4) with 90m 00s owed.
      Never reopened.

Sections: 1 short, 0 given, 0 submitted early, 0 undetermined.
Times are UTC. A device counts as offline 5400s after its last signal.
