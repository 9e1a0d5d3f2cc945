ann, bio: 2026-05-04 08:59:00 to 2026-05-04 13:41:00
  Caution: line 9 opens a section that had closed, so the log may lack a reopen.
  Caution: line 6 is a readmit with no lockout in force, so the log may lack a lockout.
  Caution: line 7 names this sitting in other capitals, and was left out.
  Caution: line 6 follows over 4 hours of silence with a section open, so the log may hold a retake.
  Caution: line 3 is a heartbeat before its section opened, so the log may lack an open.

  essay: SHORT by 80m 00s
    Allowed       90m 00s  60m 00s standard + 30m 00s extra
    Working       10m 00s
    Rest           0m 00s  of 10m 00s permitted
    Unavailable  250m 00s  offline 250m 00s
    Cut off at 2026-05-04 13:40:00 (line 8) with 80m 00s owed.
      Never reopened.

Sections: 1 short, 0 given, 0 submitted early, 0 undetermined.
Left out: 1 sitting with no allowances.
Times are UTC. A device counts as offline 5400s after its last signal.
