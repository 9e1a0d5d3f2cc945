ann, bio: 2026-05-04 09:00:00 to 2026-05-04 09:05:00
  Caution: line 4 is an answer during a pause, so the log may lack a resume.

  essay: SHORT by 5m 00s
    Allowed      6m 00s  4m 00s standard + 2m 00s extra
    Working      1m 00s
    Rest         1m 00s  of 1m 00s permitted
    Unavailable  2m 00s  paused beyond permitted rest 2m 00s
    Cut off at 2026-05-04 09:04:00 (line 6) with 5m 00s owed.
      Answer to q2 (line 7) arrived 0m 12s later, within the time owed.
      Never reopened.
    Extension of 4m 00s at 2026-05-04 09:05:00 (line 8).
      It makes up for nothing: the section had closed, and never reopened.

bob, bio: not in the log

  essay: UNDETERMINED, as the log doesn't show it opening
    Allowed      5m 00s  4m 00s standard + 1m 00s extra
    Working      0m 00s
    Rest         0m 00s  of 0m 00s permitted
    Unavailable  0m 00s

Sections: 1 short, 0 given, 0 submitted early, 1 undetermined.
Left out: 1 sitting with no allowances.
Times are UTC. A device counts as offline 60s after its last signal.
