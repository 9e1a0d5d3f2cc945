ann, bio: 2026-05-04 09:00:00 to 2026-05-04 10:05:00

  essay: SHORT by 47m 30s
    Allowed      90m 00s  60m 00s standard + 30m 00s extra
    Working      42m 30s
    Rest         10m 00s  of 10m 00s permitted
    Unavailable   7m 30s  lockout 2m 30s, paused beyond permitted rest 5m 00s
    Cut off at 2026-05-04 10:00:00 (line 7) with 47m 30s owed.
      Never reopened.
    Extension of 30m 00s at 2026-05-04 10:05:00 (line 8).
      It makes up for nothing: the section had closed, and never reopened.

  From                  Length  Section  Label
  2026-05-04 09:00:00  20m 00s  essay    working
  2026-05-04 09:20:00  10m 00s  essay    rest
  2026-05-04 09:30:00   5m 00s  essay    unavailable: paused beyond permitted rest
  2026-05-04 09:35:00   5m 00s  essay    working
  2026-05-04 09:40:00   2m 30s  essay    unavailable: lockout
  2026-05-04 09:42:30  17m 30s  essay    working
  2026-05-04 10:00:00   5m 00s  -        unavailable: no section open

Sections: 1 short, 0 given, 0 submitted early, 0 undetermined.
Times are UTC. A device counts as offline 7200s after its last signal.
