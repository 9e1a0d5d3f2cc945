ann, bio: 2026-05-04 09:00:00 to 2026-05-04 10:27:00

  essay: SHORT by 13m 00s
    Allowed      90m 00s  60m 00s standard + 30m 00s extra
    Working      77m 00s
    Rest         10m 00s  of 10m 00s permitted
    Unavailable   0m 00s
    Timer first read 85m 00s at 2026-05-04 09:00:00 (line 3), 5m 00s less than expected.
      It lost 10m 00s by 2026-05-04 09:30:00 (line 7).
      It lost 0m 06s by 2026-05-04 09:50:00 (line 9).
      It gained 2m 06s by 2026-05-04 10:00:00 (line 10).
    Cut off at 2026-05-04 10:27:00 (line 11) with 13m 00s owed.
      Never reopened.

Sections: 1 short, 0 given, 0 submitted early, 0 undetermined.
Times are UTC. A device counts as offline 7200s after its last signal.
