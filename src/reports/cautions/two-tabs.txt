ann, bio: 2026-05-04 09:00:00 to 2026-05-04 11:00:00
  Caution: two or more sections were showing at once for 60m 00s, so that time may be in the wrong section.

  essay: the time was given
    Allowed       90m 00s  60m 00s standard + 30m 00s extra
    Working      120m 00s
    Rest           0m 00s  of 0m 00s permitted
    Unavailable    0m 00s

  quiz: SHORT by 90m 00s
    Allowed      90m 00s  60m 00s standard + 30m 00s extra
    Working       0m 00s
    Rest          0m 00s  of 0m 00s permitted
    Unavailable   0m 00s
    Cut off at 2026-05-04 11:00:00 (line 10) with 90m 00s owed.
      Never reopened.

bob, bio: 2026-05-04 09:00:00 to 2026-05-04 11:00:00
  Caution: two or more sections were showing at once for 59m 30s, so that time may be in the wrong section.

  essay: SHORT by 30m 00s
    Allowed      90m 00s  60m 00s standard + 30m 00s extra
    Working      60m 00s
    Rest          0m 00s  of 0m 00s permitted
    Unavailable   0m 00s
    Cut off at 2026-05-04 11:00:00 (line 18) with 30m 00s owed.
      Never reopened.

  quiz: SHORT by 30m 00s
    Allowed      90m 00s  60m 00s standard + 30m 00s extra
    Working      60m 00s
    Rest          0m 00s  of 0m 00s permitted
    Unavailable   0m 00s
    Cut off at 2026-05-04 11:00:00 (line 19) with 30m 00s owed.
      Never reopened.

Sections: 3 short, 1 given, 0 submitted early, 0 undetermined.
Times are UTC. A device counts as offline 1800s after its last signal.
