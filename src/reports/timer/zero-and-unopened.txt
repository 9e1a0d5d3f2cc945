ann, bio: 2026-05-04 09:00:00 to 2026-05-04 10:05:00

  essay: SHORT by 18m 00s, and submitted with a further 9m 00s unused
    Allowed      90m 00s  60m 00s standard + 30m 00s extra
    Working      63m 00s
    Rest          0m 00s  of 10m 00s permitted
    Unavailable   0m 00s
    Timer first read 60m 00s at 2026-05-04 09:00:00 (line 3), 30m 00s less than expected.
    Extension of 10m 00s at 2026-05-04 10:02:00 (line 4).
      It came before the section closed.

  quiz: UNDETERMINED, as the log doesn't show it opening
    Allowed      15m 00s  10m 00s standard + 5m 00s extra
    Working       0m 00s
    Rest          0m 00s  of 0m 00s permitted
    Unavailable   0m 00s
    Timer first read 15m 00s at 2026-05-04 10:04:00 (line 6), as expected.

  oral: UNDETERMINED, as it has no allowance
    Working      0m 00s
    Rest         0m 00s
    Unavailable  0m 00s

Sections: 1 short, 0 given, 0 submitted early, 2 undetermined.
Times are UTC. A device counts as offline 7200s after its last signal.
