ann, bio: 2026-05-04 09:00:00 to 2026-05-04 10:29:00

  essay: SHORT by 20m 00s, and submitted with a further 1m 00s unused
    Allowed      90m 00s  60m 00s standard + 30m 00s extra
    Working      69m 00s
    Rest          0m 00s  of 10m 00s permitted
    Unavailable  20m 00s  lockout 20m 00s
    Timer first read 90m 00s at 2026-05-04 09:00:00 (line 3), as expected.

bob, bio: 2026-05-04 09:00:00 to 2026-05-04 10:00:00

  essay: submitted with 30m 05s unused
    Allowed      90m 00s  60m 00s standard + 30m 00s extra
    Working      59m 55s
    Rest          0m 00s  of 10m 00s permitted
    Unavailable   0m 05s  offline 0m 05s
    Timer first read 89m 57s at 2026-05-04 09:00:05 (line 10), as expected.

Sections: 1 short, 0 given, 1 submitted early, 0 undetermined.
Times are UTC. A device counts as offline 7200s after its last signal.
