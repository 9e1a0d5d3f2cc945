ann, bio: 2026-05-04 09:00:00 to 2026-05-04 10:10:00

  essay: short by 0m 08s, within the grace, and submitted with a further 20m 00s unused
    Allowed      90m 00s  60m 00s standard + 30m 00s extra
    Working      69m 52s
    Rest          0m 00s  of 0m 00s permitted
    Unavailable   0m 08s  offline 0m 08s
    Timer first read 90m 00s at 2026-05-04 09:00:00 (line 3), as expected.

bob, bio: 2026-05-04 09:00:00 to 2026-05-04 10:29:50

  essay: submitted with 0m 10s unused
    Allowed      90m 00s  60m 00s standard + 30m 00s extra
    Working      89m 50s
    Rest          0m 00s  of 0m 00s permitted
    Unavailable   0m 00s

cat, bio: 2026-05-04 09:00:00 to 2026-05-04 10:29:50

  essay: UNDETERMINED, as the log ends with it open and 0m 10s owed
    Allowed      90m 00s  60m 00s standard + 30m 00s extra
    Working      89m 50s
    Rest          0m 00s  of 0m 00s permitted
    Unavailable   0m 00s

Sections: 0 short, 1 within the grace of 30s, 0 given, 1 submitted early, 1 undetermined.
Times are UTC. A device counts as offline 7200s after its last signal.
