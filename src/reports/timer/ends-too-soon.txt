ann, bio: 2026-05-04 09:00:00 to 2026-05-04 10:00:00

  essay: SHORT by 30m 00s, and submitted with a further 0m 05s unused
    Allowed      90m 00s  60m 00s standard + 30m 00s extra
    Working      59m 55s
    Rest          0m 00s  of 10m 00s permitted
    Unavailable   0m 00s
    Timer first read 60m 00s at 2026-05-04 09:00:00 (line 3), 30m 00s less than expected.

Sections: 1 short, 0 given, 0 submitted early, 0 undetermined.
Times are UTC. A device counts as offline 7200s after its last signal.
