ann, bio: 2026-05-04 08:55:00 to 2026-05-04 10:00:00

  essay: submitted with 30m 00s unused
    Allowed      90m 00s  60m 00s standard + 30m 00s extra
    Working      60m 00s
    Rest          0m 00s  of 10m 00s permitted
    Unavailable   0m 00s
    Timer first read 100m 00s at 2026-05-04 08:55:00 (line 2), 10m 00s more than expected.
    Extension of 10m 00s at 2026-05-04 09:40:00 (line 6).
      It came before the section closed.

bob, bio: 2026-05-04 09:00:00 to 2026-05-04 10:00:00

  essay: SHORT by 18m 00s, and submitted with a further 12m 00s unused
    Allowed      90m 00s  60m 00s standard + 30m 00s extra
    Working      60m 00s
    Rest          0m 00s  of 10m 00s permitted
    Unavailable   0m 00s
    Timer first read 12m 00s at 2026-05-04 10:00:00 (line 10), 18m 00s less than expected.

Sections: 1 short, 0 given, 1 submitted early, 0 undetermined.
Times are UTC. A device counts as offline 7200s after its last signal.
