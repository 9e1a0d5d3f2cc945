ann, bio: 2026-05-04 09:00:00 to 2026-05-04 10:30:00

  essay: the time was given
    Allowed      90m 00s  60m 00s standard + 30m 00s extra
    Working      90m 00s
    Rest          0m 00s  of 10m 00s permitted
    Unavailable   0m 00s

bob, bio: not in the log

  essay: UNDETERMINED, as the log doesn't show it opening
    Allowed      75m 00s  60m 00s standard + 15m 00s extra
    Working       0m 00s
    Rest          0m 00s  of 0m 00s permitted
    Unavailable   0m 00s

Sections: 0 short, 1 given, 0 submitted early, 1 undetermined.
Left out: 1 sitting with no allowances.
Times are UTC. A device counts as offline 7200s after its last signal.
