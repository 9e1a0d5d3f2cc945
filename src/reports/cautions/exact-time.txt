ann, bio: 2026-05-04 09:00:00 to 2026-05-04 09:15:00
  Caution: line 5 is an answer after its section was submitted, so it may be lost, or the log may lack a reopen.

  essay: submitted with 80m 00s unused
    Allowed      90m 00s  60m 00s standard + 30m 00s extra
    Working      10m 00s
    Rest          0m 00s  of 10m 00s permitted
    Unavailable   0m 00s

Sections: 0 short, 0 given, 1 submitted early, 0 undetermined.
Times are UTC. A device counts as offline 7200s after its last signal.
