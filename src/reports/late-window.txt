ann, bio: 2026-05-04 09:00:00 to 2026-05-04 10:02:00

  essay: SHORT by 30m 00s
    Allowed      90m 00s  60m 00s standard + 30m 00s extra
    Working      60m 00s
    Rest          0m 00s  of 10m 00s permitted
    Unavailable   0m 00s
    Cut off at 2026-05-04 10:00:00 (line 3) with 30m 00s owed.
      Answer to q1 (line 4) arrived 0m 10s later, within the time owed.
      Not listed: 2 answers from after the late window.
      Never reopened.

Sections: 1 short, 0 given, 0 submitted early, 0 undetermined.
Times are UTC. A device counts as offline 7200s after its last signal.
