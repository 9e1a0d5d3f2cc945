ann, bio: 2026-05-04 09:00:00 to 2026-05-04 10:00:02
  Caution: line 5 is an answer after its section was submitted, so it may be lost, or the log may lack a reopen.

  essay: submitted with 80m 00s unused
    Allowed      90m 00s  60m 00s standard + 30m 00s extra
    Working      10m 00s
    Rest          0m 00s  of 0m 00s permitted
    Unavailable   0m 00s

bob, bio: 2026-05-04 09:00:00 to 2026-05-04 10:00:01
  Caution: line 11 is an answer after its section was submitted, so it may be lost, or the log may lack a reopen.

  essay: SHORT by 30m 00s, and submitted with a further 0m 00s unused
    Allowed      90m 00s  60m 00s standard + 30m 00s extra
    Working      60m 00s
    Rest          0m 00s  of 0m 00s permitted
    Unavailable   0m 00s
    Timer first read 60m 00s at 2026-05-04 09:00:00 (line 9), 30m 00s less than expected.

cat, bio: 2026-05-04 09:00:00 to 2026-05-04 10:00:00

  essay: submitted with 30m 00s unused
    Allowed      90m 00s  60m 00s standard + 30m 00s extra
    Working      60m 00s
    Rest          0m 00s  of 0m 00s permitted
    Unavailable   0m 00s

dan, bio: 2026-05-04 09:00:00 to 2026-05-04 10:00:02

  essay: SHORT by 30m 00s
    Allowed      90m 00s  60m 00s standard + 30m 00s extra
    Working      60m 00s
    Rest          0m 00s  of 0m 00s permitted
    Unavailable   0m 00s
    Cut off at 2026-05-04 10:00:00 (line 16) with 30m 00s owed.
      Answer to q7 (line 18) arrived 0m 02s later, within the time owed.
      Never reopened.

Sections: 2 short, 0 given, 2 submitted early, 0 undetermined.
Times are UTC. A device counts as offline 7200s after its last signal.
