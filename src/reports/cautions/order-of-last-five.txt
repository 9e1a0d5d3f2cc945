ann, bio: 2026-05-04 09:00:00 to 2026-05-04 09:06:00
  Caution: line 15 is a resume with no pause in force, so the log may lack a pause.
  Caution: two or more sections were showing at once for 1m 10s, so that time may be in the wrong section.
  Caution: line 13 reopens a section after a cutoff, and the log doesn't show how much time that offered.
  Caution: line 9 is an answer after its section was submitted, so it may be lost, or the log may lack a reopen.
  Caution: line 4 reopens a section that was open, so the log may lack a lock.
  Caution: line 3 is a healthy heartbeat long after a failed page, so the questions may not have loaded.

  essay: submitted with 14m 21s unused
    Allowed      15m 00s  10m 00s standard + 5m 00s extra
    Working       0m 39s
    Rest          0m 00s  of 0m 00s permitted
    Unavailable   1m 51s  device error 1m 00s, offline 0m 51s
    Cut off at 2026-05-04 09:03:00 (line 10) with 14m 21s owed.
      Reopened at 2026-05-04 09:04:00.
    Cut off at 2026-05-04 09:04:30 (line 12) with 14m 21s owed.
      Reopened at 2026-05-04 09:05:00.

  quiz: submitted with 3m 50s unused
    Allowed      5m 00s  5m 00s standard + 0m 00s extra
    Working      1m 10s
    Rest         0m 00s  of 0m 00s permitted
    Unavailable  0m 00s

Sections: 0 short, 0 given, 2 submitted early, 0 undetermined.
Times are UTC. A device counts as offline 60s after its last signal.
