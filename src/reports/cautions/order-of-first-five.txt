ann, bio: 2026-05-04 09:00:00 to 2026-05-04 10:00:00
  Caution: line 6 is an answer during a lockout, so the log may lack a readmit.
  Caution: line 9 is an answer during a pause, so the log may lack a resume.
  Caution: lines 11 and 12 are in the same second, and their order may decide the verdict.
  Caution: line 4 repeats the extension on line 3, and may be only a copy.

  essay: submitted with 37m 00s unused
    Allowed      90m 00s  60m 00s standard + 30m 00s extra
    Working      53m 00s
    Rest          5m 00s  of 10m 00s permitted
    Unavailable   2m 00s  lockout 2m 00s
    Extension of 5m 00s at 2026-05-04 09:05:00 (line 3).
      It came before the section closed.
    Extension of 5m 00s at 2026-05-04 09:05:00 (line 4).
      It came before the section closed.

Sections: 0 short, 0 given, 1 submitted early, 0 undetermined.
Times are UTC. A device counts as offline 7200s after its last signal.
