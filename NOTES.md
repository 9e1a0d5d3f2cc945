# Notes

## Open questions for the owner
- **What do the real files look like?** The spec gives no format, so both inputs are CSV files of
  our own design. A platform's export has to be converted.
- **Is time that a student leaves unused by submitting a shortfall?** We report it apart, as unused.
  A student may have submitted only because a wrong timer was running out, which the log can't show.
- **Who bears a pause that outlasts the permitted rest?** We call the excess unavailable, under its
  own cause, so it can add to a shortfall. The office may prefer to deduct it.
- **When does an outage begin?** We trust a device for 60 seconds after its last healthy signal, so
  up to that much of each unannounced outage counts as working time.
- **How soon is "just after" a cutoff?** We take five minutes.

## Rules that must always hold
1. Every second of my sitting has exactly one label, and counts toward at most one section, however
   many devices I had connected.
2. If I was thinking in silence and my device's heartbeats were healthy, that was working time.
3. Time when I was paused, locked out or disconnected, or the section was closed, is never counted
   as my working time.
4. An extension granted after my section locked makes up for nothing unless the section reopened.
5. If my section was locked for good before I had my time, every missing second is reported.
6. Every answer of mine that arrived just after a premature cutoff is listed.
7. No more of my pauses is called permitted rest than my allowance gives.
