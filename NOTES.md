# Notes

## Open questions for the owner
- Of two rows in one second that earn the same caution, which should it name? The ticket says "by
  time and then by line", and also that times are compared in whole seconds. Today it's the one with
  the earlier exact time, as for the older cautions. Only the line that's named depends on this.

## Rules that must always hold
1. Every second of my sitting has exactly one label, and counts toward at most one section, however
   many devices I had connected.
2. If I was thinking in silence and my device's heartbeats were healthy, that was working time.
3. Time when I was paused, locked out or disconnected, or the section was closed, is never counted
   as my working time.
4. An extension granted after my section locked makes up for nothing unless the section reopened.
5. If my section was locked for good before I had my time, every missing second is reported.
6. Every answer of mine that arrived just after a premature cutoff is listed.
7. No more of my pauses is called permitted rest than my allowance gives.
8. A caution never changes a verdict or a number.
9. If the log lost the start of my pause or lockout, and kept its end, I'm warned.
10. A complete log of an ordinary sitting gets none of the cautions for a damaged log, even with
    every row repeated.
11. If I submitted with my timer known, what's called unused is never over 5 seconds more than that
    timer held.
12. Readings never change a second's label, or the verdict on a section that was locked for good.
13. A log with no readings gives the report that it would if the program knew nothing of timers.
14. The grace never changes a second's label, or the size of my shortfall or unused time.
15. If my shortfall is more than the grace, my section is still called SHORT.
16. With no grace, or a grace of 0, the report is what it would be if the program knew nothing of a
    grace.
17. If more than a heartbeat timeout of my working time could belong to another section, I'm warned.
18. If time is called unused after my cutoff, with no reading in or after its reopening's second,
    I'm warned.

## Other rules that a user would notice
- A sitting is one student's events for one exam, so a retake needs its own exam name.
- Names of students, exams, sections and devices have to match exactly, apart from spaces around
  them.
- Events are ordered by their exact time, and ties by their line. Time is then counted in whole
  seconds.
- Time and rest left over in one section don't carry to another.
- If several sections are open, a second goes to one that a healthy device is showing. Among those,
  or if there are none, it goes to the one with the latest opening, page or answer.
- A pause or a lockout lasts until it's ended, even into the next section. A lockout during a pause
  uses up no rest.
- An answer to an open section is also a healthy signal from its device.
- Of a lock and a submission, the first says how the section ended. A section that's locked before
  it opens is short by its whole allowance.
- An answer or an extension in the same second as a lock or a reopening counts as arriving while the
  section was locked. An extension in the second of a reopening belongs to that reopening, even if
  the section closed again at once. It's still left out of the timer at that closing.
- A reopening with an extension of 0 offers no time.
- A cutoff that the grace doesn't hide is listed even if the time was made up later. Its answers
  from after the late window are only counted, and don't stop the grace from hiding it.
- A cutoff that the grace hides still counts in working out what a reopening offered.
- An answer during a pause or a lockout, or an `open` for a closed section, doesn't end that state.
  The report gives a caution at the first of each kind.
- A pause and a resume, a lockout and a readmit, or any two of a section's lock, submission and
  reopening get a caution whenever they share a second. The verdict still follows the log's order.
- An extension that's logged again in the same second is taken as a second grant, with a caution.
- The cautions also choose their earliest row by exact time, but measure a silence or a delay in
  whole seconds, after dropping each row's fraction.
- In the second of a reopening, an answer gets the caution for following a submission only if it
  comes before the `reopen`.
- A `reopen` is taken for a copy whether it comes before or after the one in its second that did
  open the section.
- A page or an answer from while a section was closed can still be its latest, for the caution about
  a failed page. That caution is also given during a pause or a lockout.
- Other capitals are found by Unicode's full case folding, so "WEISS" matches "Weiß". If two such
  spellings both have allowances, each is its own sitting, and a third gets a caution under both.
- A reading's `m` or `s` is in lower case, with no space before it.
- Any reading, even one that doesn't count, is a row of its sitting. It can begin or end the
  sitting, break a long silence or follow one, and bring its section into the report.
- Of equal readings in one second, the earliest goes by exact time, and then by line.
- Every open section's timer runs, whichever section the second counts toward. Any pause stops them
  all, even beyond the permitted rest or during a lockout.
- A reading counts before its section opens, and while it's closed if it later reopens.
- A sitting with no allowances is left out and counted. A section with none is shown as
  undetermined, with no permitted rest.
- One row that can't be understood stops the whole report, even if it's another student's.
