# Notes

## Rules that must always hold
1. Every second of my sitting has exactly one label, and counts toward at most one section, however
   many devices I had connected.
2. If I was thinking in silence and my device's heartbeats were healthy, that was working time. Time
   when I was paused, locked out or disconnected, or the section was closed, never is.
3. No more of my pauses is called permitted rest than my allowance gives.
4. If my section was locked for good before I had my time, every missing second is reported. An
   extension granted after a lock makes up for nothing unless the section reopened.
5. Every answer of mine that arrived just after a premature cutoff is listed.
6. If I submitted with my timer known, what's called unused is never over 5 seconds more than that
   timer held.
7. Readings never change a second's label, or the verdict on a section that was locked for good.
8. The grace never changes a second's label, or the size of my shortfall or unused time. If my
   shortfall is more than the grace, my section is still called SHORT.
9. A caution never changes a verdict or a number.
10. I'm warned in each of these cases:
    - The log lost the start of my pause or lockout, and kept its end.
    - More than a heartbeat timeout of my working time could belong to another section.
    - Time is called unused after my cutoff, with no reading in or after its reopening's second.
11. A complete log of an ordinary sitting, even with every row repeated, gets no caution for a
    readmit or a resume with nothing to end, other capitals, a long silence or an early heartbeat.

## Other rules that a user would notice
### Sittings and rows
- Names of students, exams, sections and devices have to match exactly, apart from spaces around
  them.
- A section with no allowance is shown as undetermined, with no permitted rest.
- One row that can't be understood stops the whole report, even if it's another student's.
- The earlier of two rows goes by exact time, and then by line. That orders the events, and chooses
  among equal readings and among rows that earn the same caution. Every length of time is then
  counted in whole seconds, after dropping each row's fraction.

### Labels
- Time and rest left over in one section don't carry to another.
- A pause or a lockout lasts until it's ended, even into the next section, and an answer doesn't end
  it. A lockout during a pause uses up no rest.
- An answer to an open section is also a healthy signal from its device.

### Closings, cutoffs and extensions
- Of a lock and a submission, the first says how the section ended. A section that's locked before
  it opens is short by its whole allowance.
- An answer or an extension in the same second as a lock or a reopening counts as arriving while the
  section was locked. An extension in the second of a reopening belongs to that reopening, even if
  the section closed again at once. It's still left out of the timer at that closing.
- A reopening with an extension of 0 offers no time.
- A cutoff is still a cutoff if its time was made up later. One that the grace hides still counts in
  working out what a reopening offered.

### Readings
- A reading's `m` or `s` is in lower case, with no space before it.
- Any reading, even one that doesn't count, is a row of its sitting. It can begin or end the
  sitting, break a long silence or follow one, and bring its section into the report.
- A reading counts before its section opens, and while it's closed if it later reopens.
- Every open section's timer runs, whichever section the second counts toward. Any pause stops them
  all, even beyond the permitted rest or during a lockout.

### Cautions
- Other capitals are found by Unicode's full case folding, so "WEISS" matches "Weiß". If two such
  spellings both have allowances, each is its own sitting, and a third gets a caution under both.
- In the second of a reopening, an answer gets the caution for following a submission only if it
  comes before the `reopen`.
- A page or an answer from while a section was closed can still be its latest, for the caution about
  a failed page. That caution is also given during a pause or a lockout.
