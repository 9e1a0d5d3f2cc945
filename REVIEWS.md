# Reviews

## 2027-01-08, of commit 4975324
One bug. Unless a case says otherwise, ann is allowed 90 minutes for `essay`, loads its page at
09:00, and sends a healthy heartbeat every 30 seconds. The options are the defaults.

### What I tried
- The 23 given cases, and 6,000 random, shuffled sittings against a second-by-second model written
  from README.md and NOTES.md. Totals, verdicts, cutoffs and late answers all agreed, with and
  without a grace. The model left out the cautions, and the guess about what a reopening offered.
- Odd files: byte-order marks, CRLF, blank lines, quotes, control characters, other encodings,
  repeated rows and headers, links, pipes and files cut short. Odd times, percentages and options.
- 5.4 million rows (3.4 s, 1 GB), 200 sections for each of 500 students, 20,000 devices, 2,000 locks
  and the largest numbers. None panicked or took over 4 seconds.

### Bug: swapping a device's two rows with the same time moves an hour, with no caution
**Input.** ann has 90 minutes for each of `essay` and `quiz`. At 10:00 she saves her essay and loads
the quiz in a second tab. Both tabs beat every 30 seconds until both sections lock at 11:00.

    awk 'BEGIN {
      print "time,student,exam,section,device,event,detail"
      print "2026-05-04T09:00:00Z,ann,bio,essay,pc,page,"
      print "2026-05-04T10:00:00Z,ann,bio,quiz,pc,page,"        # Swap this row
      print "2026-05-04T10:00:00Z,ann,bio,essay,pc,answer,q9"   # with this one.
      for (t = 30; t < 7200; t += 30) {
        at = sprintf("2026-05-04T%02d:%02d:%02dZ", 9 + t / 3600, t / 60 % 60, t % 60)
        print at ",ann,bio,essay,pc,heartbeat,"
        if (t > 3600) print at ",ann,bio,quiz,pc,heartbeat,"
      }
      print "2026-05-04T11:00:00Z,ann,bio,essay,,lock,"
      print "2026-05-04T11:00:00Z,ann,bio,quiz,,lock,"
    }' > log.csv
    printf '%s\n' student,exam,section,standard_minutes,extra_time,rest_minutes \
      ann,bio,essay,60,50%,0 ann,bio,quiz,60,50%,0 > allowances.csv

**The right answer.** She had 60 minutes in each, so each is SHORT by 30m, as the program says when
the two rows are swapped. README.md's limits say that a wrong order of a device's rows with the same
time "can gain or lose up to a heartbeat timeout". So the two reports should be within 60 seconds of
each other, or else there should be a caution.

**What it did.** `essay: the time was given`, with 120m working and no cutoff, and `quiz: SHORT by
90m 00s`, with 0m working. There's no caution.

### For the owner to decide
These follow README.md and NOTES.md, or fall outside what they promise, so I don't count them as
bugs. I saw each one, and none gets a caution. The worst are first.

**A shortfall can be hidden.**
1. **One correct reading can erase it.** The essay locks at 10:00 and reopens on a 5-minute
   extension, and ann submits with 5 seconds of that left. That's `SHORT by 25m 00s`. Add a reading
   of `90m` at 09:00, and it's `submitted with 25m 05s unused`, since the estimate keeps the 30
   minutes that the lock took. Should a reopening with no reading make the timer unknown again?
2. **With no reading, a submission hides it.** Submitting at 09:59:59, a second before a wrong lock,
   gives `30m 01s unused`, and at 10:29:55 after a 30-minute lockout, `30m 05s unused`. Case 1
   with no reading also loses its shortfall if the extension comes a second before the lock.
3. **A lost lock goes unnoticed, though the log keeps its `reopen`.** Locked from 10:00 to 10:25 and
   again at 10:30, with heartbeats throughout, she's SHORT by 25m. Without the first lock's row,
   "the time was given". A readmit with no lockout gets a caution, but this doesn't.
4. **An idle tab or device decides where time goes.** In the bug's log, an essay answer that arrives
   a second after the quiz's page also gives the essay 119m 59s. And if her laptop reports errors
   from 09:00:30 on while a phone stays healthy, the time "was given".
5. **A retake adds to the first try.** Two tries of 60 minutes give "the time was given" if the
   second starts an hour after the first broke off. They also do a day apart, if it starts with a
   `reopen` or readings came in between.
6. **A misspelled name drops rows.** A 30-minute lockout under `ann.`, or under `zoë` with its
   accent stored separately, gives "the time was given". Only the count of sittings left out shows
   it, and with `--student` nothing does.
7. **Smaller amounts.** With 55s read at a submission, 65s can be called unused. Three one-minute
   sections that each lose 30s are all within `--grace 30`. The first 60s after a device's last
   signal count as working.

**An answer can go unlisted.**

8. An answer 2 seconds after a submission isn't mentioned, even if a timer that was 30 minutes short
   had run out, and the section is SHORT.
9. With no reading, a 10-minute extension that the platform ignores makes no cutoff. The time "was
   given", and an answer 2 seconds after the lock isn't mentioned.
10. An answer 5m 01s after a cutoff that owed 30m is only counted. If the grace hides its cutoff, it
    isn't even counted.

**A shortfall can be invented or enlarged.**

11. Ann submits at 10:00 and leaves. The section is later reopened for the class, and then locked.
    She's `SHORT by 30m 00s`, and cut off.
12. She submits at 10:00 with `30m` read, and the platform reads `0s` just afterward in that second:
    SHORT by 30m. A 10-minute extension later in that second instead gives SHORT by 10m.
13. Her own 20-minute pause, with no rest permitted, gives SHORT by 20m if the lock isn't moved.
14. A lost `reopen`, or a lost opening with a page 30 minutes later, gives SHORT by 30m. Two
    lockouts that lose the rows between them become one long one, with no warning despite rule 9.
15. An extra time of 66.67% on 300 minutes is SHORT by 1s after 500 minutes.

**The grace hides less than its ticket asked.** This is the open question in NOTES.md: a cutoff that
owed 2s stays listed under `--grace 30` if it has a late answer. That includes an answer that came
0.8s *before* the lock in the same second, which is said to have "arrived 0m 00s later".

## 2027-01-08, a second review, of commit 46b1e70
No new bug. The cases start from the same sitting as above.

### What I tried
- 20,000 random, shuffled sittings against my own model of the whole report, written after reading
  the code. It had what the last model left out, every caution and the guess about a reopening, and
  also runs of readings, `--timeline`, fractions of a second and mixed offsets. Every line agreed.
- Rules 13 and 16, against builds from before the timer (8ca0c90) and the grace (bd11d43). On those
  logs, half of which had no readings, the reports were identical.
- Line numbers after quoted line breaks, names and answers that imitate the report, a leap second,
  times before 1970, and Greek and Turkish capitals.
- 300,000 reported sittings, a 112 MB timeline, 10,000 reopenings on extensions, and 300,000 late
  answers. None panicked or took over 3 seconds.

### The bug above is still there, and is wider than one device
ann has 90 minutes for `essay` and 30 for `quiz`. At 09:00:00 her laptop loads the essay and her
tablet loads the quiz. Each beats until its section locks, the quiz at 10:00 and the essay at 10:30.
With the essay's row first, the essay is SHORT by 60m and the quiz "was given". With the quiz's
first, the essay "was given" and the quiz is SHORT by 30m. Two `open` rows in place of the pages do
the same. The log can't show which is right, so I'd expect a caution, and there's none.

### For the owner to decide
These too follow README.md and NOTES.md, or fall outside what they promise. I saw each one, and
none gets a caution unless it says so. The numbers go on from the list above.

**A shortfall can be hidden.**

16. **Reopening a section only so that she can submit erases it.** With no reading, a wrong lock at
    10:00, a `reopen` at 10:05 and a submission 5 seconds later give `submitted with 29m 55s
    unused`. The cutoff is listed, but the summary counts nothing as short.
17. **A lost `reopen` after a submission hides the rest of the sitting.** She submits by mistake at
    09:10, is let back in at 09:11, and is locked at 10:00. That's SHORT by 31m, with a late answer.
    Without the `reopen` row it's `submitted with 80m 00s unused`, and her later page, her answers
    and the lock go unmentioned.
18. **Heartbeats outweigh a page that never loaded.** If her page fails with `error` at 09:10, and
    heartbeats stay healthy with no further page or answer, the time "was given". It also was with
    an `open`, heartbeats and no page at all.
19. **An extension that's logged again a second later counts twice.** Owed 30m and reopened on one
    extension of 15, she submits with 5 seconds of it left. The copy gives `15m 05s unused`, and no
    shortfall. Only a copy in the same second gets the caution.
20. **Readmitting one device readmits them all.** If her laptop is locked out at 09:10 for good, and
    her phone from 09:11 to 09:12, the laptop's heartbeats count again, and she's SHORT by only 2m.

**A shortfall can be invented.**

21. **A section with no allowance takes her time.** She opens `formulas` in a second tab at 09:01,
    both tabs beat, and she first saves her essay at 10:25. The essay is SHORT by 84m.
22. **An extension can cause one.** With no reading, she's reopened at 10:01 with no limit after a
    lock at 10:00, and submits at 10:16. That's `15m 00s unused`, but granting her 5 more minutes at
    10:10 makes it SHORT by 15m.
23. **A timer that hasn't started is believed.** A reading of `0s` at 08:55, before the opening,
    makes a submission at 09:40 SHORT by 50m. And if a 30-minute quiz is opened and read at 09:00,
    but its timer waits for her first page at 09:40, submitting it at 09:50 is SHORT by 20m.
24. **Locking out a second device locks out the first.** A `lockout` that names only her phone at
    09:10 gives SHORT by 80m, though her laptop stays healthy.
25. **Dropped fractions can cost a second.** With a pause from 09:10:00.9 to 09:15:00.1 and a lock
    at 10:34:59.2, she had exactly 90 minutes, but is SHORT by 1s and cut off.

**The report can leave out the evidence.**

26. **A lockout or a pause can go to a section that she never looked at.** If `quiz` gets an `open`
    at 09:20, and heartbeats stop during a 30-minute lockout, the essay is SHORT by 30m with just
    `lockout 1m 00s`. Likewise 9 minutes of her permitted 10-minute rest are called `paused beyond
    permitted rest`, under the quiz.
27. **Answers just after a lockout that never ends aren't listed.** She's locked out at 10:00, two
    answers arrive within 4 seconds, and the lock comes at 10:30. The only trace is a caution that
    gives the first one's line, and says that the log may lack a readmit.
