# Reviews

## 2027-01-08, of commit 4975324
One bug. Unless a case says otherwise, ann is allowed 90 minutes for `essay`, loads its page at
09:00, and sends a healthy heartbeat every 30 seconds. The options are the defaults.

### What I tried
- The 23 given cases, and 6,000 random, shuffled sittings against a second-by-second model written
  from README.md and NOTES.md. Totals, verdicts, cutoffs and late answers all agreed, with and
  without a grace. The model left out the cautions, and the guess about what a reopening offered.
- Odd files: byte-order marks, CRLF, blank lines, quotes, control characters, other encodings,
  repeated rows and headers, links, pipes and files cut short. Odd times, percentages and options.
- 5.4 million rows (3.4 s, 1 GB), 200 sections for each of 500 students, 20,000 devices, 2,000 locks
  and the largest numbers. None panicked or took over 4 seconds.

### Bug: swapping a device's two rows with the same time moves an hour, with no caution
**Input.** ann has 90 minutes for each of `essay` and `quiz`. At 10:00 she saves her essay and loads
the quiz in a second tab. Both tabs beat every 30 seconds until both sections lock at 11:00.

    awk 'BEGIN {
      print "time,student,exam,section,device,event,detail"
      print "2026-05-04T09:00:00Z,ann,bio,essay,pc,page,"
      print "2026-05-04T10:00:00Z,ann,bio,quiz,pc,page,"        # Swap this row
      print "2026-05-04T10:00:00Z,ann,bio,essay,pc,answer,q9"   # with this one.
      for (t = 30; t < 7200; t += 30) {
        at = sprintf("2026-05-04T%02d:%02d:%02dZ", 9 + t / 3600, t / 60 % 60, t % 60)
        print at ",ann,bio,essay,pc,heartbeat,"
        if (t > 3600) print at ",ann,bio,quiz,pc,heartbeat,"
      }
      print "2026-05-04T11:00:00Z,ann,bio,essay,,lock,"
      print "2026-05-04T11:00:00Z,ann,bio,quiz,,lock,"
    }' > log.csv
    printf '%s\n' student,exam,section,standard_minutes,extra_time,rest_minutes \
      ann,bio,essay,60,50%,0 ann,bio,quiz,60,50%,0 > allowances.csv

**The right answer.** She had 60 minutes in each, so each is SHORT by 30m, as the program says when
the two rows are swapped. README.md's limits say that a wrong order of a device's rows with the same
time "can gain or lose up to a heartbeat timeout". So the two reports should be within 60 seconds of
each other, or else there should be a caution.

**What it did.** `essay: the time was given`, with 120m working and no cutoff, and `quiz: SHORT by
90m 00s`, with 0m working. There's no caution.

### For the owner to decide
These follow README.md and NOTES.md, or fall outside what they promise, so I don't count them as
bugs. I saw each one, and none gets a caution. The worst are first.

**A shortfall can be hidden.**
1. **One correct reading can erase it.** The essay locks at 10:00 and reopens on a 5-minute
   extension, and ann submits with 5 seconds of that left. That's `SHORT by 25m 00s`. Add a reading
   of `90m` at 09:00, and it's `submitted with 25m 05s unused`, since the estimate keeps the 30
   minutes that the lock took. Should a reopening with no reading make the timer unknown again?
2. **With no reading, a submission hides it.** Submitting at 09:59:59, a second before a wrong lock,
   gives `30m 01s unused`, and at 10:29:55 after a 30-minute lockout, `30m 05s unused`. Case 1
   with no reading also loses its shortfall if the extension comes a second before the lock.
3. **A lost lock goes unnoticed, though the log keeps its `reopen`.** Locked from 10:00 to 10:25 and
   again at 10:30, with heartbeats throughout, she's SHORT by 25m. Without the first lock's row,
   "the time was given". A readmit with no lockout gets a caution, but this doesn't.
4. **An idle tab or device decides where time goes.** In the bug's log, an essay answer that arrives
   a second after the quiz's page also gives the essay 119m 59s. And if her laptop reports errors
   from 09:00:30 on while a phone stays healthy, the time "was given".
5. **A retake adds to the first try.** Two tries of 60 minutes give "the time was given" if the
   second starts an hour after the first broke off. They also do a day apart, if it starts with a
   `reopen` or readings came in between.
6. **A misspelled name drops rows.** A 30-minute lockout under `ann.`, or under `zoë` with its
   accent stored separately, gives "the time was given". Only the count of sittings left out shows
   it, and with `--student` nothing does.
7. **Smaller amounts.** With 55s read at a submission, 65s can be called unused. Three one-minute
   sections that each lose 30s are all within `--grace 30`. The first 60s after a device's last
   signal count as working.

**An answer can go unlisted.**

8. An answer 2 seconds after a submission isn't mentioned, even if a timer that was 30 minutes short
   had run out, and the section is SHORT.
9. With no reading, a 10-minute extension that the platform ignores makes no cutoff. The time "was
   given", and an answer 2 seconds after the lock isn't mentioned.
10. An answer 5m 01s after a cutoff that owed 30m is only counted. If the grace hides its cutoff, it
    isn't even counted.

**A shortfall can be invented or enlarged.**

11. Ann submits at 10:00 and leaves. The section is later reopened for the class, and then locked.
    She's `SHORT by 30m 00s`, and cut off.
12. She submits at 10:00 with `30m` read, and the platform reads `0s` just afterward in that second:
    SHORT by 30m. A 10-minute extension later in that second instead gives SHORT by 10m.
13. Her own 20-minute pause, with no rest permitted, gives SHORT by 20m if the lock isn't moved.
14. A lost `reopen`, or a lost opening with a page 30 minutes later, gives SHORT by 30m. Two
    lockouts that lose the rows between them become one long one, with no warning despite rule 9.
15. An extra time of 66.67% on 300 minutes is SHORT by 1s after 500 minutes.

**The grace hides less than its ticket asked.** This is the open question in NOTES.md: a cutoff that
owed 2s stays listed under `--grace 30` if it has a late answer. That includes an answer that came
0.8s *before* the lock in the same second, which is said to have "arrived 0m 00s later".
