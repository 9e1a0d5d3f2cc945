#!/bin/sh
# Runs the built program, $PROGRAM, on a large class and on one very long sitting.
set -eu

# 1,000 students each have two devices beating every 30 seconds for three hours: 721,000 rows.
awk 'BEGIN {
  print "student,exam,section,standard_minutes,extra_time,rest_minutes"
  for (s = 0; s < 1000; s++) print "s" s ",bio,essay,180,25%,0"
}' > allowances.csv
awk 'BEGIN {
  print "time,student,exam,section,device,event,detail"
  for (d = 0; d < 2; d++) for (t = d; t < 10800; t += 30) for (s = 0; s < 1000; s++)
    printf "2026-05-04T%02d:%02d:%02dZ,s%d,bio,essay,d%d,%s,\n",
      9 + t / 3600, t / 60 % 60, t % 60, s, d, t ? "heartbeat" : "page"
  for (s = 0; s < 1000; s++) print "2026-05-04T12:00:00Z,s" s ",bio,essay,,lock,"
}' > log.csv
"$PROGRAM" allowances.csv log.csv > report
test "$(grep -c 'SHORT by 45m 00s' report)" = 1000

"$PROGRAM" allowances.csv log.csv --grace 2700 > report
grep -qF 'Sections: 0 short, 1000 within the grace of 2700s,' report
test "$(grep -c 'Cut off' report)" = 0

# The same class, with a reading in place of each of one device's heartbeats. The timer starts 45
# minutes short, and loses 6 seconds more by each reading.
awk -F, -v OFS=, '
  $5 == "d1" {
    t = (substr($1, 12, 2) - 9) * 3600 + substr($1, 15, 2) * 60 + substr($1, 18, 2)
    left = 10800 - t - int(t / 30) * 6
    $6 = "timer"; $7 = (left > 0 ? left : 0) "s"
  }
  $6 == "lock" { $6 = "submit" }
  { print }
' log.csv > timed.csv
"$PROGRAM" allowances.csv timed.csv > report
test "$(grep -c 'SHORT by 45m 00s, and submitted with a further 0m 00s unused' report)" = 1000
test "$(grep -c 'It lost 29m 54s' report)" = 1000

# The same class, with one device loading a formula sheet a second later, and staying on it.
sed 's/,essay,d1,/,sheet,d1,/; /T09:00:01Z/s/heartbeat/page/' log.csv > tabs.csv
"$PROGRAM" allowances.csv tabs.csv > report
test "$(grep -c 'showing at once for 179m 59s' report)" = 1000

# The work depends on the number of events, and not on the number of seconds.
cat > log.csv <<END
time,student,exam,section,device,event,detail
0000-01-01T00:00:00Z,s0,bio,essay,laptop,page,
9999-12-31T23:59:59Z,s0,bio,essay,,lock,
END
"$PROGRAM" allowances.csv log.csv --student s0 --timeline > report
grep -qF 'SHORT by 224m 00s' report

echo 9999-12-31T23:59:59Z,s0,bio,essay,,timer,1m >> log.csv
"$PROGRAM" allowances.csv log.csv --student s0 > report
grep -qF '224m 00s owed, and 1m 00s on the timer' report
