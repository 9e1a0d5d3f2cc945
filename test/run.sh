#!/bin/sh
# Runs the built program, $PROGRAM, in an empty folder.
set -eu

cat > allowances.csv <<END
student,exam,section,standard_minutes,extra_time,rest_minutes
ann,bio,essay,1,50%,0
END
cat > log.csv <<END
time,student,exam,section,device,event,detail
2026-05-04T09:00:00Z,ann,bio,essay,laptop,page,
2026-05-04T09:01:00Z,ann,bio,essay,,lock,
END

"$PROGRAM" allowances.csv log.csv > report
grep -qF 'essay: SHORT by 0m 30s' report

# A converter can pipe its log in.
cat log.csv | "$PROGRAM" allowances.csv /dev/stdin > piped
diff report piped

code=0
"$PROGRAM" allowances.csv missing.csv 2> error || code=$?
test "$code" = 2
grep -qF 'no such file or folder' error

# A report that's lost to a full disk isn't a success.
if [ -e /dev/full ]; then
  code=0
  "$PROGRAM" allowances.csv log.csv > /dev/full 2> error || code=$?
  test "$code" = 3
  grep -qF 'the report is incomplete' error
fi
