student,exam,section,standard_minutes,extra_time,rest_minutes
ann,bio-101,quiz,2,50%,0
ann,bio-101,essay,10,50%,2
