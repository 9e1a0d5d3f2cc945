time,student,exam,section,device,event,detail
2026-05-04T09:00:00Z,ann,bio-101,quiz,laptop,page,
2026-05-04T09:00:45Z,ann,bio-101,quiz,laptop,heartbeat,ok
2026-05-04T09:01:30Z,ann,bio-101,quiz,laptop,heartbeat,ok
2026-05-04T09:02:15Z,ann,bio-101,quiz,laptop,heartbeat,ok
2026-05-04T09:02:30Z,ann,bio-101,quiz,laptop,answer,q1
2026-05-04T09:03:00Z,ann,bio-101,quiz,,lock,
2026-05-04T09:04:00Z,ann,bio-101,essay,,open,
2026-05-04T09:04:00Z,ann,bio-101,essay,laptop,page,
2026-05-04T09:04:45Z,ann,bio-101,essay,laptop,heartbeat,ok
2026-05-04T09:05:30Z,ann,bio-101,essay,laptop,heartbeat,ok
2026-05-04T09:06:15Z,ann,bio-101,essay,laptop,heartbeat,ok
2026-05-04T09:07:00Z,ann,bio-101,,,pause,
2026-05-04T09:09:00Z,ann,bio-101,,,resume,
2026-05-04T09:09:00Z,ann,bio-101,essay,laptop,heartbeat,ok
2026-05-04T09:09:45Z,ann,bio-101,essay,laptop,heartbeat,ok
2026-05-04T09:10:30Z,ann,bio-101,essay,laptop,heartbeat,ok
2026-05-04T09:11:00Z,ann,bio-101,,laptop,disconnect,
2026-05-04T09:12:30Z,ann,bio-101,essay,phone,page,
2026-05-04T09:13:00Z,ann,bio-101,,,lockout,
2026-05-04T09:13:15Z,ann,bio-101,essay,phone,heartbeat,ok
2026-05-04T09:13:30Z,ann,bio-101,,,readmit,
2026-05-04T09:14:00Z,ann,bio-101,essay,phone,heartbeat,ok
2026-05-04T09:14:10Z,ann,bio-101,essay,laptop,heartbeat,ok
2026-05-04T09:14:45Z,ann,bio-101,essay,phone,heartbeat,ok
2026-05-04T09:14:55Z,ann,bio-101,essay,laptop,heartbeat,ok
2026-05-04T09:15:00Z,ann,bio-101,essay,phone,answer,q2
2026-05-04T09:15:30Z,ann,bio-101,essay,phone,heartbeat,ok
2026-05-04T09:15:40Z,ann,bio-101,essay,laptop,heartbeat,ok
2026-05-04T09:16:00Z,ann,bio-101,essay,,lock,
2026-05-04T09:16:12Z,ann,bio-101,essay,phone,answer,q3
2026-05-04T09:18:00Z,ann,bio-101,essay,,extension,5
