time,event,robot,x,y
2027-01-05T08:00:00Z,grant,R1,2,4
2027-01-05T08:00:00Z,grant,R2,4,5
2027-01-05T08:00:00Z,grant,R3,5,3
2027-01-05T08:00:00Z,grant,R4,3,2
2027-01-05T08:00:00Z,grant,R7,6,3
2027-01-05T08:00:02Z,request,R1,3,4
2027-01-05T08:00:02Z,grant,R1,3,4
2027-01-05T08:00:02Z,request,R2,4,4
2027-01-05T08:00:02Z,grant,R2,4,4
2027-01-05T08:00:02Z,request,R3,4,3
2027-01-05T08:00:02Z,grant,R3,4,3
2027-01-05T08:00:02Z,request,R4,3,3
2027-01-05T08:00:02Z,grant,R4,3,3
2027-01-05T08:00:04Z,grant,R8,8,3
2027-01-05T08:00:04Z,release,R1,2,4
2027-01-05T08:00:04Z,release,R2,4,5
2027-01-05T08:00:04Z,release,R3,5,3
2027-01-05T08:00:04Z,release,R4,3,2
2027-01-05T08:00:04Z,request,R1,4,4
2027-01-05T08:00:04Z,request,R2,4,3
2027-01-05T08:00:04Z,request,R3,3,3
2027-01-05T08:00:04Z,request,R4,3,4
2027-01-05T08:00:06Z,request,R8,7,3
2027-01-05T08:00:06Z,grant,R8,7,3
2027-01-05T08:00:08Z,grant,R5,1,4
2027-01-05T08:00:08Z,release,R8,8,3
2027-01-05T08:00:08Z,request,R8,6,3
2027-01-05T08:00:09Z,grant,R9,9,3
2027-01-05T08:00:10Z,grant,R6,5,3
2027-01-05T08:00:10Z,request,R5,2,4
2027-01-05T08:00:10Z,grant,R5,2,4
2027-01-05T08:00:11Z,request,R9,8,3
2027-01-05T08:00:11Z,grant,R9,8,3
2027-01-05T08:00:12Z,release,R5,1,4
2027-01-05T08:00:12Z,request,R5,3,4
2027-01-05T08:00:12Z,request,R6,4,3
2027-01-05T08:00:13Z,release,R9,9,3
2027-01-05T08:00:13Z,request,R9,7,3
2027-01-05T08:00:30Z,grant,R10,7,7
2027-01-05T08:00:32Z,grant,R11,5,7
2027-01-05T08:00:34Z,request,R11,6,7
2027-01-05T08:00:34Z,grant,R11,6,7
2027-01-05T08:00:36Z,grant,R12,4,7
2027-01-05T08:00:36Z,release,R11,5,7
2027-01-05T08:00:36Z,request,R11,7,7
2027-01-05T08:00:38Z,request,R12,5,7
2027-01-05T08:00:38Z,grant,R12,5,7
2027-01-05T08:00:40Z,release,R12,4,7
2027-01-05T08:00:40Z,request,R7,5,3
2027-01-05T08:00:40Z,request,R12,6,7
2027-01-05T08:01:15Z,request,R10,8,7
2027-01-05T08:01:15Z,grant,R10,8,7
2027-01-05T08:01:17Z,release,R10,7,7
2027-01-05T08:01:17Z,release,R10,8,7
2027-01-05T08:01:17Z,grant,R11,7,7
2027-01-05T08:01:19Z,release,R11,6,7
2027-01-05T08:01:19Z,grant,R12,6,7
2027-01-05T08:01:19Z,request,R11,8,7
2027-01-05T08:01:19Z,grant,R11,8,7
2027-01-05T08:01:21Z,release,R11,7,7
2027-01-05T08:01:21Z,release,R11,8,7
2027-01-05T08:01:21Z,release,R12,5,7
2027-01-05T08:01:21Z,request,R12,7,7
2027-01-05T08:01:21Z,grant,R12,7,7
2027-01-05T08:01:23Z,release,R12,6,7
2027-01-05T08:01:23Z,request,R12,8,7
2027-01-05T08:01:23Z,grant,R12,8,7
2027-01-05T08:01:25Z,release,R12,7,7
2027-01-05T08:01:25Z,release,R12,8,7
2027-01-05T08:01:32Z,rescue,R3,,
2027-01-05T08:01:32Z,grant,R2,4,3
2027-01-05T08:01:34Z,release,R2,4,4
2027-01-05T08:01:34Z,grant,R1,4,4
2027-01-05T08:01:34Z,request,R2,4,2
2027-01-05T08:01:34Z,grant,R2,4,2
2027-01-05T08:01:36Z,release,R1,3,4
2027-01-05T08:01:36Z,release,R2,4,3
2027-01-05T08:01:36Z,release,R2,4,2
2027-01-05T08:01:36Z,grant,R4,3,4
2027-01-05T08:01:36Z,grant,R6,4,3
2027-01-05T08:01:36Z,request,R1,5,4
2027-01-05T08:01:36Z,grant,R1,5,4
2027-01-05T08:01:38Z,release,R1,4,4
2027-01-05T08:01:38Z,release,R1,5,4
2027-01-05T08:01:38Z,release,R4,3,3
2027-01-05T08:01:38Z,release,R6,5,3
2027-01-05T08:01:38Z,grant,R7,5,3
2027-01-05T08:01:38Z,request,R4,3,5
2027-01-05T08:01:38Z,grant,R4,3,5
2027-01-05T08:01:38Z,request,R6,3,3
2027-01-05T08:01:38Z,grant,R6,3,3
2027-01-05T08:01:40Z,release,R4,3,4
2027-01-05T08:01:40Z,release,R4,3,5
2027-01-05T08:01:40Z,release,R7,6,3
2027-01-05T08:01:40Z,release,R6,4,3
2027-01-05T08:01:40Z,grant,R8,6,3
2027-01-05T08:01:40Z,grant,R5,3,4
2027-01-05T08:01:40Z,request,R7,4,3
2027-01-05T08:01:40Z,grant,R7,4,3
2027-01-05T08:01:40Z,request,R6,2,3
2027-01-05T08:01:40Z,grant,R6,2,3
2027-01-05T08:01:42Z,release,R7,5,3
2027-01-05T08:01:42Z,release,R8,7,3
2027-01-05T08:01:42Z,release,R5,2,4
2027-01-05T08:01:42Z,release,R6,3,3
2027-01-05T08:01:42Z,release,R6,2,3
2027-01-05T08:01:42Z,grant,R9,7,3
2027-01-05T08:01:42Z,request,R7,3,3
2027-01-05T08:01:42Z,grant,R7,3,3
2027-01-05T08:01:42Z,request,R8,5,3
2027-01-05T08:01:42Z,grant,R8,5,3
2027-01-05T08:01:42Z,request,R5,4,4
2027-01-05T08:01:42Z,grant,R5,4,4
2027-01-05T08:01:44Z,release,R7,4,3
2027-01-05T08:01:44Z,release,R8,6,3
2027-01-05T08:01:44Z,release,R5,3,4
2027-01-05T08:01:44Z,release,R9,8,3
2027-01-05T08:01:44Z,request,R7,2,3
2027-01-05T08:01:44Z,grant,R7,2,3
2027-01-05T08:01:44Z,request,R8,4,3
2027-01-05T08:01:44Z,grant,R8,4,3
2027-01-05T08:01:44Z,request,R5,5,4
2027-01-05T08:01:44Z,grant,R5,5,4
2027-01-05T08:01:44Z,request,R9,6,3
2027-01-05T08:01:44Z,grant,R9,6,3
2027-01-05T08:01:46Z,release,R7,3,3
2027-01-05T08:01:46Z,release,R7,2,3
2027-01-05T08:01:46Z,release,R8,5,3
2027-01-05T08:01:46Z,release,R5,4,4
2027-01-05T08:01:46Z,release,R5,5,4
2027-01-05T08:01:46Z,release,R9,7,3
2027-01-05T08:01:46Z,request,R8,3,3
2027-01-05T08:01:46Z,grant,R8,3,3
2027-01-05T08:01:46Z,request,R9,5,3
2027-01-05T08:01:46Z,grant,R9,5,3
2027-01-05T08:01:48Z,release,R8,4,3
2027-01-05T08:01:48Z,release,R9,6,3
2027-01-05T08:01:48Z,request,R8,2,3
2027-01-05T08:01:48Z,grant,R8,2,3
2027-01-05T08:01:48Z,request,R9,4,3
2027-01-05T08:01:48Z,grant,R9,4,3
2027-01-05T08:01:50Z,release,R8,3,3
2027-01-05T08:01:50Z,release,R8,2,3
2027-01-05T08:01:50Z,release,R9,5,3
2027-01-05T08:01:50Z,request,R9,3,3
2027-01-05T08:01:50Z,grant,R9,3,3
2027-01-05T08:01:52Z,release,R9,4,3
2027-01-05T08:01:52Z,request,R9,2,3
2027-01-05T08:01:52Z,grant,R9,2,3
2027-01-05T08:01:54Z,release,R9,3,3
2027-01-05T08:01:54Z,release,R9,2,3
