2027-01-08T06:00:00-06:00,R1,LOAD,B11,green beans,300x407
2027-01-08T06:00:00-06:00,R1,LOAD,B12,carrots,300x407
2027-01-08T06:01:00-06:00,R1,PHASE,heat
2027-01-08T06:02:00-06:00,R1,TEMP,98.5
2027-01-08T06:02:00-06:00,R2,LOAD,B21,green beans,300x407
2027-01-08T06:03:00-06:00,R1,TEMP,117.2
2027-01-08T06:03:00-06:00,R2,PHASE,heat
2027-01-08T06:04:00-06:00,R1,PHASE,cook
2027-01-08T06:04:00-06:00,R1,TEMP,121.4
2027-01-08T06:04:00-06:00,R2,TEMP,98.5
2027-01-08T06:05:00-06:00,R1,TEMP,121.7
2027-01-08T06:05:00-06:00,R2,TEMP,117.2
2027-01-08T06:06:00-06:00,R1,TEMP,121.6
2027-01-08T06:06:00-06:00,R1,MANUAL,121.5,A. Ortiz
2027-01-08T06:06:00-06:00,R2,PHASE,cook
2027-01-08T06:06:00-06:00,R2,TEMP,121.4
2027-01-08T06:07:00-06:00,R1,TEMP,121.5
2027-01-08T06:07:00-06:00,R2,TEMP,121.7
2027-01-08T06:08:00-06:00,R1,TEMP,121.4
2027-01-08T06:08:00-06:00,R2,TEMP,121.6
2027-01-08T06:08:00-06:00,R2,MANUAL,121.5,A. Ortiz
2027-01-08T06:09:00-06:00,R1,TEMP,121.7
2027-01-08T06:09:00-06:00,R2,TEMP,121.5
2027-01-08T06:10:00-06:00,R1,TEMP,121.6
2027-01-08T06:10:00-06:00,R2,TEMP,121.4
2027-01-08T06:11:00-06:00,R1,TEMP,121.5
2027-01-08T06:11:00-06:00,R2,TEMP,121.7
2027-01-08T06:12:00-06:00,R1,TEMP,121.4
2027-01-08T06:13:00-06:00,R1,TEMP,121.7
2027-01-08T06:14:00-06:00,R1,TEMP,121.6
2027-01-08T06:14:00-06:00,R2,TEMP,121.4
2027-01-08T06:15:00-06:00,R1,TEMP,121.5
2027-01-08T06:15:00-06:00,R1,PHASE,cool
2027-01-08T06:15:00-06:00,R2,TEMP,121.7
2027-01-08T06:16:00-06:00,R1,TEMP,96.0
2027-01-08T06:16:00-06:00,R2,TEMP,121.6
2027-01-08T06:17:00-06:00,R2,TEMP,121.5
2027-01-08T06:18:00-06:00,R2,TEMP,121.4
2027-01-08T06:18:00-06:00,R2,PHASE,cool
2027-01-08T06:19:00-06:00,R2,TEMP,96.0
2027-01-08T06:20:00-06:00,R1,PHASE,done
2027-01-08T06:22:00-06:00,R1,LOAD,B13,green beans,300x407
2027-01-08T06:22:00-06:00,R1,LOAD,B14,green beans,603x700
2027-01-08T06:23:00-06:00,R2,PHASE,done
2027-01-08T06:23:00-06:00,R1,PHASE,heat
2027-01-08T06:24:00-06:00,R1,TEMP,98.5
2027-01-08T06:25:00-06:00,R1,TEMP,117.2
2027-01-08T06:26:00-06:00,R1,PHASE,cook
2027-01-08T06:26:00-06:00,R1,TEMP,121.4
2027-01-08T06:27:00-06:00,R1,TEMP,121.7
2027-01-08T06:28:00-06:00,R1,TEMP,121.6
2027-01-08T06:28:00-06:00,R1,MANUAL,121.5,A. Ortiz
2027-01-08T06:29:00-06:00,R1,TEMP,121.5
2027-01-08T06:30:00-06:00,R1,TEMP,121.4
2027-01-08T06:30:00-06:00,R2,LOAD,B22,carrots,300x407
2027-01-08T06:31:00-06:00,R1,TEMP,121.7
2027-01-08T06:31:00-06:00,R2,PHASE,heat
2027-01-08T06:32:00-06:00,R1,TEMP,121.6
2027-01-08T06:32:00-06:00,R2,TEMP,98.5
2027-01-08T06:33:00-06:00,R1,TEMP,121.5
2027-01-08T06:33:00-06:00,R2,TEMP,117.2
2027-01-08T06:34:00-06:00,R1,TEMP,121.4
2027-01-08T06:34:00-06:00,R2,PHASE,cook
2027-01-08T06:34:00-06:00,R2,TEMP,121.4
2027-01-08T06:35:00-06:00,R1,TEMP,121.7
2027-01-08T06:35:00-06:00,R1,PHASE,cool
2027-01-08T06:35:00-06:00,R2,TEMP,121.7
2027-01-08T06:36:00-06:00,R1,TEMP,96.0
2027-01-08T06:36:00-06:00,R2,TEMP,121.6
2027-01-08T06:36:00-06:00,R2,MANUAL,121.5,A. Ortiz
2027-01-08T06:37:00-06:00,R2,TEMP,121.5
2027-01-08T06:40:00-06:00,R1,PHASE,done
