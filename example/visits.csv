loom,start,end
T1,2026-03-07 04:00,2026-03-07 05:15
T1,2026-03-07 08:30,2026-03-07 09:45
T1,2026-03-07 13:30,2026-03-07 18:00
T1,2026-03-07 21:45,2026-03-08 00:00
T1,2026-03-09 00:00,2026-03-09 03:00
T1,2026-03-09 06:00,2026-03-09 07:15
T1,2026-03-09 12:15,2026-03-09 13:30
T2,2026-03-07 02:15,2026-03-07 03:30
T2,2026-03-07 08:00,2026-03-07 13:15
T2,2026-03-07 18:15,2026-03-07 19:30
T2,2026-03-09 00:00,2026-03-09 01:15
T2,2026-03-09 04:30,2026-03-09 06:00
T2,2026-03-09 10:30,2026-03-09 14:45
T3,2026-03-07 04:00,2026-03-07 05:30
T3,2026-03-07 08:30,2026-03-07 12:45
T3,2026-03-07 17:00,2026-03-07 22:15
T3,2026-03-09 02:30,2026-03-09 04:00
T3,2026-03-09 09:00,2026-03-09 10:00
T3,2026-03-09 13:00,2026-03-09 14:30
