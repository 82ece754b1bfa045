start,end
2026-03-08 00:00,2026-03-09 00:00
2026-03-15 00:00,2026-03-16 00:00
