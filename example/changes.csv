loom,time,from,to
T1,2026-03-07 04:00,Gabardin,Poplin
T1,2026-03-07 08:30,Poplin,Gabardin
T1,2026-03-07 13:30,Gabardin,Döşemelik
T1,2026-03-07 21:45,Döşemelik,Poplin
T1,2026-03-09 06:00,Poplin,Gabardin
T1,2026-03-09 12:15,Gabardin,Poplin
T2,2026-03-07 02:15,Gabardin,Poplin
T2,2026-03-07 08:00,Poplin,Döşemelik
T2,2026-03-07 18:15,Döşemelik,Çarşaflık
T2,2026-03-08 00:00,Çarşaflık,Döşemelik
T2,2026-03-09 04:30,Döşemelik,Çarşaflık
T2,2026-03-09 10:30,Çarşaflık,Poplin
T3,2026-03-07 04:00,Döşemelik,Çarşaflık
T3,2026-03-07 08:30,Çarşaflık,Poplin
T3,2026-03-07 17:00,Poplin,Döşemelik
T3,2026-03-09 02:30,Döşemelik,Çarşaflık
T3,2026-03-09 09:00,Çarşaflık,Döşemelik
T3,2026-03-09 13:00,Döşemelik,Çarşaflık
