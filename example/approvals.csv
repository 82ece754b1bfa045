loom,time,style,result
T1,2026-03-07 05:45,Poplin,rejected
T1,2026-03-07 06:15,Poplin,approved
T1,2026-03-07 10:15,Gabardin,rejected
T1,2026-03-07 10:45,Gabardin,approved
T1,2026-03-07 18:30,Döşemelik,rejected
T1,2026-03-07 19:00,Döşemelik,rejected
T1,2026-03-07 19:30,Döşemelik,approved
T1,2026-03-09 03:30,Poplin,approved
T1,2026-03-09 07:45,Gabardin,rejected
T1,2026-03-09 08:15,Gabardin,approved
T1,2026-03-09 14:00,Poplin,approved
T2,2026-03-07 04:00,Poplin,approved
T2,2026-03-07 13:45,Döşemelik,rejected
T2,2026-03-07 14:15,Döşemelik,approved
T2,2026-03-07 20:00,Çarşaflık,approved
T2,2026-03-09 01:45,Döşemelik,approved
T2,2026-03-09 06:30,Çarşaflık,approved
T2,2026-03-09 15:15,Poplin,rejected
T2,2026-03-09 15:45,Poplin,approved
T3,2026-03-07 06:00,Çarşaflık,approved
T3,2026-03-07 13:15,Poplin,rejected
T3,2026-03-07 13:45,Poplin,rejected
T3,2026-03-07 14:15,Poplin,approved
T3,2026-03-07 22:45,Döşemelik,rejected
T3,2026-03-07 23:15,Döşemelik,rejected
T3,2026-03-07 23:45,Döşemelik,rejected
T3,2026-03-09 00:15,Döşemelik,approved
T3,2026-03-09 04:30,Çarşaflık,rejected
T3,2026-03-09 05:00,Çarşaflık,approved
T3,2026-03-09 10:30,Döşemelik,approved
T3,2026-03-09 15:00,Çarşaflık,rejected
T3,2026-03-09 15:30,Çarşaflık,approved
