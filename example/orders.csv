loom,step,style,picks,due,allow
T1,1,Poplin,115200,2026-03-14 23:00,
T1,2,Gabardin,44800,2026-03-16 02:00,
T2,1,Poplin,96000,,40
T3,1,Döşemelik,54000,2026-03-15 12:00,
T3,2,Poplin,240000,2026-03-17 12:00,
