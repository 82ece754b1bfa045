loom,time,picks
T1,2026-03-07 00:00,0
T1,2026-03-07 00:15,7380
T1,2026-03-07 00:30,14760
T1,2026-03-07 00:45,22140
T1,2026-03-07 01:00,29520
T1,2026-03-07 01:15,36900
T1,2026-03-07 01:30,44280
T1,2026-03-07 01:45,51660
T1,2026-03-07 02:00,59040
T1,2026-03-07 05:15,59040
T1,2026-03-07 05:30,68040
T1,2026-03-07 05:45,68040
T1,2026-03-07 06:00,77040
T1,2026-03-07 06:15,77040
T1,2026-03-07 06:30,84780
T1,2026-03-07 06:45,92520
T1,2026-03-07 07:00,100260
T1,2026-03-07 07:15,108000
T1,2026-03-07 07:30,115740
T1,2026-03-07 07:45,123480
T1,2026-03-07 08:00,131220
T1,2026-03-07 08:15,138960
T1,2026-03-07 09:45,138960
T1,2026-03-07 10:00,147360
T1,2026-03-07 10:15,147360
T1,2026-03-07 10:30,155760
T1,2026-03-07 10:45,155760
T1,2026-03-07 11:00,162480
T1,2026-03-07 11:15,169200
T1,2026-03-07 11:30,175920
T1,2026-03-07 11:45,182640
T1,2026-03-07 12:00,189360
T1,2026-03-07 12:15,196080
T1,2026-03-07 12:30,202800
T1,2026-03-07 12:45,209520
T1,2026-03-07 18:00,209520
T1,2026-03-07 18:15,216270
T1,2026-03-07 18:30,216270
T1,2026-03-07 18:45,223020
T1,2026-03-07 19:00,223020
T1,2026-03-07 19:15,229770
T1,2026-03-07 19:30,229770
T1,2026-03-07 19:45,236385
T1,2026-03-07 20:00,243000
T1,2026-03-07 20:15,249615
T1,2026-03-07 20:30,256230
T1,2026-03-07 20:45,262845
T1,2026-03-07 21:00,269460
T1,2026-03-07 21:15,276075
T1,2026-03-07 21:30,282690
T1,2026-03-09 03:00,282690
T1,2026-03-09 03:15,291690
T1,2026-03-09 03:30,291690
T1,2026-03-09 03:45,300420
T1,2026-03-09 04:00,309150
T1,2026-03-09 04:15,317880
T1,2026-03-09 04:30,326610
T1,2026-03-09 04:45,335340
T1,2026-03-09 05:00,344070
T1,2026-03-09 05:15,352800
T1,2026-03-09 05:30,361530
T1,2026-03-09 07:15,361530
T1,2026-03-09 07:30,369930
T1,2026-03-09 07:45,369930
T1,2026-03-09 08:00,378330
T1,2026-03-09 08:15,378330
T1,2026-03-09 08:30,386385
T1,2026-03-09 08:45,394440
T1,2026-03-09 09:00,402495
T1,2026-03-09 09:15,410550
T1,2026-03-09 09:30,418605
T1,2026-03-09 09:45,426660
T1,2026-03-09 10:00,434715
T1,2026-03-09 10:15,442770
T1,2026-03-09 13:30,442770
T1,2026-03-09 13:45,451770
T1,2026-03-09 14:00,451770
T1,2026-03-09 14:15,459600
T1,2026-03-09 14:30,467430
T1,2026-03-09 14:45,475260
T1,2026-03-09 15:00,483090
T1,2026-03-09 15:15,490920
T1,2026-03-09 15:30,498750
T1,2026-03-09 15:45,506580
T1,2026-03-09 16:00,514410
T2,2026-03-07 00:00,0
T2,2026-03-07 00:15,7470
T2,2026-03-07 00:30,14940
T2,2026-03-07 00:45,22410
T2,2026-03-07 01:00,29880
T2,2026-03-07 01:15,37350
T2,2026-03-07 01:30,44820
T2,2026-03-07 01:45,52290
T2,2026-03-07 02:00,59760
T2,2026-03-07 03:30,59760
T2,2026-03-07 03:45,68760
T2,2026-03-07 04:00,68760
T2,2026-03-07 04:15,76230
T2,2026-03-07 04:30,83700
T2,2026-03-07 04:45,91170
T2,2026-03-07 05:00,98640
T2,2026-03-07 05:15,106110
T2,2026-03-07 05:30,113580
T2,2026-03-07 05:45,121050
T2,2026-03-07 06:00,128520
T2,2026-03-07 13:15,128520
T2,2026-03-07 13:30,135270
T2,2026-03-07 13:45,135270
T2,2026-03-07 14:00,142020
T2,2026-03-07 14:15,142020
T2,2026-03-07 14:30,148020
T2,2026-03-07 14:45,154020
T2,2026-03-07 15:00,160020
T2,2026-03-07 15:15,166020
T2,2026-03-07 15:30,172020
T2,2026-03-07 15:45,178020
T2,2026-03-07 16:00,184020
T2,2026-03-07 16:15,190020
T2,2026-03-07 19:30,190020
T2,2026-03-07 19:45,197220
T2,2026-03-07 20:00,197220
T2,2026-03-07 20:15,203475
T2,2026-03-07 20:30,209730
T2,2026-03-07 20:45,215985
T2,2026-03-07 21:00,222240
T2,2026-03-07 21:15,228495
T2,2026-03-07 21:30,234750
T2,2026-03-07 21:45,241005
T2,2026-03-07 22:00,247260
T2,2026-03-09 01:15,247260
T2,2026-03-09 01:30,254010
T2,2026-03-09 01:45,254010
T2,2026-03-09 02:00,260550
T2,2026-03-09 02:15,267090
T2,2026-03-09 02:30,273630
T2,2026-03-09 02:45,280170
T2,2026-03-09 03:00,286710
T2,2026-03-09 03:15,293250
T2,2026-03-09 03:30,299790
T2,2026-03-09 03:45,306330
T2,2026-03-09 06:00,306330
T2,2026-03-09 06:15,313530
T2,2026-03-09 06:30,313530
T2,2026-03-09 06:45,320430
T2,2026-03-09 07:00,327330
T2,2026-03-09 07:15,334230
T2,2026-03-09 07:30,341130
T2,2026-03-09 07:45,348030
T2,2026-03-09 08:00,354930
T2,2026-03-09 08:15,361830
T2,2026-03-09 08:30,368730
T2,2026-03-09 14:45,368730
T2,2026-03-09 15:00,377730
T2,2026-03-09 15:15,377730
T2,2026-03-09 15:30,386730
T2,2026-03-09 15:45,386730
T2,2026-03-09 16:00,393930
T2,2026-03-09 16:15,401130
T2,2026-03-09 16:30,408330
T2,2026-03-09 16:45,415530
T2,2026-03-09 17:00,422730
T2,2026-03-09 17:15,429930
T2,2026-03-09 17:30,437130
T2,2026-03-09 17:45,444330
T3,2026-03-07 00:00,0
T3,2026-03-07 00:15,6000
T3,2026-03-07 00:30,12000
T3,2026-03-07 00:45,18000
T3,2026-03-07 01:00,24000
T3,2026-03-07 01:15,30000
T3,2026-03-07 01:30,36000
T3,2026-03-07 01:45,42000
T3,2026-03-07 02:00,48000
T3,2026-03-07 05:30,48000
T3,2026-03-07 05:45,55200
T3,2026-03-07 06:00,55200
T3,2026-03-07 06:15,62100
T3,2026-03-07 06:30,69000
T3,2026-03-07 06:45,75900
T3,2026-03-07 07:00,82800
T3,2026-03-07 07:15,89700
T3,2026-03-07 07:30,96600
T3,2026-03-07 07:45,103500
T3,2026-03-07 08:00,110400
T3,2026-03-07 12:45,110400
T3,2026-03-07 13:00,119400
T3,2026-03-07 13:15,119400
T3,2026-03-07 13:30,128400
T3,2026-03-07 13:45,128400
T3,2026-03-07 14:00,137400
T3,2026-03-07 14:15,137400
T3,2026-03-07 14:30,145680
T3,2026-03-07 14:45,153960
T3,2026-03-07 15:00,162240
T3,2026-03-07 15:15,170520
T3,2026-03-07 15:30,178800
T3,2026-03-07 15:45,187080
T3,2026-03-07 16:00,195360
T3,2026-03-07 16:15,203640
T3,2026-03-07 22:15,203640
T3,2026-03-07 22:30,210390
T3,2026-03-07 22:45,210390
T3,2026-03-07 23:00,217140
T3,2026-03-07 23:15,217140
T3,2026-03-07 23:30,223890
T3,2026-03-07 23:45,223890
T3,2026-03-08 00:00,230640
T3,2026-03-09 00:15,230640
T3,2026-03-09 00:30,237180
T3,2026-03-09 00:45,243720
T3,2026-03-09 01:00,250260
T3,2026-03-09 01:15,256800
T3,2026-03-09 01:30,263340
T3,2026-03-09 01:45,269880
T3,2026-03-09 02:00,276420
T3,2026-03-09 02:15,282960
T3,2026-03-09 04:00,282960
T3,2026-03-09 04:15,290160
T3,2026-03-09 04:30,290160
T3,2026-03-09 04:45,297360
T3,2026-03-09 05:00,297360
T3,2026-03-09 05:15,304260
T3,2026-03-09 05:30,311160
T3,2026-03-09 05:45,318060
T3,2026-03-09 06:00,324960
T3,2026-03-09 06:15,331860
T3,2026-03-09 06:30,338760
T3,2026-03-09 06:45,345660
T3,2026-03-09 07:00,352560
T3,2026-03-09 10:00,352560
T3,2026-03-09 10:15,359310
T3,2026-03-09 10:30,359310
T3,2026-03-09 10:45,365445
T3,2026-03-09 11:00,371580
T3,2026-03-09 11:15,377715
T3,2026-03-09 11:30,383850
T3,2026-03-09 11:45,389985
T3,2026-03-09 12:00,396120
T3,2026-03-09 12:15,402255
T3,2026-03-09 12:30,408390
T3,2026-03-09 14:30,408390
T3,2026-03-09 14:45,415590
T3,2026-03-09 15:00,415590
T3,2026-03-09 15:15,422790
T3,2026-03-09 15:30,422790
T3,2026-03-09 15:45,429330
T3,2026-03-09 16:00,435870
T3,2026-03-09 16:15,442410
T3,2026-03-09 16:30,448950
T3,2026-03-09 16:45,455490
T3,2026-03-09 17:00,462030
T3,2026-03-09 17:15,468570
T3,2026-03-09 17:30,475110
