style,yarn,width,pattern,speed
Poplin,pamuk,190,bezayağı,600
Gabardin,pamuk,190,dimi,560
Çarşaflık,keten,280,bezayağı,480
Döşemelik,keten,280,dimi,450
