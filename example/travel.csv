from,Depot,Station,Hospital,Market,Airport
Depot,0,240,420,300,1500
Station,240,0,360,180,1320
Hospital,420,390,0,480,1680
Market,300,200,480,0,1200
Airport,1560,1380,1740,1260,0
