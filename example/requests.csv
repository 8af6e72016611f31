party,called,pickup,destination,seats,wheelchairs
Adams,07:59:30,Station,Airport,2,0
Baker,08:00,Hospital,Market,1,1
Chen,08:00,Airport,Station,6,0
Diaz,08:03,Depot,Hospital,1,0
Evans,08:10,Market,Station,2,0
Fox,08:12,Station,Market,9,0
