party,called,pickup,destination,seats,wheelchairs,asks_for
Adams,08:00,Station,Market,1,0,
Baker,08:00,Depot,Hospital,2,0,van
Chen,08:15,Hospital,Depot,1,1,saloon
