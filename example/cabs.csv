cab,start,seats,wheelchairs
saloon,Depot,4,0
van,Station,3,1
minibus,Airport,7,0
