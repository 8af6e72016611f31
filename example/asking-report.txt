TICK      PARTY  CAB     FROM      PICKUP    AT        DROP-OFF  AT        TO PICKUP  WAITED
08:00:00  Adams  saloon  Depot     Station   08:04:00  Market    08:07:00  0:04:00    0:04:00
08:00:00  Baker  van     Station   Depot     08:04:00  Hospital  08:11:00  0:04:00    0:04:00
08:15:00  Chen   van     Hospital  Hospital  08:15:00  Depot     08:22:00  0:00:00    0:00:00

Served 3 of 3 parties.
Total time to pickups: 0:08:00
Longest wait: 0:04:00 (Adams)

Not as asked: Chen. There isn't room in saloon.
