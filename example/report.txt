TICK      PARTY  CAB      FROM     PICKUP    AT        DROP-OFF  AT        TO PICKUP  WAITED
08:00:00  Adams  saloon   Depot    Station   08:04:00  Airport   08:26:00  0:04:00    0:04:30
08:00:00  Baker  van      Station  Hospital  08:06:00  Market    08:14:00  0:06:00    0:06:00
08:00:00  Chen   minibus  Airport  Airport   08:00:00  Station   08:23:00  0:00:00    0:00:00
08:14:00  Evans  van      Market   Market    08:14:00  Station   08:17:20  0:00:00    0:04:00
08:18:00  Diaz   van      Station  Depot     08:22:00  Hospital  08:29:00  0:04:00    0:19:00

Served 5 of 6 parties.
Total time to pickups: 0:14:00
Longest wait: 0:19:00 (Diaz)

Not served: Fox. No cab has 9 seats and 0 wheelchair spaces.
