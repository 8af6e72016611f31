TICK      PARTY  CAB      FROM     PICKUP    AT        DROP-OFF  AT        TO PICKUP  WAITED   OVERDUE
08:00:00  Adams  saloon   Depot    Station   08:04:00  Airport   08:26:00  0:04:00    0:04:30  -
08:00:00  Baker  van      Station  Hospital  08:06:00  Market    08:14:00  0:06:00    0:06:00  -
08:00:00  Chen   minibus  Airport  Airport   08:00:00  Station   08:23:00  0:00:00    0:00:00  -
08:14:00  Diaz   van      Market   Depot     08:19:00  Hospital  08:26:00  0:05:00    0:16:00  0:06:00
08:23:00  Evans  minibus  Station  Market    08:26:00  Station   08:29:20  0:03:00    0:16:00  0:08:00

Served 5 of 6 parties.
Total time to pickups: 0:18:00
Longest wait: 0:16:00 (Diaz)

GROUP       SERVED  OVERDUE  MEDIAN   P95      LONGEST
wheelchair  1       0        0:06:00  0:06:00  0:06:00
other       4       2        0:04:30  0:16:00  0:16:00
all         5       2        0:06:00  0:16:00  0:16:00

Not served: Fox. No cab has 9 seats and 0 wheelchair spaces.
