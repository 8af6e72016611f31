// Whole reports of shifts in which parties ask for cabs.
import server/scenarios
import ./main { Files, expect_report }
import ./samples { asking_header, cab_header }

const saloon_and_van: Text = cab_header + "saloon,Depot,4,0\nvan,Station,3,1\n"

test "a party gets the cab that it asks for, though another is nearer" with scenarios {
  requests = asking_header + "Adams,08:00,Station,Market,2,0, saloon \n"
  report = """
    TICK      PARTY  CAB     FROM   PICKUP   AT        DROP-OFF  AT        TO PICKUP  WAITED
    08:00:00  Adams  saloon  Depot  Station  08:04:00  Market    08:07:00  0:04:00    0:04:00

    Served 1 of 1 party.
    Total time to pickups: 0:04:00
    Longest wait: 0:04:00 (Adams)
    """
  expect_report(Files { cabs: saloon_and_van, requests }, "", report)
}

test "several parties may wait for the same cab" with scenarios {
  requests = asking_header + """
    Adams,08:00,Station,Hospital,1,0,
    Baker,08:01,Depot,Market,1,0,van
    Chen,08:02,Hospital,Station,1,1,van
    """
  report = """
    TICK      PARTY  CAB  FROM      PICKUP    AT        DROP-OFF  AT        TO PICKUP  WAITED
    08:00:00  Adams  van  Station   Station   08:00:00  Hospital  08:06:00  0:00:00    0:00:00
    08:06:00  Chen   van  Hospital  Hospital  08:06:00  Station   08:12:30  0:00:00    0:04:00
    08:13:00  Baker  van  Station   Depot     08:17:00  Market    08:22:00  0:04:00    0:16:00

    Served 3 of 3 parties.
    Total time to pickups: 0:04:00
    Longest wait: 0:16:00 (Baker)
    """
  expect_report(Files { cabs: saloon_and_van, requests }, "", report)
}

test "a party gives up the nearer cab so that one who asked for it is served too" with scenarios {
  requests = asking_header + """
    Adams,08:00,Station,Market,1,0,
    Baker,08:00,Depot,Hospital,2,0,van
    """
  report = """
    TICK      PARTY  CAB     FROM     PICKUP   AT        DROP-OFF  AT        TO PICKUP  WAITED
    08:00:00  Adams  saloon  Depot    Station  08:04:00  Market    08:07:00  0:04:00    0:04:00
    08:00:00  Baker  van     Station  Depot    08:04:00  Hospital  08:11:00  0:04:00    0:04:00

    Served 2 of 2 parties.
    Total time to pickups: 0:08:00
    Longest wait: 0:04:00 (Adams)
    """
  expect_report(Files { cabs: saloon_and_van, requests }, "", report)
}

test "the cab that was asked for may go to somebody else first" with scenarios {
  cabs = cab_header + "saloon,Depot,4,0\n"
  requests = asking_header + """
    Adams,07:59:30,Market,Station,1,0,saloon
    Baker,08:00,Depot,Station,1,0,
    """
  report = """
    TICK      PARTY  CAB     FROM     PICKUP  AT        DROP-OFF  AT        TO PICKUP  WAITED
    08:00:00  Baker  saloon  Depot    Depot   08:00:00  Station   08:04:00  0:00:00    0:00:00
    08:04:00  Adams  saloon  Station  Market  08:07:00  Station   08:10:20  0:03:00    0:07:30

    Served 2 of 2 parties.
    Total time to pickups: 0:03:00
    Longest wait: 0:07:30 (Adams)
    """
  expect_report(Files { cabs, requests }, "", report)
}

test "an overdue party still waits for the cab that it asked for" with scenarios {
  requests = asking_header + """
    Adams,08:00,Station,Airport,1,0,
    Baker,08:01,Depot,Market,1,0,van
    Chen,08:15,Depot,Airport,1,0,
    Diaz,08:21,Airport,Station,1,0,
    """
  report = """
    TICK      PARTY  CAB     FROM     PICKUP   AT        DROP-OFF  AT        TO PICKUP  WAITED   OVERDUE
    08:00:00  Adams  van     Station  Station  08:00:00  Airport   08:22:00  0:00:00    0:00:00  -
    08:15:00  Chen   saloon  Depot    Depot    08:15:00  Airport   08:40:00  0:00:00    0:00:00  -
    08:22:00  Baker  van     Airport  Depot    08:48:00  Market    08:53:00  0:26:00    0:47:00  0:19:00
    08:40:00  Diaz   saloon  Airport  Airport  08:40:00  Station   09:03:00  0:00:00    0:19:00  0:17:00

    Served 4 of 4 parties.
    Total time to pickups: 0:26:00
    Longest wait: 0:47:00 (Baker)

    GROUP       SERVED  OVERDUE  MEDIAN   P95      LONGEST
    wheelchair  0       0        -        -        -
    other       4       2        0:00:00  0:47:00  0:47:00
    all         4       2        0:00:00  0:47:00  0:47:00
    """
  expect_report(Files { cabs: saloon_and_van, requests }, "--overdue 120 --waits", report)
}

test "empty asks_for cells ask for no cab" with scenarios {
  requests = asking_header + """
    Adams,08:00,Station,Market,1,0,
    Baker,08:00,Depot,Hospital,2,0,
    """
  report = """
    TICK      PARTY  CAB     FROM     PICKUP   AT        DROP-OFF  AT        TO PICKUP  WAITED
    08:00:00  Adams  van     Station  Station  08:00:00  Market    08:03:00  0:00:00    0:00:00
    08:00:00  Baker  saloon  Depot    Depot    08:00:00  Hospital  08:07:00  0:00:00    0:00:00

    Served 2 of 2 parties.
    Total time to pickups: 0:00:00
    Longest wait: 0:00:00 (Adams)
    """
  expect_report(Files { cabs: saloon_and_van, requests }, "", report)
}

test "the report says who didn't fit in the cab that they asked for" with scenarios {
  requests = """
    party,called,pickup,destination,seats,wheelchairs,asks_for,asks_for_receipt,note
    Ann,08:00,Depot,Market,1,1,saloon,yes,"side door, 24"" chair"
    """
  report = """
    TICK      PARTY  CAB  FROM     PICKUP  AT        DROP-OFF  AT        TO PICKUP  WAITED
    08:00:00  Ann    van  Station  Depot   08:04:00  Market    08:09:00  0:04:00    0:04:00

    Served 1 of 1 party.
    Total time to pickups: 0:04:00
    Longest wait: 0:04:00 (Ann)

    Not as asked: Ann. There isn't room in saloon.
    """
  expect_report(Files { cabs: saloon_and_van, requests }, "", report)
}

test "the Not as asked lines come last, by call, and leave out a party that fits no cab"
    with scenarios {
  requests = asking_header + """
    Ann,08:01,Depot,Market,1,1,saloon
    Bob,08:00,Station,Hospital,4,0,van
    Cy,08:00,Depot,Airport,9,0,van
    Di,08:02,Market,Depot,1,0,van
    """
  report = """
    TICK      PARTY  CAB     FROM     PICKUP   AT        DROP-OFF  AT        TO PICKUP  WAITED
    08:00:00  Bob    saloon  Depot    Station  08:04:00  Hospital  08:10:00  0:04:00    0:04:00
    08:01:00  Ann    van     Station  Depot    08:05:00  Market    08:10:00  0:04:00    0:04:00
    08:10:00  Di     van     Market   Market   08:10:00  Depot     08:15:00  0:00:00    0:08:00

    Served 3 of 4 parties.
    Total time to pickups: 0:08:00
    Longest wait: 0:08:00 (Di)

    GROUP       SERVED  OVERDUE  MEDIAN   P95      LONGEST
    wheelchair  1       0        0:04:00  0:04:00  0:04:00
    other       2       0        0:04:00  0:08:00  0:08:00
    all         3       0        0:04:00  0:08:00  0:08:00

    Not served: Cy. No cab has 9 seats and 0 wheelchair spaces.

    Not as asked: Bob. There isn't room in van.
    Not as asked: Ann. There isn't room in saloon.
    """
  expect_report(Files { cabs: saloon_and_van, requests }, "--waits", report)
}
