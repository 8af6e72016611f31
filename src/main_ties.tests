// Whole reports of shifts in which several plans are equally good.
import server/scenarios
import ./main { Files, expect_report }
import ./samples { asking_header, cab_header, request_header }

const north_to_south =
  "from,North,Centre,South\nNorth,0,600,1200\nCentre,600,0,600\nSouth,1200,600,0\n"

test "the van that's listed last stays idle in a tie, even if that takes a chain of swaps"
    with scenarios {
  cabs = cab_header + "red,North,4,0\nblue,South,4,0\nvan,North,4,1\n"
  requests = request_header + """
    Ann,08:00,Centre,South,1,0
    Bob,08:00,North,South,1,0
    Cy,08:01,North,Centre,0,1
    """
  report = """
    TICK      PARTY  CAB   FROM   PICKUP  AT        DROP-OFF  AT        TO PICKUP  WAITED
    08:00:00  Ann    blue  South  Centre  08:10:00  South     08:20:00  0:10:00    0:10:00
    08:00:00  Bob    red   North  North   08:00:00  South     08:20:00  0:00:00    0:00:00
    08:01:00  Cy     van   North  North   08:01:00  Centre    08:11:00  0:00:00    0:00:00

    Served 3 of 3 parties.
    Total time to pickups: 0:10:00
    Longest wait: 0:10:00 (Ann)
    """
  expect_report(Files { cabs, requests, travel: north_to_south }, "", report)
}

test "the van that's listed last stays idle in a tie, even with limits and asks" with scenarios {
  cabs = cab_header + "red,North,4,0\nblue,South,4,0\nvan,North,4,1\nminibus,South,8,0\n"
  requests = asking_header + """
    Ann,08:00,Centre,South,1,0,
    Bob,08:00,North,South,1,0,
    Di,08:00,South,Centre,1,0,minibus
    Cy,08:01,North,Centre,0,1,
    """
  report = """
    TICK      PARTY  CAB      FROM   PICKUP  AT        DROP-OFF  AT        TO PICKUP  WAITED   OVERDUE
    08:00:00  Ann    blue     South  Centre  08:10:00  South     08:20:00  0:10:00    0:10:00  0:00:00
    08:00:00  Bob    red      North  North   08:00:00  South     08:20:00  0:00:00    0:00:00  0:00:00
    08:00:00  Di     minibus  South  South   08:00:00  Centre    08:10:00  0:00:00    0:00:00  0:00:00
    08:01:00  Cy     van      North  North   08:01:00  Centre    08:11:00  0:00:00    0:00:00  0:00:00

    Served 4 of 4 parties.
    Total time to pickups: 0:10:00
    Longest wait: 0:10:00 (Ann)
    """
  expect_report(Files { cabs, requests, travel: north_to_south }, "--overdue 0", report)
}

test "parties that are alike get cabs that are alike in the order of the files" with scenarios {
  cabs = cab_header + "red,Depot,4,0\nblue,Depot,4,0\nvan,Depot,4,1\n"
  requests = request_header + "Ann,08:00,Station,Market,1,0\nBob,08:00,Station,Hospital,1,0\n"
  report = """
    TICK      PARTY  CAB   FROM   PICKUP   AT        DROP-OFF  AT        TO PICKUP  WAITED
    08:00:00  Ann    red   Depot  Station  08:04:00  Market    08:07:00  0:04:00    0:04:00
    08:00:00  Bob    blue  Depot  Station  08:04:00  Hospital  08:10:00  0:04:00    0:04:00

    Served 2 of 2 parties.
    Total time to pickups: 0:08:00
    Longest wait: 0:04:00 (Ann)
    """
  expect_report(Files { cabs, requests }, "", report)
}
