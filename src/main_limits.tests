// Whole reports of shifts in which parties become overdue.
import server/scenarios
import ./main { Files, expect_report }
import ./samples { cab_header, limit_header, request_header }

const town = "from,Centre,Market,Village\nCentre,0,300,900\nMarket,300,0,720\nVillage,900,720,0\n"

test "a far-off party goes first once it's overdue" with scenarios {
  cabs = cab_header + "saloon,Centre,4,0\n"
  requests = request_header + """
    Adams,08:00,Village,Centre,1,0
    Baker,08:00,Centre,Market,1,0
    Chen,08:04,Market,Centre,1,0
    Diaz,08:09,Centre,Market,1,0
    Evans,08:35:01,Village,Market,1,0
    Fox,08:44,Market,Centre,1,0
    """
  report = """
    TICK      PARTY  CAB     FROM    PICKUP   AT        DROP-OFF  AT        TO PICKUP  WAITED   OVERDUE
    08:00:00  Baker  saloon  Centre  Centre   08:00:00  Market    08:05:00  0:00:00    0:00:00  -
    08:05:00  Chen   saloon  Market  Market   08:05:00  Centre    08:10:00  0:00:00    0:01:00  -
    08:10:00  Adams  saloon  Centre  Village  08:25:00  Centre    08:40:00  0:15:00    0:25:00  0:00:00
    08:40:00  Diaz   saloon  Centre  Centre   08:40:00  Market    08:45:00  0:00:00    0:31:00  0:21:00
    08:45:00  Fox    saloon  Market  Market   08:45:00  Centre    08:50:00  0:00:00    0:01:00  -
    08:50:00  Evans  saloon  Centre  Village  09:05:00  Market    09:17:00  0:15:00    0:29:59  0:04:59

    Served 6 of 6 parties.
    Total time to pickups: 0:30:00
    Longest wait: 0:31:00 (Diaz)
    """
  expect_report(Files { cabs, requests, travel: town }, "--overdue 600", report)
}

test "an overdue party gives up the nearer cab so that more are served" with scenarios {
  cabs = cab_header + "van,Centre,3,1\nsaloon,Village,4,0\n"
  requests = request_header + """
    Adams,07:51,Centre,Market,1,0
    Baker,07:58,Market,Village,0,1
    Chen,08:01,Centre,Market,0,1
    Diaz,08:02,Village,Centre,0,1
    Evans,08:06,Centre,Market,1,0
    """
  report = """
    TICK      PARTY  CAB     FROM     PICKUP   AT        DROP-OFF  AT        TO PICKUP  WAITED   OVERDUE
    08:00:00  Adams  saloon  Village  Centre   08:15:00  Market    08:20:00  0:15:00    0:24:00  0:04:00
    08:00:00  Baker  van     Centre   Market   08:05:00  Village   08:17:00  0:05:00    0:07:00  -
    08:20:00  Chen   van     Village  Centre   08:35:00  Market    08:40:00  0:15:00    0:34:00  0:14:00
    08:20:00  Evans  saloon  Market   Centre   08:25:00  Market    08:30:00  0:05:00    0:19:00  0:09:00
    08:40:00  Diaz   van     Market   Village  08:52:00  Centre    09:07:00  0:12:00    0:50:00  0:33:00

    Served 5 of 5 parties.
    Total time to pickups: 0:52:00
    Longest wait: 0:50:00 (Diaz)
    """
  expect_report(Files { cabs, requests, travel: town }, "--overdue 300 --tick 600", report)
}

test "all three kinds of limit rank their parties together" with scenarios {
  cabs = cab_header + "van,Centre,3,1\n"
  requests = limit_header + """
    Adams,07:31,Centre,Centre,0,1,
    Baker,07:45,Centre,Centre,1,0,
    Chen,07:40,Market,Centre,1,0,600
    Diaz,07:48,Village,Centre,0,1,0
    Evans,07:32,Centre,Centre,1,0,4294967295
    Fox,07:45,Centre,Centre,2,0,
    """
  report = """
    TICK      PARTY  CAB  FROM    PICKUP   AT        DROP-OFF  AT        TO PICKUP  WAITED   OVERDUE
    08:00:00  Diaz   van  Centre  Village  08:15:00  Centre    08:30:00  0:15:00    0:27:00  0:12:00
    08:30:00  Chen   van  Centre  Market   08:35:00  Centre    08:40:00  0:05:00    0:55:00  0:40:00
    09:00:00  Baker  van  Centre  Centre   09:00:00  Centre    09:00:00  0:00:00    1:15:00  1:10:00
    09:30:00  Fox    van  Centre  Centre   09:30:00  Centre    09:30:00  0:00:00    1:45:00  1:40:00
    10:00:00  Adams  van  Centre  Centre   10:00:00  Centre    10:00:00  0:00:00    2:29:00  2:09:00
    10:30:00  Evans  van  Centre  Centre   10:30:00  Centre    10:30:00  0:00:00    2:58:00  -

    Served 6 of 6 parties.
    Total time to pickups: 0:20:00
    Longest wait: 2:58:00 (Evans)
    """
  expect_report(
    Files { cabs, requests, travel: town },
    "--overdue 300 --wheelchair-overdue 1200 --tick 1800",
    report,
  )
}

test "--waits shows what a wheelchair limit does to each group" with scenarios {
  cabs = cab_header + "van,Centre,3,1\n"
  requests = request_header + """
    Adams,07:59,Centre,Market,1,0
    Baker,07:59,Market,Centre,2,0
    Chen,08:02:30,Village,Centre,1,1
    Diaz,08:03,Centre,Market,0,2
    Evans,08:20,Village,Market,0,1
    """
  report = """
    TICK      PARTY  CAB  FROM    PICKUP   AT        DROP-OFF  AT        TO PICKUP  WAITED   OVERDUE
    07:59:00  Adams  van  Centre  Centre   07:59:00  Market    08:04:00  0:00:00    0:00:00  -
    08:04:00  Chen   van  Market  Village  08:16:00  Centre    08:31:00  0:12:00    0:13:30  0:01:30
    08:31:00  Evans  van  Centre  Village  08:46:00  Market    08:58:00  0:15:00    0:26:00  0:11:00
    08:58:00  Baker  van  Market  Market   08:58:00  Centre    09:03:00  0:00:00    0:59:00  -

    Served 4 of 5 parties.
    Total time to pickups: 0:27:00
    Longest wait: 0:59:00 (Baker)

    GROUP       SERVED  OVERDUE  MEDIAN   P95      LONGEST
    wheelchair  2       2        0:13:30  0:26:00  0:26:00
    other       2       0        0:00:00  0:59:00  0:59:00
    all         4       2        0:13:30  0:59:00  0:59:00

    Not served: Diaz. No cab has 0 seats and 2 wheelchair spaces.
    """
  expect_report(Files { cabs, requests, travel: town }, "--wheelchair-overdue 0 --waits", report)
}

test "one party's own limit takes it past eleven earlier ones" with scenarios {
  cabs = cab_header + "saloon,Centre,4,0\n"
  var requests: Text = limit_header
  for number in 1..=22 {
    requests.add("P{number},08:00,Centre,Centre,1,0,{if number == 22 { "600" } else { "" }}\n")
  }

  var report = "TICK      PARTY  CAB     FROM    PICKUP  AT        DROP-OFF  AT        TO PICKUP  WAITED   OVERDUE\n"
  for minute in 0..22 {
    number = if minute < 10 { minute + 1 } else if minute == 10 { 22 } else { minute }
    time = "8:{minute.zero_pad(2)}:00"
    report.add(
      "0{time}  {"P{number}".pad_end(5)}  saloon  Centre  Centre  0{time}  Centre    0{time}  "
        + "0:00:00    0:{minute.zero_pad(2)}:00  {if number == 22 { "0:00:00" } else { "-" }}\n"
    )
  }

  below = """
    Served 22 of 22 parties.
    Total time to pickups: 0:00:00
    Longest wait: 0:21:00 (P21)

    GROUP       SERVED  OVERDUE  MEDIAN   P95      LONGEST
    wheelchair  0       0        -        -        -
    other       22      1        0:10:00  0:20:00  0:21:00
    all         22      1        0:10:00  0:20:00  0:21:00
    """
  expect_report(Files { cabs, requests, travel: town }, "--waits", "{report}\n{below}")
}

test "an empty overdue_after column adds OVERDUE, and makes nobody overdue" with scenarios {
  cabs = cab_header + "red,Depot,4,0\n"
  requests = limit_header + "Ann,08:00,Depot,Depot,1,0,\nBob,08:00,Depot,Market,1,0,\n"
  report = """
    TICK      PARTY  CAB  FROM   PICKUP  AT        DROP-OFF  AT        TO PICKUP  WAITED   OVERDUE
    08:00:00  Ann    red  Depot  Depot   08:00:00  Depot     08:00:00  0:00:00    0:00:00  -
    08:01:00  Bob    red  Depot  Depot   08:01:00  Market    08:06:00  0:00:00    0:01:00  -

    Served 2 of 2 parties.
    Total time to pickups: 0:00:00
    Longest wait: 0:01:00 (Bob)
    """
  expect_report(Files { cabs, requests }, "", report)
}

test "limits, asks and a wheelchair are all respected in one queue" with scenarios {
  cabs = cab_header + "red,Depot,4,0\nblue,Market,4,0\nvan,Hospital,1,1\n"
  requests = """
    party,called,pickup,destination,seats,wheelchairs,overdue_after,asks_for
    Ann,07:51,Hospital,Depot,1,0,,
    Bob,07:52,Airport,Market,1,0,0,
    Cy,07:53,Market,Station,1,0,,red
    Di,07:54,Station,Hospital,1,1,,
    Ed,07:55,Depot,Market,1,0,,red
    Flo,07:56,Market,Depot,2,0,,
    Gus,07:57,Station,Depot,1,0,,
    """
  report = """
    TICK      PARTY  CAB   FROM      PICKUP    AT        DROP-OFF  AT        TO PICKUP  WAITED   OVERDUE
    08:00:00  Ann    van   Hospital  Hospital  08:00:00  Depot     08:07:00  0:00:00    0:09:00  -
    08:00:00  Bob    blue  Market    Airport   08:20:00  Market    08:41:00  0:20:00    0:28:00  0:08:00
    08:00:00  Ed     red   Depot     Depot     08:00:00  Market    08:05:00  0:00:00    0:05:00  -
    08:10:00  Cy     red   Market    Market    08:10:00  Station   08:13:20  0:00:00    0:17:00  -
    08:10:00  Di     van   Depot     Station   08:14:00  Hospital  08:20:00  0:04:00    0:20:00  -
    08:20:00  Flo    red   Station   Market    08:23:00  Depot     08:28:00  0:03:00    0:27:00  -
    08:20:00  Gus    van   Hospital  Station   08:26:30  Depot     08:30:30  0:06:30    0:29:30  -

    Served 7 of 7 parties.
    Total time to pickups: 0:33:30
    Longest wait: 0:29:30 (Gus)

    GROUP       SERVED  OVERDUE  MEDIAN   P95      LONGEST
    wheelchair  1       0        0:20:00  0:20:00  0:20:00
    other       6       1        0:17:00  0:29:30  0:29:30
    all         7       1        0:20:00  0:29:30  0:29:30
    """
  expect_report(Files { cabs, requests }, "--tick 600 --overdue 1500 --waits", report)
}
