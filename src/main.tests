// These tests run the real main on a simulated machine.
import server/scenarios { CommandResult, read_file_bytes, run_command, start_command, write_file }
import ./samples { asking_header, cab_header, limit_header, request_header }

const example_cabs: Str = embed "../example/cabs.csv"
const example_requests: Str = embed "../example/requests.csv"
const example_travel: Str = embed "../example/travel.csv"
const example_report: Str = embed "../example/report.txt"
const overdue_report: Str = embed "../example/overdue-report.txt"

// What's in the three files. Any that a test leaves out is the example's.
data Files {
  cabs: Text = example_cabs,
  requests: Text = example_requests,
  travel: Text = example_travel,
}

// Runs the scene on a machine that has the files, under the names cabs, requests and travel.
fn with_files(files: Files, scene: fn()) {
  scenarios.run(main, autostart: false, () => {
    write_file("cabs", files.cabs)
    write_file("requests", files.requests)
    write_file("travel", files.travel)
    scene()
  })
}

fn expect_result(files: Files, options: Str, wanted: CommandResult) {
  with_files(files, () => {
    expect run_command("cabs requests travel {options}") == wanted
  })
}

// The report is given without its last line break.
fn expect_report(files: Files, options: Str, report: Str) {
  expect_result(files, options, CommandResult { stdout: "{report}\n" })
}

fn refusal(message: Str) -> CommandResult {
  CommandResult { exit_code: 2, stderr: "cabs: {message}\n" }
}

fn expect_refusal(files: Files, options: Str, message: Str) {
  expect_result(files, options, refusal(message))
}

const town = "from,Centre,Market,Village\nCentre,0,300,900\nMarket,300,0,720\nVillage,900,720,0\n"

const north_to_south =
  "from,North,Centre,South\nNorth,0,600,1200\nCentre,600,0,600\nSouth,1200,600,0\n"

test "README.md's first example prints the report that it shows" with scenarios {
  expect_result(Files {}, "", CommandResult { stdout: example_report })
}

test "README.md's example with a limit prints the report that it shows" with scenarios {
  expect_result(Files {}, "--overdue 300 --waits", CommandResult { stdout: overdue_report })
}

test "--waits adds its table between the summary and those who weren't served" with scenarios {
  waits = """
    GROUP       SERVED  OVERDUE  MEDIAN   P95      LONGEST
    wheelchair  1       0        0:06:00  0:06:00  0:06:00
    other       4       0        0:04:00  0:19:00  0:19:00
    all         5       0        0:04:30  0:19:00  0:19:00
    """
  report = example_report.replace("Not served", "{waits}\n\nNot served")
  expect_result(Files {}, "--waits", CommandResult { stdout: report })
}

test "--tick sets when cabs are sent, and a shift may run past midnight" with scenarios {
  requests = request_header + "Owl,23:56,Market,Depot,0,1\n"
  report = """
    TICK      PARTY  CAB  FROM     PICKUP  AT        DROP-OFF  AT        TO PICKUP  WAITED
    24:00:00  Owl    van  Station  Market  24:03:00  Depot     24:08:00  0:03:00    0:07:00

    Served 1 of 1 party.
    Total time to pickups: 0:03:00
    Longest wait: 0:07:00 (Owl)
    """
  expect_report(Files { requests }, "--tick 300", report)
}

test "the latest calls, the longest drives and the longest tick don't overflow" with scenarios {
  files = Files {
    cabs: cab_header + "x,A,1,0\n",
    requests: request_header + "p,1193046:28:15,A,A,1,0\nq,1193046:28:15,A,A,1,0\n",
    travel: "from,A\nA,4294967295\n",
  }

  with_files(files, () => {
    expect run_command("cabs requests travel --tick 4294967295").stdout.lines()[4..] == [
      "Served 2 of 2 parties.",
      "Total time to pickups: 2386092:56:30",
      "Longest wait: 3579139:24:45 (q)",
    ]
  })
}

test "a shift with no requests gets a report of one line" with scenarios {
  expect_report(Files { requests: request_header }, "", "Served 0 of 0 parties.")
}

test "a file that's missing, or is given in another's place, is refused" with scenarios {
  with_files(Files {}, () => {
    expect run_command("cabs requests lost") == refusal("lost: no such file or folder")
    expect run_command("requests cabs travel") == refusal(`requests:1: there's no column "cab"`)
  })
}

test "a tick of no time is refused" with scenarios {
  expect_refusal(Files {}, "--tick 0", "--tick must be at least 1 (see --help)")
}

test "a bad cell is refused with its file and line, and nothing is assigned" with scenarios {
  requests = request_header + "a,8:00,Depot,Market,1,0\nb,8:00,Moon,Depot,1,0\n"
  message = `requests:3: pickup must be a place in the travel table, but is "Moon"`
  expect_refusal(Files { requests }, "", message)
}

test "a limit option that isn't whole seconds, or is too long, is refused" with scenarios {
  with_files(Files {}, () => {
    option = each("--overdue", "--wheelchair-overdue")
    expect run_command("cabs requests travel {option} {each("-1", "4294967296")}")
      == refusal("{option} must be from 0 to 4294967295 (see --help)")
    expect run_command("cabs requests travel {option} {each("1.5", "10:00")}")
      == refusal("{option} has to be an integer (see --help)")
    expect run_command("cabs requests travel {option} 4294967295").exit_code == 0
  })
}

test "an overdue_after cell that isn't whole seconds is refused" with scenarios {
  requests = limit_header + "a,8:00,Depot,Market,1,0,600\nb,8:01,Market,Depot,1,0,10:00\n"
  message = `requests:3: overdue_after must be a whole number of seconds from 0 to 4294967295, but is "10:00"`
  expect_refusal(Files { requests }, "", message)
}

test "a byte that isn't UTF-8 is refused, such as an accent that an old spreadsheet saved"
    with scenarios {
  with_files(Files {}, () => {
    good = request_header + "Zoë,8:00,Depot,Market,1,0\r\n\r\n"
    latin1_e: List<u8> = [0xe9]
    write_file("requests", concat([good, "Jos", latin1_e, ",8:00,Depot,Market,1,0\r\n"]))
    expect run_command("cabs requests travel") == refusal("requests:4: this line isn't UTF-8 text")
  })
}

test "whichever byte is damaged, a refusal names a file and a line" (which: u8, at: u8, byte: u8)
    with scenarios {
  with_files(Files {}, () => {
    names = ["cabs", "requests", "travel"]
    var damaged = read_file_bytes(names[which % 3]) else panic("the example is missing")
    damaged[at % damaged.size] = byte
    write_file(names[which % 3], damaged)

    outcome = run_command("cabs requests travel")
    if outcome.exit_code == 0 { return }
    expect outcome.exit_code == 2 and outcome.stdout == ""
    expect outcome.stderr.split(':').list() is ["cabs", file, line, _, ..]
      and names.has(file.trim())
      and line.to_int() is some(1..=8)
  })
}

test "output that's lost is reported" with scenarios {
  with_files(Files {}, () => {
    process = start_command("cabs requests travel")
    process.close_output()
    expect process.wait_for_exit(1m) == 3
  })
}

test "a far-off party goes first once it's overdue" with scenarios {
  cabs = cab_header + "saloon,Centre,4,0\n"
  requests = request_header + """
    Adams,08:00,Village,Centre,1,0
    Baker,08:00,Centre,Market,1,0
    Chen,08:04,Market,Centre,1,0
    Diaz,08:09,Centre,Market,1,0
    Evans,08:35:01,Village,Market,1,0
    Fox,08:44,Market,Centre,1,0
    """
  report = """
    TICK      PARTY  CAB     FROM    PICKUP   AT        DROP-OFF  AT        TO PICKUP  WAITED   OVERDUE
    08:00:00  Baker  saloon  Centre  Centre   08:00:00  Market    08:05:00  0:00:00    0:00:00  -
    08:05:00  Chen   saloon  Market  Market   08:05:00  Centre    08:10:00  0:00:00    0:01:00  -
    08:10:00  Adams  saloon  Centre  Village  08:25:00  Centre    08:40:00  0:15:00    0:25:00  0:00:00
    08:40:00  Diaz   saloon  Centre  Centre   08:40:00  Market    08:45:00  0:00:00    0:31:00  0:21:00
    08:45:00  Fox    saloon  Market  Market   08:45:00  Centre    08:50:00  0:00:00    0:01:00  -
    08:50:00  Evans  saloon  Centre  Village  09:05:00  Market    09:17:00  0:15:00    0:29:59  0:04:59

    Served 6 of 6 parties.
    Total time to pickups: 0:30:00
    Longest wait: 0:31:00 (Diaz)
    """
  expect_report(Files { cabs, requests, travel: town }, "--overdue 600", report)
}

test "an overdue party gives up the nearer cab so that more are served" with scenarios {
  cabs = cab_header + "van,Centre,3,1\nsaloon,Village,4,0\n"
  requests = request_header + """
    Adams,07:51,Centre,Market,1,0
    Baker,07:58,Market,Village,0,1
    Chen,08:01,Centre,Market,0,1
    Diaz,08:02,Village,Centre,0,1
    Evans,08:06,Centre,Market,1,0
    """
  report = """
    TICK      PARTY  CAB     FROM     PICKUP   AT        DROP-OFF  AT        TO PICKUP  WAITED   OVERDUE
    08:00:00  Adams  saloon  Village  Centre   08:15:00  Market    08:20:00  0:15:00    0:24:00  0:04:00
    08:00:00  Baker  van     Centre   Market   08:05:00  Village   08:17:00  0:05:00    0:07:00  -
    08:20:00  Chen   van     Village  Centre   08:35:00  Market    08:40:00  0:15:00    0:34:00  0:14:00
    08:20:00  Evans  saloon  Market   Centre   08:25:00  Market    08:30:00  0:05:00    0:19:00  0:09:00
    08:40:00  Diaz   van     Market   Village  08:52:00  Centre    09:07:00  0:12:00    0:50:00  0:33:00

    Served 5 of 5 parties.
    Total time to pickups: 0:52:00
    Longest wait: 0:50:00 (Diaz)
    """
  expect_report(Files { cabs, requests, travel: town }, "--overdue 300 --tick 600", report)
}

test "all three kinds of limit in one shift" with scenarios {
  cabs = cab_header + "van,Centre,3,1\n"
  requests = limit_header + """
    Adams,07:31,Centre,Centre,0,1,
    Baker,07:45,Centre,Centre,1,0,
    Chen,07:40,Market,Centre,1,0,600
    Diaz,07:48,Village,Centre,0,1,0
    Evans,07:32,Centre,Centre,1,0,4294967295
    Fox,07:45,Centre,Centre,2,0,
    """
  report = """
    TICK      PARTY  CAB  FROM    PICKUP   AT        DROP-OFF  AT        TO PICKUP  WAITED   OVERDUE
    08:00:00  Diaz   van  Centre  Village  08:15:00  Centre    08:30:00  0:15:00    0:27:00  0:12:00
    08:30:00  Chen   van  Centre  Market   08:35:00  Centre    08:40:00  0:05:00    0:55:00  0:40:00
    09:00:00  Baker  van  Centre  Centre   09:00:00  Centre    09:00:00  0:00:00    1:15:00  1:10:00
    09:30:00  Fox    van  Centre  Centre   09:30:00  Centre    09:30:00  0:00:00    1:45:00  1:40:00
    10:00:00  Adams  van  Centre  Centre   10:00:00  Centre    10:00:00  0:00:00    2:29:00  2:09:00
    10:30:00  Evans  van  Centre  Centre   10:30:00  Centre    10:30:00  0:00:00    2:58:00  -

    Served 6 of 6 parties.
    Total time to pickups: 0:20:00
    Longest wait: 2:58:00 (Evans)
    """
  expect_report(
    Files { cabs, requests, travel: town },
    "--overdue 300 --wheelchair-overdue 1200 --tick 1800",
    report,
  )
}

test "--waits shows what a wheelchair limit does to each group" with scenarios {
  cabs = cab_header + "van,Centre,3,1\n"
  requests = request_header + """
    Adams,07:59,Centre,Market,1,0
    Baker,07:59,Market,Centre,2,0
    Chen,08:02:30,Village,Centre,1,1
    Diaz,08:03,Centre,Market,0,2
    Evans,08:20,Village,Market,0,1
    """
  report = """
    TICK      PARTY  CAB  FROM    PICKUP   AT        DROP-OFF  AT        TO PICKUP  WAITED   OVERDUE
    07:59:00  Adams  van  Centre  Centre   07:59:00  Market    08:04:00  0:00:00    0:00:00  -
    08:04:00  Chen   van  Market  Village  08:16:00  Centre    08:31:00  0:12:00    0:13:30  0:01:30
    08:31:00  Evans  van  Centre  Village  08:46:00  Market    08:58:00  0:15:00    0:26:00  0:11:00
    08:58:00  Baker  van  Market  Market   08:58:00  Centre    09:03:00  0:00:00    0:59:00  -

    Served 4 of 5 parties.
    Total time to pickups: 0:27:00
    Longest wait: 0:59:00 (Baker)

    GROUP       SERVED  OVERDUE  MEDIAN   P95      LONGEST
    wheelchair  2       2        0:13:30  0:26:00  0:26:00
    other       2       0        0:00:00  0:59:00  0:59:00
    all         4       2        0:13:30  0:59:00  0:59:00

    Not served: Diaz. No cab has 0 seats and 2 wheelchair spaces.
    """
  expect_report(Files { cabs, requests, travel: town }, "--wheelchair-overdue 0 --waits", report)
}

test "one party's own limit takes it past eleven earlier ones" with scenarios {
  cabs = cab_header + "saloon,Centre,4,0\n"
  var requests: Text = limit_header
  for number in 1..=22 {
    requests.add("P{number},08:00,Centre,Centre,1,0,{if number == 22 { "600" } else { "" }}\n")
  }

  var report = "TICK      PARTY  CAB     FROM    PICKUP  AT        DROP-OFF  AT        TO PICKUP  WAITED   OVERDUE\n"
  for minute in 0..22 {
    number = if minute < 10 { minute + 1 } else if minute == 10 { 22 } else { minute }
    time = "8:{minute.zero_pad(2)}:00"
    report.add(
      "0{time}  {"P{number}".pad_end(5)}  saloon  Centre  Centre  0{time}  Centre    0{time}  "
        + "0:00:00    0:{minute.zero_pad(2)}:00  {if number == 22 { "0:00:00" } else { "-" }}\n"
    )
  }

  below = """
    Served 22 of 22 parties.
    Total time to pickups: 0:00:00
    Longest wait: 0:21:00 (P21)

    GROUP       SERVED  OVERDUE  MEDIAN   P95      LONGEST
    wheelchair  0       0        -        -        -
    other       22      1        0:10:00  0:20:00  0:21:00
    all         22      1        0:10:00  0:20:00  0:21:00
    """
  expect_report(Files { cabs, requests, travel: town }, "--waits", "{report}\n{below}")
}

const saloon_and_van: Text = cab_header + "saloon,Depot,4,0\nvan,Station,3,1\n"

test "a party gets the cab that it asks for, though another is nearer" with scenarios {
  requests = asking_header + "Adams,08:00,Station,Market,2,0, saloon \n"
  report = """
    TICK      PARTY  CAB     FROM   PICKUP   AT        DROP-OFF  AT        TO PICKUP  WAITED
    08:00:00  Adams  saloon  Depot  Station  08:04:00  Market    08:07:00  0:04:00    0:04:00

    Served 1 of 1 party.
    Total time to pickups: 0:04:00
    Longest wait: 0:04:00 (Adams)
    """
  expect_report(Files { cabs: saloon_and_van, requests }, "", report)
}

test "several parties may wait for the same cab" with scenarios {
  requests = asking_header + """
    Adams,08:00,Station,Hospital,1,0,
    Baker,08:01,Depot,Market,1,0,van
    Chen,08:02,Hospital,Station,1,1,van
    """
  report = """
    TICK      PARTY  CAB  FROM      PICKUP    AT        DROP-OFF  AT        TO PICKUP  WAITED
    08:00:00  Adams  van  Station   Station   08:00:00  Hospital  08:06:00  0:00:00    0:00:00
    08:06:00  Chen   van  Hospital  Hospital  08:06:00  Station   08:12:30  0:00:00    0:04:00
    08:13:00  Baker  van  Station   Depot     08:17:00  Market    08:22:00  0:04:00    0:16:00

    Served 3 of 3 parties.
    Total time to pickups: 0:04:00
    Longest wait: 0:16:00 (Baker)
    """
  expect_report(Files { cabs: saloon_and_van, requests }, "", report)
}

test "a party gives up the nearer cab so that one who asked for it is served too" with scenarios {
  requests = asking_header + """
    Adams,08:00,Station,Market,1,0,
    Baker,08:00,Depot,Hospital,2,0,van
    """
  report = """
    TICK      PARTY  CAB     FROM     PICKUP   AT        DROP-OFF  AT        TO PICKUP  WAITED
    08:00:00  Adams  saloon  Depot    Station  08:04:00  Market    08:07:00  0:04:00    0:04:00
    08:00:00  Baker  van     Station  Depot    08:04:00  Hospital  08:11:00  0:04:00    0:04:00

    Served 2 of 2 parties.
    Total time to pickups: 0:08:00
    Longest wait: 0:04:00 (Adams)
    """
  expect_report(Files { cabs: saloon_and_van, requests }, "", report)
}

test "the cab that was asked for may go to somebody else first" with scenarios {
  cabs = cab_header + "saloon,Depot,4,0\n"
  requests = asking_header + """
    Adams,07:59:30,Market,Station,1,0,saloon
    Baker,08:00,Depot,Station,1,0,
    """
  report = """
    TICK      PARTY  CAB     FROM     PICKUP  AT        DROP-OFF  AT        TO PICKUP  WAITED
    08:00:00  Baker  saloon  Depot    Depot   08:00:00  Station   08:04:00  0:00:00    0:00:00
    08:04:00  Adams  saloon  Station  Market  08:07:00  Station   08:10:20  0:03:00    0:07:30

    Served 2 of 2 parties.
    Total time to pickups: 0:03:00
    Longest wait: 0:07:30 (Adams)
    """
  expect_report(Files { cabs, requests }, "", report)
}

test "an overdue party still waits for the cab that it asked for" with scenarios {
  requests = asking_header + """
    Adams,08:00,Station,Airport,1,0,
    Baker,08:01,Depot,Market,1,0,van
    Chen,08:15,Depot,Airport,1,0,
    Diaz,08:21,Airport,Station,1,0,
    """
  report = """
    TICK      PARTY  CAB     FROM     PICKUP   AT        DROP-OFF  AT        TO PICKUP  WAITED   OVERDUE
    08:00:00  Adams  van     Station  Station  08:00:00  Airport   08:22:00  0:00:00    0:00:00  -
    08:15:00  Chen   saloon  Depot    Depot    08:15:00  Airport   08:40:00  0:00:00    0:00:00  -
    08:22:00  Baker  van     Airport  Depot    08:48:00  Market    08:53:00  0:26:00    0:47:00  0:19:00
    08:40:00  Diaz   saloon  Airport  Airport  08:40:00  Station   09:03:00  0:00:00    0:19:00  0:17:00

    Served 4 of 4 parties.
    Total time to pickups: 0:26:00
    Longest wait: 0:47:00 (Baker)

    GROUP       SERVED  OVERDUE  MEDIAN   P95      LONGEST
    wheelchair  0       0        -        -        -
    other       4       2        0:00:00  0:47:00  0:47:00
    all         4       2        0:00:00  0:47:00  0:47:00
    """
  expect_report(Files { cabs: saloon_and_van, requests }, "--overdue 120 --waits", report)
}

test "empty cells ask for no cab" with scenarios {
  requests = asking_header + """
    Adams,08:00,Station,Market,1,0,
    Baker,08:00,Depot,Hospital,2,0,
    """
  report = """
    TICK      PARTY  CAB     FROM     PICKUP   AT        DROP-OFF  AT        TO PICKUP  WAITED
    08:00:00  Adams  van     Station  Station  08:00:00  Market    08:03:00  0:00:00    0:00:00
    08:00:00  Baker  saloon  Depot    Depot    08:00:00  Hospital  08:07:00  0:00:00    0:00:00

    Served 2 of 2 parties.
    Total time to pickups: 0:00:00
    Longest wait: 0:00:00 (Adams)
    """
  expect_report(Files { cabs: saloon_and_van, requests }, "", report)
}

test "asking for a cab that isn't in the fleet is refused" with scenarios {
  requests =
    asking_header + "Adams,08:00,Station,Market,1,0,van\nBaker,08:00,Depot,Hospital,2,0,Saloon\n"
  message = `requests:3: asks_for must be a cab in the cabs file, but is "Saloon"`
  expect_refusal(Files { requests }, "", message)
}

const line_break = "a cell has a line break in it, or a stray quote such as a ditto mark"

test "ditto marks are refused, and don't swallow a request or a cab" with scenarios {
  requests = """
    party,called,pickup,destination,seats,wheelchairs,note
    Ann,08:00,Depot,Market,1,0,school
    Bob,08:01,Depot,Market,1,0,"
    Cy,08:02,Depot,Market,1,0,"
    Di,08:03,Depot,Market,1,0,
    """
  cabs = """
    cab,start,seats,wheelchairs,note
    red,Depot,4,0,days
    blue,Depot,4,0,"
    van,Depot,4,1,"
    """
  expect_refusal(Files { requests: "{requests}\n" }, "", "requests:3: {line_break}")
  expect_refusal(Files { cabs: "{cabs}\n" }, "", "cabs:3: {line_break}")
}

test "a line break in the travel table is refused, even in its corner" with scenarios {
  travel = example_travel.replace("from", "\"to\nfrom\"")
  expect_refusal(Files { travel }, "", "travel:1: {line_break}")
}

test "a heading that's slightly off is refused, with the right spelling" with scenarios {
  (heading, title, cell) =
    each(("Asks For", "asks_for", "van"), ("overdue_after\u{200b}", "overdue_after", "0"))
  requests = "{request_header.trim()},{heading}\nAnn,08:00,Depot,Market,1,0,{cell}\n"
  message =
    "requests:1: the heading of column 7 must be exactly \"{title}\", with no invisible characters"
  expect_refusal(Files { requests }, "", message)
}

test "the report says who didn't fit in the cab that they asked for" with scenarios {
  requests = """
    party,called,pickup,destination,seats,wheelchairs,asks_for,asks_for_receipt,note
    Ann,08:00,Depot,Market,1,1,saloon,yes,"side door, 24"" chair"
    """
  report = """
    TICK      PARTY  CAB  FROM     PICKUP  AT        DROP-OFF  AT        TO PICKUP  WAITED
    08:00:00  Ann    van  Station  Depot   08:04:00  Market    08:09:00  0:04:00    0:04:00

    Served 1 of 1 party.
    Total time to pickups: 0:04:00
    Longest wait: 0:04:00 (Ann)

    Not as asked: Ann. There isn't room in saloon.
    """
  expect_report(Files { cabs: saloon_and_van, requests }, "", report)
}

test "they come last, in order of call, and don't include a party that fits no cab" with scenarios {
  requests = asking_header + """
    Ann,08:01,Depot,Market,1,1,saloon
    Bob,08:00,Station,Hospital,4,0,van
    Cy,08:00,Depot,Airport,9,0,van
    Di,08:02,Market,Depot,1,0,van
    """
  report = """
    TICK      PARTY  CAB     FROM     PICKUP   AT        DROP-OFF  AT        TO PICKUP  WAITED
    08:00:00  Bob    saloon  Depot    Station  08:04:00  Hospital  08:10:00  0:04:00    0:04:00
    08:01:00  Ann    van     Station  Depot    08:05:00  Market    08:10:00  0:04:00    0:04:00
    08:10:00  Di     van     Market   Market   08:10:00  Depot     08:15:00  0:00:00    0:08:00

    Served 3 of 4 parties.
    Total time to pickups: 0:08:00
    Longest wait: 0:08:00 (Di)

    GROUP       SERVED  OVERDUE  MEDIAN   P95      LONGEST
    wheelchair  1       0        0:04:00  0:04:00  0:04:00
    other       2       0        0:04:00  0:08:00  0:08:00
    all         3       0        0:04:00  0:08:00  0:08:00

    Not served: Cy. No cab has 9 seats and 0 wheelchair spaces.

    Not as asked: Bob. There isn't room in van.
    Not as asked: Ann. There isn't room in saloon.
    """
  expect_report(Files { cabs: saloon_and_van, requests }, "--waits", report)
}

test "the van that's listed last stays idle in a tie, even if that takes a chain of swaps"
    with scenarios {
  cabs = cab_header + "red,North,4,0\nblue,South,4,0\nvan,North,4,1\n"
  requests = request_header + """
    Ann,08:00,Centre,South,1,0
    Bob,08:00,North,South,1,0
    Cy,08:01,North,Centre,0,1
    """
  report = """
    TICK      PARTY  CAB   FROM   PICKUP  AT        DROP-OFF  AT        TO PICKUP  WAITED
    08:00:00  Ann    blue  South  Centre  08:10:00  South     08:20:00  0:10:00    0:10:00
    08:00:00  Bob    red   North  North   08:00:00  South     08:20:00  0:00:00    0:00:00
    08:01:00  Cy     van   North  North   08:01:00  Centre    08:11:00  0:00:00    0:00:00

    Served 3 of 3 parties.
    Total time to pickups: 0:10:00
    Longest wait: 0:10:00 (Ann)
    """
  expect_report(Files { cabs, requests, travel: north_to_south }, "", report)
}

test "so it does with limits and asks" with scenarios {
  cabs = cab_header + "red,North,4,0\nblue,South,4,0\nvan,North,4,1\nminibus,South,8,0\n"
  requests = asking_header + """
    Ann,08:00,Centre,South,1,0,
    Bob,08:00,North,South,1,0,
    Di,08:00,South,Centre,1,0,minibus
    Cy,08:01,North,Centre,0,1,
    """
  report = """
    TICK      PARTY  CAB      FROM   PICKUP  AT        DROP-OFF  AT        TO PICKUP  WAITED   OVERDUE
    08:00:00  Ann    blue     South  Centre  08:10:00  South     08:20:00  0:10:00    0:10:00  0:00:00
    08:00:00  Bob    red      North  North   08:00:00  South     08:20:00  0:00:00    0:00:00  0:00:00
    08:00:00  Di     minibus  South  South   08:00:00  Centre    08:10:00  0:00:00    0:00:00  0:00:00
    08:01:00  Cy     van      North  North   08:01:00  Centre    08:11:00  0:00:00    0:00:00  0:00:00

    Served 4 of 4 parties.
    Total time to pickups: 0:10:00
    Longest wait: 0:10:00 (Ann)
    """
  expect_report(Files { cabs, requests, travel: north_to_south }, "--overdue 0", report)
}
