// These tests run the real main on a simulated machine. So do those in the main_*.tests files,
// which have a topic each and use the helpers here.
import server/scenarios { CommandResult, run_command, start_command, write_file }
import ./samples { cab_header, request_header }

const example_cabs: Str = embed "../example/cabs.csv"
const example_requests: Str = embed "../example/requests.csv"
pub const example_travel: Str = embed "../example/travel.csv"
const example_report: Str = embed "../example/report.txt"
const overdue_report: Str = embed "../example/overdue-report.txt"
const asking_requests: Str = embed "../example/asking-requests.csv"
const asking_report: Str = embed "../example/asking-report.txt"

// What's in the three files. Any that a test leaves out is the example's.
pub data Files {
  cabs: Text = example_cabs,
  requests: Text = example_requests,
  travel: Text = example_travel,
}

// Runs the scene on a machine that has the files, under the names cabs, requests and travel.
pub fn with_files(files: Files, scene: fn()) {
  scenarios.run(main, autostart: false, () => {
    write_file("cabs", files.cabs)
    write_file("requests", files.requests)
    write_file("travel", files.travel)
    scene()
  })
}

fn expect_result(files: Files, options: Str, wanted: CommandResult) {
  with_files(files, () => {
    expect run_command("cabs requests travel {options}") == wanted
  })
}

// The report is given without its last line break.
pub fn expect_report(files: Files, options: Str, report: Str) {
  expect_result(files, options, CommandResult { stdout: "{report}\n" })
}

pub fn refusal(message: Str) -> CommandResult {
  CommandResult { exit_code: 2, stderr: "cabs: {message}\n" }
}

pub fn expect_refusal(files: Files, options: Str, message: Str) {
  expect_result(files, options, refusal(message))
}

test "README.md's first example prints the report that it shows" with scenarios {
  expect_result(Files {}, "", CommandResult { stdout: example_report })
}

test "README.md's example with a limit prints the report that it shows" with scenarios {
  expect_result(Files {}, "--overdue 300 --waits", CommandResult { stdout: overdue_report })
}

test "README.md's example with asks prints the report that it shows" with scenarios {
  expect_result(Files { requests: asking_requests }, "", CommandResult { stdout: asking_report })
}

test "--waits adds its table between the summary and those who weren't served" with scenarios {
  waits = """
    GROUP       SERVED  OVERDUE  MEDIAN   P95      LONGEST
    wheelchair  1       0        0:06:00  0:06:00  0:06:00
    other       4       0        0:04:00  0:19:00  0:19:00
    all         5       0        0:04:30  0:19:00  0:19:00
    """
  report = example_report.replace("Not served", "{waits}\n\nNot served")
  expect_result(Files {}, "--waits", CommandResult { stdout: report })
}

test "--tick sets when cabs are sent, and a shift may run past midnight" with scenarios {
  requests = request_header + "Owl,23:56,Market,Depot,0,1\n"
  report = """
    TICK      PARTY  CAB  FROM     PICKUP  AT        DROP-OFF  AT        TO PICKUP  WAITED
    24:00:00  Owl    van  Station  Market  24:03:00  Depot     24:08:00  0:03:00    0:07:00

    Served 1 of 1 party.
    Total time to pickups: 0:03:00
    Longest wait: 0:07:00 (Owl)
    """
  expect_report(Files { requests }, "--tick 300", report)
}

test "the latest calls, the longest drives and the longest tick don't overflow" with scenarios {
  files = Files {
    cabs: cab_header + "x,A,1,0\n",
    requests: request_header + "p,1193046:28:15,A,A,1,0\nq,1193046:28:15,A,A,1,0\n",
    travel: "from,A\nA,4294967295\n",
  }

  with_files(files, () => {
    expect run_command("cabs requests travel --tick 4294967295").stdout.lines()[4..] == [
      "Served 2 of 2 parties.",
      "Total time to pickups: 2386092:56:30",
      "Longest wait: 3579139:24:45 (q)",
    ]
  })
}

test "a shift with no requests gets a report of one line" with scenarios {
  expect_report(Files { requests: request_header }, "", "Served 0 of 0 parties.")
}

test "with no cabs, the parties are all listed as not served, in order of call" with scenarios {
  cabs = cab_header
  requests = request_header + "Ann,08:01,Depot,Market,1,0\nBob,08:00,Depot,Market,0,1\n"
  report = """
    Served 0 of 2 parties.

    GROUP       SERVED  OVERDUE  MEDIAN  P95  LONGEST
    wheelchair  0       0        -       -    -
    other       0       0        -       -    -
    all         0       0        -       -    -

    Not served: Bob. No cab has 0 seats and 1 wheelchair space.
    Not served: Ann. No cab has 1 seat and 0 wheelchair spaces.
    """
  expect_report(Files { cabs, requests }, "--waits", report)
}

test "in a long queue, the nearest go first and the farthest is still served" with scenarios {
  cabs = cab_header + "red,Depot,4,0\nblue,Market,4,0\n"
  requests = request_header + """
    Ann,07:51,Hospital,Depot,1,0
    Bob,07:52,Airport,Market,1,0
    Cy,07:53,Market,Station,1,0
    Di,07:54,Station,Hospital,1,0
    Ed,07:55,Depot,Market,1,0
    Flo,07:56,Market,Depot,1,0
    Gus,07:57,Station,Depot,1,0
    """
  report = """
    TICK      PARTY  CAB   FROM      PICKUP    AT        DROP-OFF  AT        TO PICKUP  WAITED
    08:00:00  Cy     blue  Market    Market    08:00:00  Station   08:03:20  0:00:00    0:07:00
    08:00:00  Ed     red   Depot     Depot     08:00:00  Market    08:05:00  0:00:00    0:05:00
    08:10:00  Di     blue  Station   Station   08:10:00  Hospital  08:16:00  0:00:00    0:16:00
    08:10:00  Flo    red   Market    Market    08:10:00  Depot     08:15:00  0:00:00    0:14:00
    08:20:00  Ann    blue  Hospital  Hospital  08:20:00  Depot     08:27:00  0:00:00    0:29:00
    08:20:00  Gus    red   Depot     Station   08:24:00  Depot     08:28:00  0:04:00    0:27:00
    08:30:00  Bob    red   Depot     Airport   08:55:00  Market    09:16:00  0:25:00    1:03:00

    Served 7 of 7 parties.
    Total time to pickups: 0:29:00
    Longest wait: 1:03:00 (Bob)
    """
  expect_report(Files { cabs, requests }, "--tick 600", report)
}

test "files are read as a spreadsheet saves them, with their columns in any order" with scenarios {
  cabs = "\u{feff}wheelchairs,driver,seats,start,cab\r\n1,Pat,3, Town Hall ,van\r\n,,,,\r\n"
  requests = "called,party,destination,pickup,wheelchairs,seats\r\n25:10,Owl,Town Hall,Depot,1,0\r\n\r\n23:56:30, \"Smith, J\" ,Depot,Town Hall\u{a0},0,2\r\n"
  travel = ",Town Hall,Depot\r\nDepot,600,0\r\nTown Hall,90,420\r\n"
  report = """
    TICK      PARTY     CAB  FROM       PICKUP     AT        DROP-OFF   AT        TO PICKUP  WAITED
    24:00:00  Smith, J  van  Town Hall  Town Hall  24:01:30  Depot      24:08:30  0:01:30    0:05:00
    25:10:00  Owl       van  Depot      Depot      25:10:00  Town Hall  25:20:00  0:00:00    0:00:00

    Served 2 of 2 parties.
    Total time to pickups: 0:01:30
    Longest wait: 0:05:00 (Smith, J)
    """
  expect_report(Files { cabs, requests, travel }, "--tick 300", report)
}

test "output that's lost is reported" with scenarios {
  with_files(Files {}, () => {
    process = start_command("cabs requests travel")
    process.close_output()
    expect process.wait_for_exit(1m) == 3
  })
}
