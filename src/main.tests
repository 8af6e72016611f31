// These tests run the real main on a simulated machine.
import server/scenarios { CommandResult, read_file_bytes, run_command, start_command, write_file }

const example_cabs: [u8] = embed "../example/cabs.csv"
const example_requests: [u8] = embed "../example/requests.csv"
const example_travel: [u8] = embed "../example/travel.csv"
const example_report: [u8] = embed "../example/report.txt"

const request_header = "party,called,pickup,destination,seats,wheelchairs\n"
const limit_header = "party,called,pickup,destination,seats,wheelchairs,overdue_after\n"

fn with_example(scene: fn()) {
  scenarios.run(main, autostart: false, () => {
    write_file("cabs", example_cabs)
    write_file("requests", example_requests)
    write_file("travel", example_travel)
    scene()
  })
}

fn refusal(message: Str) -> CommandResult {
  CommandResult { exit_code: 2, stderr: "cabs: {message}\n" }
}

test "the example" with scenarios {
  with_example(() => {
    expect run_command("cabs requests travel")
      == CommandResult { stdout: example_report.utf8_lossy() }
  })
}

test "--tick sets when cabs are sent, and a shift may run past midnight" with scenarios {
  with_example(() => {
    write_file("requests", request_header + "Owl,23:56,Market,Depot,0,1\n")
    expect run_command("cabs requests travel --tick 300").stdout.lines() == [
      "TICK      PARTY  CAB  FROM     PICKUP  AT        DROP-OFF  AT        TO PICKUP  WAITED",
      "24:00:00  Owl    van  Station  Market  24:03:00  Depot     24:08:00  0:03:00    0:07:00",
      "",
      "Served 1 of 1 party.",
      "Total time to pickups: 0:03:00",
      "Longest wait: 0:07:00 (Owl)",
    ]
  })
}

test "the latest calls, the longest drives and the longest tick" with scenarios {
  with_example(() => {
    write_file("travel", "from,A\nA,4294967295\n")
    write_file("cabs", "cab,start,seats,wheelchairs\nx,A,1,0\n")
    write_file("requests", request_header + "p,1193046:28:15,A,A,1,0\nq,1193046:28:15,A,A,1,0\n")
    expect run_command("cabs requests travel --tick 4294967295").stdout.lines()[4..] == [
      "Served 2 of 2 parties.",
      "Total time to pickups: 2386092:56:30",
      "Longest wait: 3579139:24:45 (q)",
    ]
  })
}

test "a shift with no requests" with scenarios {
  with_example(() => {
    write_file("requests", request_header)
    expect run_command("cabs requests travel")
      == CommandResult { stdout: "Served 0 of 0 parties.\n" }
  })
}

test "bad input is reported with its file and line, and nothing is assigned" with scenarios {
  with_example(() => {
    expect run_command("cabs requests lost") == refusal("lost: no such file or folder")
    expect run_command("requests cabs travel") == refusal(`requests:1: there's no column "cab"`)
    expect run_command("cabs requests travel --tick 0")
      == refusal("--tick must be at least 1 (see --help)")

    write_file("requests", request_header + "a,8:00,Depot,Market,1,0\nb,8:00,Moon,Depot,1,0\n")
    expect run_command("cabs requests travel")
      == refusal(`requests:3: pickup must be a place in the travel table, but is "Moon"`)
  })
}

test "so is a limit that isn't whole seconds, or is too long" with scenarios {
  with_example(() => {
    option = each("--overdue", "--wheelchair-overdue")
    expect run_command("cabs requests travel {option} {each("-1", "4294967296")}")
      == refusal("{option} must be from 0 to 4294967295 (see --help)")
    expect run_command("cabs requests travel {option} {each("1.5", "10:00")}")
      == refusal("{option} has to be an integer (see --help)")
    expect run_command("cabs requests travel {option} 4294967295").exit_code == 0

    write_file(
      "requests",
      limit_header + "a,8:00,Depot,Market,1,0,600\nb,8:01,Market,Depot,1,0,10:00\n",
    )
    expect run_command("cabs requests travel") == refusal(
      `requests:3: overdue_after must be a whole number of seconds from 0 to 4294967295, but is "10:00"`
    )
  })
}

test "so is a byte that isn't UTF-8, such as an accent that an old spreadsheet saved"
    with scenarios {
  with_example(() => {
    good = request_header + "Zoë,8:00,Depot,Market,1,0\r\n\r\n"
    latin1_e: List<u8> = [0xe9]
    write_file("requests", concat([good, "Jos", latin1_e, ",8:00,Depot,Market,1,0\r\n"]))
    expect run_command("cabs requests travel") == refusal("requests:4: this line isn't UTF-8 text")
  })
}

test "whichever byte is damaged, a refusal names a file and a line" (which: u8, at: u8, byte: u8)
    with scenarios {
  with_example(() => {
    names = ["cabs", "requests", "travel"]
    var damaged = read_file_bytes(names[which % 3]) else panic("the example is missing")
    damaged[at % damaged.size] = byte
    write_file(names[which % 3], damaged)

    outcome = run_command("cabs requests travel")
    if outcome.exit_code == 0 { return }
    expect outcome.exit_code == 2 and outcome.stdout == ""
    expect outcome.stderr.split(':').list() is ["cabs", file, line, _, ..]
      and names.has(file.trim())
      and line.to_int() is some(1..=8)
  })
}

test "output that's lost is reported" with scenarios {
  with_example(() => {
    process = start_command("cabs requests travel")
    process.close_output()
    expect process.wait_for_exit(1m) == 3
  })
}
