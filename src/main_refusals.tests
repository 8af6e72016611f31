// The command lines and the files that the command refuses.
import server/scenarios { read_file_bytes, run_command, write_file }
import ./main { Files, example_travel, expect_refusal, refusal, with_files }
import ./samples { asking_header, cab_header, limit_header, request_header }

test "a file that's missing, or is given in another's place, is refused" with scenarios {
  with_files(Files {}, () => {
    expect run_command("cabs requests lost") == refusal("lost: no such file or folder")
    expect run_command("requests cabs travel") == refusal(`requests:1: there's no column "cab"`)
  })
}

test "a tick of no time is refused" with scenarios {
  expect_refusal(Files {}, "--tick 0", "--tick must be at least 1 (see --help)")
}

test "a limit option that isn't whole seconds, or is too long, is refused" with scenarios {
  with_files(Files {}, () => {
    option = each("--overdue", "--wheelchair-overdue")
    expect run_command("cabs requests travel {option} {each("-1", "4294967296")}")
      == refusal("{option} must be from 0 to 4294967295 (see --help)")
    expect run_command("cabs requests travel {option} {each("1.5", "10:00")}")
      == refusal("{option} has to be an integer (see --help)")
    expect run_command("cabs requests travel {option} 4294967295").exit_code == 0
  })
}

test "a bad cell is refused with its file and line, and nothing is assigned" with scenarios {
  requests = request_header + "a,8:00,Depot,Market,1,0\nb,8:00,Moon,Depot,1,0\n"
  message = `requests:3: pickup must be a place in the travel table, but is "Moon"`
  expect_refusal(Files { requests }, "", message)
}

test "if all three files have mistakes, just the travel table's is reported" with scenarios {
  cabs = cab_header + "red,Moon,4,0\n"
  requests = request_header + "Ann,8,Depot,Market,1,0\n"
  travel = "from,Depot,Market\nDepot,0,300\nMarket,,0\n"
  message = `travel:3: the time from "Market" to "Depot" must be a whole number of seconds from 0 to 4294967295, but is ""`
  expect_refusal(Files { cabs, requests, travel }, "", message)
}

test "an overdue_after cell that isn't whole seconds is refused" with scenarios {
  requests = limit_header + "a,8:00,Depot,Market,1,0,600\nb,8:01,Market,Depot,1,0,10:00\n"
  message = `requests:3: overdue_after must be a whole number of seconds from 0 to 4294967295, but is "10:00"`
  expect_refusal(Files { requests }, "", message)
}

test "asking for a cab that isn't in the fleet is refused" with scenarios {
  requests =
    asking_header + "Adams,08:00,Station,Market,1,0,van\nBaker,08:00,Depot,Hospital,2,0,Saloon\n"
  message = `requests:3: asks_for must be a cab in the cabs file, but is "Saloon"`
  expect_refusal(Files { requests }, "", message)
}

test "a heading that's slightly off is refused, with the right spelling" with scenarios {
  (heading, title, cell) =
    each(("Asks For", "asks_for", "van"), ("overdue_after\u{200b}", "overdue_after", "0"))
  requests = "{request_header.trim()},{heading}\nAnn,08:00,Depot,Market,1,0,{cell}\n"
  message =
    "requests:1: the heading of column 7 must be exactly \"{title}\", with no invisible characters"
  expect_refusal(Files { requests }, "", message)
}

const line_break = "a cell has a line break in it, or a stray quote such as a ditto mark"

test "ditto marks are refused, and don't swallow a request or a cab" with scenarios {
  requests = """
    party,called,pickup,destination,seats,wheelchairs,note
    Ann,08:00,Depot,Market,1,0,school
    Bob,08:01,Depot,Market,1,0,"
    Cy,08:02,Depot,Market,1,0,"
    Di,08:03,Depot,Market,1,0,
    """
  cabs = """
    cab,start,seats,wheelchairs,note
    red,Depot,4,0,days
    blue,Depot,4,0,"
    van,Depot,4,1,"
    """
  expect_refusal(Files { requests: "{requests}\n" }, "", "requests:3: {line_break}")
  expect_refusal(Files { cabs: "{cabs}\n" }, "", "cabs:3: {line_break}")
}

test "a line break in the travel table is refused, even in its corner" with scenarios {
  travel = example_travel.replace("from", "\"to\nfrom\"")
  expect_refusal(Files { travel }, "", "travel:1: {line_break}")
}

test "a byte that isn't UTF-8 is refused, such as an accent that an old spreadsheet saved"
    with scenarios {
  with_files(Files {}, () => {
    good = request_header + "Zoë,8:00,Depot,Market,1,0\r\n\r\n"
    latin1_e: List<u8> = [0xe9]
    write_file("requests", concat([good, "Jos", latin1_e, ",8:00,Depot,Market,1,0\r\n"]))
    expect run_command("cabs requests travel") == refusal("requests:4: this line isn't UTF-8 text")
  })
}

test "whichever byte is damaged, a refusal names a file and a line" (which: u8, at: u8, byte: u8)
    with scenarios {
  with_files(Files {}, () => {
    names = ["cabs", "requests", "travel"]
    var damaged = read_file_bytes(names[which % 3]) else panic("the example is missing")
    damaged[at % damaged.size] = byte
    write_file(names[which % 3], damaged)

    outcome = run_command("cabs requests travel")
    if outcome.exit_code == 0 { return }
    expect outcome.exit_code == 2 and outcome.stdout == ""
    expect outcome.stderr.split(':').list() is ["cabs", file, line, _, ..]
      and names.has(file.trim())
      and line.to_int() is some(1..=8)
  })
}
