import random
import unicode
import ./samples { asking_header, cab_header, limit_header, random_shift, request_header }
import ./sheet { Mistake }

const travel = "from,A,B\nB,30,5\nA,0,20\n"

fn read_shift(times: Str, cabs: Str, requests: Str) -> Shift {
  table = read_travel(times)
  fleet = table.read_cabs(cabs)
  table.into_shift(fleet, table.read_requests(requests, fleet), Limits {})
}

fn mistake_in(times: Str = travel, cabs: Str = "", requests: Str = "") -> Text {
  _ = read_shift(times, cab_header + cabs, request_header + requests) catch e {
    return "{e.line}: {e.message}"
  }

  "none"
}

test "rows and columns may come in any order, and other columns are ignored" {
  shift = read_shift(
    travel,
    "wheelchairs,driver,seats,start,cab\n1,Ann,3,B,van\n",
    request_header + "late,8:01,A,B,2,0\nz,8:00,B,A,0,1\na,8:00,A,A,1,0\n",
  )

  expect shift.places == ["A", "B"] and shift.travel == [[0, 20], [30, 5]]
  expect shift.cabs == [Cab { name: "van", start: 1, seats: 3, wheelchairs: 1 }]
  expect shift.parties.map(party => party.name) == ["z", "a", "late"]
  expect shift.parties[0]
    == Party { name: "z", called: 28_800, pickup: 1, destination: 0, seats: 0, wheelchairs: 1 }
}

// Writes the rows as CSV, with the columns from `first` on in a random order.
fn shuffled_csv(rows: [List<Text>], first: Size, edit rng: random.Rng) -> Text {
  var columns = List.filled_by(rows[0].size, at => at)
  rng.shuffle(edit columns[first..])
  rows.map(row => columns.map(at => row[at]).join(",")).join("\n")
}

test "a random shift reads back, in any order of rows and columns" (seed: u64) {
  var rng = random.new(seed)
  shift = random_shift(edit rng)
  var parties = shift.parties.filter(party => party.seats + party.wheelchairs > 0)
  rng.shuffle(edit parties)

  var time_rows: List<List<Text>> = [["from"] + shift.places]
  for at, times in shift.travel {
    time_rows.push([shift.places[at]] + times.map(time => "{time}"))
  }

  rng.shuffle(edit time_rows[1..])

  var cab_rows: List<List<Text>> = [["cab", "start", "seats", "wheelchairs"]]
  for cab in shift.cabs {
    cab_rows.push([cab.name, shift.places[cab.start], "{cab.seats}", "{cab.wheelchairs}"])
  }

  var request_rows: List<List<Text>> = [
    ["party", "called", "pickup", "destination", "seats", "wheelchairs"],
  ]
  for party in parties {
    request_rows.push([
      party.name,
      "0:00:{party.called.zero_pad(2)}",
      shift.places[party.pickup],
      shift.places[party.destination],
      "{party.seats}",
      "{party.wheelchairs}",
    ])
  }

  // Parties that called at the same time stay in the order of their file.
  in_order = List
    .filled_by(60, second => second)
    .flat_map(second => parties.filter(party => party.called == second))
  times = shuffled_csv(time_rows, 1, edit rng)
  cabs = shuffled_csv(cab_rows, 0, edit rng)
  requests = shuffled_csv(request_rows, 0, edit rng)
  loaded = read_shift(times, cabs, requests)

  // Places are numbered by the header.
  expect loaded.places.sorted() == shift.places
  numbers = shift.places.map(name => loaded.places.find(name) else panic("a place is missing"))
  expect numbers.map(from => numbers.map(to => loaded.travel[from][to])) == shift.travel
  expect loaded.cabs == shift.cabs.map(cab => Cab { ..cab, start: numbers[cab.start] })
  expect loaded.parties == in_order.map(party => {
    Party { ..party, pickup: numbers[party.pickup], destination: numbers[party.destination] }
  })
}

test "each mistake in the travel table is refused with its line and message" {
  expect mistake_in(",A,A\n") == `1: "A" is listed twice`
  expect mistake_in(",A,\n") == "1: a name is missing"
  expect mistake_in(",A,B\nA,0,1\n") == `1: "B" has no row`
  expect mistake_in(",A\nA,0\nA,0\n") == `3: "A" is listed twice`
  expect mistake_in(",A\nB,0\n") == `2: "B" isn't in the header`

  cell = each("", "-1", "1.5", "4294967296")
  expect mistake_in(",A,B\nA,0,{cell}\nB,0,0\n")
    == `2: the time from "A" to "B" must be a whole number of seconds from 0 to 4294967295, `
      + "but is \"{cell}\""
}

test "each mistake in the cabs file is refused with its line and message" {
  expect mistake_in(cabs: "x,A,4,0\nx,B,4,0") == `3: "x" is listed twice`
  expect mistake_in(cabs: "x\u{1b},A,4,0") == "2: a name has a control character in it"
  expect mistake_in(cabs: "x,a,4,0") == `2: start must be a place in the travel table, but is "a"`
  expect mistake_in(cabs: "x,A,-4,0") == `2: seats must be a count such as 0 or 4, but is "-4"`
  expect mistake_in(cabs: "x,A,4,") == `2: wheelchairs must be a count such as 0 or 4, but is ""`
}

test "each mistake in the requests file is refused with its line and message" {
  expect mistake_in(requests: "p,8:00,A,B,1,0\np,9:00,A,B,1,0") == `3: "p" is listed twice`
  expect mistake_in(requests: "p,8,A,B,1,0")
    == `2: called must be a time such as 08:05 or 08:05:30, but is "8"`
  expect mistake_in(requests: "p,8:00,A,C,1,0")
    == `2: destination must be a place in the travel table, but is "C"`
  expect mistake_in(requests: "p,8:00,A,B,0,0")
    == "2: a party needs at least one seat or wheelchair space"
}

test "a limit is whole seconds, and an empty cell gives none" {
  rows = "p,8:00,A,B,1,0,0\nq,8:00,A,B,1,0, \nr,8:00,A,B,1,0,4294967295\n"
  shift = read_shift(travel, cab_header, limit_header + rows)
  expect shift.parties.map(party => party.overdue_after) == [0, none, Seconds.max_value()]
}

test "the column of limits is noticed even if it's empty" {
  expect read_shift(travel, cab_header, limit_header + "p,8:00,A,B,1,0,\n").has_limit_column
  expect not read_shift(travel, cab_header, request_header + "p,8:00,A,B,1,0\n").has_limit_column
}

test "a second overdue_after column, or a cell that isn't whole seconds, is refused" {
  expect read_shift(travel, cab_header, "overdue_after," + limit_header) fails Mistake {
    line: 1,
    message: `there's more than one column "overdue_after"`,
  }

  cell = each("-1", "-", "1.5", "10:00", "4294967296", "99999999999999999999")
  _ = read_shift(travel, cab_header, limit_header + "p,8:00,A,B,1,0,{cell}\n") catch e {
    expect e.line == 2
      and e.message
        == "overdue_after must be a whole number of seconds from 0 to 4294967295, but is \"{cell}\""
    return
  }

  panic("the limit was accepted")
}

const two_cabs: Text = cab_header + "van,A,4,1\nZoë's car,B,4,0\n"

test "a party asks for a cab by its name, and an empty cell asks for none" {
  rows =
    "p,8:02,A,B,1,0,van\nq,8:01,A,B,1,0, \nr,8:00,A,B,1,0, Zoë's car\u{a0}\ns,8:03,A,B,1,0,van\n"
  shift = read_shift(travel, two_cabs, asking_header + rows)
  expect shift.parties.map(party => party.asks_for) == [1, none, 0, 0]
}

test "a second asks_for column, or a name that isn't exactly a cab's, is refused" {
  expect read_shift(travel, two_cabs, "asks_for," + asking_header) fails Mistake {
    line: 1,
    message: `there's more than one column "asks_for"`,
  }

  cell = each("Van", "va", "0", "A", "Zoë's  car", "Zoe\u{308}'s car")
  _ = read_shift(
    travel,
    two_cabs,
    asking_header + "p,9:00,A,B,1,0,\nq,8:00,A,B,1,0,{cell}\n",
  ) catch e {
    expect e.line == 3 and e.message == "asks_for must be a cab in the cabs file, but is \"{cell}\""
    return
  }

  panic("the name was accepted")
}

// The title's letters in any case, among characters that are neither A to Z nor digits.
fn disguised(title: Str, edit rng: random.Rng) -> Text {
  marks = " _-.?\t\u{a0}\u{ad}\u{200b}\u{200e}\u{feff}\u{301}é\u{212a}\u{663}".char_list()
  var heading = ""
  for letter in title.replace("_", "").char_list().map(char => "{char}") + [""] {
    while rng.chance(0.2) { heading.push_char(marks[rng.below(marks.size)]) }
    heading.add(if rng.chance(0.3) { letter.upper_ascii() } else { letter })
  }

  heading
}

test "a disguised heading is refused, even beside the right one" (seed: u64) {
  var rng = random.new(seed)
  title = each("asks_for", "overdue_after")
  header = each(request_header, asking_header, limit_header)
  heading = disguised(title, edit rng)
  if unicode.trim(heading) == title { return }  // That's no disguise.
  _ = read_shift(travel, two_cabs, "\n{heading},{header}") catch e {
    expect e.line == 2 and e.message.contains("\"{title}\"")
    return
  }

  panic("the heading was accepted")
}

test "a heading that's a letter or a digit off an optional column's is skipped" (seed: u64) {
  var rng = random.new(seed)
  title = each("asks_for_receipt", "asks_for2", "tasks_for", "ask_for", "overdue", "")
  requests = "{disguised(title, edit rng)},{request_header}van,p,8:00,A,B,1,0\n"
  expect read_shift(travel, two_cabs, requests)
    == read_shift(travel, two_cabs, request_header + "p,8:00,A,B,1,0\n")
}

test "a heading that's nearly asks_for is skipped in the cabs file" {
  expect read_shift(travel, "Asks For,{cab_header}x,van,A,4,1\n", request_header).cabs.size == 1
}

test "a requests file with too many rows is refused" {
  table = read_travel(travel)
  two = request_header + "p,8:00,A,B,1,0\nq,8:00,A,B,1,0\n"
  expect table.read_requests(two, [], max_rows: 2).parties.size == 2
  expect table.read_requests(two + "r,8:00,A,B,1,0\n", [], max_rows: 2) fails Mistake {
    line: 4,
    message: "a shift can have at most 2 requests",
  }
}

test "a damaged file is read or refused, and never panics" (which: u8, at: u8, new_char: Char?) {
  var files: List<Text> = [travel, cab_header + "x,A,4,1\n", request_header + "p,8:00,A,B,1,0\n"]
  edit file = files[which % 3]
  cut = at % file.size
  file = if new_char is some(char) { "{file[..cut]}{char}{file[cut + 1..]}" } else { file[..cut] }
  _ = read_shift(files[0], files[1], files[2]) catch Mistake(_) { return }
}
