// Reads the dispatcher's three files. Each function fails with the first `sheet.Mistake` it finds.
import ./clock
import ./sheet { Column, Row, Sheet }
import ./shift { Cab, Limits, Party, Place, Seconds, Shift, max_parties }

// Numbers the names in one column or header, from 0.
type Names { numbers: Map<Text, Size> = Map() }

fn Names.add(edit self, row: Row, name: Str) -> Text {
  if name.is_empty() { fail row.mistake("a name is missing") }
  if name.chars.any(char => char.is_unsafe_to_print()) {
    fail row.mistake("a name has a control character in it")
  }

  if @numbers.has(name) { fail row.mistake("\"{name}\" is listed twice") }
  @numbers[name] = @numbers.size
  name
}

pub type TravelTable { places: Names, times: List<List<Seconds>> }

// The header names the places after a corner cell, which is ignored. Each place has a row, in any
// order, with the seconds from there to each column's place.
pub fn read_travel(text: Str) -> TravelTable {
  table = Sheet.read(text)
  var places = Names {}
  for name in table.header.cells[1..] { _ = places.add(table.header, name) }

  var origins = Names {}, times = List.filled(places.numbers.size, List<Seconds>())
  for row in table.rows {
    origin = origins.add(row, row.cells[0])
    place = places.numbers.get(origin) else fail row.mistake("\"{origin}\" isn't in the header")
    for destination, at in places.numbers {
      times[place].push(travel_time_in(row, at + 1, origin, destination))
    }
  }

  for name, _ in places.numbers {
    if not origins.numbers.has(name) { fail table.header.mistake("\"{name}\" has no row") }
  }

  TravelTable { places, times }
}

const whole_seconds: Text = "a whole number of seconds from 0 to {Seconds.max_value()}"

fn read_seconds(text: Str) -> Seconds? { Seconds.of(try text.parse_digits(10)) }

fn travel_time_in(row: Row, at: Size, origin: Str, destination: Str) -> Seconds {
  if read_seconds(row.cells[at]) is some(seconds) { return seconds }

  column = Column { title: "the time from \"{origin}\" to \"{destination}\"", at }
  fail row.misfit(column, whole_seconds)
}

pub fn TravelTable.read_cabs(self, text: Str) -> List<Cab> {
  table = Sheet.read(text)
  name = table.column("cab")
  start = table.column("start")
  seats = table.column("seats")
  wheelchairs = table.column("wheelchairs")

  var names = Names {}
  table.rows.map(row => Cab {
    name: names.add(row, row.cell(name)),
    start: @place_in(row, start),
    seats: count_in(row, seats),
    wheelchairs: count_in(row, wheelchairs),
  })
}

pub data Requests { parties: List<Party>, has_limit_column: Bool }

pub fn TravelTable.read_requests(
  self,
  text: Str,
  cabs: [Cab],
  max_rows: Size = max_parties,
) -> Requests {
  table = Sheet.read(text)
  name = table.column("party")
  called = table.column("called")
  pickup = table.column("pickup")
  destination = table.column("destination")
  seats = table.column("seats")
  wheelchairs = table.column("wheelchairs")
  overdue_after = table.optional_column("overdue_after")
  asks_for = table.optional_column("asks_for")

  if table.rows.get(max_rows) is some(row) {
    fail row.mistake("a shift can have at most {max_rows.with_noun("request")}")
  }

  var cab_numbers = Map<Text, Size>()
  for at, cab in cabs { cab_numbers[cab.name] = at }

  var names = Names {}
  parties = table.rows.map(row => {
    party = Party {
      name: names.add(row, row.cell(name)),
      called: clock.read(row.cell(called))
        else fail row.misfit(called, "a time such as 08:05 or 08:05:30"),
      pickup: @place_in(row, pickup),
      destination: @place_in(row, destination),
      seats: count_in(row, seats),
      wheelchairs: count_in(row, wheelchairs),
      overdue_after: if overdue_after is some(column) { limit_in(row, column) } else { none },
      asks_for: if asks_for is some(column) { cab_in(row, column, cab_numbers) } else { none },
    }

    if party.seats == 0 and party.wheelchairs == 0 {
      fail row.mistake("a party needs at least one seat or wheelchair space")
    }

    party
  })

  Requests { parties, has_limit_column: overdue_after is not none }
}

// The cabs have to have been read by this table, and the parties by this table with those cabs.
// Parties that called at the same time stay in the order of their file.
pub fn TravelTable.into_shift(
  take self,
  take cabs: List<Cab>,
  requests: Requests,
  limits: Limits,
) -> Shift {
  claim result.cabs == old cabs and result.travel == old @times
  claim result.limits == limits and result.has_limit_column == requests.has_limit_column
  claim keeps_ties(result.parties, requests.parties, (party, other) => party.called < other.called)

  // allow(slow-guard): it's one pass over the input, once in a run.
  Shift {
    places: @places.numbers.keys(),
    travel: @times,
    cabs,
    parties: requests.parties.sorted_by(party => party.called),
    limits,
    has_limit_column: requests.has_limit_column,
  }
}

fn TravelTable.place_in(self, row: Row, column: Column) -> Place {
  @places.numbers.get(row.cell(column)) else fail row.misfit(column, "a place in the travel table")
}

fn count_in(row: Row, column: Column) -> Size {
  if row.cell(column).parse_digits(10) is some(number) and Size.of(number) is some(count) {
    return count
  }

  fail row.misfit(column, "a count such as 0 or 4")
}

fn limit_in(row: Row, column: Column) -> Seconds? {
  if row.cell(column).is_empty() { return none }
  some(read_seconds(row.cell(column)) else fail row.misfit(column, whole_seconds))
}

fn cab_in(row: Row, column: Column, numbers: Map<Text, Size>) -> Size? {
  if row.cell(column).is_empty() { return none }
  some(numbers.get(row.cell(column)) else fail row.misfit(column, "a cab in the cabs file"))
}
