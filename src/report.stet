// Lays out a replay for the dispatcher: the assignments, a summary, the waits, who wasn't served
// and who didn't get the cab that they asked for.
import unicode
import ./clock
import ./dispatch { Ride }
import ./rules
import ./shift { Shift }
import ./wording

// Every name can be looked up, and no time is negative or too long to add up.
spec fn is_printable(shift: Shift, rides: [Ride]) -> Bool {
  rules.everyone_fits(shift, rides)
    and rules.times_run_forward(shift, rides)
    and rules.follows_the_table(shift, rides)
    and rides.size <= shift.parties.size
}

pub fn text(shift: Shift, rides: [Ride], shows_waits: Bool = false) -> Text {
  proved require is_printable(shift, rides), rules.nobody_is_forgotten(shift, rides)
  claim terminates
  claim never panics

  spec above = if rides.is_empty() {
    []
  } else {
    unicode.format_table(table_rows(shift, rides), []) + "\n"
  }

  spec waits = if shows_waits {
    "\n" + unicode.format_table(wait_rows(shift, rides), [])
  } else {
    []
  }

  spec below =
    wording.paragraph(wording.unserved(shift)) + wording.paragraph(wording.not_as_asked(shift))
  claim result == above + summary(shift, rides) + waits + below

  var report = ""
  if not rides.is_empty() {
    report = unicode.format_table(table_rows(shift, rides), []) + "\n"
  }

  report.add(summary(shift, rides))
  if shows_waits {
    report.add("\n" + unicode.format_table(wait_rows(shift, rides), []))
  }

  report.add(paragraph(unserved(shift, rides)))
  report.add(paragraph(not_as_asked(shift, rides)))
  report
}

fn paragraph(lines: Str) -> Text {
  if lines.is_empty() { "" } else { "\n{lines}" }
}

// Returns a header, and then a row for each ride.
fn table_rows(shift: Shift, rides: [Ride]) -> List<List<Text>> {
  claim result.size == rides.size + 1
  claim every at, ride in rides { wording.is_row(shift, ride, result[at + 1]) }

  var rows: List<List<Text>> = [
    ["TICK", "PARTY", "CAB", "FROM", "PICKUP", "AT", "DROP-OFF", "AT", "TO PICKUP", "WAITED"],
  ]
  if shift.has_limits() { rows[0].push("OVERDUE") }
  for ride in rides {
    party = shift.parties[ride.party]
    var cells: List<Text> = [
      clock.time(ride.sent),
      party.name,
      shift.cabs[ride.cab].name,
      shift.places[ride.origin],
      shift.places[party.pickup],
      clock.time(ride.picked_up),
      shift.places[party.destination],
      clock.time(ride.dropped_off),
      clock.span(time_to_pickup(ride)),
      clock.span(wait(shift, ride)),
    ]
    if shift.has_limits() {
      cells.push(span_or_dash(shift.overdue_by(ride.party, ride.sent)))
    }

    rows.push(cells)
  }

  rows
}

fn span_or_dash(seconds: Int?) -> Text { clock.span(seconds else return "-") }

fn summary(shift: Shift, rides: [Ride]) -> Text {
  claim wording.is_summary(shift, rides, result)

  served =
    "Served {rides.size.with_commas()} of {shift.parties.size.with_noun("party", "parties")}.\n"
  longest = rides.max_by(ride => wait(shift, ride)) else return served
  served
    + "Total time to pickups: {clock.span(rides.sum(time_to_pickup))}\n"
    + "Longest wait: {clock.span(wait(shift, longest))} ({shift.parties[longest.party].name})\n"
}

// Returns a header, and then a row for each group of parties.
fn wait_rows(shift: Shift, rides: [Ride]) -> List<List<Text>> {
  proved require rules.times_run_forward(shift, rides), rides.size <= shift.parties.size
  claim wording.is_wait_table(shift, rides, result)
  claim never panics

  [
    ["GROUP", "SERVED", "OVERDUE", "MEDIAN", "P95", "LONGEST"],
    wait_row(shift, "wheelchair", rides.filter(ride => shift.parties[ride.party].wheelchairs > 0)),
    wait_row(shift, "other", rides.filter(ride => shift.parties[ride.party].wheelchairs == 0)),
    wait_row(shift, "all", rides),
  ]
}

fn wait_row(shift: Shift, group: Str, rides: [Ride]) -> List<Text> {
  proved require rules.times_run_forward(shift, rides), rides.size <= shift.parties.size
  claim wording.is_wait_row(shift, group, rides, result)
  claim never panics

  overdue = rides.count(ride => shift.overdue_by(ride.party, ride.sent) is not none)
  waits = rides.map(ride => wait(shift, ride)).sorted()
  cells: List<Text> = [
    group,
    rides.size.with_commas(),
    overdue.with_commas(),
    span_or_dash(percentile(waits, 50)),
    span_or_dash(percentile(waits, 95)),
    span_or_dash(percentile(waits, 100)),
  ]

  spec unsorted = rides.map(ride => wording.waited(shift, ride))
  proof order_is_ignored(waits, unsorted, (waits.size + 1) / 2, cells[3])
  proof order_is_ignored(waits, unsorted, waits.size - waits.size / 20, cells[4])
  proof order_is_ignored(waits, unsorted, waits.size, cells[5])
  cells
}

// Returns the wait that's so far along the sorted list, rounding up, or none if it's empty.
fn percentile(waits: [Int], percent: Int) -> Int? {
  proved require waits.is_sorted(), 1 <= percent <= 100
  claim (result is none) == waits.is_empty()
  claim if result is some(wait) {
    waits.has(wait) and wording.has_number(waits, wait, (waits.size * percent + 99) / 100)
  }

  if waits.is_empty() { none } else { waits[(waits.size * percent).ceil_div(100) - 1] }
}

proof fn order_is_ignored(sorted: [Int], waits: [Int], number: Int, cell: [u8]) {
  require is_permutation(sorted, waits), wording.shows_wait(sorted, number, cell)
  claim wording.shows_wait(waits, number, cell)
}

// A replay only ends with a party unserved if no cab can carry it.
fn unserved(shift: Shift, rides: [Ride]) -> Text {
  proved require rules.everyone_fits(shift, rides), rules.nobody_is_forgotten(shift, rides)
  claim result == wording.unserved(shift)

  served = Set.of(rides.map(ride => ride.party))
  var lines = ""
  for at, party in shift.parties {
    invariant lines == shift.parties[..at].flat_map(other => wording.unserved_line(shift, other))

    if served.has(at) { continue }
    seats = party.seats.with_noun("seat", "seats")
    spaces = party.wheelchairs.with_noun("wheelchair space", "wheelchair spaces")
    lines.add("Not served: {party.name}. No cab has {seats} and {spaces}.\n")
  }

  lines
}

fn not_as_asked(shift: Shift, rides: [Ride]) -> Text {
  proved require rules.everyone_fits(shift, rides), rules.nobody_is_forgotten(shift, rides)
  claim result == wording.not_as_asked(shift)

  served = Set.of(rides.map(ride => ride.party))
  var lines = ""
  for at, party in shift.parties {
    invariant lines
      == shift.parties[..at].flat_map(other => wording.not_as_asked_line(shift, other))

    if party.asks_for is some(cab) and shift.promised_cab(at) is none and served.has(at) {
      lines.add("Not as asked: {party.name}. There isn't room in {shift.cabs[cab].name}.\n")
    }
  }

  lines
}

fn time_to_pickup(ride: Ride) -> Int { ride.picked_up - ride.sent }

fn wait(shift: Shift, ride: Ride) -> Int { ride.picked_up - shift.parties[ride.party].called }
