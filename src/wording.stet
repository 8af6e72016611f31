// What the report has to say, stated over the shift and its rides. Only claims use these, and they
// share no function with the code that they judge.
import ./dispatch { Ride }
import ./rules
import ./shift { Cab, Party, Shift }

pub spec fn span(seconds: Int) -> [u8] {
  minutes = seconds / 60
  signed_decimal(minutes / 60)
    + ":"
    + zero_padded(minutes % 60, 2)
    + ":"
    + zero_padded(seconds % 60, 2)
}

pub spec fn time(seconds: Int) -> [u8] { span(seconds).pad_start(8, '0') }

pub spec fn waited(shift: Shift, ride: Ride) -> Int {
  ride.picked_up - (shift.parties.get(ride.party)?.called else 0)
}

pub spec fn is_row(shift: Shift, ride: Ride, cells: [Text]) -> Bool {
  cells.size == (if shows_overdue(shift) { 11 } else { 10 })
    and shift.parties.get(ride.party) is some(party)
    and shift.cabs.get(ride.cab) is some(cab)
    and cells[0] == time(ride.sent)
    and cells[1] == party.name
    and cells[2] == cab.name
    and shift.places.get(ride.origin) == cells[3]
    and shift.places.get(party.pickup) == cells[4]
    and cells[5] == time(ride.picked_up)
    and shift.places.get(party.destination) == cells[6]
    and cells[7] == time(ride.dropped_off)
    and cells[8] == span(ride.picked_up - ride.sent)
    and cells[9] == span(waited(shift, ride))
    and (cells.size == 10 or cells[10] == overdue_cell(shift, ride))
}

pub spec fn shows_overdue(shift: Shift) -> Bool {
  not (shift.limits.general is none
    and shift.limits.wheelchair is none
    and not shift.has_limit_column)
}

spec fn overdue_cell(shift: Shift, ride: Ride) -> [u8] {
  if rules.due_at(shift, ride.party) is some(due) and due <= ride.sent {
    span(ride.sent - due)
  } else {
    "-"
  }
}

pub spec fn is_summary(shift: Shift, rides: [Ride], text: [u8]) -> Bool {
  served = "Served "
    + decimal_with_commas(rides.size)
    + " of "
    + counted(shift.parties.size, "party", "parties")
    + ".\n"
  if rides.is_empty() { return text == served }

  total = "Total time to pickups: " + span(rides.sum(ride => ride.picked_up - ride.sent)) + "\n"
  any longest in rides {
    (every ride in rides { waited(shift, ride) <= waited(shift, longest) })
      and shift.parties.get(longest.party) is some(party)
      and text
        == served
          + total
          + "Longest wait: "
          + span(waited(shift, longest))
          + " ("
          + party.name
          + ")\n"
  }
}

// The rows of the table of waits, after its header.
pub spec fn is_wait_table(shift: Shift, rides: [Ride], rows: [List<Text>]) -> Bool {
  rows.size == 4
    and is_wait_row(shift, "wheelchair", rides.filter(ride => needs_space(shift, ride)), rows[1])
    and is_wait_row(shift, "other", rides.filter(ride => not needs_space(shift, ride)), rows[2])
    and is_wait_row(shift, "all", rides, rows[3])
}

spec fn needs_space(shift: Shift, ride: Ride) -> Bool {
  shift.parties.get(ride.party) is some(party) and party.wheelchairs >= 1
}

pub spec fn is_wait_row(shift: Shift, group: [u8], rides: [Ride], cells: [Text]) -> Bool {
  waits = rides.map(ride => waited(shift, ride))
  cells.size == 6
    and cells[0] == group
    and cells[1] == decimal_with_commas(rides.size)
    and cells[2]
      == decimal_with_commas(rides.count(ride => rules.is_overdue(shift, ride.party, ride.sent)))
    and shows_wait(waits, (waits.size + 1) / 2, cells[3])
    and shows_wait(waits, waits.size - waits.size / 20, cells[4])
    and shows_wait(waits, waits.size, cells[5])
}

// The cell has the wait with this number, counting the shortest as 1.
pub spec fn shows_wait(waits: [Int], number: Int, cell: [u8]) -> Bool {
  if waits.is_empty() { return cell == "-" }
  any wait in waits { has_number(waits, wait, number) and cell == span(wait) }
}

pub spec fn has_number(waits: [Int], wait: Int, number: Int) -> Bool {
  waits.count(other => other < wait) < number <= waits.count(other => other <= wait)
}

// This goes by the fleet, where the report goes by the rides, so it says that "No cab has" is true.
pub spec fn unserved(shift: Shift) -> [u8] {
  shift.parties.flat_map(party => unserved_line(shift, party))
}

pub spec fn unserved_line(shift: Shift, party: Party) -> [u8] {
  if shift.cabs.any(cab => fits_in(party, cab)) { return [] }

  "Not served: "
    + party.name
    + ". No cab has "
    + counted(party.seats, "seat", "seats")
    + " and "
    + counted(party.wheelchairs, "wheelchair space", "wheelchair spaces")
    + ".\n"
}

// This too goes by the fleet, so it says that "There isn't room" is true.
pub spec fn not_as_asked(shift: Shift) -> [u8] {
  shift.parties.flat_map(party => not_as_asked_line(shift, party))
}

pub spec fn not_as_asked_line(shift: Shift, party: Party) -> [u8] {
  if party.asks_for is some(at)
      and shift.cabs.get(at) is some(asked)
      and not fits_in(party, asked)
      and shift.cabs.any(cab => fits_in(party, cab)) {
    "Not as asked: " + party.name + ". There isn't room in " + asked.name + ".\n"
  } else {
    []
  }
}

// A served party that asked for a cab either rides in it or is listed, and never both.
pub proof fn no_swap_is_silent(shift: Shift, step: dispatch.Step) {
  claim every ride in dispatch.replay(shift, step) {
    if shift.parties.get(ride.party) is some(party) and party.asks_for is some(asked) {
      (ride.cab == asked) == not_as_asked_line(shift, party).is_empty()
    }
  }
}

// A blank line comes before these lines, if there are any.
pub spec fn paragraph(lines: [u8]) -> [u8] {
  if lines.is_empty() { [] } else { "\n" + lines }
}

spec fn fits_in(party: Party, cab: Cab) -> Bool {
  cab.seats >= party.seats and cab.wheelchairs >= party.wheelchairs
}

spec fn counted(count: Int, one: [u8], many: [u8]) -> [u8] {
  decimal_with_commas(count) + " " + if count == 1 { one } else { many }
}
