// Lays out a replay for the dispatcher: the assignments, a summary, and who wasn't served.
import unicode
import ./clock
import ./dispatch { Ride }
import ./shift { Shift }

pub fn text(shift: Shift, rides: [Ride]) -> Text {
  sections = [assignments(shift, rides), summary(shift, rides), unserved(shift, rides)]
  sections.filter(section => not section.is_empty()).join("\n")
}

fn assignments(shift: Shift, rides: [Ride]) -> Text {
  if rides.is_empty() { return "" }

  var rows: List<List<Text>> = [
    ["TICK", "PARTY", "CAB", "FROM", "PICKUP", "AT", "DROP-OFF", "AT", "TO PICKUP", "WAITED"],
  ]
  for ride in rides {
    party = shift.parties[ride.party]
    rows.push([
      clock.time(ride.sent),
      party.name,
      shift.cabs[ride.cab].name,
      shift.places[ride.origin],
      shift.places[party.pickup],
      clock.time(ride.picked_up),
      shift.places[party.destination],
      clock.time(ride.dropped_off),
      clock.span(time_to_pickup(ride)),
      clock.span(wait(shift, ride)),
    ])
  }

  unicode.format_table(rows, [])
}

fn summary(shift: Shift, rides: [Ride]) -> Text {
  served = "Served {rides.size} of {shift.parties.size.with_noun("party", "parties")}.\n"
  longest = rides.max_by(ride => wait(shift, ride)) else return served
  served
    + "Total time to pickups: {clock.span(rides.sum(time_to_pickup))}\n"
    + "Longest wait: {clock.span(wait(shift, longest))} ({shift.parties[longest.party].name})\n"
}

// A replay only ends with a party unserved if no cab can carry it.
fn unserved(shift: Shift, rides: [Ride]) -> Text {
  served = Set.of(rides.map(ride => ride.party))
  var lines = ""
  for at, party in shift.parties {
    if served.has(at) { continue }
    seats = party.seats.with_noun("seat", "seats")
    spaces = party.wheelchairs.with_noun("wheelchair space", "wheelchair spaces")
    lines.add("Not served: {party.name}. No cab has {seats} and {spaces}.\n")
  }

  lines
}

fn time_to_pickup(ride: Ride) -> Int { ride.picked_up - ride.sent }

fn wait(shift: Shift, ride: Ride) -> Int { ride.picked_up - shift.parties[ride.party].called }
