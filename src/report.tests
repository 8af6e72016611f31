import random
import ./dispatch { Step }
import ./samples { cab_at, call, due_time, each_mixture, random_shift, street }
import ./shift { Limits }

fn report_lines(shift: Shift, shows_waits: Bool = false) -> List<Text> {
  text(shift, dispatch.replay(shift, 60), shows_waits).lines().map(line => copy line)
}

test "every party that wasn't served is listed, with what it needs" {
  parties = [
    call(0, 0, 1, seats: 5),
    call(0, 0, 1),
    call(10, 0, 1, seats: 0, wheelchairs: 1),
    call(20, 0, 1, seats: 1, wheelchairs: 2),
  ]

  expect report_lines(street([cab_at(1)], parties))[2..] == [
    "",
    "Served 1 of 4 parties.",
    "Total time to pickups: 0:01:40",
    "Longest wait: 0:01:40 (party1)",
    "",
    "Not served: party0. No cab has 5 seats and 0 wheelchair spaces.",
    "Not served: party2. No cab has 0 seats and 1 wheelchair space.",
    "Not served: party3. No cab has 1 seat and 2 wheelchair spaces.",
  ]
}

test "with no cabs, there's no table and no longest wait" {
  expect report_lines(street([], [call(0, 0, 1)])) == [
    "Served 0 of 1 party.",
    "",
    "Not served: party0. No cab has 1 seat and 0 wheelchair spaces.",
  ]
}

test "the longest wait needn't be the first ride, the last or the longest drive" {
  parties = [call(0, 1, 4), call(1, 4, 3), call(900, 1, 0)]
  expect report_lines(street([cab_at(0)], parties)).last() == "Longest wait: 0:06:59 (party1)"
}

test "of two equally long waits, the one that's listed first is named" {
  shift = street([cab_at(0)], [call(0, 1, 0), call(600, 1, 0)])
  expect report_lines(shift).last() == "Longest wait: 0:01:40 (party0)"
}

test "both counts in the summary are written the same way" {
  parties = List.filled_by(1001, at => call(u32(at * 60), 0, 0, seats: if at == 0 { 5 } else { 1 }))
  expect report_lines(street([cab_at(0)], parties))[1002] == "Served 1,000 of 1,001 parties."
}

test "either limit option or the column adds OVERDUE, even if it applies to nobody" {
  plain = street([cab_at(0)], [call(1, 1, 0)])
  (shift, cell) = each(
    (Shift { ..plain, limits: Limits { general: 0 } }, "0:00:59"),
    (Shift { ..plain, limits: Limits { general: 59 } }, "0:00:00"),
    (Shift { ..plain, limits: Limits { general: 60 } }, "-"),  // It falls due as the cab drives.
    (Shift { ..plain, limits: Limits { wheelchair: 0 } }, "-"),
    (Shift { ..plain, has_limit_column: true }, "-"),
  )

  expect report_lines(shift)[..2]
    == [report_lines(plain)[0] + "   OVERDUE", report_lines(plain)[1] + "  {cell}"]
}

test "the waits have all three rows, even if nobody is served" {
  expect report_lines(street([], [call(0, 0, 1)]), shows_waits: true) == [
    "Served 0 of 1 party.",
    "",
    "GROUP       SERVED  OVERDUE  MEDIAN  P95  LONGEST",
    "wheelchair  0       0        -       -    -",
    "other       0       0        -       -    -",
    "all         0       0        -       -    -",
    "",
    "Not served: party0. No cab has 1 seat and 0 wheelchair spaces.",
  ]
}

test "the median and P95 are rounded up, and only if they fall between two waits" {
  (count, median, p95) =
    each((1, 1, 1), (2, 1, 2), (3, 2, 3), (19, 10, 19), (20, 10, 19), (21, 11, 20), (100, 50, 95))
  waits = List.filled_by(count, at => at + 1)
  expect [50, 95, 100].map(percent => percentile(waits, percent)) == [median, p95, count]
}

test "the counts of the waits have commas" {
  parties = List.filled_by(1001, at => call(u32(at * 60), 0, 0, wheelchairs: Size(min(at, 1))))
  shift = Shift { ..street([cab_at(0, wheelchairs: 1)], parties), limits: Limits { wheelchair: 0 } }
  expect report_lines(shift, shows_waits: true).last_items(3) == [
    "wheelchair  1,000   1,000    0:00:00  0:00:00  0:00:00",
    "other       1       0        0:00:00  0:00:00  0:00:00",
    "all         1,001   1,000    0:00:00  0:00:00  0:00:00",
  ]
}

// A random shift is over within an hour.
fn model_span(seconds: Int) -> Text {
  "0:{(seconds / 60).zero_pad(2)}:{(seconds % 60).zero_pad(2)}"
}

fn model_waits(shift: Shift, group: Str, rides: [Ride]) -> Text {
  if rides.is_empty() { return "{group} 0 0 - - -" }
  overdue = rides.count(
    ride => due_time(shift, shift.parties[ride.party]) is some(due) and due <= ride.sent
  )
  waits = rides.map(ride => ride.picked_up - shift.parties[ride.party].called)

  // Each is the shortest wait that so many twentieths of the waits don't exceed.
  times = [10, 19, 20].map(twentieths => {
    enough =
      waits.filter(wait => 20 * waits.count(other => other <= wait) >= twentieths * waits.size)
    model_span(enough.min() else panic("the longest is always enough"))
  })

  "{group} {rides.size} {overdue} {times.join(" ")}"
}

// The report's lines, with one space between columns.
fn model_lines(shift: Shift, rides: [Ride], shows_waits: Bool) -> List<Text> {
  var lines = List<Text>(), total = 0, longest = -1, longest_name = ""
  has_overdue = shift.has_limit_column or shift.limits != Limits {}
  for ride in rides {
    party = shift.parties[ride.party]
    drive = shift.travel[ride.origin][party.pickup]
    waited = ride.sent - party.called + drive
    overdue = match due_time(shift, party) {
      some(due) if due <= ride.sent => " {model_span(ride.sent - due)}"
      else => " -"
    }

    lines.push(
      "0{model_span(ride.sent)} party{ride.party} cab{ride.cab} place{ride.origin} "
        + "place{party.pickup} 0{model_span(ride.picked_up)} "
        + "place{party.destination} 0{model_span(ride.dropped_off)} "
        + "{model_span(drive)} {model_span(waited)}"
        + if has_overdue { overdue } else { "" }
    )

    total += drive
    if waited > longest {
      longest = waited
      longest_name = party.name
    }
  }

  served = "Served {rides.size} of {shift.parties.size.with_noun("party", "parties")}."
  if rides.is_empty() {
    lines.push(served)
  } else {
    lines.insert(0, "TICK PARTY CAB FROM PICKUP AT DROP-OFF AT TO PICKUP WAITED")
    if has_overdue { lines[0].add(" OVERDUE") }
    lines.append(["", served, "Total time to pickups: {model_span(total)}"])
    lines.push("Longest wait: {model_span(longest)} ({longest_name})")
  }

  if shows_waits {
    wheelchair = rides.filter(ride => shift.parties[ride.party].wheelchairs != 0)
    lines.append([
      "",
      "GROUP SERVED OVERDUE MEDIAN P95 LONGEST",
      model_waits(shift, "wheelchair", wheelchair),
      model_waits(shift, "other", rides.filter(ride => not wheelchair.has(ride))),
      model_waits(shift, "all", rides),
    ])
  }

  // These come from the fleet and not from the rides, so that "No cab has" is checked too.
  too_large = shift.parties.filter(party => {
    shift.cabs.all(cab => cab.seats < party.seats or cab.wheelchairs < party.wheelchairs)
  })

  if not too_large.is_empty() { lines.push("") }
  for party in too_large {
    lines.push(
      "Not served: {party.name}. No cab has {party.seats.with_noun("seat")} and "
        + "{party.wheelchairs.with_noun("wheelchair space")}."
    )
  }

  swapped = shift.parties.filter_map(party => {
    cab = shift.cabs[try party.asks_for]
    has_room = cab.seats >= party.seats and cab.wheelchairs >= party.wheelchairs
    if has_room or too_large.has(party) { return none }
    some("Not as asked: {party.name}. There isn't room in {cab.name}.")
  })

  if not swapped.is_empty() { lines.push("") }
  lines + swapped
}

test "every word of a random shift's report is right" (seed: u64) {
  var rng = random.new(seed)
  shift = each_mixture(random_shift(edit rng), edit rng)
  rides = dispatch.replay(shift, Step(1 + rng.below(7)))
  shows_waits = each(false, true)
  expect text(shift, rides, shows_waits).lines().map(line => line.words().list().join(" "))
    == model_lines(shift, rides, shows_waits)
}
