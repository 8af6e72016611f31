import random
import ./samples { cab_at, call, random_shift, street }
import ./shift { Cab, Party }

// Returns each ride's tick, party and cab.
fn on_street(
  take cabs: List<Cab>,
  take parties: List<Party>,
  step: Step = 60,
) -> List<(Int, Int, Int)> {
  replay(street(cabs, parties), step).map(ride => (ride.sent, Int(ride.party), Int(ride.cab)))
}

test "a call waits for the next tick, unless it falls on one" {
  expect on_street([cab_at(0), cab_at(4)], [call(60, 0, 1), call(61, 4, 3)])
    == [(60, 0, 0), (120, 1, 1)]
}

test "a cab is free at the first tick that isn't before its drop-off" {
  expect on_street([cab_at(0)], [call(0, 0, 3), call(1, 3, 0)]) == [(0, 0, 0), (300, 1, 0)]
  expect on_street([cab_at(0)], [call(0, 0, 2), call(1, 3, 0)]) == [(0, 0, 0), (240, 1, 0)]
}

test "a ride that takes no time still uses its cab for that tick" {
  expect on_street([cab_at(0)], [call(0, 0, 0), call(0, 0, 0)]) == [(0, 0, 0), (60, 1, 0)]
}

test "the wheelchair cab is kept for the party that needs it" {
  cabs = [cab_at(0, wheelchairs: 1), cab_at(4)]
  expect on_street(cabs, [call(0, 0, 1), call(0, 4, 3, wheelchairs: 1)]) == [(0, 0, 1), (0, 1, 0)]
}

test "a party that no cab can carry holds nobody up" {
  parties = [call(0, 0, 1, seats: 5), call(0, 0, 1, seats: 0, wheelchairs: 1), call(90, 2, 1)]
  expect on_street([cab_at(0)], parties) == [(120, 2, 0)]
  expect on_street([], parties) == [] and on_street([cab_at(0)], []) == []
}

test "a call in the far future doesn't take a tick at a time to reach" {
  last = Seconds.max_value()
  expect on_street([cab_at(0)], [call(last, 0, 1), call(last, 1, 0)], step: 1)
    == [(Int(last), 0, 0), (Int(last) + 100, 1, 0)]
}

// The model's cab, which it moves as the rides say.
type Taxi { cab: Cab, place: Place, busy_until: Int = 0 }

fn has_room(cab: Cab, party: Party) -> Bool {
  party.seats <= cab.seats and party.wheelchairs <= cab.wheelchairs
}

// Tries every plan. Returns the fewest parties that can be left waiting, and the least pickup time
// that does that.
fn best_possible(shift: Shift, waiting: [Party], free: [Taxi]) -> (Int, Int) {
  party = waiting.first() else return (0, 0)
  (left, time) = best_possible(shift, waiting[1..], free)
  var best = (left + 1, time)
  for at, taxi in free {
    if not has_room(taxi.cab, party) { continue }
    (others_left, others_time) = best_possible(shift, waiting[1..], free[..at] + free[at + 1..])
    option = (others_left, others_time + shift.travel[taxi.place][party.pickup])
    if option < best { best = option }
  }

  best
}

test "every tick of a random shift does what the spec says" (seed: u64) {
  var rng = random.new(seed)
  shift = random_shift(edit rng)
  step = 1 + rng.below(7)
  rides = replay(shift, Step(step))

  var taxis = shift.cabs.map(cab => Taxi { cab, place: cab.start })
  var unserved = List.filled_by(shift.parties.size, party => party), seen = List<Ride>()
  for now in 0..700 by step {  // Eight rides can't take longer.
    waiting = unserved.map(party => shift.parties[party]).filter(party => party.called <= now)
    best = best_possible(shift, waiting, taxis.filter(taxi => taxi.busy_until <= now))
    sent = rides.filter(ride => ride.sent == now)
    expect (waiting.size - sent.size, sent.sum(ride => ride.picked_up - now)) == best
    expect Set.of(sent.map(ride => ride.cab)).size == sent.size

    for ride in sent {
      party = shift.parties[ride.party]
      edit taxi = taxis[ride.cab]
      expect unserved.has(ride.party) and party.called <= now
      expect has_room(taxi.cab, party) and taxi.busy_until <= now and ride.origin == taxi.place
      expect ride.picked_up == now + shift.travel[taxi.place][party.pickup]
      expect ride.dropped_off == ride.picked_up + shift.travel[party.pickup][party.destination]
      taxi.place = party.destination
      taxi.busy_until = ride.dropped_off
      unserved.retain(other => other != ride.party)
      seen.push(ride)
    }
  }

  expect seen == rides
  expect unserved.all(party => not shift.cabs.any(cab => has_room(cab, shift.parties[party])))
}
