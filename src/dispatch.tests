import random
import ./samples {
  backlogged, between, cab_at, call, crowded, due_time, each_mixture, quiet, random_shift, street,
}
import ./shift { Cab, Party }

// Returns each ride's tick, party and cab.
fn on_street(
  take cabs: List<Cab>,
  take parties: List<Party>,
  step: Step = 60,
) -> List<(Int, Int, Int)> {
  replay(street(cabs, parties), step).map(ride => (ride.sent, Int(ride.party), Int(ride.cab)))
}

test "a call waits for the next tick, unless it falls on one" {
  expect on_street([cab_at(0), cab_at(4)], [call(60, 0, 1), call(61, 4, 3)])
    == [(60, 0, 0), (120, 1, 1)]
}

test "a cab is free at the first tick that isn't before its drop-off" {
  expect on_street([cab_at(0)], [call(0, 0, 3), call(1, 3, 0)]) == [(0, 0, 0), (300, 1, 0)]
  expect on_street([cab_at(0)], [call(0, 0, 2), call(1, 3, 0)]) == [(0, 0, 0), (240, 1, 0)]
}

test "a ride that takes no time still uses its cab for that tick" {
  expect on_street([cab_at(0)], [call(0, 0, 0), call(0, 0, 0)]) == [(0, 0, 0), (60, 1, 0)]
}

test "the wheelchair cab is kept for the party that needs it" {
  cabs = [cab_at(0, wheelchairs: 1), cab_at(4)]
  expect on_street(cabs, [call(0, 0, 1), call(0, 4, 3, wheelchairs: 1)]) == [(0, 0, 1), (0, 1, 0)]
}

test "the earliest caller wins a tie, however many ticks it has waited" {
  parties = [call(0, 2, 2), call(0, 1, 2), call(10, 3, 2), call(20, 1, 2), call(300, 3, 2)]
  expect on_street([cab_at(2)], parties)
    == [(0, 0, 0), (60, 1, 0), (300, 2, 0), (540, 3, 0), (780, 4, 0)]
}

test "of equally near cabs, the first in the file is sent, and not the one that's been free longest" {
  cabs = [cab_at(4), cab_at(1), cab_at(3), cab_at(1)]
  expect on_street(cabs, [call(0, 2, 3), call(600, 2, 0)]) == [(0, 0, 1), (600, 1, 1)]
}

test "a party that no cab can carry holds nobody up" {
  parties = [call(0, 0, 1, seats: 5), call(0, 0, 1, seats: 0, wheelchairs: 1), call(90, 2, 1)]
  expect on_street([cab_at(0)], parties) == [(120, 2, 0)]
  expect on_street([], parties) == [] and on_street([cab_at(0)], []) == []
}

test "a call in the far future doesn't take a tick at a time to reach" {
  last = Seconds.max_value()
  expect on_street([cab_at(0)], [call(last, 0, 1), call(last, 1, 0)], step: 1)
    == [(Int(last), 0, 0), (Int(last) + 100, 1, 0)]
}

test "overdue parties go by when they fell due, then by call, and then by the order of the file" {
  parties = [
    Party { ..call(1, 0, 0), overdue_after: 50 },
    Party { ..call(10, 2, 0), overdue_after: 30 },
    Party { ..call(20, 1, 0), overdue_after: 20 },
    Party { ..call(20, 0, 0), overdue_after: 20 },
    Party { ..call(30, 3, 0), overdue_after: 0 },
  ]

  expect on_street([cab_at(0)], parties).map(ride => ride.1) == [4, 1, 2, 3, 0]
}

test "a party goes first at the tick on which it falls due, and not a second sooner" {
  (limit, first) = each((59, 0), (60, 1))
  parties = [Party { ..call(1, 4, 0), overdue_after: Seconds(limit) }, call(2, 0, 0)]
  expect on_street([cab_at(0)], parties)[0] == (60, first, 0)
}

test "an overdue party that no cab can carry holds nobody up" {
  parties = [Party { ..call(0, 0, 1, seats: 5), overdue_after: 0 }, call(0, 2, 1)]
  expect on_street([cab_at(0)], parties) == [(0, 1, 0)]
}

fn asking(cab: Size, party: Party) -> Party { Party { ..party, asks_for: cab } }

test "a party waits for its cab while another stands idle, even if it's overdue" {
  regular = Party { ..asking(0, call(1, 2, 0)), overdue_after: each(none, some(Seconds(0))) }
  expect on_street([cab_at(0), cab_at(2)], [call(0, 0, 4), regular, call(2, 2, 1)])
    == [(0, 0, 0), (60, 2, 1), (420, 1, 0)]
}

test "asking for a cab doesn't even win a tie for it" {
  expect on_street([cab_at(0)], [call(0, 0, 0), asking(0, call(0, 0, 0))])
    == [(0, 0, 0), (60, 1, 0)]
}

test "those who ask for one cab go by rank, then by how near they are, and then by call" {
  parties = [
    call(1, 3, 0),
    call(2, 1, 0),
    call(3, 1, 0),
    Party { ..call(4, 2, 0), overdue_after: 20 },
    Party { ..call(5, 4, 0), overdue_after: 10 },
    Party { ..call(6, 0, 0), overdue_after: 18 },
  ]

  rides = on_street([cab_at(0), cab_at(0)], parties.map(party => asking(1, party)))
  expect rides.map(ride => ride.1) == [4, 3, 5, 1, 2, 0] and rides.all(ride => ride.2 == 1)
}

test "a party that asks for a cab without room is treated as if it hadn't asked" {
  party = asking(0, each(call(0, 0, 1, seats: 5), call(0, 0, 1, wheelchairs: 1)))
  expect on_street([cab_at(0), cab_at(4, seats: 5, wheelchairs: 1)], [party]) == [(0, 0, 1)]
  expect on_street([cab_at(0), cab_at(4)], [party]) == []
}

// The model's cab, which it moves as the rides say. It outweighs all the earlier ones together.
type Taxi { cab: Cab, weight: Int, place: Place, busy_until: Int = 0 }

fn has_room(cab: Cab, party: Party) -> Bool {
  party.seats <= cab.seats and party.wheelchairs <= cab.wheelchairs
}

// The samples give every cab a name of its own.
fn may_take(shift: Shift, cab: Cab, party: Party) -> Bool {
  if party.asks_for is some(asked) and has_room(shift.cabs[asked], party) {
    return cab.name == shift.cabs[asked].name
  }

  has_room(cab, party)
}

// What leaving each party waiting counts against a plan. An overdue party outweighs all the lower
// ones together, and the others weigh nothing.
fn weights_of(shift: Shift, waiting: [Size], now: Int) -> List<Int> {
  ranks = waiting.map(at => {
    party = shift.parties[at]
    (due_time(shift, party) else now + 1, party.called, at)
  })

  ranks.map(rank => if rank.0 <= now { 2.pow(ranks.count(other => other > rank)) } else { 0 })
}

// Tries every plan. Returns the fewest parties that can be left waiting, the least that those can
// weigh, the least pickup time that does both, whether each party is left if the earliest callers
// win the ties, and the least that the cabs which serve the others can then weigh.
fn best_possible(
  shift: Shift,
  waiting: [Party],
  weights: [Int],
  free: [Taxi],
) -> (Int, Int, Int, List<Bool>, Int) {
  party = waiting.first() else return (0, 0, 0, [], 0)
  (left, weight, time, is_left, cabs) = best_possible(shift, waiting[1..], weights[1..], free)
  var best = (left + 1, weight + weights[0], time, [true] + is_left, cabs)
  for at, taxi in free {
    if not may_take(shift, taxi.cab, party) { continue }
    (others_left, others_weight, others_time, is_other_left, other_cabs) =
      best_possible(shift, waiting[1..], weights[1..], free[..at] + free[at + 1..])
    drive = shift.travel[taxi.place][party.pickup]
    option = (
      others_left,
      others_weight,
      others_time + drive,
      [false] + is_other_left,
      other_cabs + taxi.weight,
    )
    if option < best { best = option }
  }

  best
}

// After the last call, the rides could at worst go one by one, each with two drives and a tick.
fn latest_tick(shift: Shift, step: Int) -> Int {
  last_call = Int(shift.parties.last()?.called else 0)
  longest_drive = Int(shift.travel.flat_map(row => row).max() else 0)
  last_call + shift.parties.size * (2 * longest_drive + step)
}

fn expect_right_replay(shift: Shift, step: Int) {
  rides = replay(shift, Step(step))

  var taxis = List<Taxi>()
  for at, cab in shift.cabs {
    taxis.push(Taxi { cab, weight: 2.pow(at), place: cab.start })
  }

  var unserved = List.filled_by(shift.parties.size, party => Size(party)), seen = List<Ride>()
  for now in 0..=latest_tick(shift, step) by step {
    waiting = unserved.filter(party => shift.parties[party].called <= now)
    free = taxis.filter(taxi => taxi.busy_until <= now)
    weights = weights_of(shift, waiting, now)
    best = best_possible(shift, waiting.map(party => shift.parties[party]), weights, free)
    sent = rides.filter(ride => ride.sent == now)
    is_left = waiting.map(party => not sent.any(ride => ride.party == party))
    weight = List.filled_by(waiting.size, at => weights[at] * Int(is_left[at])).sum()
    cabs = sent.sum(ride => taxis[ride.cab].weight)
    expect (waiting.size - sent.size, weight, sent.sum(ride => ride.picked_up - now), is_left, cabs)
      == best
    expect Set.of(sent.map(ride => ride.cab)).size == sent.size
    expect sent.map(ride => ride.party).is_sorted()

    for ride in sent {
      party = shift.parties[ride.party]
      edit taxi = taxis[ride.cab]
      expect unserved.has(ride.party) and party.called <= now
      expect has_room(taxi.cab, party) and may_take(shift, taxi.cab, party)
      expect taxi.busy_until <= now and ride.origin == taxi.place
      expect ride.picked_up == now + shift.travel[taxi.place][party.pickup]
      expect ride.dropped_off == ride.picked_up + shift.travel[party.pickup][party.destination]
      taxi.place = party.destination
      taxi.busy_until = ride.dropped_off
      unserved.retain(other => other != ride.party)
      seen.push(ride)
    }
  }

  expect seen == rides
  expect unserved.all(party => not shift.cabs.any(cab => has_room(cab, shift.parties[party])))
}

test "every tick of a random shift is right, in each mixture of limits and asks" (seed: u64) {
  var rng = random.new(seed)
  shift = each_mixture(random_shift(edit rng), edit rng)
  expect_right_replay(shift, step: between((1, 7), edit rng))
}

test "every tick of a crowded shift is right, in each mixture of limits and asks" (seed: u64) {
  var rng = random.new(seed)
  shift = each_mixture(crowded.draw(edit rng), edit rng)
  expect_right_replay(shift, step: between(each((1, 3), (4, 7)), edit rng))
}

test "every tick of a quiet shift is right, in each mixture of limits and asks" (seed: u64) {
  var rng = random.new(seed)
  shift = each_mixture(quiet.draw(edit rng), edit rng)
  expect_right_replay(shift, step: 7)
}

test "every tick of a backlogged shift is right, in each mixture of limits and asks" (seed: u64) {
  var rng = random.new(seed)
  shift = each_mixture(backlogged.draw(edit rng), edit rng)
  expect_right_replay(shift, step: between((3, 7), edit rng))
}
