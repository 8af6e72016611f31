// The rules of SPEC.md and NOTES.md, stated over the shift and its rides. Only claims use these,
// and they share no function with the code that they judge.
import ./dispatch { Ride }
import ./plans { Pair, is_one_to_one }
import ./shift { Party, Seconds, Shift }

pub spec fn has_room(shift: Shift, cab: Int, party: Int) -> Bool {
  0 <= cab < shift.cabs.size
    and 0 <= party < shift.parties.size
    and shift.parties[party].seats <= shift.cabs[cab].seats
    and shift.parties[party].wheelchairs <= shift.cabs[cab].wheelchairs
}

// The party asked for this cab, and it has room.
pub spec fn is_promised(shift: Shift, cab: Int, party: Int) -> Bool {
  has_room(shift, cab, party) and shift.parties[party].asks_for is some(asked) and asked == cab
}

// The party asked for no cab, or for one that can't carry it.
pub spec fn is_flexible(shift: Shift, party: Int) -> Bool {
  not (shift.parties.get(party) is some(request)
    and request.asks_for is some(asked)
    and has_room(shift, asked, party))
}

pub spec fn may_carry(shift: Shift, cab: Int, party: Int) -> Bool {
  is_promised(shift, cab, party) or (is_flexible(shift, party) and has_room(shift, cab, party))
}

pub spec fn is_served(rides: [Ride], party: Int) -> Bool {
  any ride in rides { ride.party == party }
}

pub spec fn is_waiting(shift: Shift, earlier: [Ride], party: Int, now: Int) -> Bool {
  0 <= party < shift.parties.size
    and shift.parties[party].called <= now
    and not is_served(earlier, party)
}

// The first limit that's given and applies.
pub spec fn limit_of(shift: Shift, party: Party) -> Seconds? {
  if party.overdue_after is not none { return party.overdue_after }
  if party.wheelchairs >= 1 and shift.limits.wheelchair is not none {
    return shift.limits.wheelchair
  }

  shift.limits.general
}

// This is none for a party that never falls due.
pub spec fn due_at(shift: Shift, party: Int) -> Int? {
  request = try shift.parties.get(party)
  Int(request.called) + Int(try limit_of(shift, request))
}

pub spec fn is_overdue(shift: Shift, party: Int, now: Int) -> Bool {
  due_at(shift, party) is some(due) and due <= now
}

// The party falls due before the other, or at the same time and called first.
pub spec fn outranks(shift: Shift, party: Int, other: Int) -> Bool {
  due_at(shift, party) is some(due)
    and due_at(shift, other) is some(other_due)
    and (due < other_due or (due == other_due and called_first(shift, party, other)))
}

// The time of the cab's latest drop-off.
pub spec fn busy_until(earlier: [Ride], cab: Int) -> Int {
  claim every ride in earlier {
    if ride.cab == cab { ride.dropped_off <= result }
  }

  claim result == 0 or any ride in earlier { ride.dropped_off == result }

  last = earlier.last() else return 0
  before = busy_until(earlier[..earlier.size - 1], cab)
  if last.cab == cab { max(before, last.dropped_off) } else { before }
}

// Where the cab's last party was going, or else where the cab started.
pub spec fn place_of(shift: Shift, earlier: [Ride], cab: Int) -> Int {
  claim if 0 <= cab < shift.cabs.size { 0 <= result < shift.places.size }

  last = earlier.last() else return shift.cabs.get(cab)?.start else 0
  if last.cab != cab { return place_of(shift, earlier[..earlier.size - 1], cab) }
  shift.parties.get(last.party)?.destination else 0
}

pub spec fn travel_time(shift: Shift, from: Int, to: Int) -> Int {
  row = shift.travel.get(from) else return 0
  row.get(to) else 0
}

pub spec fn time_to_reach(shift: Shift, earlier: [Ride], cab: Int, party: Int) -> Int {
  travel_time(shift, place_of(shift, earlier, cab), shift.parties.get(party)?.pickup else 0)
}

pub spec fn may_send(shift: Shift, earlier: [Ride], now: Int, cab: Int, party: Int) -> Bool {
  may_carry(shift, cab, party)
    and is_waiting(shift, earlier, party, now)
    and busy_until(earlier, cab) <= now
}

// The ride may be sent now, and has the right origin and times.
pub spec fn is_ride(shift: Shift, earlier: [Ride], now: Int, ride: Ride) -> Bool {
  if not may_send(shift, earlier, now, ride.cab, ride.party) { return false }
  party = shift.parties[ride.party]
  ride.sent == now
    and ride.origin == place_of(shift, earlier, ride.cab)
    and ride.picked_up == now + travel_time(shift, ride.origin, party.pickup)
    and ride.dropped_off == ride.picked_up + travel_time(shift, party.pickup, party.destination)
}

// A round is the rides that are sent at one tick.
pub spec fn is_round(shift: Shift, earlier: [Ride], now: Int, round: [Ride]) -> Bool {
  (every ride in round { is_ride(shift, earlier, now, ride) }) and every i in 0..round.size {
    every j in 0..i {
      round[i].party != round[j].party and round[i].cab != round[j].cab
    }
  }
}

// Any way to send cabs now. Its pairs hold positions in the shift's lists.
pub spec fn is_option(shift: Shift, earlier: [Ride], now: Int, option: [Pair]) -> Bool {
  is_one_to_one(option)
    and every pair in option { may_send(shift, earlier, now, pair.cab, pair.party) }
}

pub spec fn would_serve(option: [Pair], party: Int) -> Bool {
  any pair in option { pair.party == party }
}

// The round serves no fewer parties than the option, and keeps to the ranks. If those two steps
// leave both, it's the nearer.
pub spec fn is_no_worse(
  shift: Shift,
  earlier: [Ride],
  now: Int,
  round: [Ride],
  option: [Pair],
) -> Bool {
  round.size >= option.size
    and keeps_rank(shift, now, round, option)
    and if round.size == option.size and has_same_overdue(shift, now, round, option) {
      is_nearer(shift, earlier, round, option)
    }
}

// The option, whatever its size, only serves an overdue party that the round leaves waiting by
// dropping a higher one that the round serves.
pub spec fn keeps_rank(shift: Shift, now: Int, round: [Ride], option: [Pair]) -> Bool {
  every pair in option {
    if is_overdue(shift, pair.party, now) and not is_served(round, pair.party) {
      any ride in round {
        outranks(shift, ride.party, pair.party) and not would_serve(option, ride.party)
      }
    }
  }
}

pub spec fn has_same_overdue(shift: Shift, now: Int, round: [Ride], option: [Pair]) -> Bool {
  every party in 0..shift.parties.size {
    if is_overdue(shift, party, now) { is_served(round, party) == would_serve(option, party) }
  }
}

// The round has less time to the pickups than the option, or as much with the earlier callers.
pub spec fn is_nearer(shift: Shift, earlier: [Ride], round: [Ride], option: [Pair]) -> Bool {
  round_time = round.sum(ride => ride.picked_up - ride.sent)
  option_time = option.sum(pair => time_to_reach(shift, earlier, pair.cab, pair.party))
  if round_time != option_time { return round_time < option_time }

  favors_first_callers(shift, round, option)
}

// Wherever a line is drawn in the order of calls, the round serves no fewer ahead of it.
pub spec fn favors_first_callers(shift: Shift, round: [Ride], option: [Pair]) -> Bool {
  every first in 0..=shift.parties.size {
    round.count(ride => ride.party < first) >= option.count(pair => pair.party < first)
  }
}

pub spec fn is_sent(round: [Ride], cab: Int) -> Bool {
  any ride in round { ride.cab == cab }
}

pub spec fn would_send(option: [Pair], cab: Int) -> Bool {
  any pair in option { pair.cab == cab }
}

// The option serves the same parties as the round, with the same total time to the pickups.
pub spec fn is_equally_good(shift: Shift, earlier: [Ride], round: [Ride], option: [Pair]) -> Bool {
  (every ride in round { would_serve(option, ride.party) })
    and (every pair in option { is_served(round, pair.party) })
    and round.sum(ride => ride.picked_up - ride.sent)
      == option.sum(pair => time_to_reach(shift, earlier, pair.cab, pair.party))
}

// The option only leaves one of the round's cabs idle by sending a later one that the round
// doesn't.
pub spec fn spares_later_cabs(round: [Ride], option: [Pair]) -> Bool {
  every ride in round {
    would_send(option, ride.cab)
      or any pair in option { pair.cab > ride.cab and not is_sent(round, pair.cab) }
  }
}

pub spec fn spares_last_cabs(shift: Shift, earlier: [Ride], now: Int, round: [Ride]) -> Bool {
  every option: List<Pair> {
    if is_option(shift, earlier, now, option) and is_equally_good(shift, earlier, round, option) {
      spares_later_cabs(round, option)
    }
  }
}

// It's the best by those steps, and settles ties as README.md says.
pub spec fn is_best_round(shift: Shift, earlier: [Ride], now: Int, round: [Ride]) -> Bool {
  is_round(shift, earlier, now, round)
    and spares_last_cabs(shift, earlier, now, round)
    and every option: List<Pair> {
      if is_option(shift, earlier, now, option) { is_no_worse(shift, earlier, now, round, option) }
    }
}

// The rides that were sent at this time are a best round, given those that were sent before it.
pub spec fn is_best_at(shift: Shift, rides: [Ride], time: Int) -> Bool {
  is_best_round(
    shift,
    rides.filter(ride => ride.sent < time),
    time,
    rides.filter(ride => ride.sent == time),
  )
}

pub spec fn is_tick(time: Int, step: Int) -> Bool { step > 0 and time >= 0 and time % step == 0 }

// The rides are in order of tick, then of call, and then of their parties' positions.
pub spec fn is_in_order(shift: Shift, rides: [Ride]) -> Bool {
  every at, ride in rides {
    every earlier in rides[..at] {
      earlier.sent < ride.sent
        or (earlier.sent == ride.sent and called_first(shift, earlier.party, ride.party))
    }
  }
}

pub spec fn called_first(shift: Shift, party: Int, other: Int) -> Bool {
  0 <= party < other < shift.parties.size
    and shift.parties[party].called <= shift.parties[other].called
}

// Every cab sets out from a known place, and takes the table's time to reach its pickup.
pub spec fn follows_the_table(shift: Shift, rides: [Ride]) -> Bool {
  every ride in rides {
    ride.origin < shift.places.size
      and shift.parties.get(ride.party) is some(party)
      and ride.picked_up - ride.sent == travel_time(shift, ride.origin, party.pickup)
  }
}

// The harms that must never happen. They're worded without the rules above, in case those are
// wrong.

pub spec fn everyone_fits(shift: Shift, rides: [Ride]) -> Bool {
  every ride in rides {
    shift.cabs.get(ride.cab) is some(cab)
      and shift.parties.get(ride.party) is some(party)
      and cab.seats >= party.seats
      and cab.wheelchairs >= party.wheelchairs
  }
}

// A party only rides in another cab than it asked for if it wouldn't fit in that one.
pub spec fn nobody_is_handed_over(shift: Shift, rides: [Ride]) -> Bool {
  every ride in rides {
    if shift.parties.get(ride.party) is some(party)
        and party.asks_for is some(asked)
        and asked != ride.cab {
      shift.cabs.get(asked) is some(cab)
        and (cab.seats < party.seats or cab.wheelchairs < party.wheelchairs)
    }
  }
}

pub spec fn times_run_forward(shift: Shift, rides: [Ride]) -> Bool {
  every ride in rides {
    shift.parties.get(ride.party) is some(party)
      and party.called <= ride.sent <= ride.picked_up <= ride.dropped_off
  }
}

pub spec fn nothing_is_double_booked(rides: [Ride]) -> Bool {
  every at, ride in rides {
    every earlier in rides[..at] {
      earlier.party != ride.party and (earlier.cab != ride.cab or earlier.dropped_off <= ride.sent)
    }
  }
}

pub spec fn nobody_is_forgotten(shift: Shift, rides: [Ride]) -> Bool {
  every at, party in shift.parties {
    (any ride in rides { ride.party == at }) or every cab in shift.cabs {
      cab.seats < party.seats or cab.wheelchairs < party.wheelchairs
    }
  }
}

// An overdue party never sees a cab that may carry it go to somebody who falls due later, or never
// does.
pub spec fn nobody_is_passed_over(shift: Shift, rides: [Ride]) -> Bool {
  every ride in rides {
    every party in 0..shift.parties.size {
      if due_at(shift, party) is some(due)
          and due <= ride.sent
          and may_carry(shift, ride.cab, party) {
        (any own in rides { own.party == party and own.sent <= ride.sent })
          or (due_at(shift, ride.party) is some(other_due) and other_due <= due)
      }
    }
  }
}
