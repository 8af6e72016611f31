// Why a best round at each tick makes a whole replay that keeps the rules of rules.stet.
part of dispatch

// The rides are the replay of all the ticks before `now`.
spec fn is_right_before(shift: Shift, step: Int, rides: [Ride], now: Int) -> Bool {
  (every ride in rides { ride.sent < now and rules.is_tick(ride.sent, step) }) and every time: Int {
    if rules.is_tick(time, step) and time < now { rules.is_best_at(shift, rides, time) }
  }
}

proof fn round_extends_replay(shift: Shift, step: Int, rides: [Ride], now: Int, round: [Ride]) {
  require rules.is_tick(now, step), is_right_before(shift, step, rides, now)
  require rules.is_best_round(shift, rides, now, round)
  claim is_right_before(shift, step, rides + round, now + step)

  prove every ride in round { ride.sent == now }
}

spec fn precedes(time: Int, event: Int?) -> Bool {
  if event is some(at) { time < at } else { true }
}

// Nobody calls, and no cab comes free, after `now` and before the event.
spec fn is_quiet(shift: Shift, rides: [Ride], now: Int, event: Int?) -> Bool {
  (every party in shift.parties { party.called <= now or not precedes(party.called, event) })
    and every cab in 0..shift.cabs.size {
      rules.busy_until(rides, cab) <= now or not precedes(rules.busy_until(rides, cab), event)
    }
}

proof fn quiet_ticks_are_right(shift: Shift, step: Int, rides: [Ride], now: Int, event: Int?) {
  require is_right_before(shift, step, rides, now), is_quiet(shift, rides, now, event)
  require rules.is_best_round(shift, rides, now, [])
  claim every time: Int {
    if rules.is_tick(time, step) and precedes(time, event) { rules.is_best_at(shift, rides, time) }
  }
}

spec fn is_harmless(shift: Shift, rides: [Ride]) -> Bool {
  rules.everyone_fits(shift, rides)
    and rules.times_run_forward(shift, rides)
    and rules.nothing_is_double_booked(rides)
    and rules.nobody_is_handed_over(shift, rides)
}

proof fn round_does_no_harm(shift: Shift, rides: [Ride], now: Int, round: [Ride]) {
  require is_harmless(shift, rides), rules.is_round(shift, rides, now, round)
  claim is_harmless(shift, rides + round)
}

// If a cab could carry a party that's left, sending just that cab would beat sending none.
proof fn last_tick_leaves_nobody(shift: Shift, rides: [Ride], now: Int) {
  require is_quiet(shift, rides, now, none), rules.is_best_round(shift, rides, now, [])
  claim rules.nobody_is_forgotten(shift, rides)

  prove every party: Size {
    every cab: Size { not rules.may_send(shift, rides, now, cab, party) }
  } by {
    prove not rules.is_option(shift, rides, now, [Pair { party, cab }])
  }
}

proof fn best_rounds_pass_nobody_over(shift: Shift, step: Int, rides: [Ride], now: Int) {
  require is_right_before(shift, step, rides, now)
  claim rules.nobody_is_passed_over(shift, rides)

  prove every ride in rides {
    every party in 0..shift.parties.size {
      if rules.is_overdue(shift, party, ride.sent)
          and rules.may_carry(shift, ride.cab, party)
          and not (any own in rides { own.party == party and own.sent <= ride.sent }) {
        rules.outranks(shift, ride.party, party)
      }
    }
  } by {
    earlier = rides.filter(other => other.sent < ride.sent)
    round = rides.filter(other => other.sent == ride.sent)

    // The ride's own tick got a best round, which left the party waiting.
    prove rules.is_best_at(shift, rides, ride.sent)
    only_a_higher_party_takes_the_cab(shift, earlier, ride.sent, round, ride, party)
  }
}

// Giving the party that cab instead is an option, and drops nobody else.
proof fn only_a_higher_party_takes_the_cab(
  shift: Shift,
  earlier: [Ride],
  now: Int,
  round: [Ride],
  ride: Ride,
  party: Size,
) {
  require rules.is_best_round(shift, earlier, now, round), round.has(ride)
  require rules.is_overdue(shift, party, now), rules.may_carry(shift, ride.cab, party)
  require not rules.is_served(earlier, party), not rules.is_served(round, party)
  claim rules.outranks(shift, ride.party, party)

  option = round.map(other => Pair {
    party: if other.cab == ride.cab { party } else { other.party },
    cab: other.cab,
  })

  prove rules.is_option(shift, earlier, now, option)
  prove rules.keeps_rank(shift, now, round, option)
  prove rules.would_serve(option, party)
  prove every other in round {
    other.party == ride.party or rules.would_serve(option, other.party)
  }
}

// No call or drop-off is later than this, after so many rides. Each can add a tick and two drives.
spec fn horizon(ride_count: Int) -> Int { Seconds.max_value() * (1 + 3 * ride_count) }

spec fn is_within_horizon(rides: [Ride]) -> Bool {
  every ride in rides { ride.dropped_off <= horizon(rides.size) }
}

proof fn no_more_rides_than_parties(shift: Shift, rides: [Ride]) {
  require is_harmless(shift, rides)
  claim rides.size <= shift.parties.size

  pigeonhole_in_range(rides, ride => ride.party, 0, shift.parties.size)
}
