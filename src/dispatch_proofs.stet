// How the Dispatcher's state relates to rules.stet, and the lemmas behind its claims.
part of dispatch

spec fn is_pickup_row(
  shift: Shift,
  earlier: [Ride],
  party: Size,
  cabs: [Size],
  row: [Cost?],
) -> Bool {
  row.size == cabs.size and every column, cab in cabs {
    match row[column] {
      some(cost) => rules.may_carry(shift, cab, party)
        and cost == rules.time_to_reach(shift, earlier, cab, party)
      none => not rules.may_carry(shift, cab, party)
    }
  }
}

spec fn has_pickup_times(
  shift: Shift,
  earlier: [Ride],
  parties: [Size],
  cabs: [Size],
  costs: Costs,
) -> Bool {
  costs.rows.size == parties.size
    and costs.cab_count == cabs.size
    and every row, party in parties { is_pickup_row(shift, earlier, party, cabs, costs.rows[row]) }
}

// The list has the row of each overdue party, highest first.
spec fn ranks_the_overdue(shift: Shift, now: Int, parties: [Size], ranked: [Size]) -> Bool {
  (every row in ranked {
    row < parties.size and rules.is_overdue(shift, parties[row], now)
  })
    and (every row, party in parties {
      if rules.is_overdue(shift, party, now) {
        any other in ranked { other == row }
      }
    })
    and every i in 0..ranked.size {
      every j in 0..i {
        rules.outranks(shift, parties[ranked[j]], parties[ranked[i]])
      }
    }
}

// The round is the plan, renumbered by party and cab.
spec fn carries_out(
  parties: [Size],
  cabs: [Size],
  costs: Costs,
  plan: [Pair],
  round: [Ride],
) -> Bool {
  round.size == plan.size and every at, ride in round {
    parties.get(plan[at].party) == ride.party
      and cabs.get(plan[at].cab) == ride.cab
      and ride.picked_up - ride.sent == Int(plans.cost_of(costs, plan[at]) else 0)
  }
}

// Every option for these parties is a plan for the table of pickup times, once it's renumbered by
// row and column.
proof fn best_plan_beats_listed_options(
  shift: Shift,
  earlier: [Ride],
  now: Int,
  parties: [Size],
  cabs: [Size],
  costs: Costs,
  ranked: [Size],
  plan: [Pair],
  round: [Ride],
) {
  require has_pickup_times(shift, earlier, parties, cabs, costs)
  require has_every_match(shift, earlier, now, parties, cabs)
  require every other: List<Pair> {
    if plans.is_plan(costs, other) { priority.is_no_worse(costs, ranked, plan, other) }
  }

  require ranks_the_overdue(shift, now, parties, ranked), is_rising(parties)
  require rules.is_round(shift, earlier, now, round)
  require carries_out(parties, cabs, costs, plan, round)
  require plans.spares_last_cabs(costs, plan), is_rising(cabs)
  claim is_best_among(shift, earlier, now, parties, round)
  claim rules.spares_last_cabs(shift, earlier, now, round)

  prove every option: List<Pair> {
    if rules.is_option(shift, earlier, now, option) and serves_only(parties, option) {
      rules.is_no_worse(shift, earlier, now, round, option)
        and if rules.is_equally_good(shift, earlier, round, option) {
          rules.spares_later_cabs(round, option)
        }
    }
  } by {
    other = option.map(pair => Pair {
      party: parties.find(pair.party) else 0,
      cab: cabs.find(pair.cab) else 0,
    })

    prove every at, pair in other {
      pair.party < parties.size
        and parties[pair.party] == option[at].party
        and pair.cab < cabs.size
        and cabs[pair.cab] == option[at].cab
    }

    prove plans.is_plan(costs, other)
    prove every row, party in parties { plans.serves(plan, row) == rules.is_served(round, party) }

    prove every row, party in parties {
      plans.serves(other, row) == rules.would_serve(option, party)
    }

    prove every pair in option { parties.has(pair.party) }
    ranks_carry_over(shift, now, parties, ranked, plan, other, round, option)

    prove plans.total_cost(costs, other)
      == option.sum(pair => rules.time_to_reach(shift, earlier, pair.cab, pair.party))

    prove plans.total_cost(costs, plan) == round.sum(ride => ride.picked_up - ride.sent)
    if rules.is_equally_good(shift, earlier, round, option) {
      prove plans.is_equally_good(costs, plan, other)
      last_columns_are_last_cabs(parties, cabs, costs, plan, other, round, option)
    }

    if priority.is_nearer(costs, plan, other)
        and plans.total_cost(costs, plan) == plans.total_cost(costs, other) {
      prove every first in 0..=shift.parties.size {
        round.count(ride => ride.party < first) >= option.count(pair => pair.party < first)
      } by {
        rows = parties.find_where(party => party >= first) else parties.size
        prove round.count(ride => ride.party < first) == plans.served_among(rows, plan)
      }
    }
  }
}

proof fn last_columns_are_last_cabs(
  parties: [Size],
  cabs: [Size],
  costs: Costs,
  plan: [Pair],
  other: [Pair],
  round: [Ride],
  option: [Pair],
) {
  require is_rising(cabs), carries_out(parties, cabs, costs, plan, round)
  require other.size == option.size,
    every at, pair in other { cabs.get(pair.cab) == option[at].cab }
  require plans.spares_later_cabs(plan, other)
  claim rules.spares_later_cabs(round, option)
}

// `plan` and `other` serve the rows of the parties that `round` and `option` serve.
proof fn ranks_carry_over(
  shift: Shift,
  now: Int,
  parties: [Size],
  ranked: [Size],
  plan: [Pair],
  other: [Pair],
  round: [Ride],
  option: [Pair],
) {
  require ranks_the_overdue(shift, now, parties, ranked), priority.keeps_rank(ranked, plan, other)
  require every row, party in parties { plans.serves(plan, row) == rules.is_served(round, party) }

  require every row, party in parties {
    plans.serves(other, row) == rules.would_serve(option, party)
  }

  require every pair in option { parties.has(pair.party) }
  claim rules.keeps_rank(shift, now, round, option)
  claim if rules.has_same_overdue(shift, now, round, option) {
    every row in ranked { plans.serves(plan, row) == plans.serves(other, row) }
  }
}

// The rides are the replay of all the ticks before `now`.
spec fn is_right_before(shift: Shift, step: Int, rides: [Ride], now: Int) -> Bool {
  (every ride in rides { ride.sent < now and rules.is_tick(ride.sent, step) }) and every time: Int {
    if rules.is_tick(time, step) and time < now { rules.is_best_at(shift, rides, time) }
  }
}

proof fn round_extends_replay(shift: Shift, step: Int, rides: [Ride], now: Int, round: [Ride]) {
  require rules.is_tick(now, step), is_right_before(shift, step, rides, now)
  require rules.is_best_round(shift, rides, now, round)
  claim is_right_before(shift, step, rides + round, now + step)

  prove every ride in round { ride.sent == now }
}

spec fn precedes(time: Int, event: Int?) -> Bool {
  if event is some(at) { time < at } else { true }
}

// Nobody calls, and no cab comes free, after `now` and before the event.
spec fn is_quiet(shift: Shift, rides: [Ride], now: Int, event: Int?) -> Bool {
  (every party in shift.parties { party.called <= now or not precedes(party.called, event) })
    and every cab in 0..shift.cabs.size {
      rules.busy_until(rides, cab) <= now or not precedes(rules.busy_until(rides, cab), event)
    }
}

proof fn quiet_ticks_are_right(shift: Shift, step: Int, rides: [Ride], now: Int, event: Int?) {
  require is_right_before(shift, step, rides, now), is_quiet(shift, rides, now, event)
  require rules.is_best_round(shift, rides, now, [])
  claim every time: Int {
    if rules.is_tick(time, step) and precedes(time, event) { rules.is_best_at(shift, rides, time) }
  }
}

spec fn is_harmless(shift: Shift, rides: [Ride]) -> Bool {
  rules.everyone_fits(shift, rides)
    and rules.times_run_forward(shift, rides)
    and rules.nothing_is_double_booked(rides)
    and rules.nobody_is_handed_over(shift, rides)
}

proof fn round_does_no_harm(shift: Shift, rides: [Ride], now: Int, round: [Ride]) {
  require is_harmless(shift, rides), rules.is_round(shift, rides, now, round)
  claim is_harmless(shift, rides + round)
}

// If a cab could carry a party that's left, sending just that cab would beat sending none.
proof fn last_tick_leaves_nobody(shift: Shift, rides: [Ride], now: Int) {
  require is_quiet(shift, rides, now, none), rules.is_best_round(shift, rides, now, [])
  claim rules.nobody_is_forgotten(shift, rides)

  prove every party: Size {
    every cab: Size { not rules.may_send(shift, rides, now, cab, party) }
  } by {
    prove not rules.is_option(shift, rides, now, [Pair { party, cab }])
  }
}

proof fn best_rounds_pass_nobody_over(shift: Shift, step: Int, rides: [Ride], now: Int) {
  require is_right_before(shift, step, rides, now)
  claim rules.nobody_is_passed_over(shift, rides)

  prove every ride in rides {
    every party in 0..shift.parties.size {
      if rules.is_overdue(shift, party, ride.sent)
          and rules.may_carry(shift, ride.cab, party)
          and not (any own in rides { own.party == party and own.sent <= ride.sent }) {
        rules.outranks(shift, ride.party, party)
      }
    }
  } by {
    earlier = rides.filter(other => other.sent < ride.sent)
    round = rides.filter(other => other.sent == ride.sent)

    // The ride's own tick got a best round, which left the party waiting.
    prove rules.is_best_at(shift, rides, ride.sent)
    only_a_higher_party_takes_the_cab(shift, earlier, ride.sent, round, ride, party)
  }
}

// Giving the party that cab instead is an option, and drops nobody else.
proof fn only_a_higher_party_takes_the_cab(
  shift: Shift,
  earlier: [Ride],
  now: Int,
  round: [Ride],
  ride: Ride,
  party: Size,
) {
  require rules.is_best_round(shift, earlier, now, round), round.has(ride)
  require rules.is_overdue(shift, party, now), rules.may_carry(shift, ride.cab, party)
  require not rules.is_served(earlier, party), not rules.is_served(round, party)
  claim rules.outranks(shift, ride.party, party)

  option = round.map(other => Pair {
    party: if other.cab == ride.cab { party } else { other.party },
    cab: other.cab,
  })

  prove rules.is_option(shift, earlier, now, option)
  prove rules.keeps_rank(shift, now, round, option)
  prove rules.would_serve(option, party)
  prove every other in round {
    other.party == ride.party or rules.would_serve(option, other.party)
  }
}

// No call or drop-off is later than this, after so many rides. Each can add a tick and two drives.
spec fn horizon(ride_count: Int) -> Int { Seconds.max_value() * (1 + 3 * ride_count) }

spec fn is_within_horizon(rides: [Ride]) -> Bool {
  every ride in rides { ride.dropped_off <= horizon(rides.size) }
}

proof fn no_more_rides_than_parties(shift: Shift, rides: [Ride]) {
  require is_harmless(shift, rides)
  claim rides.size <= shift.parties.size

  pigeonhole_in_range(rides, ride => ride.party, 0, shift.parties.size)
}
