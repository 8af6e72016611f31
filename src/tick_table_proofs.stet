// Why the table's best plan is the best round for its parties.
part of tick_table

spec fn is_pickup_row(
  shift: Shift,
  earlier: [Ride],
  party: Size,
  cabs: [Size],
  row: [Cost?],
) -> Bool {
  row.size == cabs.size and every column, cab in cabs {
    match row[column] {
      some(cost) => rules.may_carry(shift, cab, party)
        and cost == rules.time_to_reach(shift, earlier, cab, party)
      none => not rules.may_carry(shift, cab, party)
    }
  }
}

spec fn has_pickup_times(
  shift: Shift,
  earlier: [Ride],
  parties: [Size],
  cabs: [Size],
  costs: Costs,
) -> Bool {
  costs.rows.size == parties.size
    and costs.cab_count == cabs.size
    and every row, party in parties { is_pickup_row(shift, earlier, party, cabs, costs.rows[row]) }
}

// The list has the row of each overdue party, highest first.
spec fn ranks_the_overdue(shift: Shift, now: Int, parties: [Size], ranked: [Size]) -> Bool {
  (every row in ranked {
    row < parties.size and rules.is_overdue(shift, parties[row], now)
  })
    and (every row, party in parties {
      if rules.is_overdue(shift, party, now) {
        any other in ranked { other == row }
      }
    })
    and every i in 0..ranked.size {
      every j in 0..i {
        rules.outranks(shift, parties[ranked[j]], parties[ranked[i]])
      }
    }
}

// The round is the plan, renumbered by party and cab.
spec fn carries_out(
  parties: [Size],
  cabs: [Size],
  costs: Costs,
  plan: [Pair],
  round: [Ride],
) -> Bool {
  round.size == plan.size and every at, ride in round {
    parties.get(plan[at].party) == ride.party
      and cabs.get(plan[at].cab) == ride.cab
      and ride.picked_up - ride.sent == Int(plans.cost_of(costs, plan[at]) else 0)
  }
}

// Every option for these parties is a plan for the table of pickup times, once it's renumbered by
// row and column.
proof fn best_plan_beats_listed_options(
  shift: Shift,
  earlier: [Ride],
  now: Int,
  parties: [Size],
  cabs: [Size],
  costs: Costs,
  ranked: [Size],
  plan: [Pair],
  round: [Ride],
) {
  require has_pickup_times(shift, earlier, parties, cabs, costs)
  require has_every_match(shift, earlier, now, parties, cabs)
  require every other: List<Pair> {
    if plans.is_plan(costs, other) { priority.is_no_worse(costs, ranked, plan, other) }
  }

  require ranks_the_overdue(shift, now, parties, ranked), is_rising(parties)
  require rules.is_round(shift, earlier, now, round)
  require carries_out(parties, cabs, costs, plan, round)
  require plans.spares_last_cabs(costs, plan), is_rising(cabs)
  claim is_best_among(shift, earlier, now, parties, round)
  claim rules.spares_last_cabs(shift, earlier, now, round)

  prove every option: List<Pair> {
    if rules.is_option(shift, earlier, now, option) and serves_only(parties, option) {
      rules.is_no_worse(shift, earlier, now, round, option)
        and if rules.is_equally_good(shift, earlier, round, option) {
          rules.spares_later_cabs(round, option)
        }
    }
  } by {
    other = option.map(pair => Pair {
      party: parties.find(pair.party) else 0,
      cab: cabs.find(pair.cab) else 0,
    })

    prove every at, pair in other {
      pair.party < parties.size
        and parties[pair.party] == option[at].party
        and pair.cab < cabs.size
        and cabs[pair.cab] == option[at].cab
    }

    prove plans.is_plan(costs, other)

    ranks_carry_over(shift, now, parties, ranked, plan, other, round, option)

    prove plans.total_cost(costs, other)
      == option.sum(pair => rules.time_to_reach(shift, earlier, pair.cab, pair.party))

    prove plans.total_cost(costs, plan) == round.sum(ride => ride.picked_up - ride.sent)
    if rules.is_equally_good(shift, earlier, round, option) {
      prove plans.is_equally_good(costs, plan, other)
      last_columns_are_last_cabs(parties, cabs, costs, plan, other, round, option)
    }

    if priority.is_nearer(costs, plan, other)
        and plans.total_cost(costs, plan) == plans.total_cost(costs, other) {
      prove every first in 0..=shift.parties.size {
        round.count(ride => ride.party < first) >= option.count(pair => pair.party < first)
      } by {
        rows = parties.find_where(party => party >= first) else parties.size
        prove round.count(ride => ride.party < first) == plans.served_among(rows, plan)
      }
    }
  }
}

proof fn last_columns_are_last_cabs(
  parties: [Size],
  cabs: [Size],
  costs: Costs,
  plan: [Pair],
  other: [Pair],
  round: [Ride],
  option: [Pair],
) {
  require is_rising(cabs), carries_out(parties, cabs, costs, plan, round)
  require other.size == option.size,
    every at, pair in other { cabs.get(pair.cab) == option[at].cab }
  require plans.spares_later_cabs(plan, other)
  claim rules.spares_later_cabs(round, option)
}

// `plan` and `other` serve the rows of the parties that `round` and `option` serve.
proof fn ranks_carry_over(
  shift: Shift,
  now: Int,
  parties: [Size],
  ranked: [Size],
  plan: [Pair],
  other: [Pair],
  round: [Ride],
  option: [Pair],
) {
  require ranks_the_overdue(shift, now, parties, ranked), priority.keeps_rank(ranked, plan, other)
  require every row, party in parties { plans.serves(plan, row) == rules.is_served(round, party) }

  require every row, party in parties {
    plans.serves(other, row) == rules.would_serve(option, party)
  }

  require every pair in option { parties.has(pair.party) }
  claim rules.keeps_rank(shift, now, round, option)
  claim if rules.has_same_overdue(shift, now, round, option) {
    every row in ranked { plans.serves(plan, row) == plans.serves(other, row) }
  }
}
