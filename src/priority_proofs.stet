// Why choosing the overdue parties first gives the best plan.
part of priority

spec fn can_grow(costs: Costs, plan: [Pair], size: Int) -> Bool {
  any larger: List<Pair> {
    is_plan(costs, larger) and larger.size >= size and serves_all(larger, plan)
  }
}

// A larger plan has a cab that this one leaves idle. Send it as that plan does, which either serves
// one more party or leaves another cab idle. Each step takes over one more of that plan's pairs.
proof fn grows_without_dropping_anyone(costs: Costs, plan: [Pair], other: [Pair]) {
  require is_plan(costs, plan), is_plan(costs, other)
  claim can_grow(costs, plan, other.size)
  decreases other.count(pair => not plan.has(pair))

  plans.size_is_limited(costs, plan)
  if plan.size >= other.size { return }

  cabs = plan.map(pair => pair.cab)
  if other.first_where(pair => not cabs.has(pair.cab)) is some(idle) {
    next = if plan.find_where(pair => pair.party == idle.party) is some(at) {
      plan.with_item_at(at, idle)
    } else {
      plan + [idle]
    }

    grows_without_dropping_anyone(costs, next, other)
  } else {
    pigeonhole(other, pair => pair.cab, cabs)
  }
}

spec fn is_best(costs: Costs, plan: [Pair]) -> Bool {
  is_plan(costs, plan) and plans.favors_first_parties(costs, plan) and every other: List<Pair> {
    if is_plan(costs, other) { plans.is_as_good(costs, plan, other) }
  }
}

// The table has a row for each ranked party, which may take the same cabs for nothing.
spec fn is_costless_copy(costs: Costs, ranked: [Size], costless: Costs) -> Bool {
  costless.rows.size == ranked.size
    and costless.cab_count == costs.cab_count
    and costless.urgent.is_empty()
    and every at, party in ranked {
      every cab in 0..costs.cab_count {
        plans.is_allowed(costless, at, cab) == plans.is_allowed(costs, party, cab)
          and plans.cost_at(costless, at, cab) == 0
      }
    }
}

spec fn is_renumbered(ranked: [Size], by_rank: [Pair], plan: [Pair]) -> Bool {
  plan.size == by_rank.size and every at, pair in plan {
    ranked.get(by_rank[at].party) == pair.party and by_rank[at].cab == pair.cab
  }
}

// Otherwise the other plan could grow to a tie, and would serve more of the rows up to this one.
proof fn no_row_is_skipped(costless: Costs, plan: [Pair], other: [Pair], row: Size) {
  require is_best(costless, plan), is_plan(costless, other), costless.urgent.is_empty()
  require every party in 0..costless.rows.size {
    every cab in 0..costless.cab_count { plans.cost_at(costless, party, cab) == 0 }
  }

  require serves(other, row),
    every pair in plan {
      if pair.party < row { serves(other, pair.party) }
    }

  claim serves(plan, row)

  grows_without_dropping_anyone(costless, other, plan)
  prove every larger: List<Pair> {
    if is_plan(costless, larger) and larger.size >= plan.size and serves_all(larger, other) {
      serves(plan, row)
    }
  } by {
    prove total_cost(costless, plan) == 0 and total_cost(costless, larger) == 0
    prove plans.urgent_count(costless, plan) == 0 and plans.urgent_count(costless, larger) == 0
    prove served_among(row + 1, larger) <= served_among(row + 1, plan)
    covering_counts(plan, larger, party => party < row + 1)
  }
}

proof fn first_rows_are_highest(
  costs: Costs,
  ranked: [Size],
  costless: Costs,
  by_rank: [Pair],
  plan: [Pair],
  other: [Pair],
) {
  require is_ranking(costs, ranked),
    is_costless_copy(costs, ranked, costless),
    is_best(costless, by_rank)
  require is_renumbered(ranked, by_rank, plan), is_plan(costs, other)
  claim keeps_rank(ranked, plan, other)

  overdue = other.filter(pair => ranked.has(pair.party))
  prove is_plan(costs, overdue)
  rival = overdue.map(pair => Pair { party: ranked.find(pair.party) else 0, cab: pair.cab })
  prove is_renumbered(ranked, rival, overdue)
  prove every at, party in ranked { serves(rival, at) == serves(overdue, party) }
  prove every party in ranked { serves(overdue, party) == serves(other, party) }
  prove every at, party in ranked {
    if serves(other, party) and not serves(plan, party) {
      any higher in 0..at {
        serves(plan, ranked[higher]) and not serves(other, ranked[higher])
      }
    }
  } by {
    if by_rank.all(pair => pair.party >= at or serves(rival, pair.party)) {
      no_row_is_skipped(costless, by_rank, rival, at)
    }
  }
}

// The chosen plan can grow to the other's size, and the best plan scores no less than that.
proof fn urgency_costs_no_ride(costs: Costs, chosen: [Pair], plan: [Pair], other: [Pair]) {
  require is_plan(costs, chosen), is_best(costs, plan), is_plan(costs, other)
  require every party: Size { costs.urgent.has(party) == serves(chosen, party) }
  claim plan.size >= other.size
  claim if plan.size == other.size { serves_all(plan, chosen) }

  grows_without_dropping_anyone(costs, chosen, other)
  prove every larger: List<Pair> {
    if is_plan(costs, larger) and larger.size >= other.size and serves_all(larger, chosen) {
      plan.size >= other.size and if plan.size == other.size { serves_all(plan, chosen) }
    }
  } by {
    covering_counts(plan, larger, party => costs.urgent.has(party))
  }
}

proof fn urgency_settles_it(
  costs: Costs,
  ranked: [Size],
  chosen: [Pair],
  plan: [Pair],
  other: [Pair],
) {
  require is_plan(costs, chosen), every pair in chosen { ranked.has(pair.party) }
  require every rival: List<Pair> {
    if is_plan(costs, rival) { keeps_rank(ranked, chosen, rival) }
  }

  require every party: Size { costs.urgent.has(party) == serves(chosen, party) }
  require is_best(costs, plan), is_plan(costs, other)
  claim is_no_worse(costs, ranked, plan, other)

  plans.size_is_limited(costs, plan)
  urgency_costs_no_ride(costs, chosen, plan, plan)
  urgency_costs_no_ride(costs, chosen, plan, other)

  // The plan serves all the chosen parties, and can't serve another overdue one as well.
  prove every party in ranked { serves(plan, party) == serves(chosen, party) }
  if plan.size == other.size and ranked.all(party => serves(plan, party) == serves(other, party)) {
    covering_counts(plan, other, party => costs.urgent.has(party))
  }
}
