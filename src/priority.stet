// Chooses a tick's plan when some of the parties are overdue.
//
// Parties that can be served together can also be served by a plan that's as large as any, since a
// chain of swaps makes room for one more without dropping anybody. So the overdue parties to serve
// can be chosen first, with no regard to the others, and it never costs a ride to insist on them.
// The search insists on them because they're marked as urgent.
part priority_proofs

import ./plans {
  Cost, Costs, Pair, covering_counts, is_plan, served_among, serves, serves_all, total_cost,
}

// The list has the overdue parties, highest first, and each just once.
pub spec fn is_ranking(costs: Costs, ranked: [Size]) -> Bool {
  ranked.all_distinct(party => party) and every party in ranked { party < costs.rows.size }
}

// The other plan only serves an overdue party that this one doesn't by dropping a higher one.
pub spec fn keeps_rank(ranked: [Size], plan: [Pair], other: [Pair]) -> Bool {
  every at, party in ranked {
    if serves(other, party) and not serves(plan, party) {
      any higher in 0..at {
        serves(plan, ranked[higher]) and not serves(other, ranked[higher])
      }
    }
  }
}

// The plan costs less than the other, or as much with the earlier parties.
pub spec fn is_nearer(costs: Costs, plan: [Pair], other: [Pair]) -> Bool {
  total_cost(costs, plan) < total_cost(costs, other)
    or (total_cost(costs, plan) == total_cost(costs, other) and every first in 0..=costs.rows.size {
      served_among(first, other) <= served_among(first, plan)
    })
}

pub spec fn is_no_worse(costs: Costs, ranked: [Size], plan: [Pair], other: [Pair]) -> Bool {
  plan.size >= other.size
    and keeps_rank(ranked, plan, other)
    and if plan.size == other.size
        and (every party in ranked { serves(plan, party) == serves(other, party) }) {
          is_nearer(costs, plan, other)
        }
}

pub fn best_plan(take costs: Costs, ranked: [Size]) -> List<Pair> {
  proved require is_ranking(costs, ranked)
  claim is_plan(old costs, result) and plans.is_in_order(result)
  claim plans.spares_last_cabs(old costs, result)
  claim every other: List<Pair> {
    if is_plan(old costs, other) { is_no_worse(old costs, ranked, result, other) }
  }

  claim terminates
  claim never panics

  spec given = costs
  chosen = plan_by_rank(costs, ranked)
  costs.urgent = Set.of(chosen.map(pair => pair.party))

  // Without these steps, the proof below can run out of time once `replay` is around it.
  prove every party: Size { costs.urgent.has(party) == serves(chosen, party) }
  prove every rival: List<Pair> { is_plan(costs, rival) == is_plan(given, rival) }
  plan = plans.best_plan(costs)
  prove is_best(costs, plan)
  prove every other: List<Pair> {
    if is_plan(given, other) { is_no_worse(given, ranked, plan, other) }
  } by {
    urgency_settles_it(costs, ranked, chosen, plan, other)
  }

  plan
}

// Serves each of the ranked parties that can be served together with those before it. That's how
// the search settles a tie, and all the largest plans tie in a table where nothing has a cost.
fn plan_by_rank(costs: Costs, ranked: [Size]) -> List<Pair> {
  proved require is_ranking(costs, ranked)
  claim is_plan(costs, result) and every pair in result { ranked.has(pair.party) }
  claim every other: List<Pair> {
    if is_plan(costs, other) { keeps_rank(ranked, result, other) }
  }

  claim terminates
  claim never panics

  if ranked.is_empty() { return [] }
  proof pigeonhole_in_range(ranked, party => party, 0, costs.rows.size)
  rows = ranked.map(party => costs.rows[party].map(cost => cost.map(_ => Cost(0))))
  costless = Costs { cab_count: costs.cab_count, rows }
  by_rank = plans.best_plan(costless)
  plan = by_rank.map(pair => Pair { party: ranked[pair.party], cab: pair.cab })
  prove every other: List<Pair> {
    if is_plan(costs, other) { keeps_rank(ranked, plan, other) }
  } by {
    first_rows_are_highest(costs, ranked, costless, by_rank, plan, other)
  }

  plan
}
