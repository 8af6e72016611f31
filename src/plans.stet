// One tick's problem, with the places and seats boiled down to a table of costs, and what it means
// to solve it. Every cab in the table is free. One that a plan doesn't send is idle, and to spare a
// cab is to leave it idle.
import ./cab_ties
import ./certificate
import ./hungarian
import ./shift { max_parties }

pub type Cost = u32

// `rows[party][cab]` is the cost of sending that cab to that party, or none if it mustn't be sent.
// Ties go to the earlier rows, so the caller puts them in order of call, or of rank.
//
// Serving an urgent party counts as much as serving two. Not every overdue party is urgent, but
// just those that priority.stet has chosen to serve at this tick.
pub data Costs { cab_count: Size, rows: List<List<Cost?>>, urgent: Set<Size> = Set() }
  where rows.size <= max_parties, every row in rows { row.size == cab_count }

pub data Pair { party: Size, cab: Size }

pub spec fn cost_of(costs: Costs, pair: Pair) -> Cost? {
  try (try costs.rows.get(pair.party)).get(pair.cab)
}

pub spec fn is_allowed(costs: Costs, party: Int, cab: Int) -> Bool {
  0 <= party < costs.rows.size and 0 <= cab < costs.cab_count and costs.rows[party][cab] is not none
}

// This is 0 for a pair that isn't allowed.
pub spec fn cost_at(costs: Costs, party: Int, cab: Int) -> Int {
  if is_allowed(costs, party, cab) { Int(costs.rows[party][cab] else 0) } else { 0 }
}

pub spec fn total_cost(costs: Costs, plan: [Pair]) -> Int {
  plan.sum(pair => Int(cost_of(costs, pair) else 0))
}

// No party and no cab is in two pairs.
pub spec fn is_one_to_one(plan: [Pair]) -> Bool {
  every i in 0..plan.size {
    every j in 0..i {
      plan[i].party != plan[j].party and plan[i].cab != plan[j].cab
    }
  }
}

pub spec fn is_plan(costs: Costs, plan: [Pair]) -> Bool {
  is_one_to_one(plan) and every pair in plan { cost_of(costs, pair) is not none }
}

pub proof fn size_is_limited(costs: Costs, plan: [Pair]) {
  require is_plan(costs, plan)
  claim plan.size <= costs.rows.size and plan.size <= costs.cab_count

  pigeonhole_in_range(plan, pair => pair.party, 0, costs.rows.size)
  pigeonhole_in_range(plan, pair => pair.cab, 0, costs.cab_count)
}

pub spec fn serves(plan: [Pair], party: Int) -> Bool {
  any pair in plan { pair.party == party }
}

pub spec fn serves_all(plan: [Pair], other: [Pair]) -> Bool {
  every pair in other { serves(plan, pair.party) }
}

pub spec fn sends(plan: [Pair], cab: Int) -> Bool {
  any pair in plan { pair.cab == cab }
}

// If the other plan serves all of a group that this one does, it serves at least as many of them,
// and only as many if they're the same.
pub proof fn covering_counts(plan: [Pair], other: [Pair], is_in_group: fn(Size) -> Bool) {
  require is_one_to_one(plan)
  require every pair in plan {
    if is_in_group(pair.party) { serves(other, pair.party) }
  }

  claim plan.count(pair => is_in_group(pair.party)) <= other.count(pair => is_in_group(pair.party))
  claim if plan.count(pair => is_in_group(pair.party))
      == other.count(pair => is_in_group(pair.party)) {
    every pair in other {
      if is_in_group(pair.party) { serves(plan, pair.party) }
    }
  }

  mine = plan.filter(pair => is_in_group(pair.party))
  theirs = other.filter(pair => is_in_group(pair.party)).map(pair => pair.party)
  pigeonhole(mine, pair => pair.party, theirs)
}

pub spec fn is_rising(numbers: [Size]) -> Bool {
  every i in 0..numbers.size {
    every j in 0..i { numbers[j] < numbers[i] }
  }
}

pub spec fn is_in_order(plan: [Pair]) -> Bool {
  every i in 0..plan.size {
    every j in 0..i { plan[j].party < plan[i].party }
  }
}

pub spec fn urgent_count(costs: Costs, plan: [Pair]) -> Int {
  plan.count(pair => costs.urgent.has(pair.party))
}

// How many parties the plan serves, with the urgent ones counted twice.
pub spec fn score(costs: Costs, plan: [Pair]) -> Int { plan.size + urgent_count(costs, plan) }

// `plan` scores more than `other`, or as much at no more cost.
pub spec fn is_as_good(costs: Costs, plan: [Pair], other: [Pair]) -> Bool {
  score(costs, plan) > score(costs, other)
    or (score(costs, plan) == score(costs, other)
      and total_cost(costs, plan) <= total_cost(costs, other))
}

pub spec fn is_tie(costs: Costs, plan: [Pair], other: [Pair]) -> Bool {
  score(costs, plan) == score(costs, other) and total_cost(costs, plan) == total_cost(costs, other)
}

// How many of the first so many parties the plan serves.
pub spec fn served_among(first: Int, plan: [Pair]) -> Int { plan.count(pair => pair.party < first) }

// Wherever a line is drawn in the queue, no plan that ties with this one serves more ahead of it.
pub spec fn favors_first_parties(costs: Costs, plan: [Pair]) -> Bool {
  every other: List<Pair> {
    every first in 0..=costs.rows.size {
      if is_plan(costs, other) and is_tie(costs, plan, other) {
        served_among(first, other) <= served_among(first, plan)
      }
    }
  }
}

// If the other plan leaves idle this cab of the plan's, it sends a later one that the plan doesn't.
pub spec fn pays_for_sparing(plan: [Pair], other: [Pair], cab: Int) -> Bool {
  if sends(plan, cab) and not sends(other, cab) {
    any later in other { later.cab > cab and not sends(plan, later.cab) }
  }
}

pub spec fn spares_later_cabs(plan: [Pair], other: [Pair]) -> Bool {
  every pair in plan { pays_for_sparing(plan, other, pair.cab) }
}

// The other plan serves the same parties at the same cost.
pub spec fn is_equally_good(costs: Costs, plan: [Pair], other: [Pair]) -> Bool {
  serves_all(plan, other)
    and serves_all(other, plan)
    and total_cost(costs, plan) == total_cost(costs, other)
}

pub spec fn spares_last_cabs(costs: Costs, plan: [Pair]) -> Bool {
  every other: List<Pair> {
    if is_plan(costs, other) and is_equally_good(costs, plan, other) {
      spares_later_cabs(plan, other)
    }
  }
}

// The search's answer is checked on every call, and is proved always to pass.
pub fn best_plan(costs: Costs) -> List<Pair> {
  claim is_plan(costs, result) and is_in_order(result)
  claim every other: List<Pair> {
    if is_plan(costs, other) { is_as_good(costs, result, other) }
  }

  claim favors_first_parties(costs, result) and spares_last_cabs(costs, result)
  claim terminates
  claim never panics

  (found, prices) = hungarian.search(costs)
  var plan = found
  spec before = plan
  cab_ties.spare_last_cabs(costs, prices, edit plan)
  proof cab_ties.first_parties_stay_favored(costs, prices, before, plan)
  if not certificate.shows_best(costs, plan, prices) { panic("the search missed the best plan") }
  plan
}
