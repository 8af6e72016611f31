// Compares `best_plan` with trying every plan.
import random

// How good a plan is. The least is the best: it has the fewest left waiting, with the urgent ones
// counted twice, then the least cost, then leaves the latest parties waiting, and then the last
// cabs idle.
type Rank = (Int, Int, List<Bool>, Int)

fn rank_of(costs: Costs, plan: [Pair]) -> Rank {
  total = plan.sum(pair => Int(costs.rows[pair.party][pair.cab] else panic("a forbidden pair")))
  waits = List.filled_by(costs.rows.size, party => not plan.any(pair => pair.party == party))
  left = waits.count(is_waiting => is_waiting) + costs.urgent.count(party => waits[party])
  (left, total, waits, plan.sum(pair => 2.pow(pair.cab)))
}

// Tries every way to go on from `plan`, which has settled the parties before `party`.
fn best_rank(costs: Costs, plan: List<Pair> = [], party: Size = 0) -> Rank {
  if party == costs.rows.size { return rank_of(costs, plan) }
  var best = best_rank(costs, plan, party + 1)
  for cab, cost in costs.rows[party] {
    if cost is none or plan.any(pair => pair.cab == cab) { continue }
    rank = best_rank(costs, plan + [Pair { party, cab }], party + 1)
    if rank < best { best = rank }
  }

  best
}

fn expect_best_plan(costs: Costs) {
  plan = best_plan(costs)
  expect Set.of(plan.map(pair => pair.party)).size == plan.size
  expect Set.of(plan.map(pair => pair.cab)).size == plan.size
  expect rank_of(costs, plan) == best_rank(costs)
}

fn expect_every_table_best(party_count: Size, cab_count: Size) {
  choices: List<Cost?> = [none, 0, 1]
  for code in 0..3.pow(party_count * cab_count) {
    rows = List.filled_by(party_count, party => {
      List.filled_by(cab_count, cab => choices[code / 3.pow(cab_count * party + cab) % 3])
    })

    expect_best_plan(Costs { cab_count, rows })
  }
}

test "every 3 by 3 table of two costs and none gets its best plan" { expect_every_table_best(3, 3) }

// Some ties only go wrong once two parties have to wait, which is rare in a square table.
test "every 4 by 2 table of two costs and none gets its best plan" { expect_every_table_best(4, 2) }

fn random_costs(edit rng: random.Rng) -> Costs {
  cab_count = rng.below(7)
  spread = [2, 5, 1000, 1 << 32][rng.below(4)]
  forbidden = rng.float()
  rows = List.filled_by(rng.below(7), _ => List.filled_by(cab_count, _ => {
    if rng.chance(forbidden) { none } else { some(Cost(rng.below(spread))) }
  }))

  Costs { cab_count, rows }
}

test "random tables of each shape up to 6 by 6 get their best plans" (seed: u64) {
  var rng = random.new(seed)
  expect_best_plan(random_costs(edit rng))
}

fn with_urgent_parties(costs: Costs, edit rng: random.Rng) -> Costs {
  parties = List.filled_by(costs.rows.size, party => Size(party))
  Costs { ..costs, urgent: Set.of(parties.filter(_ => rng.chance(0.5))) }
}

test "random tables with urgent parties get their best plans" (seed: u64) {
  var rng = random.new(seed)
  costs = random_costs(edit rng)
  expect_best_plan(with_urgent_parties(costs, edit rng))
}

test "if everyone can be served, being urgent changes nobody's cab, even in a tie" (seed: u64) {
  var rng = random.new(seed)
  costs = random_costs(edit rng)
  plan = best_plan(costs)
  if plan.size == costs.rows.size {
    expect best_plan(with_urgent_parties(costs, edit rng)) == plan
  }
}
