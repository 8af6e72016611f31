import random
import ./plans

// How good a plan is. The least is the best: it has the fewest left waiting, then the least cost,
// and then leaves the latest parties waiting.
type Rank = (Int, Int, List<Bool>)

fn rank_of(costs: Costs, plan: [Pair]) -> Rank {
  total = plan.sum(pair => Int(costs.rows[pair.party][pair.cab] else panic("a forbidden pair")))
  waits = List.filled_by(costs.rows.size, party => not plan.any(pair => pair.party == party))
  (waits.count(is_waiting => is_waiting), total, waits)
}

// Tries every way to go on from `plan`, which has settled the parties before `party`.
fn best_rank(costs: Costs, plan: List<Pair> = [], party: Size = 0) -> Rank {
  if party == costs.rows.size { return rank_of(costs, plan) }
  var best = best_rank(costs, plan, party + 1)
  for cab, cost in costs.rows[party] {
    if cost is none or plan.any(pair => pair.cab == cab) { continue }
    rank = best_rank(costs, plan + [Pair { party, cab }], party + 1)
    if rank < best { best = rank }
  }

  best
}

fn expect_best(costs: Costs) {
  plan = plans.best_plan(costs)
  expect Set.of(plan.map(pair => pair.party)).size == plan.size
  expect Set.of(plan.map(pair => pair.cab)).size == plan.size
  expect rank_of(costs, plan) == best_rank(costs)
}

fn pairs_for(take rows: List<List<Cost?>>) -> List<(Int, Int)> {
  (plan, _) = search(Costs { cab_count: rows[0].size, rows })
  plan.map(pair => (Int(pair.party), Int(pair.cab)))
}

test "the first party gives up its nearest cab when that lowers the total" {
  expect pairs_for([[1, 2], [2, 9]]) == [(0, 1), (1, 0)]
}

test "one more party outweighs any cost" {
  most = Cost.max_value()
  expect pairs_for([[0, most, none], [none, 0, most], [most, none, none]])
    == [(0, 1), (1, 2), (2, 0)]
}

test "a nearer party wins a cab, and an earlier one wins a tie" {
  expect pairs_for([[5], [4]]) == [(1, 0)]
  expect pairs_for([[5], [5]]) == [(0, 0)]
  expect pairs_for([[5, 5], [5, 5], [1, 1]]).map(pair => pair.0) == [0, 2]
}

test "every 3 by 3 table of two costs and none gets its best plan" {
  choices: List<Cost?> = [none, 0, 1]
  for code in 0..3.pow(9) {
    rows = List.filled_by(3, party => {
      List.filled_by(3, cab => choices[code / 3.pow(3 * party + cab) % 3])
    })

    expect_best(Costs { cab_count: 3, rows })
  }
}

test "random tables of each shape up to 6 by 6 get their best plans" (seed: u64) {
  var rng = random.new(seed)
  cab_count = rng.below(7)
  spread = [2, 5, 1000, 1 << 32][rng.below(4)]
  forbidden = rng.float()
  rows = List.filled_by(rng.below(7), _ => List.filled_by(cab_count, _ => {
    if rng.chance(forbidden) { none } else { some(Cost(rng.below(spread))) }
  }))

  expect_best(Costs { cab_count, rows })
}
