import random
import ./plans

// How good a plan is. The least is the best: it has the fewest left waiting, with the urgent ones
// counted twice, then the least cost, then leaves the latest parties waiting, and then the last
// cabs idle.
type Rank = (Int, Int, List<Bool>, Int)

fn rank_of(costs: Costs, plan: [Pair]) -> Rank {
  total = plan.sum(pair => Int(costs.rows[pair.party][pair.cab] else panic("a forbidden pair")))
  waits = List.filled_by(costs.rows.size, party => not plan.any(pair => pair.party == party))
  left = waits.count(is_waiting => is_waiting) + costs.urgent.count(party => waits[party])
  (left, total, waits, plan.sum(pair => 2.pow(pair.cab)))
}

// Tries every way to go on from `plan`, which has settled the parties before `party`.
fn best_rank(costs: Costs, plan: List<Pair> = [], party: Size = 0) -> Rank {
  if party == costs.rows.size { return rank_of(costs, plan) }
  var best = best_rank(costs, plan, party + 1)
  for cab, cost in costs.rows[party] {
    if cost is none or plan.any(pair => pair.cab == cab) { continue }
    rank = best_rank(costs, plan + [Pair { party, cab }], party + 1)
    if rank < best { best = rank }
  }

  best
}

fn expect_best(costs: Costs) {
  plan = plans.best_plan(costs)
  expect Set.of(plan.map(pair => pair.party)).size == plan.size
  expect Set.of(plan.map(pair => pair.cab)).size == plan.size
  expect rank_of(costs, plan) == best_rank(costs)
}

fn pairs_for(take rows: List<List<Cost?>>, urgent: [Size] = []) -> List<(Int, Int)> {
  (plan, _) = search(Costs { cab_count: rows[0].size, rows, urgent: Set.of(urgent) })
  plan.map(pair => (Int(pair.party), Int(pair.cab)))
}

test "the first party gives up its nearest cab when that lowers the total" {
  expect pairs_for([[1, 2], [2, 9]]) == [(0, 1), (1, 0)]
}

test "one more party outweighs any cost" {
  most = Cost.max_value()
  expect pairs_for([[0, most, none], [none, 0, most], [most, none, none]])
    == [(0, 1), (1, 2), (2, 0)]
}

test "an urgent party outweighs any cost, but has no claim on the nearest cab" {
  most = Cost.max_value()
  expect pairs_for([[0], [most], [0]], urgent: [1]) == [(1, 0)]
  expect pairs_for([[0, most], [most, none], [none, 0]], urgent: [0, 1]) == [(0, 1), (1, 0)]
  expect pairs_for([[1, 2], [2, 9]], urgent: [0]) == [(0, 1), (1, 0)]
}

test "a nearer party wins a cab, and an earlier one wins a tie" {
  expect pairs_for([[5], [4]]) == [(1, 0)]
  expect pairs_for([[5], [5]]) == [(0, 0)]
  expect pairs_for([[5, 5], [5, 5], [1, 1]]).map(pair => pair.0) == [0, 2]
}

test "the latest party is the one to wait, even if it's at the far end of a chain of swaps" {
  expect pairs_for([[0, 1], [0, none], [0, 1], [0, 0]]) == [(0, 0), (3, 1)]
}

test "of equally near idle cabs, the first is sent" {
  expect pairs_for([[7, none, 5, 5, 5]]) == [(0, 2)]
  expect pairs_for([[5, 5, 5, 5], [5, 5, 5, 5], [5, 5, 5, 5]]) == [(0, 0), (1, 1), (2, 2)]

  // That goes for a party that has had to give up its cab, too.
  expect pairs_for([[5, 1, 5, 5], [none, 1, none, none]]) == [(0, 0), (1, 1)]
}

// Other answers would be as good, but they'd change the replay of a dispatcher's old files.
test "the remaining ties go to the first chain of swaps that's found" {
  expect pairs_for([[0, 0, 0], [0, 1, 0]]) == [(0, 0), (1, 2)]  // An idle cab comes before a swap.
  expect pairs_for([[0, 1], [0, 1]]) == [(0, 0), (1, 1)]        // A swap has to gain something.

  // The party in the first cab is the one to move.
  expect pairs_for([[0, 0, 0], [0, 0, 0], [0, 0, 1]]) == [(0, 2), (1, 1), (2, 0)]
}

fn expect_every_table_best(party_count: Size, cab_count: Size) {
  choices: List<Cost?> = [none, 0, 1]
  for code in 0..3.pow(party_count * cab_count) {
    rows = List.filled_by(party_count, party => {
      List.filled_by(cab_count, cab => choices[code / 3.pow(cab_count * party + cab) % 3])
    })

    expect_best(Costs { cab_count, rows })
  }
}

test "every 3 by 3 table of two costs and none gets its best plan" { expect_every_table_best(3, 3) }

// Some ties only go wrong once two parties have to wait, which is rare in a square table.
test "every 4 by 2 table of two costs and none gets its best plan" { expect_every_table_best(4, 2) }

fn random_costs(edit rng: random.Rng) -> Costs {
  cab_count = rng.below(7)
  spread = [2, 5, 1000, 1 << 32][rng.below(4)]
  forbidden = rng.float()
  rows = List.filled_by(rng.below(7), _ => List.filled_by(cab_count, _ => {
    if rng.chance(forbidden) { none } else { some(Cost(rng.below(spread))) }
  }))

  Costs { cab_count, rows }
}

test "random tables of each shape up to 6 by 6 get their best plans" (seed: u64) {
  var rng = random.new(seed)
  expect_best(random_costs(edit rng))
}

fn with_urgent_parties(costs: Costs, edit rng: random.Rng) -> Costs {
  parties = List.filled_by(costs.rows.size, party => Size(party))
  Costs { ..costs, urgent: Set.of(parties.filter(_ => rng.chance(0.5))) }
}

test "so do those with urgent parties" (seed: u64) {
  var rng = random.new(seed)
  costs = random_costs(edit rng)
  expect_best(with_urgent_parties(costs, edit rng))
}

test "if everyone can be served, being urgent changes nobody's cab, even in a tie" (seed: u64) {
  var rng = random.new(seed)
  costs = random_costs(edit rng)
  plan = plans.best_plan(costs)
  if plan.size == costs.rows.size {
    expect plans.best_plan(with_urgent_parties(costs, edit rng)) == plan
  }
}
