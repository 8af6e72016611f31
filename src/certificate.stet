// Checks that a plan is the best, however it was found, in one pass over the table.
//
// Suppose that serving a party earns a reward, or two if it's urgent, less the cost of its cab.
// Give every party and cab a price, so that no pair earns more than its two prices. Then no plan
// earns more than all the prices together, and a plan that earns exactly that can't be beaten. If
// the reward is large enough, earning the most means scoring the most, and then costing the least.
import ./plans {
  Cost, Costs, Pair, cost_at, cost_of, is_allowed, is_as_good, is_one_to_one, is_plan, score,
  total_cost,
}

pub data Prices { reward: Int, parties: List<Int>, cabs: List<Int> }

// The reward at which one party outweighs the costs of a plan with one more pair than this.
pub fn reward_for(pair_count: Size) -> Int { (Int(Cost.max_value()) + 1) * (pair_count + 1) }

// What serving the party earns on top of the reward. An empty set isn't worth a lookup.
pub fn bonus(costs: Costs, reward: Int, party: Size) -> Int {
  if not costs.urgent.is_empty() and costs.urgent.has(party) { reward } else { 0 }
}

pub spec fn full_reward(costs: Costs, reward: Int, party: Int) -> Int {
  if Size.of(party) is some(row) and costs.urgent.has(row) { 2 * reward } else { reward }
}

pub spec fn outweighs(reward: Int, pair_count: Int) -> Bool {
  reward >= (Cost.max_value() + 1) * (pair_count + 1)
}

pub spec fn Prices.fit(self, costs: Costs) -> Bool {
  @parties.size == costs.rows.size and @cabs.size == costs.cab_count
}

pub spec fn Prices.are_in_range(self, costs: Costs) -> Bool {
  (every party, price in @parties { 0 <= price <= full_reward(costs, @reward, party) })
    and every price in @cabs { 0 <= price <= 2 * @reward }
}

pub spec fn Prices.of_party(self, party: Int) -> Int { @parties.get(party) else 0 }
pub spec fn Prices.of_cab(self, cab: Int) -> Int { @cabs.get(cab) else 0 }

// The amount by which a pair's two prices exceed what it would earn.
pub spec fn Prices.slack(self, costs: Costs, party: Int, cab: Int) -> Int {
  @of_party(party) + @of_cab(cab) + cost_at(costs, party, cab) - full_reward(costs, @reward, party)
}

pub spec fn Prices.is_tight(self, costs: Costs, party: Int, cab: Int) -> Bool {
  is_allowed(costs, party, cab) and @slack(costs, party, cab) == 0
}

// What a search has to find. No slack is negative, the plan's pairs have none, and whatever isn't
// in the plan has a price of 0.
pub spec fn Prices.support(self, costs: Costs, plan: [Pair]) -> Bool {
  is_plan(costs, plan)
    and @are_in_range(costs)
    and covers(costs, @reward, @parties, @cabs)
    and (every pair in plan { @is_tight(costs, pair.party, pair.cab) })
    and (every party, price in @parties {
      price == 0 or any pair in plan { pair.party == party }
    })
    and every cab, price in @cabs {
      price == 0 or any pair in plan { pair.cab == cab }
    }
}

pub fn shows_best(costs: Costs, plan: [Pair], prices: Prices) -> Bool {
  claim if result { is_plan(costs, plan) }
  claim if result {
    every other: List<Pair> {
      if is_plan(costs, other) { is_as_good(costs, plan, other) }
    }
  }

  // It passes what a search should find.
  claim if prices.support(costs, plan)
      and outweighs(prices.reward, min(costs.rows.size, costs.cab_count)) {
    result
  }

  claim never panics

  proof if prices.support(costs, plan) { earns_all_the_prices(costs, plan, prices) }
  cost = checked_cost(costs, plan) else return false
  proof plans.size_is_limited(costs, plan)
  if prices.reward < reward_for(min(costs.rows.size, costs.cab_count)) { return false }
  if not covers_every_pair(costs, prices) { return false }
  reward_count = plan.size + plan.count(pair => costs.urgent.has(pair.party))
  earnings = i128(prices.reward) * reward_count - cost
  if earnings != total(prices.parties) + total(prices.cabs) { return false }

  prove every other: List<Pair> {
    if is_plan(costs, other) { is_as_good(costs, plan, other) }
  } by {
    earns_at_most_the_prices(costs, other, prices.reward, prices.parties, prices.cabs)

    // This is the step that needs the reward to be large.
    earning_more_is_better(costs, plan, other, prices.reward)
  }

  true
}

// Returns the plan's cost, or none if it has a forbidden pair, or has a party or a cab twice.
fn checked_cost(costs: Costs, plan: [Pair]) -> Int? {
  claim if result is some(cost) { is_plan(costs, plan) and cost == total_cost(costs, plan) }
  claim if is_plan(costs, plan) { result is not none }

  var is_served = List.filled(costs.rows.size, false), is_sent = List.filled(costs.cab_count, false)
  var cost = 0
  for pair in plan {
    invariant 0 <= cost <= Cost.max_value() * is_served.count_of(true)

    row = try costs.rows.get(pair.party)
    cost += try (try row.get(pair.cab))
    if is_served[pair.party] or is_sent[pair.cab] { return none }
    is_served[pair.party] = true
    is_sent[pair.cab] = true
  }

  cost
}

// No price is negative, and no allowed pair earns more than its two prices.
spec fn covers(costs: Costs, reward: Int, parties: [Int], cabs: [Int]) -> Bool {
  parties.size == costs.rows.size
    and cabs.size == costs.cab_count
    and (every price in parties { price >= 0 })
    and (every price in cabs { price >= 0 })
    and every party, row in costs.rows {
      every cab, allowed in row {
        if allowed is some(cost) {
          full_reward(costs, reward, party) - cost <= parties[party] + cabs[cab]
        }
      }
    }
}

fn covers_every_pair(costs: Costs, prices: Prices) -> Bool {
  claim result == covers(costs, prices.reward, prices.parties, prices.cabs)

  if prices.parties.size != costs.rows.size or prices.cabs.size != costs.cab_count { return false }
  if prices.parties.any(price => price < 0) or prices.cabs.any(price => price < 0) { return false }
  for party, row in costs.rows {
    // Each cab's price and cost have to make up whatever the party's price leaves of its reward.
    reward = i128(prices.reward) + bonus(costs, prices.reward, party)
    if reward <= prices.parties[party] { continue }
    rest = u64(reward - prices.parties[party])
    for cab, allowed in row {
      cost = allowed else continue
      if rest > u64(prices.cabs[cab]) + u64(cost) { return false }
    }
  }

  true
}

fn total(prices: [Int]) -> i128 {
  claim result == prices.sum()

  prices.sum(price => i128(price))
}

proof fn earns_at_most_the_prices(
  costs: Costs,
  plan: [Pair],
  reward: Int,
  parties: [Int],
  cabs: [Int],
) {
  require is_plan(costs, plan), covers(costs, reward, parties, cabs)
  claim reward * score(costs, plan) - total_cost(costs, plan) <= parties.sum() + cabs.sum()

  each_price_counts_once(plan, parties, cabs)
  sum_le(plan, pair => earned_by(costs, reward, pair), pair => price_of(pair, parties, cabs))
  earnings_follow_the_score(costs, reward, plan)
}

pub spec fn earned_by(costs: Costs, reward: Int, pair: Pair) -> Int {
  full_reward(costs, reward, pair.party) - Int(cost_of(costs, pair) else 0)
}

pub proof fn earnings_follow_the_score(costs: Costs, reward: Int, plan: [Pair]) {
  claim plan.sum(pair => earned_by(costs, reward, pair))
    == reward * score(costs, plan) - total_cost(costs, plan)
}

pub spec fn price_of(pair: Pair, parties: [Int], cabs: [Int]) -> Int {
  (parties.get(pair.party) else 0) + (cabs.get(pair.cab) else 0)
}

// The induction takes off the last pair, and sets its prices to 0, which no other pair notices.
pub proof fn each_price_counts_once(plan: [Pair], parties: [Int], cabs: [Int]) {
  require is_one_to_one(plan)
  require every pair in plan { pair.party < parties.size and pair.cab < cabs.size }
  require every price in parties { price >= 0 }, every price in cabs { price >= 0 }
  claim plan.sum(pair => price_of(pair, parties, cabs)) <= parties.sum() + cabs.sum()
  decreases plan.size

  if plan.last() is some(last) {
    rest = plan[..plan.size - 1]
    other_parties = parties.with_item_at(last.party, 0)
    other_cabs = cabs.with_item_at(last.cab, 0)
    each_price_counts_once(rest, other_parties, other_cabs)
  }
}

pub proof fn earns_all_the_prices(costs: Costs, plan: [Pair], prices: Prices) {
  require prices.support(costs, plan)
  claim prices.reward * score(costs, plan) - total_cost(costs, plan)
    == prices.parties.sum() + prices.cabs.sum()

  no_price_is_left_over(plan, prices.parties, prices.cabs)
  sum_same(
    plan,
    pair => earned_by(costs, prices.reward, pair),
    pair => price_of(pair, prices.parties, prices.cabs),
  )
  earnings_follow_the_score(costs, prices.reward, plan)
}

// The induction is that of `each_price_counts_once`.
pub proof fn no_price_is_left_over(plan: [Pair], parties: [Int], cabs: [Int]) {
  require is_one_to_one(plan)
  require every pair in plan { pair.party < parties.size and pair.cab < cabs.size }
  require every party, price in parties {
    price == 0 or any pair in plan { pair.party == party }
  }

  require every cab, price in cabs {
    price == 0 or any pair in plan { pair.cab == cab }
  }

  claim plan.sum(pair => price_of(pair, parties, cabs)) == parties.sum() + cabs.sum()
  decreases plan.size

  if plan.last() is some(last) {
    rest = plan[..plan.size - 1]
    other_parties = parties.with_item_at(last.party, 0)
    other_cabs = cabs.with_item_at(last.cab, 0)
    no_price_is_left_over(rest, other_parties, other_cabs)
  }
}

proof fn earning_more_is_better(costs: Costs, plan: [Pair], other: [Pair], reward: Int) {
  require is_plan(costs, other), outweighs(reward, min(costs.rows.size, costs.cab_count))
  require reward * score(costs, other) - total_cost(costs, other)
    <= reward * score(costs, plan) - total_cost(costs, plan)
  claim is_as_good(costs, plan, other)

  plans.size_is_limited(costs, other)

  // No saving in cost can make up for one reward.
  prove total_cost(costs, other) < reward
}
