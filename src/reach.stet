// Shows that a best plan also serves the earliest parties. Only proofs use this.
//
// Equally good plans differ by chains of swaps that have no slack. The reach of a party or a cab is
// a limit on how late a party such a chain can leave out, if it goes on from there. A chain that
// ends at an idle cab counts as reaching past every party. If no waiting party reaches past itself,
// then none can take a later one's place.
import ./certificate { Prices, price_of }
import ./plans { Costs, Pair, favors_first_parties, is_plan, served_among, total_cost }

pub spec data Reach { parties: List<Int>, cabs: List<Int> }

pub spec fn Reach.of_party(self, party: Int) -> Int { @parties.get(party) else 0 }
pub spec fn Reach.of_cab(self, cab: Int) -> Int { @cabs.get(cab) else 0 }

// A party reaches itself if leaving it out costs nothing, and as far as any cab that it can take.
pub spec fn Reach.is_sound(self, costs: Costs, prices: Prices, joined: Int) -> Bool {
  every party in 0..joined {
    (prices.of_party(party) > 0 or party <= @of_party(party)) and every cab in 0..costs.cab_count {
      if prices.is_tight(costs, party, cab) { @of_cab(cab) <= @of_party(party) }
    }
  }
}

pub spec fn Reach.supports(self, costs: Costs, prices: Prices, plan: [Pair]) -> Bool {
  @is_sound(costs, prices, costs.rows.size)
    and (every pair in plan { @of_party(pair.party) == @of_cab(pair.cab) })
    and (every party in 0..costs.rows.size {
      @of_party(party) == party or any pair in plan { pair.party == party }
    })
    and every cab in 0..costs.cab_count {
      @of_cab(cab) == costs.rows.size or any pair in plan { pair.cab == cab }
    }
}

pub proof fn first_parties_are_favored(costs: Costs, plan: [Pair], prices: Prices, reach: Reach) {
  require prices.support(costs, plan), reach.supports(costs, prices, plan)
  claim favors_first_parties(costs, plan)

  prove every other: List<Pair> {
    every first in 0..=costs.rows.size {
      if is_plan(costs, other) and plans.is_tie(costs, plan, other) {
        served_among(first, other) <= served_among(first, plan)
      }
    }
  } by {
    wins_with_a_bonus(costs, plan, other, prices, reach, first)
  }
}

// Pay a bonus of 1 for serving any of the first parties. The reach says how to change the prices so
// that they still support the plan, which therefore earns as many bonuses as any that it tied with.
proof fn wins_with_a_bonus(
  costs: Costs,
  plan: [Pair],
  other: [Pair],
  prices: Prices,
  reach: Reach,
  first: Int,
) {
  require prices.support(costs, plan), reach.supports(costs, prices, plan)
  require is_plan(costs, other), plans.is_tie(costs, plan, other), first <= costs.rows.size
  claim served_among(first, other) <= served_among(first, plan)

  parties = range_list(0, costs.rows.size).map(party => {
    prices.of_party(party) + Int(party < first) - Int(reach.of_party(party) < first)
  })

  cabs =
    range_list(0, costs.cab_count).map(cab => prices.of_cab(cab) + Int(reach.of_cab(cab) < first))
  certificate.no_price_is_left_over(plan, parties, cabs)
  certificate.each_price_counts_once(other, parties, cabs)
  sum_same(
    plan,
    pair => earnings(costs, prices.reward, first, pair),
    pair => price_of(pair, parties, cabs),
  )
  sum_le(
    other,
    pair => earnings(costs, prices.reward, first, pair),
    pair => price_of(pair, parties, cabs),
  )
  earnings_add_up(costs, prices.reward, first, plan)
  earnings_add_up(costs, prices.reward, first, other)
}

spec fn earnings(costs: Costs, reward: Int, first: Int, pair: Pair) -> Int {
  certificate.full_reward(costs, reward, pair.party)
    + Int(pair.party < first)
    - Int(plans.cost_of(costs, pair) else 0)
}

proof fn earnings_add_up(costs: Costs, reward: Int, first: Int, plan: [Pair]) {
  claim plan.sum(pair => earnings(costs, reward, first, pair))
    == reward * plans.score(costs, plan) + served_among(first, plan) - total_cost(costs, plan)
}
