// Why the search breaks ties between parties as plans.stet says.
part of hungarian

// A party reaches as far as its cab, or else itself, unless it's a newcomer that's being placed.
spec fn Search.pairs_share_reach(self, newcomer: Size?) -> Bool {
  every party, held in @cab_of {
    match held {
      some(cab) => @reach.of_party(party) == @reach.of_cab(cab)
      none => newcomer == party or @reach.of_party(party) == party
    }
  }
}

// Idle cabs reach this party, and no cab reaches farther.
spec fn Search.idle_cabs_reach(self, party: Int) -> Bool {
  every cab, holder in @party_of {
    if holder is none { @reach.of_cab(cab) == party } else { @reach.of_cab(cab) <= party }
  }
}

spec fn Search.knows_reach(self, costs: Costs, joined: Int, farthest: Int) -> Bool {
  @reach.is_sound(costs, @prices, joined)
    and @pairs_share_reach(none)
    and @idle_cabs_reach(farthest)
}

spec fn Ending.reach(self, newcomer: Int) -> Int {
  if self is :left_out(party) { party } else { newcomer }
}

// No chain of this length leaves out a later party. Unless the ending reaches the newcomer, who is
// the latest of all, every such chain has been followed.
spec fn Search.leaves_out_latest(
  self,
  chains: Chains,
  newcomer: Size,
  ending: Ending,
  length: Int,
) -> Bool {
  latest = ending.reach(newcomer)
  chains.fit(@party_of.size)
    and (every party in 0..@cab_of.size {
      if @is_displaced(chains, newcomer, party) and @length_without(chains, party) == length {
        party <= latest
      }
    })
    and every cab, is_settled in chains.is_settled {
      is_settled or chains.lengths[cab] > length or latest == newcomer
    }
}

// Whatever the search has passed now reaches as far as the ending does. But if its price hasn't
// changed, others may still lead to it, so its reach mustn't grow.
spec fn Search.reach_after(
  self,
  chains: Chains,
  newcomer: Size,
  ending: Ending,
  length: Int,
) -> Reach {
  latest = ending.reach(newcomer)
  Reach {
    parties: range_list(0, @cab_of.size).map(party => {
      if not @is_displaced(chains, newcomer, party) { return @reach.of_party(party) }
      if @length_to(chains, party) < length { latest } else { min(@reach.of_party(party), latest) }
    }),
    cabs: range_list(0, @party_of.size).map(cab => {
      if chains.is_settled.get(cab) != true { return @reach.of_cab(cab) }
      if (chains.lengths.get(cab) else 0) < length {
        latest
      } else {
        min(@reach.of_cab(cab), latest)
      }
    }),
  }
}

// Reach never grows along a chain without slack, and this one starts no higher than it ends.
spec fn Search.chain_has_one_reach(
  self,
  costs: Costs,
  chains: Chains,
  newcomer: Size,
  ending: Ending,
) -> Bool {
  @reach.is_sound(costs, @prices, newcomer + 1)
    and @pairs_share_reach(newcomer)
    and @idle_cabs_reach(newcomer)
    and every party in 0..costs.rows.size {
      if @is_displaced(chains, newcomer, party) { @reach.of_party(party) <= ending.reach(newcomer) }
    }
}

proof fn repricing_keeps_reach(
  costs: Costs,
  before: Search,
  after: Search,
  chains: Chains,
  newcomer: Size,
  ending: Ending,
  length: Int,
) {
  require before.is_placing(costs, newcomer), before.knows_reach(costs, newcomer + 1, newcomer)
  require before.is_shortest(costs, chains, newcomer, length)
  require before.is_ending(chains, newcomer, ending, length)
  require before.leaves_out_latest(chains, newcomer, ending, length)
  require before.is_repriced(chains, newcomer, length, after.prices)
  require after.cab_of == before.cab_of, after.party_of == before.party_of
  require after.reach == before.reach_after(chains, newcomer, ending, length)
  claim after.chain_has_one_reach(costs, chains, newcomer, ending)
}

// Steps down from `top` to a level that has no price within one cost below it.
spec fn gap_in(prices: [Int], top: Int) -> Int {
  claim if top > Cost.max_value() * (prices.count(price => 0 < price < top) + 1) {
    0 < result <= top
      and every price in prices { price >= result or price < result - Cost.max_value() }
  }

  decreases max(top, 0)

  lower = top - Cost.max_value()
  if lower > 0 and prices.any(price => lower <= price < top) { gap_in(prices, lower) } else { top }
}

// A chain without slack can't cross a gap in the cabs' prices. The idle cabs are below one, and
// all that a waiting party can take are above it. So what's below may reach the next party.
spec fn Search.reach_for_next(self, costs: Costs, next: Int) -> Reach {
  gap = gap_in(@prices.cabs, @prices.reward)
  Reach {
    parties: range_list(0, @cab_of.size).map(party => {
      if full_reward(costs, @prices.reward, party) - @prices.of_party(party) < gap {
        next
      } else {
        @reach.of_party(party)
      }
    }),
    cabs: range_list(0, @party_of.size).map(cab => {
      if @prices.of_cab(cab) < gap { next } else { @reach.of_cab(cab) }
    }),
  }
}

proof fn idle_cabs_stay_out_of_reach(costs: Costs, before: Search, after: Search, joined: Int) {
  require before.is_solved(costs, joined), before.knows_reach(costs, joined, joined - 1)
  require joined <= costs.rows.size
  require certificate.outweighs(before.prices.reward, min(costs.rows.size, costs.cab_count))
  require after.cab_of == before.cab_of, after.party_of == before.party_of
  require after.prices == before.prices, after.reach == before.reach_for_next(costs, joined)
  claim after.knows_reach(costs, joined, joined)

  // There's a gap, because too few cabs have a price to fill the range up to the reward.
  prices = before.prices
  priced = range_list(0, costs.cab_count).filter(cab => 0 < prices.of_cab(cab) < prices.reward)
  pigeonhole_in_range(
    priced,
    cab => (before.party_of.get(cab) else none) else 0,
    0,
    costs.rows.size,
  )
  prove prices.cabs.count(price => 0 < price < prices.reward) == priced.size
  gap = gap_in(prices.cabs, prices.reward)
  prove 0 < gap <= prices.reward
  prove every price in prices.cabs { price >= gap or price < gap - Cost.max_value() }
}
