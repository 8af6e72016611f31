// What the search keeps true from one step to the next, and the lemmas behind its claims.
part of hungarian

spec fn Search.fits(self, costs: Costs) -> Bool {
  @prices.fit(costs) and @cab_of.size == costs.rows.size and @party_of.size == costs.cab_count
}

// The two lists describe the same pairs, apart from a cab that's between parties.
spec fn Search.is_paired(self, released: Size?) -> Bool {
  (every party, held in @cab_of {
    if held is some(cab) {
      cab < @party_of.size and released != cab and @party_of[cab] == party
    }
  })
    and every cab, holder in @party_of {
      if released != cab and holder is some(party) {
        party < @cab_of.size and @cab_of[party] == cab
      }
    }
}

// Only parties that have joined have cabs, and their pairs have no slack.
spec fn Search.has_tight_pairs(self, costs: Costs, joined: Int) -> Bool {
  every party, held in @cab_of {
    if held is some(cab) { party < joined and @prices.is_tight(costs, party, cab) }
  }
}

// Whatever isn't in the plan has a price of 0, apart from a newcomer that's still to be placed.
spec fn Search.has_unpriced_leftovers(self, newcomer: Size?, released: Size?) -> Bool {
  (every party, held in @cab_of {
    if held is none and newcomer != party { @prices.of_party(party) == 0 }
  })
    and every cab, holder in @party_of {
      if holder is none and released != cab { @prices.of_cab(cab) == 0 }
    }
}

// No price is out of range, and no pair with a party that has joined has negative slack.
spec fn is_priced_fairly(costs: Costs, prices: Prices, joined: Int) -> Bool {
  prices.are_in_range(costs) and every party in 0..joined {
    every cab in 0..costs.cab_count {
      if is_allowed(costs, party, cab) { prices.slack(costs, party, cab) >= 0 }
    }
  }
}

// The plan is the best for the parties that have joined.
spec fn Search.is_solved(self, costs: Costs, joined: Int) -> Bool {
  @fits(costs)
    and @is_paired(none)
    and @has_tight_pairs(costs, joined)
    and @has_unpriced_leftovers(none, none)
    and is_priced_fairly(costs, @prices, joined)
}

// It's the best for the parties before the newcomer, who has a price but no cab.
spec fn Search.is_placing(self, costs: Costs, newcomer: Size) -> Bool {
  @fits(costs)
    and newcomer < costs.rows.size
    and @is_paired(none)
    and @has_tight_pairs(costs, newcomer)
    and @has_unpriced_leftovers(newcomer, none)
    and is_priced_fairly(costs, @prices, newcomer + 1)
}

spec fn Chains.fit(self, cab_count: Int) -> Bool {
  @lengths.size == cab_count
    and @takers.size == cab_count
    and @is_settled.size == cab_count
    and @turns.size == cab_count
}

spec fn Chains.settled_count(self) -> Int { @is_settled.count(is_settled => is_settled) }

// The party is the newcomer, or a chain that's known to be the shortest takes its cab.
spec fn Search.is_displaced(self, chains: Chains, newcomer: Int, party: Int) -> Bool {
  party == newcomer
    or (0 <= party < @cab_of.size
      and @cab_of[party] is some(cab)
      and cab < chains.is_settled.size
      and chains.is_settled[cab])
}

// The length of the chain that leaves a displaced party without a cab.
spec fn Search.length_to(self, chains: Chains, party: Int) -> Int {
  if 0 <= party < @cab_of.size and @cab_of[party] is some(cab) and cab < chains.lengths.size {
    chains.lengths[cab]
  } else {
    0
  }
}

// The length of the chain that ends by leaving a displaced party out.
spec fn Search.length_without(self, chains: Chains, party: Int) -> Int {
  @length_to(chains, party) + @prices.of_party(party)
}

// Each chain leads back to the newcomer, through cabs that were settled ever earlier.
spec fn Search.leads_back(self, chains: Chains, newcomer: Int) -> Bool {
  chains.fit(@party_of.size) and every cab, taker in chains.takers {
    chains.turns[cab] <= @party_of.size
      and if chains.lengths[cab] != unreached {
        taker < @cab_of.size and match @cab_of[taker] {
          some(held) => held < @party_of.size
            and chains.is_settled[held]
            and chains.turns[held] < chains.turns[cab]
          none => taker == newcomer
        }
      }
  }
}

// Each chain's length is that of the chain before it, and the slack of its last pair.
spec fn Search.adds_up(self, costs: Costs, chains: Chains) -> Bool {
  chains.fit(costs.cab_count) and every cab, taker in chains.takers {
    if chains.lengths[cab] != unreached {
      is_allowed(costs, taker, cab)
        and chains.lengths[cab] == @length_to(chains, taker) + @prices.slack(costs, taker, cab)
    }
  }
}

// The settled cabs have parties and are no farther than `length`, and the others are no nearer.
spec fn Search.is_settled_to(self, chains: Chains, length: Int) -> Bool {
  chains.fit(@party_of.size)
    and 0 <= length <= 2 * @prices.reward
    and every cab, is_settled in chains.is_settled {
      if is_settled {
        @party_of[cab] is not none and 0 <= chains.lengths[cab] <= length
      } else {
        chains.lengths[cab] >= length
      }
    }
}

// The cab's chain now ends with this party if that's shorter, and otherwise it's as it was.
spec fn Search.has_offered(
  self,
  row: [Cost?],
  party: Size,
  reward: Int,
  length: Int,
  before: Chains,
  after: Chains,
  cab: Int,
) -> Bool {
  if not (0 <= cab < row.size and before.fit(row.size) and after.fit(row.size)) { return false }
  extended = length + @prices.of_party(party) + @prices.of_cab(cab) + Int(row[cab] else 0) - reward
  if not before.is_settled[cab] and row[cab] is not none and extended < before.lengths[cab] {
    after.lengths[cab] == extended and after.takers[cab] == party
  } else {
    after.lengths[cab] == before.lengths[cab] and after.takers[cab] == before.takers[cab]
  }
}

// A shorter chain comes first, then an idle cab, and then an earlier one.
spec fn Search.comes_first(self, chains: Chains, cab: Int, other: Int) -> Bool {
  if not (chains.fit(@party_of.size)
      and 0 <= cab < @party_of.size
      and 0 <= other < @party_of.size) {
    return false
  }

  if chains.lengths[cab] != chains.lengths[other] {
    return chains.lengths[cab] < chains.lengths[other]
  }

  is_idle = @party_of[cab] is none
  if is_idle == (@party_of[other] is none) { cab <= other } else { is_idle }
}

// Of the unsettled cabs before `end` that have a chain, this one comes first.
spec fn Search.is_nearest(self, chains: Chains, nearest: Size?, end: Int) -> Bool {
  chains.fit(@party_of.size) and end <= @party_of.size and match nearest {
    some(cab) => cab < end
      and not chains.is_settled[cab]
      and chains.lengths[cab] != unreached
      and every other in 0..end { chains.is_settled[other] or @comes_first(chains, cab, other) }
    none => every cab in 0..end { chains.is_settled[cab] or chains.lengths[cab] == unreached }
  }
}

// No chain would be shorter if this party took the cab.
spec fn Search.has_tried(self, costs: Costs, chains: Chains, party: Int) -> Bool {
  every cab, length in chains.lengths {
    if is_allowed(costs, party, cab) {
      length <= @length_to(chains, party) + @prices.slack(costs, party, cab)
    }
  }
}

spec fn Search.is_ending(
  self,
  chains: Chains,
  newcomer: Size,
  ending: Ending,
  length: Int,
) -> Bool {
  chains.fit(@party_of.size) and match ending {
    :idle_cab(cab) =>
      cab < @party_of.size and @party_of[cab] is none and chains.lengths[cab] == length
    :left_out(party) =>
      @is_displaced(chains, newcomer, party) and @length_without(chains, party) == length
  }
}

// The chains are real, and none can end in less than `length`.
spec fn Search.is_shortest(
  self,
  costs: Costs,
  chains: Chains,
  newcomer: Size,
  length: Int,
) -> Bool {
  @leads_back(chains, newcomer)
    and @adds_up(costs, chains)
    and @is_settled_to(chains, length)
    and every party in 0..costs.rows.size {
      if @is_displaced(chains, newcomer, party) {
        @has_tried(costs, chains, party) and length <= @length_without(chains, party)
      }
    }
}

// Each settled cab's price has risen by what its chain lacks of `length`, and its party's has
// fallen.
spec fn Search.is_repriced(self, chains: Chains, newcomer: Size, length: Int, new: Prices) -> Bool {
  chains.fit(new.cabs.size)
    and new.reward == @prices.reward
    and new.parties.size == @prices.parties.size
    and (every party, price in new.parties {
      price
        == @prices.of_party(party)
          - if @is_displaced(chains, newcomer, party) {
            length - @length_to(chains, party)
          } else {
            0
          }
    })
    and every cab, price in new.cabs {
      price
        == @prices.of_cab(cab)
          + if chains.is_settled[cab] { length - chains.lengths[cab] } else { 0 }
    }
}

// The cab may be in the chain that has this ending.
spec fn Chains.may_pass(self, ending: Ending, cab: Int) -> Bool {
  0 <= cab < @is_settled.size and (@is_settled[cab] or (ending is :idle_cab(idle) and idle == cab))
}

// The chain has no slack left, so swapping along it keeps the prices right.
spec fn Search.may_swap(
  self,
  costs: Costs,
  chains: Chains,
  newcomer: Size,
  ending: Ending,
) -> Bool {
  @is_placing(costs, newcomer)
    and @leads_back(chains, newcomer)
    and (every cab, taker in chains.takers {
      if chains.may_pass(ending, cab) {
        chains.lengths[cab] != unreached and @prices.is_tight(costs, taker, cab)
      }
    })
    and match ending {
      :idle_cab(cab) => cab < @party_of.size and @party_of[cab] is none
      :left_out(party) => @is_displaced(chains, newcomer, party) and @prices.of_party(party) == 0
    }
}

// No slack turns negative, since every displaced party has tried every cab. No price does, since
// leaving its party out would then have been a shorter chain.
proof fn repricing_clears_the_chain(
  costs: Costs,
  before: Search,
  after: Search,
  chains: Chains,
  newcomer: Size,
  ending: Ending,
  length: Int,
) {
  require before.is_placing(costs, newcomer), 2 * before.prices.reward < unreached
  require before.is_shortest(costs, chains, newcomer, length)
  require before.is_ending(chains, newcomer, ending, length)
  require before.is_repriced(chains, newcomer, length, after.prices)
  require after.cab_of == before.cab_of, after.party_of == before.party_of
  claim after.may_swap(costs, chains, newcomer, ending)
}
