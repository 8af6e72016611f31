// Finds the plan that serves the most parties at the least cost, by the Hungarian method with
// shortest augmenting paths. The worst case takes parties × cabs² steps.
//
// Serving a party earns a reward, less the cost of its cab. The reward is so large that one more
// party outweighs any costs, so the plan that earns the most is the one that we want. Parties join
// one at a time, and each sets off the cheapest chain of swaps that makes room for it.
import ./certificate { Prices, reward_for }
import ./plans { Cost, Costs, Pair }

// The prices are as certificate.stet describes. The amount by which a pair's two prices exceed what
// it would earn is its slack. A pair that's in the plan has no slack, and whatever isn't in the
// plan has a price of 0.
type Search {
  prices: Prices,
  cab_of: List<Size?>,    // by party
  party_of: List<Size?>,  // by cab
}

// The cheapest chains of swaps that start at a new party. A chain's length is its total slack.
type Chains {
  lengths: List<Int>,      // by cab: the shortest chain found so far that takes it
  takers: List<Size>,      // by cab: the party that takes it in that chain
  is_settled: List<Bool>,  // by cab: whether that chain is known to be the shortest
}

// A chain ends when a party takes a cab that nobody has, or goes without.
type Ending = spare_cab(Size) | left_out(Size)

const unreached = Int.max_value()

// Returns the best plan, in order of party, and the prices that show it to be the best. If several
// plans are equally good, it's one that serves the earliest parties.
pub fn search(costs: Costs) -> (List<Pair>, Prices) {
  claim plans.is_in_order(result.0)

  party_count = costs.rows.size
  var state = Search {
    prices: Prices {
      reward: reward_for(min(party_count, costs.cab_count)),
      parties: List.filled(party_count, 0),
      cabs: List.filled(costs.cab_count, 0),
    },
    cab_of: List.filled(party_count, none),
    party_of: List.filled(costs.cab_count, none),
  }

  var chains = Chains {
    lengths: List.filled(costs.cab_count, unreached),
    takers: List.filled(costs.cab_count, 0),
    is_settled: List.filled(costs.cab_count, false),
  }

  for party in 0..party_count {
    state.prices.parties[party] = state.prices.reward  // No pair earns more than this.
    (ending, length) = state.find_shortest_chain(costs, party, edit chains)
    state.adjust_prices(party, chains, length)
    state.swap_along(chains, ending)
  }

  var plan = List<Pair>()
  for party, held in state.cab_of {
    if held is some(cab) { plan.push(Pair { party, cab }) }
  }

  (plan, state.prices)
}

// Dijkstra's algorithm over the slacks. Returns how the shortest chain ends, and its length.
fn Search.find_shortest_chain(
  self,
  costs: Costs,
  newcomer: Size,
  edit chains: Chains,
) -> (Ending, Int) {
  chains.lengths.fill(unreached)
  chains.is_settled.fill(false)

  var party = newcomer, length = 0
  var left_out = newcomer, left_out_length = unreached
  loop {
    // Leaving a party out gives up its price. In a tie, the later party is the one to wait.
    without_party = length + @prices.parties[party]
    if without_party < left_out_length or (without_party == left_out_length and party > left_out) {
      left_out = party
      left_out_length = without_party
    }

    cab = @extend_chains(costs.rows[party], party, length, edit chains) else break
    length = chains.lengths[cab]

    // A chain of equal length might still leave out a later party, but none is after the newcomer.
    if length > left_out_length or (length == left_out_length and left_out == newcomer) { break }

    party = @party_of[cab] else return (:spare_cab(cab), length)
    chains.is_settled[cab] = true
  }

  (:left_out(left_out), left_out_length)
}

// Tries each cab for a party that a chain of this length has left without one. Returns the
// unsettled cab that now has the shortest chain, if any has one.
fn Search.extend_chains(
  self,
  row: [Cost?],
  party: Size,
  length: Int,
  edit chains: Chains,
) -> Size? {
  base = length + @prices.parties[party] - @prices.reward
  var nearest: Size? = none, shortest = unreached, is_spare = false
  for cab, allowed in row {
    if chains.is_settled[cab] { continue }
    if allowed is some(cost) {
      extended = base + @prices.cabs[cab] + cost
      if extended < chains.lengths[cab] {
        chains.lengths[cab] = extended
        chains.takers[cab] = party
      }
    }

    // A spare cab wins a tie because it ends the search, which matters when cabs share a depot.
    reach = chains.lengths[cab]
    if reach > shortest or reach == unreached { continue }
    if reach < shortest or (not is_spare and @party_of[cab] is none) {
      nearest = cab
      shortest = reach
      is_spare = @party_of[cab] is none
    }
  }

  nearest
}

// Takes all the slack out of the shortest chain, without making any other slack negative.
fn Search.adjust_prices(edit self, newcomer: Size, chains: Chains, shortest: Int) {
  @prices.parties[newcomer] -= shortest
  for cab, is_settled in chains.is_settled {
    if not is_settled { continue }
    holder = @party_of[cab] else panic("only a cab that has a party is settled")
    rise = shortest - chains.lengths[cab]
    @prices.cabs[cab] += rise
    @prices.parties[holder] -= rise
  }
}

// Hands each cab in the chain to its taker, from the end back to the newcomer, who gives up none.
fn Search.swap_along(edit self, chains: Chains, ending: Ending) {
  var released: Size? = match ending {
    :spare_cab(cab) => cab
    :left_out(party) => @cab_of[party].take()
  }

  while released is some(cab) {
    taker = chains.takers[cab]
    @party_of[cab] = taker
    released = replace(edit @cab_of[taker], cab)
  }
}
