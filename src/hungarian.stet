// Finds the plan that scores the most at the least cost, by the Hungarian method with shortest
// augmenting paths. The worst case takes parties × cabs² steps.
//
// Serving a party earns a reward, or two if it's urgent, less the cost of its cab. One more reward
// outweighs any costs, so the plan that earns the most is the one that we want. Parties join one at
// a time, and each sets off the cheapest chain of swaps that makes room for it.
part hungarian_proofs, hungarian_ties

import ./certificate { Prices, bonus, full_reward, reward_for }
import ./plans { Cost, Costs, Pair, is_allowed }
import ./reach { Reach }

// The prices are as certificate.stet describes. The amount by which a pair's two prices exceed what
// it would earn is its slack. A pair that's in the plan has no slack, and whatever isn't in the
// plan has a price of 0.
type Search {
  prices: Prices,
  cab_of: List<Size?>,      // by party
  party_of: List<Size?>,    // by cab
  reach: ProofOnly<Reach>,  // for the proof about ties, as reach.stet describes
}

// The cheapest chains of swaps that start at a new party. A chain's length is its total slack.
type Chains {
  lengths: List<Int>,      // by cab: the shortest chain found so far that takes it
  takers: List<Size>,      // by cab: the party that takes it in that chain
  is_settled: List<Bool>,  // by cab: whether that chain is known to be the shortest

  // By cab: how many were settled before it, or the number of cabs if it isn't settled.
  turns: ProofOnly<List<Size>> = proof_only([]),
}

// A chain ends when a party takes a cab that nobody has, or goes without.
type Ending = idle_cab(Size) | left_out(Size)

const unreached = Int.max_value()

// Returns the best plan, in order of party, and the prices that show it to be the best. If several
// plans are equally good, it's one that serves the earliest parties.
pub fn search(costs: Costs) -> (List<Pair>, Prices) {
  claim plans.is_in_order(result.0)
  claim plans.favors_first_parties(costs, result.0)
  claim result.1.support(costs, result.0)
  claim certificate.outweighs(result.1.reward, min(costs.rows.size, costs.cab_count))
  claim 2 * result.1.reward <= Int.max_value()
  claim terminates
  claim never panics

  party_count = costs.rows.size
  reward = reward_for(min(party_count, costs.cab_count))
  var state = Search {
    prices: Prices {
      reward,
      parties: List.filled(party_count, 0),
      cabs: List.filled(costs.cab_count, 0),
    },
    cab_of: List.filled(party_count, none),
    party_of: List.filled(costs.cab_count, none),
    reach: proof_only(Reach { parties: range_list(0, party_count), cabs: [] }),
  }

  var chains = Chains {
    lengths: List.filled(costs.cab_count, unreached),
    takers: List.filled(costs.cab_count, 0),
    is_settled: List.filled(costs.cab_count, false),
  }

  for party in 0..party_count {
    invariant state.is_solved(costs, party)
    invariant state.knows_reach(costs, party, party)
    invariant state.prices.reward == reward
    invariant chains.lengths.size == costs.cab_count
      and chains.takers.size == costs.cab_count
      and chains.is_settled.size == costs.cab_count

    // None of the party's pairs earns more than this.
    state.prices.parties[party] = reward + bonus(costs, reward, party)
    (ending, length) = state.find_shortest_chain(costs, party, edit chains)

    spec before = state
    state.adjust_prices(party, chains, length)
    proof repricing_clears_the_chain(costs, before, state, chains, party, ending, length)
    state.reach = proof_only(before.reach_after(chains, party, ending, length))
    proof repricing_keeps_reach(costs, before, state, chains, party, ending, length)

    state.swap_along(chains, ending, proof_only(costs), proof_only(party))

    // The rest is only for the proof about ties.
    spec swapped = state
    state.reach = proof_only(swapped.reach_for_next(costs, party + 1))
    proof idle_cabs_stay_out_of_reach(costs, swapped, state, party + 1)
  }

  plan = pairs_in(state.cab_of)
  proof plans.size_is_limited(costs, plan)
  proof reach.first_parties_are_favored(costs, plan, state.prices, state.reach)
  (plan, state.prices)
}

fn pairs_in(cab_of: [Size?]) -> List<Pair> {
  claim plans.is_in_order(result)
  claim every pair in result { pair.party < cab_of.size and cab_of[pair.party] == pair.cab }
  claim every party, held in cab_of {
    held is none or any pair in result { pair.party == party }
  }

  var plan = List<Pair>()
  for party, held in cab_of {
    if held is some(cab) { plan.push(Pair { party, cab }) }
  }

  plan
}

// Dijkstra's algorithm over the slacks. Returns how the shortest chain ends, and its length.
fn Search.find_shortest_chain(
  self,
  costs: Costs,
  newcomer: Size,
  edit chains: Chains,
) -> (Ending, Int) {
  proved require @is_placing(costs, newcomer), 2 * @prices.reward < unreached
  proved require chains.lengths.size == costs.cab_count
    and chains.takers.size == costs.cab_count
    and chains.is_settled.size == costs.cab_count
  claim @is_shortest(costs, chains, newcomer, result.1)
  claim @is_ending(chains, newcomer, result.0, result.1)
  claim @leaves_out_latest(chains, newcomer, result.0, result.1)
  claim terminates

  chains.lengths.fill(unreached)
  chains.is_settled.fill(false)
  chains.turns = proof_only(chains.takers.map(_ => costs.cab_count))

  var party = newcomer, length = 0
  var left_out = newcomer, left_out_length = unreached
  loop {
    // The chains are real, and the settled ones are the shortest.
    invariant @leads_back(chains, newcomer)
    invariant @adds_up(costs, chains)
    invariant @is_settled_to(chains, length)
    invariant every cab, turn in chains.turns {
      if chains.is_settled[cab] { turn < chains.settled_count() } else { turn == costs.cab_count }
    }

    // Every displaced party has had its turn but this one.
    invariant @is_displaced(chains, newcomer, party) and length == @length_to(chains, party)
    invariant every other in 0..costs.rows.size {
      if other != party and @is_displaced(chains, newcomer, other) {
        @has_tried(costs, chains, other)
          and left_out_length <= @length_without(chains, other)
          and (other <= left_out or left_out_length < @length_without(chains, other))
      }
    }

    // Leaving a party out is a real ending from the first turn on, and isn't yet passed.
    invariant length <= left_out_length
    invariant left_out_length == unreached
      or (left_out_length <= 2 * @prices.reward
        and @is_ending(chains, newcomer, :left_out(left_out), left_out_length))
    invariant left_out_length != unreached or party == newcomer
    decreases costs.cab_count - chains.settled_count()

    // Leaving a party out gives up its price. In a tie, the later party is the one to wait.
    without_party = length + @prices.parties[party]
    if without_party < left_out_length or (without_party == left_out_length and party > left_out) {
      left_out = party
      left_out_length = without_party
    }

    reward = @prices.reward + bonus(costs, @prices.reward, party)
    cab = @extend_chains(costs.rows[party], party, reward, length, edit chains) else break
    length = chains.lengths[cab]

    // A chain of equal length might still leave out a later party, but none is after the newcomer.
    if length > left_out_length or (length == left_out_length and left_out == newcomer) { break }

    party = @party_of[cab] else return (:idle_cab(cab), length)
    chains.turns = proof_only(chains.turns.with_item_at(cab, chains.settled_count()))
    chains.is_settled[cab] = true
  }

  (:left_out(left_out), left_out_length)
}

// Tries each cab for a party that a chain of this length has left without one. Returns the
// unsettled cab that now has the shortest chain, if any has one.
fn Search.extend_chains(
  self,
  row: [Cost?],
  party: Size,
  reward: Int,  // with any bonus
  length: Int,
  edit chains: Chains,
) -> Size? {
  proved require chains.fit(row.size), @party_of.size == row.size, @prices.cabs.size == row.size
  proved require party < @prices.parties.size
  claim chains.fit(row.size)

  // The party becomes a cab's taker only if that makes the cab's chain shorter.
  claim every cab in 0..row.size {
    @has_offered(row, party, reward, length, old chains, chains, cab)
  }

  claim @is_nearest(chains, result, row.size)

  base = length + @prices.parties[party] - reward
  var nearest: Size? = none, shortest = unreached, is_idle = false
  for cab, allowed in row {
    invariant chains.fit(row.size)
    invariant every done in 0..cab {
      @has_offered(row, party, reward, length, old chains, chains, done)
    }

    invariant every later in cab..row.size {
      chains.lengths[later] == (old chains).lengths[later]
        and chains.takers[later] == (old chains).takers[later]
    }

    invariant @is_nearest(chains, nearest, cab)
    invariant match nearest {
      some(best) => shortest == chains.lengths[best] and is_idle == (@party_of[best] is none)
      none => shortest == unreached
    }

    if chains.is_settled[cab] { continue }
    if allowed is some(cost) {
      extended = base + @prices.cabs[cab] + cost
      if extended < chains.lengths[cab] {
        chains.lengths[cab] = extended
        chains.takers[cab] = party
      }
    }

    // An idle cab wins a tie because it ends the search, which matters when cabs share a depot.
    cab_length = chains.lengths[cab]
    if cab_length > shortest or cab_length == unreached { continue }
    if cab_length < shortest or (not is_idle and @party_of[cab] is none) {
      nearest = cab
      shortest = cab_length
      is_idle = @party_of[cab] is none
    }
  }

  nearest
}

// Takes all the slack out of the shortest chain, without making any other slack negative.
fn Search.adjust_prices(edit self, newcomer: Size, chains: Chains, shortest: Int) {
  proved require @is_paired(none), @is_settled_to(chains, shortest)
  proved require @prices.parties.size == @cab_of.size, @prices.cabs.size == @party_of.size
  proved require newcomer < @cab_of.size, @cab_of[newcomer] is none
  claim (old self).is_repriced(chains, newcomer, shortest, @prices)

  @prices.parties[newcomer] -= shortest
  for cab, is_settled in chains.is_settled {
    invariant every party, price in @prices.parties {
      is_done = party == newcomer
        or (@cab_of[party] is some(held) and held < cab and chains.is_settled[held])
      price
        == (old @prices).of_party(party)
          - if is_done { shortest - @length_to(chains, party) } else { 0 }
    }

    invariant every other, price in @prices.cabs {
      is_done = other < cab and chains.is_settled[other]
      price
        == (old @prices).of_cab(other) + if is_done { shortest - chains.lengths[other] } else { 0 }
    }

    if not is_settled { continue }
    holder = @party_of[cab] else panic("only a cab that has a party is settled")
    rise = shortest - chains.lengths[cab]
    @prices.cabs[cab] += rise
    @prices.parties[holder] -= rise
  }
}

// Hands each cab in the chain to its taker, from the end back to the newcomer, who gives up none.
fn Search.swap_along(
  edit self,
  chains: Chains,
  ending: Ending,
  costs: ProofOnly<Costs>,
  newcomer: ProofOnly<Size>,
) {
  proved require @may_swap(costs, chains, newcomer, ending)
  proved require @chain_has_one_reach(costs, chains, newcomer, ending)
  claim @is_solved(costs, newcomer + 1)
  claim @knows_reach(costs, newcomer + 1, newcomer)
  claim terminates

  var released: Size? = match ending {
    :idle_cab(cab) => cab
    :left_out(party) => @cab_of[party].take()
  }

  while released is some(cab) {
    // Only the released cab is between parties, and no cab becomes idle.
    invariant @is_paired(released)
    invariant every other, holder in @party_of {
      if holder is none { (old @party_of)[other] is none }
    }

    invariant @has_tight_pairs(costs, newcomer + 1)
    invariant @has_unpriced_leftovers(if released is none { none } else { newcomer }, released)
    invariant @pairs_share_reach(if released is none { none } else { newcomer })
    invariant if released is some(next) { @reach.of_cab(next) == ending.reach(newcomer) }

    // The rest of the chain is as it was.
    invariant if released is some(next) {
      chains.may_pass(ending, next)
        and @cab_of[newcomer] is none
        and every party, held in old @cab_of {
          if held is some(earlier) and chains.turns[earlier] < chains.turns[next] {
            @cab_of[party] == held
          }
        }
    }

    decreases if released is some(next) { chains.turns[next] + 1 } else { 0 }

    taker = chains.takers[cab]
    @party_of[cab] = taker
    released = replace(edit @cab_of[taker], cab)
  }
}
