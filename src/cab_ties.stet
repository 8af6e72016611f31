// Settles a tie over which cabs to send, so that the last ones stay idle.
//
// Equally good plans have no slack at the same prices, and send every cab that has a price. So each
// cab without one takes a turn, from the last to the first. It's spared if its party can move along
// a chain without slack that ends at an earlier idle cab.
part cab_ties_proofs

import ./certificate { Prices, bonus }
import ./plans { Costs, Pair, is_plan, pays_for_sparing, sends }

// The party at this position in the plan gives its cab to that of an earlier link.
data Link { pair: Size, previous: Size }

// The party of the link `last` takes the idle cab, and the first link's cab is spared.
data Chain { links: List<Link>, last: Size, idle_cab: Size }

pub fn spare_last_cabs(costs: Costs, prices: Prices, edit plan: List<Pair>) {
  proved require prices.support(costs, plan), 2 * prices.reward <= Int.max_value()
  claim prices.support(costs, plan) and has_same_parties(plan, old plan)
  claim plans.spares_last_cabs(costs, plan)

  // A settled cab's party, or its lack of one, is final.
  var is_settled = List.filled(costs.cab_count, false)
  for cab in reverse 0..costs.cab_count {
    // The plan is as good as it was, and keeps the rule for the cabs that have had their turns.
    invariant prices.support(costs, plan) and has_same_parties(plan, old plan)
    invariant is_settled_from(costs, prices, plan, is_settled, cab)
    invariant spares_cabs_from(costs, plan, cab)

    spec before = plan
    if not is_settled[cab] and prices.cabs[cab] == 0 {
      settle(costs, prices, cab, edit plan, edit is_settled)
    }

    proof spares_one_more(costs, prices, before, plan, is_settled, cab)
  }
}

// Spares the cab if it can. If not, none of the cabs that were tried leads to an earlier idle one,
// so they're all settled. That makes it one pass over the table when none can be spared.
fn settle(
  costs: Costs,
  prices: Prices,
  cab: Size,
  edit plan: List<Pair>,
  edit is_settled: List<Bool>,
) {
  proved require prices.support(costs, plan), 2 * prices.reward <= Int.max_value()
  proved require is_settled_from(costs, prices, plan, is_settled, cab + 1)
  proved require cab < costs.cab_count, not is_settled[cab], prices.cabs[cab] == 0
  claim prices.support(costs, plan) and has_same_parties(plan, old plan)
  claim is_settled_from(costs, prices, plan, is_settled, cab)
  claim sends_same_after(plan, old plan, cab)

  if plan.find_where(pair => pair.cab == cab) is some(first) {
    var is_tried = copy is_settled
    match find_chain(costs, prices, plan, first, edit is_tried) {
      some(chain) => move_along(chain, edit plan, proof_only(costs), proof_only(prices))
      none => is_settled = is_tried
    }
  }

  is_settled[cab] = true
}

// Searches breadth first from a pair of the plan, for an idle cab that hasn't been tried.
fn find_chain(
  costs: Costs,
  prices: Prices,
  plan: [Pair],
  first: Size,
  edit is_tried: List<Bool>,
) -> Chain? {
  proved require prices.support(costs, plan), 2 * prices.reward <= Int.max_value()
  proved require is_closed(costs, prices, plan, is_tried),
    first < plan.size,
    not is_tried[plan[first].cab]
  claim is_tried.size == costs.cab_count
  claim if result is some(chain) {
    is_chain(costs, prices, plan, chain)
      and chain.links[0].pair == first
      and not (old is_tried)[chain.idle_cab]
      and every link in chain.links { not (old is_tried)[plan[link.pair].cab] }
  }

  claim if result is none {
    is_closed(costs, prices, plan, is_tried) and is_tried[plan[first].cab]
  }

  claim every cab, was_tried in old is_tried {
    is_tried[cab] == was_tried or (is_tried[cab] and sends(plan, cab))
  }

  claim terminates

  var links: List<Link> = [Link { pair: first, previous: 0 }], at: Size = 0
  is_tried[plan[first].cab] = true
  while at < links.size {
    invariant leads_back(costs, prices, plan, links) and links[0].pair == first
    invariant adds_links(plan, links, old is_tried, is_tried)
    invariant at <= links.size
      and every link in links[..at] { has_tried(costs, prices, is_tried, plan[link.pair].party) }
    decreases plan.size - at

    proof pigeonhole_in_range(links, link => link.pair, 0, plan.size)
    cabs = cabs_without_slack(costs, prices, plan[links[at].pair].party)
    for done, cab in cabs {
      invariant leads_back(costs, prices, plan, links) and links[0].pair == first
      invariant adds_links(plan, links, old is_tried, is_tried)
      invariant at < links.size
        and every link in links[..at] { has_tried(costs, prices, is_tried, plan[link.pair].party) }
      invariant every earlier in cabs[..done] { is_tried[earlier] }

      if is_tried[cab] { continue }
      pair = plan.find_where(other => other.cab == cab)
        else return Chain { links, last: at, idle_cab: cab }
      is_tried[cab] = true
      links.push(Link { pair, previous: at })
    }

    at += 1
  }

  none
}

fn cabs_without_slack(costs: Costs, prices: Prices, party: Size) -> List<Size> {
  proved require prices.fit(costs), prices.are_in_range(costs), 2 * prices.reward <= Int.max_value()
  proved require party < costs.rows.size
  claim every cab in result { prices.is_tight(costs, party, cab) }
  claim every cab in 0..costs.cab_count {
    if prices.is_tight(costs, party, cab) {
      any found in result { found == cab }
    }
  }

  rest = prices.reward + bonus(costs, prices.reward, party) - prices.parties[party]
  var cabs = List<Size>()
  for cab, allowed in costs.rows[party] {
    if allowed is some(cost) and cost == rest - prices.cabs[cab] { cabs.push(cab) }
  }

  cabs
}

fn move_along(
  chain: Chain,
  edit plan: List<Pair>,
  costs: ProofOnly<Costs>,
  prices: ProofOnly<Prices>,
) {
  proved require is_tight_plan(costs, prices, plan), is_chain(costs, prices, plan, chain)
  claim is_tight_plan(costs, prices, plan)
  claim has_moved(chain, old plan, plan, (old plan)[chain.links[0].pair].cab)
  claim terminates

  var at = chain.last, released = chain.idle_cab
  loop {
    // Each move gives a whole plan, and the rest of the chain is as it was.
    invariant is_tight_plan(costs, prices, plan) and has_moved(chain, old plan, plan, released)
    invariant at < chain.links.size
      and prices.is_tight(costs, plan[chain.links[at].pair].party, released)
    invariant every i in 0..=at { plan[chain.links[i].pair] == (old plan)[chain.links[i].pair] }
    decreases at

    released = replace(edit plan[chain.links[at].pair].cab, released)
    if at == 0 { return }
    at = chain.links[at].previous
  }
}
