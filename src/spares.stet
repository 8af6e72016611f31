// Settles a tie over which cabs to send, so that the last ones stay idle.
//
// Equally good plans have no slack at the same prices, and send every cab that has a price. So each
// cab without one takes a turn, from the last to the first. It's freed if its party can move along
// a chain without slack that ends at an earlier idle cab.
import ./certificate { Prices, bonus }
import ./plans { Costs, Pair }

// The party at this position in the plan gives its cab to that of an earlier link.
data Link { pair: Size, previous: Size }

// The party of the link `last` takes the spare cab, and the first link's cab is freed.
data Chain { links: List<Link>, last: Size, spare: Size }

pub fn free_last_cabs(costs: Costs, prices: Prices, edit plan: List<Pair>) {
  // A settled cab's party, or its lack of one, is final.
  var is_settled = List.filled(costs.cab_count, false)
  for cab in reverse 0..costs.cab_count {
    if not is_settled[cab] and prices.cabs[cab] == 0 {
      settle(costs, prices, cab, edit plan, edit is_settled)
    }
  }
}

// Frees the cab if it can. If not, none of the cabs that were tried leads to an earlier idle one,
// so they're all settled. That makes it one pass over the table when there's nothing to free.
fn settle(
  costs: Costs,
  prices: Prices,
  cab: Size,
  edit plan: List<Pair>,
  edit is_settled: List<Bool>,
) {
  if plan.find_where(pair => pair.cab == cab) is some(first) {
    var is_tried = copy is_settled
    match find_chain(costs, prices, plan, first, edit is_tried) {
      some(chain) => move_along(chain, edit plan)
      none => is_settled = is_tried
    }
  }

  is_settled[cab] = true
}

// Searches breadth first from a pair of the plan, for an idle cab that hasn't been tried.
fn find_chain(
  costs: Costs,
  prices: Prices,
  plan: [Pair],
  first: Size,
  edit is_tried: List<Bool>,
) -> Chain? {
  var links: List<Link> = [Link { pair: first, previous: 0 }], at: Size = 0
  is_tried[plan[first].cab] = true
  while at < links.size {
    for cab in cabs_without_slack(costs, prices, plan[links[at].pair].party) {
      if is_tried[cab] { continue }
      pair = plan.find_where(other => other.cab == cab)
        else return Chain { links, last: at, spare: cab }
      is_tried[cab] = true
      links.push(Link { pair, previous: at })
    }

    at += 1
  }

  none
}

fn cabs_without_slack(costs: Costs, prices: Prices, party: Size) -> List<Size> {
  rest = prices.reward + bonus(costs, prices.reward, party) - prices.parties[party]
  var cabs = List<Size>()
  for cab, allowed in costs.rows[party] {
    if allowed is some(cost) and cost == rest - prices.cabs[cab] { cabs.push(cab) }
  }

  cabs
}

fn move_along(chain: Chain, edit plan: List<Pair>) {
  var at = chain.last, released = chain.spare
  loop {
    released = replace(edit plan[chain.links[at].pair].cab, released)
    if at == 0 { return }
    at = chain.links[at].previous
  }
}
