// Why settling the cabs in turn leaves the last ones idle, as plans.stet says.
part of cab_ties

spec fn has_same_parties(plan: [Pair], other: [Pair]) -> Bool {
  plan.size == other.size and every at, pair in plan { pair.party == other[at].party }
}

spec fn sends_same_after(plan: [Pair], other: [Pair], cab: Int) -> Bool {
  every later: Size {
    if later > cab { sends(plan, later) == sends(other, later) }
  }
}

spec fn is_tight_plan(costs: Costs, prices: Prices, plan: [Pair]) -> Bool {
  plans.is_one_to_one(plan) and every pair in plan { prices.is_tight(costs, pair.party, pair.cab) }
}

// No pair has two links, and each link but the first has a cab that an earlier one's party can
// take.
spec fn leads_back(costs: Costs, prices: Prices, plan: [Pair], links: [Link]) -> Bool {
  not links.is_empty()
    and links.all_distinct(link => link.pair)
    and (every link in links { link.pair < plan.size })
    and every at, link in links {
      at == 0
        or (link.previous < at
          and prices.is_tight(costs, plan[links[link.previous].pair].party, plan[link.pair].cab))
    }
}

spec fn is_chain(costs: Costs, prices: Prices, plan: [Pair], chain: Chain) -> Bool {
  leads_back(costs, prices, plan, chain.links)
    and chain.last < chain.links.size
    and prices.is_tight(costs, plan[chain.links[chain.last].pair].party, chain.idle_cab)
    and not sends(plan, chain.idle_cab)
}

// The cabs that are marked are those that were before, and those of the links.
spec fn adds_links(plan: [Pair], links: [Link], before: [Bool], after: [Bool]) -> Bool {
  after.size == before.size
    and (every link in links {
      link.pair < plan.size
        and plan[link.pair].cab < after.size
        and after[plan[link.pair].cab]
        and not before[plan[link.pair].cab]
    })
    and every cab, is_marked in after {
      is_marked == before[cab] or any link in links { plan[link.pair].cab == cab }
    }
}

// Only the chain's parties have moved, and its idle cab is sent in place of the released one.
spec fn has_moved(chain: Chain, before: [Pair], after: [Pair], released: Int) -> Bool {
  has_same_parties(after, before)
    and (every at, pair in after {
      pair == before[at] or any link in chain.links { link.pair == at }
    })
    and not sends(after, released)
    and (every pair in before { pair.cab == released or sends(after, pair.cab) })
    and every pair in after { pair.cab == chain.idle_cab or sends(before, pair.cab) }
}

// Every cab that the party can take without slack is marked.
spec fn has_tried(costs: Costs, prices: Prices, marks: [Bool], party: Int) -> Bool {
  every cab, is_marked in marks { is_marked or not prices.is_tight(costs, party, cab) }
}

// No chain leads from a marked cab to an unmarked one.
spec fn is_closed(costs: Costs, prices: Prices, plan: [Pair], marks: [Bool]) -> Bool {
  marks.size == costs.cab_count and every pair in plan {
    pair.cab < marks.size and if marks[pair.cab] { has_tried(costs, prices, marks, pair.party) }
  }
}

// The cabs from `first` on have had their turns, and no earlier idle one is settled.
spec fn is_settled_from(
  costs: Costs,
  prices: Prices,
  plan: [Pair],
  marks: [Bool],
  first: Int,
) -> Bool {
  is_closed(costs, prices, plan, marks) and every cab, is_settled in marks {
    if cab >= first {
      is_settled or prices.of_cab(cab) > 0
    } else {
      not is_settled or sends(plan, cab)
    }
  }
}

// The rule holds for the cabs from `first` on.
spec fn spares_cabs_from(costs: Costs, plan: [Pair], first: Int) -> Bool {
  every other: List<Pair> {
    every cab in first..costs.cab_count {
      if is_plan(costs, other) and plans.is_equally_good(costs, plan, other) {
        pays_for_sparing(plan, other, cab)
      }
    }
  }
}

proof fn spares_one_more(
  costs: Costs,
  prices: Prices,
  before: [Pair],
  plan: [Pair],
  is_settled: [Bool],
  first: Size,
) {
  require prices.support(costs, before), spares_cabs_from(costs, before, first + 1)
  require prices.support(costs, plan), is_settled_from(costs, prices, plan, is_settled, first)
  require has_same_parties(plan, before), sends_same_after(plan, before, first)
  claim spares_cabs_from(costs, plan, first)

  moving_makes_a_tie(costs, prices, before, plan)
  prove every other: List<Pair> {
    every cab in first..costs.cab_count {
      if is_plan(costs, other) and plans.is_equally_good(costs, plan, other) {
        pays_for_sparing(plan, other, cab)
      }
    }
  } by {
    if cab == first {
      ties_have_the_same_prices(costs, prices, plan, other)
      settled_parties_stay_inside(costs, prices, plan, other, is_settled, first)
    } else {
      prove plans.is_equally_good(costs, before, other)
    }
  }
}

// The other plan has to find settled cabs for all the parties that have them in this one. Without
// this cab, that takes an idle one, and those are all later.
proof fn settled_parties_stay_inside(
  costs: Costs,
  prices: Prices,
  plan: [Pair],
  other: [Pair],
  is_settled: [Bool],
  cab: Size,
) {
  require is_plan(costs, plan), is_settled_from(costs, prices, plan, is_settled, cab)
  require prices.support(costs, other), plans.serves_all(other, plan)
  claim pays_for_sparing(plan, other, cab)

  if pays_for_sparing(plan, other, cab) { return }
  prove is_settled[cab]
  mine = plan.filter(pair => is_settled.get(pair.cab) == true)
  theirs = other.filter(pair => is_settled.get(pair.cab) == true)
  pigeonhole(mine, pair => pair.party, theirs.map(pair => pair.party))
  pigeonhole(theirs, pair => pair.cab, mine.map(pair => pair.cab))
}

// A plan that earns all the prices can't have any slack, or leave a cab with a price idle.
proof fn ties_have_the_same_prices(costs: Costs, prices: Prices, plan: [Pair], other: [Pair]) {
  require prices.support(costs, plan),
    is_plan(costs, other),
    plans.is_equally_good(costs, plan, other)
  claim prices.support(costs, other)

  // The same parties give the same score.
  plans.covering_counts(plan, other, _ => true)
  plans.covering_counts(other, plan, _ => true)
  plans.covering_counts(plan, other, party => costs.urgent.has(party))
  plans.covering_counts(other, plan, party => costs.urgent.has(party))

  certificate.earns_all_the_prices(costs, plan, prices)
  certificate.earnings_follow_the_score(costs, prices.reward, other)
  prove other.sum(pair => certificate.earned_by(costs, prices.reward, pair))
    == prices.parties.sum() + prices.cabs.sum()
  prove every pair in other { prices.slack(costs, pair.party, pair.cab) >= 0 }
  slack_adds_up(costs, prices, other)
  certificate.each_price_counts_once(other, prices.parties, prices.cabs)
  prove every pair in other { prices.is_tight(costs, pair.party, pair.cab) }
  prove every cab, price in prices.cabs {
    if not sends(other, cab) { price == 0 }
  } by {
    rest = prices.cabs.with_item_at(cab, 0)
    certificate.each_price_counts_once(other, prices.parties, rest)
    sum_same(
      other,
      pair => certificate.price_of(pair, prices.parties, rest),
      pair => certificate.price_of(pair, prices.parties, prices.cabs),
    )
  }
}

proof fn slack_adds_up(costs: Costs, prices: Prices, plan: [Pair]) {
  claim plan.sum(pair => prices.slack(costs, pair.party, pair.cab))
    == plan.sum(pair => certificate.price_of(pair, prices.parties, prices.cabs))
      - plan.sum(pair => certificate.earned_by(costs, prices.reward, pair))
}

proof fn moving_makes_a_tie(costs: Costs, prices: Prices, before: [Pair], after: [Pair]) {
  require prices.support(costs, before),
    prices.support(costs, after),
    has_same_parties(after, before)
  claim plans.is_tie(costs, before, after) and plans.is_equally_good(costs, before, after)

  // Both earn all the prices, so they cost the same.
  certificate.earns_all_the_prices(costs, before, prices)
  certificate.earns_all_the_prices(costs, after, prices)
}

pub proof fn first_parties_stay_favored(
  costs: Costs,
  prices: Prices,
  before: [Pair],
  after: [Pair],
) {
  require prices.support(costs, before),
    prices.support(costs, after),
    has_same_parties(after, before)
  require plans.favors_first_parties(costs, before)
  claim plans.favors_first_parties(costs, after)

  moving_makes_a_tie(costs, prices, before, after)
}
