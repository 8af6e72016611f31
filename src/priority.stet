// Chooses a tick's plan when some of the parties are overdue.
//
// Parties that can be served together can also be served by a plan that's as large as any, since a
// chain of swaps makes room for one more without dropping anybody. So the overdue parties to serve
// can be chosen first, with no regard to the others, and it never costs a ride to insist on them.
import ./plans { Cost, Costs, Pair }

// `ranked` has the overdue parties, highest first.
pub fn best_plan(take costs: Costs, ranked: [Size]) -> List<Pair> {
  costs.urgent = chosen_parties(costs, ranked)
  plans.best_plan(costs)
}

// Takes each of the ranked parties that can be served together with those taken before it. That's
// how the search settles a tie, and all the largest plans tie in a table where nothing has a cost.
fn chosen_parties(costs: Costs, ranked: [Size]) -> Set<Size> {
  if ranked.is_empty() { return Set() }
  rows = ranked.map(party => costs.rows[party].map(cost => cost.map(_ => Cost(0))))
  plan = plans.best_plan(Costs { cab_count: costs.cab_count, rows })
  Set.of(plan.map(pair => ranked[pair.party]))
}
