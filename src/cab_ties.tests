import random
import ./hungarian

fn cabs_for(take rows: List<List<plans.Cost?>>) -> List<Size> {
  plans.best_plan(Costs { cab_count: rows[0].size, rows }).map(pair => pair.cab)
}

test "the last cab is spared, however many parties have to move" {
  expect cabs_for([[0, none, 0, none], [0, 0, none, none], [none, 0, none, 0]]) == [2, 0, 1]
}

test "a cab is spared if one party saves what another loses, but not if the total grows" {
  expect cabs_for([[1, 3, 9], [2, 9, 4]]) == [1, 0]
  expect cabs_for([[1, 4, 9], [2, 9, 4]]) == [0, 2]
}

test "if only one of two cabs can be spared, it's the later" {
  rows: List<List<plans.Cost?>> = [[0, 0, none, none], [0, none, 0, none], [0, none, none, 0]]
  expect cabs_for(rows) == [1, 2, 0]
}

// These tables are too large to try every plan. But the cabs to send are also those whose positions
// add up to the least, which the search alone finds if each position adds a little to the cost.
test "in a larger table, the cabs are those that a small charge for later ones picks" (seed: u64) {
  var rng = random.new(seed)
  cab_count = 20 + rng.below(20)
  spread = 2 + rng.below(20)
  rows = List.filled_by(20, _ => List.filled_by(cab_count, _ => rng.below(spread)))
  charged =
    rows.map(row => List.filled_by(cab_count, cab => some(plans.Cost(1000 * row[cab] + cab))))
  (plan, _) = hungarian.search(Costs { cab_count, rows: charged })
  expect cabs_for(rows.map(row => row.map(cost => some(plans.Cost(cost))))).sorted()
    == plan.map(pair => pair.cab).sorted()
}
