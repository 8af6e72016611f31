fn best_pairs(take rows: List<List<Cost?>>, ranked: [Size]) -> List<(Int, Int)> {
  plan = best_plan(Costs { cab_count: rows[0].size, rows }, ranked)
  plan.map(pair => (Int(pair.party), Int(pair.cab)))
}

test "the highest-ranked party is served, however far off it is" {
  expect best_pairs([[0], [1], [Cost.max_value()]], [2, 1]) == [(2, 0)]
}

test "an overdue party that has to wait doesn't hold up a lower one" {
  expect best_pairs([[9, none], [0, none], [9, 9], [0, 0]], [0, 1, 2]) == [(0, 0), (2, 1)]
}

test "an overdue party takes a farther cab if that serves one more party" {
  expect best_pairs([[0, Cost.max_value()], [9, none]], [0]) == [(0, 1), (1, 0)]
}

test "rank doesn't decide who gets the nearest cab" {
  expect best_pairs([[1, 2], [2, 9]], [0, 1]) == [(0, 1), (1, 0)]
}

test "of the parties that aren't overdue, the nearest is served, and then the earliest" {
  expect best_pairs([[6, 6], [5, 5], [5, 5], [9, 9]], [3]).map(pair => pair.0) == [1, 3]
}
