// These test the search alone, before cab_ties.stet has spared any cab.

fn found_by_search(take rows: List<List<Cost?>>, urgent: [Size] = []) -> List<(Int, Int)> {
  (plan, _) = search(Costs { cab_count: rows[0].size, rows, urgent: Set.of(urgent) })
  plan.map(pair => (Int(pair.party), Int(pair.cab)))
}

test "the first party gives up its nearest cab when that lowers the total" {
  expect found_by_search([[1, 2], [2, 9]]) == [(0, 1), (1, 0)]
}

test "one more party outweighs any cost" {
  most = Cost.max_value()
  expect found_by_search([[0, most, none], [none, 0, most], [most, none, none]])
    == [(0, 1), (1, 2), (2, 0)]
}

test "an urgent party outweighs any cost, but has no claim on the nearest cab" {
  most = Cost.max_value()
  expect found_by_search([[0], [most], [0]], urgent: [1]) == [(1, 0)]
  expect found_by_search([[0, most], [most, none], [none, 0]], urgent: [0, 1]) == [(0, 1), (1, 0)]
  expect found_by_search([[1, 2], [2, 9]], urgent: [0]) == [(0, 1), (1, 0)]
}

test "a nearer party wins a cab, and an earlier one wins a tie" {
  expect found_by_search([[5], [4]]) == [(1, 0)]
  expect found_by_search([[5], [5]]) == [(0, 0)]
  expect found_by_search([[5, 5], [5, 5], [1, 1]]).map(pair => pair.0) == [0, 2]
}

test "the latest party is the one to wait, even if it's at the far end of a chain of swaps" {
  expect found_by_search([[0, 1], [0, none], [0, 1], [0, 0]]) == [(0, 0), (3, 1)]
}

test "of equally near idle cabs, the first is sent" {
  expect found_by_search([[7, none, 5, 5, 5]]) == [(0, 2)]
  expect found_by_search([[5, 5, 5, 5], [5, 5, 5, 5], [5, 5, 5, 5]]) == [(0, 0), (1, 1), (2, 2)]

  // That goes for a party that has had to give up its cab, too.
  expect found_by_search([[5, 1, 5, 5], [none, 1, none, none]]) == [(0, 0), (1, 1)]
}

// Other answers would be as good, but they'd change the replay of a dispatcher's old files.
test "a tie over who gets which cab goes to the first chain of swaps that's found" {
  // An idle cab comes before a swap.
  expect found_by_search([[0, 0, 0], [0, 1, 0]]) == [(0, 0), (1, 2)]
  expect found_by_search([[0, 1], [0, 1]]) == [(0, 0), (1, 1)]  // A swap has to gain something.

  // The party in the first cab is the one to move.
  expect found_by_search([[0, 0, 0], [0, 0, 0], [0, 0, 1]]) == [(0, 2), (1, 1), (2, 0)]
}
