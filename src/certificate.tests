import ./hungarian

fn plan_of(pairs: [(Size, Size)]) -> List<Pair> { pairs.map(((party, cab)) => Pair { party, cab }) }

test "the best plan's prices pass that plan, and no other" {
  costs = Costs { cab_count: 2, rows: [[1, 2], [2, 9], [none, 7]] }
  (_, prices) = hungarian.search(costs)
  expect shows_best(costs, plan_of([(0, 1), (1, 0)]), prices)

  expect not shows_best(costs, plan_of([(0, 0), (2, 1)]), prices)  // It costs more.
  expect not shows_best(costs, plan_of([(0, 0)]), prices)          // It serves fewer.
  expect not shows_best(costs, plan_of([(0, 1), (2, 0)]), prices)  // It has a forbidden pair.
  expect not shows_best(costs, plan_of([(0, 1), (0, 1)]), prices)  // It has a pair twice.
  expect not shows_best(costs, plan_of([(0, 1), (1, 2)]), prices)  // It has an unknown cab.
}

test "prices can't be rigged to pass a worse plan" {
  costs = Costs { cab_count: 2, rows: [[1, 5]] }
  worse = plan_of([(0, 1)])
  reward = reward_for(1)
  expect not shows_best(costs, worse, Prices { reward, parties: [reward - 5], cabs: [0, 0] })
  expect not shows_best(costs, worse, Prices { reward, parties: [reward - 1], cabs: [0, -4] })
  expect not shows_best(costs, [], Prices { reward: 0, parties: [0], cabs: [0, 0] })
}

test "a plan that passes over an urgent party is refused, at the prices that would otherwise pass it" {
  costs = Costs { cab_count: 1, rows: [[1], [5]] }
  (plan, prices) = hungarian.search(costs)
  expect shows_best(costs, plan, prices)
  expect not shows_best(Costs { ..costs, urgent: Set.of([1]) }, plan, prices)
}
