import ./samples { call, street }

// When a party that calls at 1000 falls due, if it ever does.
fn due(limits: Limits, wheelchairs: Size = 0, overdue_after: Seconds? = none) -> Int? {
  party = Party { ..call(1000, 0, 0, wheelchairs: wheelchairs), overdue_after }
  much_later = 1 << 40
  much_later - try Shift { ..street([], [party]), limits }.overdue_by(0, much_later)
}

test "a party's limit is the first that's given and applies, and not the shortest" {
  both = Limits { wheelchair: 20, general: 10 }
  expect due(both, wheelchairs: each(0, 1), overdue_after: 30) == 1030
  expect due(both, wheelchairs: each(0, 1), overdue_after: 0) == 1000
  expect due(both, wheelchairs: 2) == 1020 and due(both) == 1010
  expect due(Limits { general: 10 }, wheelchairs: 1) == 1010
}

test "a party with no limit is never overdue" {
  expect due(Limits {}, wheelchairs: each(0, 1)) is none and due(Limits { wheelchair: 0 }) is none
}

test "a party is overdue from the second that it falls due, however late that is" {
  seconds = each(0, 600, Seconds.max_value())
  shift = Shift { ..street([], [call(seconds, 0, 0)]), limits: Limits { general: seconds } }
  falls_due = 2 * Int(seconds)
  expect [-1, 0, 1].map(offset => shift.overdue_by(0, falls_due + offset)) == [none, 0, 1]
}
