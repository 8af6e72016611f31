// Shows that a tick loses nothing by considering only the best party in each cab's queue.
part of dispatch

// The tick's steps would give the cab to this party rather than to the other.
spec fn goes_before(
  shift: Shift,
  earlier: [Ride],
  now: Int,
  cab: Int,
  party: Int,
  other: Int,
) -> Bool {
  if rules.is_overdue(shift, other, now) { return rules.outranks(shift, party, other) }
  time = rules.time_to_reach(shift, earlier, cab, party)
  other_time = rules.time_to_reach(shift, earlier, cab, other)
  rules.is_overdue(shift, party, now) or time < other_time or (time == other_time and party < other)
}

spec fn Dispatcher.is_best_in_queue(self, shift: Shift, now: Int, cab: Int, best: Size) -> Bool {
  @queues.get(cab) is some(queue) and queue.has(best) and every other in queue {
    other == best or goes_before(shift, @rides, now, cab, best, other)
  }
}

// `parties` has the flexible ones and the best of each of these cabs' queues, and none from
// elsewhere.
spec fn Dispatcher.adds_best_of_queues(
  self,
  shift: Shift,
  now: Int,
  flexible: [Size],
  cabs: [Size],
  parties: [Size],
) -> Bool {
  (every cab in cabs { cab < @queues.size })
    and (every party in flexible { parties.has(party) })
    and (every party in parties {
      flexible.has(party) or any cab in cabs { @queues[cab].has(party) }
    })
    and every cab in cabs {
      @queues[cab].is_empty() or any best in parties { @is_best_in_queue(shift, now, cab, best) }
    }
}

// The rival is waiting for just this cab, and goes before the party.
spec fn is_rival(
  shift: Shift,
  earlier: [Ride],
  now: Int,
  cab: Int,
  rival: Int,
  party: Int,
) -> Bool {
  rules.is_promised(shift, cab, rival)
    and rules.is_waiting(shift, earlier, rival, now)
    and goes_before(shift, earlier, now, cab, rival, party)
}

// Whoever could be sent a cab now is in the list, or has a rival for that cab there.
spec fn has_every_contender(shift: Shift, earlier: [Ride], now: Int, parties: [Size]) -> Bool {
  every party: Size {
    every cab: Size {
      if rules.may_send(shift, earlier, now, cab, party) {
        parties.has(party)
          or any rival in parties { is_rival(shift, earlier, now, cab, rival, party) }
      }
    }
  }
}

spec fn serves_only(parties: [Size], option: [Pair]) -> Bool {
  every pair in option { parties.has(pair.party) }
}

spec fn is_best_among(
  shift: Shift,
  earlier: [Ride],
  now: Int,
  parties: [Size],
  round: [Ride],
) -> Bool {
  every option: List<Pair> {
    if rules.is_option(shift, earlier, now, option) and serves_only(parties, option) {
      rules.is_no_worse(shift, earlier, now, round, option)
    }
  }
}

// `better` is the option with a rival in place of each party that isn't in the list.
spec fn puts_rivals_in(
  shift: Shift,
  earlier: [Ride],
  now: Int,
  parties: [Size],
  option: [Pair],
  better: [Pair],
) -> Bool {
  better.size == option.size and serves_only(parties, better) and every at, pair in option {
    better[at].cab == pair.cab
      and if parties.has(pair.party) {
        better[at].party == pair.party
      } else {
        is_rival(shift, earlier, now, pair.cab, better[at].party, pair.party)
      }
  }
}

// Putting rivals in makes no option worse, and the round is as good as any that has them.
proof fn contenders_are_enough(
  shift: Shift,
  earlier: [Ride],
  now: Int,
  parties: [Size],
  round: [Ride],
) {
  require has_every_contender(shift, earlier, now, parties)
  require is_best_among(shift, earlier, now, parties, round)
  require rules.is_round(shift, earlier, now, round),
    every ride in round { parties.has(ride.party) }
  require rules.spares_last_cabs(shift, earlier, now, round)
  claim rules.is_best_round(shift, earlier, now, round)

  prove every option: List<Pair> {
    if rules.is_option(shift, earlier, now, option) {
      rules.is_no_worse(shift, earlier, now, round, option)
    }
  } by {
    better = option.map(pair => Pair {
      party: contender(shift, earlier, now, parties, pair),
      cab: pair.cab,
    })

    rivals_make_an_option(shift, earlier, now, parties, option, better)
    rivals_keep_rank(shift, earlier, now, parties, round, option, better)
    if round.size == option.size and rules.has_same_overdue(shift, now, round, option) {
      rivals_are_not_overdue(shift, earlier, now, parties, round, option, better)
      rivals_are_nearer(shift, earlier, round, option, better)
    }
  }

  no_earlier_cab_is_skipped(shift, earlier, now, round)
}

// The pair's own party if that's in the list, or else a rival for its cab.
spec fn contender(shift: Shift, earlier: [Ride], now: Int, parties: [Size], pair: Pair) -> Size {
  if parties.has(pair.party) { return pair.party }
  parties.first_where(rival => is_rival(shift, earlier, now, pair.cab, rival, pair.party))
    else pair.party
}

// A rival can't be in another pair, since it has no other cab.
proof fn rivals_make_an_option(
  shift: Shift,
  earlier: [Ride],
  now: Int,
  parties: [Size],
  option: [Pair],
  better: [Pair],
) {
  require rules.is_option(shift, earlier, now, option)
  require puts_rivals_in(shift, earlier, now, parties, option, better)
  claim rules.is_option(shift, earlier, now, better)
}

// The round serves an overdue party's rival, or else somebody who outranks them both.
proof fn rivals_keep_rank(
  shift: Shift,
  earlier: [Ride],
  now: Int,
  parties: [Size],
  round: [Ride],
  option: [Pair],
  better: [Pair],
) {
  require puts_rivals_in(shift, earlier, now, parties, option, better), plans.is_one_to_one(better)
  require rules.keeps_rank(shift, now, round, better),
    every ride in round { parties.has(ride.party) }
  claim rules.keeps_rank(shift, now, round, option)

  prove every at, pair in option {
    if rules.is_overdue(shift, pair.party, now) and not rules.is_served(round, pair.party) {
      any ride in round {
        rules.outranks(shift, ride.party, pair.party) and not rules.would_serve(option, ride.party)
      }
    }
  } by {
    cases rules.is_served(round, better[at].party)
  }
}

// An overdue rival could be served with all the round's overdue parties, so it wouldn't be waiting.
proof fn rivals_are_not_overdue(
  shift: Shift,
  earlier: [Ride],
  now: Int,
  parties: [Size],
  round: [Ride],
  option: [Pair],
  better: [Pair],
) {
  require puts_rivals_in(shift, earlier, now, parties, option, better), plans.is_one_to_one(better)
  require rules.keeps_rank(shift, now, round, better),
    every ride in round { parties.has(ride.party) }
  require rules.has_same_overdue(shift, now, round, option)
  claim rules.has_same_overdue(shift, now, round, better)
  claim is_nearer_in_each_pair(shift, earlier, better, option)

  prove every ride in round {
    if rules.is_overdue(shift, ride.party, now) { rules.would_serve(better, ride.party) }
  }

  // So each rival went before its party by time or by call, and not by rank.
  prove every at, pair in better {
    pair.party == option[at].party or not rules.is_overdue(shift, pair.party, now)
  }
}

spec fn drive(shift: Shift, earlier: [Ride], pair: Pair) -> Int {
  rules.time_to_reach(shift, earlier, pair.cab, pair.party)
}

// Each pair has a shorter drive than the option's, or as long a one to a party that's no later.
spec fn is_nearer_in_each_pair(
  shift: Shift,
  earlier: [Ride],
  better: [Pair],
  option: [Pair],
) -> Bool {
  better.size == option.size and every at, pair in option {
    drive(shift, earlier, better[at]) + Int(better[at].party > pair.party)
      <= drive(shift, earlier, pair)
  }
}

// If the totals tie then so does each pair, and no party was replaced by a later one.
proof fn rivals_are_nearer(
  shift: Shift,
  earlier: [Ride],
  round: [Ride],
  option: [Pair],
  better: [Pair],
) {
  require is_nearer_in_each_pair(shift, earlier, better, option)
  require rules.is_nearer(shift, earlier, round, better)
  claim rules.is_nearer(shift, earlier, round, option)

  later_parties_save_time(shift, earlier, option, better, 0)

  // If no time is saved, then none of the first parties has given way.
  if better.sum(pair => drive(shift, earlier, pair))
      == option.sum(pair => drive(shift, earlier, pair)) {
    prove every first in 0..=shift.parties.size {
      plans.served_among(first, option) <= plans.served_among(first, better)
    } by {
      later_parties_save_time(shift, earlier, option, better, first)
    }
  }
}

// Each of the first parties that gives way to a later one saves at least a second.
proof fn later_parties_save_time(
  shift: Shift,
  earlier: [Ride],
  option: [Pair],
  better: [Pair],
  first: Int,
) {
  require is_nearer_in_each_pair(shift, earlier, better, option)
  claim plans.served_among(first, option) - plans.served_among(first, better)
    <= option.sum(pair => drive(shift, earlier, pair))
      - better.sum(pair => drive(shift, earlier, pair))
  decreases option.size

  if not option.is_empty() {
    later_parties_save_time(
      shift,
      earlier,
      option[..option.size - 1],
      better[..better.size - 1],
      first,
    )
  }
}
