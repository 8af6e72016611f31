// Shows that a tick loses nothing by considering only the best few of each queue.
part of shortlist

// Each party in the queue could be sent any of these cabs now, and no other.
spec fn share_cabs(shift: Shift, earlier: [Ride], now: Int, queue: [Size], cabs: [Size]) -> Bool {
  (every cab in cabs { cab < shift.cabs.size }) and every party in queue {
    party < shift.parties.size and every cab: Size {
      rules.may_send(shift, earlier, now, cab, party) == cabs.has(cab)
    }
  }
}

// The tick's steps would give the cab to this party rather than to the other.
spec fn goes_before(
  shift: Shift,
  earlier: [Ride],
  now: Int,
  cab: Int,
  party: Int,
  other: Int,
) -> Bool {
  if rules.is_overdue(shift, other, now) { return rules.outranks(shift, party, other) }
  if rules.is_overdue(shift, party, now) { return true }
  mine = rules.time_to_reach(shift, earlier, cab, party)
  theirs = rules.time_to_reach(shift, earlier, cab, other)
  mine < theirs or (mine == theirs and party < other)
}

spec fn is_precedence(
  shift: Shift,
  earlier: [Ride],
  now: Int,
  cab: Int,
  precedence: Precedence,
) -> Bool {
  if rules.is_overdue(shift, precedence.party, now) {
    rules.due_at(shift, precedence.party) == precedence.overdue_since and precedence.drive == 0
  } else {
    precedence.overdue_since == Int.max_value()
      and precedence.drive == rules.time_to_reach(shift, earlier, cab, precedence.party)
  }
}

// These parties go before all the rest of the queue.
spec fn are_best(
  shift: Shift,
  earlier: [Ride],
  now: Int,
  cab: Int,
  queue: [Size],
  best: [Size],
) -> Bool {
  best.all_distinct(party => party) and every party in best {
    queue.has(party) and every other in queue {
      best.has(other) or goes_before(shift, earlier, now, cab, party, other)
    }
  }
}

// The option leaves the rival waiting, though it could have the pair's cab and goes before its
// party.
spec fn is_rival(
  shift: Shift,
  earlier: [Ride],
  now: Int,
  option: [Pair],
  pair: Pair,
  rival: Size,
) -> Bool {
  rules.may_send(shift, earlier, now, pair.cab, rival)
    and not rules.would_serve(option, rival)
    and goes_before(shift, earlier, now, pair.cab, rival, pair.party)
}

// Any option that sends this cab to this party has a rival for it.
spec fn is_outdone(shift: Shift, earlier: [Ride], now: Int, cab: Size, party: Size) -> Bool {
  opaque

  every option: List<Pair> {
    if rules.is_option(shift, earlier, now, option) and option.has(Pair { party, cab }) {
      any rival: Size {
        is_rival(shift, earlier, now, option, Pair { party, cab }, rival)
      }
    }
  }
}

spec fn leaves_out_the_outdone(
  shift: Shift,
  earlier: [Ride],
  now: Int,
  cab: Size,
  queue: [Size],
  parties: [Size],
) -> Bool {
  every party in queue {
    parties.has(party) or is_outdone(shift, earlier, now, cab, party)
  }
}

// There aren't enough cabs to serve all the best and another of the queue too.
proof fn the_best_outdo_the_rest(
  shift: Shift,
  earlier: [Ride],
  now: Int,
  queue: [Size],
  cabs: [Size],
  cab: Size,
  best: [Size],
) {
  require share_cabs(shift, earlier, now, queue, cabs),
    are_best(shift, earlier, now, cab, queue, best),
    best.size == cabs.size
  claim leaves_out_the_outdone(shift, earlier, now, cab, queue, best)

  prove every party in queue {
    every option: List<Pair> {
      if not best.has(party)
          and rules.is_option(shift, earlier, now, option)
          and option.has(Pair { party, cab }) {
        any rival: Size {
          is_rival(shift, earlier, now, option, Pair { party, cab }, rival)
        }
      }
    }
  } by {
    if best.first_where(rival => not rules.would_serve(option, rival)) is some(rival) {
      prove is_rival(shift, earlier, now, option, Pair { party, cab }, rival)
    } else {
      served = option.filter(pair => queue.has(pair.party))
      pigeonhole(served, pair => pair.cab, cabs)
      pigeonhole(best + [party], one => one, served.map(pair => pair.party))
    }
  }
}

// Whoever could be sent a cab now is in the list, or is outdone for that cab.
pub spec fn has_every_contender(shift: Shift, earlier: [Ride], now: Int, parties: [Size]) -> Bool {
  every party: Size {
    every cab: Size {
      if rules.may_send(shift, earlier, now, cab, party) {
        parties.has(party) or is_outdone(shift, earlier, now, cab, party)
      }
    }
  }
}

// The list of cabs has each one that could be sent to one of the parties now.
pub spec fn has_every_match(
  shift: Shift,
  earlier: [Ride],
  now: Int,
  parties: [Size],
  cabs: [Size],
) -> Bool {
  every party in parties {
    every cab: Size {
      if rules.may_send(shift, earlier, now, cab, party) { cabs.has(cab) }
    }
  }
}

pub spec fn serves_only(parties: [Size], option: [Pair]) -> Bool {
  every pair in option { parties.has(pair.party) }
}

pub spec fn is_best_among(
  shift: Shift,
  earlier: [Ride],
  now: Int,
  parties: [Size],
  round: [Ride],
) -> Bool {
  every option: List<Pair> {
    if rules.is_option(shift, earlier, now, option) and serves_only(parties, option) {
      rules.is_no_worse(shift, earlier, now, round, option)
    }
  }
}

pub proof fn contenders_are_enough(
  shift: Shift,
  earlier: [Ride],
  now: Int,
  parties: [Size],
  round: [Ride],
) {
  require has_every_contender(shift, earlier, now, parties)
  require is_best_among(shift, earlier, now, parties, round)
  require rules.is_round(shift, earlier, now, round),
    every ride in round { parties.has(ride.party) }
  require rules.spares_last_cabs(shift, earlier, now, round)
  claim rules.is_best_round(shift, earlier, now, round)

  prove every option: List<Pair> {
    if rules.is_option(shift, earlier, now, option) {
      rules.is_no_worse(shift, earlier, now, round, option)
    }
  } by {
    rivals_lead_to_the_list(shift, earlier, now, parties, round, option)
  }
}

// How many of the shift's parties go before the pair's, for its cab.
spec fn count_ahead(shift: Shift, earlier: [Ride], now: Int, pair: Pair) -> Int {
  claim result >= 0

  range_list(0, shift.parties.size)
    .count(other => goes_before(shift, earlier, now, pair.cab, other, pair.party))
}

// Put in a rival for any party that isn't in the list, until they all are. That makes the option no
// worse, and the round is as good as what it ends up as.
proof fn rivals_lead_to_the_list(
  shift: Shift,
  earlier: [Ride],
  now: Int,
  parties: [Size],
  round: [Ride],
  option: [Pair],
) {
  require has_every_contender(shift, earlier, now, parties),
    is_best_among(shift, earlier, now, parties, round)
  require rules.is_option(shift, earlier, now, option),
    every ride in round { parties.has(ride.party) }
  claim rules.is_no_worse(shift, earlier, now, round, option)
  decreases option.sum(pair => count_ahead(shift, earlier, now, pair))

  at = option.find_where(pair => not parties.has(pair.party)) else return
  prove is_outdone(shift, earlier, now, option[at].cab, option[at].party)
  prove every rival: Size {
    if is_rival(shift, earlier, now, option, option[at], rival) {
      rules.is_no_worse(shift, earlier, now, round, option)
    }
  } by {
    better = option.with_item_at(at, Pair { party: rival, cab: option[at].cab })
    prove count_ahead(shift, earlier, now, better[at])
      < count_ahead(shift, earlier, now, option[at])
    rivals_lead_to_the_list(shift, earlier, now, parties, round, better)
    a_rival_does_no_worse(shift, earlier, now, round, option, at, rival, better)
  }
}

proof fn a_rival_does_no_worse(
  shift: Shift,
  earlier: [Ride],
  now: Int,
  round: [Ride],
  option: [Pair],
  at: Int,
  rival: Size,
  better: [Pair],
) {
  require rules.is_option(shift, earlier, now, option), 0 <= at < option.size
  require is_rival(shift, earlier, now, option, option[at], rival),
    not rules.is_served(round, option[at].party)
  require better == option.with_item_at(at, Pair { party: rival, cab: option[at].cab })
  require rules.is_no_worse(shift, earlier, now, round, better)
  claim rules.is_no_worse(shift, earlier, now, round, option)

  party = option[at].party

  // The round serves an overdue party's rival, or else somebody who outranks them both.
  prove if rules.is_overdue(shift, party, now) { rules.outranks(shift, rival, party) }
  if round.size == option.size and rules.has_same_overdue(shift, now, round, option) {
    // An overdue rival could be served with all the round's overdue parties, so it wouldn't be
    // waiting.
    prove not rules.is_overdue(shift, rival, now)
  }
}
