// Replays a shift, one tick at a time.
part dispatch_proofs, queue_proofs

import ./fleet { Fleet }
import ./plans { Cost, Costs, Pair, is_rising }
import ./priority
import ./queues { Need, Queues, meets, need_of }
import ./rules
import ./shift { Place, Room, Seconds, Shift }

// The time from one tick to the next. Ticks fall on its multiples.
pub type Step = Seconds where it >= 1

// `party` and `cab` are positions in the shift's lists. The cab sets out from `origin` at the tick
// `sent`. Times are in seconds since the midnight before the shift.
pub data Ride { party: Size, cab: Size, origin: Place, sent: Int, picked_up: Int, dropped_off: Int }

type Dispatcher { fleet: Fleet, queues: Queues }

// Returns the shift's rides, in order of tick and then of call.
pub fn replay(shift: Shift, step: Step) -> List<Ride> {
  // Every replay finishes.
  claim terminates
  claim never panics

  // Cabs are only sent at ticks, and every tick gets a best round, even one that the loop skips.
  claim every ride in result { rules.is_tick(ride.sent, step) }
  claim every time: Int {
    if rules.is_tick(time, step) { rules.is_best_at(shift, result, time) }
  }

  claim rules.is_in_order(shift, result)
  claim rules.follows_the_table(shift, result) and result.size <= shift.parties.size

  // None of the harms happens.
  claim rules.everyone_fits(shift, result) and rules.times_run_forward(shift, result)
  claim rules.nothing_is_double_booked(result) and rules.nobody_is_forgotten(shift, result)
  claim rules.nobody_is_passed_over(shift, result) and rules.nobody_is_handed_over(shift, result)

  var dispatcher = Dispatcher { fleet: Fleet.new(shift), queues: Queues.new() }
  var now = 0
  loop {
    // The state is what the rides so far imply.
    invariant dispatcher.fleet.knows_cabs(shift)
      and dispatcher.queues.knows_parties(shift, dispatcher.fleet.rides)

    // Those rides are right for every tick before this one.
    invariant rules.is_tick(now, step) and is_right_before(shift, step, dispatcher.fleet.rides, now)

    // Each round is in order of call, and is sent after all the rides before it.
    invariant rules.is_in_order(shift, dispatcher.fleet.rides)

    // Time only moves on, and each ride takes it a limited way.
    invariant is_within_horizon(dispatcher.fleet.rides)
      and now <= horizon(dispatcher.fleet.rides.size) + step
    decreases horizon(shift.parties.size) + step - now

    proof no_more_rides_than_parties(shift, dispatcher.fleet.rides)
    dispatcher.queues.take_calls(shift, now, proof_only(dispatcher.fleet.rides))
    round = dispatcher.best_round(shift, now)
    if not round.is_empty() {
      proof round_extends_replay(shift, step, dispatcher.fleet.rides, now, round)
      proof round_does_no_harm(shift, dispatcher.fleet.rides, now, round)
      dispatcher.send(shift, now, round)
      now += step
      continue
    }

    // Until somebody calls or is dropped off, each tick would find what this one did.
    event = dispatcher.next_event(shift, now)
    proof quiet_ticks_are_right(shift, step, dispatcher.fleet.rides, now, event)
    proof if event is none { last_tick_leaves_nobody(shift, dispatcher.fleet.rides, now) }
    proof best_rounds_pass_nobody_over(shift, step, dispatcher.fleet.rides, now)
    now = (event else return dispatcher.fleet.rides).round_up(step)
  }
}

// Matches the waiting parties to the free cabs.
fn Dispatcher.best_round(self, shift: Shift, now: Int) -> List<Ride> {
  proved require @fleet.knows_cabs(shift), @queues.knows_parties(shift, @fleet.rides)
  proved require @queues.is_up_to_date(shift, now)
  proved require now + 2 * Seconds.max_value() <= Int.max_value()
  claim rules.is_best_round(shift, @fleet.rides, now, result) and rules.is_in_order(shift, result)
  claim never panics

  (parties, cabs) = @shortlist(shift, now)
  if parties.is_empty() { return [] }

  costs = @pickup_times(shift, parties, cabs)
  spec times = costs
  ranked = rank_overdue(shift, parties, now)
  plan = priority.best_plan(costs, ranked)
  round = plan.map(pair => @fleet.ride_for(shift, parties[pair.party], cabs[pair.cab], now))
  proof best_plan_beats_listed_options(
    shift, @fleet.rides, now, parties, cabs, times, ranked, plan, round,
  )
  proof contenders_are_enough(shift, @fleet.rides, now, parties, round)
  round
}

// Returns the parties and the cabs to put in a tick's table. Thousands may be waiting for one cab,
// or one kind, while hundreds of others stand idle, so it leaves out those that can't be in the
// best plan.
fn Dispatcher.shortlist(self, shift: Shift, now: Int) -> (List<Size>, List<Size>) {
  proved require @fleet.knows_cabs(shift), @queues.knows_parties(shift, @fleet.rides)
  proved require @queues.is_up_to_date(shift, now)
  claim is_rising(result.0)
    and every party in result.0 { rules.is_waiting(shift, @fleet.rides, party, now) }
  claim is_rising(result.1) and every cab in result.1 { @fleet.is_free(cab, now) }
  claim has_every_contender(shift, @fleet.rides, now, result.0)
  claim has_every_match(shift, @fleet.rides, now, result.0, result.1)
  claim never panics

  free = @fleet.free_cabs(now)
  rooms = rooms_of(shift, free)
  var parties = List<Size>(), is_wanted = List.filled(shift.cabs.size, false)
  for need, queue in @queues.by_need {
    invariant is_wanted.size == shift.cabs.size
    invariant every party in parties { rules.is_waiting(shift, @fleet.rides, party, now) }
    invariant every party: Size {
      every cab: Size {
        if rules.may_send(shift, @fleet.rides, now, cab, party)
            and not _rest.has(need_of(shift, party)) {
          is_wanted[cab]
            and (parties.has(party) or is_outdone(shift, @fleet.rides, now, cab, party))
        }
      }
    }

    cabs = @cabs_for(shift, need, free, rooms, now)
    if cabs.is_empty() { continue }
    prove share_cabs(shift, @fleet.rides, now, queue, cabs)
    parties.append(@contenders(shift, queue, cabs, now))
    mark(cabs, edit is_wanted)
  }

  (in_order_of_call(parties), free.filter(cab => is_wanted[cab]))
}

fn mark(cabs: [Size], edit is_marked: List<Bool>) {
  proved require every cab in cabs { cab < is_marked.size }
  claim is_marked.size == old is_marked.size
  claim every cab, was_marked in old is_marked { is_marked[cab] == (was_marked or cabs.has(cab)) }

  for cab in cabs { is_marked[cab] = true }
}

// Also drops any repeats.
fn in_order_of_call(take parties: List<Size>) -> List<Size> {
  claim is_rising(result) and every party: Size { result.has(party) == (old parties).has(party) }

  parties.sort()
  parties.dedup()
  parties
}

// Cabs come in just a few sizes, so it's much quicker to ask about each size than about each cab.
fn rooms_of(shift: Shift, cabs: [Size]) -> List<Room> {
  proved require every cab in cabs { cab < shift.cabs.size }
  claim every cab in cabs { result.has(shift.cabs[cab].room()) }

  var rooms = List<Room>()
  for cab in cabs { rooms.push_unique(shift.cabs[cab].room()) }
  rooms
}

// Returns the free cabs that meet the need. `rooms` has each free cab's room.
fn Dispatcher.cabs_for(
  self,
  shift: Shift,
  need: Need,
  free: [Size],
  rooms: [Room],
  now: Int,
) -> List<Size> {
  proved require @fleet.stands.size == shift.cabs.size,
    if need is :cab(cab) { cab < shift.cabs.size }
  proved require every cab: Size { free.has(cab) == @fleet.is_free(cab, now) }
  proved require every cab in free { cab < shift.cabs.size and rooms.has(shift.cabs[cab].room()) }
  claim every cab: Size {
    result.has(cab) == (@fleet.is_free(cab, now) and meets(shift, cab, need))
  }

  match need {
    :cab(cab) if @fleet.stands[cab].since <= now => [cab]
    :room(least) if rooms.any(room => room.holds(least)) =>
      free.filter(cab => need.is_met_by(shift, cab))
    else => []
  }
}

// Returns those in the queue who might get one of its cabs, perhaps with repeats. Each of n cabs
// only needs its n best parties, since the other cabs always leave it one of them.
fn Dispatcher.contenders(self, shift: Shift, queue: [Size], cabs: [Size], now: Int) -> List<Size> {
  proved require @fleet.knows_cabs(shift), is_rising(queue)
  proved require share_cabs(shift, @fleet.rides, now, queue, cabs)
  claim every party in result { queue.has(party) }
  claim every cab in cabs {
    leaves_out_the_outdone(shift, @fleet.rides, now, cab, queue, result)
  }

  claim never panics

  if not is_worth_trimming(shift, queue, cabs.size, now) { return queue }

  var parties = List<Size>()
  for at, cab in cabs {
    invariant every party in parties { queue.has(party) }
    invariant every done in cabs[..at] {
      leaves_out_the_outdone(shift, @fleet.rides, now, done, queue, parties)
    }

    best = @best_for(shift, cab, queue, cabs.size, now)
    proof the_best_outdo_the_rest(shift, @fleet.rides, now, queue, cabs, cab, best)
    parties.append(best)

    // Overdue parties rank the same for every cab, so the other cabs would only repeat this list.
    if best.all(party => shift.overdue_since(party, now) is not none) {
      prove every other in cabs {
        leaves_out_the_outdone(shift, @fleet.rides, now, other, queue, best)
      } by {
        the_best_outdo_the_rest(shift, @fleet.rides, now, queue, cabs, other, best)
      }

      break
    }
  }

  parties
}

// The n cabs' lists can hold n × n parties between them, so they may cover any queue that's
// shorter. But if n parties are overdue, every list has just the same n.
fn is_worth_trimming(shift: Shift, queue: [Size], cab_count: Size, now: Int) -> Bool {
  proved require every party in queue { party < shift.parties.size }
  claim if result { queue.size >= cab_count }

  queue.size >= i128(cab_count) * cab_count
    or queue.count(party => shift.overdue_since(party, now) is not none) >= cab_count
}

// A party's place in line for one cab. The fields are compared in turn, and the least goes first.
data Precedence {
  overdue_since: Int = Int.max_value(),  // A party that isn't overdue comes after all that are.
  drive: Seconds = 0,                    // This only counts for a party that isn't overdue.
  party: Size,                           // Parties are numbered in order of call.
}

Precedence is Ordered

// Returns the first so many parties that the cab would go to.
fn Dispatcher.best_for(
  self,
  shift: Shift,
  cab: Size,
  queue: [Size],
  count: Size,
  now: Int,
) -> List<Size> {
  proved require @fleet.knows_cabs(shift), cab < shift.cabs.size, 1 <= count <= queue.size
  proved require is_rising(queue), every party in queue { party < shift.parties.size }
  claim result.size == count and are_best(shift, @fleet.rides, now, cab, queue, result)
  claim never panics

  drives = shift.travel[@fleet.stands[cab].place]
  var best = List<Precedence>()
  var cutoff: Precedence? = none  // This is the last of the best, once there are enough.
  for at, party in queue {
    invariant best.size == min(at, count) and cutoff == best.get(count - 1)
    invariant every i in 0..best.size {
      every j in 0..i { best[j] < best[i] }
    }

    invariant every kept in best {
      queue[..at].has(kept.party) and is_precedence(shift, @fleet.rides, now, cab, kept)
    }

    invariant every other in queue[..at] {
      (any kept in best { kept.party == other })
        or (best.size == count
          and goes_before(shift, @fleet.rides, now, cab, best[count - 1].party, other))
    }

    precedence = match shift.overdue_since(party, now) {
      some(overdue_since) => Precedence { overdue_since, party }
      none => Precedence { drive: drives[shift.parties[party].pickup], party }
    }

    prove is_precedence(shift, @fleet.rides, now, cab, precedence)
    if cutoff is some(last) and last < precedence { continue }
    best.insert(best.partition_point(kept => kept < precedence), precedence)
    best.truncate(count)
    cutoff = best.get(count - 1)
  }

  best.map(kept => kept.party)
}

// Returns where the overdue parties are in `parties`, by when they fell due and then in that order.
fn rank_overdue(shift: Shift, parties: [Size], now: Int) -> List<Size> {
  proved require is_rising(parties), every party in parties { party < shift.parties.size }
  claim ranks_the_overdue(shift, now, parties, result)

  var keys = List<(Int, Size)>()
  for row, party in parties {
    invariant keys.all_distinct(key => key.1)
    invariant every key in keys {
      key.1 < row and rules.due_at(shift, parties[key.1]) == key.0 and key.0 <= now
    }

    invariant every done in 0..row {
      if rules.is_overdue(shift, parties[done], now) {
        any key in keys { key.1 == done }
      }
    }

    if shift.overdue_since(party, now) is some(due) { keys.push((due, row)) }
  }

  keys.sort()
  keys.map(key => key.1)
}

fn Dispatcher.send(edit self, shift: Shift, now: Int, round: [Ride]) {
  proved require @fleet.knows_cabs(shift),
    @queues.knows_parties(shift, @fleet.rides),
    @queues.is_up_to_date(shift, now)
  proved require rules.is_round(shift, @fleet.rides, now, round)
  claim @fleet.rides == old @fleet.rides + round
  claim @fleet.knows_cabs(shift) and @queues.knows_parties(shift, @fleet.rides)

  for at, ride in round {
    invariant @fleet.rides == old @fleet.rides + round[..at]
      and @queues.knows_parties(shift, @fleet.rides)
    invariant every later in round[at..] { @fleet.is_free(later.cab, now) }

    @queues.leave(need_of(shift, ride.party), ride.party)
    @fleet.send(shift, ride)
  }
}

// Has a row for each of the parties, and a column for each of the cabs.
fn Dispatcher.pickup_times(self, shift: Shift, parties: [Size], cabs: [Size]) -> Costs {
  proved require @fleet.knows_cabs(shift), is_rising(parties)
  proved require every party in parties { party < shift.parties.size }
  proved require every cab in cabs { cab < shift.cabs.size }
  claim has_pickup_times(shift, @fleet.rides, parties, cabs, result)
  claim never panics

  proof pigeonhole_in_range(parties, party => party, 0, shift.parties.size)
  Costs { cab_count: cabs.size, rows: parties.map(party => @pickup_row(shift, party, cabs)) }
}

fn Dispatcher.pickup_row(self, shift: Shift, party: Size, cabs: [Size]) -> List<Cost?> {
  proved require @fleet.knows_cabs(shift), party < shift.parties.size
  proved require every cab in cabs { cab < shift.cabs.size }
  claim is_pickup_row(shift, @fleet.rides, party, cabs, result)
  claim never panics

  need = need_of(shift, party)
  pickup = shift.parties[party].pickup
  cabs.map(cab => {
    if need.is_met_by(shift, cab) {
      some(shift.travel[@fleet.stands[cab].place][pickup])
    } else {
      none
    }
  })
}

// Returns the time of the next call or drop-off, if there is one.
fn Dispatcher.next_event(self, shift: Shift, now: Int) -> Int? {
  proved require @fleet.knows_cabs(shift), @queues.is_up_to_date(shift, now)
  proved require is_within_horizon(@fleet.rides)
  claim if result is some(event) { now < event <= horizon(@fleet.rides.size) }
  claim is_quiet(shift, @fleet.rides, now, result)

  var times = @fleet.drop_offs_after(now)
  if @queues.next_call(shift) is some(called) { times.push(called) }
  times.min()
}
