// Replays a shift, one tick at a time.
part dispatch_proofs

import ./fleet { Fleet }
import ./plans { Cost, Costs, Pair, is_rising }
import ./priority
import ./queues { Queues, need_of }
import ./rules
import ./shift { Place, Seconds, Shift }
import ./shortlist { Shortlist, has_every_match, is_best_among, serves_only }

// The time from one tick to the next. Ticks fall on its multiples.
pub type Step = Seconds where it >= 1

// `party` and `cab` are positions in the shift's lists. The cab sets out from `origin` at the tick
// `sent`. Times are in seconds since the midnight before the shift.
pub data Ride { party: Size, cab: Size, origin: Place, sent: Int, picked_up: Int, dropped_off: Int }

type Dispatcher { fleet: Fleet, queues: Queues }

// Returns the shift's rides, in order of tick and then of call.
pub fn replay(shift: Shift, step: Step) -> List<Ride> {
  // Every replay finishes.
  claim terminates
  claim never panics

  // Cabs are only sent at ticks, and every tick gets a best round, even one that the loop skips.
  claim every ride in result { rules.is_tick(ride.sent, step) }
  claim every time: Int {
    if rules.is_tick(time, step) { rules.is_best_at(shift, result, time) }
  }

  claim rules.is_in_order(shift, result)
  claim rules.follows_the_table(shift, result) and result.size <= shift.parties.size

  // None of the harms happens.
  claim rules.everyone_fits(shift, result) and rules.times_run_forward(shift, result)
  claim rules.nothing_is_double_booked(result) and rules.nobody_is_forgotten(shift, result)
  claim rules.nobody_is_passed_over(shift, result) and rules.nobody_is_handed_over(shift, result)

  var dispatcher = Dispatcher { fleet: Fleet.new(shift), queues: Queues.new() }
  var now = 0
  loop {
    // The state is what the rides so far imply.
    invariant dispatcher.fleet.knows_cabs(shift)
      and dispatcher.queues.knows_parties(shift, dispatcher.fleet.rides)

    // Those rides are right for every tick before this one.
    invariant rules.is_tick(now, step) and is_right_before(shift, step, dispatcher.fleet.rides, now)

    // Each round is in order of call, and is sent after all the rides before it.
    invariant rules.is_in_order(shift, dispatcher.fleet.rides)

    // Time only moves on, and each ride takes it a limited way.
    invariant is_within_horizon(dispatcher.fleet.rides)
      and now <= horizon(dispatcher.fleet.rides.size) + step
    decreases horizon(shift.parties.size) + step - now

    proof no_more_rides_than_parties(shift, dispatcher.fleet.rides)
    dispatcher.queues.take_calls(shift, now, proof_only(dispatcher.fleet.rides))
    round = dispatcher.best_round(shift, now)
    if not round.is_empty() {
      proof round_extends_replay(shift, step, dispatcher.fleet.rides, now, round)
      proof round_does_no_harm(shift, dispatcher.fleet.rides, now, round)
      dispatcher.send(shift, now, round)
      now += step
      continue
    }

    // Until somebody calls or is dropped off, each tick would find what this one did.
    event = dispatcher.next_event(shift, now)
    proof quiet_ticks_are_right(shift, step, dispatcher.fleet.rides, now, event)
    proof if event is none { last_tick_leaves_nobody(shift, dispatcher.fleet.rides, now) }
    proof best_rounds_pass_nobody_over(shift, step, dispatcher.fleet.rides, now)
    now = (event else return dispatcher.fleet.rides).round_up(step)
  }
}

// Matches the waiting parties to the free cabs.
fn Dispatcher.best_round(self, shift: Shift, now: Int) -> List<Ride> {
  proved require @fleet.knows_cabs(shift), @queues.knows_parties(shift, @fleet.rides)
  proved require @queues.is_up_to_date(shift, now)
  proved require now + 2 * Seconds.max_value() <= Int.max_value()
  claim rules.is_best_round(shift, @fleet.rides, now, result) and rules.is_in_order(shift, result)
  claim never panics

  Shortlist { parties, cabs } = Shortlist.of(shift, @fleet, @queues, now)
  if parties.is_empty() { return [] }

  costs = @pickup_times(shift, parties, cabs)
  spec times = costs
  ranked = rank_overdue(shift, parties, now)
  plan = priority.best_plan(costs, ranked)
  round = plan.map(pair => @fleet.ride_for(shift, parties[pair.party], cabs[pair.cab], now))
  proof best_plan_beats_listed_options(
    shift, @fleet.rides, now, parties, cabs, times, ranked, plan, round,
  )
  proof shortlist.contenders_are_enough(shift, @fleet.rides, now, parties, round)
  round
}

// Returns where the overdue parties are in `parties`, by when they fell due and then in that order.
fn rank_overdue(shift: Shift, parties: [Size], now: Int) -> List<Size> {
  proved require is_rising(parties), every party in parties { party < shift.parties.size }
  claim ranks_the_overdue(shift, now, parties, result)

  var keys = List<(Int, Size)>()
  for row, party in parties {
    invariant keys.all_distinct(key => key.1)
    invariant every key in keys {
      key.1 < row and rules.due_at(shift, parties[key.1]) == key.0 and key.0 <= now
    }

    invariant every done in 0..row {
      if rules.is_overdue(shift, parties[done], now) {
        any key in keys { key.1 == done }
      }
    }

    if shift.overdue_since(party, now) is some(due) { keys.push((due, row)) }
  }

  keys.sort()
  keys.map(key => key.1)
}

fn Dispatcher.send(edit self, shift: Shift, now: Int, round: [Ride]) {
  proved require @fleet.knows_cabs(shift),
    @queues.knows_parties(shift, @fleet.rides),
    @queues.is_up_to_date(shift, now)
  proved require rules.is_round(shift, @fleet.rides, now, round)
  claim @fleet.rides == old @fleet.rides + round
  claim @fleet.knows_cabs(shift) and @queues.knows_parties(shift, @fleet.rides)

  for at, ride in round {
    invariant @fleet.rides == old @fleet.rides + round[..at]
      and @queues.knows_parties(shift, @fleet.rides)
    invariant every later in round[at..] { @fleet.is_free(later.cab, now) }

    @queues.leave(need_of(shift, ride.party), ride.party)
    @fleet.send(shift, ride)
  }
}

// Has a row for each of the parties, and a column for each of the cabs.
fn Dispatcher.pickup_times(self, shift: Shift, parties: [Size], cabs: [Size]) -> Costs {
  proved require @fleet.knows_cabs(shift), is_rising(parties)
  proved require every party in parties { party < shift.parties.size }
  proved require every cab in cabs { cab < shift.cabs.size }
  claim has_pickup_times(shift, @fleet.rides, parties, cabs, result)
  claim never panics

  proof pigeonhole_in_range(parties, party => party, 0, shift.parties.size)
  Costs { cab_count: cabs.size, rows: parties.map(party => @pickup_row(shift, party, cabs)) }
}

fn Dispatcher.pickup_row(self, shift: Shift, party: Size, cabs: [Size]) -> List<Cost?> {
  proved require @fleet.knows_cabs(shift), party < shift.parties.size
  proved require every cab in cabs { cab < shift.cabs.size }
  claim is_pickup_row(shift, @fleet.rides, party, cabs, result)
  claim never panics

  need = need_of(shift, party)
  pickup = shift.parties[party].pickup
  cabs.map(cab => {
    if need.is_met_by(shift, cab) {
      some(shift.travel[@fleet.stands[cab].place][pickup])
    } else {
      none
    }
  })
}

// Returns the time of the next call or drop-off, if there is one.
fn Dispatcher.next_event(self, shift: Shift, now: Int) -> Int? {
  proved require @fleet.knows_cabs(shift), @queues.is_up_to_date(shift, now)
  proved require is_within_horizon(@fleet.rides)
  claim if result is some(event) { now < event <= horizon(@fleet.rides.size) }
  claim is_quiet(shift, @fleet.rides, now, result)

  var times = @fleet.drop_offs_after(now)
  if @queues.next_call(shift) is some(called) { times.push(called) }
  times.min()
}
