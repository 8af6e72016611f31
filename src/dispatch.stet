// Replays a shift, one tick at a time. A tick queues the new calls, shortlists the parties and cabs
// that could be matched, and sends the best round of rides among those.
part dispatch_proofs

import ./fleet { Fleet }
import ./plans { Pair }
import ./queues { Queues, need_of }
import ./rules
import ./shift { Place, Seconds, Shift }
import ./shortlist { Shortlist }
import ./tick_table

// The time from one tick to the next. Ticks fall on its multiples.
pub type Step = Seconds where it >= 1

// `party` and `cab` are positions in the shift's lists. The cab sets out from `origin` at the tick
// `sent`. Times are in seconds since the midnight before the shift.
pub data Ride { party: Size, cab: Size, origin: Place, sent: Int, picked_up: Int, dropped_off: Int }

type Dispatcher { fleet: Fleet, queues: Queues }

// Returns the shift's rides, in order of tick and then of call.
pub fn replay(shift: Shift, step: Step) -> List<Ride> {
  // Every replay finishes.
  claim terminates
  claim never panics

  // Cabs are only sent at ticks, and every tick gets a best round, even one that the loop skips.
  claim every ride in result { rules.is_tick(ride.sent, step) }
  claim every time: Int {
    if rules.is_tick(time, step) { rules.is_best_at(shift, result, time) }
  }

  claim rules.is_in_order(shift, result)
  claim rules.follows_the_table(shift, result) and result.size <= shift.parties.size

  // None of the harms happens.
  claim rules.everyone_fits(shift, result) and rules.times_run_forward(shift, result)
  claim rules.nothing_is_double_booked(result) and rules.nobody_is_forgotten(shift, result)
  claim rules.nobody_is_passed_over(shift, result) and rules.nobody_is_handed_over(shift, result)

  var dispatcher = Dispatcher { fleet: Fleet.new(shift), queues: Queues.new() }
  var now = 0
  loop {
    // The state is what the rides so far imply.
    invariant dispatcher.fleet.knows_cabs(shift)
      and dispatcher.queues.knows_parties(shift, dispatcher.fleet.rides)

    // Those rides are right for every tick before this one.
    invariant rules.is_tick(now, step) and is_right_before(shift, step, dispatcher.fleet.rides, now)

    // Each round is in order of call, and is sent after all the rides before it.
    invariant rules.is_in_order(shift, dispatcher.fleet.rides)

    // Time only moves on, and each ride takes it a limited way.
    invariant is_within_horizon(dispatcher.fleet.rides)
      and now <= horizon(dispatcher.fleet.rides.size) + step
    decreases horizon(shift.parties.size) + step - now

    proof no_more_rides_than_parties(shift, dispatcher.fleet.rides)
    dispatcher.queues.take_calls(shift, now, proof_only(dispatcher.fleet.rides))
    round = dispatcher.best_round(shift, now)
    if not round.is_empty() {
      proof round_extends_replay(shift, step, dispatcher.fleet.rides, now, round)
      proof round_does_no_harm(shift, dispatcher.fleet.rides, now, round)
      dispatcher.send(shift, now, round)
      now += step
      continue
    }

    // Until somebody calls or is dropped off, each tick would find what this one did.
    event = dispatcher.next_event(shift, now)
    proof quiet_ticks_are_right(shift, step, dispatcher.fleet.rides, now, event)
    proof if event is none { last_tick_leaves_nobody(shift, dispatcher.fleet.rides, now) }
    proof best_rounds_pass_nobody_over(shift, step, dispatcher.fleet.rides, now)
    now = (event else return dispatcher.fleet.rides).round_up(step)
  }
}

// Matches the waiting parties to the free cabs.
fn Dispatcher.best_round(self, shift: Shift, now: Int) -> List<Ride> {
  proved require @fleet.knows_cabs(shift), @queues.knows_parties(shift, @fleet.rides)
  proved require @queues.is_up_to_date(shift, now)
  proved require now + 2 * Seconds.max_value() <= Int.max_value()
  claim rules.is_best_round(shift, @fleet.rides, now, result) and rules.is_in_order(shift, result)
  claim never panics

  Shortlist { parties, cabs } = Shortlist.of(shift, @fleet, @queues, now)
  if parties.is_empty() { return [] }

  round = tick_table.best_round(shift, @fleet, parties, cabs, now)
  proof shortlist.contenders_are_enough(shift, @fleet.rides, now, parties, round)
  round
}

fn Dispatcher.send(edit self, shift: Shift, now: Int, round: [Ride]) {
  proved require @fleet.knows_cabs(shift),
    @queues.knows_parties(shift, @fleet.rides),
    @queues.is_up_to_date(shift, now)
  proved require rules.is_round(shift, @fleet.rides, now, round)
  claim @fleet.rides == old @fleet.rides + round
  claim @fleet.knows_cabs(shift) and @queues.knows_parties(shift, @fleet.rides)

  for at, ride in round {
    invariant @fleet.rides == old @fleet.rides + round[..at]
      and @queues.knows_parties(shift, @fleet.rides)
    invariant every later in round[at..] { @fleet.is_free(later.cab, now) }

    @queues.leave(need_of(shift, ride.party), ride.party)
    @fleet.send(shift, ride)
  }
}

// Returns the time of the next call or drop-off, if there is one.
fn Dispatcher.next_event(self, shift: Shift, now: Int) -> Int? {
  proved require @fleet.knows_cabs(shift), @queues.is_up_to_date(shift, now)
  proved require is_within_horizon(@fleet.rides)
  claim if result is some(event) { now < event <= horizon(@fleet.rides.size) }
  claim is_quiet(shift, @fleet.rides, now, result)

  var times = @fleet.drop_offs_after(now)
  if @queues.next_call(shift) is some(called) { times.push(called) }
  times.min()
}
