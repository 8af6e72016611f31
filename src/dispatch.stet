// Replays a shift, one tick at a time.
part dispatch_proofs, queue_proofs

import ./plans { Cost, Costs, Pair }
import ./priority
import ./rules
import ./shift { Place, Room, Seconds, Shift }

// The time from one tick to the next. Ticks fall on its multiples.
pub type Step = Seconds where it >= 1

// `party` and `cab` are positions in the shift's lists. The cab sets out from `origin` at the tick
// `sent`. Times are in seconds since the midnight before the shift.
pub data Ride { party: Size, cab: Size, origin: Place, sent: Int, picked_up: Int, dropped_off: Int }

// A cab is at `place` from the time `since`, and is busy until then.
type Stand { place: Place, since: Int }

type Dispatcher {
  rides: List<Ride> = [],
  stands: List<Stand>,  // by cab
  calls_taken: Size = 0,
  is_served: List<Bool>,     // by party
  waiting: List<Size> = [],  // those who'll take any cab, in order of call
  queues: List<List<Size>>,  // by cab: those who are waiting for just that one
}

// Returns the shift's rides, in order of tick and then of call.
pub fn replay(shift: Shift, step: Step) -> List<Ride> {
  // Every replay finishes.
  claim terminates
  claim never panics

  // Cabs are only sent at ticks, and every tick gets a best round, even one that the loop skips.
  claim every ride in result { rules.is_tick(ride.sent, step) }
  claim every time: Int {
    if rules.is_tick(time, step) { rules.is_best_at(shift, result, time) }
  }

  claim rules.is_in_order(shift, result)
  claim rules.follows_the_table(shift, result) and result.size <= shift.parties.size

  // None of the harms happens.
  claim rules.everyone_fits(shift, result) and rules.times_run_forward(shift, result)
  claim rules.nothing_is_double_booked(result) and rules.nobody_is_forgotten(shift, result)
  claim rules.nobody_is_passed_over(shift, result) and rules.nobody_is_handed_over(shift, result)

  var dispatcher = Dispatcher {
    stands: shift.cabs.map(cab => Stand { place: cab.start, since: 0 }),
    is_served: List.filled(shift.parties.size, false),
    queues: List.filled(shift.cabs.size, List<Size>()),
  }

  var now = 0
  loop {
    // The state is what the rides so far imply.
    invariant dispatcher.knows_cabs(shift) and dispatcher.knows_parties(shift)

    // Those rides are right for every tick before this one.
    invariant rules.is_tick(now, step) and is_right_before(shift, step, dispatcher.rides, now)

    // Each round is in order of call, and is sent after all the rides before it.
    invariant rules.is_in_order(shift, dispatcher.rides)

    // Time only moves on, and each ride takes it a limited way.
    invariant is_within_horizon(dispatcher.rides) and now <= horizon(dispatcher.rides.size) + step
    decreases horizon(shift.parties.size) + step - now

    proof no_more_rides_than_parties(shift, dispatcher.rides)
    dispatcher.take_calls(shift, now)
    round = dispatcher.best_round(shift, now)
    if not round.is_empty() {
      proof round_extends_replay(shift, step, dispatcher.rides, now, round)
      proof round_does_no_harm(shift, dispatcher.rides, now, round)
      dispatcher.send(shift, now, round)
      now += step
      continue
    }

    // Until somebody calls or is dropped off, each tick would find what this one did.
    event = dispatcher.next_event(shift, now)
    proof quiet_ticks_are_right(shift, step, dispatcher.rides, now, event)
    proof if event is none { last_tick_leaves_nobody(shift, dispatcher.rides, now) }
    proof best_rounds_pass_nobody_over(shift, step, dispatcher.rides, now)
    now = (event else return dispatcher.rides).round_up(step)
  }
}

fn Dispatcher.take_calls(edit self, shift: Shift, now: Int) {
  proved require @knows_parties(shift), @has_no_call_after(shift, now)
  claim @knows_parties(shift) and @has_no_call_after(shift, now) and @has_every_call(shift, now)

  while @calls_taken < shift.parties.size and shift.parties[@calls_taken].called <= now {
    match shift.promised_cab(@calls_taken) {
      some(cab) => @queues[cab].push(@calls_taken)
      none => @waiting.push(@calls_taken)
    }

    @calls_taken += 1
  }
}

// Matches the waiting parties to the free cabs.
fn Dispatcher.best_round(self, shift: Shift, now: Int) -> List<Ride> {
  proved require @knows_cabs(shift), @knows_parties(shift)
  proved require @has_no_call_after(shift, now), @has_every_call(shift, now)
  proved require now + 2 * Seconds.max_value() <= Int.max_value()
  claim rules.is_best_round(shift, @rides, now, result) and rules.is_in_order(shift, result)
  claim never panics

  // Thousands may be waiting for one cab, or one kind, while hundreds of others stand idle. So the
  // table leaves out whoever has no possible match, and has just one party from each cab's queue.
  free = @free_cabs(now)
  if free.is_empty() { return [] }
  rooms = rooms_of(shift, free)
  flexible = parties_that_fit(shift, @waiting, rooms)
  parties = @with_queued_parties(shift, flexible, free, now)
  prove has_every_contender(shift, @rides, now, parties)
  if parties.is_empty() { return [] }
  cabs = @wanted_cabs(shift, free, rooms, flexible)
  prove has_every_match(shift, @rides, now, parties, cabs)

  costs = @pickup_times(shift, parties, cabs)
  spec times = costs
  ranked = rank_overdue(shift, parties, now)
  plan = priority.best_plan(costs, ranked)
  round = plan.map(pair => @ride_for(shift, parties[pair.party], cabs[pair.cab], now))
  proof best_plan_beats_listed_options(
    shift, @rides, now, parties, cabs, times, ranked, plan, round,
  )
  proof contenders_are_enough(shift, @rides, now, parties, round)
  round
}

// Cabs come in just a few sizes, so it's much quicker to ask about each size than about each cab.
fn rooms_of(shift: Shift, cabs: [Size]) -> List<Room> {
  proved require every cab in cabs { cab < shift.cabs.size }
  claim every cab in cabs { result.has(shift.cabs[cab].room()) }

  var rooms = List<Room>()
  for cab in cabs { rooms.push_unique(shift.cabs[cab].room()) }
  rooms
}

fn parties_that_fit(shift: Shift, parties: [Size], rooms: [Room]) -> List<Size> {
  proved require is_rising(parties), every party in parties { party < shift.parties.size }
  claim is_rising(result)
  claim every party: Size {
    result.has(party)
      == (parties.has(party) and any room in rooms { room.holds(shift.parties[party]) })
  }

  parties.filter(party => rooms.any(room => room.holds(shift.parties[party])))
}

// Adds the best of each cab's queue to the parties, in order of call.
fn Dispatcher.with_queued_parties(
  self,
  shift: Shift,
  flexible: [Size],
  cabs: [Size],
  now: Int,
) -> List<Size> {
  proved require @knows_cabs(shift), @knows_parties(shift), is_rising(flexible), is_rising(cabs)
  proved require every party in flexible { rules.is_flexible(shift, party) }
  proved require every cab in cabs { cab < shift.cabs.size }
  claim is_rising(result) and @adds_best_of_queues(shift, now, flexible, cabs, result)

  var parties = copy flexible
  for at, cab in cabs {
    invariant is_rising(parties) and @adds_best_of_queues(shift, now, flexible, cabs[..at], parties)

    best = @best_in_queue(shift, cab, now) else continue
    parties.insert(parties.partition_point(party => party < best), best)
  }

  parties
}

// A plan serves at most one of a cab's queue, and which one makes no difference to the rest of the
// plan. So a tick's steps come down to rank, then time to the pickup, and then order of call.
fn Dispatcher.best_in_queue(self, shift: Shift, cab: Size, now: Int) -> Size? {
  proved require @knows_cabs(shift), @knows_parties(shift), cab < shift.cabs.size
  claim (result is none) == @queues[cab].is_empty()
  claim if result is some(best) { @is_best_in_queue(shift, now, cab, best) }

  @queues[cab].min_by(party => match shift.overdue_by(party, now) {
    some(seconds) => (0, -seconds, party)
    none => (1, Int(shift.travel[@stands[cab].place][shift.parties[party].pickup]), party)
  })
}

// Returns the cabs that have a queue, or can carry one of the parties. `rooms` has each cab's room.
fn Dispatcher.wanted_cabs(
  self,
  shift: Shift,
  cabs: [Size],
  rooms: [Room],
  parties: [Size],
) -> List<Size> {
  proved require every party in parties { party < shift.parties.size }
  proved require is_rising(cabs), @queues.size == shift.cabs.size
  proved require every cab in cabs { cab < shift.cabs.size and rooms.has(shift.cabs[cab].room()) }
  claim is_rising(result)
  claim every cab: Size {
    result.has(cab)
      == (cabs.has(cab)
        and (not @queues[cab].is_empty()
          or any party in parties { rules.has_room(shift, cab, party) }))
  }

  wanted = rooms.filter(room => parties.any(party => room.holds(shift.parties[party])))
  cabs.filter(cab => wanted.has(shift.cabs[cab].room()) or not @queues[cab].is_empty())
}

// Returns where the overdue parties are in `parties`, by when they fell due and then in that order.
fn rank_overdue(shift: Shift, parties: [Size], now: Int) -> List<Size> {
  proved require is_rising(parties), every party in parties { party < shift.parties.size }
  claim ranks_the_overdue(shift, now, parties, result)

  var keys = List<(Int, Size)>()
  for row, party in parties {
    invariant keys.all_distinct(key => key.1)
    invariant every key in keys {
      key.1 < row and rules.due_at(shift, parties[key.1]) == now + key.0 and key.0 <= 0
    }

    invariant every done in 0..row {
      if rules.is_overdue(shift, parties[done], now) {
        any key in keys { key.1 == done }
      }
    }

    if shift.overdue_by(party, now) is some(seconds) { keys.push((-seconds, row)) }
  }

  keys.sort()
  keys.map(key => key.1)
}

fn Dispatcher.send(edit self, shift: Shift, now: Int, round: [Ride]) {
  proved require @knows_cabs(shift), @knows_parties(shift), @has_every_call(shift, now)
  proved require rules.is_round(shift, @rides, now, round)
  claim @rides == old @rides + round
  claim @knows_cabs(shift) and @knows_parties(shift)

  for at, ride in round {
    invariant every later in round[at..] {
      later.cab < @stands.size and @stands[later.cab].since <= now
    }

    @stands[ride.cab] = Stand {
      place: shift.parties[ride.party].destination,
      since: ride.dropped_off,
    }

    @is_served[ride.party] = true
    @queues[ride.cab].retain(party => party != ride.party)
    @rides.push(ride)
  }

  @waiting.retain(party => not @is_served[party])
}

fn Dispatcher.free_cabs(self, now: Int) -> List<Size> {
  claim is_rising(result)
  claim every cab: Size {
    result.has(cab) == (cab < @stands.size and @stands[cab].since <= now)
  }

  var free = List<Size>()
  for cab, stand in @stands {
    if stand.since <= now { free.push(cab) }
  }

  free
}

// Has a row for each of the parties, and a column for each of the cabs.
fn Dispatcher.pickup_times(self, shift: Shift, parties: [Size], cabs: [Size]) -> Costs {
  proved require @knows_cabs(shift), is_rising(parties)
  proved require every party in parties { party < shift.parties.size }
  proved require every cab in cabs { cab < shift.cabs.size }
  claim has_pickup_times(shift, @rides, parties, cabs, result)
  claim never panics

  proof pigeonhole_in_range(parties, party => party, 0, shift.parties.size)
  rows = parties.map(party => match shift.promised_cab(party) {
    some(promised) =>
      cabs.map(cab => if cab == promised { @pickup_time(shift, party, cab) } else { none })
    none => cabs.map(cab => @pickup_time(shift, party, cab))
  })

  Costs { cab_count: cabs.size, rows }
}

fn Dispatcher.pickup_time(self, shift: Shift, party: Size, cab: Size) -> Cost? {
  if not shift.cabs[cab].room().holds(shift.parties[party]) { return none }
  shift.travel[@stands[cab].place][shift.parties[party].pickup]
}

fn Dispatcher.ride_for(self, shift: Shift, party: Size, cab: Size, now: Int) -> Ride {
  request = shift.parties[party]
  origin = @stands[cab].place
  picked_up = now + shift.travel[origin][request.pickup]
  dropped_off = picked_up + shift.travel[request.pickup][request.destination]
  Ride { party, cab, origin, sent: now, picked_up, dropped_off }
}

// Returns the time of the next call or drop-off, if there is one.
fn Dispatcher.next_event(self, shift: Shift, now: Int) -> Int? {
  proved require @knows_cabs(shift), @has_no_call_after(shift, now), @has_every_call(shift, now)
  proved require is_within_horizon(@rides)
  claim if result is some(event) { now < event <= horizon(@rides.size) }
  claim is_quiet(shift, @rides, now, result)

  var times = @stands.map(stand => stand.since).filter(since => since > now)
  if shift.parties.get(@calls_taken) is some(party) { times.push(party.called) }
  times.min()
}
