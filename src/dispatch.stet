// Replays a shift, one tick at a time.
import ./plans { Cost, Costs, Pair }
import ./shift { Place, Seconds, Shift }

// The time from one tick to the next. Ticks fall on its multiples.
pub type Step = Seconds where it >= 1

// `party` and `cab` are positions in the shift's lists. The cab sets out from `origin` at the tick
// `sent`. Times are in seconds since the midnight before the shift.
pub data Ride { party: Size, cab: Size, origin: Place, sent: Int, picked_up: Int, dropped_off: Int }

// A cab is at `place` from the time `since`, and is busy until then.
type Stand { place: Place, since: Int }

type Dispatcher {
  rides: List<Ride> = [],
  stands: List<Stand>,  // by cab
  calls_taken: Size = 0,
  waiting: List<Size> = [],  // in order of call
}

// Returns the shift's rides, in order of tick and then of call.
pub fn replay(shift: Shift, step: Step) -> List<Ride> {
  var dispatcher = Dispatcher {
    stands: shift.cabs.map(cab => Stand { place: cab.start, since: 0 }),
  }

  var now = 0
  loop {
    dispatcher.take_calls(shift, now)
    if dispatcher.send_cabs(shift, now) {
      now += step
    } else {
      // Until somebody calls or is dropped off, each tick would find what this one did.
      event = dispatcher.next_event(shift, now) else return dispatcher.rides
      now = event.round_up(step)
    }
  }
}

fn Dispatcher.take_calls(edit self, shift: Shift, now: Int) {
  while @calls_taken < shift.parties.size and shift.parties[@calls_taken].called <= now {
    @waiting.push(@calls_taken)
    @calls_taken += 1
  }
}

// Matches the waiting parties to the free cabs. Returns whether any cab was sent.
fn Dispatcher.send_cabs(edit self, shift: Shift, now: Int) -> Bool {
  free = @free_cabs(now)
  if free.is_empty() { return false }

  plan = plans.best_plan(@pickup_times(shift, free))
  var is_served = List.filled(@waiting.size, false)
  for pair in plan {
    ride = @ride_for(shift, @waiting[pair.party], free[pair.cab], now)
    @stands[ride.cab] = Stand {
      place: shift.parties[ride.party].destination,
      since: ride.dropped_off,
    }

    @rides.push(ride)
    is_served[pair.party] = true
  }

  var still_waiting = List<Size>()
  for at, party in @waiting {
    if not is_served[at] { still_waiting.push(party) }
  }

  @waiting = still_waiting
  not plan.is_empty()
}

fn Dispatcher.free_cabs(self, now: Int) -> List<Size> {
  var free = List<Size>()
  for cab, stand in @stands {
    if stand.since <= now { free.push(cab) }
  }

  free
}

// Has a row for each waiting party, and a column for each free cab.
fn Dispatcher.pickup_times(self, shift: Shift, free: [Size]) -> Costs {
  rows = @waiting.map(party => free.map(cab => @pickup_time(shift, party, cab)))
  Costs { cab_count: free.size, rows }
}

fn Dispatcher.pickup_time(self, shift: Shift, party: Size, cab: Size) -> Cost? {
  if not shift.cabs[cab].can_carry(shift.parties[party]) { return none }
  shift.travel[@stands[cab].place][shift.parties[party].pickup]
}

fn Dispatcher.ride_for(self, shift: Shift, party: Size, cab: Size, now: Int) -> Ride {
  request = shift.parties[party]
  origin = @stands[cab].place
  picked_up = now + shift.travel[origin][request.pickup]
  dropped_off = picked_up + shift.travel[request.pickup][request.destination]
  Ride { party, cab, origin, sent: now, picked_up, dropped_off }
}

// Returns the time of the next call or drop-off, if there is one.
fn Dispatcher.next_event(self, shift: Shift, now: Int) -> Int? {
  var times = @stands.map(stand => stand.since).filter(since => since > now)
  if shift.parties.get(@calls_taken) is some(party) { times.push(party.called) }
  times.min()
}
