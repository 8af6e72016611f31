// The waiting parties, in one queue for each need. Those in a queue can all take the same cabs.
import ./dispatch { Ride }
import ./plans { is_rising }
import ./rules
import ./shift { Room, Seconds, Shift }

// A party waits for just one cab, or for any with this much room.
pub type Need = cab(Size) | room(Room)

pub fn need_of(shift: Shift, party: Size) -> Need {
  proved require party < shift.parties.size
  claim every cab: Size {
    meets(shift, cab, result) == rules.may_carry(shift, cab, party)
  }

  if shift.promised_cab(party) is some(cab) { return :cab(cab) }
  :room(shift.parties[party].room())
}

pub fn Need.is_met_by(self, shift: Shift, cab: Size) -> Bool {
  proved require cab < shift.cabs.size
  claim result == meets(shift, cab, self)

  match self {
    :cab(own) => cab == own
    :room(least) => shift.cabs[cab].room().holds(least)
  }
}

// Each queue is in order of call. An empty one is dropped, so that later ticks needn't look at it.
pub type Queues { pub readonly by_need: Map<Need, List<Size>>, calls_taken: Size }

pub fn Queues.new() -> Queues { Queues { by_need: Map(), calls_taken: 0 } }

// Queues everyone who has called by now.
pub fn Queues.take_calls(edit self, shift: Shift, now: Int, rides: ProofOnly<List<Ride>>) {
  proved require @knows_parties(shift, rides), @has_no_call_after(shift, now)
  claim @knows_parties(shift, rides) and @is_up_to_date(shift, now)

  while @calls_taken < shift.parties.size and shift.parties[@calls_taken].called <= now {
    @by_need.get_or_insert(need_of(shift, @calls_taken), []).push(@calls_taken)
    @calls_taken += 1
  }
}

// Returns the time of the first call that hasn't been taken, if there is one.
pub fn Queues.next_call(self, shift: Shift) -> Seconds? { shift.parties.get(@calls_taken)?.called }

pub fn Queues.leave(edit self, need: Need, party: Size) {
  proved require @by_need.get(need) is some(queue) and is_rising(queue) and queue.has(party)
  claim every other: Need {
    if other != need { @by_need.get(other) == (old @by_need).get(other) }
  }

  claim if @by_need.get(need) is some(queue) { is_rising(queue) and not queue.is_empty() }
  claim every other: Size {
    @is_queued(need, other) == (other != party and (old self).is_queued(need, other))
  }

  claim never panics

  edit queue = @by_need.get(need) else panic("a waiting party has a queue")
  _ = queue.remove(queue.partition_point(other => other < party))
  if queue.is_empty() { _ = @by_need.swap_remove(need) }
}

pub spec fn meets(shift: Shift, cab: Size, need: Need) -> Bool {
  cab < shift.cabs.size and match need {
    :cab(own) => cab == own
    :room(least) => shift.cabs[cab].room().holds(least)
  }
}

pub spec fn Queues.is_queued(self, need: Need, party: Size) -> Bool {
  @by_need.get(need) is some(queue) and queue.has(party)
}

// Whoever has called and hasn't been served is in the queue for its need, and nobody else is.
pub spec fn Queues.knows_parties(self, shift: Shift, rides: [Ride]) -> Bool {
  @calls_taken <= shift.parties.size
    and (every ride in rides { ride.party < @calls_taken })
    and (every party in 0..@calls_taken {
      rules.is_served(rides, party) or @is_queued(need_of(shift, party), party)
    })
    and every need, queue in @by_need {
      not queue.is_empty() and is_rising(queue) and every party in queue {
        party < @calls_taken and not rules.is_served(rides, party) and need_of(shift, party) == need
      }
    }
}

pub spec fn Queues.has_no_call_after(self, shift: Shift, now: Int) -> Bool {
  every at, party in shift.parties {
    if at < @calls_taken { party.called <= now }
  }
}

// The calls that have been taken are just those that were made by now.
pub spec fn Queues.is_up_to_date(self, shift: Shift, now: Int) -> Bool {
  @has_no_call_after(shift, now) and every at, party in shift.parties {
    if party.called <= now { at < @calls_taken }
  }
}
