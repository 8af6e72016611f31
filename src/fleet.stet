// The rides that have been sent so far, and where they leave each cab.
import ./dispatch { Ride }
import ./plans { is_rising }
import ./rules
import ./shift { Place, Shift }

// A cab is at `place` from the time `since`, and is busy until then.
pub data Stand { place: Place, since: Int }

pub type Fleet {
  pub readonly rides: List<Ride>,
  pub readonly stands: List<Stand>,  // by cab
}

pub fn Fleet.new(shift: Shift) -> Fleet {
  Fleet { rides: [], stands: shift.cabs.map(cab => Stand { place: cab.start, since: 0 }) }
}

pub fn Fleet.free_cabs(self, now: Int) -> List<Size> {
  claim is_rising(result)
  claim every cab: Size { result.has(cab) == @is_free(cab, now) }

  var free = List<Size>()
  for cab, stand in @stands {
    if stand.since <= now { free.push(cab) }
  }

  free
}

// Returns the times at which the busy cabs come free.
pub fn Fleet.drop_offs_after(self, now: Int) -> List<Int> {
  @stands.filter_map(stand => if stand.since > now { some(stand.since) } else { none })
}

pub fn Fleet.ride_for(self, shift: Shift, party: Size, cab: Size, now: Int) -> Ride {
  request = shift.parties[party]
  origin = @stands[cab].place
  picked_up = now + shift.travel[origin][request.pickup]
  dropped_off = picked_up + shift.travel[request.pickup][request.destination]
  Ride { party, cab, origin, sent: now, picked_up, dropped_off }
}

pub fn Fleet.send(edit self, shift: Shift, ride: Ride) {
  proved require @knows_cabs(shift), ride.party < shift.parties.size
  proved require @is_free(ride.cab, ride.dropped_off)
  claim @rides == old @rides + [ride] and @knows_cabs(shift)
  claim every cab, stand in old @stands { cab == ride.cab or @stands[cab] == stand }

  place = shift.parties[ride.party].destination
  @stands[ride.cab] = Stand { place, since: ride.dropped_off }
  @rides.push(ride)
}

// Each cab's stand is what the rides imply.
pub spec fn Fleet.knows_cabs(self, shift: Shift) -> Bool {
  @stands.size == shift.cabs.size and every cab, stand in @stands {
    stand.place == rules.place_of(shift, @rides, cab)
      and stand.since == rules.busy_until(@rides, cab)
  }
}

pub spec fn Fleet.is_free(self, cab: Size, now: Int) -> Bool {
  cab < @stands.size and @stands[cab].since <= now
}
