// Shifts for the tests of the replay and the report.
import random
import ./shift { Cab, Limits, Party, Place, Seconds, Shift }

pub fn cab_at(start: Place, seats: Size = 4, wheelchairs: Size = 0) -> Cab {
  Cab { name: "", start, seats, wheelchairs }
}

pub fn call(
  called: Seconds,
  pickup: Place,
  destination: Place,
  seats: Size = 1,
  wheelchairs: Size = 0,
) -> Party {
  Party { name: "", called, pickup, destination, seats, wheelchairs }
}

// Names everything by its position, as in place0, cab0 and party0.
fn shift_of(
  take travel: List<List<Seconds>>,
  take cabs: List<Cab>,
  take parties: List<Party>,
) -> Shift {
  for at, edit cab in cabs { cab.name = "cab{at}" }
  for at, edit party in parties { party.name = "party{at}" }
  Shift { places: List.filled_by(travel.size, at => "place{at}"), travel, cabs, parties }
}

// A street of five places that are 100 seconds apart.
pub fn street(take cabs: List<Cab>, take parties: List<Party>) -> Shift {
  travel = List.filled_by(5, from => List.filled_by(5, to => Seconds((from - to).abs() * 100)))
  shift_of(travel, cabs, parties)
}

pub fn random_shift(edit rng: random.Rng) -> Shift {
  places = 1 + rng.below(4)
  spread = [2, 6, 30][rng.below(3)]
  travel = List.filled_by(places, _ => List.filled_by(places, _ => Seconds(rng.below(spread))))
  cabs = List.filled_by(rng.below(5), _ => cab_at(rng.below(places), rng.below(4), rng.below(2)))
  parties = List.filled_by(rng.below(9), _ => {
    called = Seconds(rng.below(spread))
    call(called, rng.below(places), rng.below(places), rng.below(3), rng.below(4) / 3)
  })

  shift_of(travel, cabs, parties.sorted_by(party => party.called))
}

// Gives the shift any mix of the three kinds of limit, short enough to fall due in a random shift.
pub fn with_random_limits(take shift: Shift, edit rng: random.Rng) -> Shift {
  spread = [1, 4, 40][rng.below(3)]
  has_limit_column = rng.chance(0.7)
  limits = Limits {
    wheelchair: random_limit(spread, edit rng),
    general: random_limit(spread, edit rng),
  }

  parties = shift.parties.map(party => {
    Party {
      ..party,
      overdue_after: if has_limit_column { random_limit(spread, edit rng) } else { none },
    }
  })

  Shift { ..shift, parties, limits, has_limit_column }
}

fn random_limit(spread: Int, edit rng: random.Rng) -> Seconds? {
  if rng.chance(0.5) { Seconds(rng.below(spread)) } else { none }
}

// Has any share of the parties ask for a cab, whether or not it has room for them.
pub fn with_random_asks(take shift: Shift, edit rng: random.Rng) -> Shift {
  if shift.cabs.is_empty() { return shift }
  share = rng.float()
  parties = shift.parties.map(party => {
    Party { ..party, asks_for: if rng.chance(share) { rng.below(shift.cabs.size) } else { none } }
  })

  Shift { ..shift, parties }
}

// When the party falls due, in the tests' models.
pub fn due_time(shift: Shift, party: Party) -> Int? {
  var limits = [party.overdue_after, shift.limits.wheelchair, shift.limits.general]
  if party.wheelchairs == 0 { limits[1] = none }
  Int(party.called) + try limits.filter_map(limit => limit).first()
}

// Eight parties call almost at once for a few cabs, and every drive takes 0 or 1 second.
pub fn crowded_shift(edit rng: random.Rng) -> Shift {
  travel = List.filled_by(5, _ => List.filled_by(5, _ => Seconds(rng.below(2))))
  cabs = List.filled_by(2 + rng.below(3), _ => cab_at(rng.below(5), 1 + rng.below(2)))
  parties = List.filled_by(8, _ => {
    call(Seconds(rng.below(3)), rng.below(5), rng.below(5), 1 + rng.below(2))
  })

  shift_of(travel, cabs, parties.sorted_by(party => party.called))
}

// Four parties call at once for six cabs, and every drive takes 0 or 1 second.
pub fn quiet_shift(edit rng: random.Rng) -> Shift {
  travel = List.filled_by(5, _ => List.filled_by(5, _ => Seconds(rng.below(2))))
  cabs = List.filled_by(6, _ => cab_at(rng.below(5), 1 + rng.below(2)))
  parties = List.filled_by(4, _ => call(0, rng.below(5), rng.below(5), 1 + rng.below(2)))
  shift_of(travel, cabs, parties)
}

// Up to sixteen parties, most of one size, wait for two or three cabs.
pub fn backlogged_shift(edit rng: random.Rng) -> Shift {
  travel = List.filled_by(6, _ => List.filled_by(6, _ => Seconds(rng.below(4))))
  cabs = List.filled_by(2 + rng.below(2), _ => cab_at(rng.below(6), 1 + rng.below(2)))
  parties = List.filled_by(10 + rng.below(7), _ => {
    call(Seconds(rng.below(3)), rng.below(6), rng.below(6), 1 + rng.below(5) / 4)
  })

  shift_of(travel, cabs, parties.sorted_by(party => party.called))
}
