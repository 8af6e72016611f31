// The shifts and the files' headers that the tests share.
import random
import ./shift { Cab, Limits, Party, Place, Seconds, Shift }

pub const cab_header = "cab,start,seats,wheelchairs\n"
pub const request_header = "party,called,pickup,destination,seats,wheelchairs\n"
pub const limit_header = "party,called,pickup,destination,seats,wheelchairs,overdue_after\n"
pub const asking_header = "party,called,pickup,destination,seats,wheelchairs,asks_for\n"

pub fn cab_at(start: Place, seats: Size = 4, wheelchairs: Size = 0) -> Cab {
  Cab { name: "", start, seats, wheelchairs }
}

pub fn call(
  called: Seconds,
  pickup: Place,
  destination: Place,
  seats: Size = 1,
  wheelchairs: Size = 0,
) -> Party {
  Party { name: "", called, pickup, destination, seats, wheelchairs }
}

// Names everything by its position, as in place0, cab0 and party0.
fn shift_of(
  take travel: List<List<Seconds>>,
  take cabs: List<Cab>,
  take parties: List<Party>,
) -> Shift {
  for at, edit cab in cabs { cab.name = "cab{at}" }
  for at, edit party in parties { party.name = "party{at}" }
  Shift { places: List.filled_by(travel.size, at => "place{at}"), travel, cabs, parties }
}

// A street of five places that are 100 seconds apart.
pub fn street(take cabs: List<Cab>, take parties: List<Party>) -> Shift {
  travel = List.filled_by(5, from => List.filled_by(5, to => Seconds((from - to).abs() * 100)))
  shift_of(travel, cabs, parties)
}

// A small shift of any kind, even one with no cabs, or with parties that fit none.
pub fn random_shift(edit rng: random.Rng) -> Shift {
  places = 1 + rng.below(4)
  spread = [2, 6, 30][rng.below(3)]
  travel = List.filled_by(places, _ => List.filled_by(places, _ => Seconds(rng.below(spread))))
  cabs = List.filled_by(rng.below(5), _ => cab_at(rng.below(places), rng.below(4), rng.below(2)))
  parties = List.filled_by(rng.below(9), _ => {
    called = Seconds(rng.below(spread))
    call(called, rng.below(places), rng.below(places), rng.below(3), rng.below(4) / 3)
  })

  shift_of(travel, cabs, parties.sorted_by(party => party.called))
}

// The numbers behind a shift whose drives are so short that many plans tie. Each pair has the least
// and the most that can be drawn.
pub data Shape {
  places: Size,
  drive: (Int, Int),
  cabs: (Int, Int),
  parties: (Int, Int),
  called: (Int, Int),
  two_seat_share: F64,  // The other parties need one seat, and each cab has one or two.
}

// Eight parties call almost at once for a few cabs.
pub const crowded = Shape {
  places: 5,
  drive: (0, 1),
  cabs: (2, 4),
  parties: (8, 8),
  called: (0, 2),
  two_seat_share: 0.5,
}

// There are more cabs than parties, so there's a choice of which to leave idle.
pub const quiet = Shape { ..crowded, cabs: (6, 6), parties: (4, 4), called: (0, 0) }

// Most parties are of one size, and their queue is too long for all of it to be in a tick's table.
pub const backlogged = Shape {
  places: 6,
  drive: (0, 3),
  cabs: (2, 3),
  parties: (10, 16),
  called: (0, 2),
  two_seat_share: 0.2,
}

pub fn Shape.draw(self, edit rng: random.Rng) -> Shift {
  travel =
    List.filled_by(@places, _ => List.filled_by(@places, _ => Seconds(between(@drive, edit rng))))
  cabs = List.filled_by(between(@cabs, edit rng), _ => cab_at(rng.below(@places), 1 + rng.below(2)))
  parties = List.filled_by(between(@parties, edit rng), _ => {
    called = Seconds(between(@called, edit rng))
    seats = if rng.chance(@two_seat_share) { 2 } else { 1 }
    call(called, rng.below(@places), rng.below(@places), seats)
  })

  shift_of(travel, cabs, parties.sorted_by(party => party.called))
}

pub fn between(range: (Int, Int), edit rng: random.Rng) -> Int {
  (least, most) = range
  least + rng.below(most - least + 1)
}

// Runs the test four times: on the shift as it is, with limits, with asks, and with both.
pub fn each_mixture(take shift: Shift, edit rng: random.Rng) -> Shift {
  limited = if each(false, true) { with_random_limits(shift, edit rng) } else { shift }
  if each(false, true) { with_random_asks(limited, edit rng) } else { limited }
}

// Gives the shift any mix of the three kinds of limit, short enough to fall due in a random shift.
fn with_random_limits(take shift: Shift, edit rng: random.Rng) -> Shift {
  spread = [1, 4, 40][rng.below(3)]
  has_limit_column = rng.chance(0.7)
  limits = Limits {
    wheelchair: random_limit(spread, edit rng),
    general: random_limit(spread, edit rng),
  }

  parties = shift.parties.map(party => {
    Party {
      ..party,
      overdue_after: if has_limit_column { random_limit(spread, edit rng) } else { none },
    }
  })

  Shift { ..shift, parties, limits, has_limit_column }
}

fn random_limit(spread: Int, edit rng: random.Rng) -> Seconds? {
  if rng.chance(0.5) { Seconds(rng.below(spread)) } else { none }
}

// Has any share of the parties ask for a cab, whether or not it has room for them.
fn with_random_asks(take shift: Shift, edit rng: random.Rng) -> Shift {
  if shift.cabs.is_empty() { return shift }
  share = rng.float()
  parties = shift.parties.map(party => {
    Party { ..party, asks_for: if rng.chance(share) { rng.below(shift.cabs.size) } else { none } }
  })

  Shift { ..shift, parties }
}

// When the party falls due, in the tests' models.
pub fn due_time(shift: Shift, party: Party) -> Int? {
  var limits = [party.overdue_after, shift.limits.wheelchair, shift.limits.general]
  if party.wheelchairs == 0 { limits[1] = none }
  Int(party.called) + try limits.filter_map(limit => limit).first()
}
