// What the dispatcher supplies: places, travel times, cabs, requests and limits.

// A travel time, or a call's time since the midnight before the shift.
pub type Seconds = u32

// With no more than this many, every time and price fits in an Int, however long the drives are.
pub const max_parties = 500_000_000

// A position in `Shift.places`.
pub type Place = Size

pub data Cab { name: Text, start: Place, seats: Size, wheelchairs: Size }

pub data Party {
  name: Text,
  called: Seconds,
  pickup: Place,
  destination: Place,
  seats: Size,
  wheelchairs: Size,
  overdue_after: Seconds? = none,
  asks_for: Size? = none,  // a position in `Shift.cabs`
}

// How long after its call a party falls due, if it has no `overdue_after` of its own.
pub data Limits { wheelchair: Seconds? = none, general: Seconds? = none }

// `travel[from][to]` is the time to drive from one place to another.
pub data Shift {
  places: List<Text>,
  travel: List<List<Seconds>>,
  cabs: List<Cab>,
  parties: List<Party>,
  limits: Limits = Limits {},
  has_limit_column: Bool = false,  // The requests file has `overdue_after`, even if it's all empty.
}
  where travel.size == places.size and every row in travel { row.size == places.size },
    parties.size <= max_parties,
    every cab in cabs { cab.start < places.size },
    every party in parties {
      party.pickup < places.size and party.destination < places.size
    },
    every party in parties {
      if party.asks_for is some(cab) { cab < cabs.size }
    },
    every i in 1..parties.size { parties[i - 1].called <= parties[i].called }

// Returns the time at which the party fell due, or none if it isn't overdue. The earlier that is,
// the higher the party ranks.
pub fn Shift.overdue_since(self, party: Size, now: Int) -> Int? {
  request = @parties[party]
  wheelchair_limit = if request.wheelchairs > 0 { @limits.wheelchair } else { none }
  limit = try (request.overdue_after else wheelchair_limit else @limits.general)
  due = Int(request.called) + limit
  if now >= due { due } else { none }
}

// Returns how long ago the party fell due, or none if it isn't overdue.
pub fn Shift.overdue_by(self, party: Size, now: Int) -> Int? {
  now - try @overdue_since(party, now)
}

// A limit option or the column of limits was given, even if it applies to nobody.
pub fn Shift.has_limits(self) -> Bool {
  @has_limit_column or @limits.wheelchair is not none or @limits.general is not none
}

// Returns the only cab that the party may be sent, or none if any with room will do. A cab that's
// too small isn't promised, since the party could then never be served.
pub fn Shift.promised_cab(self, party: Size) -> Size? {
  request = @parties[party]
  cab = try request.asks_for
  if @cabs[cab].room().holds(request.room()) { cab } else { none }
}

// What a cab can hold, or a party takes up.
pub data Room { seats: Size, wheelchairs: Size }

pub fn Cab.room(self) -> Room { Room { seats: @seats, wheelchairs: @wheelchairs } }

pub fn Party.room(self) -> Room { Room { seats: @seats, wheelchairs: @wheelchairs } }

pub fn Room.holds(self, other: Room) -> Bool {
  @seats >= other.seats and @wheelchairs >= other.wheelchairs
}
