// What the dispatcher supplies: places, travel times, cabs and requests.

// A travel time, or a call's time since the midnight before the shift.
pub type Seconds = u32

// With no more than this many, every time and price fits in an Int, however long the drives are.
pub const max_parties = 500_000_000

// A position in `Shift.places`.
pub type Place = Size

pub data Cab { name: Text, start: Place, seats: Size, wheelchairs: Size }

pub data Party {
  name: Text,
  called: Seconds,
  pickup: Place,
  destination: Place,
  seats: Size,
  wheelchairs: Size,
}

// `travel[from][to]` is the time to drive from one place to another.
pub data Shift {
  places: List<Text>,
  travel: List<List<Seconds>>,
  cabs: List<Cab>,
  parties: List<Party>,
}
  where travel.size == places.size and every row in travel { row.size == places.size },
    parties.size <= max_parties,
    every cab in cabs { cab.start < places.size },
    every party in parties {
      party.pickup < places.size and party.destination < places.size
    },
    every i in 1..parties.size { parties[i - 1].called <= parties[i].called }

// What a cab can hold.
pub data Room { seats: Size, wheelchairs: Size }

pub fn Cab.room(self) -> Room { Room { seats: @seats, wheelchairs: @wheelchairs } }

pub fn Room.holds(self, party: Party) -> Bool {
  @seats >= party.seats and @wheelchairs >= party.wheelchairs
}
