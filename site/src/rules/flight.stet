// What is known about one flight, whether it has been flown or is only imagined.
import ./calendar { Day }

pub table Launch | label: Str    | singular: Str   | plural: Str {
  winch          | "Winch"       | "winch launch"  | "winch launches"
  aerotow        | "Aerotow"     | "aerotow"       | "aerotows"
  self_launch    | "Self-launch" | "self-launch"   | "self-launches"
  car            | "Car tow"     | "car tow"       | "car tows"
  bungee         | "Bungee"      | "bungee launch" | "bungee launches"
}

// She flies dual when an instructor is aboard. Any other flight is solo, even with a passenger.
pub table Role | label: Str {
  solo         | "Solo"
  dual         | "With instructor"
}

pub const minutes_in_a_day = 24 * 60

pub type Minutes = Int where 1 <= it <= minutes_in_a_day

pub data Flight { day: Day, minutes: Minutes, launch: Launch, role: Role }

// If `launch` or `role` is none, any will do.
pub fn Flight.is_of_kind(self, launch: Launch?, role: Role?) -> Bool {
  (launch else @launch) == @launch and (role else @role) == @role
}

// A flight that's flown is seldom just as long as it was pencilled in to be.
pub fn Flight.is_like(self, other: Flight) -> Bool {
  claim result == (Flight { ..other, minutes: @minutes } == self)

  @day == other.day and @launch == other.launch and @role == other.role
}

// Returns where the pencilled flight is whose place a flown one takes. That's the first that's like
// it and just as long, or else the first that's like it.
pub fn place_of<T>(flown: Flight, pencilled: [T], flight_of: fn(T) -> Flight) -> Size? {
  claim (result is none) == not pencilled.any(it => flight_of(it).is_like(flown))
  claim if result is some(at) {
    at < pencilled.size
      and flight_of(pencilled[at]).is_like(flown)
      and if pencilled.any(it => flight_of(it) == flown) {
        flight_of(pencilled[at]) == flown and pencilled[..at].all(it => flight_of(it) != flown)
      } else {
        pencilled[..at].all(it => not flight_of(it).is_like(flown))
      }
  }

  if pencilled.find_where(it => flight_of(it) == flown) is some(at) { return at }
  pencilled.find_where(it => flight_of(it).is_like(flown))
}

// One day at the airfield.
pub data Trip { key day: Day, flights: List<Flight> }

// Groups flights by their day, earliest first.
pub fn trips(flights: [Flight]) -> List<Trip> {
  var by_day = Map<Day, List<Flight>>()
  for flight in flights { by_day.get_or_insert(flight.day, []).push(flight) }
  by_day.map((day, that_day) => Trip { day, flights: that_day }).sorted_by(trip => trip.day)
}

// Returns each different flight of the day, with how many there are like it.
pub fn Trip.tally(self) -> List<(Flight, Int)> {
  var counts = Map<Flight, Int>()
  for flight in @flights { counts.get_or_insert(flight, 0) += 1 }
  counts.map((flight, count) => (flight, count))
}

pub fn Trip.minutes(self) -> Int { @flights.sum(flight => flight.minutes) }
