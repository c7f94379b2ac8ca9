// Whether a day's flights can all be made, in some order. A flight with an instructor may be what
// allows a solo, and one solo may allow another.
import ./calendar { Day }
import ./flight { Flight }
import ./privilege { Privilege, may_solo }
import ./recency { is_allowed }

// Each solo is allowed by the flights before it.
pub spec fn is_in_order(flights: [Flight], club: [Privilege], before: [Flight]) -> Bool {
  every at, flight in flights {
    flight.role is :dual or may_solo(club, before + flights[..at], flight.launch, flight.day)
  }
}

spec fn has_an_order(flights: [Flight], club: [Privilege], before: [Flight]) -> Bool {
  any order: List<Flight> {
    is_permutation(order, flights) and is_in_order(order, club, before)
  }
}

// Having flown the imagined flights on earlier days, she could make all of this day's.
pub spec fn can_make(day: Int, imagined: [Flight], club: [Privilege], flown: [Flight]) -> Bool {
  has_an_order(
    imagined.filter(it => it.day == day),
    club,
    flown + imagined.filter(it => it.day < day),
  )
}

pub fn can_make_day(day: Day, imagined: [Flight], club: [Privilege], flown: [Flight]) -> Bool {
  claim result == can_make(day, imagined, club, flown)

  finds_an_order(
    imagined.filter(it => it.day == day),
    club,
    flown + imagined.filter(it => it.day < day),
  )
}

// Flying never costs a privilege, so it does no harm to take whichever flight is allowed next.
fn finds_an_order(flights: [Flight], club: [Privilege], before: [Flight]) -> Bool {
  claim result == has_an_order(flights, club, before)

  var so_far: List<Flight> = before, waiting: List<Flight> = flights
  while waiting.find_where(it => is_allowed(it, club, so_far)) is some(at) {
    so_far.push(waiting.remove(at))
  }

  waiting.is_empty()
}
