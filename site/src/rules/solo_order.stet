// Whether a day's flights can all be made, in some order. A flight with an instructor may be what
// allows a solo, and one solo may allow another.
import ./calendar { Day }
import ./flight { Flight }
import ./privilege { Condition, Privilege, counted, credit, may_solo }
import ./recency { is_allowed }

spec fn may_make(flight: Flight, club: [Privilege], before: [Flight]) -> Bool {
  flight.role is :dual or may_solo(club, before, flight.launch, flight.day)
}

// Each solo is allowed by the flights before it.
pub spec fn is_in_order(flights: [Flight], club: [Privilege], before: [Flight]) -> Bool {
  every at, flight in flights { may_make(flight, club, before + flights[..at]) }
}

spec fn has_an_order(flights: [Flight], club: [Privilege], before: [Flight]) -> Bool {
  any order: List<Flight> {
    is_permutation(order, flights) and is_in_order(order, club, before)
  }
}

// Having flown the imagined flights on earlier days, she could make all of this day's.
pub spec fn can_make(day: Int, imagined: [Flight], club: [Privilege], flown: [Flight]) -> Bool {
  has_an_order(
    imagined.filter(it => it.day == day),
    club,
    flown + imagined.filter(it => it.day < day),
  )
}

pub fn can_make_day(day: Day, imagined: [Flight], club: [Privilege], flown: [Flight]) -> Bool {
  claim result == can_make(day, imagined, club, flown)

  flying_order(
    imagined.filter(it => it.day == day),
    club,
    flown + imagined.filter(it => it.day < day),
  ) is not none
}

// Returns the flights in an order that she could make them in, if there is one. Flying never costs
// a privilege, so it does no harm to take whichever is allowed next.
pub fn flying_order(flights: [Flight], club: [Privilege], before: [Flight]) -> List<Flight>? {
  claim (result is not none) == has_an_order(flights, club, before)

  var so_far: List<Flight> = before, waiting: List<Flight> = flights
  spec var made: [Flight] = []
  while waiting.find_where(it => is_allowed(it, club, so_far)) is some(at) {
    invariant so_far == before + made and is_in_order(made, club, before)
    invariant is_permutation(made + waiting, flights)

    spec made = made + [waiting[at]]
    so_far.push(waiting.remove(at))
  }

  // If any flights are left waiting, they would be in every other order too.
  prove every order: List<Flight> {
    waiting.is_empty() or not is_permutation(order, flights) or not is_in_order(order, club, before)
  } by {
    if not waiting.is_empty() and is_permutation(order, flights) {
      no_order_gets_further(order, made, waiting, club, before)
    }
  }

  if not waiting.is_empty() { return none }
  so_far[before.size..]
}

// In any order, the first of the waiting flights comes after no more than those that were made.
proof fn no_order_gets_further(
  order: [Flight],
  made: [Flight],
  waiting: [Flight],
  club: [Privilege],
  before: [Flight],
) {
  require is_permutation(order, made + waiting) and waiting.size > 0
  require every flight in waiting { not may_make(flight, club, before + made) }
  claim not is_in_order(order, club, before)

  at = order.find_where(it => waiting.has(it)) else return
  day = order[at].day
  prove outweighs(before + made, before + order[..at], day) by {
    prove every condition: Condition {
      counted(condition, order[..at], day) <= counted(condition, made, day)
    } by {
      a_prefix_counts_no_more(condition, order, at, made, waiting, day)
    }
  }

  prove not may_make(order[at], club, before + order[..at])
}

proof fn a_prefix_counts_no_more(
  condition: Condition,
  order: [Flight],
  at: Int,
  made: [Flight],
  waiting: [Flight],
  day: Int,
) {
  require is_permutation(order, made + waiting) and 0 <= at <= order.size
  require every flight in order[..at] { not waiting.has(flight) }
  claim counted(condition, order[..at], day) <= counted(condition, made, day)

  sum_same(
    order[..at],
    it => credit(condition, it, day),
    it => credit_unless(waiting, condition, it, day),
  )
  permutation_sum(order, made + waiting, it => credit_unless(waiting, condition, it, day))
  prove waiting.sum(it => credit_unless(waiting, condition, it, day)) == 0
}

spec fn credit_unless(waiting: [Flight], condition: Condition, flight: Flight, day: Int) -> Int {
  if waiting.has(flight) { 0 } else { credit(condition, flight, day) }
}

// On this day, every condition's count is at least as high with `more` as with `fewer`.
pub spec fn outweighs(more: [Flight], fewer: [Flight], day: Int) -> Bool {
  every condition: Condition {
    counted(condition, more, day) >= counted(condition, fewer, day)
  }
}

proof fn an_order_survives(
  order: [Flight],
  club: [Privilege],
  more: [Flight],
  fewer: [Flight],
  day: Int,
) {
  require outweighs(more, fewer, day) and every flight in order { flight.day == day }
  require is_in_order(order, club, fewer)
  claim is_in_order(order, club, more)
}

proof fn split_at_day(condition: Condition, flights: [Flight], day: Int) {
  claim counted(condition, flights, day)
    == counted(condition, flights.filter(it => it.day < day), day)
      + counted(condition, flights.filter(it => it.day == day), day)
}

// A day that has the same flights, and counts that are no lower, can still be flown.
pub proof fn a_day_survives(
  day: Int,
  after: [Flight],
  before: [Flight],
  club: [Privilege],
  flown: [Flight],
) {
  require after.filter(it => it.day == day) == before.filter(it => it.day == day)
  require outweighs(after, before, day)
  claim if can_make(day, before, club, flown) { can_make(day, after, club, flown) }

  that_day = before.filter(it => it.day == day)
  more = flown + after.filter(it => it.day < day)
  fewer = flown + before.filter(it => it.day < day)
  prove every condition: Condition {
    counted(condition, more, day) >= counted(condition, fewer, day)
  } by {
    split_at_day(condition, after, day)
    split_at_day(condition, before, day)
  }

  prove every order: List<Flight> {
    if is_permutation(order, that_day) and is_in_order(order, club, fewer) {
      is_in_order(order, club, more)
    }
  } by {
    if is_permutation(order, that_day) and is_in_order(order, club, fewer) {
      an_order_survives(order, club, more, fewer, day)
    }
  }
}

// Flights that are in an order as a whole are in one on each of their days.
pub proof fn each_day_is_made(day: Int, flights: [Flight], club: [Privilege], flown: [Flight]) {
  require is_in_order(flights, club, flown) and flights.size <= Size.max_items()
  claim can_make(day, flights, club, flown)

  each_day_is_in_order(day, flights, club, flown)
}

proof fn each_day_is_in_order(day: Int, flights: [Flight], club: [Privilege], flown: [Flight]) {
  require is_in_order(flights, club, flown)
  claim is_in_order(
    flights.filter(it => it.day == day),
    club,
    flown + flights.filter(it => it.day < day),
  )

  last = flights.last() else return
  rest = flights[..flights.size - 1]
  each_day_is_in_order(day, rest, club, flown)
  that_day = rest.filter(it => it.day == day)
  earlier = rest.filter(it => it.day < day)
  prove flights == rest + [last] and may_make(last, club, flown + rest)
  if last.day < day {
    an_order_survives(that_day, club, flown + earlier + [last], flown + earlier, day)
  } else if last.day == day {
    prove every condition: Condition {
      counted(condition, flown + earlier + that_day, day) == counted(condition, flown + rest, day)
    } by {
      split_at_day(condition, rest, day)
    }

    prove may_make(last, club, flown + earlier + that_day)
  }
}
