// Short ways to write days, flights and rules in tests.
import time
import ./calendar { Day, Period, Span }
import ./fallback { LostDay }
import ./flight { Flight, Launch, Minutes, Role }
import ./plan { Course }
import ./privilege { Amount, Condition, Governs, Privilege }

pub fn day(text: Str) -> Day {
  (time.Date.parse(text) else panic("that's not a date")).day_number()
}

pub fn span(first: Str, last: Str) -> Span { Span { first: day(first), last: day(last) } }

pub fn days(length: Int) -> Period { Period { length, unit: :days } }

pub fn months(length: Int) -> Period { Period { length, unit: :months } }

pub fn flown(
  date: Str,
  minutes: Minutes = 10,
  launch: Launch = :winch,
  role: Role = :solo,
) -> Flight {
  Flight { day: day(date), minutes, launch, role }
}

pub fn launches(
  amount: Amount,
  period: Period,
  launch: Launch? = none,
  role: Role? = none,
) -> Condition {
  Condition { amount, measure: :launches, period, launch, role }
}

pub fn hours(amount: Int, period: Period, launch: Launch? = none, role: Role? = none) -> Condition {
  Condition { amount: amount * 60, measure: :minutes, period, launch, role }
}

pub fn needing(conditions: [Condition], id: Int = 1, governs: Governs = :nothing) -> Privilege {
  Privilege { id, name: "Privilege {id}", conditions, governs }
}

pub fn can_do_without(course: Course, dropped: Day) -> Bool { LostDay(course, dropped).is_spare() }

// Returns what's left of some flights, once each of the others has crossed off one that's the same.
pub fn not_among(flights: [Flight], others: [Flight]) -> List<Flight> {
  var left: List<Flight> = flights
  for other in others {
    if left.find(other) is some(at) { _ = left.remove(at) }
  }

  left
}
