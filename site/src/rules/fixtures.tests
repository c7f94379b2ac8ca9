// Short ways to write days, flights, rules, pilots and goals in tests.
import time
import ./calendar { Day, Period, Span }
import ./fallback { LostDay }
import ./flight { Flight, Launch, Minutes, Role }
import ./habits { Habits, WeeksInHand }
import ./plan { Course, Goal, Pilot }
import ./privilege { Amount, Condition, Governs, Privilege }

pub fn day(text: Str) -> Day {
  (time.Date.parse(text) else panic("that's not a date")).day_number()
}

// This is a Monday, and the day that a page test's clock starts on.
pub const today = day("2027-03-01")

pub fn span(first: Str, last: Str) -> Span { Span { first: day(first), last: day(last) } }

pub fn days(length: Int) -> Period { Period { length, unit: :days } }

pub fn months(length: Int) -> Period { Period { length, unit: :months } }

pub fn flown(
  date: Str,
  minutes: Minutes = 10,
  launch: Launch = :winch,
  role: Role = :solo,
) -> Flight {
  Flight { day: day(date), minutes, launch, role }
}

pub fn launches(
  amount: Amount,
  period: Period,
  launch: Launch? = none,
  role: Role? = none,
) -> Condition {
  Condition { amount, measure: :launches, period, launch, role }
}

pub fn hours(amount: Int, period: Period, launch: Launch? = none, role: Role? = none) -> Condition {
  Condition { amount: amount * 60, measure: :minutes, period, launch, role }
}

pub fn needing(conditions: [Condition], id: Int = 1, governs: Governs = :nothing) -> Privilege {
  Privilege { id, name: "Privilege {id}", conditions, governs }
}

pub const only_solo: List<Privilege> = [
  Privilege { id: 1, name: "Solo", conditions: [launches(3, days(90))], governs: :all_solo },
]

// Her three solos keep that privilege through May 6.
pub const solo_pilot = Pilot {
  flown: [flown("2027-02-06"); 3],
  privileges: only_solo,
  habits: Habits {},
  today,
}

// These would keep it all season.
pub const the_nine: List<Flight> =
  ["2027-04-18", "2027-06-27", "2027-09-05"].flat_map(date => List.filled(3, flown(date)))

pub fn with_weeks(pilot: Pilot, weeks_in_hand: WeeksInHand) -> Pilot {
  Pilot { ..pilot, habits: Habits { ..pilot.habits, weeks_in_hand } }
}

// A season is flown as it goes by, but a weekend's flights all come before it.
pub fn season_goal(privileges: [Privilege], season: Span) -> Goal {
  Goal { privileges, days: season, fly_by: season.last }
}

pub fn weekend_goal(privileges: [Privilege], saturday: Day) -> Goal {
  Goal { privileges, days: Span { first: saturday, last: saturday + 1 }, fly_by: saturday - 1 }
}

pub fn can_do_without(course: Course, dropped: Day) -> Bool { LostDay(course, dropped).is_spare() }

// Returns what's left of some flights, once each of the others has crossed off one that's the same.
pub fn not_among(flights: [Flight], others: [Flight]) -> List<Flight> {
  var left: List<Flight> = flights
  for other in others {
    if left.find(other) is some(at) { _ = left.remove(at) }
  }

  left
}
