// The flights of a failed attempt take up room, so they have to go at once. These tests look before
// tidying, which would hide them.
import ./fixtures { day, days, flown, launches, needing, span }
import ./privilege { Privilege }

// She has two launches on each of March 6 and 7, to get the first privilege for the day after.
fn found(privileges: [Privilege], strategy: Strategy, logged: [Flight] = []) -> List<Flight> {
  habits = Habits { launches_a_day: 2, longest_flight: 10 }
  pilot = Pilot { flown: logged, privileges, habits, today: day("2027-03-01") }
  goal = Goal {
    privileges: privileges[..1],
    days: span("2027-03-08", "2027-03-08"),
    fly_by: day("2027-03-07"),
  }

  search(pilot, goal, strategy, :long_flights).flights
}

test "no flight is left for a privilege whose conditions can't be met together" {
  both = needing([launches(3, days(9), launch: :winch), launches(3, days(9), launch: :aerotow)])
  expect found([both], :let_solo_lapse) == []
}

test "no flight is left when the check flights leave too little room for the solos" {
  privileges = [
    needing([launches(4, days(9), role: :solo)], id: 1),
    needing([launches(1, days(9))], id: 2, governs: :solo_by(:winch)),
  ]
  expect found(privileges, each(Strategy.let_solo_lapse, :short_periods_first)) == []
}

// Both of the privileges for solo lapse on the 7th, and a check flight would renew only one.
test "no check flight is left for a day on which she still couldn't go solo" {
  privileges = [
    needing([launches(1, days(5), role: :solo)], id: 1),
    needing([launches(1, days(6))], id: 2, governs: :solo_by(:winch)),
    needing([launches(1, days(6), role: :solo)], id: 3, governs: :solo_by(:winch)),
  ]
  expect found(privileges, :let_solo_lapse, logged: [flown("2027-03-01")]) == [flown("2027-03-06")]
}
