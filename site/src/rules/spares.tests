import ./calendar { Span }
import ./drawn_clubs { Longest, SmallClub, with_pencilled }
import ./fixtures { day, days, hours, launches, months, needing, season_goal, span }
import ./habits { Habits }
import ./model
import ./planner { plan_for }
import ./privilege { Privilege }
import ./weather { plan_for_weather }

test "no flight in a plan is spare" (club: SmallClub, longest: Longest?) {
  (given, goal) = if longest is some(minutes) { club.soaring(minutes) } else { club.full() }
  pilot = with_pencilled(given, given.intended)
  model.expect_nothing_spare(pilot, goal, plan_for(pilot, goal).flights)
}

// Returns the gaps of a season's plan that has nothing spare.
fn lean_season(privileges: [Privilege], habits: Habits, on: Str, season: Span) -> List<Span> {
  pilot = Pilot { flown: [], privileges, habits, today: day(on) }
  goal = season_goal(privileges, season)
  plan = plan_for_weather(pilot, goal)
  model.expect_nothing_spare(pilot, goal, plan.flights)
  plan.gaps.flat_map(gap => gap.days)
}

test "no day is planned to allow a solo that another on its own day would allow" {
  privileges = [
    needing([launches(1, days(42), launch: :aerotow)], id: 1, governs: :all_solo),
    needing([launches(2, days(28))], id: 2, governs: :solo_by(:aerotow)),
  ]
  habits = Habits { weeks_in_hand: 2 }
  expect lean_season(privileges, habits, "2027-03-01", span("2027-04-01", "2027-10-31")) == []
}

test "a plan with a gap and long flights has no spare circuit" {
  privileges = [
    needing([launches(3, days(90))], id: 1, governs: :all_solo),
    needing([hours(10, months(6)), launches(10, months(6))], id: 2),
  ]
  habits = Habits { flying_days: [6], longest_flight: 300 }
  expect lean_season(privileges, habits, "2027-05-01", span("2027-05-01", "2027-10-31"))
    == [span("2027-05-01", "2027-05-14")]
}

test "a plan for rules that govern each launch has no spare flight" {
  privileges = [
    needing(
      [
        launches(1, days(28), launch: :winch, role: :solo),
        launches(4, months(1), launch: :aerotow),
      ],
      id: 1,
    ),
    needing([hours(12, months(12))], id: 2, governs: :solo_by(:winch)),
    needing(
      [hours(5, days(180), role: :solo), launches(3, months(6))],
      id: 3,
      governs: :solo_by(:aerotow),
    ),
  ]
  habits = Habits {
    flying_days: [7],
    usual_launch: :aerotow,
    launches_a_day: 6,
    longest_flight: 540,
  }

  expect lean_season(privileges, habits, "2027-11-11", span("2028-04-01", "2028-10-31")) == []
}
