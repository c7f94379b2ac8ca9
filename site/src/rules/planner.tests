import ./calendar { Period, Span, date_of }
import ./drawn_clubs { Longest, Method, SmallClub, SmallPrivilege, with_pencilled }
import ./fixtures {
  day, days, flown, hours, launches, months, needing, not_among, season_goal, span, today,
}
import ./flight { Minutes, Role }
import ./habits { Habits }
import ./model
import ./privilege { Condition, Privilege }

// March 1, 2027 is a Monday, and she flies at weekends.
fn season_plan(
  privileges: [Privilege],
  flights: [Flight],
  through: Span,
  habits: Habits = Habits {},
) -> Plan {
  pilot = Pilot { flown: flights, privileges, habits, today }
  plan_for(pilot, season_goal(privileges, through))
}

fn flight_summaries(plan: Plan) -> List<Text> {
  plan.flights.map(it => "{date_of(it.day)} {it.launch.name} {it.role.name}")
}

test "nothing is planned for privileges that will last" {
  found = season_plan(
    [needing([launches(1, months(12))])],
    [flown("2027-02-01")],
    span("2027-04-01", "2027-10-31"),
  )
  expect found.flights == [] and found.gaps == []
}

test "each flight is on the last flying day before it's needed" {
  found = season_plan(
    [needing([launches(1, days(30))])],
    [flown("2027-02-15")],
    span("2027-03-01", "2027-04-30"),
  )
  expect flight_summaries(found) == ["2027-03-14 winch solo", "2027-04-11 winch solo"]
  expect found.gaps == []
}

test "one flight serves several privileges where it can" {
  privileges = [
    needing([launches(1, days(90))], id: 1),
    needing([launches(1, days(90), launch: :aerotow)], id: 2),
    needing([launches(1, days(90), role: :dual)], id: 3),
  ]
  expect flight_summaries(season_plan(privileges, [], span("2027-04-01", "2027-04-30")))
    == ["2027-03-28 aerotow dual"]
}

test "she flies with an instructor to win back solo, before the solo flights that she needs" {
  privileges = [
    needing([launches(2, days(60))], id: 1, governs: :all_solo),
    needing([launches(1, days(90), role: :solo)], id: 2),
  ]
  found = season_plan(privileges, [], span("2027-04-01", "2027-04-30"))
  expect found.flights.map(it => it.role) == [:dual, :dual, :solo]
  expect found.gaps == []
}

test "a privilege that only solo flights can keep is kept up until the season" {
  solo = needing([launches(1, days(30), role: :solo)], governs: :all_solo)
  found = season_plan([solo], [flown("2027-02-15")], span("2027-05-01", "2027-05-05"))
  expect flight_summaries(found) == ["2027-03-14 winch solo", "2027-04-11 winch solo"]
  expect found.gaps == []
}

test "once such a privilege has lapsed, no plan can bring it back" {
  solo = needing([launches(1, days(30), role: :solo)], governs: :all_solo)
  found = season_plan([solo], [], span("2027-05-01", "2027-05-05"))
  expect found.flights == [] and found.gaps[0].days == [span("2027-05-01", "2027-05-05")]
}

test "a lapsed privilege comes back as soon as her launches a day allow" {
  found = season_plan([needing([launches(6, days(90))])], [], span("2027-03-01", "2027-03-31"))
  expect found.flights.map(it => date_of(it.day).day) == [6, 6, 6, 6, 7, 7]
  expect found.gaps[0].days == [span("2027-03-01", "2027-03-06")]
}

test "a rule that's out of reach doesn't crowd out the others" {
  privileges = [needing([launches(100, days(7))], id: 1), needing([hours(2, months(12))], id: 2)]
  found = season_plan(privileges, [], span("2027-04-01", "2027-10-31"))
  expect found.flights.size == 2 and found.gaps.map(gap => gap.privilege.id) == [1]
}

test "with no flying days, nothing is planned" {
  found = season_plan(
    [needing([launches(1, days(30))])],
    [],
    span("2027-04-01", "2027-04-30"),
    habits: Habits { flying_days: [] },
  )
  expect found.flights == [] and found.gaps.size == 1
}

test "flights share a trip to the airfield when that takes no more of them" {
  flights = [flown("2027-01-10"), flown("2027-01-24"), flown("2027-02-07")]
  found = season_plan([needing([launches(3, days(90))])], flights, span("2027-04-01", "2027-05-31"))
  expect flight_summaries(found) == ["2027-04-04 winch solo"; 3]
}

test "flights are no longer than the hours need" {
  found = season_plan(
    [needing([hours(3, months(12))])],
    [flown("2027-02-01", minutes: 47)],
    span("2027-04-01", "2027-04-30"),
  )
  expect found.flights.map(it => it.minutes) == [45, 90]
}

// An aerotow in March looks useful, but April's with an instructor turns out to serve both rules.
test "she takes another launch than her usual one only where that's needed" {
  privileges = [
    needing([launches(1, days(90), role: :solo)], id: 1),
    needing([launches(1, days(60), launch: :aerotow)], id: 2),
    needing([launches(1, days(60), launch: :aerotow, role: :dual)], id: 3),
  ]
  flights = [flown("2027-03-01", launch: :aerotow, role: :dual)]
  found = season_plan(privileges, flights, span("2027-04-01", "2027-05-31"))
  expect flight_summaries(found) == ["2027-03-28 winch solo", "2027-04-25 aerotow dual"]
}

test "the flights that she has pencilled in take up room on their day" {
  found = season_plan(
    [needing([launches(3, days(90), launch: :aerotow)])],
    [flown("2027-03-28"); 3],
    span("2027-04-01", "2027-04-30"),
  )
  expect flight_summaries(found) == ["2027-03-27 aerotow solo"; 3] and found.gaps == []
}

test "a period of months is renewed by the calendar, and not every 30 days" {
  found = season_plan(
    [needing([launches(1, months(1))])],
    [],
    span("2027-03-01", "2027-05-31"),
    habits: Habits { flying_days: [1, 2, 3, 4, 5, 6, 7] },
  )
  expect flight_summaries(found) == [
    "2027-03-01 winch solo",
    "2027-03-31 winch solo",
    "2027-04-29 winch solo",
    "2027-05-28 winch solo",
  ]
  expect found.gaps == []
}

test "a privilege that she can't have beside Solo doesn't take the launches that Solo needs" {
  privileges = [
    needing([launches(2, days(9), launch: :winch)], id: 1),
    needing([launches(1, days(9), launch: :aerotow)], id: 2, governs: :all_solo),
  ]
  saturdays = Habits { flying_days: [6], launches_a_day: 2 }
  found = season_plan(privileges, [], span("2027-03-08", "2027-03-09"), habits: saturdays)
  expect flight_summaries(found) == ["2027-03-06 aerotow dual"]
  expect found.gaps.map(gap => gap.privilege.id) == [1]
}

// Returns the lengths of the flights on March 6, which is her only chance to get ready for the 7th.
fn one_day(conditions: [Condition], longest: Minutes, pencilled: [Flight] = []) -> List<Minutes> {
  habits = Habits { flying_days: [6], longest_flight: longest }
  found =
    season_plan([needing(conditions)], pencilled, span("2027-03-07", "2027-03-07"), habits: habits)
  found.flights.map(it => it.minutes)
}

test "a day holds 8 hours, or her longest flight if that's longer" {
  expect one_day([hours(8, months(12))], 180) == [120, 180, 180]
  expect one_day([hours(9, months(12))], 180) == []
  expect one_day([hours(10, months(12))], 600) == [600]
  expect one_day([hours(11, months(12))], 600) == []
}

test "a pencilled flight leaves the rest of the 8 hours for a plan" {
  needs = [launches(4, months(12))]
  expect one_day(needs, 180, pencilled: [flown("2027-03-06", minutes: 450)]) == [10, 10, 10]
  expect one_day(needs, 180, pencilled: [flown("2027-03-06", minutes: 451)]) == []
}

test "circuits share a trip, even in a plan whose long flights have to be spread" {
  needs = [hours(9, months(12), role: :dual), launches(4, days(30), role: :solo)]
  recent = [flown("2027-03-01"); 4]
  habits = Habits { longest_flight: 180 }
  found = season_plan([needing(needs)], recent, span("2027-03-15", "2027-04-15"), habits: habits)
  expect found.flights.map(it => date_of(it.day).day) == [13, 14, 14, 27, 27, 27, 27]
}

test "the flights that allow a solo come out of the same 8 hours" {
  privileges = [
    needing([hours(3, days(30), role: :solo)], id: 1),
    needing([hours(6, days(5), role: :dual)], id: 2, governs: :solo_by(:winch)),
  ]
  saturdays = Habits { flying_days: [6], longest_flight: 180 }
  found = season_plan(privileges, [], span("2027-03-14", "2027-03-14"), habits: saturdays)
  expect found.gaps == [] and found.flights.map(it => it.minutes) == [180, 180, 60, 180, 180, 120]
}

// The rest of these try the planner on drawn clubs, and judge it by the plain model.

// Returns the planner's proposal. The check takes it whole, and dropping its spares opens no gap.
fn accepted(pilot: Pilot, goal: Goal, plan: Plan) -> List<Flight> {
  proposed = propose(pilot, goal)
  expect Plan.checked(pilot, goal, proposed).flights == proposed
  expect not_among(plan.flights, proposed) == []
  expect model.days_covered(pilot, goal, plan.flights) == model.days_covered(pilot, goal, proposed)
  proposed
}

test "the check never has to turn down a flight that the planner proposes" (club: SmallClub) {
  (pilot, goal) = club.full()
  planned = accepted(pilot, goal, plan_for(pilot, goal))
  expect model.is_legal(pilot, planned)
  for flight in planned {
    expect (pilot.flights() + planned).count(it => it.day == flight.day) <= club.launches_a_day
    expect today <= flight.day <= goal.fly_by and model.is_free(pilot, flight.day)
  }
}

test "a plan launches her by the winch, which is her usual way, or as a rule names" (
  club: SmallClub,
) {
  (pilot, goal) = club.full()
  named = club.privileges.flat_map(it => [it.first.method, it.second?.method, it.governs else none])
  for flight in plan_for(pilot, goal).flights {
    expect flight.launch is :winch
      or (flight.launch is :aerotow and named.has(some(Method.aerotow)))
  }
}

test "once a plan is pencilled in, it all counts, and none of its days is overfull" (
  club: SmallClub,
) {
  (given, goal) = club.full()
  pilot = with_pencilled(given, given.intended)
  plan = plan_for(pilot, goal)
  _ = accepted(pilot, goal, plan)

  after = with_pencilled(given, given.intended + plan.to_pencil_in)
  for flight in plan.flights {
    expect after.flights().count(it => it == flight)
      >= (pilot.flights() + plan.flights).count(it => it == flight)
    expect (after.flights() + after.uncounted).count(it => it.day == flight.day)
      <= club.launches_a_day
  }
}

test "long flights are spread over days that can hold them, and none is turned down" (
  club: SmallClub,
  longest: Longest,
) {
  (whole_club, whole_goal) = club.soaring(longest)
  period = Period { length: 2, unit: :months }
  hours = Condition { amount: club.lasts * 120, measure: :minutes, period }
  long_haul = Privilege { id: 3, name: "", conditions: [hours] }
  pilot = Pilot { ..whole_club, privileges: whole_club.privileges + [long_haul] }
  goal = Goal { ..whole_goal, privileges: whole_goal.privileges + [long_haul] }

  planned = accepted(pilot, goal, plan_for(pilot, goal))
  for flight in planned {
    expect model.minutes_left(pilot.habits, pilot.flights() + planned, flight.day) >= 0
    expect 10 <= flight.minutes <= longest
  }
}

test "a lone condition is covered on every day that flying flat out would cover" (club: SmallClub) {
  (whole_club, whole_goal) = club.full()
  condition = club.privileges[0].first.full()
  privileges = [Privilege { id: 0, name: "", conditions: [condition] }]
  (pilot, goal) = (Pilot { ..whole_club, privileges }, Goal { ..whole_goal, privileges })

  var flat_out = List<Flight>()
  for when in today..=goal.fly_by {
    if not model.is_free(pilot, when) { continue }
    for _ in pilot.flights().count(it => it.day == when)..club.launches_a_day {
      flat_out.push(Flight {
        day: when,
        minutes: 90,
        launch: condition.launch else :winch,
        role: condition.role else :dual,
      })
    }
  }

  expect model.days_covered(pilot, goal, plan_for(pilot, goal).flights)
    == model.days_covered(pilot, goal, flat_out)
}

// Flying flat out, she fills each day with circuits of 10 minutes, and then stretches them.
test "a lone condition has no gap that the hours in a day don't force" (
  club: SmallClub,
  longest: Longest,
) {
  (whole_club, whole_goal) = club.soaring(longest)
  small = club.privileges[0].first.full()
  condition = Condition { ..small, amount: small.amount * 7 }
  privileges = [Privilege { id: 0, name: "", conditions: [condition] }]
  (pilot, goal) = (Pilot { ..whole_club, privileges }, Goal { ..whole_goal, privileges })

  var flat_out = List<Flight>()
  for when in today..=goal.fly_by {
    if not model.is_free(pilot, when) { continue }
    free = model.minutes_left(pilot.habits, pilot.flights(), when)
    taken = pilot.flights().count(it => it.day == when)
    circuits = min(pilot.habits.launches_a_day - taken, free / 10)
    var spare = free - 10 * circuits
    for _ in 0..circuits {
      stretch = min(spare, longest - 10)
      spare -= stretch
      flat_out.push(Flight {
        day: when,
        minutes: 10 + stretch,
        launch: condition.launch else :winch,
        role: condition.role else :dual,
      })
    }
  }

  expect model.days_covered(pilot, goal, plan_for(pilot, goal).flights)
    == model.days_covered(pilot, goal, flat_out)
}

test "a weekend that's reached with room to spare has no gap" (club: SmallClub) {
  (busy_pilot, goal) = SmallClub { ..club, is_for_a_weekend: true, starts_in: 40 }.full()

  // Dual flights can meet any condition that governs solo, and the last week has 84 launches.
  privileges = busy_pilot.privileges.filter(
    it => it.conditions.all(
      condition => (condition.period.unit is :months or condition.period.length >= 9)
        and (it.governs is :nothing or condition.role != some(Role.solo))
    )
  )
  habits = Habits { flying_days: [1, 2, 3, 4, 5, 6, 7], launches_a_day: 12 }
  plan =
    plan_for(Pilot { ..busy_pilot, privileges, habits, days_off: [] }, Goal { ..goal, privileges })
  expect plan.gaps == []
}

test "a weekend has no gap if there's a launch for each thing that it needs, however tight" (
  club: SmallClub,
  rules: [SmallPrivilege; 8],
) {
  (busy_pilot, whole_goal) = SmallClub { ..club, is_for_a_weekend: true }.full()
  var privileges = List<Privilege>()
  for id, rule in rules {
    privileges.push(Privilege { ..rule.full(id), governs: :nothing })
    if not model.has_a_launch_for_each(
      privileges.flat_map(it => it.conditions),
      busy_pilot,
      whole_goal,
    ) {
      _ = privileges.pop()
    }
  }

  expect plan_for(Pilot { ..busy_pilot, privileges }, Goal { ..whole_goal, privileges }).gaps == []
}
