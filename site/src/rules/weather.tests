import random
import ./calendar { date_of }
import ./drawn_clubs { Few, Longest, SmallClub, ordinary_club, ordinary_flights, with_pencilled }
import ./fixtures {
  can_do_without, day, days, flown, hours, launches, months, needing, season_goal, solo_pilot, span,
  weekend_goal, with_weeks,
}
import ./flight { trips }
import ./habits { Habits, WeeksInHand }
import ./model
import ./sample { sample_club, sample_logbook }

// She needs a launch in every 30 days.
const monthly_pilot = Pilot {
  ..solo_pilot,
  privileges: [needing([launches(1, days(30))], governs: :all_solo)],
}

fn season(pilot: Pilot) -> Goal {
  season_goal(pilot.privileges, span("2027-04-01", "2027-10-31"))
}

fn weekend(pilot: Pilot, saturday: Str) -> Goal { weekend_goal(pilot.privileges, day(saturday)) }

// Returns each day of a plan that has no gap and no spare day.
fn lean_days(pilot: Pilot, goal: Goal) -> List<PlannedDay> {
  course = course_for(pilot, goal)
  expect course.plan.gaps == []
    and course.plan.flights.all(it => not can_do_without(course, it.day))
  planned_days(course)
}

fn in_hand(planned: PlannedDay) -> Int {
  (planned.fallback else planned.trip.day) - planned.trip.day
}

fn day_summaries(pilot: Pilot, goal: Goal) -> List<Text> {
  lean_days(pilot, goal).map(
    it => "{date_of(it.trip.day)}: {it.trip.flights.size} {it.trip.flights[0].role.name}, {in_hand(it)} in hand"
  )
}

test "more weeks in hand may take more flights" {
  pilot = with_weeks(solo_pilot, 4)
  expect day_summaries(pilot, season(pilot))
    == ["04-04", "05-30", "07-25", "09-19"].map(it => "2027-{it}: 3 solo, 28 in hand")
}

test "she takes an instructor if solos would have lapsed by their fallback" {
  pilot = Pilot { ..with_weeks(solo_pilot, 4), today: day("2027-05-01") }
  expect day_summaries(pilot, weekend(pilot, "2027-06-05")) == ["2027-05-02: 3 dual, 28 in hand"]
}

test "a plan goes round a pencilled day that can't be put off with it" {
  pilot = Pilot {
    ..with_weeks(solo_pilot, 1),
    intended: [flown("2027-04-25", minutes: 400)],
    uncounted: [flown("2027-05-01", minutes: 100), flown("2027-05-02", minutes: 100)],
  }

  found = lean_days(pilot, weekend(pilot, "2027-05-08"))
  expect found.map(it => it.trip.flights.size) == [2] and in_hand(found[0]) >= 7
}

// Flying every 14 days would do it, but only because each day would be a spare for the one before.
test "a period that's too short for her weeks in hand gets what it can without a spare day" {
  weeks = each(2, 3, 4)
  pilot = with_weeks(monthly_pilot, weeks)

  // The last day has no later one to make it a spare.
  expect lean_days(pilot, season(pilot)).map(in_hand)
    == List.filled(10, 7) + [if weeks == 2 { 14 } else { 7 }]
}

test "spare days don't slip in by each adding a few minutes to her hours" {
  monthly = with_weeks(monthly_pilot, each(2, 3, 4))
  pilot = Pilot {
    ..monthly,
    privileges: monthly.privileges + [needing([hours(6, months(12))], id: 2)],
  }

  found = lean_days(pilot, season(pilot))
  expect found.size <= 13 and found.all(it => in_hand(it) >= 7)
}

test "the example rules get all their weeks in hand" {
  today = day(each("2027-01-08", "2027-03-01"))
  pilot = Pilot {
    flown: sample_logbook(today).flown(today),
    privileges: sample_club().privileges,
    habits: Habits { weeks_in_hand: each(1, 2, 3, 4) },
    today,
  }

  for goal in [season(pilot), weekend(pilot, "2027-05-29"), weekend(pilot, "2027-08-28")] {
    found = lean_days(pilot, goal)
    expect not found.is_empty() and found.all(it => in_hand(it) >= 7 * pilot.habits.weeks_in_hand)
  }
}

test "an ordinary club gets one or two weeks in hand on every day, given time to prepare" {
  set_time_limit(120s)
  var dice = random.new(each(0..40))
  today = day("2027-01-08")
  privileges = ordinary_club(edit dice)
  logged = ordinary_flights(edit dice, 60, today)
  away = day("2027-05-01") + dice.below(150)
  pilot = Pilot {
    flown: logged,
    privileges,
    habits: Habits { weeks_in_hand: 1 + dice.below(2) },
    days_off: [Span { first: away, last: away + dice.below(10) }],
    today,
  }

  for goal in [season(pilot), weekend(pilot, "2027-06-26")] {
    expect lean_days(pilot, goal).all(it => in_hand(it) >= 7 * pilot.habits.weeks_in_hand)
  }
}

test "a weekend's days all get a week, if they would with some other number of weeks in hand" {
  pilot = Pilot {
    flown: [],
    privileges: [
      needing([launches(5, days(90))], id: 1, governs: :all_solo),
      needing([launches(5, days(90), role: :solo)], id: 2),
    ],
    habits: Habits { weeks_in_hand: each(1, 2, 3, 4) },
    today: day("2027-03-01"),
  }

  expect lean_days(pilot, weekend(pilot, "2027-05-08")).all(it => in_hand(it) >= 7)
}

test "a season's first days get a week, and the later ones still get her two" {
  pilot = Pilot {
    flown: [flown("2026-10-15", minutes: 41, launch: :aerotow)],
    privileges: sample_club().privileges,
    habits: Habits { weeks_in_hand: 2 },
    today: day("2027-03-01"),
  }

  for found in lean_days(pilot, season(pilot)) {
    expect in_hand(found) >= if found.trip.day < day("2027-04-01") { 7 } else { 14 }
  }
}

// She has flown little, and has few weeks to prepare, so the first days are hard to fit in.
fn hurried(seed: Int) -> (Pilot, Goal) {
  var dice = random.new(seed)
  today = day("2027-03-01") + dice.below(21)
  pilot = Pilot {
    privileges: ordinary_club(edit dice),
    flown: ordinary_flights(edit dice, dice.below(8), today),
    habits: Habits { launches_a_day: 2 + dice.below(4) },
    today,
  }

  saturday = date_of(day("2027-04-10") + 7 * dice.below(6))
  (pilot, if dice.below(2) == 0 { season(pilot) } else { weekend(pilot, "{saturday}") })
}

// Returns a plan's days of gap, and how many of its days have under a week in hand.
fn exposure(pilot: Pilot, goal: Goal, weeks_in_hand: WeeksInHand) -> (Int, Int) {
  course = course_for(with_weeks(pilot, weeks_in_hand), goal)
  (
    course.plan.gaps.flat_map(gap => gap.days).sum(days => days.size()),
    planned_days(course).count(it => in_hand(it) < 7),
  )
}

test "no other number of weeks gives fewer days with under a week in hand, without more gap" {
  (pilot, goal) = hurried(each(0..100))
  found = [1, 2, 3, 4].map(weeks => exposure(pilot, goal, weeks))
  for (gap, exposed) in found {
    expect found.all(((other_gap, other_exposed)) => other_gap > gap or other_exposed >= exposed)
  }
}

test "weeks in hand add no gap and no spare day, and just the days that fall short are marked" (
  club: SmallClub,
  weeks: Few,
  longest: Longest?,
) {
  set_time_limit(120s)
  (given, goal) = if longest is some(minutes) { club.soaring(minutes) } else { club.full() }
  hasty = with_pencilled(given, given.intended)
  late = plan_for_weather(hasty, goal)
  expect late == plan_for(hasty, goal)

  pilot = with_weeks(hasty, weeks)
  plan = plan_for_weather(pilot, goal)
  expect model.loses_nothing(
    pilot,
    goal,
    pilot.intended + late.flights,
    pilot.intended + plan.flights,
  )
  expect model.days_covered(pilot, goal, plan.flights)
    >= model.days_covered(pilot, goal, late.flights)

  course = Course { pilot, goal, plan }
  days = planned_days(course)
  expect days.flat_map(it => it.trip.flights) == plan.flights
  for planned in days {
    when = planned.trip.day
    expect model.is_free(pilot, when) and planned.fallback == model.fallback(course, when)
    expect planned.is_short(weeks) == ((planned.fallback else when) < when + 7 * weeks)
  }

  model.expect_nothing_spare(pilot, goal, plan.flights)
}

test "no other weeks in hand leave fewer days under a week, even among pencilled days and days off" (
  club: SmallClub,
) {
  set_time_limit(120s)
  (given, goal) = club.full()
  hasty = with_pencilled(given, given.intended)
  found = [1, 2, 3, 4].map(weeks => {
    pilot = with_weeks(hasty, weeks)
    course = course_for(pilot, goal)
    flights = pilot.flights() + course.plan.flights
    (
      goal.privileges.sum(
        it => goal.days.each_day().count(when => not model.holds(it, pilot, flights, when))
      ),
      trips(course.plan.flights)
        .count(it => (model.fallback(course, it.day) else it.day) < it.day + 7),
    )
  })

  for (gap, exposed) in found {
    expect found.all(((other_gap, other_exposed)) => other_gap > gap or other_exposed >= exposed)
  }
}
