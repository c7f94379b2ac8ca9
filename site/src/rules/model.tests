// A slow, plain reading of the rules, by which other tests judge the planner and its fallbacks. It
// shares only types with the page, so that one slip can't be in both.
import time
import ./advice { Advice }
import ./calendar { Day, Period, Span }
import ./flight { Flight }
import ./habits { Habits }
import ./plan { Course, Goal, Pilot }
import ./privilege { Condition, Privilege }

pub fn is_flying_day(habits: Habits, when: Day) -> Bool {
  habits.flying_days.has(time.Date.from_day_number(when).weekday())
}

pub fn is_free(pilot: Pilot, when: Day) -> Bool {
  is_flying_day(pilot.habits, when) and pilot.days_off.all(it => when < it.first or when > it.last)
}

// A day that a plan uses has at most 8 hours, or her longest flight if that's longer.
pub fn minutes_left(habits: Habits, flights: [Flight], when: Day) -> Int {
  max(480, habits.longest_flight) - flights.filter(it => it.day == when).sum(it => it.minutes)
}

// A period of months runs until the same day of the month, or the last day of a shorter month.
fn is_within(period: Period, flown: Day, when: Day) -> Bool {
  if when < flown { return false }
  if period.unit is :days { return when - flown < period.length }
  (then, now) = (time.Date.from_day_number(flown), time.Date.from_day_number(when))
  months = (now.year - then.year) * 12 + now.month - then.month
  is_last_of_month = time.Date.from_day_number(when + 1).day == 1
  months < period.length
    or (months == period.length and now.day < then.day and not is_last_of_month)
}

fn meets_conditions(privilege: Privilege, flights: [Flight], when: Day) -> Bool {
  for condition in privilege.conditions {
    var total = 0
    for flight in flights {
      if condition.launch is some(launch) and launch != flight.launch { continue }
      if condition.role is some(role) and role != flight.role { continue }
      if not is_within(condition.period, flight.day, when) { continue }
      total += if condition.measure is :minutes { flight.minutes } else { 1 }
    }

    if total < condition.amount { return false }
  }

  true
}

// A solo privilege stands alone. Every other holds only when all the solo privileges do too.
pub fn holds(privilege: Privilege, pilot: Pilot, flights: [Flight], when: Day) -> Bool {
  solos = pilot.privileges.filter(it => it.governs == :all_solo)
  meets_conditions(privilege, flights, when)
    and (solos.has(privilege) or solos.all(it => meets_conditions(it, flights, when)))
}

// A plan keeps the solo privileges that a ticked one needs, even if they're unticked.
fn kept_by(pilot: Pilot, goal: Goal) -> List<Privilege> {
  needs_solo = goal.privileges.any(it => it.governs != :all_solo)
  pilot.privileges.filter(it => goal.privileges.has(it) or (needs_solo and it.governs == :all_solo))
}

pub fn days_covered(pilot: Pilot, goal: Goal, planned: [Flight]) -> Int {
  flights = pilot.flights() + planned
  kept_by(pilot, goal)
    .sum(privilege => goal.days.each_day().count(when => holds(privilege, pilot, flights, when)))
}

// Each solo flight has to be allowed without the help of that day's other planned solos.
pub fn is_legal(pilot: Pilot, planned: [Flight]) -> Bool {
  planned.filter(flight => flight.role is :solo).all(flight => {
    before = pilot.flights() + planned.filter(it => it.day < flight.day or it.role is :dual)
    pilot.privileges
      .filter(it => it.governs == :all_solo or it.governs == :solo_by(flight.launch))
      .all(it => holds(it, pilot, before, flight.day))
  })
}

// Returns whether each condition could have launches all of its own, in time for the weekend. It
// could if the days that serve it have room for it, and for all that have no more days to choose.
pub fn has_a_launch_for_each(conditions: [Condition], pilot: Pilot, goal: Goal) -> Bool {
  flying_days =
    Span { first: pilot.today, last: goal.fly_by }.each_day().filter(when => is_free(pilot, when))
  days_for =
    conditions.map(it => flying_days.filter(when => is_within(it.period, when, goal.days.last)))
  days_for.all(days => {
    var needed = 0
    for at, it in conditions {
      if days_for[at].size > days.size { continue }
      needed += if it.measure is :launches { it.amount } else { it.amount.ceil_div(90) }
    }

    needed <= days.sum(
      when => max(0, pilot.habits.launches_a_day - pilot.flights().count(it => it.day == when))
    )
  })
}

// Tries every order of the flights that are waiting, all of which are on one day.
fn has_an_order(pilot: Pilot, before: [Flight], waiting: [Flight]) -> Bool {
  for at, flight in waiting {
    if waiting[..at].has(flight) { continue }
    may_fly = flight.role is :dual
      or pilot.privileges
        .filter(it => it.governs == :all_solo or it.governs == :solo_by(flight.launch))
        .all(it => holds(it, pilot, before, flight.day))
    if may_fly and has_an_order(pilot, before + [flight], waiting[..at] + waiting[at + 1..]) {
      return true
    }
  }

  waiting.is_empty()
}

// With `after` in place of the imagined flights, she makes every solo and has no new day of gap.
pub fn loses_nothing(pilot: Pilot, goal: Goal, imagined: [Flight], after: [Flight]) -> Bool {
  (was, now) = (pilot.flown + imagined, pilot.flown + after)
  goal.days.each_day().all(
    when => goal.privileges.all(
      it => holds(it, pilot, now, when) or not holds(it, pilot, was, when)
    )
  )
    and after.all(
      flight => has_an_order(
        pilot,
        pilot.flown + after.filter(it => it.day < flight.day),
        after.filter(it => it.day == flight.day),
      )
    )
}

// With no weeks in hand, no flight can be dropped. With some, no day can.
pub fn expect_nothing_spare(pilot: Pilot, goal: Goal, planned: [Flight]) {
  kept = Goal { ..goal, privileges: kept_by(pilot, goal) }
  for at, flight in planned {
    if planned[..at].has(flight) { continue }
    rest = if pilot.habits.weeks_in_hand == 0 {
      planned[..at] + planned[at + 1..]
    } else {
      planned.filter(it => it.day != flight.day)
    }

    expect not loses_nothing(pilot, kept, pilot.intended + planned, pilot.intended + rest)
  }
}

fn can_put_off(course: Course, lost: Day, when: Day) -> Bool {
  Course { pilot, goal, plan } = course
  imagined = pilot.intended + plan.flights
  after = imagined.map(it => if it.day == lost { Flight { ..it, day: when } } else { it })
  that_day = (pilot.flights() + pilot.uncounted + plan.to_pencil_in).filter(it => it.day == when)
    + imagined.filter(it => it.day == lost)
  is_free(pilot, when)
    and that_day.size <= pilot.habits.launches_a_day
    and that_day.sum(it => it.minutes) <= max(480, pilot.habits.longest_flight)
    and loses_nothing(pilot, goal, imagined, after)
}

// Tries each later day in turn, from the last.
pub fn fallback(course: Course, lost: Day) -> Day? {
  for when in reverse lost + 1..=course.goal.fly_by {
    if can_put_off(course, lost, when) { return when }
  }

  none
}

fn can_drop(course: Course, lost: Day) -> Bool {
  imagined = course.pilot.intended + course.plan.flights
  loses_nothing(course.pilot, course.goal, imagined, imagined.filter(it => it.day != lost))
}

pub fn advice(season: Course, weekend: Course, lost: Day) -> Advice {
  (is_for_season, is_for_weekend) = (not can_drop(season, lost), not can_drop(weekend, lost))
  if not is_for_season and not is_for_weekend { return :do_without }
  saturday = weekend.goal.days.first
  for when in reverse lost + 1..=max(season.goal.days.last, saturday) {
    if is_for_season and when > season.goal.days.last { continue }
    if is_for_weekend and when >= saturday { continue }
    if can_put_off(season, lost, when) and (when >= saturday or can_put_off(weekend, lost, when)) {
      return :put_off(when)
    }
  }

  :no_fallback
}
