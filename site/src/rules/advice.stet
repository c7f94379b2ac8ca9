// What she's told about a pencilled day. She may be flying it for the season or for her chosen
// weekend, so the advice has to work with each of those plans.
import ./calendar { Day }
import ./fallback { LostDay, can_drop, can_put_off, could_wait, moved }
import ./flight { Flight }
import ./plan { Goal, Pilot, Plan }
import ./privilege { holds }
import ./solo_order { can_make }

// A plan, with what it's for and what it takes as given.
pub data Course { pilot: Pilot, goal: Goal, plan: Plan }

pub type Advice = do_without | put_off(to: Day) | no_fallback

pub fn advice(season: Course, weekend: Course, day: Day) -> Advice {
  claim (result is :do_without) == (can_spare(season, day) and can_spare(weekend, day))
  claim if result is :put_off(to) { suits_both(season, weekend, day, to) }
  claim every to: Day {
    if suits_both(season, weekend, day, to) {
      result is :do_without or (result is :put_off(latest) and to <= latest)
    }
  }

  // Following it never costs her a privilege that either plan kept, or a solo that she could make.
  claim keeps_its_privileges(season, day, result) and keeps_its_privileges(weekend, day, result)
  claim keeps_its_solos(season, day, result) and keeps_its_solos(weekend, day, result)

  in_season = LostDay(season.pilot, season.goal, season.plan, day)
  for_weekend = LostDay(weekend.pilot, weekend.goal, weekend.plan, day)
  if in_season.first_loss is none and for_weekend.first_loss is none { return :do_without }

  // The season's end is no limit to a day that's flown only for a later weekend.
  last_day = if in_season.first_loss is none { weekend.goal.fly_by } else { season.goal.fly_by }
  goal = Goal { ..season.goal, fly_by: last_day }
  for to in reverse day + 1..=last_day {
    invariant every later: Day { later <= to or not suits_both(season, weekend, day, later) }

    if not could_wait(season.pilot, goal, season.plan, day, to, in_season) { continue }
    suits_the_weekend = if to > weekend.goal.fly_by {
      for_weekend.first_loss is none
    } else {
      could_wait(weekend.pilot, weekend.goal, weekend.plan, day, to, for_weekend)
    }

    if suits_the_weekend { return :put_off(to) }
  }

  :no_fallback
}

spec fn can_spare(course: Course, day: Day) -> Bool {
  can_drop(course.pilot, course.goal, course.plan, day)
}

// Flights that are put off to the weekend or beyond are no help, so it has to do without them.
spec fn suits_both(season: Course, weekend: Course, day: Day, to: Day) -> Bool {
  (to <= season.goal.fly_by or can_spare(season, day))
    and can_put_off(season.pilot, Goal { ..season.goal, fly_by: to }, season.plan, day, to)
    and if to <= weekend.goal.fly_by {
      can_put_off(weekend.pilot, weekend.goal, weekend.plan, day, to)
    } else {
      can_spare(weekend, day)
    }
}

spec fn keeps_its_privileges(course: Course, day: Day, given: Advice) -> Bool {
  (pilot, goal) = (course.pilot, course.goal)
  imagined = pilot.intended + course.plan.flights
  every privilege in goal.privileges {
    every other in goal.days.first..=goal.days.last {
      holds(privilege, pilot.privileges, pilot.flown + followed(given, imagined, day, goal), other)
        or not holds(privilege, pilot.privileges, pilot.flown + imagined, other)
    }
  }
}

spec fn keeps_its_solos(course: Course, day: Day, given: Advice) -> Bool {
  pilot = course.pilot
  imagined = pilot.intended + course.plan.flights
  every other: Int {
    can_make(other, followed(given, imagined, day, course.goal), pilot.privileges, pilot.flown)
      or not can_make(other, imagined, pilot.privileges, pilot.flown)
  }
}

// A flight that's put off until it's too late to fly for the goal is no help.
spec fn followed(given: Advice, imagined: [Flight], day: Day, goal: Goal) -> [Flight] {
  staying = imagined.filter(it => it.day != day)
  match given {
    :no_fallback => imagined
    :put_off(to) if to <= goal.fly_by => staying + moved(imagined, day, to)
    else => staying
  }
}
