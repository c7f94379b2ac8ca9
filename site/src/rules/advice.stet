// What she's told about a pencilled day. She may be flying it for the season or for her chosen
// weekend, so the advice has to work with each of those plans.
import ./calendar { Day }
import ./fallback { LostDay, can_drop, can_move, imagined_in, moved }
import ./flight { Flight }
import ./plan { Course }
import ./privilege { holds }
import ./solo_order { can_make }

pub type Advice = do_without | put_off(to: Day) | no_fallback

pub fn advice(season: Course, weekend: Course, day: Day) -> Advice {
  claim (result is :do_without) == (can_drop(season, day) and can_drop(weekend, day))
  claim if result is :put_off(to) { suits_both(season, weekend, day, to) }
  claim every to: Day {
    if suits_both(season, weekend, day, to) {
      result is :do_without or (result is :put_off(latest) and to <= latest)
    }
  }

  // Following it never costs her a privilege that either plan kept, or a solo that she could make.
  claim keeps_its_privileges(season, day, result) and keeps_its_privileges(weekend, day, result)
  claim keeps_its_solos(season, day, result) and keeps_its_solos(weekend, day, result)

  in_season = LostDay(season, day)
  for_weekend = LostDay(weekend, day)
  if in_season.is_spare() and for_weekend.is_spare() { return :do_without }

  // The season's end is no limit to a day that's flown only for a later weekend.
  last_day = if in_season.is_spare() { weekend.goal.fly_by } else { season.goal.fly_by }
  for to in reverse day + 1..=last_day {
    invariant every later: Day { later <= to or not suits_both(season, weekend, day, later) }

    if not in_season.could_move_to(to) { continue }
    suits_the_weekend = if to > weekend.goal.fly_by {
      for_weekend.is_spare()
    } else {
      for_weekend.could_move_to(to)
    }

    if suits_the_weekend { return :put_off(to) }
  }

  :no_fallback
}

// Flights that are put off to the weekend or beyond are no help, so it has to do without them.
spec fn suits_both(season: Course, weekend: Course, day: Day, to: Day) -> Bool {
  (to <= season.goal.fly_by or can_drop(season, day))
    and can_move(season, day, to)
    and if to <= weekend.goal.fly_by { can_move(weekend, day, to) } else { can_drop(weekend, day) }
}

spec fn keeps_its_privileges(course: Course, day: Day, given: Advice) -> Bool {
  (pilot, goal) = (course.pilot, course.goal)
  imagined = imagined_in(course)
  every privilege in goal.privileges {
    every other in goal.days.first..=goal.days.last {
      holds(privilege, pilot.privileges, pilot.flown + followed(given, course, day), other)
        or not holds(privilege, pilot.privileges, pilot.flown + imagined, other)
    }
  }
}

spec fn keeps_its_solos(course: Course, day: Day, given: Advice) -> Bool {
  pilot = course.pilot
  imagined = imagined_in(course)
  every other: Int {
    can_make(other, followed(given, course, day), pilot.privileges, pilot.flown)
      or not can_make(other, imagined, pilot.privileges, pilot.flown)
  }
}

// A flight that's put off until it's too late to fly for the goal is no help.
spec fn followed(given: Advice, course: Course, day: Day) -> [Flight] {
  imagined = imagined_in(course)
  staying = imagined.filter(it => it.day != day)
  match given {
    :no_fallback => imagined
    :put_off(to) if to <= course.goal.fly_by => staying + moved(imagined, day, to)
    else => staying
  }
}
