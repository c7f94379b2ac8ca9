// What she's told about a pencilled day. She may be flying it for the season or for her chosen
// weekend, so the advice has to work with each of those plans.
import ./calendar { Day }
import ./fallback { can_do_without, fallback, moved }
import ./flight { Flight }
import ./plan { Goal, Pilot, Plan }
import ./privilege { holds }

// A plan, with what it's for and what it takes as given.
pub data Course { pilot: Pilot, goal: Goal, plan: Plan }

pub type Advice = do_without | put_off(to: Day) | no_fallback

pub fn advice(season: Course, weekend: Course, day: Day) -> Advice {
  // Following it never costs her a privilege that either plan kept.
  claim keeps_its_privileges(season, day, result) and keeps_its_privileges(weekend, day, result)

  if can_do_without(season.pilot, season.goal, season.plan, day) { return :do_without }
  :put_off(fallback(season.pilot, season.goal, season.plan, day) else return :no_fallback)
}

spec fn keeps_its_privileges(course: Course, day: Day, given: Advice) -> Bool {
  (pilot, goal) = (course.pilot, course.goal)
  imagined = pilot.intended + course.plan.flights
  every privilege in goal.privileges {
    every other in goal.days.first..=goal.days.last {
      holds(privilege, pilot.privileges, pilot.flown + followed(given, imagined, day, goal), other)
        or not holds(privilege, pilot.privileges, pilot.flown + imagined, other)
    }
  }
}

// A flight that's put off until it's too late to fly for the goal is no help.
spec fn followed(given: Advice, imagined: [Flight], day: Day, goal: Goal) -> [Flight] {
  staying = imagined.filter(it => it.day != day)
  match given {
    :no_fallback => imagined
    :put_off(to) if to <= goal.fly_by => staying + moved(imagined, day, to)
    else => staying
  }
}
