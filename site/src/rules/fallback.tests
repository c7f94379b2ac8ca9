import ./drawn_clubs { Longest, SmallClub, with_pencilled }
import ./fixtures { can_do_without, day, flown, season_goal, solo_pilot, span }
import ./model
import ./plan { Plan }
import ./planner { plan_for }

// Solo lapses on May 7, unless she flies these.
const april = [flown("2027-04-18"); 3]

const april_pilot = Pilot { ..solo_pilot, intended: april }

fn spring(pilot: Pilot, planned: [Flight] = []) -> Course {
  goal = season_goal(pilot.privileges, span("2027-04-01", "2027-06-30"))
  Course { pilot, goal, plan: Plan.checked(pilot, goal, planned) }
}

fn put_off(pilot: Pilot, date: Str = "2027-04-18", planned: [Flight] = []) -> Day? {
  fallback(spring(pilot, planned: planned), day(date))
}

fn is_spare(pilot: Pilot, date: Str) -> Bool { can_do_without(spring(pilot), day(date)) }

test "a fallback is her last flying day that's in time, and isn't a day off" {
  expect put_off(april_pilot) == day("2027-05-02")
  expect put_off(Pilot { ..april_pilot, days_off: [span("2027-04-25", "2027-05-09")] })
    == day("2027-04-24")
  expect put_off(Pilot { ..april_pilot, days_off: [span("2027-04-24", "2027-05-09")] }) is none
}

test "flights that aren't counted take up a fallback's launches and hours" {
  one = Pilot { ..april_pilot, uncounted: [flown("2027-05-02", minutes: 450)] }
  expect put_off(one) == day("2027-05-02")
  expect put_off(Pilot { ..one, uncounted: [flown("2027-05-02", minutes: 451)] })
    == day("2027-05-01")
  expect put_off(Pilot { ..one, uncounted: [flown("2027-05-02"); 2] }) == day("2027-05-01")
}

test "a day's planned and pencilled flights are put off together" {
  pilot = Pilot { ..april_pilot, intended: april[..2], uncounted: [flown("2027-05-02"); 2] }
  expect put_off(pilot, planned: april[..1]) == day("2027-05-01")
}

test "a flight that's logged today isn't put off with the day's others" {
  pilot = Pilot {
    ..april_pilot,
    flown: april_pilot.flown + april[..2],
    intended: april[..1],
    today: day("2027-04-18"),
  }

  expect put_off(Pilot { ..pilot, uncounted: [flown("2027-05-02"); 3] }) == day("2027-05-02")
}

test "check flights can be put off as far as the solo that they allow, if its day has room" {
  checks = [flown("2027-03-06", role: :dual); 3]
  pilot = Pilot { ..april_pilot, flown: [], intended: checks + [flown("2027-03-14")] }
  expect put_off(pilot, date: "2027-03-06") == day("2027-03-14")
  busier = Pilot { ..pilot, intended: pilot.intended + [flown("2027-03-14")] }
  expect put_off(busier, date: "2027-03-06") == day("2027-03-13")
}

test "a day isn't spare if a solo after the season rests on it" {
  pilot = Pilot { ..april_pilot, intended: april + [flown("2027-06-27"); 3] }
  expect is_spare(pilot, "2027-06-27") and not is_spare(pilot, "2027-04-18")
  later = Pilot { ..pilot, intended: pilot.intended + [flown("2027-08-01")] }
  expect not is_spare(later, "2027-06-27") and put_off(later, date: "2027-06-27") is none
  expect is_spare(later, "2027-08-01")
}

test "each day's fallback, and whether it's spare, is what trying it out would show" (
  club: SmallClub,
  longest: Longest?,
) {
  set_time_limit(120s)
  (given, goal) = if longest is some(minutes) { club.soaring(minutes) } else { club.full() }
  pilot = with_pencilled(given, given.intended)
  course = Course { pilot, goal, plan: plan_for(pilot, goal) }
  imagined = pilot.intended + course.plan.flights
  for when in Set.of(imagined.map(it => it.day)) {
    expect fallback(course, when) == model.fallback(course, when)
    expect can_do_without(course, when)
      == model.loses_nothing(pilot, goal, imagined, imagined.filter(it => it.day != when))
  }
}
