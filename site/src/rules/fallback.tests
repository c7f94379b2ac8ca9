import ./fixtures { can_do_without, day, days, flown, launches, needing, span }
import ./habits { Habits }
import ./plan { Goal, Plan }

// Solo lapses on May 7, unless she flies these.
const april = [flown("2027-04-18"); 3]

const solo_pilot = Pilot {
  flown: [flown("2027-02-06"); 3],
  intended: april,
  privileges: [needing([launches(3, days(90))], governs: :all_solo)],
  habits: Habits {},
  today: day("2027-03-01"),
}

fn spring(pilot: Pilot, planned: [Flight] = []) -> Course {
  goal = Goal {
    privileges: pilot.privileges,
    days: span("2027-04-01", "2027-06-30"),
    fly_by: day("2027-06-30"),
  }

  Course { pilot, goal, plan: Plan.checked(pilot, goal, planned) }
}

fn put_off(pilot: Pilot, date: Str = "2027-04-18", planned: [Flight] = []) -> Day? {
  fallback(spring(pilot, planned: planned), day(date))
}

fn is_spare(pilot: Pilot, date: Str) -> Bool { can_do_without(spring(pilot), day(date)) }

test "a fallback is her last flying day that's in time, and isn't a day off" {
  expect put_off(solo_pilot) == day("2027-05-02")
  expect put_off(Pilot { ..solo_pilot, days_off: [span("2027-04-25", "2027-05-09")] })
    == day("2027-04-24")
  expect put_off(Pilot { ..solo_pilot, days_off: [span("2027-04-24", "2027-05-09")] }) is none
}

test "flights that aren't counted take up a fallback's launches and hours" {
  one = Pilot { ..solo_pilot, uncounted: [flown("2027-05-02", minutes: 450)] }
  expect put_off(one) == day("2027-05-02")
  expect put_off(Pilot { ..one, uncounted: [flown("2027-05-02", minutes: 451)] })
    == day("2027-05-01")
  expect put_off(Pilot { ..one, uncounted: [flown("2027-05-02"); 2] }) == day("2027-05-01")
}

test "a day's planned and pencilled flights are put off together" {
  pilot = Pilot { ..solo_pilot, intended: april[..2], uncounted: [flown("2027-05-02"); 2] }
  expect put_off(pilot, planned: april[..1]) == day("2027-05-01")
}

test "a flight that's logged today isn't put off with the day's others" {
  pilot = Pilot {
    ..solo_pilot,
    flown: solo_pilot.flown + april[..2],
    intended: april[..1],
    today: day("2027-04-18"),
  }

  expect put_off(Pilot { ..pilot, uncounted: [flown("2027-05-02"); 3] }) == day("2027-05-02")
}

test "check flights can be put off as far as the solo that they allow, if its day has room" {
  checks = [flown("2027-03-06", role: :dual); 3]
  pilot = Pilot { ..solo_pilot, flown: [], intended: checks + [flown("2027-03-14")] }
  expect put_off(pilot, date: "2027-03-06") == day("2027-03-14")
  busier = Pilot { ..pilot, intended: pilot.intended + [flown("2027-03-14")] }
  expect put_off(busier, date: "2027-03-06") == day("2027-03-13")
}

test "a day isn't spare if a solo after the season rests on it" {
  pilot = Pilot { ..solo_pilot, intended: april + [flown("2027-06-27"); 3] }
  expect is_spare(pilot, "2027-06-27") and not is_spare(pilot, "2027-04-18")
  later = Pilot { ..pilot, intended: pilot.intended + [flown("2027-08-01")] }
  expect not is_spare(later, "2027-06-27") and put_off(later, date: "2027-06-27") is none
  expect is_spare(later, "2027-08-01")
}
