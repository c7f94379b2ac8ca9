// Made-up clubs for tests to draw. A SmallClub's numbers are few and small, so that its flights,
// rules and days off often get in each other's way.
import random
import ./calendar { Day, Period, Span }
import ./fixtures { day, days, hours, launches, months, needing, season_goal, today, weekend_goal }
import ./flight { Flight, Launch, Role }
import ./habits { Habits }
import ./logbook { Entry }
import ./model
import ./pencil { countable }
import ./plan { Goal, Pilot }
import ./privilege { Condition, Governs, Privilege }

pub type Few = Int where 1 <= it <= 4
pub type Days = Int where 1 <= it <= 40
pub type Method = winch | aerotow

pub type Months = Int where 1 <= it <= 2
pub type SmallPeriod = days(Days) | months(Months)

pub data SmallFlight { days_ago: Days, quarter_hours: Few, method: Method, role: Role }

pub data SmallCondition {
  amount: Few,
  is_hours: Bool,
  length: SmallPeriod,
  method: Method?,
  role: Role?,
}

// Pencilled flights come several to a day, and on her flying days, where they get in a plan's way.
pub data SmallTrip { flying_days_ahead: Days, launches: Few, method: Method, role: Role }

pub data SmallStretch { days_ahead: Days, length: Few }

pub data SmallPrivilege {
  first: SmallCondition,
  second: SmallCondition?,
  governs: Method??,
  is_wanted: Bool,
}

pub data SmallClub {
  flights: [SmallFlight?; 8],
  pencilled: [SmallTrip?; 4],
  privileges: [SmallPrivilege; 3],
  days_off: [SmallStretch?; 2],
  flies_midweek: Bool,
  launches_a_day: Few,
  starts_in: Days,
  lasts: Days,
  is_for_a_weekend: Bool,
}

fn launch_of(method: Method) -> Launch {
  if method is :winch { :winch } else { :aerotow }
}

pub fn SmallCondition.full(self) -> Condition {
  Condition {
    amount: if @is_hours { @amount * 40 } else { @amount },
    measure: if @is_hours { :minutes } else { :launches },
    period: match @length {
      :days(length) => Period { length, unit: :days }
      :months(length) => Period { length, unit: :months }
    },
    launch: @method.map(launch_of),
    role: @role,
  }
}

pub fn SmallPrivilege.full(self, id: Int) -> Privilege {
  governs: Governs = match @governs {
    none => :nothing
    some(none) => :all_solo
    some(some(method)) => :solo_by(launch_of(method))
  }

  conditions = [some(@first), @second].filter_map(it => it?.full())
  Privilege { id, name: "", conditions, governs }
}

pub fn SmallClub.full(self) -> (Pilot, Goal) {
  logged = @flights.filter_map(it => it).map(it => Flight {
    day: today + 1 - it.days_ago,
    minutes: it.quarter_hours * 15,
    launch: launch_of(it.method),
    role: it.role,
  })

  privileges = List.filled_by(3, id => @privileges[id].full(id))
  habits = Habits {
    flying_days: if @flies_midweek { [1, 3, 6] } else { [6, 7] },
    launches_a_day: @launches_a_day,
  }

  wanted = privileges.filter(it => @privileges[it.id].is_wanted)
  goal = @goal(wanted)
  flying_days = Span { first: today, last: goal.days.last + 7 }.each_day()
    .filter(when => model.is_flying_day(habits, when))
  pencilled = @pencilled.filter_map(it => it).flat_map(trip => List.filled(trip.launches, Flight {
    day: flying_days[(trip.flying_days_ahead - 1) % flying_days.size],
    minutes: 20,
    launch: launch_of(trip.method),
    role: trip.role,
  }))

  days_off = @days_off.filter_map(it => it).map(it => Span {
    first: today + it.days_ahead,
    last: today + it.days_ahead + 5 * (it.length - 1),
  })

  (Pilot { flown: logged, intended: pencilled, privileges, habits, days_off, today }, goal)
}

pub fn SmallClub.goal(self, privileges: [Privilege]) -> Goal {
  if @is_for_a_weekend {
    weekend_goal(privileges, day("2027-03-06") + (@starts_in - 1) / 4 * 7)
  } else {
    season_goal(privileges, Span {
      first: today + @starts_in - 1,
      last: today + @starts_in + @lasts,
    })
  }
}

pub type Longest = Int where 10 <= it <= 600

// She makes up to 12 launches a day, of any length, and may have overfilled some days herself.
pub fn SmallClub.soaring(self, longest_flight: Longest) -> (Pilot, Goal) {
  (pilot, goal) = @full()
  habits = Habits { ..pilot.habits, launches_a_day: 3 * @launches_a_day, longest_flight }
  (
    Pilot { ..pilot, habits, flown: pilot.flown.map(longer), intended: pilot.intended.map(longer) },
    goal,
  )
}

fn longer(flight: Flight) -> Flight { Flight { ..flight, minutes: flight.minutes * 7 + 3 } }

// Sorts her pencilled flights into the counted and the rest, as the page does.
pub fn with_pencilled(pilot: Pilot, pencilled: [Flight]) -> Pilot {
  entries = List.filled_by(pencilled.size, id => Entry { id, flight: pencilled[id] })
  counted = countable(entries, pilot.privileges, pilot.flown, pilot.days_off, today)
  Pilot {
    ..pilot,
    intended: counted.map(it => it.flight),
    uncounted: entries.filter(it => not counted.has(it)).map(it => it.flight),
  }
}

// An ordinary club is drawn from a seed. Any flight with an instructor counts toward solo, and no
// period is shorter than 90 days.
fn ordinary_condition(edit dice: random.Rng, is_for_solo: Bool) -> Condition {
  launch = Launch.all[..2].get(dice.below(6))
  role = Role.all.get(dice.below(4) + if is_for_solo { 1 } else { 0 })
  period = months(6 + 6 * dice.below(2))
  match dice.below(3) {
    0 => launches(1 + dice.below(4), days(90), launch: launch, role: role)
    1 => launches(1 + dice.below(8), period, launch: launch, role: role)
    else => hours(1 + dice.below(8), period, launch: launch, role: role)
  }
}

pub fn ordinary_club(edit dice: random.Rng) -> List<Privilege> {
  List.filled_by(
    4,
    id => needing(
      List.filled_by(1 + dice.below(2), _ => ordinary_condition(edit dice, id == 0)),
      id: id,
      governs: if id == 0 { :all_solo } else { :nothing },
    ),
  )
}

pub fn ordinary_flights(edit dice: random.Rng, count: Size, latest: Day) -> List<Flight> {
  List.filled_by(count, _ => Flight {
    day: latest - dice.below(300),
    minutes: 5 + dice.below(70),
    launch: Launch.all[dice.below(2)],
    role: Role.all[dice.below(2)],
  })
}
