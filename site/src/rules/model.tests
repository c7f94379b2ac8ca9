// Tries the planner on small made-up clubs, and judges it by a slow, plain reading of the brief
// that shares no code with the page.
import time
import ./advice { Advice, advice }
import ./calendar { Day, Period, Span }
import ./draft { Draft }
import ./fallback { fallback, planned_days }
import ./fixtures {
  can_do_without, day, days, hours, launches, months, needing, not_among, season_goal, span, today,
  weekend_goal, with_weeks,
}
import ./flight { Flight, Launch, Role, trips }
import ./habits { Habits }
import ./logbook { Entry }
import ./pencil { countable }
import ./plan { Course, Goal, Pilot, Plan }
import ./planner { plan_for, propose }
import ./privilege { Condition, Governs, Privilege }
import ./weather { plan_for_weather }

type Few = Int where 1 <= it <= 4
type Days = Int where 1 <= it <= 40
type Method = winch | aerotow

type Months = Int where 1 <= it <= 2
type Length = days(Days) | months(Months)

data SmallFlight { days_ago: Days, quarter_hours: Few, method: Method, role: Role }
data SmallCondition { amount: Few, is_hours: Bool, length: Length, method: Method?, role: Role? }

// Pencilled flights come several to a day, and on her flying days, where they get in a plan's way.
data SmallTrip { flying_days_ahead: Days, launches: Few, method: Method, role: Role }

data SmallStretch { days_ahead: Days, length: Few }

data SmallPrivilege {
  first: SmallCondition,
  second: SmallCondition?,
  governs: Method??,
  is_wanted: Bool,
}

data Club {
  flights: [SmallFlight?; 8],
  pencilled: [SmallTrip?; 4],
  privileges: [SmallPrivilege; 3],
  days_off: [SmallStretch?; 2],
  flies_midweek: Bool,
  launches_a_day: Few,
  starts_in: Days,
  lasts: Days,
  is_for_a_weekend: Bool,
}

fn launch_of(method: Method) -> Launch {
  if method is :winch { :winch } else { :aerotow }
}

fn SmallCondition.full(self) -> Condition {
  Condition {
    amount: if @is_hours { @amount * 40 } else { @amount },
    measure: if @is_hours { :minutes } else { :launches },
    period: match @length {
      :days(length) => Period { length, unit: :days }
      :months(length) => Period { length, unit: :months }
    },
    launch: @method.map(launch_of),
    role: @role,
  }
}

fn SmallPrivilege.full(self, id: Int) -> Privilege {
  governs: Governs = match @governs {
    none => :nothing
    some(none) => :all_solo
    some(some(method)) => :solo_by(launch_of(method))
  }

  conditions = [some(@first), @second].filter_map(it => it?.full())
  Privilege { id, name: "", conditions, governs }
}

fn Club.full(self) -> (Pilot, Goal) {
  logged = @flights.filter_map(it => it).map(it => Flight {
    day: today + 1 - it.days_ago,
    minutes: it.quarter_hours * 15,
    launch: launch_of(it.method),
    role: it.role,
  })

  privileges = List.filled_by(3, id => @privileges[id].full(id))
  habits = Habits {
    flying_days: if @flies_midweek { [1, 3, 6] } else { [6, 7] },
    launches_a_day: @launches_a_day,
  }

  wanted = privileges.filter(it => @privileges[it.id].is_wanted)
  goal = @goal(wanted)
  flying_days = Span { first: today, last: goal.days.last + 7 }.each_day()
    .filter(when => is_flying_day(habits, when))
  pencilled = @pencilled.filter_map(it => it).flat_map(trip => List.filled(trip.launches, Flight {
    day: flying_days[(trip.flying_days_ahead - 1) % flying_days.size],
    minutes: 20,
    launch: launch_of(trip.method),
    role: trip.role,
  }))

  days_off = @days_off.filter_map(it => it).map(it => Span {
    first: today + it.days_ahead,
    last: today + it.days_ahead + 5 * (it.length - 1),
  })

  (Pilot { flown: logged, intended: pencilled, privileges, habits, days_off, today }, goal)
}

fn Club.goal(self, privileges: [Privilege]) -> Goal {
  if @is_for_a_weekend {
    weekend_goal(privileges, day("2027-03-06") + (@starts_in - 1) / 4 * 7)
  } else {
    season_goal(privileges, Span {
      first: today + @starts_in - 1,
      last: today + @starts_in + @lasts,
    })
  }
}

fn is_flying_day(habits: Habits, when: Day) -> Bool {
  habits.flying_days.has(time.Date.from_day_number(when).weekday())
}

fn is_free(pilot: Pilot, when: Day) -> Bool {
  is_flying_day(pilot.habits, when) and pilot.days_off.all(it => when < it.first or when > it.last)
}

// A period of months runs until the same day of the month, or the last day of a shorter month.
fn is_within(period: Period, flown: Day, when: Day) -> Bool {
  if when < flown { return false }
  if period.unit is :days { return when - flown < period.length }
  (then, now) = (time.Date.from_day_number(flown), time.Date.from_day_number(when))
  months = (now.year - then.year) * 12 + now.month - then.month
  is_last_of_month = time.Date.from_day_number(when + 1).day == 1
  months < period.length
    or (months == period.length and now.day < then.day and not is_last_of_month)
}

fn meets_conditions(privilege: Privilege, flights: [Flight], when: Day) -> Bool {
  for condition in privilege.conditions {
    var total = 0
    for flight in flights {
      if condition.launch is some(launch) and launch != flight.launch { continue }
      if condition.role is some(role) and role != flight.role { continue }
      if not is_within(condition.period, flight.day, when) { continue }
      total += if condition.measure is :minutes { flight.minutes } else { 1 }
    }

    if total < condition.amount { return false }
  }

  true
}

// A solo privilege stands alone. Every other holds only when all the solo privileges do too.
fn holds(privilege: Privilege, pilot: Pilot, flights: [Flight], when: Day) -> Bool {
  solos = pilot.privileges.filter(it => it.governs == :all_solo)
  meets_conditions(privilege, flights, when)
    and (solos.has(privilege) or solos.all(it => meets_conditions(it, flights, when)))
}

// A plan keeps the solo privileges that a ticked one needs, even if they're unticked.
fn kept_by(pilot: Pilot, goal: Goal) -> List<Privilege> {
  needs_solo = goal.privileges.any(it => it.governs != :all_solo)
  pilot.privileges.filter(it => goal.privileges.has(it) or (needs_solo and it.governs == :all_solo))
}

fn days_covered(pilot: Pilot, goal: Goal, planned: [Flight]) -> Int {
  flights = pilot.flights() + planned
  kept_by(pilot, goal)
    .sum(privilege => goal.days.each_day().count(when => holds(privilege, pilot, flights, when)))
}

// Each solo flight has to be allowed without the help of that day's other planned solos.
fn is_legal(pilot: Pilot, planned: [Flight]) -> Bool {
  planned.filter(flight => flight.role is :solo).all(flight => {
    before = pilot.flights() + planned.filter(it => it.day < flight.day or it.role is :dual)
    pilot.privileges
      .filter(it => it.governs == :all_solo or it.governs == :solo_by(flight.launch))
      .all(it => holds(it, pilot, before, flight.day))
  })
}

// Returns the planner's proposal. The check takes it whole, and dropping its spares opens no gap.
fn accepted(pilot: Pilot, goal: Goal, plan: Plan) -> List<Flight> {
  proposed = propose(pilot, goal)
  expect Plan.checked(pilot, goal, proposed).flights == proposed
  expect not_among(plan.flights, proposed) == []
  expect days_covered(pilot, goal, plan.flights) == days_covered(pilot, goal, proposed)
  proposed
}

test "the check never has to turn down a flight that the planner proposes" (club: Club) {
  (pilot, goal) = club.full()
  planned = accepted(pilot, goal, plan_for(pilot, goal))
  expect is_legal(pilot, planned)
  for flight in planned {
    expect (pilot.flights() + planned).count(it => it.day == flight.day) <= club.launches_a_day
    expect today <= flight.day <= goal.fly_by and is_free(pilot, flight.day)
  }
}

test "a plan launches her by the winch, which is her usual way, or as a rule names" (club: Club) {
  (pilot, goal) = club.full()
  named = club.privileges.flat_map(it => [it.first.method, it.second?.method, it.governs else none])
  for flight in plan_for(pilot, goal).flights {
    expect flight.launch is :winch
      or (flight.launch is :aerotow and named.has(some(Method.aerotow)))
  }
}

// Sorts her pencilled flights into the counted and the rest, as the page does.
fn with_pencilled(pilot: Pilot, pencilled: [Flight]) -> Pilot {
  entries = List.filled_by(pencilled.size, id => Entry { id, flight: pencilled[id] })
  counted = countable(entries, pilot.privileges, pilot.flown, pilot.days_off, today)
  Pilot {
    ..pilot,
    intended: counted.map(it => it.flight),
    uncounted: entries.filter(it => not counted.has(it)).map(it => it.flight),
  }
}

test "once a plan is pencilled in, it all counts, and none of its days is overfull" (club: Club) {
  (given, goal) = club.full()
  pilot = with_pencilled(given, given.intended)
  plan = plan_for(pilot, goal)
  _ = accepted(pilot, goal, plan)

  after = with_pencilled(given, given.intended + plan.to_pencil_in)
  for flight in plan.flights {
    expect after.flights().count(it => it == flight)
      >= (pilot.flights() + plan.flights).count(it => it == flight)
    expect (after.flights() + after.uncounted).count(it => it.day == flight.day)
      <= club.launches_a_day
  }
}

type Longest = Int where 10 <= it <= 600

// She makes up to 12 launches a day, of any length, and may have overfilled some days herself.
fn Club.soaring(self, longest_flight: Longest) -> (Pilot, Goal) {
  (pilot, goal) = @full()
  habits = Habits { ..pilot.habits, launches_a_day: 3 * @launches_a_day, longest_flight }
  (
    Pilot { ..pilot, habits, flown: pilot.flown.map(longer), intended: pilot.intended.map(longer) },
    goal,
  )
}

fn longer(flight: Flight) -> Flight { Flight { ..flight, minutes: flight.minutes * 7 + 3 } }

// A day that a plan uses has at most 8 hours, or her longest flight if that's longer.
fn minutes_left(habits: Habits, flights: [Flight], when: Day) -> Int {
  max(480, habits.longest_flight) - flights.filter(it => it.day == when).sum(it => it.minutes)
}

test "long flights are spread over days that can hold them, and none is turned down" (
  club: Club,
  longest: Longest,
) {
  (whole_club, whole_goal) = club.soaring(longest)
  period = Period { length: 2, unit: :months }
  hours = Condition { amount: club.lasts * 120, measure: :minutes, period }
  long_haul = Privilege { id: 3, name: "", conditions: [hours] }
  pilot = Pilot { ..whole_club, privileges: whole_club.privileges + [long_haul] }
  goal = Goal { ..whole_goal, privileges: whole_goal.privileges + [long_haul] }

  planned = accepted(pilot, goal, plan_for(pilot, goal))
  for flight in planned {
    expect minutes_left(pilot.habits, pilot.flights() + planned, flight.day) >= 0
    expect 10 <= flight.minutes <= longest
  }
}

test "a plan's gaps are the days that it leaves uncovered" (club: Club) {
  (pilot, goal) = club.full()
  plan = plan_for(pilot, goal)
  expect plan.gaps.all(gap => goal.privileges.has(gap.privilege))
  for privilege in goal.privileges {
    named = plan.gaps.filter(gap => gap.privilege == privilege).flat_map(gap => gap.days)
    expect named.flat_map(days => days.each_day()) == goal.days.each_day()
      .filter(when => not holds(privilege, pilot, pilot.flights() + plan.flights, when))
  }
}

// With no weeks in hand, no flight can be dropped. With some, no day can.
fn expect_nothing_spare(pilot: Pilot, goal: Goal, planned: [Flight]) {
  kept = Goal { ..goal, privileges: kept_by(pilot, goal) }
  for at, flight in planned {
    if planned[..at].has(flight) { continue }
    rest = if pilot.habits.weeks_in_hand == 0 {
      planned[..at] + planned[at + 1..]
    } else {
      planned.filter(it => it.day != flight.day)
    }

    expect not loses_nothing(pilot, kept, pilot.intended + planned, pilot.intended + rest)
  }
}

test "no flight in a plan is spare" (club: Club, longest: Longest?) {
  (given, goal) = if longest is some(minutes) { club.soaring(minutes) } else { club.full() }
  pilot = with_pencilled(given, given.intended)
  expect_nothing_spare(pilot, goal, plan_for(pilot, goal).flights)
}

test "a lone condition is covered on every day that flying flat out would cover" (club: Club) {
  (whole_club, whole_goal) = club.full()
  condition = club.privileges[0].first.full()
  privileges = [Privilege { id: 0, name: "", conditions: [condition] }]
  (pilot, goal) = (Pilot { ..whole_club, privileges }, Goal { ..whole_goal, privileges })

  var flat_out = List<Flight>()
  for when in today..=goal.fly_by {
    if not is_free(pilot, when) { continue }
    for _ in pilot.flights().count(it => it.day == when)..club.launches_a_day {
      flat_out.push(Flight {
        day: when,
        minutes: 90,
        launch: condition.launch else :winch,
        role: condition.role else :dual,
      })
    }
  }

  expect days_covered(pilot, goal, plan_for(pilot, goal).flights)
    == days_covered(pilot, goal, flat_out)
}

// Flying flat out, she fills each day with circuits of 10 minutes, and then stretches them.
test "a lone condition has no gap that the hours in a day don't force" (
  club: Club,
  longest: Longest,
) {
  (whole_club, whole_goal) = club.soaring(longest)
  small = club.privileges[0].first.full()
  condition = Condition { ..small, amount: small.amount * 7 }
  privileges = [Privilege { id: 0, name: "", conditions: [condition] }]
  (pilot, goal) = (Pilot { ..whole_club, privileges }, Goal { ..whole_goal, privileges })

  var flat_out = List<Flight>()
  for when in today..=goal.fly_by {
    if not is_free(pilot, when) { continue }
    free = minutes_left(pilot.habits, pilot.flights(), when)
    taken = pilot.flights().count(it => it.day == when)
    circuits = min(pilot.habits.launches_a_day - taken, free / 10)
    var spare = free - 10 * circuits
    for _ in 0..circuits {
      stretch = min(spare, longest - 10)
      spare -= stretch
      flat_out.push(Flight {
        day: when,
        minutes: 10 + stretch,
        launch: condition.launch else :winch,
        role: condition.role else :dual,
      })
    }
  }

  expect days_covered(pilot, goal, plan_for(pilot, goal).flights)
    == days_covered(pilot, goal, flat_out)
}

// The planner sees the rules only through its draft, so a slip there would make gaps for no cause.
test "a draft knows when each privilege holds, as flights go in and out" (club: Club, step: Few) {
  (pilot, goal) = club.full()
  var draft = Draft(pilot, goal)
  for when in today..=goal.days.last by 3 * step {
    draft.add(Flight {
      day: when,
      minutes: 50,
      launch: Launch.all[when % 2],
      role: Role.all[when / 2 % 2],
    })
  }

  draft.remove(copy draft.flights[0])
  draft.roll_back(draft.flights.size * 2 / 3)
  for track in draft.tracks {
    for when in today..=goal.days.last {
      expect draft.holds(track, when)
        == holds(track.privilege, pilot, pilot.flights() + draft.flights, when)
    }
  }
}

test "a weekend that's reached with room to spare has no gap" (club: Club) {
  (busy_pilot, goal) = Club { ..club, is_for_a_weekend: true, starts_in: 40 }.full()

  // Dual flights can meet any condition that governs solo, and the last week has 84 launches.
  privileges = busy_pilot.privileges.filter(
    it => it.conditions.all(
      condition => (condition.period.unit is :months or condition.period.length >= 9)
        and (it.governs is :nothing or condition.role != some(Role.solo))
    )
  )
  habits = Habits { flying_days: [1, 2, 3, 4, 5, 6, 7], launches_a_day: 12 }
  plan =
    plan_for(Pilot { ..busy_pilot, privileges, habits, days_off: [] }, Goal { ..goal, privileges })
  expect plan.gaps == []
}

// Returns whether each condition could have launches all of its own, in time for the weekend. It
// could if the days that serve it have room for it, and for all that have no more days to choose.
fn has_a_launch_for_each(conditions: [Condition], pilot: Pilot, goal: Goal) -> Bool {
  flying_days =
    Span { first: today, last: goal.fly_by }.each_day().filter(when => is_free(pilot, when))
  days_for =
    conditions.map(it => flying_days.filter(when => is_within(it.period, when, goal.days.last)))
  days_for.all(days => {
    var needed = 0
    for at, it in conditions {
      if days_for[at].size > days.size { continue }
      needed += if it.measure is :launches { it.amount } else { it.amount.ceil_div(90) }
    }

    needed <= days.sum(
      when => max(0, pilot.habits.launches_a_day - pilot.flights().count(it => it.day == when))
    )
  })
}

test "a weekend has no gap if there's a launch for each thing that it needs, however tight" (
  club: Club,
  rules: [SmallPrivilege; 8],
) {
  (busy_pilot, whole_goal) = Club { ..club, is_for_a_weekend: true }.full()
  var privileges = List<Privilege>()
  for id, rule in rules {
    privileges.push(Privilege { ..rule.full(id), governs: :nothing })
    if not has_a_launch_for_each(privileges.flat_map(it => it.conditions), busy_pilot, whole_goal) {
      _ = privileges.pop()
    }
  }

  expect plan_for(Pilot { ..busy_pilot, privileges }, Goal { ..whole_goal, privileges }).gaps == []
}

// Tries every order of the flights that are waiting, all of which are on one day.
fn has_an_order(pilot: Pilot, before: [Flight], waiting: [Flight]) -> Bool {
  for at, flight in waiting {
    if waiting[..at].has(flight) { continue }
    may_fly = flight.role is :dual
      or pilot.privileges
        .filter(it => it.governs == :all_solo or it.governs == :solo_by(flight.launch))
        .all(it => holds(it, pilot, before, flight.day))
    if may_fly and has_an_order(pilot, before + [flight], waiting[..at] + waiting[at + 1..]) {
      return true
    }
  }

  waiting.is_empty()
}

// With `after` in place of the imagined flights, she makes every solo and has no new day of gap.
fn loses_nothing(pilot: Pilot, goal: Goal, imagined: [Flight], after: [Flight]) -> Bool {
  (was, now) = (pilot.flown + imagined, pilot.flown + after)
  goal.days.each_day().all(
    when => goal.privileges.all(
      it => holds(it, pilot, now, when) or not holds(it, pilot, was, when)
    )
  )
    and after.all(
      flight => has_an_order(
        pilot,
        pilot.flown + after.filter(it => it.day < flight.day),
        after.filter(it => it.day == flight.day),
      )
    )
}

fn plain_can_put_off(pilot: Pilot, goal: Goal, plan: Plan, lost: Day, when: Day) -> Bool {
  imagined = pilot.intended + plan.flights
  after = imagined.map(it => if it.day == lost { Flight { ..it, day: when } } else { it })
  that_day = (pilot.flights() + pilot.uncounted + plan.to_pencil_in).filter(it => it.day == when)
    + imagined.filter(it => it.day == lost)
  is_free(pilot, when)
    and that_day.size <= pilot.habits.launches_a_day
    and that_day.sum(it => it.minutes) <= max(480, pilot.habits.longest_flight)
    and loses_nothing(pilot, goal, imagined, after)
}

// Tries each later day in turn, from the last.
fn plain_fallback(pilot: Pilot, goal: Goal, plan: Plan, lost: Day) -> Day? {
  for when in reverse lost + 1..=goal.fly_by {
    if plain_can_put_off(pilot, goal, plan, lost, when) { return when }
  }

  none
}

fn plain_can_drop(course: Course, lost: Day) -> Bool {
  imagined = course.pilot.intended + course.plan.flights
  loses_nothing(course.pilot, course.goal, imagined, imagined.filter(it => it.day != lost))
}

fn plain_advice(season: Course, weekend: Course, lost: Day) -> Advice {
  (is_for_season, is_for_weekend) =
    (not plain_can_drop(season, lost), not plain_can_drop(weekend, lost))
  if not is_for_season and not is_for_weekend { return :do_without }
  saturday = weekend.goal.days.first
  for when in reverse lost + 1..=max(season.goal.days.last, saturday) {
    if is_for_season and when > season.goal.days.last { continue }
    if is_for_weekend and when >= saturday { continue }
    if plain_can_put_off(season.pilot, season.goal, season.plan, lost, when)
        and (when >= saturday
          or plain_can_put_off(weekend.pilot, weekend.goal, weekend.plan, lost, when)) {
      return :put_off(when)
    }
  }

  :no_fallback
}

test "a pencilled day's advice is what trying it out with both plans would show" (
  club: Club,
  weekend_in: Days,
) {
  set_time_limit(120s)
  (given, ticked) = Club { ..club, is_for_a_weekend: true, starts_in: weekend_in }.full()
  whole = Club { ..club, is_for_a_weekend: false }.goal(given.privileges)

  // She has pencilled in the weekend's plan, beside flights of her own.
  before = with_pencilled(given, given.intended)
  pilot = with_pencilled(given, given.intended + plan_for(before, ticked).to_pencil_in)
  early = Pilot { ..pilot, intended: pilot.intended.filter(it => it.day < ticked.days.first) }
  season = Course { pilot, goal: whole, plan: plan_for(pilot, whole) }
  weekend = Course { pilot: early, goal: ticked, plan: plan_for(early, ticked) }
  for when in Set.of(pilot.intended.map(it => it.day)) {
    expect advice(season, weekend, when) == plain_advice(season, weekend, when)
  }
}

test "each day's fallback, and whether it's spare, is what trying it out would show" (
  club: Club,
  longest: Longest?,
) {
  set_time_limit(120s)
  (given, goal) = if longest is some(minutes) { club.soaring(minutes) } else { club.full() }
  pilot = with_pencilled(given, given.intended)
  plan = plan_for(pilot, goal)
  imagined = pilot.intended + plan.flights
  for when in Set.of(imagined.map(it => it.day)) {
    expect fallback(Course { pilot, goal, plan }, when) == plain_fallback(pilot, goal, plan, when)
    expect can_do_without(Course { pilot, goal, plan }, when)
      == loses_nothing(pilot, goal, imagined, imagined.filter(it => it.day != when))
  }
}

test "weeks in hand add no gap and no spare day, and just the days that fall short are marked" (
  club: Club,
  weeks: Few,
  longest: Longest?,
) {
  set_time_limit(120s)
  (given, goal) = if longest is some(minutes) { club.soaring(minutes) } else { club.full() }
  hasty = with_pencilled(given, given.intended)
  late = plan_for_weather(hasty, goal)
  expect late == plan_for(hasty, goal)

  pilot = with_weeks(hasty, weeks)
  plan = plan_for_weather(pilot, goal)
  expect loses_nothing(pilot, goal, pilot.intended + late.flights, pilot.intended + plan.flights)
  expect days_covered(pilot, goal, plan.flights) >= days_covered(pilot, goal, late.flights)

  days = planned_days(Course { pilot, goal, plan })
  expect days.flat_map(it => it.trip.flights) == plan.flights
  for planned in days {
    when = planned.trip.day
    expect is_free(pilot, when) and planned.fallback == plain_fallback(pilot, goal, plan, when)
    expect planned.is_short(weeks) == ((planned.fallback else when) < when + 7 * weeks)
  }

  expect_nothing_spare(pilot, goal, plan.flights)
}

test "no other weeks in hand leave fewer days under a week, even among pencilled days and days off" (
  club: Club,
) {
  set_time_limit(120s)
  (given, goal) = club.full()
  hasty = with_pencilled(given, given.intended)
  found = [1, 2, 3, 4].map(weeks => {
    pilot = with_weeks(hasty, weeks)
    plan = plan_for_weather(pilot, goal)
    flights = pilot.flights() + plan.flights
    (
      goal.privileges.sum(
        it => goal.days.each_day().count(when => not holds(it, pilot, flights, when))
      ),
      trips(plan.flights)
        .count(it => (plain_fallback(pilot, goal, plan, it.day) else it.day) < it.day + 7),
    )
  })

  for (gap, exposed) in found {
    expect found.all(((other_gap, other_exposed)) => other_gap > gap or other_exposed >= exposed)
  }
}

// Returns the gaps of a season's plan that has nothing spare.
fn lean_season(privileges: [Privilege], habits: Habits, on: Str, season: Span) -> List<Span> {
  pilot = Pilot { flown: [], privileges, habits, today: day(on) }
  goal = season_goal(privileges, season)
  plan = plan_for_weather(pilot, goal)
  expect_nothing_spare(pilot, goal, plan.flights)
  plan.gaps.flat_map(gap => gap.days)
}

test "no day is planned to allow a solo that another on its own day would allow" {
  privileges = [
    needing([launches(1, days(42), launch: :aerotow)], id: 1, governs: :all_solo),
    needing([launches(2, days(28))], id: 2, governs: :solo_by(:aerotow)),
  ]
  habits = Habits { weeks_in_hand: 2 }
  expect lean_season(privileges, habits, "2027-03-01", span("2027-04-01", "2027-10-31")) == []
}

test "a plan with a gap and long flights has no spare circuit" {
  privileges = [
    needing([launches(3, days(90))], id: 1, governs: :all_solo),
    needing([hours(10, months(6)), launches(10, months(6))], id: 2),
  ]
  habits = Habits { flying_days: [6], longest_flight: 300 }
  expect lean_season(privileges, habits, "2027-05-01", span("2027-05-01", "2027-10-31"))
    == [span("2027-05-01", "2027-05-14")]
}

test "a plan for rules that govern each launch has no spare flight" {
  privileges = [
    needing(
      [
        launches(1, days(28), launch: :winch, role: :solo),
        launches(4, months(1), launch: :aerotow),
      ],
      id: 1,
    ),
    needing([hours(12, months(12))], id: 2, governs: :solo_by(:winch)),
    needing(
      [hours(5, days(180), role: :solo), launches(3, months(6))],
      id: 3,
      governs: :solo_by(:aerotow),
    ),
  ]
  habits = Habits {
    flying_days: [7],
    usual_launch: :aerotow,
    launches_a_day: 6,
    longest_flight: 540,
  }

  expect lean_season(privileges, habits, "2027-11-11", span("2028-04-01", "2028-10-31")) == []
}
