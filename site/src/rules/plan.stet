// A plan is a list of imagined flights, with an honest account of what it leaves uncovered. The
// planner only proposes flights. Whatever it comes up with, the proved check here has the last
// word.
import ./calendar { Day, Span, covers }
import ./days_off { is_off }
import ./flight { Flight, Launch }
import ./habits { Habits }
import ./privilege { Privilege, holds, may_solo }
import ./recency { is_allowed, spans_lapsed }

// A plan takes as given the flights that are `flown`, and the pencilled ones that count, which are
// `intended`. The other pencilled ones are `uncounted`. They earn her nothing, but still take up
// their day.
pub data Pilot {
  flown: List<Flight>,
  intended: List<Flight> = [],
  uncounted: List<Flight> = [],
  privileges: List<Privilege>,
  habits: Habits,
  days_off: List<Span> = [],
  today: Day,
}

pub fn Pilot.flights(self) -> List<Flight> { @flown + @intended }

pub fn Pilot.can_fly_on(self, day: Int) -> Bool {
  claim result == (@habits.flies_on(day) and not covers(@days_off, day))

  @habits.flies_on(day) and not is_off(day, @days_off)
}

// Her club may not have a launch that neither she nor its rules have named. No privilege governs
// such a launch, so it would otherwise be a way to go solo when everything has lapsed.
pub fn Pilot.can_launch_by(self, launch: Launch) -> Bool {
  launch == @habits.usual_launch
    or @privileges.any(
      privilege => privilege.governs == :solo_by(launch)
        or privilege.conditions.any(condition => condition.launch == some(launch))
    )
}

// The privileges to hold on each of some days, by flying no later than `fly_by`.
pub data Goal { privileges: List<Privilege>, days: Span, fly_by: Day }

// The days when a privilege still wouldn't hold.
pub data Gap { privilege: Privilege, days: List<Span> }

// `to_pencil_in` are those of its flights that she hasn't pencilled in already.
pub type Plan {
  pub readonly flights: List<Flight>,
  pub readonly to_pencil_in: List<Flight>,
  pub readonly gaps: List<Gap>,
}

// A plan, with what it takes as given and what it's for.
pub data Course { pilot: Pilot, goal: Goal, plan: Plan }

pub fn Plan.checked(pilot: Pilot, goal: Goal, proposed: [Flight]) -> Plan {
  claim is_flyable(pilot, goal, result.flights)
  claim are_the_gaps(
    result.gaps,
    goal,
    pilot.privileges,
    pilot.flown + pilot.intended + result.flights,
  )
  claim result.to_pencil_in == additions(result.flights, pilot.uncounted)

  // Once it's pencilled in, each day that it uses has room for all her flights, counted or not.
  claim every flight in result.flights { has_room(pilot, result.flights, flight.day) }

  // It turns nothing down without cause.
  claim if is_flyable(pilot, goal, proposed) { result.flights == proposed }

  // It reports no gap just when every privilege would hold on every day.
  claim result.gaps.is_empty() == every privilege in goal.privileges {
    every day in goal.days.first..=goal.days.last {
      holds(privilege, pilot.privileges, pilot.flown + pilot.intended + result.flights, day)
    }
  }

  (flights, to_pencil_in) = flyable(pilot, goal, proposed)
  Plan {
    flights,
    to_pencil_in,
    gaps: gaps_left(goal, pilot.privileges, pilot.flown + pilot.intended + flights),
  }
}

// It never sends her solo without the privilege, or flying on a day that she can't or that's full.
pub spec fn is_flyable(pilot: Pilot, goal: Goal, flights: [Flight]) -> Bool {
  every at, flight in flights {
    pilot.today <= flight.day <= goal.fly_by
      and pilot.habits.flies_on(flight.day)
      and not covers(pilot.days_off, flight.day)
      and flight.minutes <= pilot.habits.longest_flight
      and pilot.can_launch_by(flight.launch)
      and has_room(pilot, flights[..at + 1], flight.day)
      and (flight.role is :dual
        or may_solo(
          pilot.privileges,
          pilot.flown + pilot.intended + flights[..at],
          flight.launch,
          flight.day,
        ))
  }
}

// With these flights pencilled in, a day would have no more than her most launches, and no more
// than 8 hours, or her longest flight if that's longer.
spec fn has_room(pilot: Pilot, planned: [Flight], day: Day) -> Bool {
  fits(
    pilot.flown + pilot.intended + pilot.uncounted + additions(planned, pilot.uncounted),
    day,
    pilot.habits,
  )
}

pub spec fn fits(diary: [Flight], day: Day, habits: Habits) -> Bool {
  diary.count(it => it.day == day) <= habits.launches_a_day
    and diary.sum(it => if it.day == day { it.minutes } else { 0 })
      <= max(8 * 60, habits.longest_flight)
}

// A plan can repeat an uncounted solo, by putting before it the flights that would allow it. That's
// still one flight, and each uncounted one accounts for just one of the plan's.
spec fn additions(planned: [Flight], uncounted: [Flight]) -> [Flight] {
  last = planned.last() else return []
  is_repeat = planned.count(it => it == last) <= uncounted.count(it => it == last)
  additions(planned[..planned.size - 1], uncounted) + if is_repeat { [] } else { [last] }
}

// Goes through the proposed flights in order, and keeps those that she could really fly. Returns
// those, and then the ones among them that would be new to her diary.
fn flyable(pilot: Pilot, goal: Goal, proposed: [Flight]) -> (List<Flight>, List<Flight>) {
  claim is_flyable(pilot, goal, result.0) and result.1 == additions(result.0, pilot.uncounted)
  claim if is_flyable(pilot, goal, proposed) { result.0 == proposed }
  claim every flight in result.0 { has_room(pilot, result.0, flight.day) }

  var kept = List<Flight>(), added = List<Flight>()
  var before = pilot.flown + pilot.intended, diary = pilot.flown + pilot.intended + pilot.uncounted
  for at, flight in proposed {
    invariant is_flyable(pilot, goal, kept) and before == pilot.flown + pilot.intended + kept
    invariant added == additions(kept, pilot.uncounted)
    invariant diary == pilot.flown + pilot.intended + pilot.uncounted + added
    invariant if is_flyable(pilot, goal, proposed) { kept == proposed[..at] }
    invariant every it in kept { has_room(pilot, kept, it.day) }

    is_repeat = kept.count(it => it == flight) < pilot.uncounted.count(it => it == flight)
    addition: List<Flight> = if is_repeat { [] } else { [flight] }
    prove additions(kept + [flight], pilot.uncounted) == added + addition
    proof other_days_keep_their_room(pilot, kept, flight)

    suits_her = pilot.today <= flight.day <= goal.fly_by
      and pilot.can_fly_on(flight.day)
      and flight.minutes <= pilot.habits.longest_flight
      and pilot.can_launch_by(flight.launch)
      and would_fit(diary, addition, flight.day, pilot.habits)
    if suits_her and is_allowed(flight, pilot.privileges, before) {
      kept.push(flight)
      before.push(flight)
      added.extend(addition)
      diary.extend(addition)
    }
  }

  (kept, added)
}

pub fn would_fit(diary: [Flight], addition: [Flight], day: Day, habits: Habits) -> Bool {
  claim result == fits(diary + addition, day, habits)

  launches = diary.count(it => it.day == day) + addition.count(it => it.day == day)
  minutes = minutes_on(day, diary) + minutes_on(day, addition)
  launches <= habits.launches_a_day and minutes <= habits.minutes_a_day()
}

fn minutes_on(day: Day, flights: [Flight]) -> Int {
  flights.sum(it => if it.day == day { it.minutes } else { 0 })
}

proof fn other_days_keep_their_room(pilot: Pilot, planned: [Flight], next: Flight) {
  claim every day: Day {
    day == next.day or has_room(pilot, planned + [next], day) == has_room(pilot, planned, day)
  }
}

// Each privilege that would be missed has one gap, with exactly the days when it wouldn't hold.
pub spec fn are_the_gaps(gaps: [Gap], goal: Goal, club: [Privilege], flights: [Flight]) -> Bool {
  gaps.map(gap => gap.privilege)
      == goal.privileges.filter(it => is_missed(it, club, flights, goal.days))
    and every gap in gaps {
      every day: Int {
        covers(gap.days, day)
          == (goal.days.has(day) and not holds(gap.privilege, club, flights, day))
      }
    }
}

spec fn is_missed(privilege: Privilege, club: [Privilege], flights: [Flight], days: Span) -> Bool {
  any day in days.first..=days.last { not holds(privilege, club, flights, day) }
}

fn gaps_left(goal: Goal, club: [Privilege], flights: [Flight]) -> List<Gap> {
  claim are_the_gaps(result, goal, club, flights)
  claim result.is_empty() == every privilege in goal.privileges {
    every day in goal.days.first..=goal.days.last { holds(privilege, club, flights, day) }
  }

  var gaps = List<Gap>()
  for at, privilege in goal.privileges {
    // The privileges so far that are missed each have their gap.
    invariant gaps.map(gap => gap.privilege)
      == goal.privileges[..at].filter(it => is_missed(it, club, flights, goal.days))

    days = spans_lapsed(privilege, club, flights, goal.days)

    // A span is never empty, so the first day of the first is one that's missed.
    prove if days.first() is some(first) { covers(days, first.first) }

    // The test below is therefore the claim's own.
    prove days.is_empty() == not is_missed(privilege, club, flights, goal.days)
    if not days.is_empty() { gaps.push(Gap { privilege, days }) }
  }

  gaps
}
