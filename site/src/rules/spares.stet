// Takes out of a plan the flying that she could do without. The planner's own tidying goes by its
// draft, which is quick but cautious, so this has the last word.
import ./flight { Flight }
import ./plan { Goal, Pilot, Plan, are_the_gaps, is_flyable }
import ./recency { first_day_lost, is_lost }
import ./solo_order { can_make, can_make_day, flying_order }

// With weeks in hand, a flight that she could do without may be what gives another day its
// fallback.
pub type Spares = days | days_and_flights

pub fn without_spares(pilot: Pilot, goal: Goal, proposed: [Flight], spares: Spares) -> Plan {
  claim is_flyable(pilot, goal, result.flights)
  claim are_the_gaps(
    result.gaps,
    goal,
    pilot.privileges,
    pilot.flown + pilot.intended + result.flights,
  )
  claim has_no_spare_day(result.flights, pilot, goal)
  claim spares is :days or has_no_spare_flight(result.flights, pilot, goal)

  var flights: List<Flight> = proposed
  loop {
    plan = Plan.checked(pilot, goal, flights)
    var fewer = without_a_day(plan.flights, pilot, goal)
    if fewer is none and spares is :days_and_flights {
      fewer = without_a_flight(plan.flights, pilot, goal)
    }

    rest = fewer else return plan
    flights = flying_order(rest, pilot.privileges, pilot.flights())
      else panic("each of its days has an order")
  }
}

// These two work backward, since dropping a solo can free the earlier flights that allowed it.
fn without_a_day(planned: [Flight], pilot: Pilot, goal: Goal) -> List<Flight>? {
  claim result is not none or has_no_spare_day(planned, pilot, goal)

  for at, flight in reverse planned {
    if at + 1 < planned.size and planned[at + 1].day == flight.day { continue }
    rest = planned.filter(it => it.day != flight.day)
    if is_enough(rest, planned, pilot, goal) { return rest }
  }

  none
}

fn without_a_flight(planned: [Flight], pilot: Pilot, goal: Goal) -> List<Flight>? {
  claim result is not none or has_no_spare_flight(planned, pilot, goal)

  for at, flight in reverse planned {
    if at + 1 < planned.size and planned[at + 1] == flight { continue }
    rest = planned[..at] + planned[at + 1..]
    if is_enough(rest, planned, pilot, goal) { return rest }
  }

  none
}

fn is_enough(rest: [Flight], planned: [Flight], pilot: Pilot, goal: Goal) -> Bool {
  claim result == would_do(rest, planned, pilot, goal)

  given = pilot.flights()
  keeps_up_with(rest, planned, pilot, goal)
    and rest.all(it => can_make_day(it.day, rest, pilot.privileges, given))
}

// Returns whether some flights leave no day of gap that others would cover. This also guards the
// solo privileges that the goal's need, even if they weren't asked for.
pub fn keeps_up_with(flights: [Flight], others: [Flight], pilot: Pilot, goal: Goal) -> Bool {
  claim result == loses_no_day(flights, others, pilot, goal)

  needed = pilot.privileges.filter(
    solo => not goal.privileges.has(solo) and goal.privileges.any(it => it.needs(solo))
  )
  given = pilot.flights()
  first_day_lost(
    goal.privileges + needed,
    pilot.privileges,
    given + others,
    given + flights,
    goal.days,
  ) is none
}

// A plan keeps the solo privileges that a ticked one needs, so those count too.
spec fn loses_no_day(flights: [Flight], others: [Flight], pilot: Pilot, goal: Goal) -> Bool {
  given = pilot.flown + pilot.intended
  kept =
    goal.privileges + pilot.privileges.filter(solo => goal.privileges.any(it => it.needs(solo)))
  every day in goal.days.first..=goal.days.last {
    not is_lost(kept, pilot.privileges, given + others, given + flights, day)
  }
}

// With just the rest of a plan's flights, she would have no new day of gap, and make every solo.
spec fn would_do(rest: [Flight], planned: [Flight], pilot: Pilot, goal: Goal) -> Bool {
  loses_no_day(rest, planned, pilot, goal) and every flight in rest {
    can_make(flight.day, rest, pilot.privileges, pilot.flown + pilot.intended)
  }
}

pub spec fn has_no_spare_day(planned: [Flight], pilot: Pilot, goal: Goal) -> Bool {
  every flight in planned {
    not would_do(planned.filter(it => it.day != flight.day), planned, pilot, goal)
  }
}

pub spec fn has_no_spare_flight(planned: [Flight], pilot: Pilot, goal: Goal) -> Bool {
  every at in 0..planned.size {
    not would_do(planned[..at] + planned[at + 1..], planned, pilot, goal)
  }
}
