// The flying in a plan that she could do without.
import ./flight { Flight }
import ./plan { Goal, Pilot }
import ./recency { is_lost }
import ./solo_order { can_make }

// With just the rest of a plan's flights, she would make every solo and have no new day of gap. A
// plan keeps the solo privileges that a ticked one needs, so those count too.
spec fn would_do(rest: [Flight], planned: [Flight], pilot: Pilot, goal: Goal) -> Bool {
  given = pilot.flown + pilot.intended
  kept =
    goal.privileges + pilot.privileges.filter(solo => goal.privileges.any(it => it.needs(solo)))
  (every day in goal.days.first..=goal.days.last {
    not is_lost(kept, pilot.privileges, given + planned, given + rest, day)
  }) and every flight in rest { can_make(flight.day, rest, pilot.privileges, given) }
}

pub spec fn has_no_spare_day(planned: [Flight], pilot: Pilot, goal: Goal) -> Bool {
  every flight in planned {
    not would_do(planned.filter(it => it.day != flight.day), planned, pilot, goal)
  }
}

pub spec fn has_no_spare_flight(planned: [Flight], pilot: Pilot, goal: Goal) -> Bool {
  every at in 0..planned.size {
    not would_do(planned[..at] + planned[at + 1..], planned, pilot, goal)
  }
}
