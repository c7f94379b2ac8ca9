// Plans the flights that meet a goal.
import ./draft { Fit }
import ./flight { Flight, trips }
import ./plan { Goal, Pilot, Plan, are_the_gaps, is_flyable }
import ./search { Caution, Strategy, search }
import ./spares { has_no_spare_day, has_no_spare_flight, without_spares }
import ./tidy { tidied }

pub fn plan_for(pilot: Pilot, goal: Goal) -> Plan {
  claim is_flyable(pilot, goal, result.flights)
  claim are_the_gaps(
    result.gaps,
    goal,
    pilot.privileges,
    pilot.flown + pilot.intended + result.flights,
  )
  claim has_no_spare_day(result.flights, pilot, goal)
  claim has_no_spare_flight(result.flights, pilot, goal)

  without_spares(pilot, goal, propose(pilot, goal), :days_and_flights)
}

pub fn propose(pilot: Pilot, goal: Goal, caution: Caution = Caution {}) -> List<Flight> {
  if caution.hold is :loosely or caution.held_over.is_empty() {
    return flights_that_fit(pilot, goal, caution)
  }

  around = Pilot { ..pilot, intended: pilot.intended + caution.held_over }
  (caution.held_over + flights_that_fit(around, goal, caution)).sorted_by(it => it.day)
}

fn flights_that_fit(pilot: Pilot, goal: Goal, caution: Caution) -> List<Flight> {
  hopeful = best_flights(pilot, goal, [:hopeful], caution)
  if Plan.checked(pilot, goal, hopeful).flights == hopeful { return hopeful }
  best_flights(pilot, goal, [:long_flights, :even_flights], caution)
}

fn best_flights(pilot: Pilot, goal: Goal, fits: [Fit], caution: Caution) -> List<Flight> {
  drafts = fits.flat_map(
    fit => Strategy.all.map(
      strategy => tidied(
        search(pilot, goal, strategy, fit, caution: caution),
        goal,
        pilot.habits.usual_launch,
      )
    )
  )
  best = drafts.min_by(
    draft => (
      -draft.days_covered(goal),
      -draft.days_covered(goal, deadline: :with_slack),
      draft.flights.size,
      trips(draft.flights).size,
    )
  ) else panic("there's a draft for each strategy")
  best.in_order()
}
