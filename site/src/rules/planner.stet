// Plans the flights that meet a goal.
import ./flight { Flight }
import ./plan { Goal, Pilot, Plan }
import ./search { Strategy, search }

pub fn plan_for(pilot: Pilot, goal: Goal) -> Plan {
  Plan.checked(pilot, goal, propose(pilot, goal))
}

fn propose(pilot: Pilot, goal: Goal) -> List<Flight> {
  drafts = Strategy.all.map(strategy => search(pilot, goal, strategy))
  best = drafts.min_by(draft => (-draft.days_covered(goal), draft.flights.size))
    else panic("there's a draft for each strategy")
  best.in_order()
}
