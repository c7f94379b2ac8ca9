// Plans with her weeks in hand for weather. The planner only aims for those, so this has it try a
// few times, judges each plan by its real fallbacks, and keeps the best that adds no gap.
import ./calendar { Day, Span }
import ./fallback { PlannedDay, planned_days }
import ./plan { Goal, Pilot, Plan, are_the_gaps, is_flyable }
import ./planner { plan_for, propose }
import ./privilege { holds }
import ./search { Caution }
import ./spares { has_no_spare_day, has_no_spare_flight, keeps_up_with, without_spares }

// Each retry takes as long as a whole plan, so a plan with many flights gets fewer.
const max_retries = 8
const max_flights_retried = 100

pub fn plan_for_weather(pilot: Pilot, goal: Goal) -> Plan {
  claim is_flyable(pilot, goal, result.flights)
  claim are_the_gaps(
    result.gaps,
    goal,
    pilot.privileges,
    pilot.flown + pilot.intended + result.flights,
  )
  claim if plan_for(pilot, goal) returns late {
    adds_no_gap(result, late, pilot, goal) and (pilot.habits.weeks_in_hand > 0 or result == late)
  }

  // She's never asked for flying that she could do without.
  claim has_no_spare_day(result.flights, pilot, goal)
  claim pilot.habits.weeks_in_hand > 0 or has_no_spare_flight(result.flights, pilot, goal)

  late = plan_for(pilot, goal)
  if pilot.habits.weeks_in_hand == 0 { return late }
  early = without_spares(pilot, goal, best_attempt(pilot, goal, late).flights, :days)
  if keeps_up_with(early.flights, late.flights, pilot, goal) { early } else { late }
}

// Each privilege that's asked for holds on every day that it would with the late plan.
spec fn adds_no_gap(plan: Plan, late: Plan, pilot: Pilot, goal: Goal) -> Bool {
  given = pilot.flown + pilot.intended
  every privilege in goal.privileges {
    every day in goal.days.first..=goal.days.last {
      holds(privilege, pilot.privileges, given + plan.flights, day)
        or not holds(privilege, pilot.privileges, given + late.flights, day)
    }
  }
}

data Attempt { plan: Plan, days: List<PlannedDay> }

// What matters most is the days that one wet weekend would lose. Next comes how short its days
// fall, as an average, so that a plan isn't marked down for flying more often.
fn Attempt.risk(self) -> (Int, Int) {
  (
    @days.count(it => (it.fallback else it.trip.day) < it.trip.day + 7),
    (100 * @days.sum(it => it.days_short)).ceil_div(max(1, @days.size)),
  )
}

type Attempts { pilot: Pilot, goal: Goal, late: Plan, best: Attempt }

fn best_attempt(pilot: Pilot, goal: Goal, late: Plan) -> Plan {
  best = Attempt { plan: late, days: planned_days(pilot, goal, late) }
  var attempts = Attempts { pilot, goal, late, best }
  if attempts.is_short() { attempts.try_for_all_weeks() }

  // A short period may leave no room for them all, and some slack is better than none.
  for weeks in reverse 1..pilot.habits.weeks_in_hand {
    if attempts.is_short() { _ = attempts.attempt(Caution { slack: 7 * weeks }) }
  }

  attempts.best.plan
}

fn Attempts.is_short(self) -> Bool { @best.days.any(it => it.days_short > 0) }

// Takes the days that still fall short in turn. For each, it plans again from there on without the
// days that are too late, and gives that day up if that would open a gap.
fn Attempts.try_for_all_weeks(edit self) {
  slack = @pilot.habits.days_in_hand()
  var current = @attempt(Caution { slack }) else copy @best
  var too_late = List<Span>(), given_up_through: Int = @pilot.today - 1
  for _ in 0..min(max_retries, max_flights_retried.ceil_div(@late.flights.size)) {
    short = current.days.first_where(it => it.days_short > 0 and it.trip.day > given_up_through)
      else return
    day = short.trip.day
    in_time = day - short.days_short
    kept = current.plan.flights.filter(it => it.day < day)
    stricter = too_late.filter(it => it.last >= day) + [Span { first: in_time + 1, last: day }]
    can_be_in_time = any earlier in @pilot.today..=in_time { @pilot.can_fly_on(earlier) }
    if can_be_in_time and @attempt(Caution { slack, kept, too_late: stricter }) is some(next) {
      (current, too_late) = (next, stricter)
    } else {
      given_up_through = day
    }
  }
}

// Returns none if the plan would add a day of gap.
fn Attempts.attempt(edit self, caution: Caution) -> Attempt? {
  plan = without_spares(@pilot, @goal, propose(@pilot, @goal, caution: caution), :days)
  if not keeps_up_with(plan.flights, @late.flights, @pilot, @goal) { return none }
  found = Attempt { plan, days: planned_days(@pilot, @goal, plan) }
  if found.risk() < @best.risk() { @best = found }
  found
}
