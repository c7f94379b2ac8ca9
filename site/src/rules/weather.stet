// Plans with her weeks in hand for weather. The planner only aims for those, so this has it try a
// few times, judges each plan by its real fallbacks, and keeps the best that adds no gap.
import ./calendar { Day, Span }
import ./fallback { PlannedDay, planned_days }
import ./flight { Flight }
import ./habits { max_weeks_in_hand }
import ./plan { Course, Goal, Pilot, Plan, are_the_gaps, is_flyable }
import ./planner { plan_for, propose }
import ./privilege { holds }
import ./search { Caution }
import ./spares { has_no_spare_day, has_no_spare_flight, keeps_up_with, without_spares }

// Each retry takes as long as a whole plan, so a plan with many flights gets fewer.
const max_retries = 8
const max_flights_retried = 100

// A plan that takes more flights than this, with no weeks in hand, is made for her own weeks alone.
const max_flights_compared = 100

pub fn course_for(pilot: Pilot, goal: Goal) -> Course {
  Course { pilot, goal, plan: plan_for_weather(pilot, goal) }
}

pub fn plan_for_weather(pilot: Pilot, goal: Goal) -> Plan {
  claim is_flyable(pilot, goal, result.flights)
  claim are_the_gaps(
    result.gaps,
    goal,
    pilot.privileges,
    pilot.flown + pilot.intended + result.flights,
  )
  claim if plan_for(pilot, goal) returns late {
    adds_no_gap(result, late, pilot, goal) and (pilot.habits.weeks_in_hand > 0 or result == late)
  }

  // She's never asked for flying that she could do without.
  claim has_no_spare_day(result.flights, pilot, goal)
  claim pilot.habits.weeks_in_hand > 0 or has_no_spare_flight(result.flights, pilot, goal)

  late = plan_for(pilot, goal)
  if pilot.habits.weeks_in_hand == 0 { return late }
  early = without_spares(pilot, goal, best_attempt(pilot, goal, late).flights, :days)
  if keeps_up_with(early.flights, late.flights, pilot, goal) { early } else { late }
}

// Each privilege that's asked for holds on every day that it would with the late plan.
spec fn adds_no_gap(plan: Plan, late: Plan, pilot: Pilot, goal: Goal) -> Bool {
  given = pilot.flown + pilot.intended
  every privilege in goal.privileges {
    every day in goal.days.first..=goal.days.last {
      holds(privilege, pilot.privileges, given + plan.flights, day)
        or not holds(privilege, pilot.privileges, given + late.flights, day)
    }
  }
}

data Attempt { plan: Plan, days: List<PlannedDay> }

fn Attempt.new(pilot: Pilot, goal: Goal, plan: Plan) -> Attempt {
  Attempt { plan, days: planned_days(Course { pilot, goal, plan }) }
}

fn Attempt.is_short(self, weeks: Int) -> Bool { @days.any(it => it.is_short(weeks)) }

// Returns how many of its days one wet weekend would lose.
fn Attempt.exposed(self) -> Int { @days.count(it => it.is_short(1)) }

fn Attempt.days_of_gap(self) -> Int { @plan.gaps.sum(gap => gap.days.sum(days => days.size())) }

// What matters most is its exposed days. Next comes how short its days fall, as an average, so that
// a plan isn't marked down for flying more often.
fn Attempt.risk(self, weeks: Int) -> (Int, Int) {
  (@exposed(), (100 * @days.sum(it => it.short_by(weeks))).ceil_div(max(1, @days.size)))
}

fn Attempt.outdoes(self, other: Attempt) -> Bool {
  @exposed() < other.exposed() and @days_of_gap() <= other.days_of_gap()
}

// Nothing here depends on her own weeks in hand. So whichever number she asks for, the page finds
// the same plan for each of the others as it would show for that one.
type Attempts {
  pilot: Pilot,
  goal: Goal,
  late: Attempt,
  tried: Map<(Caution, List<Flight>), Attempt?> = Map(),
}

fn best_attempt(pilot: Pilot, goal: Goal, late: Plan) -> Plan {
  weeks = pilot.habits.weeks_in_hand
  var attempts = Attempts { pilot, goal, late: Attempt(pilot, goal, late) }
  own = attempts.aim_for(weeks)
  if own.exposed() == 0 or late.flights.size > max_flights_compared { return own.plan }
  attempts.best_for_each()[weeks - 1].plan
}

// Returns a plan for each number of weeks, starting from one. Aiming for another number may happen
// to leave fewer days exposed, so whichever is outdone starts again from the plan that outdoes it.
fn Attempts.best_for_each(edit self) -> List<Attempt> {
  claim result.size == max_weeks_in_hand
  claim every one in result {
    every other in result { not other.outdoes(one) }
  }

  var best = List<Attempt>()
  for weeks in 1..=max_weeks_in_hand { best.push(@aim_for(weeks)) }
  while best.find_where(one => best.any(other => other.outdoes(one))) is some(at) {
    rival = best.filter(it => it.outdoes(best[at])).min_by(it => it.risk(at + 1))
      else panic("it was outdone")
    best[at] = @stretch(rival, at + 1)
  }

  best
}

fn Attempts.aim_for(edit self, weeks: Int) -> Attempt {
  if not @late.is_short(weeks) { return @late }
  var best = @try_for_all(weeks)
  exposed_at_first = best.exposed()

  // A short period may leave no room for them all, and some slack is better than none.
  for fewer in reverse 1..weeks {
    if best.is_short(weeks) and @attempt(Caution { slack: 7 * fewer }) is some(found) {
      if found.risk(weeks) < best.risk(weeks) { best = found }
    }
  }

  // If it took fewer weeks to save a day or two, the others may still have room for them all.
  if best.exposed() < exposed_at_first { @stretch(best, weeks) } else { best }
}

fn Attempts.retries(self) -> Int {
  min(max_retries, max_flights_retried.ceil_div(@late.plan.flights.size))
}

// Takes the days that still fall short in turn. For each, it plans again from there on without the
// days that are too late, and gives that day up if that would open a gap.
fn Attempts.try_for_all(edit self, weeks: Int) -> Attempt {
  slack = 7 * weeks
  var current = @attempt(Caution { slack }) else copy @late
  var best = if current.risk(weeks) < @late.risk(weeks) { copy current } else { copy @late }
  var too_late = List<Span>(), given_up_through: Int = @pilot.today - 1
  for _ in 0..@retries() {
    short = current.days.first_where(it => it.is_short(weeks) and it.trip.day > given_up_through)
      else break
    day = short.trip.day
    in_time = day - short.short_by(weeks)
    kept = current.plan.flights.filter(it => it.day < day)
    stricter = too_late.filter(it => it.last >= day) + [Span { first: in_time + 1, last: day }]
    can_be_in_time = any earlier in @pilot.today..=in_time { @pilot.can_fly_on(earlier) }
    if can_be_in_time and @attempt(Caution { slack, kept, too_late: stricter }) is some(next) {
      if next.risk(weeks) < best.risk(weeks) { best = copy next }
      (current, too_late) = (next, stricter)
    } else {
      given_up_through = day
    }
  }

  best
}

// Gives more weeks to a plan that was made for some other number. It plans again from each short
// day in turn, and keeps only what makes the plan safer, so the days that were hard to fit in stay.
fn Attempts.stretch(edit self, start: Attempt, weeks: Int) -> Attempt {
  var best = copy start, tried_through: Int = @pilot.today - 1
  for _ in 0..@retries() {
    short =
      best.days.first_where(it => it.is_short(weeks) and it.trip.day > tried_through) else break
    tried_through = short.trip.day
    settled = best.plan.flights.filter(it => it.day < tried_through)
    found = @attempt(Caution { slack: 7 * weeks }, settled: settled) else continue
    if found.risk(weeks) < best.risk(weeks) and found.days_of_gap() <= best.days_of_gap() {
      best = found
    }
  }

  best
}

// Plans around the `settled` flights, which stay as they are. Returns none if the plan would add a
// day of gap.
fn Attempts.attempt(edit self, caution: Caution, settled: [Flight] = []) -> Attempt? {
  question: (Caution, List<Flight>) = (copy caution, copy settled)
  if @tried.get(question) is some(known) { return known }
  more = propose(Pilot { ..@pilot, intended: @pilot.intended + settled }, @goal, caution: caution)
  plan = without_spares(@pilot, @goal, (settled + more).sorted_by(it => it.day), :days)
  is_as_good = keeps_up_with(plan.flights, @late.plan.flights, @pilot, @goal)
  found = if is_as_good { some(Attempt(@pilot, @goal, plan)) } else { none }
  @tried[question] = found
  found
}
