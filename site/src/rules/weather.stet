// Plans with her weeks in hand for weather. The planner only aims for those, so it's run several
// times, and each attempt is judged by its real fallbacks. From the top down:
//
// 1. `safest_plan` takes the best attempt for her own weeks. If one of its days still has under a
//    week in hand, it goes on to `compare_weeks`, as aiming for another number may happen to do
//    better.
// 2. `best_for_weeks` finds the best attempt for one number of weeks.
// 3. `retry_short_days` improves an attempt, by planning again from each day that falls short.
// 4. `run_planner` makes a single attempt, and turns it down if it adds a day of gap.
import ./calendar { Day, Span }
import ./fallback { PlannedDay, planned_days }
import ./habits { max_weeks_in_hand }
import ./plan { Course, Goal, Pilot, Plan, are_the_gaps, is_flyable }
import ./planner { plan_for, propose }
import ./privilege { holds }
import ./search { Caution, Hold }
import ./spares { has_no_spare_day, has_no_spare_flight, keeps_up_with, without_spares }

// Each retry takes as long as a whole plan, so a plan with many flights gets fewer.
const max_retries = 8
const max_flights_retried = 100

// A plan that takes more flights than this, with no weeks in hand, is made for her own weeks alone.
const max_flights_compared = 100

pub fn course_for(pilot: Pilot, goal: Goal) -> Course {
  Course { pilot, goal, plan: plan_for_weather(pilot, goal) }
}

pub fn plan_for_weather(pilot: Pilot, goal: Goal) -> Plan {
  claim is_flyable(pilot, goal, result.flights)
  claim are_the_gaps(
    result.gaps,
    goal,
    pilot.privileges,
    pilot.flown + pilot.intended + result.flights,
  )
  claim if plan_for(pilot, goal) returns late {
    adds_no_gap(result, late, pilot, goal) and (pilot.habits.weeks_in_hand > 0 or result == late)
  }

  // She's never asked for flying that she could do without.
  claim has_no_spare_day(result.flights, pilot, goal)
  claim pilot.habits.weeks_in_hand > 0 or has_no_spare_flight(result.flights, pilot, goal)

  late = plan_for(pilot, goal)
  if pilot.habits.weeks_in_hand == 0 { return late }
  early = without_spares(pilot, goal, safest_plan(pilot, goal, late).flights, :days)
  if keeps_up_with(early.flights, late.flights, pilot, goal) { early } else { late }
}

// Each privilege that's asked for holds on every day that it would with the late plan.
spec fn adds_no_gap(plan: Plan, late: Plan, pilot: Pilot, goal: Goal) -> Bool {
  given = pilot.flown + pilot.intended
  every privilege in goal.privileges {
    every day in goal.days.first..=goal.days.last {
      holds(privilege, pilot.privileges, given + plan.flights, day)
        or not holds(privilege, pilot.privileges, given + late.flights, day)
    }
  }
}

data Attempt { plan: Plan, days: List<PlannedDay> }

fn Attempt.new(pilot: Pilot, goal: Goal, plan: Plan) -> Attempt {
  Attempt { plan, days: planned_days(Course { pilot, goal, plan }) }
}

fn Attempt.is_short(self, weeks: Int) -> Bool { @days.any(it => it.is_short(weeks)) }

// Returns how many of its days one wet weekend would lose.
fn Attempt.exposed(self) -> Int { @days.count(it => it.is_short(1)) }

fn Attempt.days_of_gap(self) -> Int { @plan.gaps.sum(gap => gap.days.sum(days => days.size())) }

// What matters most is its exposed days. Next comes how short its days fall, as an average, so that
// a plan isn't marked down for flying more often.
fn Attempt.risk(self, weeks: Int) -> (Int, Int) {
  (@exposed(), (100 * @days.sum(it => it.short_by(weeks))).ceil_div(max(1, @days.size)))
}

fn Attempt.is_safer_than(self, other: Attempt, weeks: Int) -> Bool {
  @risk(weeks) < other.risk(weeks)
}

fn Attempt.outdoes(self, other: Attempt) -> Bool {
  @exposed() < other.exposed() and @days_of_gap() <= other.days_of_gap()
}

// `late` is the plan with no weeks in hand. Nothing here depends on her own weeks. So whichever
// number she asks for, the page finds the same plan for each of the others as it would show for it.
type Attempts { pilot: Pilot, goal: Goal, late: Attempt, tried: Map<Caution, Attempt?> = Map() }

fn safest_plan(pilot: Pilot, goal: Goal, late: Plan) -> Plan {
  weeks = pilot.habits.weeks_in_hand
  var attempts = Attempts { pilot, goal, late: Attempt(pilot, goal, late) }
  own = attempts.best_for_weeks(weeks)
  if own.exposed() == 0 or late.flights.size > max_flights_compared { return own.plan }
  attempts.compare_weeks()[weeks - 1].plan
}

// Returns an attempt for each number of weeks, starting from one. Whichever is outdone starts again
// from the one that outdoes it.
fn Attempts.compare_weeks(edit self) -> List<Attempt> {
  claim result.size == max_weeks_in_hand
  claim every one in result {
    every other in result { not other.outdoes(one) }
  }

  var best = List<Attempt>()
  for weeks in 1..=max_weeks_in_hand { best.push(@best_for_weeks(weeks)) }

  // This ends because each round lowers the total of exposed days. The rival has fewer than the one
  // that it replaces, and retrying never adds any.
  while best.find_where(one => best.any(other => other.outdoes(one))) is some(at) {
    weeks = at + 1
    rival = best.filter(it => it.outdoes(best[at])).min_by(it => it.risk(weeks))
      else panic("it was outdone")
    best[at] = @retry_short_days(rival, weeks, :firmly)
  }

  best
}

fn Attempts.best_for_weeks(edit self, weeks: Int) -> Attempt {
  if not @late.is_short(weeks) { return @late }
  first = @run_planner(Caution { slack: 7 * weeks }) else copy @late
  var best = @retry_short_days(first, weeks, :loosely)
  if not best.is_safer_than(@late, weeks) { best = copy @late }
  exposed_at_first = best.exposed()

  // A short period may leave no room for them all, and some slack is better than none.
  for fewer in reverse 1..weeks {
    if best.is_short(weeks) and @run_planner(Caution { slack: 7 * fewer }) is some(found) {
      if found.is_safer_than(best, weeks) { best = found }
    }
  }

  // If it took fewer weeks to save a day or two, the others may still have room for them all.
  if best.exposed() < exposed_at_first { @retry_short_days(best, weeks, :firmly) } else { best }
}

// Takes the days that fall short in turn, and plans again from each, holding over the flights
// before it. Returns the safest attempt that it has seen.
fn Attempts.retry_short_days(edit self, start: Attempt, weeks: Int, hold: Hold) -> Attempt {
  claim result.exposed() <= start.exposed()

  var current = copy start, best = copy start
  var too_late = List<Span>(), done_through: Int = @pilot.today - 1
  for _ in 0..min(max_retries, max_flights_retried.ceil_div(@late.plan.flights.size)) {
    short =
      current.days.first_where(it => it.is_short(weeks) and it.trip.day > done_through) else break
    day = short.trip.day
    held_over = current.plan.flights.filter(it => it.day < day)
    caution = Caution { slack: 7 * weeks, held_over, hold }
    match hold {
      // The plan was made for these weeks, so the day has to be forced earlier. That may get worse
      // before it gets better, so it carries on from any attempt, and gives the day up if there's
      // none.
      :loosely => {
        in_time = day - short.short_by(weeks)
        stricter = too_late.filter(it => it.last >= day) + [Span { first: in_time + 1, last: day }]
        can_be_in_time = any earlier in @pilot.today..=in_time { @pilot.can_fly_on(earlier) }
        if can_be_in_time
            and @run_planner(Caution { ..caution, too_late: stricter }) is some(next) {
          (current, too_late) = (next, stricter)
        } else {
          done_through = day
        }
      }
      // The plan was made for other weeks, and its early days were hard to fit in. So each day gets
      // one try, which is kept only if it's safer and has no more days of gap.
      :firmly => {
        done_through = day
        next = @run_planner(caution) else continue
        if next.is_safer_than(current, weeks) and next.days_of_gap() <= current.days_of_gap() {
          current = next
        }
      }
    }

    if current.is_safer_than(best, weeks) { best = copy current }
  }

  best
}

// Returns none if the plan would have a day of gap that the late one doesn't.
fn Attempts.run_planner(edit self, caution: Caution) -> Attempt? {
  if @tried.get(caution) is some(known) { return known }
  plan = without_spares(@pilot, @goal, propose(@pilot, @goal, caution: caution), :days)
  is_as_good = keeps_up_with(plan.flights, @late.plan.flights, @pilot, @goal)
  found = if is_as_good { some(Attempt(@pilot, @goal, plan)) } else { none }
  @tried[caution] = found
  found
}
