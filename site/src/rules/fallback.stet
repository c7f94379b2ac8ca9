// How long a day's flying could be put off, if the weather loses it. Every other planned or
// pencilled flight is taken to go ahead on its own day.
import ./calendar { Day, Span, covers }
import ./flight { Flight, Trip, trips }
import ./plan { Goal, Pilot, Plan, fits, would_fit }
import ./recency { first_day_lost, is_lost }
import ./solo_order { can_make, can_make_day }

// All of a day's planned and counted pencilled flights could be put off together to a later one.
pub spec fn can_put_off(pilot: Pilot, goal: Goal, plan: Plan, day: Day, to: Day) -> Bool {
  imagined = pilot.intended + plan.flights
  moved = imagined.filter(it => it.day == day).map(it => Flight { ..it, day: to })
  after = imagined.filter(it => it.day != day) + moved
  day < to <= goal.fly_by
    and pilot.habits.flies_on(to)
    and not covers(pilot.days_off, to)
    and fits(
      pilot.flown + pilot.intended + pilot.uncounted + plan.to_pencil_in + moved,
      to,
      pilot.habits,
    )
    and can_make(to, after, pilot.privileges, pilot.flown)
    and every other: Int { not is_loss(pilot, goal, imagined, after, other) }
}

// On this day, a change to the imagined flights would cost her a privilege or a solo.
spec fn is_loss(pilot: Pilot, goal: Goal, before: [Flight], after: [Flight], day: Int) -> Bool {
  (goal.days.has(day)
      and is_lost(
        goal.privileges,
        pilot.privileges,
        pilot.flown + before,
        pilot.flown + after,
        day,
      ))
    or (can_make(day, before, pilot.privileges, pilot.flown)
      and not can_make(day, after, pilot.privileges, pilot.flown))
}

spec fn is_latest(found: Day?, pilot: Pilot, goal: Goal, plan: Plan, day: Day) -> Bool {
  (if found is some(to) { can_put_off(pilot, goal, plan, day, to) }) and every to: Day {
    if can_put_off(pilot, goal, plan, day, to) { found is some(latest) and to <= latest }
  }
}

// Returns the latest day to which a day's flights could be put off, if there is one.
pub fn fallback(pilot: Pilot, goal: Goal, plan: Plan, day: Day) -> Day? {
  claim is_latest(result, pilot, goal, plan, day)

  imagined = pilot.intended + plan.flights
  (going, staying) = (imagined.filter(it => it.day == day), imagined.filter(it => it.day != day))
  diary = pilot.flights() + pilot.uncounted + plan.to_pencil_in

  // They have to be flown by the first day that can't do without them. From then on they count for
  // no less than they did, since a later flight lasts longer.
  deadline = min(goal.fly_by, first_loss(pilot, goal, imagined, day) else goal.fly_by)
  for to in reverse day + 1..=deadline {
    if not pilot.can_fly_on(to) { continue }
    moved = going.map(it => Flight { ..it, day: to })
    if would_fit(diary, moved, to, pilot.habits)
        and can_make_day(to, copy staying + moved, pilot.privileges, pilot.flown) {
      return to
    }
  }

  none
}

// `days_short` is how far it falls short of her weeks in hand, or 0 if it has them.
pub data PlannedDay { trip: Trip, fallback: Day?, days_short: Int }

pub fn planned_days(pilot: Pilot, goal: Goal, plan: Plan) -> List<PlannedDay> {
  trips(plan.flights).map(trip => planned_day(pilot, goal, plan, trip))
}

fn planned_day(pilot: Pilot, goal: Goal, plan: Plan, trip: Trip) -> PlannedDay {
  spec weeks = pilot.habits.weeks_in_hand
  claim result.trip == trip and is_latest(result.fallback, pilot, goal, plan, trip.day)
  claim (result.days_short > 0)
    == (weeks > 0 and not (result.fallback is some(to) and to >= trip.day + 7 * weeks))

  latest = fallback(pilot, goal, plan, trip.day)
  in_hand = (latest else trip.day) - trip.day
  PlannedDay { trip, fallback: latest, days_short: max(0, pilot.habits.days_in_hand() - in_hand) }
}

// Returns whether all of a day's flights could be dropped, with no new gap and no solo lost.
pub fn can_do_without(pilot: Pilot, goal: Goal, plan: Plan, day: Day) -> Bool {
  spec imagined = pilot.intended + plan.flights
  claim result == every other: Int {
    not is_loss(pilot, goal, imagined, imagined.filter(it => it.day != day), other)
  }

  first_loss(pilot, goal, pilot.intended + plan.flights, day) is none
}

// Returns the first day on which she would miss a day's flights, if they were dropped.
fn first_loss(pilot: Pilot, goal: Goal, imagined: [Flight], dropped: Day) -> Day? {
  spec after = imagined.filter(it => it.day != dropped)
  claim if result is some(day) { is_loss(pilot, goal, imagined, after, day) }
  claim every day: Int {
    if is_loss(pilot, goal, imagined, after, day) { result is some(first) and first <= day }
  }

  staying = imagined.filter(it => it.day != dropped)
  var first: Day? = none
  if dropped <= goal.days.last {
    days = Span { first: max(dropped, goal.days.first), last: goal.days.last }
    first = first_day_lost(
      goal.privileges,
      pilot.privileges,
      pilot.flown + imagined,
      pilot.flown + staying,
      days,
    )
  }

  for day in staying.map(it => it.day).sorted() {
    if first is some(gap) and gap <= day { break }
    if day > dropped
        and not can_make_day(day, staying, pilot.privileges, pilot.flown)
        and can_make_day(day, imagined, pilot.privileges, pilot.flown) {
      return day
    }
  }

  first
}
