// How long a day's flying could be put off, if the weather loses it. Every other planned or
// pencilled flight is taken to go ahead on its own day.
import ./calendar { Day, Span, a_later_flight_never_drops_out_sooner, covers }
import ./flight { Flight, Trip, trips }
import ./plan { Goal, Pilot, Plan, fits, is_flyable, would_fit }
import ./privilege { Condition, counted, credit, holds }
import ./recency { first_day_lost, is_lost }
import ./solo_order {
  a_day_survives, can_make, can_make_day, each_day_is_made, is_in_order, outweighs,
}

// All of a day's planned and counted pencilled flights could be put off together to a later one.
pub spec fn can_put_off(pilot: Pilot, goal: Goal, plan: Plan, day: Day, to: Day) -> Bool {
  imagined = pilot.intended + plan.flights
  after = imagined.filter(it => it.day != day) + moved(imagined, day, to)
  day < to <= goal.fly_by
    and pilot.habits.flies_on(to)
    and not covers(pilot.days_off, to)
    and fits(
      pilot.flown + pilot.intended + pilot.uncounted + plan.to_pencil_in + moved(imagined, day, to),
      to,
      pilot.habits,
    )
    and can_make(to, after, pilot.privileges, pilot.flown)
    and every other: Int { not is_loss(pilot, goal, imagined, after, other) }
}

pub spec fn moved(imagined: [Flight], day: Day, to: Day) -> [Flight] {
  imagined.filter(it => it.day == day).map(it => Flight { ..it, day: to })
}

// On this day, a change to the imagined flights would cost her a privilege or a solo.
spec fn is_loss(pilot: Pilot, goal: Goal, before: [Flight], after: [Flight], day: Int) -> Bool {
  is_gap =
    is_lost(goal.privileges, pilot.privileges, pilot.flown + before, pilot.flown + after, day)
  (goal.days.has(day) and is_gap) or loses_a_solo(pilot, before, after, day)
}

spec fn loses_a_solo(pilot: Pilot, before: [Flight], after: [Flight], day: Int) -> Bool {
  can_make(day, before, pilot.privileges, pilot.flown)
    and not can_make(day, after, pilot.privileges, pilot.flown)
}

spec fn is_latest(found: Day?, pilot: Pilot, goal: Goal, plan: Plan, day: Day) -> Bool {
  (if found is some(to) { can_put_off(pilot, goal, plan, day, to) }) and every to: Day {
    if can_put_off(pilot, goal, plan, day, to) { found is some(latest) and to <= latest }
  }
}

// Returns the latest day to which a day's flights could be put off, if there is one.
pub fn fallback(pilot: Pilot, goal: Goal, plan: Plan, day: Day) -> Day? {
  claim is_latest(result, pilot, goal, plan, day)

  lost = LostDay(pilot, goal, plan, day)
  for to in reverse day + 1..=goal.fly_by {
    invariant every later: Day {
      later <= to or not can_put_off(pilot, goal, plan, day, later)
    }

    if could_wait(pilot, goal, plan, day, to, lost) { return to }
  }

  none
}

// What's worked out once about a day, before each later one is tried. `first_loss` is the first day
// that would miss its flights, and `diary` has all that takes up a day's launches and hours.
pub data LostDay {
  going: List<Flight>,
  staying: List<Flight>,
  diary: List<Flight>,
  first_loss: Day?,
}

pub fn LostDay.new(pilot: Pilot, goal: Goal, plan: Plan, day: Day) -> LostDay {
  claim describes(result, pilot, goal, plan, day)

  imagined = pilot.intended + plan.flights
  LostDay {
    going: imagined.filter(it => it.day == day),
    staying: imagined.filter(it => it.day != day),
    diary: pilot.flights() + pilot.uncounted + plan.to_pencil_in,
    first_loss: first_loss(pilot, goal, imagined, day),
  }
}

spec fn describes(lost: LostDay, pilot: Pilot, goal: Goal, plan: Plan, day: Day) -> Bool {
  imagined = pilot.intended + plan.flights
  lost.going == imagined.filter(it => it.day == day)
    and lost.staying == imagined.filter(it => it.day != day)
    and lost.diary == pilot.flown + pilot.intended + pilot.uncounted + plan.to_pencil_in
    and is_first_loss(lost.first_loss, pilot, goal, imagined, day)
}

// Returns whether a day's flights could be put off to another.
pub fn could_wait(pilot: Pilot, goal: Goal, plan: Plan, day: Day, to: Day, lost: LostDay) -> Bool {
  spec imagined = pilot.intended + plan.flights
  proved require describes(lost, pilot, goal, plan, day)
  claim result == can_put_off(pilot, goal, plan, day, to)

  if not (day < to <= goal.fly_by and pilot.can_fly_on(to)) { return false }

  // They have to be flown by the first day that can't do without them.
  if lost.first_loss is some(deadline) and deadline < to {
    proof until_then_they_are_missed(pilot, goal, imagined, day, to, deadline)
    return false
  }

  coming = lost.going.map(it => Flight { ..it, day: to })
  if not would_fit(lost.diary, coming, to, pilot.habits) { return false }
  if not can_make_day(to, lost.staying + coming, pilot.privileges, pilot.flown) { return false }

  prove every other: Int {
    not is_loss(pilot, goal, imagined, lost.staying + moved(imagined, day, to), other)
  } by {
    if other < to {
      until_then_they_are_missed(pilot, goal, imagined, day, to, other)
    } else {
      from_then_on_they_count(pilot, goal, imagined, day, to, other)
    }
  }

  true
}

// `days_short` is how far it falls short of her weeks in hand, or 0 if it has them.
pub data PlannedDay { trip: Trip, fallback: Day?, days_short: Int }

pub fn planned_days(pilot: Pilot, goal: Goal, plan: Plan) -> List<PlannedDay> {
  trips(plan.flights).map(trip => planned_day(pilot, goal, plan, trip))
}

fn planned_day(pilot: Pilot, goal: Goal, plan: Plan, trip: Trip) -> PlannedDay {
  spec weeks = pilot.habits.weeks_in_hand
  claim result.trip == trip and is_latest(result.fallback, pilot, goal, plan, trip.day)
  claim (result.days_short > 0)
    == (weeks > 0 and not (result.fallback is some(to) and to >= trip.day + 7 * weeks))

  latest = fallback(pilot, goal, plan, trip.day)
  in_hand = (latest else trip.day) - trip.day
  PlannedDay { trip, fallback: latest, days_short: max(0, pilot.habits.days_in_hand() - in_hand) }
}

// All of a day's flights could be dropped, with no new gap and no solo lost.
pub spec fn can_drop(pilot: Pilot, goal: Goal, plan: Plan, day: Day) -> Bool {
  imagined = pilot.intended + plan.flights
  every other: Int {
    not is_loss(pilot, goal, imagined, imagined.filter(it => it.day != day), other)
  }
}

spec fn is_first_loss(
  found: Day?,
  pilot: Pilot,
  goal: Goal,
  imagined: [Flight],
  dropped: Day,
) -> Bool {
  after = imagined.filter(it => it.day != dropped)
  (if found is some(day) { is_loss(pilot, goal, imagined, after, day) }) and every day: Int {
    if is_loss(pilot, goal, imagined, after, day) { found is some(first) and first <= day }
  }
}

// Returns the first day on which she would miss a day's flights, if they were dropped.
fn first_loss(pilot: Pilot, goal: Goal, imagined: [Flight], dropped: Day) -> Day? {
  spec after = imagined.filter(it => it.day != dropped)
  claim is_first_loss(result, pilot, goal, imagined, dropped)

  staying = imagined.filter(it => it.day != dropped)
  var first: Day? = none
  if dropped <= goal.days.last {
    days = Span { first: max(dropped, goal.days.first), last: goal.days.last }
    first = first_day_lost(
      goal.privileges,
      pilot.privileges,
      pilot.flown + imagined,
      pilot.flown + staying,
      days,
    )
  }

  prove every day: Int {
    day >= dropped or not is_loss(pilot, goal, imagined, after, day)
  } by {
    if day < dropped { the_past_is_unchanged(pilot, goal, imagined, dropped, day) }
  }

  if first_solo_lost(pilot, imagined, staying, dropped, first else Int.max_value()) is some(day) {
    return day
  }

  first
}

// Returns the first day, between two others, that she could fly before a change and not after it.
fn first_solo_lost(pilot: Pilot, before: [Flight], after: [Flight], from: Day, until: Int) -> Day? {
  claim if result is some(day) { day < until and loses_a_solo(pilot, before, after, day) }
  claim every day in from..until {
    if loses_a_solo(pilot, before, after, day) { result is some(first) and first <= day }
  }

  var first: Day? = none
  for at, flight in after {
    invariant every it in after[..at] {
      if from <= it.day < until and loses_a_solo(pilot, before, after, it.day) {
        first is some(day) and day <= it.day
      }
    }

    // A day's flights mostly come together, and it needs only one look.
    day = flight.day
    if not (from <= day < (first else until)) or (at > 0 and after[at - 1].day == day) { continue }
    if not can_make_day(day, after, pilot.privileges, pilot.flown)
        and can_make_day(day, before, pilot.privileges, pilot.flown) {
      first = day
    }
  }

  // A day with no flights has no solo to lose.
  prove every day: Int {
    after.any(it => it.day == day) or can_make(day, after, pilot.privileges, pilot.flown)
  }

  first
}

proof fn other_days_are_untouched(flights: [Flight], dropped: Day, day: Int) {
  require day != dropped
  claim flights.filter(it => it.day != dropped).filter(it => it.day == day)
    == flights.filter(it => it.day == day)

  if flights.size > 0 {
    other_days_are_untouched(flights[..flights.size - 1], dropped, day)
  }
}

proof fn the_past_is_unchanged(
  pilot: Pilot,
  goal: Goal,
  imagined: [Flight],
  dropped: Day,
  day: Int,
) {
  spec staying = imagined.filter(it => it.day != dropped)

  require day < dropped

  claim not is_loss(pilot, goal, imagined, staying, day)

  other_days_are_untouched(imagined, dropped, day)
  prove outweighs(pilot.flown + staying, pilot.flown + imagined, day)
  a_day_survives(day, staying, imagined, pilot.privileges, pilot.flown)
}

// Until the day that they're put off to, it's as if they had been dropped.
proof fn until_then_they_are_missed(
  pilot: Pilot,
  goal: Goal,
  imagined: [Flight],
  day: Day,
  to: Day,
  other: Int,
) {
  spec staying = imagined.filter(it => it.day != day)
  spec after = staying + moved(imagined, day, to)

  require other < to

  claim is_loss(pilot, goal, imagined, after, other)
    == is_loss(pilot, goal, imagined, staying, other)

  prove every condition: Condition {
    counted(condition, pilot.flown + after, other)
      == counted(condition, pilot.flown + staying, other)
  }

  prove after.filter(it => it.day == other) == staying.filter(it => it.day == other)
  prove after.filter(it => it.day < other) == staying.filter(it => it.day < other)
}

// From then on they count for no less than they did, since a later flight lasts longer.
proof fn from_then_on_they_count(
  pilot: Pilot,
  goal: Goal,
  imagined: [Flight],
  day: Day,
  to: Day,
  other: Int,
) {
  spec after = imagined.filter(it => it.day != day) + moved(imagined, day, to)

  require day < to <= other and can_make(to, after, pilot.privileges, pilot.flown)

  claim not is_loss(pilot, goal, imagined, after, other)

  prove every condition: Condition {
    counted(condition, after, other) >= counted(condition, imagined, other)
  } by {
    a_later_flight_never_drops_out_sooner(condition.period, day, to)
    going = imagined.filter(it => it.day == day)
    sum_le(
      going,
      it => credit(condition, it, other),
      it => credit(condition, Flight { ..it, day: to }, other),
    )
    prove counted(condition, imagined, other)
      == counted(condition, going, other)
        + counted(condition, imagined.filter(it => it.day != day), other)
  }

  prove outweighs(pilot.flown + after, pilot.flown + imagined, other)
  if other > to {
    other_days_are_untouched(imagined, day, other)
    prove moved(imagined, day, to).filter(it => it.day == other) == []
    a_day_survives(other, after, imagined, pilot.privileges, pilot.flown)
  }
}

// A fallback always works. After putting off a day to it, she holds every privilege that the plan
// kept on every day that it did, and on no day would she fly solo when she may not.
pub proof fn a_fallback_always_works(
  pilot: Pilot,
  goal: Goal,
  plan: Plan,
  day: Day,
  to: Day,
  other: Int,
) {
  spec imagined = pilot.intended + plan.flights
  spec after = imagined.filter(it => it.day != day) + moved(imagined, day, to)

  require is_in_order(pilot.intended, pilot.privileges, pilot.flown)
    and is_flyable(pilot, goal, plan.flights)
  require can_put_off(pilot, goal, plan, day, to) and imagined.size <= Size.max_items()

  claim can_make(other, after, pilot.privileges, pilot.flown)
  claim every privilege in goal.privileges {
    if goal.days.has(other) and holds(privilege, pilot.privileges, pilot.flown + imagined, other) {
      holds(privilege, pilot.privileges, pilot.flown + after, other)
    }
  }

  each_day_is_made(other, imagined, pilot.privileges, pilot.flown)
  prove not is_loss(pilot, goal, imagined, after, other)
}
