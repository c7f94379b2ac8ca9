// How long a day's flying could be put off, if the weather loses it. Every other planned or
// pencilled flight is taken to go ahead on its own day.
import ./calendar { Day, Span, a_later_flight_never_drops_out_sooner, covers }
import ./flight { Flight, Trip, trips }
import ./habits { WeeksInHand }
import ./plan { Course, Pilot, fits, is_flyable, would_fit }
import ./privilege { Condition, counted, credit, holds }
import ./recency { first_day_lost, is_lost }
import ./solo_order {
  a_day_survives, can_make, can_make_day, each_day_is_made, is_in_order, outweighs,
}

// The flights that a plan counts on, and that she has yet to fly.
pub spec fn imagined_in(course: Course) -> [Flight] { course.pilot.intended + course.plan.flights }

// All of a day's planned and counted pencilled flights could be put off together to a later one,
// which is still in time to fly for the goal.
pub spec fn can_put_off(course: Course, day: Day, to: Day) -> Bool {
  to <= course.goal.fly_by and can_move(course, day, to)
}

// They could be flown on that later day at no cost, leaving aside whether it's past `fly_by`.
pub spec fn can_move(course: Course, day: Day, to: Day) -> Bool {
  (pilot, imagined) = (course.pilot, imagined_in(course))
  after = imagined.filter(it => it.day != day) + moved(imagined, day, to)
  diary = pilot.flown + pilot.intended + pilot.uncounted + course.plan.to_pencil_in
  day < to
    and pilot.habits.flies_on(to)
    and not covers(pilot.days_off, to)
    and fits(diary + moved(imagined, day, to), to, pilot.habits)
    and can_make(to, after, pilot.privileges, pilot.flown)
    and every other: Int { not is_loss(course, after, other) }
}

pub spec fn moved(imagined: [Flight], day: Day, to: Day) -> [Flight] {
  imagined.filter(it => it.day == day).map(it => Flight { ..it, day: to })
}

// On this day, having `after` for her imagined flights would cost her a privilege or a solo.
spec fn is_loss(course: Course, after: [Flight], day: Int) -> Bool {
  (pilot, goal, before) = (course.pilot, course.goal, imagined_in(course))
  is_gap =
    is_lost(goal.privileges, pilot.privileges, pilot.flown + before, pilot.flown + after, day)
  (goal.days.has(day) and is_gap) or loses_a_solo(pilot, before, after, day)
}

spec fn loses_a_solo(pilot: Pilot, before: [Flight], after: [Flight], day: Int) -> Bool {
  can_make(day, before, pilot.privileges, pilot.flown)
    and not can_make(day, after, pilot.privileges, pilot.flown)
}

spec fn is_latest(found: Day?, course: Course, day: Day) -> Bool {
  (if found is some(to) { can_put_off(course, day, to) }) and every to: Day {
    if can_put_off(course, day, to) { found is some(latest) and to <= latest }
  }
}

// Returns the latest day to which a day's flights could be put off, if there is one.
pub fn fallback(course: Course, day: Day) -> Day? {
  claim is_latest(result, course, day)

  lost = LostDay(course, day)
  for to in reverse day + 1..=course.goal.fly_by {
    invariant every later: Day { later <= to or not can_put_off(course, day, later) }

    if lost.could_move_to(to) { return to }
  }

  none
}

// What's worked out once about a day, before each later one is tried. `first_loss` is the first day
// that would miss its flights, and `diary` has all that takes up a day's launches and hours.
pub type LostDay {
  course: read Course,
  day: Day,
  going: List<Flight>,
  staying: List<Flight>,
  diary: List<Flight>,
  first_loss: Day?,
}
  claim @going == imagined_in(@course).filter(it => it.day == @day)
  claim @staying == imagined_in(@course).filter(it => it.day != @day)
  claim @diary
    == @course.pilot.flown
      + @course.pilot.intended
      + @course.pilot.uncounted
      + @course.plan.to_pencil_in
  claim is_first_loss(@first_loss, @course, @day)

pub fn LostDay.new(course: Course, day: Day) -> LostDay {
  claim result.course == course and result.day == day

  imagined = course.pilot.intended + course.plan.flights
  LostDay {
    course,
    day,
    going: imagined.filter(it => it.day == day),
    staying: imagined.filter(it => it.day != day),
    diary: course.pilot.flights() + course.pilot.uncounted + course.plan.to_pencil_in,
    first_loss: first_loss(course, day),
  }
}

pub fn LostDay.is_spare(self) -> Bool {
  claim result == can_drop(@course, @day)

  @first_loss is none
}

pub fn LostDay.could_move_to(self, to: Day) -> Bool {
  claim result == can_move(@course, @day, to)

  pilot = @course.pilot
  if not (@day < to and pilot.can_fly_on(to)) { return false }

  // They have to be flown by the first day that can't do without them.
  if @first_loss is some(deadline) and deadline < to {
    proof until_then_they_are_missed(@course, @day, to, deadline)
    return false
  }

  coming = @going.map(it => Flight { ..it, day: to })
  if not would_fit(@diary, coming, to, pilot.habits) { return false }
  if not can_make_day(to, @staying + coming, pilot.privileges, pilot.flown) { return false }

  prove every other: Int {
    not is_loss(@course, @staying + moved(imagined_in(@course), @day, to), other)
  } by {
    if other < to {
      until_then_they_are_missed(@course, @day, to, other)
    } else {
      from_then_on_they_count(@course, @day, to, other)
    }
  }

  true
}

pub data PlannedDay { trip: Trip, fallback: Day? }

// Returns how many days it falls short of some weeks in hand, or 0 if it has them.
pub fn PlannedDay.short_by(self, weeks: Int) -> Int {
  max(0, @trip.day + 7 * weeks - (@fallback else @trip.day))
}

pub fn PlannedDay.is_short(self, weeks: Int) -> Bool { @short_by(weeks) > 0 }

pub fn planned_days(course: Course) -> List<PlannedDay> {
  trips(course.plan.flights).map(trip => planned_day(course, trip))
}

fn planned_day(course: Course, trip: Trip) -> PlannedDay {
  claim result.trip == trip and is_latest(result.fallback, course, trip.day)
  claim every weeks: WeeksInHand {
    result.is_short(weeks)
      == (weeks > 0 and not (result.fallback is some(to) and to >= trip.day + 7 * weeks))
  }

  PlannedDay { trip, fallback: fallback(course, trip.day) }
}

// All of a day's flights could be dropped, with no new gap and no solo lost.
pub spec fn can_drop(course: Course, day: Day) -> Bool {
  every other: Int {
    not is_loss(course, imagined_in(course).filter(it => it.day != day), other)
  }
}

spec fn is_first_loss(found: Day?, course: Course, dropped: Day) -> Bool {
  after = imagined_in(course).filter(it => it.day != dropped)
  (if found is some(day) { is_loss(course, after, day) }) and every day: Int {
    if is_loss(course, after, day) { found is some(first) and first <= day }
  }
}

// Returns the first day on which she would miss a day's flights, if they were dropped.
fn first_loss(course: Course, dropped: Day) -> Day? {
  claim is_first_loss(result, course, dropped)

  pilot = course.pilot
  goal = course.goal
  imagined = pilot.intended + course.plan.flights
  staying = imagined.filter(it => it.day != dropped)
  var first: Day? = none
  if dropped <= goal.days.last {
    days = Span { first: max(dropped, goal.days.first), last: goal.days.last }
    first = first_day_lost(
      goal.privileges,
      pilot.privileges,
      pilot.flown + imagined,
      pilot.flown + staying,
      days,
    )
  }

  prove every day: Int { day >= dropped or not is_loss(course, staying, day) } by {
    if day < dropped { the_past_is_unchanged(course, dropped, day) }
  }

  if first_solo_lost(pilot, imagined, staying, dropped, first else Int.max_value()) is some(day) {
    return day
  }

  first
}

// Returns the first day, between two others, that she could fly before a change and not after it.
fn first_solo_lost(pilot: Pilot, before: [Flight], after: [Flight], from: Day, until: Int) -> Day? {
  claim if result is some(day) { day < until and loses_a_solo(pilot, before, after, day) }
  claim every day in from..until {
    if loses_a_solo(pilot, before, after, day) { result is some(first) and first <= day }
  }

  var first: Day? = none
  for at, flight in after {
    invariant every it in after[..at] {
      if from <= it.day < until and loses_a_solo(pilot, before, after, it.day) {
        first is some(day) and day <= it.day
      }
    }

    // A day's flights mostly come together, and it needs only one look.
    day = flight.day
    if not (from <= day < (first else until)) or (at > 0 and after[at - 1].day == day) { continue }
    if not can_make_day(day, after, pilot.privileges, pilot.flown)
        and can_make_day(day, before, pilot.privileges, pilot.flown) {
      first = day
    }
  }

  // A day with no flights has no solo to lose.
  prove every day: Int {
    after.any(it => it.day == day) or can_make(day, after, pilot.privileges, pilot.flown)
  }

  first
}

proof fn other_days_are_untouched(flights: [Flight], dropped: Day, day: Int) {
  require day != dropped
  claim flights.filter(it => it.day != dropped).filter(it => it.day == day)
    == flights.filter(it => it.day == day)

  if flights.size > 0 {
    other_days_are_untouched(flights[..flights.size - 1], dropped, day)
  }
}

proof fn the_past_is_unchanged(course: Course, dropped: Day, day: Int) {
  spec pilot = course.pilot
  spec imagined = imagined_in(course)
  spec staying = imagined.filter(it => it.day != dropped)

  require day < dropped

  claim not is_loss(course, staying, day)

  other_days_are_untouched(imagined, dropped, day)
  prove outweighs(pilot.flown + staying, pilot.flown + imagined, day)
  a_day_survives(day, staying, imagined, pilot.privileges, pilot.flown)
}

// Until the day that they're put off to, it's as if they had been dropped.
proof fn until_then_they_are_missed(course: Course, day: Day, to: Day, other: Int) {
  spec pilot = course.pilot
  spec imagined = imagined_in(course)
  spec staying = imagined.filter(it => it.day != day)
  spec after = staying + moved(imagined, day, to)

  require other < to

  claim is_loss(course, after, other) == is_loss(course, staying, other)

  prove every condition: Condition {
    counted(condition, pilot.flown + after, other)
      == counted(condition, pilot.flown + staying, other)
  }

  prove after.filter(it => it.day == other) == staying.filter(it => it.day == other)
  prove after.filter(it => it.day < other) == staying.filter(it => it.day < other)
}

// From then on they count for no less than they did, since a later flight lasts longer.
proof fn from_then_on_they_count(course: Course, day: Day, to: Day, other: Int) {
  spec pilot = course.pilot
  spec imagined = imagined_in(course)
  spec after = imagined.filter(it => it.day != day) + moved(imagined, day, to)

  require day < to <= other and can_make(to, after, pilot.privileges, pilot.flown)

  claim not is_loss(course, after, other)

  prove every condition: Condition {
    counted(condition, after, other) >= counted(condition, imagined, other)
  } by {
    a_later_flight_never_drops_out_sooner(condition.period, day, to)
    going = imagined.filter(it => it.day == day)
    sum_le(
      going,
      it => credit(condition, it, other),
      it => credit(condition, Flight { ..it, day: to }, other),
    )
    prove counted(condition, imagined, other)
      == counted(condition, going, other)
        + counted(condition, imagined.filter(it => it.day != day), other)
  }

  prove outweighs(pilot.flown + after, pilot.flown + imagined, other)
  if other > to {
    other_days_are_untouched(imagined, day, other)
    prove moved(imagined, day, to).filter(it => it.day == other) == []
    a_day_survives(other, after, imagined, pilot.privileges, pilot.flown)
  }
}

// A fallback always works. After putting off a day to it, she holds every privilege that the plan
// kept on every day that it did, and on no day would she fly solo when she may not.
pub proof fn a_fallback_always_works(course: Course, day: Day, to: Day, other: Int) {
  spec pilot = course.pilot
  spec goal = course.goal
  spec imagined = imagined_in(course)
  spec after = imagined.filter(it => it.day != day) + moved(imagined, day, to)

  require is_in_order(pilot.intended, pilot.privileges, pilot.flown)
    and is_flyable(pilot, goal, course.plan.flights)
  require can_put_off(course, day, to) and imagined.size <= Size.max_items()

  claim can_make(other, after, pilot.privileges, pilot.flown)
  claim every privilege in goal.privileges {
    if goal.days.has(other) and holds(privilege, pilot.privileges, pilot.flown + imagined, other) {
      holds(privilege, pilot.privileges, pilot.flown + after, other)
    }
  }

  each_day_is_made(other, imagined, pilot.privileges, pilot.flown)
  prove not is_loss(course, after, other)
}
