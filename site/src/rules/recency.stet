// Works out when conditions are met and privileges hold, from a list of flights in any order.
import ./calendar { Day, Span, are_apart, covers, runs }
import ./flight { Flight, Minutes }
import ./privilege { Condition, Privilege, counted, holds, is_met, may_solo, meets_own }

// What one flight adds to one condition's count, from the day it's flown until its drop day.
data Credit { flown: Day, drop_day: Int, worth: Minutes }

fn Credit.on(self, day: Int) -> Int {
  if @flown <= day < @drop_day { @worth } else { 0 }
}

// Picks out the flights that matter from `since` on, so that a long logbook is only read once.
fn credits(condition: Condition, flights: [Flight], since: Int) -> List<Credit> {
  claim every day: Int {
    if day >= since {
      result.sum(it => it.on(day)) == counted(condition, flights, day)
    }
  }

  reach = condition.period.reach(since)
  var found = List<Credit>()
  for flight in flights {
    if flight.day < reach or not condition.matches(flight) { continue }
    drop_day = condition.period.drop_day(flight.day)
    found.push(Credit { flown: flight.day, drop_day, worth: condition.worth(flight) })
  }

  found
}

// Returns the launches or minutes that count toward a condition on a day.
pub fn count_on(condition: Condition, flights: [Flight], day: Int) -> Int {
  claim result == counted(condition, flights, day)

  reach = condition.period.reach(day)
  var count = 0
  for flight in flights {
    if reach <= flight.day <= day and condition.matches(flight) { count += condition.worth(flight) }
  }

  count
}

pub fn meets_own_on(privilege: Privilege, flights: [Flight], day: Int) -> Bool {
  claim result == meets_own(privilege, flights, day)

  privilege.conditions.all(condition => count_on(condition, flights, day) >= condition.amount)
}

// Returns a privilege's own conditions, and then those of the solo privileges that it needs.
fn conditions_for(privilege: Privilege, club: [Privilege]) -> List<Condition> {
  claim result.size >= 1
  claim every flights: List<Flight> {
    every day: Int {
      holds(privilege, club, flights, day)
        == every condition in result { is_met(condition, flights, day) }
    }
  }

  privilege.conditions + club.filter(it => privilege.needs(it)).flat_map(it => it.conditions)
}

// Returns whether she may make a flight, given the ones before it. She can always fly dual.
pub fn is_allowed(flight: Flight, privileges: [Privilege], before: [Flight]) -> Bool {
  claim result == (flight.role is :dual or may_solo(privileges, before, flight.launch, flight.day))

  flight.role is :dual
    or privileges.all(
      it => not it.is_needed_for(flight.launch) or meets_own_on(it, before, flight.day)
    )
}

// Returns the first day, from today on, when a condition isn't met.
pub fn first_day_short(condition: Condition, flights: [Flight], today: Day) -> Int {
  claim result >= today and not is_met(condition, flights, result)
  claim every day in today..result { is_met(condition, flights, day) }

  current = credits(condition, flights, today)
  var day: Int = today
  while current.sum(it => it.on(day)) >= condition.amount { day += 1 }
  day
}

// Returns the first day, from today on, when a privilege doesn't hold. That's today if it has
// lapsed already.
pub fn lapse_day(privilege: Privilege, club: [Privilege], flights: [Flight], today: Day) -> Int {
  claim result >= today and not holds(privilege, club, flights, result)
  claim every day in today..result { holds(privilege, club, flights, day) }

  conditions = conditions_for(privilege, club)
  conditions.map(it => first_day_short(it, flights, today)).min() else panic("it has a condition")
}

// Returns a condition's count on each day of a span.
pub fn daily_counts(condition: Condition, flights: [Flight], span: Span) -> List<Int> {
  claim result.size == span.size()
  claim every i, count in result { count == counted(condition, flights, span.first + i) }

  var counts = List<Int>(), count = 0
  for at, change in daily_changes(credits(condition, flights, span.first), span) {
    invariant count == if at == 0 { 0 } else { counted(condition, flights, span.first + at - 1) }

    count += change
    counts.push(count)
  }

  counts
}

// Returns how much the count goes up on each day of a span, starting from nothing.
fn daily_changes(current: [Credit], span: Span) -> List<Int> {
  claim result.size == span.size()
  claim every i, change in result { change == rise(current, span.first, i) }

  var changes = List.filled(span.size(), 0)
  for credit in current {
    start = max(credit.flown, span.first)
    if start > span.last or credit.drop_day <= start { continue }
    changes[start - span.first] += credit.worth
    if credit.drop_day <= span.last { changes[credit.drop_day - span.first] -= credit.worth }
  }

  changes
}

spec fn rise(current: [Credit], first: Day, i: Int) -> Int {
  current.sum(it => it.on(first + i))
    - if i == 0 { 0 } else { current.sum(it => it.on(first + i - 1)) }
}

// Returns whether a privilege holds on each day of a span.
fn daily_standing(
  privilege: Privilege,
  club: [Privilege],
  flights: [Flight],
  span: Span,
) -> List<Bool> {
  claim result.size == span.size()
  claim every i, is_held in result { is_held == holds(privilege, club, flights, span.first + i) }

  conditions = conditions_for(privilege, club)
  var standing = List.filled(span.size(), true)
  for at, condition in conditions {
    // A day is still marked if it meets every condition so far.
    invariant every i, is_held in standing {
      is_held == every earlier in 0..at { is_met(conditions[earlier], flights, span.first + i) }
    }

    counts = daily_counts(condition, flights, span)
    standing = List.filled_by(span.size(), i => standing[i] and counts[i] >= condition.amount)
  }

  standing
}

// Returns the stretches of a span when a privilege holds. These are its bars on the chart.
pub fn spans_held(
  privilege: Privilege,
  club: [Privilege],
  flights: [Flight],
  within: Span,
) -> List<Span> {
  claim are_apart(result)
  claim every day: Int {
    covers(result, day) == (within.has(day) and holds(privilege, club, flights, day))
  }

  runs(daily_standing(privilege, club, flights, within), within)
}

// Returns the stretches of a span when a privilege doesn't hold.
pub fn spans_lapsed(
  privilege: Privilege,
  club: [Privilege],
  flights: [Flight],
  within: Span,
) -> List<Span> {
  claim are_apart(result)
  claim every day: Int {
    covers(result, day) == (within.has(day) and not holds(privilege, club, flights, day))
  }

  runs(daily_standing(privilege, club, flights, within).map(is_held => not is_held), within)
}

// Returns the first day of a span when a privilege holds with some flights, and not with others.
pub fn first_day_lost(
  privileges: [Privilege],
  club: [Privilege],
  before: [Flight],
  after: [Flight],
  within: Span,
) -> Day? {
  claim if result is some(day) {
    within.has(day) and is_lost(privileges, club, before, after, day)
  }

  claim every day in within.first..=within.last {
    if is_lost(privileges, club, before, after, day) { result is some(first) and first <= day }
  }

  var first: Day? = none
  for privilege in privileges {
    days = Span { first: within.first, last: first else within.last }
    held = daily_standing(privilege, club, before, days)
    kept = daily_standing(privilege, club, after, days)
    for i in 0..days.size() {
      if held[i] and not kept[i] {
        first = days.first + i
        break
      }
    }
  }

  first
}

pub spec fn is_lost(
  privileges: [Privilege],
  club: [Privilege],
  before: [Flight],
  after: [Flight],
  day: Int,
) -> Bool {
  any privilege in privileges {
    holds(privilege, club, before, day) and not holds(privilege, club, after, day)
  }
}
