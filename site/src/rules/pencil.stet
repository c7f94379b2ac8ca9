// Which of the flights that she has pencilled in can be counted on.
import ./calendar { Day }
import ./flight { Flight }
import ./logbook { Entry }
import ./privilege { Privilege, may_solo }
import ./recency { is_allowed }

// On each day the instructor's flights come first, since they may be what allows the solo ones.
pub fn in_flying_order(entries: [Entry]) -> List<Entry> {
  entries.sorted_by(entry => (entry.flight.day, entry.flight.role is :solo))
}

// A pencilled flight whose day has gone by counts for nothing until she logs it. Nor does a solo
// flight that she wouldn't be allowed to make, or a lapsed privilege could seem to renew itself.
pub fn countable(
  pencilled: [Entry],
  privileges: [Privilege],
  flown: [Flight],
  today: Day,
) -> List<Entry> {
  claim is_countable(result, privileges, flown, today)

  // Nothing is made up, or counted twice.
  claim every entry: Entry {
    result.count(it => it == entry) <= pencilled.count(it => it == entry)
  }

  // And nothing that she could surely fly is left out.
  claim every entry in pencilled {
    if is_sure(entry.flight, result, privileges, flown, today) { result.has(entry) }
  }

  var kept = List<Entry>(), before: List<Flight> = flown
  ordered = in_flying_order(pencilled)
  for at, entry in ordered {
    invariant is_countable(kept, privileges, flown, today)
    invariant before == flown + kept.map(it => it.flight)
    invariant every other: Entry {
      kept.count(it => it == other) <= ordered[..at].count(it => it == other)
    }

    invariant every done in ordered[..at] {
      if is_sure(done.flight, kept, privileges, flown, today) { kept.has(done) }
    }

    proof more_flights_allow_no_less(entry.flight, kept, privileges, flown)
    if entry.flight.day >= today and is_allowed(entry.flight, privileges, before) {
      kept.push(entry)
      before.push(entry.flight)
    }
  }

  kept
}

spec fn is_countable(
  entries: [Entry],
  privileges: [Privilege],
  flown: [Flight],
  today: Day,
) -> Bool {
  every at, entry in entries {
    entry.flight.day >= today
      and (entry.flight.role is :dual
        or may_solo(
          privileges,
          flown + entries[..at].map(it => it.flight),
          entry.flight.launch,
          entry.flight.day,
        ))
  }
}

// She could fly it in whatever order she took that day's solo flights.
spec fn is_sure(
  flight: Flight,
  kept: [Entry],
  privileges: [Privilege],
  flown: [Flight],
  today: Day,
) -> Bool {
  flight.day >= today
    and (flight.role is :dual
      or may_solo(privileges, flown + ahead_of(flight, kept), flight.launch, flight.day))
}

spec fn ahead_of(solo: Flight, entries: [Entry]) -> [Flight] {
  entries
    .map(it => it.flight)
    .filter(it => it.day < solo.day or (it.day == solo.day and it.role is :dual))
}

proof fn more_flights_allow_no_less(
  solo: Flight,
  kept: [Entry],
  privileges: [Privilege],
  flown: [Flight],
) {
  claim if may_solo(privileges, flown + ahead_of(solo, kept), solo.launch, solo.day) {
    may_solo(privileges, flown + kept.map(it => it.flight), solo.launch, solo.day)
  }
}
