// Which of the flights that she has pencilled in can be counted on.
import ./calendar { Day }
import ./flight { Flight }
import ./logbook { Entry }
import ./privilege { Privilege, may_solo }
import ./recency { is_allowed }

// On each day the instructor's flights come first, since they may be what allows the solo ones.
pub fn in_flying_order(entries: [Entry]) -> List<Entry> {
  entries.sorted_by(entry => (entry.flight.day, entry.flight.role is :solo))
}

// A pencilled flight whose day has gone by counts for nothing until she logs it. Nor does a solo
// flight that she wouldn't be allowed to make, or a lapsed privilege could seem to renew itself.
pub fn countable(
  pencilled: [Entry],
  privileges: [Privilege],
  flown: [Flight],
  today: Day,
) -> List<Entry> {
  claim is_countable(result, privileges, flown, today)

  var kept = List<Entry>(), before: List<Flight> = flown
  for entry in in_flying_order(pencilled) {
    invariant is_countable(kept, privileges, flown, today)
    invariant before == flown + kept.map(it => it.flight)

    if entry.flight.day >= today and is_allowed(entry.flight, privileges, before) {
      kept.push(entry)
      before.push(entry.flight)
    }
  }

  kept
}

spec fn is_countable(
  entries: [Entry],
  privileges: [Privilege],
  flown: [Flight],
  today: Day,
) -> Bool {
  every at, entry in entries {
    entry.flight.day >= today
      and (entry.flight.role is :dual
        or may_solo(
          privileges,
          flown + entries[..at].map(it => it.flight),
          entry.flight.launch,
          entry.flight.day,
        ))
  }
}
