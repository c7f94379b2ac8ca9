// Which of the flights that she has pencilled in can be counted on.
import ./calendar { Day, Span, covers }
import ./days_off { is_off }
import ./flight { Flight }
import ./logbook { Entry }
import ./privilege { Privilege, may_solo }
import ./recency { is_allowed }
import ./solo_order { is_in_order }

// On each day the instructor's flights come first, since they may be what allows the solo ones.
pub fn in_flying_order(entries: [Entry]) -> List<Entry> {
  entries.sorted_by(entry => (entry.flight.day, entry.flight.role is :solo))
}

// A pencilled flight whose day has gone by counts for nothing until she logs it. Nor does one on a
// day off, or a solo flight that she wouldn't be allowed to make, or a lapsed privilege could seem
// to renew itself. Each day's flights are returned in an order that she could fly them in.
pub fn countable(
  pencilled: [Entry],
  privileges: [Privilege],
  flown: [Flight],
  days_off: [Span],
  today: Day,
) -> List<Entry> {
  claim is_countable(result, privileges, flown, days_off, today)
  claim is_in_order(result.map(it => it.flight), privileges, flown)
  claim every entry in result { not covers(days_off, entry.flight.day) }

  // Nothing is made up, or counted twice.
  claim every entry: Entry {
    result.count(it => it == entry) <= pencilled.count(it => it == entry)
  }

  // And a flight is left out only if she couldn't fly it even after all those that are counted.
  claim every entry in pencilled {
    result.has(entry) or not can_follow(entry.flight, result, privileges, flown, days_off, today)
  }

  var kept = List<Entry>(), before: List<Flight> = flown
  var waiting = in_flying_order(pencilled)

  // One solo may allow another that's listed before it, so go round until no more are allowed.
  loop {
    invariant is_countable(kept, privileges, flown, days_off, today)
    invariant before == flown + kept.map(it => it.flight)

    // Each pencilled flight is either kept or still waiting.
    invariant every entry: Entry {
      kept.count(it => it == entry) + waiting.count(it => it == entry)
        == pencilled.count(it => it == entry)
    }

    var left_out = List<Entry>()
    for at, entry in waiting {
      invariant is_countable(kept, privileges, flown, days_off, today)
      invariant before == flown + kept.map(it => it.flight)
      invariant every other: Entry {
        kept.count(it => it == other)
            + left_out.count(it => it == other)
            + waiting[at..].count(it => it == other)
          == pencilled.count(it => it == other)
      }

      invariant left_out.size <= at
      invariant if left_out.size == at {
        every other in left_out {
          not can_follow(other.flight, kept, privileges, flown, days_off, today)
        }
      }

      if entry.flight.day >= today
          and not is_off(entry.flight.day, days_off)
          and is_allowed(entry.flight, privileges, before) {
        kept.push(entry)
        before.push(entry.flight)
      } else {
        left_out.push(entry)
      }
    }

    if left_out.size == waiting.size { return kept }
    waiting = left_out
  }
}

spec fn is_countable(
  entries: [Entry],
  privileges: [Privilege],
  flown: [Flight],
  days_off: [Span],
  today: Day,
) -> Bool {
  every at, entry in entries {
    can_follow(entry.flight, entries[..at], privileges, flown, days_off, today)
  }
}

spec fn can_follow(
  flight: Flight,
  earlier: [Entry],
  privileges: [Privilege],
  flown: [Flight],
  days_off: [Span],
  today: Day,
) -> Bool {
  flight.day >= today
    and not covers(days_off, flight.day)
    and (flight.role is :dual
      or may_solo(privileges, flown + earlier.map(it => it.flight), flight.launch, flight.day))
}
