// What she must fly before a weekend to hold her privileges on both of its days.
import ./calendar { Day, Span, a_later_flight_never_drops_out_sooner, covers, date_of, weekday }
import ./days_off { is_off }
import ./flight { Flight }
import ./privilege { Condition, Privilege, counted, credit, holds, is_met, meets_own }
import ./recency { count_on, meets_own_on }

const saturday = 6

// Returns the weekend that starts today, or else the next one.
pub fn next_weekend(today: Day) -> Span {
  claim date_of(result.first).weekday() == 6 and result.last == result.first + 1
  claim today <= result.first < today + 7

  first = today + (saturday - weekday(today)).floor_mod(7)
  Span { first, last: first + 1 }
}

// The launches or minutes that a condition lacks, and the days on which flying them would count for
// the whole weekend. Days off at either end are left out. There may be no such day, as when the
// weekend has begun.
pub data Need { condition: Condition, amount: Int, window: Span? }

// A privilege's own short conditions, and the solo privileges that it needs and that won't hold.
pub data Shortfall { needs: List<Need>, solo: List<Privilege> }

pub fn Shortfall.is_empty(self) -> Bool { @needs.is_empty() and @solo.is_empty() }

pub fn shortfall(
  privilege: Privilege,
  club: [Privilege],
  flights: [Flight],
  weekend: Span,
  days_off: [Span],
  today: Day,
) -> Shortfall {
  require weekend.last == weekend.first + 1
  claim result.is_empty() == holds_both_days(privilege, club, flights, weekend)
  claim if needs(privilege, flights, weekend, days_off, today) returns own { result.needs == own }
  claim result.solo == club.filter(
    it => privilege.governs != :all_solo
      and it.governs == :all_solo
      and not holds_both_days(it, club, flights, weekend)
  )

  Shortfall {
    needs: needs(privilege, flights, weekend, days_off, today),
    solo: club.filter(
      it => privilege.needs(it)
        and not (meets_own_on(it, flights, weekend.first)
          and meets_own_on(it, flights, weekend.last))
    ),
  }
}

spec fn holds_both_days(
  privilege: Privilege,
  club: [Privilege],
  flights: [Flight],
  weekend: Span,
) -> Bool {
  holds(privilege, club, flights, weekend.first) and holds(privilege, club, flights, weekend.last)
}

fn needs(
  privilege: Privilege,
  flights: [Flight],
  weekend: Span,
  days_off: [Span],
  today: Day,
) -> List<Need> {
  require weekend.last == weekend.first + 1
  claim result.is_empty()
    == (meets_own(privilege, flights, weekend.first)
      and meets_own(privilege, flights, weekend.last))
  claim every condition in privilege.conditions {
    lacking(condition, flights, weekend) <= 0 or any need in result { need.condition == condition }
  }

  claim every need in result { is_right(need, flights, weekend, today) }

  // Nothing else is listed, and no day that would do is left out of a window.
  claim result.map(need => need.condition)
    == privilege.conditions.filter(it => lacking(it, flights, weekend) > 0)
  claim every need in result {
    has_every_day(need.window, need.condition, weekend, days_off, today)
  }

  claim every need in result { has_free_ends(need.window, days_off) }

  var found = List<Need>()
  for condition in privilege.conditions {
    lowest =
      min(count_on(condition, flights, weekend.first), count_on(condition, flights, weekend.last))
    if lowest < condition.amount {
      found.push(Need {
        condition,
        amount: condition.amount - lowest,
        window: window(condition, weekend, days_off, today),
      })
    }
  }

  found
}

spec fn lacking(condition: Condition, flights: [Flight], weekend: Span) -> Int {
  condition.amount
    - min(counted(condition, flights, weekend.first), counted(condition, flights, weekend.last))
}

spec fn is_right(need: Need, flights: [Flight], weekend: Span, today: Day) -> Bool {
  need.amount == lacking(need.condition, flights, weekend)
    and need.amount > 0
    and (if need.window is some(days) { is_in_time(need.condition, days, weekend, today) })
}

spec fn is_in_time(condition: Condition, days: Span, weekend: Span, today: Day) -> Bool {
  today <= days.first
    and days.last < weekend.first
    and every day in days.first..=days.last { condition.period.drop_day(day) > weekend.last }
}

spec fn has_every_day(
  window: Span?,
  condition: Condition,
  weekend: Span,
  days_off: [Span],
  today: Day,
) -> Bool {
  every day in today..weekend.first {
    if condition.period.drop_day(day) > weekend.last and not covers(days_off, day) {
      window is some(days) and days.has(day)
    }
  }
}

spec fn has_free_ends(window: Span?, days_off: [Span]) -> Bool {
  if window is some(days) {
    not covers(days_off, days.first) and not covers(days_off, days.last)
  }
}

fn window(condition: Condition, weekend: Span, days_off: [Span], today: Day) -> Span? {
  claim has_every_day(result, condition, weekend, days_off, today)
    and has_free_ends(result, days_off)
  claim if result is some(days) { is_in_time(condition, days, weekend, today) }

  var first = weekend.first
  while first > today and condition.period.drop_day(first - 1) > weekend.last { first -= 1 }

  // No earlier day would do, since an earlier flight drops out no later.
  prove every day in today..first { condition.period.drop_day(day) <= weekend.last } by {
    // The loop stopped at the day before `first`, which drops out too soon.
    a_later_flight_never_drops_out_sooner(condition.period, day, first - 1)
  }

  var last: Int = weekend.first - 1
  while first <= last and is_off(first, days_off) { first += 1 }
  while first <= last and is_off(last, days_off) { last -= 1 }
  if first > last { none } else { Span { first, last } }
}

// She is never caught out: if she flies what a need asks for within its window, the condition is
// met on both days. And if she flies any less, it isn't.
pub proof fn flying_a_need_is_just_enough(
  need: Need,
  flights: [Flight],
  extra: [Flight],
  weekend: Span,
  today: Day,
) {
  spec condition = need.condition

  require is_right(need, flights, weekend, today)
  require every flight in extra {
    condition.matches(flight) and need.window is some(days) and days.has(flight.day)
  }

  claim (extra.sum(it => condition.worth(it)) >= need.amount)
    == (is_met(condition, flights + extra, weekend.first)
      and is_met(condition, flights + extra, weekend.last))

  // Each extra flight counts in full on the Saturday.
  sum_same(extra, it => condition.worth(it), it => credit(condition, it, weekend.first))

  // And it still does on the Sunday.
  sum_same(extra, it => condition.worth(it), it => credit(condition, it, weekend.last))
}
