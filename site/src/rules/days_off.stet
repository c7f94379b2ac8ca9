// The stretches of days when she can't fly, because she's away or the club is shut.
import ./calendar { Day, Span, covers }

// Stretches may overlap.
pub data DaysOff { key id: Int, days: Span, reason: Text = "" }

pub fn is_off(day: Int, days_off: [Span]) -> Bool {
  claim result == covers(days_off, day)

  days_off.any(days => days.first <= day <= days.last)
}

pub type BadDates = no_first_day | no_last_day | ends_before_it_begins

// Reads the two dates of the form.
pub fn days_between(first: Day?, last: Day?) -> Span {
  claim succeeds == (first is some(from) and last is some(to) and from <= to)
  claim if succeeds { first == some(result.first) and last == some(result.last) }

  from = first else fail BadDates.no_first_day
  to = last else fail BadDates.no_last_day
  if to < from { fail BadDates.ends_before_it_begins }
  Span { first: from, last: to }
}
