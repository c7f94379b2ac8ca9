// Days, runs of days, and the trailing periods that a club's rules are written in.
import time

// A day is a count from January 1, 1970, so that the day after is just `day + 1`.
pub type Day = time.DayNumber

pub fn date_of(day: Day) -> time.Date { time.Date.from_day_number(day) }

// A run of days, which includes both of its ends.
pub data Span { first: Day, last: Day } where first <= last

pub fn Span.has(self, day: Int) -> Bool { @first <= day <= @last }

pub fn Span.size(self) -> Int { @last - @first + 1 }

pub table Unit | singular: Str | longest: Int {
  days         | "day"         | 3660
  months       | "month"       | 120
}

// How far back a rule looks. The limit of ten years keeps a slip of the keys from freezing the
// page.
pub data Period { length: Int, unit: Unit } where 1 <= length <= unit.longest

// Returns the first day on which a flight no longer counts. The day of the flight is the first day
// of its period, so with 12 months, a flight on March 15 counts through the next March 14.
pub fn Period.drop_day(self, flown: Day) -> Int {
  claim if @unit is :days { result == flown + @length }

  match @unit {
    :days => flown + @length
    :months => date_of(flown).plus_months(@length)?.day_number() else Int.max_value()
  }
}
