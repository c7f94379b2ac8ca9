// Days, runs of days, and the trailing periods that a club's rules are written in.
import time

// A day is a count from January 1, 1970, so that the day after is just `day + 1`.
pub type Day = time.DayNumber

// The calendar runs from the year 0 through 9999.
const first_day: Day = -719_528
const last_day: Day = 2_932_896

pub fn date_of(day: Day) -> time.Date { time.Date.from_day_number(day) }

// Returns 1 for Monday, up to 7 for Sunday. Day 0 was a Thursday.
pub fn weekday(day: Int) -> Int {
  claim if Day.of(day) is some(known) { result == date_of(known).weekday() }

  (day + 3).floor_mod(7) + 1
}

pub fn later(month: time.YearMonth, months: Int) -> time.YearMonth {
  month.plus_months(months) else panic("today is far from the calendar's ends")
}

// A run of days, which includes both of its ends.
pub data Span { first: Day, last: Day } where first <= last

pub fn Span.has(self, day: Int) -> Bool { @first <= day <= @last }

pub fn Span.size(self) -> Int { @last - @first + 1 }

pub fn Span.each_day(self) -> List<Day> { List.filled_by(@size(), i => Day(@first + i)) }

pub spec fn covers(spans: [Span], day: Int) -> Bool {
  any span in spans { span.has(day) }
}

// The spans are in order, with a day or more between each and the next.
pub spec fn are_apart(spans: [Span]) -> Bool {
  every later in 0..spans.size {
    every earlier in 0..later { spans[earlier].last + 1 < spans[later].first }
  }
}

// Joins the days that are marked into spans. `marks` has an item for each day of `within`.
pub fn runs(marks: [Bool], within: Span) -> List<Span> {
  require marks.size == within.size()
  claim are_apart(result)
  claim every day: Int {
    covers(result, day) == (within.has(day) and marks[day - within.first])
  }

  var spans = List<Span>()
  for i, is_marked in marks {
    if not is_marked { continue }
    day = within.first + i
    if spans.last() is some(latest) and latest.last == day - 1 {
      spans[spans.size - 1].last = day
    } else {
      spans.push(Span { first: day, last: day })
    }
  }

  spans
}

pub table Unit | singular: Str | longest: Int {
  days         | "day"         | 3660
  months       | "month"       | 120
}

// How far back a rule looks. The limit of ten years keeps a slip of the keys from freezing the
// page.
pub data Period { length: Int, unit: Unit } where 1 <= length <= unit.longest

// Returns the first day on which a flight no longer counts. The day of the flight is the first day
// of its period, so with 12 months, a flight on March 15 counts through the next March 14.
pub fn Period.drop_day(self, flown: Day) -> Int {
  spec start = date_of(flown)
  spec month_count = start.year * 12 + start.month + @length
  claim if @unit is :days { result == flown + @length }
  claim if @unit is :months and month_count <= 10_000 * 12 {
    Day.of(result) is some(day)
      and date_of(day).year * 12 + date_of(day).month == month_count
      and date_of(day).day
        == min(start.day, time.month_length(date_of(day).year, date_of(day).month))
  }

  match @unit {
    :days => flown + @length
    :months => {
      // The calendar ends with the year 9999, and a flight that would outlast it never drops out.
      end = date_of(flown).plus_months(@length) else return Int.max_value()
      end.day_number()
    }
  }
}

pub proof fn a_later_flight_never_drops_out_sooner(period: Period, earlier: Day, later: Day) {
  require earlier <= later
  claim period.drop_day(earlier) <= period.drop_day(later)
}

// Returns the earliest day on which a flight could be flown, and not have dropped out by `day`.
pub fn Period.reach(self, day: Int) -> Int {
  claim every flown: Day { (flown >= result) == (@drop_day(flown) > day) }

  var low: Int = first_day, high: Int = last_day + 1
  while low < high {
    invariant low == first_day or @drop_day(Day(low - 1)) <= day

    middle = low + (high - low) / 2
    if @drop_day(middle) > day { high = middle } else { low = middle + 1 }
  }

  // The search may halve the days, since flights drop out in the order that they were flown.
  prove every flown: Day { (flown >= low) == (@drop_day(flown) > day) } by {
    if flown >= low {
      a_later_flight_never_drops_out_sooner(self, low, flown)
    } else {
      a_later_flight_never_drops_out_sooner(self, flown, low - 1)
    }
  }

  low
}
