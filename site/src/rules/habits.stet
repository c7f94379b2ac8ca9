// When and how much she can fly, which bounds what a plan may ask of her.
import locale { Weekday }
import time { Month }
import ./calendar { Day, Span, date_of, later, weekday }
import ./flight { Launch, Minutes }

pub const max_launches_a_day = 12

pub type DailyLaunches = Int where 1 <= it <= max_launches_a_day

pub const max_weeks_in_hand = 4

pub type WeeksInHand = Int where 0 <= it <= max_weeks_in_hand

// A season may run over the new year, as it does south of the equator.
pub data Season { opens: Month = 4, closes: Month = 10 }

pub data Habits {
  season: Season = Season {},
  flying_days: List<Weekday> = [6, 7],
  launches_a_day: DailyLaunches = 4,
  longest_flight: Minutes = 90,
  usual_launch: Launch = :winch,
  weeks_in_hand: WeeksInHand = 0,
}

pub fn Habits.flies_on(self, day: Int) -> Bool {
  claim if Day.of(day) is some(known) { result == @flying_days.has(date_of(known).weekday()) }

  @flying_days.has(weekday(day))
}

// A plan uses a day only within this, counting what's logged or pencilled there.
pub fn Habits.minutes_a_day(self) -> Minutes { max(8 * 60, @longest_flight) }

pub fn Habits.with_flying_day(self, day: Weekday, can_fly: Bool) -> Habits {
  var flying_days = @flying_days.filter(it => it != day)
  if can_fly { flying_days.push(day) }
  Habits { ..self, flying_days }
}

// Returns the season that's under way, or else the next one.
pub fn Season.around(self, today: Day) -> Span {
  this_month = date_of(today).year_month()
  last_month = later(this_month, (@closes - this_month.month).floor_mod(12))
  first_month = later(last_month, -(@closes - @opens).floor_mod(12))
  Span { first: first_month.first_day().day_number(), last: last_month.last_day().day_number() }
}
