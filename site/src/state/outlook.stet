// What follows from the logbook and the rules. Nothing here is saved.
import ../rules/calendar { Span, date_of, later }
import ../rules/fallback { planned_days }
import ../rules/pencil { countable, in_flying_order }
import ../rules/plan { Goal, Pilot }
import ../rules/standing { standing_of }
import ../rules/weather { course_for }
import ./clock
import ./saved

// The chart runs from two months back to a year ahead, which always takes in the season's end.
live this_month = date_of(clock.today).year_month()
pub live months = later(@this_month, -2).through(later(@this_month, 11))

pub live chart = Span {
  first: @months[0].first_day().day_number(),
  last: @months[@months.size - 1].last_day().day_number(),
}

pub live season = saved.habits.season.around(clock.today)
pub live flown = saved.book.flown(clock.today)

pub live standings =
  saved.privileges.map(it => standing_of(it, saved.privileges, @flown, clock.today, @chart))

pub live days_off = saved.days_off.map(stretch => stretch.days)

// These are the pencilled flights that the plans can count on.
pub live intended_entries =
  countable(saved.book.pencilled, saved.privileges, @flown, @days_off, clock.today)

pub live intended = @intended_entries.map(entry => entry.flight)

// And these are the rest.
pub live uncounted_entries =
  in_flying_order(saved.book.pencilled).filter(it => not @intended_entries.has(it))

pub live pilot = Pilot {
  flown: @flown,
  intended: @intended,
  uncounted: @uncounted_entries.map(entry => entry.flight),
  privileges: saved.privileges,
  habits: saved.habits,
  days_off: @days_off,
  today: clock.today,
}

live goal = Goal {
  privileges: saved.privileges,
  days: Span { first: max(clock.today, @season.first), last: @season.last },
  fly_by: @season.last,
}

pub live course = course_for(@pilot, @goal)
pub live planned = planned_days(@course)
