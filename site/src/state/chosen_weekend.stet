// The weekend that she's asking about, and what it would take.
import ../rules/calendar { Day, Span }
import ../rules/fallback { planned_days }
import ../rules/plan { Goal, Pilot }
import ../rules/weather { course_for }
import ../rules/weekend { next_weekend }
import ./clock
import ./outlook
import ./saved

// These are all of the weekends on the chart that are still to come.
pub live choices = List.filled_by(
  (outlook.chart.last - next_weekend(clock.today).last) / 7 + 1,
  week => next_weekend(clock.today + 7 * week),
)

// Until she chooses, it's the season's first weekend that leaves time to prepare.
pub live days = nearest(
  saved.weekend.saturday else next_weekend(max(outlook.season.first, clock.today + 7)).first,
  @choices,
)

pub live wanted = saved.privileges.filter(it => not saved.weekend.unwanted.has(it.id))

// Flights that are pencilled for the weekend or later are no help beforehand.
live pilot = Pilot {
  ..outlook.pilot,
  intended: outlook.intended.filter(it => it.day < @days.first),
}

live goal = Goal { privileges: @wanted, days: @days, fly_by: @days.first - 1 }
pub live course = course_for(@pilot, @goal)
pub live planned = planned_days(@course)

// Returns the weekend whose Saturday is nearest.
fn nearest(day: Day, weekends: [Span]) -> Span {
  weekends.min_by(it => (it.first - day).abs()) else panic("the chart has weekends")
}

pub fn choose(day: Day) { saved.choose_weekend(nearest(day, @choices).first) }

// The weekend that's shown becomes her choice, so that it doesn't move on as it draws near.
pub fn keep() { choose(@days.first) }

pub fn set_wanted(id: Int, is_wanted: Bool) {
  keep()
  saved.set_wanted(id, is_wanted)
}
