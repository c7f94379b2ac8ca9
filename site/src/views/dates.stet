// How days are written. The year is left off when it's this one.
import locale
import ../rules/calendar { Day, Span, date_of }
import ../state/clock

pub fn short(day: Day) -> Text {
  is_this_year = date_of(day).year == date_of(clock.today).year
  locale.date(date_of(day), style: if is_this_year { :month_and_day } else { :medium })
}

pub fn with_weekday(day: Day) -> Text {
  "{locale.date(date_of(day), style: :short_weekday)}, {short(day)}"
}

pub fn range(days: Span) -> Text {
  if days.first == days.last {
    short(days.first)
  } else {
    "{short(days.first)} – {short(days.last)}"
  }
}

pub fn from_now(day: Day) -> Text {
  match day - clock.today {
    0 => "today"
    1 => "tomorrow"
    else => "in {day - clock.today} days"
  }
}
