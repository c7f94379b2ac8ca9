import ./fixtures { day, months, span }

test "the season is the one that's under way, or else the next" {
  summer = Season { opens: 4, closes: 10 }
  expect summer.around(day("2027-01-08")) == span("2027-04-01", "2027-10-31")
  expect summer.around(day("2027-10-31")) == span("2027-04-01", "2027-10-31")
  expect summer.around(day("2027-11-01")) == span("2028-04-01", "2028-10-31")
}

test "a season can run over the new year, or last a single month" {
  expect Season { opens: 10, closes: 2 }.around(day("2028-01-08"))
    == span("2027-10-01", "2028-02-29")
  expect Season { opens: 6, closes: 6 }.around(day("2027-07-01"))
    == span("2028-06-01", "2028-06-30")
}

test "her flying days follow the calendar's weekdays" (when: Day) {
  expect Habits {}.flies_on(when) == (date_of(when).weekday() >= 6)
}

// On the first and last day of each month, for every season that she could set.
test "a season runs from its opening month to its closing month, and is the first not yet over" {
  for opens in 1..=12 {
    for closes in 1..=12 {
      for today in span("2027-12-31", "2028-12-31").each_day() {
        if date_of(today).day != 1 and date_of(today + 1).day != 1 { continue }
        season = Season { opens, closes }.around(today)
        (first, after) = (date_of(season.first), date_of(season.last + 1))
        expect first.month == opens and first.day == 1 and season.size() <= 366
        expect date_of(season.last).month == closes and after.day == 1
        expect today <= season.last and months(12).drop_day(today) > season.last
      }
    }
  }
}
