import ./fixtures { day, span }

test "the season is the one that's under way, or else the next" {
  summer = Season { opens: 4, closes: 10 }
  expect summer.around(day("2027-01-08")) == span("2027-04-01", "2027-10-31")
  expect summer.around(day("2027-10-31")) == span("2027-04-01", "2027-10-31")
  expect summer.around(day("2027-11-01")) == span("2028-04-01", "2028-10-31")
}

test "a season can run over the new year, or last a single month" {
  expect Season { opens: 10, closes: 2 }.around(day("2028-01-08"))
    == span("2027-10-01", "2028-02-29")
  expect Season { opens: 6, closes: 6 }.around(day("2027-07-01"))
    == span("2028-06-01", "2028-06-30")
}

test "her flying days follow the calendar's weekdays" (when: Day) {
  expect Habits {}.flies_on(when) == (date_of(when).weekday() >= 6)
}
