import ./fixtures { day, days, months }

test "a period of days begins with the day of the flight" {
  expect days(1).drop_day(day("2027-03-01")) == day("2027-03-02")
  expect days(90).drop_day(day("2027-01-01")) == day("2027-04-01")
}

test "a period of months follows the calendar" {
  expect months(12).drop_day(day("2027-03-15")) == day("2028-03-15")
  expect months(1).drop_day(day("2027-02-01")) == day("2027-03-01")
}

test "a period that ends in a shorter month never runs over into the next" {
  expect months(6).drop_day(day("2026-08-31")) == day("2027-02-28")
  expect months(12).drop_day(day("2028-02-29")) == day("2029-02-28")
}

test "every flight counts on the day that it's flown" (period: Period, flown: Day) {
  expect period.drop_day(flown) > flown
}
