import ./fixtures { day, days, flown, hours, launches, months, needing, span, today }

const may_day = span("2027-05-01", "2027-05-02")

test "the next weekend is this one until its Saturday is over" {
  expect next_weekend(day("2027-05-01")) == may_day
  expect next_weekend(day("2027-04-25")) == may_day
  expect next_weekend(day("2027-05-02")) == span("2027-05-08", "2027-05-09")
}

test "a flight that drops out on the Sunday has to be replaced" {
  privilege = needing([launches(1, days(90))])
  expect needs(privilege, [flown("2027-02-01")], may_day, [], today).map(it => it.amount) == [1]
  expect needs(privilege, [flown("2027-02-02")], may_day, [], today) == []
}

test "each condition that's short says by how much, and when to fly it" {
  privilege = needing([launches(3, days(30)), launches(1, days(90)), hours(2, months(12))])
  found = needs(privilege, [flown("2027-02-20", minutes: 45)], may_day, [], today)
  expect found.map(it => it.amount) == [3, 75]
  expect found[0].window == span("2027-04-03", "2027-04-30")
  expect found[1].window == span("2027-03-01", "2027-04-30")
}

test "there's no window once the weekend has begun, or if the period is too short to reach Sunday" {
  expect needs(needing([launches(1, days(30))]), [], may_day, [], may_day.first)[0].window is none
  expect needs(needing([launches(1, days(2))]), [], may_day, [], today)[0].window is none
}
