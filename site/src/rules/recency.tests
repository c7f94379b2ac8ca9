import ./fixtures { day, days, flown, hours, launches, months, needing, span, today }

test "a privilege lapses when the oldest flight that it needs drops out" {
  flights = [flown("2027-02-20"), flown("2026-12-10"), flown("2027-01-01"), flown("2027-02-06")]
  three_in_90_days = needing([launches(3, days(90))])
  expect lapse_day(three_in_90_days, [], flights, today) == day("2027-04-01")
  expect meets_own_on(three_in_90_days, flights, day("2027-03-31"))
  expect not meets_own_on(three_in_90_days, flights, day("2027-04-01"))
}

test "the first condition to run short ends the privilege" {
  flights = [flown("2026-04-10", minutes: 110), flown("2027-02-20")]
  (recent, airtime) = (launches(1, days(90)), hours(2, months(12)))
  expect first_day_short(recent, flights, today) == day("2027-05-21")
  expect lapse_day(needing([recent, airtime]), [], flights, today) == day("2027-04-10")
  expect lapse_day(needing([airtime, recent]), [], flights, today) == day("2027-04-10")
}

test "a flight counts only if both its launch and her role match" {
  flights = [
    flown("2027-02-01", minutes: 1, launch: :winch, role: :solo),
    flown("2027-02-01", minutes: 2, launch: :winch, role: :dual),
    flown("2027-02-01", minutes: 4, launch: :aerotow, role: :solo),
    flown("2027-02-01", minutes: 8, launch: :aerotow, role: :dual),
  ]
  expect count_on(hours(1, days(90)), flights, today) == 15
  expect count_on(hours(1, days(90), launch: :winch), flights, today) == 3
  expect count_on(hours(1, days(90), role: :dual), flights, today) == 10
  expect count_on(hours(1, days(90), launch: :aerotow, role: :solo), flights, today) == 4
  expect count_on(launches(1, days(90), launch: :bungee), flights, today) == 0
}

test "flights on the same day drop out together" {
  flights = [flown("2027-02-01"); 3]
  expect lapse_day(needing([launches(1, days(30))]), [], flights, today) == day("2027-03-03")
}

test "neither an empty logbook nor a flight that's still to come makes her current" {
  expect lapse_day(needing([launches(1, days(30))]), [], [], today) == today
  expect lapse_day(needing([launches(1, days(30))]), [], [flown("2027-03-02")], today) == today
}

test "a privilege's bars break where it lapses, and resume with the next flight" {
  flights = [flown("2027-03-20"), flown("2027-02-25"), flown("2027-03-25")]
  (privilege, march) = (needing([launches(1, days(10))]), span("2027-03-01", "2027-03-31"))
  expect spans_held(privilege, [], flights, march)
    == [span("2027-03-01", "2027-03-06"), span("2027-03-20", "2027-03-31")]
  expect spans_lapsed(privilege, [], flights, march) == [span("2027-03-07", "2027-03-19")]
}

test "the count steps up on the day of a flight, and down on its drop day" {
  flights = [flown("2027-02-28", minutes: 20), flown("2027-03-02", minutes: 45)]
  expect daily_counts(hours(1, days(3)), flights, span("2027-03-01", "2027-03-05"))
    == [20, 65, 45, 45, 0]
}
