import ./fixtures { day, days, flown, launches, needing, span }

const flights: List<Flight> = [flown("2027-01-05"), flown("2027-02-10")]

fn lasting(length: Int) -> Standing {
  privilege = needing([launches(1, days(length))], id: length)
  standing_of(privilege, [privilege], flights, day("2027-03-01"), span("2027-01-01", "2027-12-31"))
}

test "a privilege that has lapsed twice gives the later day, and one that holds gives none" {
  expect lasting(10).bars.size == 2 and lasting(10).lapsed_on() == day("2027-02-20")
  expect lasting(19).lapsed_on() == day("2027-03-01")
  expect lasting(20).lapsed_on() is none
}

test "the next to lapse are those that go soonest, together, and haven't gone already" {
  twin = Standing { ..lasting(30), privilege: lasting(31).privilege }
  soonest = next_to_lapse([lasting(90), lasting(30), lasting(10), twin])
  expect soonest.map(it => it.privilege.id) == [30, 31]
  expect next_to_lapse([lasting(10)]) == []
}
