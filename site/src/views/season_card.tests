import test_tabs { css }
import ../pages { log_flight, open_with, totals }
import ../rules/fixtures { days, flown, hours, launches, months, needing }
import ../rules/habits { Habits, Season }

with test_tabs

// Passengers needs a solo flight in place of each of two, every 90 days, and Solo needs 85 minutes
// before the long flight drops out on August 15.
test "the season's plan lists the flights to make on each day" {
  tab = open_with()
  expect tab.texts(css(".season-card .lead"))
    == ["6 flights on 5 days would keep every privilege from Apr 1 through Oct 31."]
  expect tab.texts(css(".season-card .trip")) == [
    "Sun, Mar 28 1 solo aerotow, 10 min",
    "Sun, May 9 1 solo aerotow, 10 min",
    "Sun, Jun 20 1 solo winch launch, 10 min",
    "Sun, Aug 1 1 solo winch launch, 55 min",
    "Sun, Sep 12 2 solo winch launches, 10 min each",
  ]
  expect totals(tab)[0] == "All flights 2 h 15 min 4 launches"
}

test "there's nothing to plan once she has flown enough" {
  tab = open_with(privileges: [needing([launches(1, days(300))])], flights: [])
  expect tab.texts(css(".season-card .trip")) == ["Sun, Mar 28 1 solo winch launch, 10 min"]
  log_flight(tab, "2027-03-01", "10")
  expect tab.texts(css(".season-card .lead"))
    == ["You need no more flights to keep every privilege from Apr 1 through Oct 31."]
}

test "days that no flight could cover are named" {
  tab = open_with(privileges: [needing([launches(1, days(5))])], flights: [])
  expect tab.has_text(css(".season-card .lead"), "but for the gaps below")
  expect tab.texts(css(".season-card .gaps li"))
    == ["“Privilege 1”, Apr 2, Apr 9, Apr 16, and 28 more"]
}

test "a gap past the first three is counted, even if there's just one" {
  privilege = needing([launches(1, days(5))])
  april = Habits { season: Season { opens: 4, closes: 4 } }
  tab = open_with(
    privileges: [privilege],
    flights: [flown("2027-03-01")],
    pencilled: [flown("2027-04-30")],
    habits: april,
  )
  expect tab.texts(css(".season-card .gaps li"))
    == ["“Privilege 1”, Apr 2, Apr 9, Apr 16, and 1 more"]
}

test "both plans name every privilege that they can't cover" {
  privileges = List.filled_by(5, id => needing([launches(100, days(7))], id: id))
  tab = open_with(privileges: privileges, flights: [])
  expect tab.texts(css(".season-card .gaps li"))
    == privileges.map(it => "“{it.name}”, Apr 1 – Oct 31")
  expect tab.texts(css(".weekend-card .gaps li"))
    == privileges.map(it => "“{it.name}”, Apr 3 – Apr 4")
}

test "she's sent to her instructor only if no dual flight could win solo back" {
  solo = needing([launches(1, days(5), role: :solo)], governs: :all_solo)
  stuck = open_with(privileges: [solo], flights: [])
  expect stuck.has_text(css(".season-card .lead"), "No flights were found")
  expect stuck.has_text(css(".season-card .gaps"), "ask your instructor")
  short_of_days = open_with(privileges: [needing(solo.conditions)], flights: [])
  expect not short_of_days.has_text(css(".season-card .gaps"), "ask your instructor")
}

test "a plan fills a day to 8 hours with a shorter flight" {
  tab = open_with(privileges: [needing([hours(30, months(12))])], flights: [], habits: Habits {
    launches_a_day: 6,
    longest_flight: 300,
  })

  expect tab.texts(css(".season-card .trip")) == [
    "Sat, Mar 20 1 solo winch launch, 1 h 1 solo winch launch, 5 h",
    "Sun, Mar 21 1 solo winch launch, 3 h 1 solo winch launch, 5 h",
    "Sat, Mar 27 1 solo winch launch, 3 h 1 solo winch launch, 5 h",
    "Sun, Mar 28 1 solo winch launch, 3 h 1 solo winch launch, 5 h",
  ]
}

test "a plan spreads 12 hours over days of no more than 8" {
  habits = Habits { longest_flight: 180 }
  tab = open_with(privileges: [needing([hours(12, months(12))])], flights: [], habits: habits)
  expect tab.count(css(".season-card .gaps li")) == 0
  expect tab.texts(css(".season-card .trip")) == [
    "Sat, Mar 27 2 solo winch launches, 3 h each",
    "Sun, Mar 28 2 solo winch launches, 3 h each",
  ]
}
