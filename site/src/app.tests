import json
import test_tabs { css, open_blank_tab, open_tab, role }
import ./pages { log_flight, open_with, take_off, totals, verdicts }
import ./rules/fixtures { day, days, flown, hours, launches, months, needing }
import ./rules/flight { Flight }
import ./rules/logbook { Logbook }
import ./rules/sample { sample_club }

with test_tabs

test "the first visit has a sample to look at" {
  tab = open_tab("/")
  expect verdicts(tab).size == 4 and tab.is_visible("You’re current for everything today")
}

test "removing the sample keeps a flight that she has logged herself" {
  tab = open_tab("/")

  // It was logged in another tab, which this one hasn't heard from yet.
  var book = Logbook()
  _ = book.log(flown("2027-03-01", minutes: 20), "", day("2027-03-01"))
  tab.store(:unsent, "logbook", json.encode(book), is_heard: false)
  tab.click("Remove the sample flights")
  tab.reload()
  expect not tab.is_visible("Remove the sample flights")
  expect totals(tab)[0] == "All flights 20 min 1 launch"
}

test "she's told if what was saved can't be read" {
  tab = open_tab("/")
  expect tab.count(role(:alert)) == 0
  tab.store(:unsent, "logbook", "\{\"logged\": 7")
  expect tab.has_text(role(:alert), "couldn’t be read")
}

test "an instructor's logbook of 6,000 flights adds up" {
  set_time_limit(120s)
  flights = List.filled_by(6000, i => Flight {
    day: day("2027-03-01") - i / 2,
    minutes: 5 + i % 50,
    launch: if i % 3 == 0 { :aerotow } else { :winch },
    role: :solo,
  })

  tab = open_with(privileges: sample_club().privileges, flights: flights)
  expect verdicts(tab) == ["Not current"; 4]
  log_flight(tab, "2027-03-01", "60", is_dual: true)
  expect verdicts(tab)[..3]
    == ["Lapses May 30, in 90 days", "Not current", "Lapses May 29, in 89 days"]
  tab.click("Later weekend")
  expect totals(tab)[0] == "All flights 2,951 h 6,001 launches"
}

test "rules that can barely be met don't hang the page" {
  privileges = [
    needing([launches(100, days(90)), hours(100, months(3))], id: 1, governs: :all_solo),
    needing([launches(20, days(60), role: :solo)], id: 2),
    needing([launches(5, days(14), launch: :aerotow)], id: 3),
  ]
  tab = open_with(privileges: privileges, flights: [])
  expect verdicts(tab) == ["Not current"; 3]
  log_flight(tab, "2027-03-01", "60")
  expect tab.has_text(css(".season-card .lead"), "but for the gaps below")
}

test "today is the day where she is, and not the day in Greenwich" {
  tab = open_blank_tab()
  tab.set_time_zone("Pacific/Honolulu")
  tab.visit("/")
  log_flight(tab, "2027-03-01", "10")
  expect tab.has_text(role(:alert), "That day hasn’t come yet")
}

test "clicking and typing at random breaks nothing" {
  set_time_limit(120s)
  tab = open_tab("/")
  tab.run_random_steps(80)
  tab.reload()
  expect tab.count(role(:alert)) == 0
}

test "once the sample flights are gone, she's warned until she changes the example rules" {
  tab = open_tab("/")
  tab.click("Remove the sample flights")
  expect tab.has_text(css(".notice"), "These privileges are only examples.")
  tab.click("See the rules")
  tab.click("Delete Fly cross-country")
  expect tab.count(css(".notice")) == 0
}

test "every screen fits a phone" {
  set_time_limit(120s)
  tab = open_tab("/")
  tab.resize(360, 740)
  tab.click("Pencil in for this weekend")
  take_off(tab, "2027-03-01", "2027-03-27", reason: "Unbrokenly".repeat(9))
  take_off(tab, "2027-03-29", "2027-04-30")
  tab.click("Club rules")
  tab.type("Weeks in hand for weather", "4")
  tab.click("Outlook")
  expect tab.count(css(".season-card .badge")) > 0
  tab.click(css("button.lane-label", showing: "Fly solo"))
  for screen in ["Outlook", "Club rules", "Logbook"] {
    tab.click(role(:tab, screen))
    expect not tab.overflows_horizontally(css("html"))
  }

  buttons = tab.bounding_boxes(css("tbody button"))
  expect not buttons[0].overlaps(buttons[1])
}
