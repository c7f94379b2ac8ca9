// No made-up flight counts beside one of her own.
import test_tabs { css, open_tab, role }
import ./pages { fill_flight, log_flight, totals, verdicts }

with test_tabs

const whole_sample = "All flights 16 h 3 min 19 launches"
const just_hers = "All flights 10 min 1 launch"

test "her first flight removes the sample, and Undo doesn't bring any of it back" {
  tab = open_tab("/")
  tab.click("Logbook")
  tab.click("Delete the flight of 22 min on Feb 20")
  log_flight(tab, "2027-03-01", "10")
  expect tab.has_text(css(".toast", showing: "Logged"), "The sample flights have been removed.")
  expect not tab.screen().contains("You now have")
  tab.click("Undo")
  expect totals(tab)[0] == just_hers
  tab.reload()
  expect verdicts(tab) == ["Not current"; 4] and totals(tab)[0] == just_hers
}

test "the message tells what her first flight gives, though the sample gave more" {
  tab = open_tab("/")
  tab.click("Club rules")
  tab.click("Change Fly solo")
  for _ in 0..2 { tab.click("Remove condition 2") }
  tab.type("Amount 1", "1")
  tab.click("Save")
  log_flight(tab, "2027-01-01", "10")
  log_flight(tab, "2026-12-31", "10")
  expect tab.texts(css(".toast")).sorted() == [
    "Logged 10 min on Dec 31, 2026. ×",
    "Logged 10 min on Jan 1. The sample flights have been removed. You now have “Fly solo” through Mar 31. ×",
  ]
}

test "logging a pencilled flight removes the sample, and leaves the rules and the other pencilled" {
  tab = open_tab("/")
  for date in ["2027-03-01", "2027-03-06"] {
    tab.click("Pencil in a flight")
    fill_flight(tab, date, "10")
    tab.click("Save")
  }

  tab.click("Log the 10 min pencilled for Mar 1")
  tab.click("Save")
  expect tab.texts(css(".pencil-card time")) == ["Sat, Mar 6"] and verdicts(tab).size == 4
  expect totals(tab)[0] == just_hers
}

test "a refused flight, pencilling in and correcting a sample flight remove nothing" {
  tab = open_tab("/")
  log_flight(tab, "2027-03-02", "10")
  tab.press("escape")
  tab.click("Pencil in the season")
  tab.click("Logbook")
  tab.click("Correct the flight of 22 min on Feb 20")
  tab.click("Save")
  expect totals(tab)[0] == whole_sample and not tab.has_text(css(".toast"), "removed")
}

test "a sample flight that another tab is correcting doesn't come back beside hers" {
  (first, second) = (open_tab("/"), open_tab("/"))
  first.click("Logbook")
  first.click("Correct the flight of 22 min on Feb 20")
  log_flight(second, "2027-03-01", "10")
  first.click("Save")
  expect totals(second)[0] == just_hers
  expect first.has_text(role(:alert), "The sample flights were removed")
}

test "if Undo brings back a sample flight and then hers, the sample one goes again" {
  (first, second) = (open_tab("/"), open_tab("/"))
  for tab in [first, second] { tab.click("Logbook") }
  first.click("Delete the flight of 22 min on Feb 20")
  log_flight(second, "2027-03-01", "10")
  second.click("Delete the flight of 10 min on Mar 1")
  first.click("Undo")
  second.click("Undo")
  expect totals(first)[0] == just_hers
}

// The page used to save such logbooks. Day 20,870 is February 21, 2027.
const saved_with_both = """
  \{"logged":[
  \{"id":0,"flight":\{"day":20870,"minutes":22,"launch":"winch","role":"solo"},"is_sample":true},
  \{"id":19,"flight":\{"day":20870,"minutes":10,"launch":"winch","role":"solo"}}],
  "pencilled":[\{"id":20,"flight":\{"day":20883,"minutes":10,"launch":"winch","role":"dual"}}],
  "next_id":21}
  """

test "a logbook that was saved with both opens without the sample" {
  tab = open_tab("/")
  tab.store(:unsent, "logbook", saved_with_both)
  tab.reload()
  expect tab.count(role(:alert)) == 0 and tab.texts(css(".pencil-card time")) == ["Sat, Mar 6"]
  expect totals(tab)[0] == just_hers

  // Nor does the sample show again once her flight is gone.
  tab.click("Delete the flight of 10 min on Feb 21")
  expect totals(tab)[0] == "All flights 0 min 0 launches"
}

test "her first flight can take the places of both a pencilled flight and the sample" {
  tab = open_tab("/")
  tab.click("Pencil in a flight")
  fill_flight(tab, "2027-03-01", "20")
  tab.click("Save")
  log_flight(tab, "2027-03-01", "12")
  expect tab.texts(css(".toast", showing: "Logged")) == [
    "Logged 12 min on Mar 1. It takes the place of the 20 min that you had pencilled in. The sample flights have been removed. ×",
  ]
  expect tab.count(css(".pencil-card li")) == 0 and totals(tab)[0] == "All flights 12 min 1 launch"
}
