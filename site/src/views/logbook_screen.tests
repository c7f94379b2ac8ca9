import test_tabs { css, open_tab }
import ../pages { log_flight, open_with, totals, verdicts }
import ../rules/fixtures { flown }

with test_tabs

test "the logbook lists her flights newest first, under their totals" {
  tab = open_with()
  expect totals(tab) == [
    "All flights 2 h 15 min 4 launches",
    "Solo 1 h 55 min 3 launches",
    "With instructor 20 min 1 launch",
    "Winch 35 min 3 launches",
    "Aerotow 1 h 40 min 1 launch",
  ]
  expect tab.texts(css("tbody tr")) == [
    "Feb 13, 2027 8 min Winch Solo",
    "Jan 30, 2027 20 min Winch With instructor",
    "Dec 20, 2026 7 min Winch Solo",
    "Aug 15, 2026 1 h 40 min Aerotow Solo",
  ]
}

test "an empty logbook says what to do" {
  tab = open_with(flights: [])
  expect totals(tab)[0] == "All flights 0 min 0 launches"
  expect tab.has_text(css("main"), "No flights yet.")
}

test "a correction starts from the flight as it is, and takes its place" {
  tab = open_with()
  tab.click("Logbook")
  tab.click("Correct the flight of 20 min on Jan 30")
  expect tab.value(css("dialog [type=date]")) == "2027-01-30"
    and tab.is_checked("An instructor was aboard")
  tab.click("An instructor was aboard")
  tab.click("Save")
  expect totals(tab)[..2] == ["All flights 2 h 15 min 4 launches", "Solo 2 h 15 min 4 launches"]
  tab.click("Outlook")
  expect verdicts(tab)[1] == "Lapses Apr 30, in 60 days"
}

test "a correction that's abandoned changes nothing" {
  tab = open_with()
  tab.click("Logbook")
  tab.click("Correct the flight of 1 h 40 min on Aug 15, 2026")
  expect tab.value(css("#flight-length")) == "1:40"
  tab.type(css("#flight-length"), "5")
  tab.press("escape")
  expect totals(tab)[0] == "All flights 2 h 15 min 4 launches"
}

test "a deleted flight comes back with Undo, even from another screen" {
  tab = open_with()
  before = verdicts(tab)
  tab.click("Logbook")
  tab.click("Delete the flight of 8 min on Feb 13")
  expect totals(tab)[0] == "All flights 2 h 7 min 3 launches"
  tab.click("Outlook")
  expect verdicts(tab) == ["Lapses Mar 20, in 19 days", "Not current", "Lapsed on Feb 15"]
  tab.click("Undo")
  expect verdicts(tab) == before
}

test "a sample flight is still a sample after it's corrected" {
  tab = open_tab("/")
  tab.click("Logbook")
  tab.click("Correct the flight of 22 min on Feb 20")
  tab.click("Save")
  tab.click("Remove the sample flights")
  expect totals(tab)[0] == "All flights 0 min 0 launches"
}

test "she's warned before she types her own flight over a sample one, and only then" {
  tab = open_tab("/")
  tab.click("Logbook")
  tab.click("Correct the flight of 22 min on Feb 20")
  expect tab.has_text(css("dialog .warning"), "This stays a sample flight")
  tab.press("escape")
  log_flight(tab, "2027-03-01", "33")
  tab.click("Correct the flight of 33 min on Mar 1")
  expect tab.count(css("dialog .warning")) == 0
}

test "a correction keeps the launch and the note that it doesn't touch" {
  tab = open_tab("/")
  tab.click("Logbook")
  tab.click("Correct the flight of 1 h 58 min on Nov 28, 2026")
  tab.type(css("#flight-length"), "2h")
  tab.click("Save")
  expect tab.texts(css("tbody tr", showing: "Nov 28"))
    == ["Nov 28, 2026 2 h Aerotow Solo Sample Wave to 9,000 ft"]
}

test "a sample flight that's being corrected doesn't turn real if another tab removes the sample" {
  (first, second) = (open_tab("/"), open_tab("/"))
  first.click("Logbook")
  first.click("Correct the flight of 22 min on Feb 20")
  second.click("Remove the sample flights")
  first.click("Save")
  expect first.texts(css("tbody tr"))
    == ["Feb 20, 2027 22 min Winch Solo Sample Last launch of the day"]
}

test "if the clock has gone back, a flight is listed, but counts nowhere until its day" {
  tab = open_with(flights: [flown("2027-03-02", launch: :aerotow), flown("2027-02-01", minutes: 7)])
  expect tab.count(css(".bar.flown")) == 0 and tab.count(css(".stick.flown")) == 1
  expect totals(tab) == [
    "All flights 7 min 1 launch",
    "Solo 7 min 1 launch",
    "With instructor 0 min 0 launches",
    "Winch 7 min 1 launch",
  ]
  expect tab.texts(css("tbody tr"))[0]
    == "Mar 2, 2027 10 min Aerotow Solo Not counted until its day"
}

test "Undo doesn't wipe out a correction that another tab has saved since" {
  (first, second) = (open_with(), open_tab("/"))
  for tab in [first, second] { tab.click("Logbook") }
  second.click("Correct the flight of 8 min on Feb 13")
  first.click("Delete the flight of 8 min on Feb 13")
  second.type(css("#flight-length"), "80")
  second.click("Save")
  first.click("Undo")
  expect second.texts(css("tbody tr", showing: "Feb 13")) == ["Feb 13, 2027 1 h 20 min Winch Solo"]
}
