import test_tabs { css, open_tab, role }
import ../pages { clock_at, fill_flight, log_flight, open_with, small_club, verdicts }
import ../rules/fixtures { flown, only_solo }

with test_tabs

test "a logged flight moves the lapses that it counts toward, and is still there after a reload" {
  tab = open_with()
  log_flight(tab, "2027-02-27", "1:05", launch: "Aerotow")
  expect tab.has_text(
    css(".toast"),
    "Logged 1 h 5 min on Feb 27. You now have “Solo” through May 13, “Passengers” through May 13, and “Towing” through May 13.",
  )
  tab.reload()
  expect verdicts(tab) == ["Lapses May 14, in 74 days"; 3]
}

test "a flight with an instructor is no help toward a rule for solo flights" {
  tab = open_with()
  tab.click("Log a flight")
  tab.type("Length", "9")
  tab.click("An instructor was aboard")
  tab.press_in("Length", "enter")
  expect verdicts(tab)
    == ["Lapses May 14, in 74 days", "Lapses Mar 20, in 19 days", "Lapsed on Feb 15"]
}

test "a missing date, an unclear length and a day that hasn't come are each refused" {
  tab = open_with()
  before = verdicts(tab)
  log_flight(tab, "", "10")
  expect tab.has_text(role(:alert), "Enter the date")
  fill_flight(tab, "2027-03-01", "1.5")
  tab.click("Save")
  expect tab.has_text(role(:alert), "Enter the length")
  fill_flight(tab, "2027-03-02", "10")
  tab.click("Save")
  expect tab.has_text(role(:alert), "That day hasn’t come yet")
  tab.press("escape")
  expect verdicts(tab) == before and tab.count(role(:dialog)) == 0
}

test "adding another keeps the day and the launch, and a second press doesn't log it again" {
  tab = open_with(privileges: small_club[1..2], flights: [])
  tab.click("Log a flight")
  fill_flight(tab, "2027-02-27", "12", launch: "Aerotow")
  tab.click("Save and add another")
  expect tab.value("Date") == "2027-02-27"
    and tab.value("Launch") == "aerotow"
    and tab.is_focused("Length")
  tab.click("Save and add another")
  expect verdicts(tab) == ["Not current"]
  tab.type("Length", "15")
  tab.click("Save")
  expect verdicts(tab) == ["Lapses May 28, in 88 days"]
}

test "two tabs with the form open both get their flights logged" {
  first = open_with(flights: [])
  second = open_tab("/")
  for tab in [first, second] {
    tab.click("Log a flight")
    tab.type("Length", "60")
  }

  for tab in [first, second] { tab.click("Save") }
  for tab in [first, second] { expect verdicts(tab)[0] == "Lapses May 30, in 90 days" }
}

test "she's told if the browser has no room to save a flight" {
  tab = open_with()
  tab.set_storage_full(true)
  log_flight(tab, "2027-02-27", "30")
  expect tab.is_visible("Your changes couldn't be saved on this device.")
}

test "a flight that she logs takes the place of one that's pencilled, and a correction doesn't"
    with Clock = clock_at("2027-03-06T09:00:00Z") {
  tab = open_with(
    privileges: only_solo,
    flights: [],
    pencilled: [flown("2027-03-06", role: :dual); 2],
  )
  log_flight(tab, "2027-03-06", "7", is_dual: true)
  expect tab.count(css(".pencil-card li")) == 1
  expect tab.has_text(
    css(".toast"),
    "Logged 7 min on Mar 6. It takes the place of the 10 min that you had pencilled in.",
  )
  expect tab.texts(css(".weekend-card .trip"))
    == ["Sun, Mar 28 1 winch launch with an instructor, 10 min"]

  log_flight(tab, "2027-03-06", "20", launch: "Aerotow", is_dual: true)
  expect tab.texts(css(".toast", showing: "20 min")).map(it => it.contains("pencilled")) == [false]
  tab.click("Logbook")
  tab.click("Correct the flight of 7 min on Mar 6")
  tab.type("Length", "10")
  tab.click("Save")
  tab.click("Delete the flight of 10 min on Mar 6")
  tab.click("Undo")
  expect tab.count(css("tbody tr")) == 2
  tab.click("Outlook")
  expect tab.count(css(".pencil-card li")) == 1
}

test "a pencilled flight's own Log button rubs out only that one" {
  tab = open_with(pencilled: [flown("2027-03-01"), flown("2027-03-01", minutes: 30)])
  tab.click("Log the 30 min pencilled for Mar 1")
  tab.type("Length", "10")
  tab.click("Save")
  expect tab.texts(css(".pencil-card .trip")) == ["Mon, Mar 1 1 solo winch launch, 10 min Log"]
}

test "each of a day's flights says whose place it takes, which is one as long or else the first" {
  tab = open_with(
    privileges: only_solo,
    flights: [],
    pencilled: [30, 10, 20].map(minutes => flown("2027-03-01", minutes: minutes, role: :dual)),
  )
  tab.click("Log a flight")
  tab.click("An instructor was aboard")
  for (length, news) in [
    ("20", "It takes the place of the 20 min that you had pencilled in."),
    ("8", "It takes the place of the 30 min that you had pencilled in."),
    (
      "9",
      "It takes the place of the 10 min that you had pencilled in. You now have “Solo” through May 29.",
    ),
  ] {
    tab.type("Length", length)
    tab.click("Save and add another")
    expect tab.texts(css(".toast", showing: "Logged {length} min"))
      == ["Logged {length} min on Mar 1. {news} ×"]
  }

  expect tab.count(css(".pencil-card li")) == 0
}
