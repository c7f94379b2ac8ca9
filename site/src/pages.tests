// Opens the page on a small club and logbook, whose figures are easy to work out by hand. A page
// test's clock starts on Monday, March 1, 2027.
import clock { FakeClock }
import json
import test_tabs { BrowserTab, css, open_tab, role }
import time
import ./rules/calendar { Span }
import ./rules/club { Club }
import ./rules/fixtures { days, flown, hours, launches, months, solo_pilot }
import ./rules/flight { Flight }
import ./rules/habits { Habits }
import ./rules/logbook { Logbook }
import ./rules/privilege { Privilege }

// For a test that starts at another time, such as "2027-05-06T23:59:00Z". An open page looks at the
// date every second, so waiting for hours is slow.
pub fn clock_at(moment: Str) -> FakeClock {
  FakeClock { ms: (time.parse(moment) else panic("that's not a time")).ms() }
}

pub const small_club: List<Privilege> = [
  Privilege {
    id: 1,
    name: "Solo",
    conditions: [launches(2, days(90)), hours(2, months(12))],
    governs: :all_solo,
  },
  Privilege { id: 2, name: "Passengers", conditions: [launches(2, days(90), role: :solo)] },
  Privilege { id: 3, name: "Towing", conditions: [launches(1, months(6), launch: :aerotow)] },
]

// Solo lapses with the third of these on April 30, and Passengers with the second on March 20.
// Towing lapsed with the first on February 15.
pub const small_log: List<Flight> = [
  flown("2026-08-15", minutes: 100, launch: :aerotow),
  flown("2026-12-20", minutes: 7),
  flown("2027-01-30", minutes: 20, role: :dual),
  flown("2027-02-13", minutes: 8),
]

pub fn open_with(
  privileges: [Privilege] = small_club,
  flights: [Flight] = small_log,
  pencilled: [Flight] = [],
  habits: Habits = Habits {},
  days_off: [Span] = [],
  browser: Str = "tab",
) -> BrowserTab {
  // Each is entered on its own day. So a test can have a pencilled flight whose day has gone by, or
  // a logged one that's after today, as when the clock has gone back.
  var book = Logbook()
  for flight in flights {
    _ = book.log(flight, "", flight.day) catch _ { panic("a flight's own day has come") }
  }

  for flight in pencilled {
    book.pencil(flight, "", flight.day) catch _ { panic("a flight's own day isn't past") }
  }

  var club = Club { privileges, habits, next_id: 100 }
  for stretch in days_off { club.put_days_off(stretch, "", none) }

  tab = open_tab("/", browser: browser)
  tab.store(:unsent, "logbook", json.encode(book))
  tab.store(:unsent, "club", json.encode(club))
  tab.reload()
  tab
}

// Opens the page for `solo_pilot`, whose one privilege lapses on May 7.
pub fn open_solo(pencilled: [Flight] = []) -> BrowserTab {
  open_with(privileges: solo_pilot.privileges, flights: solo_pilot.flown, pencilled: pencilled)
}

pub fn verdicts(tab: BrowserTab) -> List<Text> { tab.texts(css(".privilege .verdict")) }

pub fn fallbacks(tab: BrowserTab, card: Str) -> List<Text> { tab.texts(css("{card} .fallback")) }

// Ticks or unticks a privilege for the weekend.
pub fn toggle_tick(tab: BrowserTab, name: Str) { tab.click(css(".needs label", text: name)) }

pub fn fill_flight(tab: BrowserTab, date: Str, length: Str, launch: Str = "Winch") {
  tab.type("Date", date)
  tab.type("Length", length)
  tab.type("Launch", launch)
}

pub fn log_flight(
  tab: BrowserTab,
  date: Str,
  length: Str,
  launch: Str = "Winch",
  is_dual: Bool = false,
) {
  tab.click("Log a flight")
  fill_flight(tab, date, length, launch: launch)
  if is_dual { tab.click("An instructor was aboard") }
  tab.click("Save")
}

pub fn fill_days_off(tab: BrowserTab, first: Str, last: Str, reason: Str = "") {
  tab.type("First day", first)
  tab.type("Last day", last)
  tab.type("Reason", reason)
  tab.click("Save")
}

// Adds a stretch of days off, and goes back to the Outlook.
pub fn take_off(tab: BrowserTab, first: Str, last: Str, reason: Str = "") {
  tab.click(role(:tab, "Club rules"))
  tab.click("Add days off")
  fill_days_off(tab, first, last, reason: reason)
  tab.click(role(:tab, "Outlook"))
}

pub fn import_text(tab: BrowserTab, text: Str) {
  tab.click(role(:tab, "Logbook"))
  tab.add_file("flights.csv", "text/csv", text.bytes)
  tab.type(css("input[type=file]"), "flights.csv")
}

pub fn totals(tab: BrowserTab) -> List<Text> {
  tab.click(role(:tab, "Logbook"))
  tab.texts(css(".totals > div"))
}
