// Nothing that needs a solo privilege shows as held while that has lapsed.
import test_tabs { BrowserTab, css, open_tab, wait }
import ./pages { log_flight, open_with, toggle_tick, verdicts }
import ./rules/fixtures { days, flown, launches, months }
import ./rules/flight { Flight }
import ./rules/habits { Habits }
import ./rules/privilege { Privilege }

with test_tabs

const club: List<Privilege> = [
  Privilege {
    id: 1,
    name: "Solo",
    conditions: [launches(3, days(90)), launches(1, months(12), role: :dual)],
    governs: :all_solo,
  },
  Privilege { id: 2, name: "Passengers", conditions: [launches(3, days(90), role: :solo)] },
  Privilege {
    id: 3,
    name: "Aerotow",
    conditions: [launches(1, months(6), launch: :aerotow)],
    governs: :solo_by(:aerotow),
  },
]

// Her annual check runs out on March 14, well before the other flights do.
const flights: List<Flight> = [
  flown("2026-03-14", minutes: 20, role: :dual),
  flown("2027-02-06"),
  flown("2027-02-06"),
  flown("2027-02-06", minutes: 30, launch: :aerotow),
]

fn open_club() -> BrowserTab { open_with(privileges: club, flights: flights) }

test "the other privileges lapse with Solo, and come back with it" {
  tab = open_club()
  expect verdicts(tab) == ["Lapses Mar 14, in 13 days"; 3]
  expect tab.count(css(".privilege[data-status=closing]")) == 3
  expect tab.texts(css(".headline p"))
    == ["Next to lapse: “Solo”, “Passengers”, and “Aerotow”, on Sun, Mar 14."]

  tab.close()
  wait(19 * 24h)
  later = open_tab("/")
  expect verdicts(later) == ["Lapsed on Mar 14"; 3] and later.is_visible("You aren’t current today")

  log_flight(later, "2027-03-20", "10", is_dual: true)
  expect verdicts(later) == ["Lapses May 7, in 48 days"; 3]
  expect later.has_text(
    css(".toast"),
    "You now have “Solo” through May 6, “Passengers” through May 6, and “Aerotow” through May 6.",
  )
}

test "a weekend names the solo privilege that's needed, and plans for it though it's unticked" {
  tab = open_club()
  tab.type("Weekend", "Mar 20 – Mar 21")
  for name in ["Solo", "Aerotow"] { toggle_tick(tab, name) }
  expect tab.texts(css(".needs .lacking"))
    == ["Needs 1 launch with an instructor by Mar 19", "Needs “Solo”", "Needs “Solo”"]
  expect tab.texts(css(".weekend-card .sorties > div"))
    == ["1 winch launch with an instructor, 10 min"]
  expect tab.texts(css(".weekend-card .lead")) == ["1 flight on 1 day would get you ready."]
}

test "a change to a solo privilege reaches the others at once, and leaves their rules alone" {
  tab = open_club()
  tab.click("Club rules")
  tab.click("Change Solo")
  tab.type("Solo flying", "Not needed to fly solo")
  tab.click("Save")
  expect tab.texts(css(".rules li li"))[2..]
    == ["3 solo launches in 90 days", "1 aerotow in 6 months"]
  tab.click("Outlook")
  expect verdicts(tab)
    == ["Lapses Mar 14, in 13 days", "Lapses May 7, in 67 days", "Lapses Aug 6, in 158 days"]
}

test "a privilege that's needed for one launch method holds up no other" {
  tab = open_club()
  tab.click("Logbook")
  tab.click("Correct the flight of 30 min on Feb 6")
  tab.type(css("dialog select"), "Winch")
  tab.click("Save")
  tab.click("Correct the flight of 20 min on Mar 14, 2026")
  tab.type(css("dialog [type=date]"), "2026-09-01")
  tab.click("Save")
  tab.click("Outlook")
  expect verdicts(tab) == ["Lapses May 7, in 67 days", "Lapses May 7, in 67 days", "Not current"]
}

test "a privilege opens on its own conditions, and names the solo privileges that it also needs" {
  check = Privilege { ..club[0], id: 4, name: "Check", conditions: [launches(1, months(24))] }
  tab = open_with(privileges: club + [check], flights: flights)
  for name in ["Solo", "Passengers"] { tab.click(css("button.lane-label", showing: name)) }
  expect tab.texts(css(".condition .lane-label > span, .also-needs")) == [
    "3 launches in 90 days",
    "1 launch with an instructor in 12 months",
    "3 solo launches in 90 days",
    "Also needs “Solo” and “Check”",
  ]
  expect verdicts(tab)[3] == "Lapses Feb 6, 2029, in 708 days"
}

test "if Solo can't be had in time, the gap names the ticked privileges that need it" {
  tab = open_with(privileges: club, flights: flights, habits: Habits { flying_days: [] })
  toggle_tick(tab, "Solo")
  expect tab.texts(css(".weekend-card .gaps li"))
    == ["“Passengers”, Apr 3 – Apr 4", "“Aerotow”, Apr 3 – Apr 4"]
  expect tab.texts(css(".season-card .gaps li")) == club.map(it => "“{it.name}”, Apr 1 – Oct 31")
}
