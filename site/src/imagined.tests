// Nothing that's only imagined moves a figure that she relies on.
import test_tabs { BrowserTab, css }
import ./pages { open_with, small_club, totals }
import ./rules/fixtures { flown, span }
import ./rules/flight { Flight }
import ./rules/habits { Habits }

with test_tabs

// Reads everything that's meant to follow from logged flights alone, with each privilege open.
fn logged_figures(tab: BrowserTab) -> List<Text> {
  for privilege in small_club { tab.click(css("button.lane-label", showing: privilege.name)) }

  var figures = List<Text>()
  for part in [
    ".headline",
    ".privilege .verdict",
    ".condition .lane-label",
    "[data-status=lapsed].privilege strong, [data-status=lapsed].condition .lane-label",
    "[data-status=closing].privilege strong, [data-status=closing].condition .lane-label",
    ".weekend-card .needs > li",
  ] {
    texts = tab.texts(css(part))
    expect not texts.is_empty()
    figures.push(texts.join(" | "))
  }

  figures.push("{tab.count(css(".bar.flown"))} bars, {tab.count(css(".stick.flown"))} sticks")
  figures.append(totals(tab))
  figures + tab.texts(css("tbody tr"))
}

// Each of these, if it were logged, would move every privilege and every condition.
const long_tows: List<Flight> = [
  flown("2027-02-28", minutes: 200, launch: :aerotow),
  flown("2027-03-01", minutes: 200, launch: :aerotow),
  flown("2027-03-13", minutes: 200, launch: :aerotow),
]

test "flights pencilled for yesterday, today or later move no logged figure" {
  expected = logged_figures(open_with())
  for flight in long_tows {
    expect logged_figures(open_with(pencilled: [flight; 2])) == expected
  }
}

test "the season's plan moves no logged figure, whether it's hidden, shown or pencilled in" {
  expected = logged_figures(open_with())
  for control in ["If you fly the season’s plan", "Pencil in the season"] {
    tab = open_with()
    tab.click(control)
    expect logged_figures(tab) == expected
  }
}

test "days off and weeks in hand move no logged figure, even on days that she has flown" {
  days_off = [
    span("2026-12-01", "2027-02-28"), span("2027-03-10", "2027-03-25"),
    span("2027-04-20", "2027-05-10"),
  ]
  expect logged_figures(open_with(habits: Habits { weeks_in_hand: 3 }, days_off: days_off))
    == logged_figures(open_with())
}

test "the gains from logging a flight are told without the pencilled ones" {
  tab = open_with(pencilled: long_tows)
  pages.log_flight(tab, "2027-02-27", "5", launch: "Aerotow")
  expect tab.has_text(
    css(".toast"),
    "You now have “Solo” through May 13, “Passengers” through May 13, and “Towing” through May 13.",
  )
}

test "pencilled flights alone leave her with an empty logbook and no privilege" {
  tab = open_with(flights: [], pencilled: [flown("2027-03-01", minutes: 120, role: :dual); 2])
  expect tab.texts(css("h1")) == ["Log your recent flights to begin"]
  expect pages.verdicts(tab) == ["Not current"; 3] and tab.count(css(".bar.pencilled")) == 1
}
