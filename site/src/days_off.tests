// What days off do to the plans, the pencilled flights and a weekend's needs.
import test_tabs { BrowserTab, css, role }
import ./pages { log_flight, open_solo, take_off, totals, verdicts }
import ./rules/fixtures { flown, the_nine }

with test_tabs

const on_a_day_off = "Not counted, as it’s on a day off."
const not_current = "Not counted, as you wouldn’t be current to fly it solo."

fn dates_and_sorties(tab: BrowserTab, card: Str) -> List<Text> {
  tab.texts(css("{card} .trips time, {card} .sorties > div"))
}

// Returns why pencilled flights aren't counted, and checks that her logged figures haven't moved.
fn reasons(tab: BrowserTab) -> List<Text> {
  expect totals(tab)[0] == "All flights 30 min 3 launches"
  tab.click(role(:tab, "Outlook"))
  expect verdicts(tab) == ["Lapses May 7, in 67 days"] and tab.count(css(".pencil-card li")) == 9
  tab.texts(css(".pencil-card .warning"))
}

test "a flight pencilled on a day off isn't counted, nor are the solos that relied on it" {
  none_count = List.filled(3, Text(on_a_day_off)) + List.filled(6, Text(not_current))
  tab = open_solo(pencilled: the_nine)
  take_off(tab, "2027-04-24", "2027-05-09")
  expect reasons(tab) == []

  tab.click("Club rules")
  tab.click("Change Apr 24 – May 9")
  tab.type("First day", "2027-04-18")
  tab.click("Save")
  expect reasons(tab) == none_count
  expect tab.count(css(".bar.pencilled, .stick.pencilled")) == 0

  tab.click("Club rules")
  tab.click("Delete Apr 18 – May 9")
  expect reasons(tab) == []
  expect tab.has_text(css(".season-card .lead"), "That counts on the 9 flights")
  tab.click("Undo")
  expect reasons(tab) == none_count
}

test "a privilege is still wanted on days off, and a flight that she logs on one counts" {
  tab = open_solo()
  take_off(tab, "2027-03-01", "2027-04-30")
  take_off(tab, "2027-04-20", "2027-05-14")
  for _ in 0..2 {
    expect dates_and_sorties(tab, ".season-card")[..2]
      == ["Sat, May 15", "3 winch launches with an instructor, 10 min each"]
    expect tab.texts(css(".season-card .gaps li")) == ["“Solo”, May 7 – May 14"]
    tab.reload()
  }

  tab.type("Weekend", "May 15 – May 16")
  expect tab.texts(css(".lacking"))
    == ["Needs 3 launches with no day left beforehand that would count"]
  expect dates_and_sorties(tab, ".weekend-card") == []
  for _ in 0..3 { log_flight(tab, "2027-03-01", "10") }
  expect verdicts(tab) == ["Lapses May 30, in 90 days"]
}

test "a weekend's need leaves out days off at either end, and not those between" {
  tab = open_solo()
  take_off(tab, "2027-05-08", "2027-05-14")
  take_off(tab, "2027-04-01", "2027-04-09")
  tab.type("Weekend", "May 15 – May 16")
  expect tab.texts(css(".lacking")) == ["Needs 3 launches by May 7"]
  expect dates_and_sorties(tab, ".weekend-card")
    == ["Sun, May 2", "3 solo winch launches, 10 min each"]
  take_off(tab, "2027-02-01", "2027-03-09")
  expect tab.texts(css(".lacking")) == ["Needs 3 launches flown Mar 10 – May 7"]
}

test "the plan goes round a single day off" {
  tab = open_solo()
  take_off(tab, "2027-05-02", "2027-05-02")
  expect tab.texts(css(".season-card time")) == ["Sat, May 1", "Sun, Jul 25", "Sun, Oct 17"]
  expect tab.count(css(".season-card .gaps")) == 0
}

test "a plan doesn't repeat the flights that are pencilled on a day off" {
  tab = open_solo(pencilled: [flown("2027-05-02"); 3])
  take_off(tab, "2027-05-02", "2027-05-02")
  expect tab.texts(css(".season-card time"))[0] == "Sat, May 1"
}

test "with the whole calendar off, nothing is planned" {
  tab = open_solo()
  take_off(tab, "1000-01-01", "9999-12-31")
  expect dates_and_sorties(tab, ".season-card") == []
  expect tab.texts(css(".season-card .gaps li")) == ["“Solo”, May 7 – Oct 31"]
}
