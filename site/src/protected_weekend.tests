// A pencilled day's advice protects the chosen weekend, as well as the season.
import test_tabs { BrowserTab, css, open_tab, role, wait }
import ./pages { fallbacks, open_solo, open_with, verdicts }
import ./rules/fixtures { flown, only_solo, the_nine }

with test_tabs

fn advice(tab: BrowserTab) -> List<Text> { fallbacks(tab, ".pencil-card") }

fn toggle_solo(tab: BrowserTab) { tab.click(css(".needs label", text: "Solo")) }

test "a day that's pencilled in for a weekend has no fallback after it" {
  tab = open_with(privileges: only_solo, flights: [])
  tab.type("Weekend", "Mar 13 – Mar 14")
  tab.click("Pencil in for this weekend")
  expect tab.texts(css(".pencil-card .trip"))
    == ["Sun, Mar 7 1 winch launch with an instructor, 10 min"; 3]
  expect advice(tab) == ["No fallback for Mar 7"]
  tab.reload()
  expect advice(tab) == ["No fallback for Mar 7"]

  tab.type("Weekend", "Mar 20 – Mar 21")
  expect advice(tab) == ["Fallback for Mar 7: Sun, Mar 14"]
  toggle_solo(tab)
  expect advice(tab) == ["Fallback for Mar 7: Sun, Mar 28"]
  tab.reload()
  expect advice(tab) == ["Fallback for Mar 7: Sun, Mar 28"]
}

test "she can't do without the day for a weekend that's after the season" {
  tab = open_solo()
  tab.type("Weekend", "Nov 13 – Nov 14")
  tab.click("Pencil in for this weekend")
  expect advice(tab) == ["No fallback for Nov 7"]
  tab.click("Later weekend")
  expect advice(tab) == ["Fallback for Nov 7: Sun, Nov 14"]
}

test "days that the weekend doesn't need keep the season's fallbacks" {
  tab = open_solo(pencilled: the_nine)
  tab.type("Weekend", "Apr 24 – Apr 25")
  expect advice(tab) == [
    "Fallback for Apr 18: Sun, May 2",
    "Fallback for Jun 27: Sun, Jul 11",
    "Fallback for Sep 5: Sun, Sep 19",
  ]
}

test "flights that the weekend needs can't be put off to that weekend itself" {
  tab = open_with(
    privileges: only_solo,
    flights: [],
    pencilled: [flown("2027-03-06", role: :dual); 3],
  )
  tab.type("Weekend", "Mar 13 – Mar 14")
  expect advice(tab) == ["Fallback for Mar 6: Sun, Mar 7"]
}

fn protected(tab: BrowserTab) -> List<Text> { tab.texts(css(".pencil-card .protected")) }

fn naming(weekend: Str) -> List<Text> {
  [
    "The advice for each day protects the season and the weekend of {weekend}, but no other weekend.",
  ]
}

// Returns a new tab, some days later.
fn come_back(tab: BrowserTab, days: Int) -> BrowserTab {
  tab.close()
  wait(days * 24h)
  open_tab("/")
}

test "pencilling in for the weekend that's offered chooses it, so it stays as it draws near" {
  tab = open_with(privileges: only_solo, flights: [])
  expect protected(tab) == []
  tab.click("Pencil in for this weekend")
  expect protected(tab) == naming("Apr 3 – Apr 4")

  // By March 28, the weekend on offer would be April 10.
  expect protected(come_back(tab, 27)) == naming("Apr 3 – Apr 4")
}

test "her choice and its ticks last until the weekend has gone by, and then both are forgotten" {
  first = open_solo(pencilled: the_nine)
  first.type("Weekend", "Mar 13 – Mar 14")
  toggle_solo(first)
  saturday = come_back(first, 12)
  expect protected(saturday) == naming("Mar 13 – Mar 14") and saturday.count(css(".unwanted")) == 1

  monday = come_back(saturday, 2)
  expect protected(monday) == naming("Apr 3 – Apr 4") and monday.count(css(".unwanted")) == 0
  monday.click("Later weekend")
  expect protected(monday) == naming("Apr 10 – Apr 11") and monday.count(css(".unwanted")) == 0
}

test "two tabs share the chosen weekend, and keep each other's ticks" {
  (first, second) = (open_with(pencilled: [flown("2027-03-13")]), open_tab("/"))
  first.type("Weekend", "May 1 – May 2")
  first.click(css(".needs label", text: "Towing"))
  toggle_solo(second)
  for tab in [first, second] {
    expect protected(tab) == naming("May 1 – May 2")
    expect tab.texts(css(".unwanted label")) == ["Solo", "Towing"]
  }
}

test "a saved choice that can't be read is forgotten with no warning, and she can choose again" {
  tab = open_solo(pencilled: the_nine)
  tab.type("Weekend", "May 15 – May 16")
  expect protected(tab) == naming("May 15 – May 16")
  tab.store(:unsent, "weekend", "nonsense")
  tab.reload()
  expect tab.count(role(:alert)) == 0 and protected(tab) == naming("Apr 3 – Apr 4")
  expect verdicts(tab) == ["Lapses May 7, in 67 days"]

  tab.type("Weekend", "Jun 5 – Jun 6")
  tab.reload()
  expect tab.count(role(:alert)) == 0 and protected(tab) == naming("Jun 5 – Jun 6")
}

test "on the chosen weekend's Sunday the page moves on to the next, and keeps her ticks that day" {
  first = open_solo(pencilled: the_nine)
  first.type("Weekend", "Mar 13 – Mar 14")
  toggle_solo(first)
  sunday = come_back(first, 13)
  expect protected(sunday) == naming("Mar 20 – Mar 21")
  expect not sunday.is_checked(css(".needs input"))

  monday = come_back(sunday, 1)
  expect protected(monday) == naming("Apr 3 – Apr 4") and monday.is_checked(css(".needs input"))
}
