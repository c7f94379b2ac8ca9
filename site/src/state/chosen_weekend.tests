import test_tabs { BrowserTab, css, open_tab, role, wait }
import ../pages { open_solo, open_with, toggle_tick, verdicts }
import ../rules/fixtures { flown, only_solo, the_nine }

with test_tabs

fn protected(tab: BrowserTab) -> List<Text> { tab.texts(css(".pencil-card .protected")) }

fn naming(weekend: Str) -> List<Text> {
  [
    "The advice for each day protects the season and the weekend of {weekend}, but no other weekend.",
  ]
}

// Returns a new tab, some days later.
fn come_back(tab: BrowserTab, days: Int) -> BrowserTab {
  tab.close()
  wait(days * 24h)
  open_tab("/")
}

test "pencilling in for the weekend that's offered chooses it, so it stays as it draws near" {
  tab = open_with(privileges: only_solo, flights: [])
  expect protected(tab) == []
  tab.click("Pencil in for this weekend")
  expect protected(tab) == naming("Apr 3 – Apr 4")

  // By March 28, the weekend on offer would be April 10.
  expect protected(come_back(tab, 27)) == naming("Apr 3 – Apr 4")
}

test "her choice and its ticks last until the weekend has gone by, and then both are forgotten" {
  first = open_solo(pencilled: the_nine)
  first.type("Weekend", "Mar 13 – Mar 14")
  toggle_tick(first, "Solo")
  saturday = come_back(first, 12)
  expect protected(saturday) == naming("Mar 13 – Mar 14") and saturday.count(css(".unwanted")) == 1

  monday = come_back(saturday, 2)
  expect protected(monday) == naming("Apr 3 – Apr 4") and monday.count(css(".unwanted")) == 0
  monday.click("Later weekend")
  expect protected(monday) == naming("Apr 10 – Apr 11") and monday.count(css(".unwanted")) == 0
}

test "two tabs share the chosen weekend, and keep each other's ticks" {
  (first, second) = (open_with(pencilled: [flown("2027-03-13")]), open_tab("/"))
  first.type("Weekend", "May 1 – May 2")
  toggle_tick(first, "Towing")
  toggle_tick(second, "Solo")
  for tab in [first, second] {
    expect protected(tab) == naming("May 1 – May 2")
    expect tab.texts(css(".unwanted label")) == ["Solo", "Towing"]
  }
}

test "a saved choice that can't be read is forgotten with no warning, and she can choose again" {
  tab = open_solo(pencilled: the_nine)
  tab.type("Weekend", "May 15 – May 16")
  expect protected(tab) == naming("May 15 – May 16")
  tab.store(:unsent, "weekend", "nonsense")
  tab.reload()
  expect tab.count(role(:alert)) == 0 and protected(tab) == naming("Apr 3 – Apr 4")
  expect verdicts(tab) == ["Lapses May 7, in 67 days"]

  tab.type("Weekend", "Jun 5 – Jun 6")
  tab.reload()
  expect tab.count(role(:alert)) == 0 and protected(tab) == naming("Jun 5 – Jun 6")
}

test "on the chosen weekend's Sunday the page moves on to the next, and keeps her ticks that day" {
  first = open_solo(pencilled: the_nine)
  first.type("Weekend", "Mar 13 – Mar 14")
  toggle_tick(first, "Solo")
  sunday = come_back(first, 13)
  expect protected(sunday) == naming("Mar 20 – Mar 21")
  expect not sunday.is_checked(css(".needs input"))

  monday = come_back(sunday, 1)
  expect protected(monday) == naming("Apr 3 – Apr 4") and monday.is_checked(css(".needs input"))
}
