import test_tabs { css }
import ../pages { open_with }
import ../rules/fixtures { hours, months, needing }

with test_tabs

test "the plan keeps to her season, her days and her limits" {
  tab = open_with(privileges: [needing([hours(1, months(12))])], flights: [])
  tab.click("Club rules")
  expect tab.has_text(css("#habits-title + p"), "nor more than 8 h in a day.")
  tab.type("Season opens in", "May")
  tab.type("Closes at the end of", "September")
  for day in ["Sat", "Sun", "Wed"] { tab.click(day) }
  tab.type("Most launches in a day", "1")
  tab.type("Longest flight", "45 min")
  tab.type("Usual launch", "Bungee")
  tab.reload()
  expect tab.texts(css(".season-card .lead, .season-card .trip")) == [
    "2 flights on 2 days would keep every privilege from May 1 through Sep 30.",
    "Wed, Apr 21 1 solo bungee launch, 15 min",
    "Wed, Apr 28 1 solo bungee launch, 45 min",
  ]
}

test "in the season, a lapsed privilege has a gap until her next flying day" {
  tab = open_with()
  tab.click("Club rules")
  tab.type("Season opens in", "November")
  tab.type("Closes at the end of", "March")
  tab.click("Outlook")
  expect tab.texts(css(".season-card .trip")) == ["Sat, Mar 6 1 solo aerotow, 10 min"]
  expect tab.texts(css(".season-card .gaps li")) == ["“Towing”, Mar 1 – Mar 5"]
}
