// Weeks in hand for weather, on a club whose one privilege lapses on May 7.
import test_tabs { BrowserTab, css, role, wait }
import ./pages { fallbacks, open_solo, take_off, the_nine, totals, verdicts }

with test_tabs

fn keep_in_hand(tab: BrowserTab, weeks: Int) {
  tab.click(role(:tab, "Club rules"))
  tab.type("Weeks in hand for weather", "{weeks}")
  tab.click(role(:tab, "Outlook"))
}

fn plan(tab: BrowserTab, card: Str) -> List<Text> {
  tab.texts(css("{card} .lead, {card} .trips > li, {card} .gaps"))
}

test "with two weeks in hand each day has a fallback, and keeps it once it's pencilled in" {
  tab = open_solo()
  keep_in_hand(tab, 2)
  tab.reload()
  expect plan(tab, ".season-card") == [
    "9 flights on 3 days would keep every privilege from Apr 1 through Oct 31.",
    "Sun, Apr 18 3 solo winch launches, 10 min each Fallback: Sun, May 2",
    "Sun, Jun 27 3 solo winch launches, 10 min each Fallback: Sun, Jul 11",
    "Sun, Sep 5 3 solo winch launches, 10 min each Fallback: Sun, Sep 19",
  ]
  tab.click("Pencil in the season")
  expect fallbacks(tab, ".pencil-card") == [
    "Fallback for Apr 18: Sun, May 2",
    "Fallback for Jun 27: Sun, Jul 11",
    "Fallback for Sep 5: Sun, Sep 19",
  ]
  expect verdicts(tab) == ["Lapses May 7, in 67 days"]
  expect totals(tab)[0] == "All flights 30 min 3 launches"
}

test "a weekend's plan has its week in hand before her days off" {
  tab = open_solo()
  take_off(tab, "2027-05-08", "2027-05-14")
  keep_in_hand(tab, 1)
  tab.type("Weekend", "May 15 – May 16")
  expect tab.texts(css(".lacking")) == ["Needs 3 launches by May 7"]
  expect plan(tab, ".weekend-card") == [
    "3 flights on 1 day would get you ready.",
    "Sun, Apr 25 3 solo winch launches, 10 min each Fallback: Sun, May 2",
  ]
}

test "a day that can't have her weeks in hand is marked and counted, and isn't repeated" {
  // With no tab open, the days until Saturday, May 1 pass at once.
  open_solo().close()
  wait(61 * 24h)
  tab = open_solo()
  keep_in_hand(tab, 4)
  expect plan(tab, ".season-card") == [
    "9 flights on 3 days would keep every privilege from May 1 through Oct 31. 1 day falls short of your 4 weeks in hand.",
    "Sat, May 1 3 solo winch launches, 10 min each Fallback: Sun, May 2 Under 4 weeks in hand",
    "Sun, Jun 27 3 solo winch launches, 10 min each Fallback: Sun, Jul 25",
    "Sun, Aug 22 3 solo winch launches, 10 min each Fallback: Sun, Sep 19",
  ]
  expect plan(tab, ".weekend-card") == [
    "3 flights on 1 day would get you ready. 1 day falls short of your 4 weeks in hand.",
    "Sat, May 1 3 solo winch launches, 10 min each Fallback: Sun, May 2 Under 4 weeks in hand",
  ]
}

test "pencilled flights aren't moved or backed up, even if they leave less in hand" {
  tab = open_solo(pencilled: the_nine)
  before = plan(tab, ".season-card") + plan(tab, ".pencil-card")
  keep_in_hand(tab, 4)
  expect plan(tab, ".season-card") + plan(tab, ".pencil-card") == before
}

test "rules that were saved before there were weeks in hand open with none, and no days off" {
  tab = open_solo()
  tab.store(
    :unsent,
    "club",
    `{"privileges":[{"id":1,"name":"Solo","conditions":[{"amount":3,"measure":"launches","period":{"length":90,"unit":"days"}}],"governs":"all_solo"}],"habits":{"season":{"opens":4,"closes":10},"flying_days":[6,7],"launches_a_day":5,"longest_flight":90,"usual_launch":"winch"},"next_id":2}`,
  )
  tab.reload()
  expect tab.count(role(:alert)) == 0
  expect tab.texts(css(".season-card time")) == ["Sun, May 2", "Sun, Jul 25", "Sun, Oct 17"]
  tab.click("Club rules")
  expect tab.value("Weeks in hand for weather") == "0"
    and tab.value("Most launches in a day") == "5"
  expect tab.count(css(".days-off-card li")) == 0
}
