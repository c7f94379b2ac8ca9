// What weeks in hand for weather do to the plans that the page shows.
import test_tabs { BrowserTab, css, role, wait }
import ./pages { clock_at, fallbacks, open_solo, open_with, take_off, totals, verdicts }
import ./rules/calendar { Day }
import ./rules/fixtures {
  day, days, flown, hours, launches, months, needing, only_solo, span, the_nine,
}
import ./rules/habits { Habits, Season }

with test_tabs

fn keep_in_hand(tab: BrowserTab, weeks: Int) {
  tab.click(role(:tab, "Club rules"))
  tab.type("Weeks in hand for weather", "{weeks}")
  tab.click(role(:tab, "Outlook"))
}

fn card_texts(tab: BrowserTab, card: Str) -> List<Text> {
  tab.texts(css("{card} .lead, {card} .trips > li, {card} .gaps"))
}

test "with two weeks in hand each day has a fallback, and keeps it once it's pencilled in" {
  tab = open_solo()
  keep_in_hand(tab, 2)
  tab.reload()
  expect card_texts(tab, ".season-card") == [
    "9 flights on 3 days would keep every privilege from Apr 1 through Oct 31.",
    "Sun, Apr 18 3 solo winch launches, 10 min each Fallback: Sun, May 2",
    "Sun, Jun 27 3 solo winch launches, 10 min each Fallback: Sun, Jul 11",
    "Sun, Sep 5 3 solo winch launches, 10 min each Fallback: Sun, Sep 19",
  ]
  tab.click("Pencil in the season")
  expect fallbacks(tab, ".pencil-card") == [
    "Fallback for Apr 18: Sun, May 2",
    "Fallback for Jun 27: Sun, Jul 11",
    "Fallback for Sep 5: Sun, Sep 19",
  ]
  expect verdicts(tab) == ["Lapses May 7, in 67 days"]
  expect totals(tab)[0] == "All flights 30 min 3 launches"
}

test "a weekend's plan has its week in hand before her days off" {
  tab = open_solo()
  take_off(tab, "2027-05-08", "2027-05-14")
  keep_in_hand(tab, 1)
  tab.type("Weekend", "May 15 – May 16")
  expect tab.texts(css(".lacking")) == ["Needs 3 launches by May 7"]
  expect card_texts(tab, ".weekend-card") == [
    "3 flights on 1 day would get you ready.",
    "Sun, Apr 25 3 solo winch launches, 10 min each Fallback: Sun, May 2",
  ]
}

test "a day that can't have her weeks in hand is marked and counted, and isn't repeated" {
  // With no tab open, the days until Saturday, May 1 pass at once.
  open_solo().close()
  wait(61 * 24h)
  tab = open_solo()
  keep_in_hand(tab, 4)
  expect card_texts(tab, ".season-card") == [
    "9 flights on 3 days would keep every privilege from May 1 through Oct 31. 1 day falls short of your 4 weeks in hand.",
    "Sat, May 1 3 solo winch launches, 10 min each Fallback: Sun, May 2 Under 4 weeks in hand",
    "Sun, Jun 27 3 solo winch launches, 10 min each Fallback: Sun, Jul 25",
    "Sun, Aug 22 3 solo winch launches, 10 min each Fallback: Sun, Sep 19",
  ]
  expect card_texts(tab, ".weekend-card") == [
    "3 flights on 1 day would get you ready. 1 day falls short of your 4 weeks in hand.",
    "Sat, May 1 3 solo winch launches, 10 min each Fallback: Sun, May 2 Under 4 weeks in hand",
  ]
}

test "pencilled flights aren't moved or backed up, even if they leave less in hand" {
  tab = open_solo(pencilled: the_nine)
  before = card_texts(tab, ".season-card") + card_texts(tab, ".pencil-card")
  keep_in_hand(tab, 4)
  expect card_texts(tab, ".season-card") + card_texts(tab, ".pencil-card") == before
}

test "rules that were saved before there were weeks in hand open with none, and no days off" {
  tab = open_solo()
  tab.store(
    :unsent,
    "club",
    `{"privileges":[{"id":1,"name":"Solo","conditions":[{"amount":3,"measure":"launches","period":{"length":90,"unit":"days"}}],"governs":"all_solo"}],"habits":{"season":{"opens":4,"closes":10},"flying_days":[6,7],"launches_a_day":5,"longest_flight":90,"usual_launch":"winch"},"next_id":2}`,
  )
  tab.reload()
  expect tab.count(role(:alert)) == 0
  expect tab.texts(css(".season-card time")) == ["Sun, May 2", "Sun, Jul 25", "Sun, Oct 17"]
  tab.click("Club rules")
  expect tab.value("Weeks in hand for weather") == "0"
    and tab.value("Most launches in a day") == "5"
  expect tab.count(css(".days-off-card li")) == 0
}

test "a plan of over 40 flights is still compared with other weeks', so every day gets a week" {
  privileges = [
    needing([launches(5, days(90))], id: 1, governs: :all_solo),
    needing([launches(5, days(90), role: :solo)], id: 2),
    needing([hours(60, months(12), role: :solo)], id: 3),
  ]
  tab = open_with(privileges: privileges, flights: [], habits: Habits { weeks_in_hand: 2 })
  tab.type("Weekend", "May 8 – May 9")
  expect tab.texts(css(".weekend-card .lead, .weekend-card .gaps"))
    == ["45 flights on 12 days would get you ready. 4 days fall short of your 2 weeks in hand."]
  expect tab.count(css(".weekend-card .badge")) == 4

  dates = tab.texts(css(".weekend-card .trips time"))
  expect dates.size == 12
  for at, fallback in fallbacks(tab, ".weekend-card") {
    expect day_in(fallback) >= day_in(dates[at]) + 7
  }
}

// Reads the date in "Sat, Mar 6" or "Fallback: Sun, May 2 Under 2 weeks in hand".
fn day_in(text: Str) -> Day {
  words = (text.cut_text(", ").1 else panic("there's no date")).split(' ').list()
  month = ["Mar", "Apr", "May"].find(words[0]) else panic("that's not in spring")
  day("2027-0{month + 3}-{words[1].pad_start(2, fill: '0')}")
}

test "a season that runs over the new year has its weeks in hand, around her days off"
    with Clock = clock_at("2027-11-01T09:00:00Z") {
  tab = open_with(
    privileges: only_solo,
    flights: [flown("2027-10-16"); 3],
    habits: Habits { season: Season { opens: 10, closes: 3 }, weeks_in_hand: 2 },
    days_off: [span("2027-12-18", "2028-01-09")],
  )
  expect verdicts(tab) == ["Lapses Jan 14, 2028, in 74 days"]
  expect card_texts(tab, ".season-card") == [
    "6 flights on 2 days would keep every privilege from Nov 1 through Mar 31, 2028.",
    "Sun, Nov 28 3 solo winch launches, 10 min each Fallback: Sun, Dec 12",
    "Sun, Feb 6, 2028 3 solo winch launches, 10 min each Fallback: Sun, Feb 20, 2028",
  ]
}
