import test_tabs { BrowserTab, css, open_tab, wait }
import ../pages { clock_at, open_with, toggle_tick }
import ../rules/fixtures { days, flown, launches, months, needing }
import ../rules/habits { Habits }

with test_tabs

fn listed(tab: BrowserTab, part: Str) -> List<Text> { tab.texts(css(".weekend-card {part}")) }

test "it opens on the season's first weekend, with what each privilege lacks" {
  tab = open_with()
  expect listed(tab, ".needs > li") == [
    "Solo Holds both days",
    "Passengers Needs 1 solo launch by Apr 2",
    "Towing Needs 1 aerotow by Apr 2",
  ]
  expect listed(tab, ".lead") == ["1 flight on 1 day would get you ready."]
  expect listed(tab, ".trip") == ["Sun, Mar 28 1 solo aerotow, 10 min"]
}

test "a distant weekend says how early is too early, and has her fly dual before solo" {
  tab = open_with()
  tab.type("Weekend", "Sep 4 – Sep 5")
  expect listed(tab, ".needs > li") == [
    "Solo Needs 2 launches flown Jun 8 – Sep 3 Needs 1 h 25 min of flying by Sep 3",
    "Passengers Needs 2 solo launches flown Jun 8 – Sep 3 Needs “Solo”",
    "Towing Needs 1 aerotow flown Mar 6 – Sep 3 Needs “Solo”",
  ]
  expect listed(tab, ".lead") == ["4 flights on 1 day would get you ready."]
  expect listed(tab, ".sorties > div")[0].contains("with an instructor")
}

test "a privilege that she unticks is left out of the flights" {
  tab = open_with()
  toggle_tick(tab, "Towing")
  expect listed(tab, ".trip") == ["Sun, Mar 28 1 solo winch launch, 10 min"]
  toggle_tick(tab, "Passengers")
  expect listed(tab, ".lead") == ["There’s nothing more that you need to fly beforehand."]
  toggle_tick(tab, "Solo")
  expect listed(tab, ".lead") == ["Tick the privileges that you want that weekend."]
}

test "unticking a lapsed solo privilege doesn't let the plan send her solo without it" {
  tab = open_with(flights: [])
  for name in ["Solo", "Towing"] { toggle_tick(tab, name) }
  expect listed(tab, ".sorties > div") == [
    "1 winch launch with an instructor, 30 min",
    "1 winch launch with an instructor, 1 h 30 min",
    "2 solo winch launches, 10 min each",
  ]
}

test "if an unticked solo privilege can't be won back, what rests on it is named as a gap" {
  privileges = [
    needing([launches(1, days(30), role: :solo)], id: 1, governs: :all_solo),
    needing([launches(1, days(90), role: :solo)], id: 2),
  ]
  tab = open_with(privileges: privileges, flights: [])
  toggle_tick(tab, "Privilege 1")
  expect listed(tab, ".trip") == []
  expect listed(tab, ".gaps li") == ["“Privilege 2”, Apr 3 – Apr 4"]
}

test "a privilege that she ticks again is planned for again" {
  tab = open_with()
  for _ in 0..2 { toggle_tick(tab, "Towing") }
  expect listed(tab, ".trip") == ["Sun, Mar 28 1 solo aerotow, 10 min"]
}

test "neither plan counts on a pencilled flight that's past, or a solo that she couldn't make" {
  solo = needing([launches(1, days(300))], governs: :all_solo)
  pencilled = [flown("2027-02-28", role: :dual), flown("2027-03-13")]
  tab = open_with(privileges: [solo], flights: [], pencilled: pencilled)
  expect tab.texts(css(".lead")) == [
    "1 flight on 1 day would keep every privilege from Apr 1 through Oct 31.",
    "1 flight on 1 day would get you ready.",
  ]
}

test "the coming weekend is too soon if she has no flying day before it" {
  tab = open_with()
  for _ in 0..4 { tab.click("Earlier weekend") }
  expect tab.is_disabled("Earlier weekend")
  expect listed(tab, ".lead") == ["No flights were found that would get you ready in time."]
  expect listed(tab, ".gaps li") == ["“Towing”, Mar 6 – Mar 7"]
}

test "the last weekend is the last whole one on the chart" {
  tab = open_with()
  tab.type("Weekend", "Feb 19, 2028 – Feb 20, 2028")
  tab.click("Later weekend")
  expect tab.is_disabled("Later weekend")
    and tab.has_text(css(".legend"), "Weekend of Feb 26, 2028")
}

test "a chosen weekend that goes by gives way to the next"
    with Clock = clock_at("2027-03-05T23:59:00Z") {
  friday = open_with(privileges: [needing([launches(1, days(90))])], flights: [])
  friday.type("Weekend", "Mar 6 – Mar 7")
  wait(2m)
  expect listed(friday, ".lacking")
    == ["Needs 1 launch with no day left beforehand that would count"]

  // With no tab open, the hours until Saturday night pass at once.
  friday.close()
  wait(24h - 2m)
  saturday = open_tab("/")
  saturday.type("Weekend", "Mar 6 – Mar 7")
  wait(2m)
  expect listed(saturday, ".lacking") == ["Needs 1 launch by Mar 12"]
}

test "a plan doesn't get round her lapsed launches with one that her club may not have" {
  privileges = [
    needing([launches(1, days(90), launch: :winch)], id: 1, governs: :solo_by(:winch)),
    needing([launches(1, days(90), launch: :aerotow)], id: 2, governs: :solo_by(:aerotow)),
    needing([launches(2, days(90), role: :solo)], id: 3),
  ]
  tab = open_with(privileges: privileges, flights: [])
  for name in ["Privilege 1", "Privilege 2"] { toggle_tick(tab, name) }
  expect listed(tab, ".sorties > div")
    == ["1 winch launch with an instructor, 10 min", "2 solo winch launches, 10 min each"]
}

test "flights that could be flown any time don't take the only days left for a recent one" {
  privileges = [
    needing([launches(12, months(12), role: :solo)], id: 1),
    needing([launches(1, days(30), role: :dual)], id: 2),
  ]
  saturdays = Habits { flying_days: [6], launches_a_day: 2 }
  tab = open_with(privileges: privileges, flights: [], habits: saturdays)
  tab.type("Weekend", "Jul 3 – Jul 4")
  expect listed(tab, ".lead") == ["13 flights on 7 days would get you ready."]
}
