import test_tabs { BrowserTab, css, role, wait }
import ../pages { clock_at, open_with, small_club, verdicts }
import ../rules/calendar { Span }
import ../rules/fixtures { day, days, flown, launches, needing, span }

with test_tabs

// Reads days back from where things are drawn. The chart covers January 2027 to February 2028.
fn drawn(tab: BrowserTab, selector: Str) -> List<Span> {
  whole = tab.bounding_box(css(".backdrop"))
  tab.bounding_boxes(css(selector)).map(box => Span {
    first: day_across((box.x - whole.x) / whole.width),
    last: day_across((box.x + box.width - whole.x) / whole.width) - 1,
  })
}

fn day_across(fraction: F64) -> Int {
  day("2027-01-01") + ((fraction * 425.0).round().to_int() else 0)
}

test "each privilege says when it lapses" {
  tab = open_with()
  expect verdicts(tab)
    == ["Lapses Apr 30, in 60 days", "Lapses Mar 20, in 19 days", "Lapsed on Feb 15"]
  expect tab.texts(css(".privilege[data-status=closing] strong")) == ["Passengers"]
  expect tab.texts(css(".headline")) == [
    "You hold 2 of your 3 privileges today Not current: “Towing”. Next to lapse: “Passengers”, on Sat, Mar 20.",
  ]
}

test "each bar covers just the days when its privilege holds" {
  set_time_limit(120s)
  tab = open_with()
  expect drawn(tab, ".bar.flown") == [
    span("2027-01-30", "2027-04-29"),
    span("2027-02-13", "2027-03-19"),
    span("2027-01-30", "2027-02-14"),
  ]
  expect drawn(tab, ".season") == [span("2027-04-01", "2027-10-31")]
  expect drawn(tab, ".past") == [span("2027-01-01", "2027-02-28")]
}

test "a page that's left open sees a privilege lapse at midnight"
    with Clock = clock_at("2027-03-01T23:59:00Z") {
  tab = open_with(privileges: small_club[1..2], flights: [flown("2026-12-02"); 2])
  expect verdicts(tab) == ["Lapses Mar 2, tomorrow"]
  expect tab.is_visible("You’re current for everything today")
  wait(1m + 2s)
  expect verdicts(tab) == ["Lapsed on Mar 2"] and tab.is_visible("You aren’t current today")
}

test "with no flights, nothing is current" {
  tab = open_with(flights: [])
  expect verdicts(tab) == ["Not current"; 3] and tab.count(css(".bar.flown")) == 0
  expect tab.is_visible("Log your recent flights to begin")
}

test "the season's plan extends the bars, until it's switched off" {
  set_time_limit(120s)
  tab = open_with()
  expect drawn(tab, ".bar.planned") == [
    span("2027-01-30", "2027-12-10"),
    span("2027-02-13", "2027-03-19"),
    span("2027-03-28", "2027-12-10"),
    span("2027-01-30", "2027-02-14"),
    span("2027-03-28", "2027-11-08"),
  ]
  expect tab.count(css(".stick.planned")) == 5 and tab.count(css(".stick.flown")) == 2
  expect tab.is_visible(role(:img, "Planned for Sep 12: 2 launches, 20 min"))
  tab.click("If you fly the season’s plan")
  expect tab.count(css(".bar.planned, .stick.planned")) == 0
}

test "a click on the chart moves the weekend to the nearest one" {
  set_time_limit(120s)
  tab = open_with()
  expect drawn(tab, ".backdrop .weekend") == [span("2027-04-03", "2027-04-04")]
  july_12 = F64(day("2027-07-12") - day("2027-01-01")) / 425.0
  tab.point_at(css(".picker"), july_12 * tab.bounding_box(css(".picker")).width, 150.0)
  tab.pointer_down()
  tab.pointer_up()
  expect drawn(tab, ".backdrop .weekend") == [span("2027-07-10", "2027-07-11")]
}

test "a pencilled flight has bars of its own, and leaves the solid ones alone" {
  set_time_limit(120s)
  tab = open_with(privileges: small_club[1..2])
  tab.click("Pencil in a flight")
  tab.type("Length", "20")
  tab.click("Save")
  expect drawn(tab, ".bar.pencilled") == [span("2027-02-13", "2027-05-13")]
  expect drawn(tab, ".bar.flown") == [span("2027-02-13", "2027-03-19")]

  // The plan carries on from the pencilled flight, with no break.
  planned = drawn(tab, ".bar.planned")
  expect planned.size == 1 and planned[0].last >= day("2027-10-31")
}

test "each stick stands on its day, and is taller for a longer day" {
  set_time_limit(120s)
  tab = open_with()
  whole = tab.bounding_box(css(".backdrop"))
  sticks = tab.bounding_boxes(css(".stick.flown"))

  // The style sheet moves a stick two pixels to the left, to center it on its day.
  expect sticks.map(it => day_across((it.x + 2.0 - whole.x) / whole.width))
    == [day("2027-01-30"), day("2027-02-13")]
  expect sticks[0].height > sticks[1].height
}

test "a privilege turns amber four weeks before it lapses" {
  privileges = [needing([launches(1, days(28))], id: 1), needing([launches(1, days(29))], id: 2)]
  tab = open_with(privileges: privileges, flights: [flown("2027-03-01")])
  expect tab.texts(css("[data-status=closing] .verdict")) == ["Lapses Mar 29, in 28 days"]
}

test "one lapsed privilege among many is enough to change the headline" {
  privileges =
    List.filled_by(9, id => needing([launches(if id == 8 { 2 } else { 1 }, days(90))], id: id))
  tab = open_with(privileges: privileges, flights: [flown("2027-03-01")])
  expect tab.texts(css("h1")) == ["You hold 8 of your 9 privileges today"]
}

test "days off are shaded once each, as far as the chart goes, and move no solid bar" {
  set_time_limit(120s)
  plain = open_with()
  expect not plain.is_visible("Days off")
  bars = drawn(plain, ".bar.flown")
  tab = open_with(days_off: [
    span("2027-04-20", "2027-05-14"),
    span("2026-06-01", "2026-06-30"),
    span("2027-03-01", "2027-04-30"),
    span("2027-07-04", "2027-07-04"),
    span("2028-02-01", "9999-12-31"),
  ])
  expect drawn(tab, ".backdrop .day-off") == [
    span("2027-03-01", "2027-05-14"),
    span("2027-07-04", "2027-07-04"),
    span("2028-02-01", "2028-02-29"),
  ]
  expect tab.is_visible("Days off") and drawn(tab, ".bar.flown") == bars
}
