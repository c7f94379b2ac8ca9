import test_tabs { css }
import ../pages { open_solo }
import ../rules/fixtures { flown }

with test_tabs

test "a plan that flies as late as it can has no fallbacks" {
  tab = open_solo()
  expect tab.texts(css(".season-card .trips > li")) == [
    "Sun, May 2 3 solo winch launches, 10 min each No fallback",
    "Sun, Jul 25 3 solo winch launches, 10 min each No fallback",
    "Sun, Oct 17 3 solo winch launches, 10 min each No fallback",
  ]
}

test "a weekend's plan has no fallback on or after that weekend" {
  // The pencilled flights fill May 8 and 9, and don't count.
  tab = open_solo(
    pencilled: [flown("2027-05-08"), flown("2027-05-09")].flat_map(it => List.filled(4, it))
  )
  tab.type("Weekend", "May 15 – May 16")
  expect tab.texts(css(".weekend-card .trips > li"))
    == ["Sun, May 2 3 solo winch launches, 10 min each No fallback"]
}
