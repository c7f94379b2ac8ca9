// The fallbacks that the page shows, on a club whose one privilege lapses on May 7.
import test_tabs { css }
import ./pages { fallbacks, open_solo, take_off }
import ./rules/fixtures { flown, the_nine }

with test_tabs

test "a plan that flies as late as it can has no fallbacks" {
  tab = open_solo()
  expect tab.texts(css(".season-card .trips > li")) == [
    "Sun, May 2 3 solo winch launches, 10 min each No fallback",
    "Sun, Jul 25 3 solo winch launches, 10 min each No fallback",
    "Sun, Oct 17 3 solo winch launches, 10 min each No fallback",
  ]
}

test "each pencilled day has one fallback, which is later if an instructor is aboard" {
  tab = open_solo(pencilled: the_nine)
  expect tab.has_text(css(".season-card .lead"), "You need no more flights")
  expect fallbacks(tab, ".pencil-card") == [
    "Fallback for Apr 18: Sun, May 2",
    "Fallback for Jun 27: Sun, Jul 11",
    "Fallback for Sep 5: Sun, Sep 19",
  ]

  // Flights with an instructor are listed first, so the next solo is always the last row.
  for _ in 0..3 {
    tab.click(css(".pencil-card li:last-child [aria-label^=Change]"))
    tab.click("An instructor will be aboard")
    tab.click("Save")
  }

  expect fallbacks(tab, ".pencil-card")[2] == "Fallback for Sep 5: Sat, Sep 25"
}

test "a full day is no fallback, and she's told when she can do without a day" {
  tab = open_solo(pencilled: the_nine + [flown("2027-05-02"); 2])
  expect fallbacks(tab, ".pencil-card")[..2]
    == ["Fallback for Apr 18: Sat, May 1", "You can do without May 2."]
}

test "a day off is no fallback, and a day with nothing counted shows none" {
  tab = open_solo(pencilled: the_nine)
  take_off(tab, "2027-04-24", "2027-05-09")
  expect fallbacks(tab, ".pencil-card") == [
    "No fallback for Apr 18",
    "Fallback for Jun 27: Sun, Jul 11",
    "Fallback for Sep 5: Sun, Sep 19",
  ]
  take_off(tab, "2027-04-18", "2027-04-18")
  expect fallbacks(tab, ".pencil-card") == []
}

test "a pencilled day is judged with the season's plan" {
  // The plan adds a third solo on May 2, which has room for these two as well.
  tab = open_solo(pencilled: [flown("2027-04-18"); 2])
  expect tab.texts(css(".season-card .trip"))[0] == "Sun, May 2 1 solo winch launch, 10 min"
  expect fallbacks(tab, ".pencil-card") == ["Fallback for Apr 18: Sun, May 2"]
}

test "a weekend's plan has no fallback on or after that weekend" {
  // The pencilled flights fill May 8 and 9, and don't count.
  tab = open_solo(
    pencilled: [flown("2027-05-08"), flown("2027-05-09")].flat_map(it => List.filled(4, it))
  )
  tab.type("Weekend", "May 15 – May 16")
  expect tab.texts(css(".weekend-card .trips > li"))
    == ["Sun, May 2 3 solo winch launches, 10 min each No fallback"]
}

test "she can do without either of two days, until she rubs one of them out" {
  tab = open_solo(pencilled: the_nine + [flown("2027-04-17"); 3])
  expect fallbacks(tab, ".pencil-card")[..2]
    == ["You can do without Apr 17.", "You can do without Apr 18."]
  for _ in 0..3 {
    tab.click(css(".pencil-card li:first-child [aria-label^=Rub]"))
  }

  expect fallbacks(tab, ".pencil-card")[0] == "Fallback for Apr 18: Sun, May 2"
}
