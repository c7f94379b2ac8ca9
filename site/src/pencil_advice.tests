// What the page says of each pencilled day, which protects both the season and the chosen weekend.
import test_tabs { BrowserTab, css }
import ./pages { fallbacks, open_solo, open_with, take_off, toggle_tick }
import ./rules/fixtures { flown, only_solo, the_nine }

with test_tabs

fn advice(tab: BrowserTab) -> List<Text> { fallbacks(tab, ".pencil-card") }

test "each pencilled day has one fallback, which is later if an instructor is aboard" {
  tab = open_solo(pencilled: the_nine)
  expect tab.has_text(css(".season-card .lead"), "You need no more flights")
  expect advice(tab) == [
    "Fallback for Apr 18: Sun, May 2",
    "Fallback for Jun 27: Sun, Jul 11",
    "Fallback for Sep 5: Sun, Sep 19",
  ]

  // Flights with an instructor are listed first, so the next solo is always the last row.
  for _ in 0..3 {
    tab.click(css(".pencil-card li:last-child [aria-label^=Change]"))
    tab.click("An instructor will be aboard")
    tab.click("Save")
  }

  expect advice(tab)[2] == "Fallback for Sep 5: Sat, Sep 25"
}

test "a full day is no fallback, and she's told when she can do without a day" {
  tab = open_solo(pencilled: the_nine + [flown("2027-05-02"); 2])
  expect advice(tab)[..2] == ["Fallback for Apr 18: Sat, May 1", "You can do without May 2."]
}

test "a day off is no fallback, and a day with nothing counted shows none" {
  tab = open_solo(pencilled: the_nine)
  take_off(tab, "2027-04-24", "2027-05-09")
  expect advice(tab) == [
    "No fallback for Apr 18",
    "Fallback for Jun 27: Sun, Jul 11",
    "Fallback for Sep 5: Sun, Sep 19",
  ]
  take_off(tab, "2027-04-18", "2027-04-18")
  expect advice(tab) == []
}

test "a pencilled day is judged with the season's plan" {
  // The plan adds a third solo on May 2, which has room for these two as well.
  tab = open_solo(pencilled: [flown("2027-04-18"); 2])
  expect tab.texts(css(".season-card .trip"))[0] == "Sun, May 2 1 solo winch launch, 10 min"
  expect advice(tab) == ["Fallback for Apr 18: Sun, May 2"]
}

test "she can do without either of two days, until she rubs one of them out" {
  tab = open_solo(pencilled: the_nine + [flown("2027-04-17"); 3])
  expect advice(tab)[..2] == ["You can do without Apr 17.", "You can do without Apr 18."]
  for _ in 0..3 {
    tab.click(css(".pencil-card li:first-child [aria-label^=Rub]"))
  }

  expect advice(tab)[0] == "Fallback for Apr 18: Sun, May 2"
}

test "a day that's pencilled in for a weekend has no fallback after it" {
  tab = open_with(privileges: only_solo, flights: [])
  tab.type("Weekend", "Mar 13 – Mar 14")
  tab.click("Pencil in for this weekend")
  expect tab.texts(css(".pencil-card .trip"))
    == ["Sun, Mar 7 1 winch launch with an instructor, 10 min"; 3]
  expect advice(tab) == ["No fallback for Mar 7"]
  tab.reload()
  expect advice(tab) == ["No fallback for Mar 7"]

  tab.type("Weekend", "Mar 20 – Mar 21")
  expect advice(tab) == ["Fallback for Mar 7: Sun, Mar 14"]
  toggle_tick(tab, "Solo")
  expect advice(tab) == ["Fallback for Mar 7: Sun, Mar 28"]
  tab.reload()
  expect advice(tab) == ["Fallback for Mar 7: Sun, Mar 28"]
}

test "she can't do without the day for a weekend that's after the season" {
  tab = open_solo()
  tab.type("Weekend", "Nov 13 – Nov 14")
  tab.click("Pencil in for this weekend")
  expect advice(tab) == ["No fallback for Nov 7"]
  tab.click("Later weekend")
  expect advice(tab) == ["Fallback for Nov 7: Sun, Nov 14"]
}

test "days that the weekend doesn't need keep the season's fallbacks" {
  tab = open_solo(pencilled: the_nine)
  tab.type("Weekend", "Apr 24 – Apr 25")
  expect advice(tab) == [
    "Fallback for Apr 18: Sun, May 2",
    "Fallback for Jun 27: Sun, Jul 11",
    "Fallback for Sep 5: Sun, Sep 19",
  ]
}

test "flights that the weekend needs can't be put off to that weekend itself" {
  tab = open_with(
    privileges: only_solo,
    flights: [],
    pencilled: [flown("2027-03-06", role: :dual); 3],
  )
  tab.type("Weekend", "Mar 13 – Mar 14")
  expect advice(tab) == ["Fallback for Mar 6: Sun, Mar 7"]
}
