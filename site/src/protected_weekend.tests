// A pencilled day's advice protects the chosen weekend, as well as the season.
import test_tabs { BrowserTab, css }
import ./pages { fallbacks, only_solo, open_solo, open_with, the_nine }

with test_tabs

fn advice(tab: BrowserTab) -> List<Text> { fallbacks(tab, ".pencil-card") }

fn toggle_solo(tab: BrowserTab) { tab.click(css(".needs label", text: "Solo")) }

test "a day that's pencilled in for a weekend has no fallback after it" {
  tab = open_with(privileges: only_solo, flights: [])
  tab.type("Weekend", "Mar 13 – Mar 14")
  tab.click("Pencil in for this weekend")
  expect tab.texts(css(".pencil-card .trip"))
    == ["Sun, Mar 7 1 winch launch with an instructor, 10 min"; 3]
  expect advice(tab) == ["No fallback for Mar 7"]
  tab.reload()
  expect advice(tab) == ["No fallback for Mar 7"]

  tab.type("Weekend", "Mar 20 – Mar 21")
  expect advice(tab) == ["Fallback for Mar 7: Sun, Mar 14"]
  toggle_solo(tab)
  expect advice(tab) == ["Fallback for Mar 7: Sun, Mar 28"]
  tab.reload()
  expect advice(tab) == ["Fallback for Mar 7: Sun, Mar 28"]
}

test "she can't do without the day for a weekend that's after the season" {
  tab = open_solo()
  tab.type("Weekend", "Nov 13 – Nov 14")
  tab.click("Pencil in for this weekend")
  expect advice(tab) == ["No fallback for Nov 7"]
}

test "days that the weekend doesn't need keep the season's fallbacks" {
  tab = open_solo(pencilled: the_nine)
  tab.type("Weekend", "Apr 24 – Apr 25")
  expect advice(tab) == [
    "Fallback for Apr 18: Sun, May 2",
    "Fallback for Jun 27: Sun, Jul 11",
    "Fallback for Sep 5: Sun, Sep 19",
  ]
}
