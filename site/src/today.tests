// The day that the page takes for today. test/sleep.py has a phone that sleeps.
import test_tabs { BrowserTab, css, wait }
import ./pages { clock_at, open_solo }

with test_tabs, Clock = clock_at("2027-05-06T23:58:50Z")

fn headline(tab: BrowserTab) -> Text { tab.texts(css("h1"))[0] }

test "a page that's opened 50 seconds past a minute has moved on 5 seconds after midnight" {
  tab = open_solo()
  wait(65s)
  expect headline(tab) == "You’re current for everything today"
  wait(10s)
  expect headline(tab) == "You aren’t current today"
  tab.click("Log a flight")
  expect tab.value("Date") == "2027-05-07"
}
