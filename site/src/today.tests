// The day that the page takes for today. test/sleep.py has a phone that sleeps.
import random
import test_tabs { BrowserTab, css, role, wait }
import time
import ./pages { clock_at, fill_flight, import_text, open_solo, open_with }
import ./rules/fixtures { flown, only_solo }

with test_tabs, Clock = clock_at("2027-05-06T23:58:50Z")

fn headline(tab: BrowserTab) -> Text { tab.texts(css("h1"))[0] }

test "a page that's opened 50 seconds past a minute has moved on 5 seconds after midnight" {
  tab = open_solo()
  wait(65s)
  expect headline(tab) == "You’re current for everything today"
  wait(10s)
  expect headline(tab) == "You aren’t current today"
  tab.click("Log a flight")
  expect tab.value("Date") == "2027-05-07"
}

// What she does first, once the date has changed.
type Deed =
  | look
  | open_to_log
  | open_to_pencil
  | save_a_log
  | save_a_pencil
  | import_a_file
  | export

// Midnight may fall anywhere between two of the page's timers, as waking does.
test "whenever the date changes, she sees it within 2 seconds, and all that she does goes by it" {
  seed = each(0..21)
  deed = Deed.all[seed % Deed.all.size]
  var dice = random.new(seed)

  // It's a Saturday night, so the next weekend changes too.
  midnight = time.parse("2027-05-09T00:00:00Z") else panic("that's a time")
  Clock.jump_after(0s, midnight - Clock.now() - 1s - 1ms * dice.below(90_000))
  tab = open_with(privileges: only_solo, flights: [flown("2027-02-08"); 3])
  match deed {
    :save_a_log => tab.click("Log a flight")
    :save_a_pencil => tab.click("Pencil in a flight")
    :import_a_file | :export => tab.click(role(:tab, "Logbook"))
    else => {}
  }

  expect headline(tab) == "You’re current for everything today"
  wait(midnight - Clock.now())
  match deed {
    :look => {
      wait(2s)
      expect headline(tab) == "You aren’t current today"
    }
    :open_to_log => {
      tab.click("Log a flight")
      expect tab.value("Date") == "2027-05-09"
    }
    :open_to_pencil => {
      tab.click("Pencil in a flight")
      expect tab.value("Date") == "2027-05-15"
    }
    :save_a_log => {
      fill_flight(tab, "2027-05-09", "10")
      tab.click("Save")
      expect tab.has_text(css(".toast"), "Logged 10 min on May 9.")
    }
    :save_a_pencil => {
      fill_flight(tab, "2027-05-08", "10")
      tab.click("Save")
      expect tab.has_text(role(:alert), "That day has gone by")
    }
    :import_a_file => {
      import_text(tab, "date,length,launch,instructor\n2027-05-09,10,Winch,no\n")
      expect tab.has_text(css(".toast"), "Logged 1 flight,")
    }
    :export => {
      tab.click("Export")
      expect tab.downloads()[0].name == "logbook-2027-05-09.csv"
    }
  }
}

test "a form that's open keeps its date when the day changes" {
  tab = open_solo()
  tab.click("Log a flight")
  wait(72s)
  expect headline(tab) == "You aren’t current today" and tab.value("Date") == "2027-05-06"
}
