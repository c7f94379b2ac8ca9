// The example in README.md, step by step.
import test_tabs { css, open_tab, role, wait }
import ./pages { verdicts }

with test_tabs

// These are a Monday, a Saturday, a Sunday, the season's first and last days, New Year's Eve and a
// leap day.
test "the example comes out as shown, whatever the date" {
  set_time_limit(120s)
  wait(each(0, 5, 6, 31, 244, 305, 365) * 24h)
  tab = open_tab("/")
  tab.click("Remove the sample flights")
  tab.click(role(:tab, "Club rules"))
  for name in ["Fly solo", "Solo on aerotow", "Take a passenger", "Fly cross-country"] {
    tab.click("Delete {name}")
  }

  tab.click("Add a privilege")
  tab.type("Name", "Solo")
  tab.type("Solo flying", "Needed for every solo flight")
  tab.click("Save")

  tab.click("Log a flight")
  for button in ["Save and add another", "Save and add another", "Save"] {
    tab.type("Length", "10")
    tab.click(button)
  }

  tab.click(role(:tab, "Outlook"))
  expect verdicts(tab).map(it => it.starts_with("Lapses ") and it.ends_with(", in 90 days"))
    == [true]

  weekends = tab.texts(css(".weekend-picker option"))
  tab.type("Weekend", weekends[weekends.size - 1])
  expect tab.has_text(css(".lacking"), "Needs 3 launches flown ")
  expect tab.texts(css(".weekend-card .sorties > div"))
    == ["3 winch launches with an instructor, 10 min each"]
  expect tab.has_text(css(".weekend-card time"), "Sun, ")
  expect tab.texts(css(".weekend-card .fallback")) == ["No fallback"]
}
