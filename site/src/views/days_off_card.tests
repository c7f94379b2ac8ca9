import test_tabs { BrowserTab, css, open_tab, role }
import ../pages { fill_days_off, open_with, take_off }

with test_tabs

fn stretches(tab: BrowserTab) -> List<Text> { tab.texts(css(".days-off-card li")) }

test "stretches are listed by date, may overlap, and are there after a reload" {
  tab = open_with()
  take_off(tab, "2027-04-20", "2027-05-14", reason: " Runway works ")
  take_off(tab, "2027-03-01", "2027-04-30")
  take_off(tab, "2027-05-02", "2027-05-02")
  tab.reload()
  tab.click("Club rules")
  expect stretches(tab) == ["Mar 1 – Apr 30", "Apr 20 – May 14 Runway works", "May 2"]
}

test "a stretch that ends before it begins is refused, and stays in the form" {
  tab = open_with()
  tab.click("Club rules")
  tab.click("Add days off")
  fill_days_off(tab, "2027-05-09", "2027-05-08", reason: "Wedding")
  expect tab.texts(role(:alert)) == ["The last day can’t be before the first."]
  expect ["First day", "Last day", "Reason"].map(it => tab.value(it))
    == ["2027-05-09", "2027-05-08", "Wedding"]
  tab.click("Cancel")
  expect stretches(tab) == []
}

test "a stretch with a missing date is refused, and stays in the form" {
  (first, last, advice) =
    each(("", "2027-05-08", "Enter the first day."), ("2027-05-08", "", "Enter the last day."))
  tab = open_with()
  tab.click("Club rules")
  tab.click("Add days off")
  fill_days_off(tab, first, last, reason: "Wedding")
  expect tab.has_text(role(:alert), advice)
  expect ["First day", "Last day", "Reason"].map(it => tab.value(it)) == [first, last, "Wedding"]
  tab.click("Cancel")
  expect stretches(tab) == []
}

test "a stretch can be changed, deleted and put back, and the others stay as they were" {
  tab = open_with()
  take_off(tab, "2027-04-24", "2027-05-09", reason: "Holiday")
  take_off(tab, "2027-06-05", "2027-06-06")
  tab.click("Club rules")
  tab.click("Change Apr 24 – May 9")
  tab.type("First day", "2027-04-18")
  tab.click("Save")
  expect stretches(tab) == ["Apr 18 – May 9 Holiday", "Jun 5 – Jun 6"]
  tab.click("Delete Apr 18 – May 9")
  expect stretches(tab) == ["Jun 5 – Jun 6"]
  tab.click("Undo")
  expect stretches(tab) == ["Apr 18 – May 9 Holiday", "Jun 5 – Jun 6"]
}

test "two tabs with the form open both get their stretches saved" {
  tabs = [open_with(), open_tab("/")]
  for tab in tabs {
    tab.click("Club rules")
    tab.click("Add days off")
  }

  for at, tab in tabs { fill_days_off(tab, "2027-05-01", "2027-05-0{at + 2}") }
  tabs[0].click("Wed")
  for tab in tabs { expect stretches(tab) == ["May 1 – May 2", "May 1 – May 3"] }
}

test "Undo doesn't bring back an old stretch over one that another tab has saved since" {
  (first, second) = (open_with(), open_tab("/"))
  take_off(first, "2027-05-01", "2027-05-02")
  for tab in [first, second] { tab.click("Club rules") }
  second.click("Change May 1 – May 2")
  first.click("Delete May 1 – May 2")
  fill_days_off(second, "2027-05-01", "2027-05-09")
  first.click("Undo")
  expect stretches(first) == ["May 1 – May 9"]
}
