import test_tabs { BrowserTab, css, open_tab }
import ../pages { open_with, totals }

with test_tabs

const header = "date,length,launch,instructor,note\r\n"

fn import_text(tab: BrowserTab, text: Str) {
  tab.click("Logbook")
  tab.add_file("flights.csv", "text/csv", text.bytes)
  tab.type(css("input[type=file]"), "flights.csv")
}

test "an export has the logged flights and no pencilled ones, and importing it changes nothing" {
  tab = open_with()
  tab.click("Pencil in the season")
  tab.click("Logbook")
  tab.click("Export")
  file = tab.downloads()[0]
  expect file.name == "logbook-2027-03-01.csv"
  expect file.text().lines()[1..] == [
    "2026-08-15,100,Aerotow,no,",
    "2026-12-20,7,Winch,no,",
    "2027-01-30,20,Winch,yes,",
    "2027-02-13,8,Winch,no,",
  ]
  import_text(tab, file.text())
  expect tab.has_text(css(".toast"), "Imported 0 flights. Skipped 4 that you had logged already.")
  expect totals(tab)[0] == "All flights 2 h 15 min 4 launches"
}

test "the sample is never exported, and imported flights take its place" {
  tab = open_tab("/")
  tab.click("Logbook")
  tab.click("Export")
  expect tab.downloads()[0].text().lines().size == 1
  import_text(tab, header + "2027-02-01,1:10,car tow,yes,First flight\r\n")
  expect tab.texts(css("tbody tr"))
    == ["Feb 1, 2027 1 h 10 min Car tow With instructor First flight"]
}

test "one bad row stops the whole import" {
  tab = open_with(flights: [])
  import_text(tab, header + "2027-02-01,10,winch,no,\r\n2027-06-01,10,winch,no,\r\n")
  expect tab.has_text(css(".toast"), "Nothing was imported. Row 3 has a date that hasn’t come yet.")
  expect totals(tab)[0] == "All flights 0 min 0 launches"
}

test "a file that isn't UTF-8 is refused" {
  tab = open_with(flights: [])
  tab.click("Logbook")
  tab.add_file("old.csv", "text/csv", concat([header, "2027-02-01,10,winch,no,caf"]) + [0xe9])
  tab.type(css("input[type=file]"), "old.csv")
  expect tab.has_text(css(".toast"), "Nothing was imported. Save the file as CSV in UTF-8")
  expect totals(tab)[0] == "All flights 0 min 0 launches"
}
