import test_tabs { BrowserTab, css, open_tab, role }
import ../pages { open_solo, open_with, totals }

with test_tabs

const header = "date,length,launch,instructor,note\r\n"

fn import_text(tab: BrowserTab, text: Str) {
  tab.click(role(:tab, "Logbook"))
  tab.add_file("flights.csv", "text/csv", text.bytes)
  tab.type(css("input[type=file]"), "flights.csv")
}

fn pencilled(tab: BrowserTab) -> List<Text> {
  tab.click(role(:tab, "Outlook"))
  tab.texts(css(".pencil-card .trip"))
}

test "an export has the logged flights and no pencilled ones, and importing it changes nothing" {
  tab = open_with()
  tab.click("Pencil in the season")
  tab.click("Logbook")
  tab.click("Export")
  file = tab.downloads()[0]
  expect file.name == "logbook-2027-03-01.csv"
  expect file.text().lines()[1..] == [
    "2026-08-15,100,Aerotow,no,",
    "2026-12-20,7,Winch,no,",
    "2027-01-30,20,Winch,yes,",
    "2027-02-13,8,Winch,no,",
  ]
  import_text(tab, file.text())
  expect tab.has_text(
    css(".toast"),
    "Logged 0 flights, pencilled in 0 and skipped 4 that you had already.",
  )
  expect totals(tab)[0] == "All flights 2 h 15 min 4 launches"
}

test "the sample is never exported, and imported flights take its place" {
  tab = open_tab("/")
  tab.click("Logbook")
  tab.click("Export")
  expect tab.downloads()[0].text().lines().size == 1
  import_text(tab, header + "2027-02-01,1:10,car tow,yes,First flight\r\n")
  expect tab.texts(css("tbody tr"))
    == ["Feb 1, 2027 1 h 10 min Car tow With instructor First flight"]
}

const past_and_future =
  "date,length,launch,instructor\n2027-02-20,25,Winch,no\n2027-03-02,1:20,Aerotow,yes\n"

test "a row that's dated after today is pencilled in, and the others are logged" {
  tab = open_solo()
  import_text(tab, past_and_future)
  expect tab.has_text(css(".toast"), "Logged 1 flight, pencilled in 1 and skipped 0 ")
  expect totals(tab)[0] == "All flights 55 min 4 launches"
  expect pencilled(tab) == ["Tue, Mar 2 1 aerotow with an instructor, 1 h 20 min"]
}

test "one bad row stops the whole import" {
  tab = open_solo()
  import_text(tab, past_and_future + "2027-04-18,10,Catapult,no\n")
  expect tab.has_text(css(".toast"), "Nothing was imported. Row 4 needs one of these launches")
  expect totals(tab)[0] == "All flights 30 min 3 launches" and pencilled(tab) == []
}

test "two tabs that import the same file add its flights once" {
  (first, second) = (open_solo(), open_tab("/"))
  for tab in [first, second] { import_text(tab, past_and_future) }
  expect second.has_text(css(".toast"), "Logged 0 flights, pencilled in 0 and skipped 2 ")
  expect totals(first)[0] == "All flights 55 min 4 launches" and pencilled(first).size == 1
}

test "a file that isn't UTF-8 is refused" {
  tab = open_with(flights: [])
  tab.click("Logbook")
  tab.add_file("old.csv", "text/csv", concat([header, "2027-02-01,10,winch,no,caf"]) + [0xe9])
  tab.type(css("input[type=file]"), "old.csv")
  expect tab.has_text(css(".toast"), "Nothing was imported. Save the file as CSV in UTF-8")
  expect totals(tab)[0] == "All flights 0 min 0 launches"
}
