import test_tabs { BrowserTab, css, open_tab, role, wait }
import ../pages {
  fallbacks, fill_flight, import_text, open_solo, open_with, take_off, totals, verdicts,
}
import ../rules/fixtures { flown, only_solo, the_nine }

with test_tabs

const header = "date,length,launch,instructor,note\r\n"

fn pencilled_rows(tab: BrowserTab) -> List<Text> {
  tab.click(role(:tab, "Outlook"))
  tab.texts(css(".pencil-card .trip"))
}

fn export_text(tab: BrowserTab) -> Text {
  tab.click(role(:tab, "Logbook"))
  tab.click("Export")
  tab.downloads()[tab.downloads().size - 1].text()
}

// Opens another browser, with the same rules as `open_solo` and no flights.
fn open_phone() -> BrowserTab {
  open_with(privileges: only_solo, flights: [], browser: "phone")
}

test "an export has the logged and pencilled flights in order, and importing it changes nothing" {
  tab = open_with(pencilled: [
    flown("2027-04-03", minutes: 30, launch: :aerotow, role: :dual),
    flown("2027-03-01"),
    flown("2027-02-01"),
  ])
  text = export_text(tab)
  expect tab.has_text(css(".transfer"), "Your pencilled flights go along.")
  expect tab.downloads()[0].name == "logbook-2027-03-01.csv"
  expect text.lines()[0].ends_with("date,length,launch,instructor,note,pencilled")
  expect text.lines()[1..] == [
    "2026-08-15,100,Aerotow,no,,no",
    "2026-12-20,7,Winch,no,,no",
    "2027-01-30,20,Winch,yes,,no",
    "2027-02-01,10,Winch,no,,yes",
    "2027-02-13,8,Winch,no,,no",
    "2027-03-01,10,Winch,no,,yes",
    "2027-04-03,30,Aerotow,yes,,yes",
  ]
  import_text(tab, text)
  expect tab.has_text(
    css(".toast"),
    "Logged 0 flights, pencilled in 0 and skipped 7 that you had already.",
  )
  expect totals(tab)[0] == "All flights 2 h 15 min 4 launches" and export_text(tab) == text
}

test "the season goes to another browser, and a later import brings back just what's missing" {
  text = export_text(open_solo(pencilled: the_nine))
  rows = text.lines()[1..]
  expect rows.size == 12
    and rows[0].starts_with("2027-02-06")
    and rows[11].starts_with("2027-09-05")

  phone = open_phone()
  import_text(phone, text)
  expect phone.has_text(css(".toast"), "Logged 3 flights, pencilled in 9 and skipped 0 ")
  for _ in 0..2 {
    phone.click(role(:tab, "Outlook"))
    expect verdicts(phone) == ["Lapses May 7, in 67 days"]
    expect phone.has_text(css(".season-card .lead"), "You need no more flights")
    expect fallbacks(phone, ".pencil-card") == [
      "Fallback for Apr 18: Sun, May 2",
      "Fallback for Jun 27: Sun, Jul 11",
      "Fallback for Sep 5: Sun, Sep 19",
    ]
    phone.reload()
  }

  import_text(phone, text)
  expect phone.has_text(css(".toast"), "Logged 0 flights, pencilled in 0 and skipped 12 ")

  nine = pencilled_rows(phone)
  phone.click(css(".pencil-card li:nth-child(4) [aria-label^=Rub]"))
  phone.click(css(".pencil-card li:nth-child(1) [aria-label^=Change]"))
  phone.type("Note", "Ask for the K21")
  phone.click("Save")
  import_text(phone, text)
  expect phone.has_text(
    css(".toast", showing: "skipped 11"),
    "Logged 0 flights, pencilled in 1 and skipped 11 ",
  )
  expect pencilled_rows(phone) == ["{nine[0]} Ask for the K21"] + nine[1..]
}

test "flights that aren't counted go along, and are pencilled in even on a day off" {
  tab = open_solo(pencilled: the_nine)
  take_off(tab, "2027-04-18", "2027-04-18")
  nine = pencilled_rows(tab)
  text = export_text(tab)
  expect text.lines()[1..].size == 12

  tab.click(role(:tab, "Outlook"))
  tab.click("Rub out all")
  tab.click("Rub them out")
  expect pencilled_rows(tab) == []
  import_text(tab, text)
  expect pencilled_rows(tab) == nine and tab.count(css(".pencil-card .warning")) == 9

  tab.click("Club rules")
  tab.click("Delete Apr 18")
  expect pencilled_rows(tab).size == 9 and tab.count(css(".pencil-card .warning")) == 0
}

test "a pencilled flight keeps its exact note, and the sample stays" {
  note = `Spins, then "the ridge"`
  desk = open_tab("/")
  desk.click("Pencil in a flight")
  fill_flight(desk, "2027-03-06", "20")
  desk.click("An instructor will be aboard")
  desk.type("Note", note)
  desk.click("Save")
  text = export_text(desk)
  expect text.lines()[1..] == [`2027-03-06,20,Winch,yes,"Spins, then ""the ridge""",yes`]

  phone = open_tab("/", browser: "phone")
  import_text(phone, text)
  expect pencilled_rows(phone) == ["Sat, Mar 6 1 winch launch with an instructor, 20 min {note}"]
  expect totals(phone)[0] == "All flights 16 h 3 min 19 launches"
}

test "a pencilled flight that's imported on or after its day stays out of the totals" {
  text = export_text(open_solo(pencilled: [flown("2027-02-28"), flown("2027-03-01")]))
  phone = open_phone()
  import_text(phone, text)
  expect phone.has_text(css(".toast"), "Logged 3 flights, pencilled in 2 and skipped 0 ")
  expect totals(phone)[0] == "All flights 30 min 3 launches"
  expect pencilled_rows(phone) == [
    "Sun, Feb 28 1 solo winch launch, 10 min Did you fly it? It doesn’t count until you log it. Log",
    "Mon, Mar 1 1 solo winch launch, 10 min Log",
  ]
  expect verdicts(phone) == ["Lapses May 7, in 67 days"]
}

test "an export from before there was a column for pencilled flights still imports" {
  phone = open_phone()
  import_text(
    phone,
    "\u{feff}{header}2027-02-06,10,Winch,no,'=K8\r\n2027-03-01,80,Aerotow,yes,\r\n",
  )
  expect phone.texts(css("tbody tr"))
    == ["Mar 1, 2027 1 h 20 min Aerotow With instructor", "Feb 6, 2027 10 min Winch Solo =K8"]
}

test "the sample is never exported, and imported flights take its place" {
  tab = open_tab("/")
  tab.click("Logbook")
  tab.click("Export")
  expect tab.downloads()[0].text().lines().size == 1
  import_text(tab, header + "2027-02-01,1:10,car tow,yes,First flight\r\n")
  expect tab.texts(css("tbody tr"))
    == ["Feb 1, 2027 1 h 10 min Car tow With instructor First flight"]
}

const past_and_future =
  "date,length,launch,instructor\n2027-02-20,25,Winch,no\n2027-03-02,1:20,Aerotow,yes\n"

test "a row that's dated after today is pencilled in, and the others are logged" {
  tab = open_solo()
  import_text(tab, past_and_future)
  expect tab.has_text(css(".toast"), "Logged 1 flight, pencilled in 1 and skipped 0 ")
  expect totals(tab)[0] == "All flights 55 min 4 launches"
  expect pencilled_rows(tab) == ["Tue, Mar 2 1 aerotow with an instructor, 1 h 20 min"]
}

test "one bad row stops the whole import" {
  tab = open_solo()
  import_text(tab, past_and_future + "2027-04-18,10,Catapult,no\n")
  expect tab.has_text(css(".toast"), "Nothing was imported. Row 4 needs one of these launches")
  expect totals(tab)[0] == "All flights 30 min 3 launches" and pencilled_rows(tab) == []
}

test "two tabs that import the same file add its flights once" {
  (first, second) = (open_solo(), open_tab("/"))
  for tab in [first, second] { import_text(tab, past_and_future) }
  expect second.has_text(css(".toast"), "Logged 0 flights, pencilled in 0 and skipped 2 ")
  expect totals(first)[0] == "All flights 55 min 4 launches" and pencilled_rows(first).size == 1
}

test "a file that isn't UTF-8 is refused" {
  tab = open_with(flights: [])
  tab.click("Logbook")
  tab.add_file("old.csv", "text/csv", concat([header, "2027-02-01,10,winch,no,caf"]) + [0xe9])
  tab.type(css("input[type=file]"), "old.csv")
  expect tab.has_text(css(".toast"), "Nothing was imported. Save the file as CSV in UTF-8")
  expect totals(tab)[0] == "All flights 0 min 0 launches"
}

const marked_header = "date,length,launch,instructor,note,pencilled\n"

test "flights that she logged on her phone take the places of those that are pencilled here" {
  tab = open_solo(pencilled: [flown("2027-02-27"); 3])
  text = marked_header
    + "2027-02-06,10,Winch,no,,no\n".repeat(3)
    + "2027-02-27,10,Winch,no,K21,no\n".repeat(3)
  import_text(tab, text)
  expect tab.has_text(
    css(".toast"),
    "Logged 3 flights, pencilled in 0 and skipped 3 that you had already. Rubbed out 3 pencilled flights that you’ve now flown.",
  )
  import_text(tab, text)
  expect tab.has_text(css(".toast"), "Logged 0 flights, pencilled in 0 and skipped 6 ")
  expect tab.texts(css("tbody tr"))[..3] == ["Feb 27, 2027 10 min Winch Solo K21"; 3]
  expect totals(tab)[0] == "All flights 1 h 6 launches"
  expect pencilled_rows(tab) == [] and verdicts(tab) == ["Lapses May 28, in 88 days"]
}

test "a flown row leaves the pencilled flight that another row stands for" {
  tab = open_with(privileges: only_solo, flights: [], pencilled: [flown("2027-02-27"); 2])
  for _ in 0..2 {
    import_text(tab, marked_header + "2027-02-27,7,Winch,no,,no\n2027-02-27,10,Winch,no,,yes\n")
    expect totals(tab)[0] == "All flights 7 min 1 launch" and pencilled_rows(tab).size == 1
  }
}

test "unmarked rows that were pencilled in stay so, when they're imported again after their day" {
  text = "date,length,launch,instructor\n" + "2027-03-02,10,Winch,no\n".repeat(3)
  first = open_with(privileges: only_solo, flights: [])
  import_text(first, text)
  first.close()
  wait(48h)
  later = open_tab("/")
  import_text(later, text)
  expect totals(later)[0] == "All flights 0 min 0 launches" and pencilled_rows(later).size == 3
}

test "a row that's said to be flown, and is dated after today, refuses the file" {
  text = marked_header + "2027-03-02,10,Winch,no,,no\n".repeat(3)
  tab = open_with(privileges: only_solo, flights: [])
  import_text(tab, text)
  expect tab.has_text(css(".toast"), "Nothing was imported. Row 2 is dated after today")
  expect totals(tab)[0] == "All flights 0 min 0 launches" and pencilled_rows(tab) == []

  // It wasn't imported, so it can be once that day has come.
  tab.close()
  wait(24h)
  later = open_tab("/")
  import_text(later, text)
  expect later.has_text(css(".toast"), "Logged 3 flights, pencilled in 0 and skipped 0 ")
  expect totals(later)[0] == "All flights 30 min 3 launches"
  expect pencilled_rows(later) == [] and verdicts(later) == ["Lapses May 31, in 90 days"]
}
