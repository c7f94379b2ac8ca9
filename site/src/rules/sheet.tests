import ./fixtures { day, flown }

const today = day("2027-03-01")
const header = "date,length,launch,instructor,note\n"

test "a logbook that's written out reads back the same" (lines: List<Line>) {
  var book = Logbook()
  last_day = day("9999-12-31")
  expect add_lines(edit book, lines, last_day) == lines.size
  expect read_sheet(write_sheet(book), last_day) == lines.sorted_by(line => line.flight.day)
}

test "a sheet from a spreadsheet can have its own separator, order, case and spare columns" {
  text = "Glider;Launch; Date ;Instructor;Length\r\nK21;AEROTOW;2027-02-01;Y;1:05\r\n;;;;\r\n"
  expect read_sheet(text, today)
    == [Line { flight: flown("2027-02-01", minutes: 65, launch: :aerotow, role: :dual), note: "" }]
}

fn reason_for(text: Str) -> Text {
  _ = read_sheet(text, today) catch bad { return bad.reason }
  "It was read."
}

test "a bad sheet says where it's wrong" {
  expect reason_for("") == "The first row has no column called “date”."
  expect reason_for(header + "2027-02-01,5,winch,no,\n1/2/27,5,winch,no,\n")
    == "Row 3 needs a date like 2026-08-15."
  expect reason_for(header + "2027-03-02,5,winch,no,\n") == "Row 2 has a date that hasn’t come yet."
  expect reason_for(header + "2027-02-01,0,winch,no,\n") == "Row 2 needs a length like 45 or 1:20."
  expect reason_for(header + "2027-02-01,5,rocket,no,\n")
    .starts_with("Row 2 needs one of these launches: Winch, Aerotow")
  expect reason_for(header + "2027-02-01,5,winch,,\n")
    == "Row 2 needs yes or no under “instructor”."
  expect reason_for(header + "2027-02-01,5\n").starts_with("Line 2 isn’t valid CSV")
}

test "flights that are alike are all imported, but only once" {
  circuit = Line { flight: flown("2027-02-01"), note: "" }
  var book = Logbook()
  expect add_lines(edit book, [circuit; 2], today) == 2
  expect add_lines(edit book, [circuit; 3], today) == 1
  expect add_lines(edit book, [circuit; 3], today) == 0
}

test "a note full of tabs isn't taken for the sheet's separator" {
  expect read_sheet(header + "2027-02-01,5,winch,no,\"\t\n\t\n\ta\"\n", today)[0].note
    == "\t\n\t\n\ta"
}

test "a backup brings back a deleted flight with its own note, though another is just like it" {
  circuit = flown("2027-02-01")
  backup = [Line { flight: circuit, note: "First solo" }, Line { flight: circuit, note: "Again" }]
  var book = Logbook()
  expect add_lines(edit book, backup, today) == 2
  book.strike_out(book.logged[0].id)
  expect add_lines(edit book, backup, today) == 1
  expect book.logged.map(entry => entry.note) == ["Again", "First solo"]
}
