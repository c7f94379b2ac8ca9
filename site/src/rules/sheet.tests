import ./fixtures { day, flown }

const today = day("2027-03-01")
const header = "date,length,launch,instructor,note\n"

test "a logbook that's written out reads back the same" (lines: List<Line>) {
  var book = Logbook()
  expect add_lines(edit book, lines, day("9999-12-31")).skipped == 0
  expect read_sheet(write_sheet(book))
    == lines
      .map(it => if it.mark is :blank { Line { ..it, mark: :flown } } else { it })
      .sorted_by(line => (line.flight.day, line.mark is :pencilled))
}

test "a sheet from a spreadsheet can have its own separator, order, case and spare columns" {
  text = "Glider;Launch; Date ;Instructor;Length\r\nK21;AEROTOW;2027-02-01;Y;1:05\r\n;;;;\r\n"
  expect read_sheet(text)
    == [Line { flight: flown("2027-02-01", minutes: 65, launch: :aerotow, role: :dual), note: "" }]
}

fn reason_for(text: Str) -> Text {
  _ = read_sheet(text) catch bad { return bad.reason }
  "It was read."
}

test "a bad sheet says where it's wrong" {
  expect reason_for("") == "The first row has no column called “date”."
  expect reason_for(header + "2027-02-01,5,winch,no,\n1/2/27,5,winch,no,\n")
    == "Row 3 needs a date like 2026-08-15."
  expect reason_for("pencilled," + header + "maybe,2027-02-01,5,winch,no,\n")
    == "Row 2 needs yes, no or nothing under “pencilled”."
  expect reason_for(header + "2027-02-01,0,winch,no,\n") == "Row 2 needs a length like 45 or 1:20."
  expect reason_for(header + "2027-02-01,5,rocket,no,\n")
    .starts_with("Row 2 needs one of these launches: Winch, Aerotow")
  expect reason_for(header + "2027-02-01,5,winch,,\n")
    == "Row 2 needs yes or no under “instructor”."
  expect reason_for(header + "2027-02-01,5\n").starts_with("Line 2 isn’t valid CSV")
}

test "flights that are alike are all imported, but only once" {
  circuit = Line { flight: flown("2027-02-01"), note: "" }
  var book = Logbook()
  expect add_lines(edit book, [circuit; 2], today).logged == 2
  expect add_lines(edit book, [circuit; 3], today).logged == 1
  expect add_lines(edit book, [circuit; 3], today).logged == 0
}

test "a note full of tabs isn't taken for the sheet's separator" {
  expect read_sheet(header + "2027-02-01,5,winch,no,\"\t\n\t\n\ta\"\n")[0].note == "\t\n\t\n\ta"
}

test "a backup brings back a deleted flight with its own note, though another is just like it" {
  circuit = flown("2027-02-01")
  backup = [Line { flight: circuit, note: "First solo" }, Line { flight: circuit, note: "Again" }]
  var book = Logbook()
  expect add_lines(edit book, backup, today).logged == 2
  book.strike_out(book.logged[0].id)
  expect add_lines(edit book, backup, today).logged == 1
  expect book.logged.map(entry => entry.note) == ["Again", "First solo"]
}

fn counts(done: Imported) -> (Int, Int, Int) { (done.logged, done.pencilled, done.skipped) }

fn notes(entries: [Entry]) -> List<Text> { entries.map(entry => entry.note) }

test "a row is pencilled in if it's after today or marked, and is logged otherwise" {
  lines = read_sheet("""
    date,length,launch,instructor,note,Pencilled
    2027-02-28,1,winch,no,Yesterday,no
    2027-03-01,2,winch,no,Today,
    2027-03-02,3,winch,no,Tomorrow,no
    2027-02-28,4,winch,no,Marked yesterday,yes
    2027-03-01,5,winch,no,Marked today, Y
    """)
  var book = Logbook()
  expect counts(add_lines(edit book, lines, today)) == (2, 3, 0)
  expect notes(book.logged) == ["Yesterday", "Today"]
  expect notes(book.pencilled) == ["Tomorrow", "Marked yesterday", "Marked today"]
}

test "pencilled flights that are alike are counted, even with other notes" {
  circuit = flown("2027-04-18")
  var book = Logbook()
  for note in ["Reworded", "Third"] { book.pencil(circuit, note, today) }
  lines = ["Third", "First", "Second"].map(note => Line { flight: circuit, note })
  expect counts(add_lines(edit book, lines, today)) == (0, 1, 2)
  expect notes(book.pencilled) == ["Reworded", "Third", "Second"]
}

test "a row that was pencilled in isn't logged by a second import once its day has come" {
  lines = [Line { flight: flown("2027-03-02"), note: "" }]
  var book = Logbook()
  expect counts(add_lines(edit book, lines, today)) == (0, 1, 0)
  expect counts(add_lines(edit book, lines, today + 1)) == (0, 0, 1)

  // Nor does it come back once she has logged it, even if the clock goes back.
  book.log(lines[0].flight, "Flown", today + 1, replacing: book.pencilled[0].id)
  for on in [today + 1, today] { expect counts(add_lines(edit book, lines, on)) == (0, 0, 1) }
}

test "one of a day's circuits that she has flown isn't logged twice, whatever the notes say" {
  circuit = flown("2027-03-01")
  var book = Logbook()
  book.log(circuit, "", today)
  lines = [
    Line { flight: circuit, note: "", mark: :pencilled },
    Line { flight: circuit, note: "Good landing" },
  ]
  expect counts(add_lines(edit book, lines, today)) == (0, 1, 1)
}

test "a pencilled flight that she has logged since accounts for the row with its note" {
  circuit = flown("2027-03-01")
  var book = Logbook()
  book.log(circuit, "Stalls", today)
  lines = ["Spins", "Stalls"].map(note => Line { flight: circuit, note, mark: :pencilled })
  expect counts(add_lines(edit book, lines, today)) == (0, 1, 1)
  expect notes(book.pencilled) == ["Spins"]
}

test "a sample flight accounts for no row, and goes only when one is logged" {
  circuit = flown("2027-03-01")
  var book = Logbook()
  book.log(circuit, "Sample", today, is_sample: true)
  line = Line { flight: circuit, note: "Mine" }
  expect counts(add_lines(edit book, [Line { ..line, mark: :pencilled }], today)) == (0, 1, 0)
  expect counts(add_lines(edit book, [line], today)) == (0, 0, 1)
  expect notes(book.logged) == ["Sample"]
  expect counts(add_lines(edit book, [line; 2], today)) == (1, 0, 1)
  expect notes(book.logged) == ["Mine"]
}
