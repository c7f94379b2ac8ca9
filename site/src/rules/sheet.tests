import ./fixtures { day, flown, today }
import ./importing { add_lines }

const header = "date,length,launch,instructor,note\n"

test "a logbook that's written out reads back the same" (lines: List<Line>) {
  var book = Logbook()
  expect add_lines(edit book, lines, day("9999-12-31")).skipped == 0
  expect read_sheet(write_sheet(book), day("9999-12-31"))
    == lines
      .map(it => if it.mark is :blank { Line { ..it, mark: :no } } else { it })
      .sorted_by(line => (line.flight.day, line.mark is :yes))
}

test "a sheet from a spreadsheet can have its own separator, order, case and spare columns" {
  text = "Glider;Launch; Date ;Instructor;Length\r\nK21;AEROTOW;2027-02-01;Y;1:05\r\n;;;;\r\n"
  expect read_sheet(text, today)
    == [Line { flight: flown("2027-02-01", minutes: 65, launch: :aerotow, role: :dual), note: "" }]
}

fn reason_for(text: Str) -> Text {
  _ = read_sheet(text, today) catch bad { return bad.reason }
  "It was read."
}

test "a bad sheet says where it's wrong" {
  expect reason_for("") == "The first row has no column called “date”."
  expect reason_for(header + "2027-02-01,5,winch,no,\n1/2/27,5,winch,no,\n")
    == "Row 3 needs a date like 2026-08-15."
  expect reason_for("pencilled," + header + "maybe,2027-02-01,5,winch,no,\n")
    == "Row 2 needs yes, no or nothing under “pencilled”."
  expect reason_for(
    "pencilled," + header + "no,2027-03-01,5,winch,no,\nno,2027-03-02,5,winch,no,\n"
  ) == "Row 3 is dated after today, so it can’t have no under “pencilled”."
  expect reason_for(header + "2027-02-01,0,winch,no,\n") == "Row 2 needs a length like 45 or 1:20."
  expect reason_for(header + "2027-02-01,5,rocket,no,\n")
    .starts_with("Row 2 needs one of these launches: Winch, Aerotow")
  expect reason_for(header + "2027-02-01,5,winch,,\n")
    == "Row 2 needs yes or no under “instructor”."
  expect reason_for(header + "2027-02-01,5\n").starts_with("Line 2 isn’t valid CSV")
}

test "a note full of tabs isn't taken for the sheet's separator" {
  expect read_sheet(header + "2027-02-01,5,winch,no,\"\t\n\t\n\ta\"\n", today)[0].note
    == "\t\n\t\n\ta"
}
