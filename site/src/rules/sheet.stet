// The logbook as a CSV file, to keep as a backup or to bring in from a spreadsheet.
import csv
import time
import ./calendar { Day, date_of }
import ./flight { Flight, Launch, Role, not_among }
import ./length { parse_length }
import ./logbook { Entry, Logbook }

pub const columns: List<Text> = ["date", "length", "launch", "instructor", "note"]

pub data Line { flight: Flight, note: Text }

fn line_of(entry: Entry) -> Line { Line { flight: entry.flight, note: entry.note } }

pub data BadSheet { reason: Text }

// Writes the flights that she has logged, oldest first, and none that are pencilled or made up.
pub fn write_sheet(book: Logbook) -> Text {
  var sheet = csv.Writer.for_people(',', columns: [:general, :general, :words, :words, :words])
  sheet.write_row(columns)
  for entry in book.logged.filter(it => not it.is_sample).sorted_by(it => it.flight.day) {
    flight = entry.flight
    instructor = if flight.role is :dual { "yes" } else { "no" }
    sheet.write_row([
      "{date_of(flight.day)}",
      "{flight.minutes}",
      flight.launch.label,
      instructor,
      entry.note,
    ])
  }

  // Without this byte-order mark, Excel garbles letters that have accents.
  "\u{feff}{sheet.take_text()}"
}

// Reads every flight in a sheet, or else fails at the first row that's wrong.
pub fn read_sheet(text: Str, today: Day) -> List<Line> fails BadSheet {
  read_rows(text, today) catch csv.ParseError(problem) {
    fail BadSheet { reason: "Line {problem.line} isn’t valid CSV: {problem.kind.message()}." }
  }
}

fn read_rows(text: Str, today: Day) -> List<Line> {
  // The guess goes by the header alone, since a note may be full of tabs or semicolons.
  var reader = csv.named_reader(text, csv.guess_separator(text.cut('\n').0))
  reader.rename_columns(name => name.trim().lower_ascii())
  if columns.first_where(name => name != "note" and not reader.names.has(name)) is some(missing) {
    fail BadSheet { reason: "The first row has no column called “{missing}”." }
  }

  var lines = List<Line>()
  while reader.next() {
    if reader.row.all(cell => cell.is_blank()) { continue }
    lines.push(read_line(reader, today))
  }

  lines
}

fn read_line(reader: csv.Reader, today: Day) -> Line {
  date =
    time.Date.parse(cell(reader, "date")) else fail bad_row(reader, "needs a date like 2026-08-15")
  if date.day_number() > today { fail bad_row(reader, "has a date that hasn’t come yet") }
  minutes =
    parse_length(cell(reader, "length")) else fail bad_row(reader, "needs a length like 45 or 1:20")
  launch = Launch.all.first_where(it => it.label.equals_no_case_ascii(cell(reader, "launch")))
    else fail bad_row(
      reader,
      "needs one of these launches: {Launch.all.map(it => Text(it.label)).join(", ")}",
    )
  role = role_for(cell(reader, "instructor"))
    else fail bad_row(reader, "needs yes or no under “instructor”")
  Line {
    flight: Flight { day: date.day_number(), minutes, launch, role },
    note: csv.unescape_formula(reader.get("note") else ""),
  }
}

fn cell(reader: csv.Reader, column: Str) -> Text {
  (reader.get(column) else "").trim().lower_ascii()
}

table role_for(instructor: Str) -> Role? {
  "yes" or "y" or "true" => some(:dual)
  "no" or "n" or "false" => some(:solo)
  else                   => none
}

fn bad_row(reader: csv.Reader, problem: Str) -> BadSheet {
  BadSheet { reason: "Row {reader.row_number} {problem}." }
}

// Logs the flights that aren't in the logbook already, and returns how many that was. Importing a
// file twice would otherwise double her launches. Real flights also take the sample's place.
pub fn add_lines(edit book: Logbook, lines: [Line], today: Day) -> Int {
  spec kept = (old book.logged).filter(entry => lines.is_empty() or not entry.is_sample)

  // It's accepted if no flight is in the future, and her own flights stay as they were.
  claim if every line in lines { line.flight.day <= today } { succeeds }
  claim if succeeds {
    book.logged.size == kept.size + result and book.logged[..kept.size] == kept
  }

  claim book.pencilled == old book.pencilled

  // She ends up with each flight as often as the logbook or the sheet had it, whichever is more.
  claim if succeeds {
    every flight: Flight {
      book.logged.count(entry => entry.flight == flight) == max(
        kept.count(entry => entry.flight == flight),
        lines.count(line => line.flight == flight),
      )
    }
  }

  // And no note is doubled or made up, so a backup brings back just what she had lost.
  claim if succeeds {
    every line: Line {
      book.logged.count(entry => line_of(entry) == line)
        <= max(kept.count(entry => line_of(entry) == line), lines.count(it => it == line))
    }
  }

  if not lines.is_empty() { book.remove_sample() }
  unknown = not_yet_logged(lines, book.logged.map(line_of))
  for at, line in unknown {
    // The sample has gone, so logging removes nothing.
    invariant lines.is_empty() or every entry in book.logged { not entry.is_sample }
    invariant book.logged.size == kept.size + at and book.logged[..kept.size] == kept
    invariant every flight: Flight {
      book.logged.count(entry => entry.flight == flight)
        == kept.count(entry => entry.flight == flight)
          + unknown[..at].count(it => it.flight == flight)
    }

    invariant every other: Line {
      book.logged.count(entry => line_of(entry) == other)
        == kept.count(entry => line_of(entry) == other) + unknown[..at].count(it => it == other)
    }

    book.log(line.flight, line.note, today)
  }

  unknown.size
}

// A logged flight accounts for a line with its own note if there is one, and otherwise for any line
// that's alike, since she may have reworded the note.
fn not_yet_logged(lines: [Line], logged: [Line]) -> List<Line> {
  claim every flight: Flight {
    result.count(it => it.flight == flight)
      == max(0, lines.count(it => it.flight == flight) - logged.count(it => it.flight == flight))
  }

  claim every line: Line {
    result.count(it => it == line)
      <= max(0, lines.count(it => it == line) - logged.count(it => it == line))
  }

  var unmatched: List<Line> = logged, others = List<Line>()
  for at, line in lines {
    invariant every flight: Flight {
      others.count(it => it.flight == flight) - unmatched.count(it => it.flight == flight)
        == lines[..at].count(it => it.flight == flight) - logged.count(it => it.flight == flight)
    }

    invariant every other: Line {
      spare = logged.count(it => it == other) - lines[..at].count(it => it == other)
      unmatched.count(it => it == other) == max(0, spare)
        and others.count(it => it == other) == max(0, -spare)
    }

    if unmatched.find(line) is some(twin) { unmatched.remove(twin) } else { others.push(line) }
  }

  not_among(others, unmatched.map(it => it.flight), it => it.flight)
}
