// Reads and writes the logbook as a CSV file, for a backup or a spreadsheet. importing.stet takes
// in the lines that are read.
import csv
import time
import ./calendar { Day, date_of }
import ./flight { Flight, Launch }
import ./length { parse_length }
import ./logbook { Logbook, Noted }

pub const needed_columns: List<Text> = ["date", "length", "launch", "instructor"]

// What a row has under "pencilled".
pub type Mark = blank | no | yes

pub data Line { flight: Flight, note: Text, mark: Mark = :blank }

pub fn Line.noted(self) -> Noted { Noted { flight: @flight, note: @note } }

// Logging it would put an imagined flight in her totals. If it were pencilled in, a second import
// would log it once its day had come.
pub fn Line.is_too_soon(self, today: Day) -> Bool { @mark is :no and @flight.day > today }

pub data BadSheet { reason: Text }

// Returns the flights that she has logged or pencilled in, oldest first, and none that are made up.
fn lines_of(book: Logbook) -> List<Line> {
  claim every at in 1..result.size { result[at - 1].flight.day <= result[at].flight.day }
  claim every line: Line {
    result.count(it => it == line) == match line.mark {
      :yes => book.pencilled.count(entry => entry.noted() == line.noted())
      :no => book.logged.count(entry => not entry.is_sample and entry.noted() == line.noted())
      :blank => 0
    }
  }

  logged = book.logged
    .filter(it => not it.is_sample)
    .map(it => Line { flight: it.flight, note: it.note, mark: :no })
  pencilled = book.pencilled.map(it => Line { flight: it.flight, note: it.note, mark: :yes })
  (logged + pencilled).sorted_by(line => line.flight.day)
}

pub fn write_sheet(book: Logbook) -> Text {
  var sheet =
    csv.Writer.for_people(',', columns: [:general, :general, :words, :words, :words, :words])
  sheet.write_row(needed_columns + ["note", "pencilled"])
  for line in lines_of(book) {
    flight = line.flight
    sheet.write_row([
      "{date_of(flight.day)}",
      "{flight.minutes}",
      flight.launch.label,
      if flight.role is :dual { "yes" } else { "no" },
      line.note,
      if line.mark is :yes { "yes" } else { "no" },
    ])
  }

  // Without this byte-order mark, Excel garbles letters that have accents.
  "\u{feff}{sheet.take_text()}"
}

// Reads every flight in a sheet, or else fails at the first row that's wrong.
pub fn read_sheet(text: Str, today: Day) -> List<Line> fails BadSheet {
  read_rows(text, today) catch csv.ParseError(problem) {
    fail BadSheet { reason: "Line {problem.line} isn’t valid CSV: {problem.kind.message()}." }
  }
}

fn read_rows(text: Str, today: Day) -> List<Line> {
  // The guess goes by the header alone, since a note may be full of tabs or semicolons.
  var reader = csv.named_reader(text, csv.guess_separator(text.cut('\n').0))
  reader.rename_columns(name => name.trim().lower_ascii())
  if needed_columns.first_where(name => not reader.names.has(name)) is some(missing) {
    fail BadSheet { reason: "The first row has no column called “{missing}”." }
  }

  var lines = List<Line>()
  while reader.next() {
    if reader.row.all(cell => cell.is_blank()) { continue }
    line = read_line(reader)
    if line.is_too_soon(today) {
      fail bad_row(reader, "is dated after today, so it can’t have no under “pencilled”")
    }

    lines.push(line)
  }

  lines
}

fn read_line(reader: csv.Reader) -> Line {
  date =
    time.Date.parse(cell(reader, "date")) else fail bad_row(reader, "needs a date like 2026-08-15")
  minutes =
    parse_length(cell(reader, "length")) else fail bad_row(reader, "needs a length like 45 or 1:20")
  launch = Launch.all.first_where(it => it.label.equals_no_case_ascii(cell(reader, "launch")))
    else fail bad_row(
      reader,
      "needs one of these launches: {Launch.all.map(it => Text(it.label)).join(", ")}",
    )
  is_dual = yes_or_no(cell(reader, "instructor"))
    else fail bad_row(reader, "needs yes or no under “instructor”")
  mark = read_mark(cell(reader, "pencilled"))
    else fail bad_row(reader, "needs yes, no or nothing under “pencilled”")
  Line {
    flight: Flight {
      day: date.day_number(),
      minutes,
      launch,
      role: if is_dual { :dual } else { :solo },
    },
    note: csv.unescape_formula(reader.get("note") else ""),
    mark,
  }
}

fn read_mark(answer: Str) -> Mark? {
  if answer.is_empty() { return Mark.blank }
  if try yes_or_no(answer) { Mark.yes } else { Mark.no }
}

fn cell(reader: csv.Reader, column: Str) -> Text {
  (reader.get(column) else "").trim().lower_ascii()
}

table yes_or_no(answer: Str) -> Bool? {
  "yes" or "y" or "true" => some(true)
  "no" or "n" or "false" => some(false)
  else                   => none
}

fn bad_row(reader: csv.Reader, problem: Str) -> BadSheet {
  BadSheet { reason: "Row {reader.row_number} {problem}." }
}
