// The logbook as a CSV file, to keep as a backup or to bring in from a spreadsheet.
import csv
import time
import ./calendar { Day, date_of }
import ./flight { Flight, Launch, not_among }
import ./length { parse_length }
import ./logbook { Entry, Logbook }

pub const needed_columns: List<Text> = ["date", "length", "launch", "instructor"]

// What a row has under "pencilled": nothing, no or yes.
pub type Mark = blank | flown | pencilled

pub data Line { flight: Flight, note: Text, mark: Mark = :blank }

// A date that has come doesn't make a pencilled flight a flown one.
fn Line.is_flown(self, today: Day) -> Bool { @mark is not :pencilled and @flight.day <= today }

// What an import compares, between the lines of a sheet and the flights that she has.
data Noted { flight: Flight, note: Text }

fn Line.noted(self) -> Noted { Noted { flight: @flight, note: @note } }

fn noted(entry: Entry) -> Noted { Noted { flight: entry.flight, note: entry.note } }

pub data Imported { logged: Int, pencilled: Int, skipped: Int }

pub data BadSheet { reason: Text }

// Returns the flights that she has logged or pencilled in, oldest first, and none that are made up.
fn lines_of(book: Logbook) -> List<Line> {
  claim every at in 1..result.size { result[at - 1].flight.day <= result[at].flight.day }
  claim every line: Line {
    result.count(it => it == line) == match line.mark {
      :pencilled => book.pencilled.count(entry => noted(entry) == line.noted())
      :flown => book.logged.count(entry => not entry.is_sample and noted(entry) == line.noted())
      :blank => 0
    }
  }

  logged = book.logged
    .filter(it => not it.is_sample)
    .map(it => Line { flight: it.flight, note: it.note, mark: :flown })
  pencilled = book.pencilled.map(it => Line { flight: it.flight, note: it.note, mark: :pencilled })
  (logged + pencilled).sorted_by(line => line.flight.day)
}

pub fn write_sheet(book: Logbook) -> Text {
  var sheet =
    csv.Writer.for_people(',', columns: [:general, :general, :words, :words, :words, :words])
  sheet.write_row(needed_columns + ["note", "pencilled"])
  for line in lines_of(book) {
    flight = line.flight
    sheet.write_row([
      "{date_of(flight.day)}",
      "{flight.minutes}",
      flight.launch.label,
      if flight.role is :dual { "yes" } else { "no" },
      line.note,
      if line.mark is :pencilled { "yes" } else { "no" },
    ])
  }

  // Without this byte-order mark, Excel garbles letters that have accents.
  "\u{feff}{sheet.take_text()}"
}

// Reads every flight in a sheet, or else fails at the first row that's wrong.
pub fn read_sheet(text: Str) -> List<Line> fails BadSheet {
  read_rows(text) catch csv.ParseError(problem) {
    fail BadSheet { reason: "Line {problem.line} isn’t valid CSV: {problem.kind.message()}." }
  }
}

fn read_rows(text: Str) -> List<Line> {
  // The guess goes by the header alone, since a note may be full of tabs or semicolons.
  var reader = csv.named_reader(text, csv.guess_separator(text.cut('\n').0))
  reader.rename_columns(name => name.trim().lower_ascii())
  if needed_columns.first_where(name => not reader.names.has(name)) is some(missing) {
    fail BadSheet { reason: "The first row has no column called “{missing}”." }
  }

  var lines = List<Line>()
  while reader.next() {
    if reader.row.all(cell => cell.is_blank()) { continue }
    lines.push(read_line(reader))
  }

  lines
}

fn read_line(reader: csv.Reader) -> Line {
  date =
    time.Date.parse(cell(reader, "date")) else fail bad_row(reader, "needs a date like 2026-08-15")
  minutes =
    parse_length(cell(reader, "length")) else fail bad_row(reader, "needs a length like 45 or 1:20")
  launch = Launch.all.first_where(it => it.label.equals_no_case_ascii(cell(reader, "launch")))
    else fail bad_row(
      reader,
      "needs one of these launches: {Launch.all.map(it => Text(it.label)).join(", ")}",
    )
  is_dual = yes_or_no(cell(reader, "instructor"))
    else fail bad_row(reader, "needs yes or no under “instructor”")
  mark = read_mark(cell(reader, "pencilled"))
    else fail bad_row(reader, "needs yes, no or nothing under “pencilled”")
  Line {
    flight: Flight {
      day: date.day_number(),
      minutes,
      launch,
      role: if is_dual { :dual } else { :solo },
    },
    note: csv.unescape_formula(reader.get("note") else ""),
    mark,
  }
}

fn read_mark(answer: Str) -> Mark? {
  if answer.is_empty() { return Mark.blank }
  if try yes_or_no(answer) { Mark.pencilled } else { Mark.flown }
}

fn cell(reader: csv.Reader, column: Str) -> Text {
  (reader.get(column) else "").trim().lower_ascii()
}

table yes_or_no(answer: Str) -> Bool? {
  "yes" or "y" or "true" => some(true)
  "no" or "n" or "false" => some(false)
  else                   => none
}

fn bad_row(reader: csv.Reader, problem: Str) -> BadSheet {
  BadSheet { reason: "Row {reader.row_number} {problem}." }
}

// Logs or pencils in the flights that she doesn't have already. Importing a file twice would
// otherwise double her launches. A flight that it logs also takes the sample's place.
pub fn add_lines(edit book: Logbook, lines: [Line], today: Day) -> Imported {
  spec own = own_logged(old book)
  spec had = old book.pencilled

  // No sheet is refused, her own flights stay as they were, and the figures say what was done.
  claim succeeds and result.logged + result.pencilled + result.skipped == lines.size
  claim succeeds
    and if result.logged == 0 {
      book.logged == old book.logged
    } else {
      book.logged.size == own.size + result.logged and book.logged[..own.size] == own
    }

  claim succeeds
    and book.pencilled.size == had.size + result.pencilled
    and book.pencilled[..had.size] == had

  // She ends up with each flight as often as the logbook or the sheet had it, whichever is more.
  claim every flight: Flight {
    times_logged(book, flight) + times_pencilled(book, flight) == max(
      times_logged(old book, flight) + times_pencilled(old book, flight),
      lines.count(it => it.flight == flight),
    )
  }

  // So if she has them all, nothing changes.
  claim if every flight: Flight {
    lines.count(it => it.flight == flight)
      <= times_logged(old book, flight) + times_pencilled(old book, flight)
  } {
    book.logged == old book.logged and book.pencilled == had
  }

  // Every flight that the sheet says she flew is in her totals.
  claim every flight: Flight {
    flight.day > today
      or times_logged(book, flight) >= lines.count(it => it.flight == flight and it.mark is :flown)
  }

  // No imagined flight gets into her totals, and no line that was flown is pencilled in.
  claim every flight: Flight {
    flown =
      lines.count(it => it.flight == flight and flight.day <= today and it.mark is not :pencilled)
    imagined =
      lines.count(it => it.flight == flight and (flight.day > today or it.mark is :pencilled))
    times_logged(book, flight) <= max(times_logged(old book, flight), flown)
      and times_pencilled(book, flight) <= max(times_pencilled(old book, flight), imagined)
  }

  // And no note is doubled or made up, so a backup brings back just what she had lost.
  claim every one: Noted {
    in_sheet = lines.count(it => it.noted() == one)
    own_logged(book).count(it => noted(it) == one)
        <= max(own.count(it => noted(it) == one), in_sheet)
      and book.pencilled.count(it => noted(it) == one)
        <= max(had.count(it => noted(it) == one), in_sheet)
  }

  flown = lines.filter(it => it.is_flown(today)).map(it => it.noted())
  imagined = lines.filter(it => not it.is_flown(today)).map(it => it.noted())
  logged = book.logged.filter(entry => not entry.is_sample).map(noted)
  pencilled = book.pencilled.map(noted)

  // Like is matched with like first, or a pencilled line could use up the logged flight that a
  // flown line stands for, which would then be logged twice. What's left over is matched across,
  // since she may have logged a flight in one browser that's still pencilled in the other.
  to_log = without(without(flown, logged), without(pencilled, imagined))
  to_pencil = without(without(imagined, pencilled), without(logged, flown))

  // Each line to log is a flown one, so logging can't refuse it.
  prove every line in to_log { line.flight.day <= today } by {
    prove to_log.count(it => it == line) > 0
    prove flown.count(it => it == line) > 0
  }

  log_all(edit book, to_log, today)
  pencil_all(edit book, to_pencil)

  // These tie the lists that were matched to the sheet and the logbook that the claims count.
  prove every flight: Flight { times(logged, flight) == times_logged(old book, flight) }
  prove every flight: Flight {
    times(flown, flight) + times(imagined, flight) == lines.count(it => it.flight == flight)
  }

  prove to_log.is_empty() or times(to_log, to_log[0].flight) > 0
  prove to_pencil.is_empty() or times(to_pencil, to_pencil[0].flight) > 0
  prove every one: Noted {
    flown.count(it => it == one) + imagined.count(it => it == one)
      == lines.count(it => it.noted() == one)
  }

  prove every one: Noted {
    logged.count(it => it == one) == own.count(it => noted(it) == one)
  }

  prove every one: Noted {
    pencilled.count(it => it == one) == had.count(it => noted(it) == one)
  }

  Imported {
    logged: to_log.size,
    pencilled: to_pencil.size,
    skipped: lines.size - to_log.size - to_pencil.size,
  }
}

// Importing a sheet a second time changes nothing, even on another day.
pub proof fn a_second_import_adds_nothing(
  book: Logbook,
  lines: List<Line>,
  today: Day,
  later: Day,
) {
  spec once = after_import(book, lines, today)
  spec twice = after_import(once, lines, later)
  claim twice.logged == once.logged and twice.pencilled == once.pencilled
}

spec fn after_import(book: Logbook, lines: List<Line>, today: Day) -> Logbook {
  var after = book
  _ = add_lines(edit after, lines, today) catch _ { return book }
  after
}

fn log_all(edit book: Logbook, lines: [Noted], today: Day) {
  spec own = own_logged(old book)
  claim if every line in lines { line.flight.day <= today } { succeeds }
  claim book.pencilled == old book.pencilled
  claim if lines.is_empty() { book.logged == old book.logged }
  claim if succeeds and not lines.is_empty() { book.logged.all(it => not it.is_sample) }
  claim if succeeds { is_extended(own, lines, own_logged(book)) }

  for at, line in lines {
    invariant book.pencilled == old book.pencilled
    invariant if at == 0 {
      book.logged == old book.logged
    } else {
      book.logged.all(it => not it.is_sample) and is_extended(own, lines[..at], book.logged)
    }

    book.add_logged(line.flight, line.note, today)
  }
}

fn pencil_all(edit book: Logbook, lines: [Noted]) {
  claim book.logged == old book.logged
  claim is_extended(old book.pencilled, lines, book.pencilled)

  for line in lines { book.add_pencilled(line.flight, line.note) }
}

// The lines have gone at the end.
spec fn is_extended(before: [Entry], lines: [Noted], after: [Entry]) -> Bool {
  after.size == before.size + lines.size
    and after[..before.size] == before
    and (every flight: Flight {
      after.count(it => it.flight == flight)
        == before.count(it => it.flight == flight) + times(lines, flight)
    })
    and every one: Noted {
      after.count(it => noted(it) == one)
        == before.count(it => noted(it) == one) + lines.count(it => it == one)
    }
}

spec fn times(lines: [Noted], flight: Flight) -> Int { lines.count(it => it.flight == flight) }

spec fn own_logged(book: Logbook) -> [Entry] { book.logged.filter(entry => not entry.is_sample) }

spec fn times_logged(book: Logbook, flight: Flight) -> Int {
  own_logged(book).count(entry => entry.flight == flight)
}

spec fn times_pencilled(book: Logbook, flight: Flight) -> Int {
  book.pencilled.count(entry => entry.flight == flight)
}

// A known flight accounts for a line with its own note if there is one, and otherwise for any line
// that's alike, since she may have reworded the note.
fn without(lines: [Noted], known: [Noted]) -> List<Noted> {
  claim every flight: Flight {
    result.count(it => it.flight == flight)
      == max(0, lines.count(it => it.flight == flight) - known.count(it => it.flight == flight))
  }

  claim every line: Noted {
    result.count(it => it == line)
      <= max(0, lines.count(it => it == line) - known.count(it => it == line))
  }

  var unmatched: List<Noted> = known, others = List<Noted>()
  for at, line in lines {
    invariant every flight: Flight {
      others.count(it => it.flight == flight) - unmatched.count(it => it.flight == flight)
        == lines[..at].count(it => it.flight == flight) - known.count(it => it.flight == flight)
    }

    invariant every other: Noted {
      spare = known.count(it => it == other) - lines[..at].count(it => it == other)
      unmatched.count(it => it == other) == max(0, spare)
        and others.count(it => it == other) == max(0, -spare)
    }

    if unmatched.find(line) is some(twin) { unmatched.remove(twin) } else { others.push(line) }
  }

  not_among(others, unmatched.map(it => it.flight), it => it.flight)
}
