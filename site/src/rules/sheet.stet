// The logbook as a CSV file, to keep as a backup or to bring in from a spreadsheet.
import csv
import time
import ./calendar { Day, date_of }
import ./flight { Flight, Launch, not_among, place_of }
import ./length { parse_length }
import ./logbook { Entry, Logbook, Refusal }

pub const needed_columns: List<Text> = ["date", "length", "launch", "instructor"]

// What a row has under "pencilled": nothing, no or yes.
pub type Mark = blank | flown | pencilled

pub data Line { flight: Flight, note: Text, mark: Mark = :blank }

// Logging it would put an imagined flight in her totals. If it were pencilled in, a second import
// would log it once its day had come.
fn Line.is_too_soon(self, today: Day) -> Bool { @mark is :flown and @flight.day > today }

// A date that has come doesn't make a pencilled flight a flown one.
fn Line.is_flown(self, today: Day) -> Bool { @mark is not :pencilled and @flight.day <= today }

// What an import compares, between the lines of a sheet and the flights that she has.
data Noted { flight: Flight, note: Text }

fn Line.noted(self) -> Noted { Noted { flight: @flight, note: @note } }

fn noted(entry: Entry) -> Noted { Noted { flight: entry.flight, note: entry.note } }

// The first three count the sheet's rows, and the last counts her own pencilled flights.
pub data Imported { logged: Int, pencilled: Int, skipped: Int, rubbed_out: Int }

pub data BadSheet { reason: Text }

// Returns the flights that she has logged or pencilled in, oldest first, and none that are made up.
fn lines_of(book: Logbook) -> List<Line> {
  claim every at in 1..result.size { result[at - 1].flight.day <= result[at].flight.day }
  claim every line: Line {
    result.count(it => it == line) == match line.mark {
      :pencilled => book.pencilled.count(entry => noted(entry) == line.noted())
      :flown => book.logged.count(entry => not entry.is_sample and noted(entry) == line.noted())
      :blank => 0
    }
  }

  logged = book.logged
    .filter(it => not it.is_sample)
    .map(it => Line { flight: it.flight, note: it.note, mark: :flown })
  pencilled = book.pencilled.map(it => Line { flight: it.flight, note: it.note, mark: :pencilled })
  (logged + pencilled).sorted_by(line => line.flight.day)
}

pub fn write_sheet(book: Logbook) -> Text {
  var sheet =
    csv.Writer.for_people(',', columns: [:general, :general, :words, :words, :words, :words])
  sheet.write_row(needed_columns + ["note", "pencilled"])
  for line in lines_of(book) {
    flight = line.flight
    sheet.write_row([
      "{date_of(flight.day)}",
      "{flight.minutes}",
      flight.launch.label,
      if flight.role is :dual { "yes" } else { "no" },
      line.note,
      if line.mark is :pencilled { "yes" } else { "no" },
    ])
  }

  // Without this byte-order mark, Excel garbles letters that have accents.
  "\u{feff}{sheet.take_text()}"
}

// Reads every flight in a sheet, or else fails at the first row that's wrong.
pub fn read_sheet(text: Str, today: Day) -> List<Line> fails BadSheet {
  read_rows(text, today) catch csv.ParseError(problem) {
    fail BadSheet { reason: "Line {problem.line} isn’t valid CSV: {problem.kind.message()}." }
  }
}

fn read_rows(text: Str, today: Day) -> List<Line> {
  // The guess goes by the header alone, since a note may be full of tabs or semicolons.
  var reader = csv.named_reader(text, csv.guess_separator(text.cut('\n').0))
  reader.rename_columns(name => name.trim().lower_ascii())
  if needed_columns.first_where(name => not reader.names.has(name)) is some(missing) {
    fail BadSheet { reason: "The first row has no column called “{missing}”." }
  }

  var lines = List<Line>()
  while reader.next() {
    if reader.row.all(cell => cell.is_blank()) { continue }
    line = read_line(reader)
    if line.is_too_soon(today) {
      fail bad_row(reader, "is dated after today, so it can’t have no under “pencilled”")
    }

    lines.push(line)
  }

  lines
}

fn read_line(reader: csv.Reader) -> Line {
  date =
    time.Date.parse(cell(reader, "date")) else fail bad_row(reader, "needs a date like 2026-08-15")
  minutes =
    parse_length(cell(reader, "length")) else fail bad_row(reader, "needs a length like 45 or 1:20")
  launch = Launch.all.first_where(it => it.label.equals_no_case_ascii(cell(reader, "launch")))
    else fail bad_row(
      reader,
      "needs one of these launches: {Launch.all.map(it => Text(it.label)).join(", ")}",
    )
  is_dual = yes_or_no(cell(reader, "instructor"))
    else fail bad_row(reader, "needs yes or no under “instructor”")
  mark = read_mark(cell(reader, "pencilled"))
    else fail bad_row(reader, "needs yes, no or nothing under “pencilled”")
  Line {
    flight: Flight {
      day: date.day_number(),
      minutes,
      launch,
      role: if is_dual { :dual } else { :solo },
    },
    note: csv.unescape_formula(reader.get("note") else ""),
    mark,
  }
}

fn read_mark(answer: Str) -> Mark? {
  if answer.is_empty() { return Mark.blank }
  if try yes_or_no(answer) { Mark.pencilled } else { Mark.flown }
}

fn cell(reader: csv.Reader, column: Str) -> Text {
  (reader.get(column) else "").trim().lower_ascii()
}

table yes_or_no(answer: Str) -> Bool? {
  "yes" or "y" or "true" => some(true)
  "no" or "n" or "false" => some(false)
  else                   => none
}

fn bad_row(reader: csv.Reader, problem: Str) -> BadSheet {
  BadSheet { reason: "Row {reader.row_number} {problem}." }
}

// Logs or pencils in the flights that she doesn't have already. Importing a file twice would
// otherwise double her launches. A flight that it logs also takes the sample's place, and if it's
// marked as flown, a pencilled flight's.
pub fn add_lines(edit book: Logbook, lines: [Line], today: Day) -> Imported {
  spec own = own_logged(old book)
  spec had = old book.pencilled

  // A refused sheet changes nothing.
  claim fails == lines.any(it => it.mark is :flown and it.flight.day > today)
  claim if fails { identical(book, old book) }

  // Her logged flights stay as they were, and the figures say what was done.
  claim if succeeds {
    result.logged + result.pencilled + result.skipped == lines.size
  }

  claim if succeeds {
    if result.logged == 0 {
      book.logged == old book.logged
    } else {
      book.logged.size == own.size + result.logged and book.logged[..own.size] == own
    }
  }

  claim if succeeds {
    book.pencilled.size == had.size - result.rubbed_out + result.pencilled
      and (result.rubbed_out > 0 or book.pencilled[..had.size] == had)
  }

  // Every flight that the sheet says she flew is in her totals.
  claim if succeeds {
    every flight: Flight {
      times_logged(book, flight) >= times_marked_flown(lines, flight)
    }
  }

  // She ends up with each flight as often as the sheet had it, and no more often than either did.
  // So a flight that she flew isn't left pencilled as well.
  claim if succeeds {
    every flight: Flight {
      in_sheet = lines.count(it => it.flight == flight)
      in_sheet <= times_had(book, flight) <= max(times_had(old book, flight), in_sheet)
    }
  }

  // So if she has them all, and has logged those that are marked as flown, nothing changes.
  claim if every flight: Flight {
    lines.count(it => it.flight == flight) <= times_had(old book, flight)
      and times_marked_flown(lines, flight) <= times_logged(old book, flight)
  } {
    book.logged == old book.logged and book.pencilled == had
  }

  // A pencilled flight goes only if the sheet says that she flew one like it.
  claim every flight: Flight {
    times_pencilled(book, flight) >= times_pencilled(old book, flight)
      or lines.count(it => it.mark is :flown and it.flight.is_like(flight)) > 0
  }

  // No imagined flight gets into her totals, and no line that was flown is pencilled in.
  claim every flight: Flight {
    flown =
      lines.count(it => it.flight == flight and flight.day <= today and it.mark is not :pencilled)
    imagined =
      lines.count(it => it.flight == flight and (flight.day > today or it.mark is :pencilled))
    times_logged(book, flight) <= max(times_logged(old book, flight), flown)
      and times_pencilled(book, flight) <= max(times_pencilled(old book, flight), imagined)
  }

  // And no note is doubled or made up, so a backup brings back just what she had lost.
  claim every one: Noted {
    in_sheet = lines.count(it => it.noted() == one)
    own_logged(book).count(it => noted(it) == one)
        <= max(own.count(it => noted(it) == one), in_sheet)
      and book.pencilled.count(it => noted(it) == one)
        <= max(had.count(it => noted(it) == one), in_sheet)
  }

  if lines.any(it => it.is_too_soon(today)) { fail Refusal.not_flown_yet }

  marked = lines.filter(it => it.mark is :flown).map(it => it.noted())
  flown = lines.filter(it => it.is_flown(today)).map(it => it.noted())
  imagined = lines.filter(it => not it.is_flown(today)).map(it => it.noted())
  logged = book.logged.filter(entry => not entry.is_sample).map(noted)
  pencilled = book.pencilled.map(noted)

  // These tie the lists that are matched to the sheet and the logbook that the claims count.
  prove every flight: Flight { times(logged, flight) == times_logged(old book, flight) }
  prove every flight: Flight {
    times(pencilled, flight) == times_pencilled(old book, flight)
  }

  prove every flight: Flight { times(marked, flight) == times_marked_flown(lines, flight) }
  prove every flight: Flight {
    times(flown, flight) + times(imagined, flight) == lines.count(it => it.flight == flight)
  }

  prove every one: Noted {
    copies(flown, one) + copies(imagined, one) == lines.count(it => it.noted() == one)
  }

  prove every flight: Flight {
    times(flown, flight) == lines.count(
      it => it.flight == flight and flight.day <= today and it.mark is not :pencilled
    )
  }

  prove every flight: Flight {
    times(imagined, flight)
      == lines.count(it => it.flight == flight and (flight.day > today or it.mark is :pencilled))
  }

  prove every flight: Flight {
    times_like(marked, flight) == lines.count(it => it.mark is :flown and it.flight.is_like(flight))
  }

  prove every one: Noted { copies(logged, one) == own.count(it => noted(it) == one) }
  prove every one: Noted { copies(pencilled, one) == had.count(it => noted(it) == one) }

  Changes { to_log, to_pencil, to_rub_out } = reconcile(marked, flown, imagined, logged, pencilled)

  // Each line to log is a flown one, so logging can't refuse it.
  prove every line in to_log { line.flight.day <= today } by {
    prove copies(to_log, line) > 0
    prove copies(flown, line) > 0
  }

  prove to_log.is_empty() or times(to_log, to_log[0].flight) > 0
  prove to_pencil.is_empty() or times(to_pencil, to_pencil[0].flight) > 0

  log_all(edit book, to_log, today)
  rub_out_all(edit book, to_rub_out)
  pencil_all(edit book, to_pencil)

  Imported {
    logged: to_log.size,
    pencilled: to_pencil.size,
    skipped: lines.size - to_log.size - to_pencil.size,
    rubbed_out: to_rub_out.size,
  }
}

data Changes { to_log: List<Noted>, to_pencil: List<Noted>, to_rub_out: List<Noted> }

// Matches a sheet's lines with her flights. `marked` are those of the flown ones that say so.
fn reconcile(
  marked: [Noted],
  flown: [Noted],
  imagined: [Noted],
  logged: [Noted],
  pencilled: [Noted],
) -> Changes {
  proved require every line: Noted { copies(marked, line) <= copies(flown, line) }
  proved require every flight: Flight { times(marked, flight) <= times(flown, flight) }

  // These are the claims of `add_lines`, as counts of what it's about to change.
  claim every flight: Flight {
    (in_sheet, had) = (
      times(flown, flight) + times(imagined, flight),
      times(logged, flight) + times(pencilled, flight),
    )
    now_logged = times(logged, flight) + times(result.to_log, flight)
    now_pencilled =
      times(pencilled, flight) + times(result.to_pencil, flight) - times(result.to_rub_out, flight)
    times(marked, flight) <= now_logged <= max(times(logged, flight), times(flown, flight))
      and now_pencilled <= max(times(pencilled, flight), times(imagined, flight))
      and in_sheet <= now_logged + now_pencilled <= max(had, in_sheet)
      and if in_sheet <= had and times(marked, flight) <= times(logged, flight) {
        times(result.to_log, flight) == 0 and times(result.to_pencil, flight) == 0
      }
  }

  claim every flight: Flight {
    times(result.to_rub_out, flight) == 0 or times_like(marked, flight) > 0
  }

  claim if every flight: Flight { times(marked, flight) <= times(logged, flight) } {
    result.to_rub_out.is_empty()
  }

  claim every line: Noted {
    copies(result.to_log, line) <= max(0, copies(flown, line) - copies(logged, line))
      and copies(result.to_pencil, line) <= max(0, copies(imagined, line) - copies(pencilled, line))
  }

  // Only a logged flight can account for a line that's marked as flown.
  fresh = without(marked, logged)
  now_logged = logged + fresh

  // So each fresh line is a marked one, and there's none if she has logged them all.
  prove fresh.is_empty() or times(fresh, fresh[0].flight) > 0
  prove every line in fresh { marked.has(line) }
  prove every flight: Flight {
    times_like(fresh, flight) == 0 or times_like(marked, flight) > 0
  }

  // Like is matched with like first, or a pencilled line could use up the logged flight that a
  // flown line stands for, which would then be logged twice. What's left over is matched across,
  // since she may have logged a pencilled line, or an earlier import pencilled in an unmarked one.
  unlogged = without(flown, now_logged)
  unlisted = without(pencilled, imagined)
  Changes {
    to_log: in_order_of(flown, fresh + without(unlogged, unlisted)),
    to_pencil: without(without(imagined, pencilled), without(now_logged, flown)),
    to_rub_out: places_taken(fresh, without(unlisted, unlogged)),
  }
}

// Returns the pencilled flights whose places some flown ones take.
fn places_taken(flown: [Noted], pencilled: [Noted]) -> List<Noted> {
  // Each takes the place of one that's like it, for as long as there are any.
  claim every flight: Flight {
    times_like(result, flight) == min(times_like(flown, flight), times_like(pencilled, flight))
  }

  claim every flight: Flight {
    min(times(flown, flight), times(pencilled, flight))
      <= times(result, flight)
      <= times(pencilled, flight)
  }

  claim if flown.is_empty() { result.is_empty() }
  claim every flight: Flight { times(result, flight) <= times_like(flown, flight) }

  var free: List<Noted> = pencilled, taken = List<Noted>()
  for done, line in flown {
    invariant every flight: Flight {
      times_like(taken, flight) + times_like(free, flight) == times_like(pencilled, flight)
        and times_like(free, flight)
          == max(0, times_like(pencilled, flight) - times_like(flown[..done], flight))
    }

    invariant every flight: Flight {
      times(taken, flight) + times(free, flight) == times(pencilled, flight)
        and times(free, flight) <= max(0, times(pencilled, flight) - times(flown[..done], flight))
    }

    if place_of(line.flight, free, it => it.flight) is some(at) { taken.push(free.remove(at)) }
  }

  taken
}

// Once a sheet has been imported, doing so again changes nothing, even on another day.
pub proof fn a_second_import_adds_nothing(
  book: Logbook,
  lines: List<Line>,
  today: Day,
  later: Day,
) {
  claim if after_import(book, lines, today) is some(once)
      and after_import(once, lines, later) is some(twice) {
    twice.logged == once.logged and twice.pencilled == once.pencilled
  }
}

// Returns none if the sheet is refused.
fn after_import(book: Logbook, lines: [Line], today: Day) -> Logbook? {
  var after = copy book
  _ = add_lines(edit after, lines, today) catch _ { return none }
  after
}

fn log_all(edit book: Logbook, lines: [Noted], today: Day) {
  spec own = own_logged(old book)
  claim if every line in lines { line.flight.day <= today } { succeeds }
  claim book.pencilled == old book.pencilled
  claim if lines.is_empty() { book.logged == old book.logged }
  claim if succeeds and not lines.is_empty() { book.logged.all(it => not it.is_sample) }
  claim if succeeds { is_extended(own, lines, own_logged(book)) }

  for at, line in lines {
    invariant if at == 0 {
      book.logged == old book.logged
    } else {
      book.logged.all(it => not it.is_sample) and is_extended(own, lines[..at], book.logged)
    }

    book.add_logged(line.flight, line.note, today)
  }
}

fn rub_out_all(edit book: Logbook, lines: [Noted]) {
  spec had = old book.pencilled
  claim book.logged == old book.logged and book.pencilled.size == had.size - lines.size
  claim if lines.is_empty() { book.pencilled == had }
  claim every flight: Flight {
    times_pencilled(book, flight) == times_pencilled(old book, flight) - times(lines, flight)
  }

  claim every one: Noted {
    book.pencilled.count(it => noted(it) == one) <= had.count(it => noted(it) == one)
  }

  for line in lines {
    at = book.pencilled.find_where(it => it.flight == line.flight and it.note == line.note)
      else panic("only her own pencilled flights are rubbed out")
    book.rub_out_at(at)
  }
}

fn pencil_all(edit book: Logbook, lines: [Noted]) {
  claim book.logged == old book.logged
  claim is_extended(old book.pencilled, lines, book.pencilled)

  for line in lines { book.add_pencilled(line.flight, line.note) }
}

// The lines have gone at the end.
spec fn is_extended(before: [Entry], lines: [Noted], after: [Entry]) -> Bool {
  after.size == before.size + lines.size
    and after[..before.size] == before
    and (every flight: Flight {
      after.count(it => it.flight == flight)
        == before.count(it => it.flight == flight) + times(lines, flight)
    })
    and every one: Noted {
      after.count(it => noted(it) == one)
        == before.count(it => noted(it) == one) + lines.count(it => it == one)
    }
}

spec fn times(lines: [Noted], flight: Flight) -> Int { lines.count(it => it.flight == flight) }

spec fn times_like(lines: [Noted], flight: Flight) -> Int {
  lines.count(it => it.flight.is_like(flight))
}

spec fn copies(lines: [Noted], line: Noted) -> Int { lines.count(it => it == line) }

spec fn own_logged(book: Logbook) -> [Entry] { book.logged.filter(entry => not entry.is_sample) }

spec fn times_logged(book: Logbook, flight: Flight) -> Int {
  own_logged(book).count(entry => entry.flight == flight)
}

spec fn times_had(book: Logbook, flight: Flight) -> Int {
  times_logged(book, flight) + times_pencilled(book, flight)
}

spec fn times_marked_flown(lines: [Line], flight: Flight) -> Int {
  lines.count(it => it.flight == flight and it.mark is :flown)
}

spec fn times_pencilled(book: Logbook, flight: Flight) -> Int {
  book.pencilled.count(entry => entry.flight == flight)
}

// A known flight accounts for a line with its own note if there is one, and otherwise for any line
// that's alike, since she may have reworded the note.
fn without(lines: [Noted], known: [Noted]) -> List<Noted> {
  claim every flight: Flight {
    result.count(it => it.flight == flight)
      == max(0, lines.count(it => it.flight == flight) - known.count(it => it.flight == flight))
  }

  claim every line: Noted {
    result.count(it => it == line)
      <= max(0, lines.count(it => it == line) - known.count(it => it == line))
  }

  (others, unmatched) = match_exactly(lines, known)
  not_among(others, unmatched.map(it => it.flight), it => it.flight)
}

// Puts some of the lines back in the order that they came in.
fn in_order_of(lines: [Noted], chosen: [Noted]) -> List<Noted> {
  proved require every line: Noted { copies(chosen, line) <= copies(lines, line) }
  claim is_permutation(result, chosen)

  match_exactly(lines, match_exactly(lines, chosen).0).0
}

// Pairs off lines with known flights that have the same note, and returns what's left of each.
fn match_exactly(lines: [Noted], known: [Noted]) -> (List<Noted>, List<Noted>) {
  claim is_left_over(result.0, result.1, lines, known)

  var unmatched: List<Noted> = known, others = List<Noted>()
  for at, line in lines {
    invariant is_left_over(others, unmatched, lines[..at], known)

    if unmatched.find(line) is some(twin) { unmatched.remove(twin) } else { others.push(line) }
  }

  (others, unmatched)
}

spec fn is_left_over(others: [Noted], unmatched: [Noted], lines: [Noted], known: [Noted]) -> Bool {
  (every flight: Flight {
    times(others, flight) - times(unmatched, flight) == times(lines, flight) - times(known, flight)
  })
    and every line: Noted {
      spare = copies(known, line) - copies(lines, line)
      copies(unmatched, line) == max(0, spare) and copies(others, line) == max(0, -spare)
    }
}
