import ./fixtures { day, flown, today }
import ./sheet { Mark, read_sheet }

test "flights that are alike are all imported, but only once" {
  circuit = Line { flight: flown("2027-02-01"), note: "" }
  var book = Logbook()
  expect add_lines(edit book, [circuit; 2], today).logged == 2
  expect add_lines(edit book, [circuit; 3], today).logged == 1
  expect add_lines(edit book, [circuit; 3], today).logged == 0
}

test "a backup brings back a deleted flight with its own note, though another is just like it" {
  circuit = flown("2027-02-01")
  backup = [Line { flight: circuit, note: "First solo" }, Line { flight: circuit, note: "Again" }]
  var book = Logbook()
  expect add_lines(edit book, backup, today).logged == 2
  book.strike_out(book.logged[0].id)
  expect add_lines(edit book, backup, today).logged == 1
  expect book.logged.map(entry => entry.note) == ["Again", "First solo"]
}

fn counts(done: Imported) -> (Int, Int, Int) { (done.logged, done.pencilled, done.skipped) }

fn notes(entries: [Entry]) -> List<Text> { entries.map(entry => entry.note) }

test "a row is pencilled in if it's after today or marked, and is logged otherwise" {
  lines = read_sheet(
    """
      date,length,launch,instructor,note,Pencilled
      2027-02-28,1,winch,no,Yesterday,no
      2027-03-01,2,winch,no,Today,
      2027-03-02,3,winch,no,Tomorrow,
      2027-02-28,4,winch,no,Marked yesterday,yes
      2027-03-01,5,winch,no,Marked today, Y
      """,
    today,
  )
  var book = Logbook()
  expect counts(add_lines(edit book, lines, today)) == (2, 3, 0)
  expect notes(book.logged) == ["Yesterday", "Today"]
  expect notes(book.pencilled) == ["Tomorrow", "Marked yesterday", "Marked today"]
}

test "pencilled flights that are alike are counted, even with other notes" {
  circuit = flown("2027-04-18")
  var book = Logbook()
  for note in ["Reworded", "Third"] { book.pencil(circuit, note, today) }
  lines = ["Third", "First", "Second"].map(note => Line { flight: circuit, note })
  expect counts(add_lines(edit book, lines, today)) == (0, 1, 2)
  expect notes(book.pencilled) == ["Reworded", "Third", "Second"]
}

test "a row that was pencilled in isn't logged by a second import once its day has come" {
  lines = [Line { flight: flown("2027-03-02"), note: "" }]
  var book = Logbook()
  expect counts(add_lines(edit book, lines, today)) == (0, 1, 0)
  expect counts(add_lines(edit book, lines, today + 1)) == (0, 0, 1)

  // Nor does it come back once she has logged it, even if the clock goes back.
  _ = book.ink_in(book.pencilled[0].id, lines[0].flight, "Flown", today + 1)
  for on in [today + 1, today] { expect counts(add_lines(edit book, lines, on)) == (0, 0, 1) }
}

test "one of a day's circuits that she has flown isn't logged twice, whatever the notes say" {
  circuit = flown("2027-03-01")
  var book = Logbook()
  _ = book.log(circuit, "", today)
  lines = [
    Line { flight: circuit, note: "", mark: :yes },
    Line { flight: circuit, note: "Good landing" },
  ]
  expect counts(add_lines(edit book, lines, today)) == (0, 1, 1)
}

test "a pencilled flight that she has logged since accounts for the row with its note" {
  circuit = flown("2027-03-01")
  var book = Logbook()
  _ = book.log(circuit, "Stalls", today)
  lines = ["Spins", "Stalls"].map(note => Line { flight: circuit, note, mark: :yes })
  expect counts(add_lines(edit book, lines, today)) == (0, 1, 1)
  expect notes(book.pencilled) == ["Spins"]
}

test "a sample flight accounts for no row, and goes only when one is logged" {
  circuit = flown("2027-03-01")
  var book = Logbook()
  book.restore(Entry { id: 0, flight: circuit, note: "Sample", is_sample: true })
  line = Line { flight: circuit, note: "Mine" }
  expect counts(add_lines(edit book, [Line { ..line, mark: :yes }], today)) == (0, 1, 0)
  expect counts(add_lines(edit book, [line], today)) == (0, 0, 1)
  expect notes(book.logged) == ["Sample"]
  expect counts(add_lines(edit book, [line; 2], today)) == (1, 0, 1)
  expect notes(book.logged) == ["Mine"]
}

test "a flown row is logged with its own note, and spares the pencilled flight of another row's" {
  circuit = flown("2027-03-01")
  var book = Logbook()
  for note in ["Spins", "Stalls"] { book.pencil(circuit, note, today) }
  lines = [
    Line { flight: circuit, note: "Spins" },
    Line { flight: circuit, note: "K21", mark: :no },
  ]
  expect add_lines(edit book, lines, today)
    == Imported { logged: 1, pencilled: 0, skipped: 1, rubbed_out: 1 }
  expect notes(book.logged) == ["K21"] and notes(book.pencilled) == ["Spins"]
}

// There are few enough of these that a file and a logbook often have the same or a like one.
type Length = Int where 1 <= it <= 3
data Circuit { minutes: Length, is_tomorrow: Bool }

fn Circuit.flight(self) -> Flight {
  flown(if @is_tomorrow { "2027-03-02" } else { "2027-03-01" }, minutes: @minutes)
}

// Returns whether the flight was there.
fn cross_off(edit flights: List<Flight>, flight: Flight) -> Bool {
  _ = flights.remove(flights.find(flight) else return false)
  true
}

fn sorted(flights: [Flight]) -> List<Flight> { flights.sorted_by(it => (it.day, it.minutes)) }

test "an import does what crossing off its rows by hand would, and a second changes nothing" (
  logged: [Length?; 3],
  pencilled: [Circuit?; 5],
  rows: [(Circuit, Mark)?; 6],
) {
  var book = Logbook()
  for minutes in logged.filter_map(it => it) {
    _ = book.log(flown("2027-03-01", minutes: minutes), "", today)
  }

  for circuit in pencilled.filter_map(it => it) { book.pencil(circuit.flight(), "", today) }
  all_lines = rows
    .filter_map(it => it)
    .map(((circuit, mark)) => Line { flight: circuit.flight(), note: "", mark })
  lines = all_lines.filter(it => it.mark is not :no or it.flight.day == today)
  if lines != all_lines {
    expect add_lines(edit book, all_lines, today) fails :not_flown_yet
  }

  (old_logged, old_pencilled) = (book.flown(today), book.pencilled.map(it => it.flight))
  var free_logged = copy old_logged, free_pencilled = copy old_pencilled
  var fresh = List<Flight>(), past = List<Flight>(), imagined = List<Flight>()
  for line in lines.sorted_by(it => it.mark is not :no) {
    if line.mark is :yes or line.flight.day > today {
      if not cross_off(edit free_pencilled, line.flight) { imagined.push(line.flight) }
    } else if not cross_off(edit free_logged, line.flight) {
      if line.mark is :no { fresh.push(line.flight) } else { past.push(line.flight) }
    }
  }

  var want_logged = old_logged + fresh, want_pencilled = copy old_pencilled
  for flight in past {
    if not cross_off(edit free_pencilled, flight) { want_logged.push(flight) }
  }

  for flight in imagined {
    if not cross_off(edit free_logged, flight) { want_pencilled.push(flight) }
  }

  for flight in fresh {
    alike = free_pencilled.filter(it => it.day == flight.day)
    gone = if alike.has(flight) { flight } else { alike.first() else continue }
    expect cross_off(edit free_pencilled, gone) and cross_off(edit want_pencilled, gone)
  }

  for on in [today, today, today + 1] {
    _ = add_lines(edit book, lines, on)
    expect sorted(book.flown(on)) == sorted(want_logged)
    expect sorted(book.pencilled.map(it => it.flight)) == sorted(want_pencilled)
  }
}
