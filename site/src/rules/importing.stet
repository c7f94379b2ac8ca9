// Changes the logbook as a sheet's lines ask. matching.stet works out what those changes are.
import ./calendar { Day }
import ./flight { Flight }
import ./logbook { Entry, Logbook, Noted, Refusal }
import ./matching { changes_for, times_marked_no }
import ./pairing { copies, empty_or_has_a_flight, times }
import ./sheet { Line }

// The first three count the sheet's rows, and the last counts her own pencilled flights.
pub data Imported { logged: Int, pencilled: Int, skipped: Int, rubbed_out: Int }

// Logs or pencils in the flights that she doesn't have already. Importing a file twice would
// otherwise double her launches. A flight that it logs also takes the sample's place, and if it's
// marked no under "pencilled", a pencilled flight's.
pub fn add_lines(edit book: Logbook, lines: [Line], today: Day) -> Imported {
  spec own = own_logged(old book)
  spec had = old book.pencilled

  // A refused sheet changes nothing.
  claim fails == lines.any(it => it.mark is :no and it.flight.day > today)
  claim if fails { identical(book, old book) }

  // Her logged flights stay as they were, and the figures say what was done.
  claim if succeeds {
    result.logged + result.pencilled + result.skipped == lines.size
  }

  claim if succeeds {
    if result.logged == 0 {
      book.logged == old book.logged
    } else {
      book.logged.size == own.size + result.logged and book.logged[..own.size] == own
    }
  }

  claim if succeeds {
    book.pencilled.size == had.size - result.rubbed_out + result.pencilled
      and (result.rubbed_out > 0 or book.pencilled[..had.size] == had)
  }

  // Every flight that the sheet says she flew is in her totals.
  claim if succeeds {
    every flight: Flight { times_logged(book, flight) >= times_marked_no(lines, flight) }
  }

  // She ends up with each flight as often as the sheet had it, and no more often than either did.
  // So a flight that she flew isn't left pencilled as well.
  claim if succeeds {
    every flight: Flight {
      in_sheet = lines.count(it => it.flight == flight)
      in_sheet <= times_had(book, flight) <= max(times_had(old book, flight), in_sheet)
    }
  }

  // So if she has them all, and has logged those that are marked no, nothing changes.
  claim if every flight: Flight {
    lines.count(it => it.flight == flight) <= times_had(old book, flight)
      and times_marked_no(lines, flight) <= times_logged(old book, flight)
  } {
    book.logged == old book.logged and book.pencilled == had
  }

  // A pencilled flight goes only if the sheet says that she flew one like it.
  claim every flight: Flight {
    times_pencilled(book, flight) >= times_pencilled(old book, flight)
      or lines.count(it => it.mark is :no and it.flight.is_like(flight)) > 0
  }

  // No imagined flight gets into her totals, and no line that was flown is pencilled in.
  claim every flight: Flight {
    flown = lines.count(it => it.flight == flight and flight.day <= today and it.mark is not :yes)
    imagined = lines.count(it => it.flight == flight and (flight.day > today or it.mark is :yes))
    times_logged(book, flight) <= max(times_logged(old book, flight), flown)
      and times_pencilled(book, flight) <= max(times_pencilled(old book, flight), imagined)
  }

  // And no note is doubled or made up, so a backup brings back just what she had lost.
  claim every one: Noted {
    in_sheet = lines.count(it => it.noted() == one)
    own_logged(book).count(it => it.noted() == one)
        <= max(own.count(it => it.noted() == one), in_sheet)
      and book.pencilled.count(it => it.noted() == one)
        <= max(had.count(it => it.noted() == one), in_sheet)
  }

  if lines.any(it => it.is_too_soon(today)) { fail Refusal.not_flown_yet }

  logged = noted(book.logged.filter(entry => not entry.is_sample))
  changes = changes_for(lines, logged, noted(book.pencilled), today)

  // If no flight is to be added, these lists are empty, and her own stay just as they were.
  proof empty_or_has_a_flight(changes.to_log)
  proof empty_or_has_a_flight(changes.to_pencil)

  log_each(edit book, changes.to_log, today)
  rub_out_each(edit book, changes.to_rub_out)
  pencil_each(edit book, changes.to_pencil)

  Imported {
    logged: changes.to_log.size,
    pencilled: changes.to_pencil.size,
    skipped: lines.size - changes.to_log.size - changes.to_pencil.size,
    rubbed_out: changes.to_rub_out.size,
  }
}

fn noted(entries: [Entry]) -> List<Noted> {
  claim every flight: Flight {
    times(result, flight) == entries.count(it => it.flight == flight)
  }

  claim every one: Noted {
    copies(result, one) == entries.count(it => it.noted() == one)
  }

  entries.map(entry => entry.noted())
}

// Once a sheet has been imported, doing so again changes nothing, even on another day.
pub proof fn a_second_import_adds_nothing(
  book: Logbook,
  lines: List<Line>,
  today: Day,
  later: Day,
) {
  claim if after_import(book, lines, today) is some(once)
      and after_import(once, lines, later) is some(twice) {
    twice.logged == once.logged and twice.pencilled == once.pencilled
  }
}

// Returns none if the sheet is refused.
fn after_import(book: Logbook, lines: [Line], today: Day) -> Logbook? {
  var after = copy book
  _ = add_lines(edit after, lines, today) catch _ { return none }
  after
}

fn log_each(edit book: Logbook, lines: [Noted], today: Day) {
  spec own = own_logged(old book)
  claim if every line in lines { line.flight.day <= today } { succeeds }
  claim book.pencilled == old book.pencilled
  claim if lines.is_empty() { book.logged == old book.logged }
  claim if succeeds and not lines.is_empty() { book.logged.all(it => not it.is_sample) }
  claim if succeeds { is_extended(own, lines, own_logged(book)) }

  for at, line in lines {
    invariant if at == 0 {
      book.logged == old book.logged
    } else {
      book.logged.all(it => not it.is_sample) and is_extended(own, lines[..at], book.logged)
    }

    book.add_logged(line.flight, line.note, today)
  }
}

fn rub_out_each(edit book: Logbook, lines: [Noted]) {
  spec had = old book.pencilled
  claim book.logged == old book.logged and book.pencilled.size == had.size - lines.size
  claim if lines.is_empty() { book.pencilled == had }
  claim every flight: Flight {
    times_pencilled(book, flight) == times_pencilled(old book, flight) - times(lines, flight)
  }

  claim every one: Noted {
    book.pencilled.count(it => it.noted() == one) <= had.count(it => it.noted() == one)
  }

  for line in lines {
    at = book.pencilled.find_where(it => it.flight == line.flight and it.note == line.note)
      else panic("only her own pencilled flights are rubbed out")
    book.rub_out_at(at)
  }
}

fn pencil_each(edit book: Logbook, lines: [Noted]) {
  claim book.logged == old book.logged
  claim is_extended(old book.pencilled, lines, book.pencilled)

  for line in lines { book.add_pencilled(line.flight, line.note) }
}

// The lines have gone at the end.
spec fn is_extended(before: [Entry], lines: [Noted], after: [Entry]) -> Bool {
  after.size == before.size + lines.size
    and after[..before.size] == before
    and (every flight: Flight {
      after.count(it => it.flight == flight)
        == before.count(it => it.flight == flight) + times(lines, flight)
    })
    and every one: Noted {
      after.count(it => it.noted() == one)
        == before.count(it => it.noted() == one) + lines.count(it => it == one)
    }
}

spec fn own_logged(book: Logbook) -> [Entry] { book.logged.filter(entry => not entry.is_sample) }

spec fn times_logged(book: Logbook, flight: Flight) -> Int {
  own_logged(book).count(entry => entry.flight == flight)
}

spec fn times_had(book: Logbook, flight: Flight) -> Int {
  times_logged(book, flight) + times_pencilled(book, flight)
}

spec fn times_pencilled(book: Logbook, flight: Flight) -> Int {
  book.pencilled.count(entry => entry.flight == flight)
}
