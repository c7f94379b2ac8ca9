import ./fixtures { day, flown, today }

fn three_flights() -> Logbook {
  var book = Logbook()
  _ = book.log(flown("2027-02-01", minutes: 7), "", today)
  _ = book.log(flown("2027-02-02", minutes: 20, role: :dual), "", today)
  _ = book.log(flown("2027-03-01", minutes: 95, launch: :aerotow), "", today)
  book
}

test "the totals can be split by launch and by role" {
  book = three_flights()
  expect book.totals(today) == Totals { launches: 3, minutes: 122 }
  expect book.totals(today, launch: :winch) == Totals { launches: 2, minutes: 27 }
  expect book.totals(today, role: :solo) == Totals { launches: 2, minutes: 102 }
}

test "a flight can't be logged before it's flown, or pencilled into the past" {
  var book = Logbook()
  expect book.log(flown("2027-03-02"), "", today) fails :not_flown_yet
  expect book.pencil(flown("2027-02-28"), "", today) fails :in_the_past
  expect book == Logbook()
}

test "a pencilled flight stays out of the totals, even once its day has gone by" {
  var book = three_flights()
  book.pencil(flown("2027-03-06"), "", today)
  expect book.totals(today + 6) == Totals { launches: 3, minutes: 122 }
}

test "inking in a pencilled flight moves it, and doing so twice logs it once" {
  var book = Logbook()
  book.pencil(flown("2027-03-01"), "", today)
  id = book.pencilled[0].id
  for _ in 0..2 {
    _ = book.ink_in(id, flown("2027-03-01", minutes: 12), "", today)
  }

  expect book.pencilled == [] and book.flown(today) == [flown("2027-03-01", minutes: 12)]
}

test "a new flight takes the place of one that's just as long, or else the first that's like it" {
  var book = Logbook()
  for (flight, note) in [
    (flown("2027-03-02"), "Another day"),
    (flown("2027-03-01", launch: :aerotow), "Another launch"),
    (flown("2027-03-01", role: :dual), "Another role"),
    (flown("2027-03-01", minutes: 30), "First"),
    (flown("2027-03-01"), "Second"),
    (flown("2027-03-01"), "Third"),
  ] {
    book.pencil(flight, note, today)
  }

  _ = book.log(flown("2027-03-01"), "", today)
  expect book.pencilled[3..].map(it => it.note) == ["First", "Third"]
  _ = book.log(flown("2027-03-01", minutes: 9), "", today)
  expect book.pencilled[3..].map(it => it.note) == ["Third"]
  for _ in 0..2 { _ = book.log(flown("2027-03-01", minutes: 9), "", today) }
  expect book.pencilled.map(it => it.note) == ["Another day", "Another launch", "Another role"]
}

test "a flight that's struck out can be put back after a newer one is logged" {
  var book = three_flights()
  struck = copy book.logged[2]
  book.strike_out(struck.id)
  _ = book.log(flown("2027-03-01", minutes: 1), "", today)
  book.restore(struck)
  expect book.totals(today) == Totals { launches: 4, minutes: 123 }
}

test "if the clock goes back, a flight waits for its day" {
  book = three_flights()
  expect book.flown(today - 1).size == 2 and book.totals(today - 1).minutes == 27
}

// One tab has the form open to change a pencilled flight, while another logs it and deletes it.
test "a pencilled flight never takes the id of one that Undo may put back" {
  var book = Logbook()
  book.pencil(flown("2027-03-01"), "", today)
  id = book.pencilled[0].id
  _ = book.ink_in(id, flown("2027-03-01"), "", today)
  struck = copy book.logged[0]
  book.strike_out(id)
  book.pencil(flown("2027-03-06"), "", today, replacing: id)
  book.restore(struck)

  _ = book.ink_in(book.pencilled[0].id, flown("2027-03-06"), "", today + 5)
  expect book.flown(today + 5) == [flown("2027-03-01"), flown("2027-03-06")]
}

// Each step names an entry that some tab has shown, which may have changed or gone since.
type Shown = Int where 0 <= it <= 5

type Step =
  | log
  | pencil
  | ink_in(Shown)
  | correct(Shown)
  | change(Shown)
  | rub_out(Shown)
  | strike_out(Shown)
  | undo

test "whatever stale forms and Undo do, no two flights share an id" (steps: [Step; 16]) {
  var book = Logbook(), ids: List<Int> = [], struck = List<Entry>()
  flight = flown("2027-03-01")
  book.pencil(flight, "", today)
  for step in steps {
    for entry in book.logged + book.pencilled {
      if not ids.has(entry.id) { ids.push(entry.id) }
    }

    match step {
      :log => _ = book.log(flight, "", today)
      :pencil => book.pencil(flight, "", today)
      :ink_in(shown) => _ = book.ink_in(ids[shown % ids.size], flight, "", today)
      :correct(shown) => _ = book.correct(Entry { id: ids[shown % ids.size], flight }, today)
      :change(shown) => book.pencil(flight, "", today, replacing: ids[shown % ids.size])
      :rub_out(shown) => book.rub_out(ids[shown % ids.size])
      :strike_out(shown) => {
        id = ids[shown % ids.size]
        struck.append(book.logged.filter(entry => entry.id == id))
        book.strike_out(id)
      }
      :undo => if struck.pop() is some(entry) { book.restore(entry) }
    }

    entries = book.logged + book.pencilled
    expect Set.of(entries.map(entry => entry.id)).size == entries.size
  }
}
