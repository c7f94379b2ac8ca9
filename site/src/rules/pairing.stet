// Pairs off a sheet's rows with her flights. Each flight pairs with at most one row, since a day's
// circuits are often exactly alike.
import ./flight { Flight }
import ./logbook { Noted }

// What's left on each side, in the order that it came in.
pub data Unpaired { rows: List<Noted>, hers: List<Noted> }

pub spec fn times(all: [Noted], flight: Flight) -> Int { all.count(it => it.flight == flight) }

pub spec fn copies(all: [Noted], one: Noted) -> Int { all.count(it => it == one) }

// So a list in which every flight's count is 0 is empty.
pub proof fn empty_or_has_a_flight(all: [Noted]) {
  claim all.is_empty() or times(all, all[0].flight) > 0
}

// Pairs off the same flights. Those with the same note go first, and then any others, since she may
// have reworded a note.
pub fn pair_preferring_same_note(rows: [Noted], hers: [Noted]) -> Unpaired {
  claim is_excess(result.rows, rows, hers) and is_excess(result.hers, hers, rows)

  left = pair_with_same_note(rows, hers)
  Unpaired {
    rows: unpaired_ignoring_notes(left.rows, left.hers),
    hers: unpaired_ignoring_notes(left.hers, left.rows),
  }
}

// `left` has each flight as often as `these` have it more than `those` do, and makes up no note.
spec fn is_excess(left: [Noted], these: [Noted], those: [Noted]) -> Bool {
  (every flight: Flight {
    times(left, flight) == max(0, times(these, flight) - times(those, flight))
  })
    and every one: Noted {
      copies(left, one) <= max(0, copies(these, one) - copies(those, one))
    }
}

// Pairs off only the same flights that also have the same note.
pub fn pair_with_same_note(rows: [Noted], hers: [Noted]) -> Unpaired {
  claim is_left_over(result.rows, result.hers, rows, hers)

  var left_rows = List<Noted>(), left_hers: List<Noted> = hers
  for at, row in rows {
    invariant is_left_over(left_rows, left_hers, rows[..at], hers)

    if left_hers.find(row) is some(twin) { left_hers.remove(twin) } else { left_rows.push(row) }
  }

  Unpaired { rows: left_rows, hers: left_hers }
}

spec fn is_left_over(left_rows: [Noted], left_hers: [Noted], rows: [Noted], hers: [Noted]) -> Bool {
  (every flight: Flight {
    times(left_rows, flight) - times(left_hers, flight) == times(rows, flight) - times(hers, flight)
  })
    and every one: Noted {
      spare = copies(hers, one) - copies(rows, one)
      copies(left_hers, one) == max(0, spare) and copies(left_rows, one) == max(0, -spare)
    }
}

// Returns what's left of `these`, once each of `those` has paired with the same flight.
fn unpaired_ignoring_notes(these: [Noted], those: [Noted]) -> List<Noted> {
  claim every flight: Flight {
    times(result, flight) == max(0, times(these, flight) - times(those, flight))
  }

  claim every one: Noted { copies(result, one) <= copies(these, one) }

  if these.is_empty() or those.is_empty() { return these }
  var free = Map<Flight, Int>()
  for one in those { free.get_or_insert(one.flight, 0) += 1 }

  var left = List<Noted>()
  for at, one in these {
    invariant every flight: Flight {
      spare = times(those, flight) - times(these[..at], flight)
      (free.get(flight) else 0) == max(0, spare) and times(left, flight) == max(0, -spare)
    }

    edit count = free.get_or_insert(one.flight, 0)
    if count > 0 { count -= 1 } else { left.push(one) }
  }

  left
}
