// Matches a sheet's lines with her flights, to find what an import has to change.
import ./calendar { Day }
import ./flight { Flight, place_of }
import ./logbook { Noted }
import ./pairing {
  copies, empty_or_has_a_flight, pair_preferring_same_note, pair_with_same_note, times,
}
import ./sheet { Line }

pub data Changes { to_log: List<Noted>, to_pencil: List<Noted>, to_rub_out: List<Noted> }

pub fn changes_for(lines: [Line], logged: [Noted], pencilled: [Noted], today: Day) -> Changes {
  proved require not lines.any(it => it.is_too_soon(today))

  // These are the claims of `add_lines`, as counts of what it's about to change.
  claim every flight: Flight {
    in_sheet = lines.count(it => it.flight == flight)
    had = times(logged, flight) + times(pencilled, flight)
    now_logged = times(logged, flight) + times(result.to_log, flight)
    now_pencilled =
      times(pencilled, flight) + times(result.to_pencil, flight) - times(result.to_rub_out, flight)
    times_marked_no(lines, flight) <= now_logged
      and now_logged <= max(times(logged, flight), times_flown(lines, flight, today))
      and now_pencilled <= max(times(pencilled, flight), times_imagined(lines, flight, today))
      and in_sheet <= now_logged + now_pencilled <= max(had, in_sheet)
      and if in_sheet <= had and times_marked_no(lines, flight) <= times(logged, flight) {
        times(result.to_log, flight) == 0 and times(result.to_pencil, flight) == 0
      }
  }

  claim every flight: Flight {
    times(result.to_rub_out, flight) == 0 or times_like_marked_no(lines, flight) > 0
  }

  claim if every flight: Flight { times_marked_no(lines, flight) <= times(logged, flight) } {
    result.to_rub_out.is_empty()
  }

  claim every one: Noted {
    in_sheet = lines.count(it => it.noted() == one)
    copies(result.to_log, one) <= max(0, in_sheet - copies(logged, one))
      and copies(result.to_pencil, one) <= max(0, in_sheet - copies(pencilled, one))
  }

  claim every one in result.to_log { one.flight.day <= today }

  // Only a logged flight can account for a line that's marked no, so the rest of those are new.
  newly_logged = unlogged_marked_no(lines, logged)
  (flown, imagined) = flown_and_imagined(lines, today)

  // Like is matched with like first, or an imagined line could use up the logged flight that a
  // flown line stands for, which would then be logged twice.
  in_ink = pair_preferring_same_note(flown, logged + newly_logged)
  in_pencil = pair_preferring_same_note(imagined, pencilled)

  // What's left is matched across. An earlier import may have pencilled in a blank line whose day
  // has since come, and she may have logged an imagined one.
  still_pencilled = pair_preferring_same_note(in_ink.rows, in_pencil.hers)
  since_logged = pair_preferring_same_note(in_pencil.rows, in_ink.hers)

  Changes {
    to_log: in_sheet_order(newly_logged + still_pencilled.rows, flown),
    to_pencil: since_logged.rows,
    to_rub_out: places_taken(newly_logged, still_pencilled.hers),
  }
}

// A line is of a flown flight if its day has come, and it's blank or no under "pencilled". Any
// other is of an imagined one.
fn flown_and_imagined(lines: [Line], today: Day) -> (List<Noted>, List<Noted>) {
  claim every flight: Flight {
    times(result.0, flight) == times_flown(lines, flight, today)
      and times(result.1, flight) == times_imagined(lines, flight, today)
      and times(result.0, flight) + times(result.1, flight)
        == lines.count(it => it.flight == flight)
  }

  claim every one: Noted {
    copies(result.0, one) + copies(result.1, one) == lines.count(it => it.noted() == one)
      and if one.flight.day <= today {
        copies(result.0, one) >= copies_marked_no(lines, one)
      } else {
        copies(result.0, one) == 0
      }
  }

  var flown = List<Noted>(), imagined = List<Noted>()
  for line in lines {
    if line.flight.day <= today and line.mark is not :yes {
      flown.push(line.noted())
    } else {
      imagined.push(line.noted())
    }
  }

  (flown, imagined)
}

fn unlogged_marked_no(lines: [Line], logged: [Noted]) -> List<Noted> {
  claim every flight: Flight {
    times(result, flight) == max(0, times_marked_no(lines, flight) - times(logged, flight))
  }

  claim every one: Noted {
    copies(result, one) <= max(0, copies_marked_no(lines, one) - copies(logged, one))
  }

  claim every flight: Flight {
    times_like(result, flight) == 0 or times_like_marked_no(lines, flight) > 0
  }

  claim if every flight: Flight { times_marked_no(lines, flight) <= times(logged, flight) } {
    result.is_empty()
  }

  marked_no = lines.filter(it => it.mark is :no).map(it => it.noted())
  unlogged = pair_preferring_same_note(marked_no, logged).rows

  // Each that's left is a marked one, and there's none if she has logged them all.
  prove every one in unlogged { marked_no.has(one) }
  prove every flight: Flight {
    times_like(marked_no, flight) == times_like_marked_no(lines, flight)
  }

  proof empty_or_has_a_flight(unlogged)

  unlogged
}

// The lines to log are found in two lots, and she should see them in the sheet's order. Pairing
// keeps the order of what it leaves, so this finds the others, and then takes those away.
fn in_sheet_order(chosen: [Noted], rows: [Noted]) -> List<Noted> {
  proved require every one: Noted { copies(chosen, one) <= copies(rows, one) }
  claim is_permutation(result, chosen)

  others = pair_with_same_note(rows, chosen).rows
  pair_with_same_note(rows, others).rows
}

// Returns the pencilled flights whose places some flown ones take.
fn places_taken(flown: [Noted], pencilled: [Noted]) -> List<Noted> {
  // Each takes the place of one that's like it, for as long as there are any.
  claim every flight: Flight {
    times_like(result, flight) == min(times_like(flown, flight), times_like(pencilled, flight))
  }

  claim every flight: Flight {
    min(times(flown, flight), times(pencilled, flight))
      <= times(result, flight)
      <= times(pencilled, flight)
  }

  claim if flown.is_empty() { result.is_empty() }
  claim every flight: Flight { times(result, flight) <= times_like(flown, flight) }

  var free: List<Noted> = pencilled, taken = List<Noted>()
  for done, line in flown {
    invariant every flight: Flight {
      times_like(taken, flight) + times_like(free, flight) == times_like(pencilled, flight)
        and times_like(free, flight)
          == max(0, times_like(pencilled, flight) - times_like(flown[..done], flight))
    }

    invariant every flight: Flight {
      times(taken, flight) + times(free, flight) == times(pencilled, flight)
        and times(free, flight) <= max(0, times(pencilled, flight) - times(flown[..done], flight))
    }

    if place_of(line.flight, free, it => it.flight) is some(at) { taken.push(free.remove(at)) }
  }

  taken
}

spec fn times_like(all: [Noted], flight: Flight) -> Int {
  all.count(it => it.flight.is_like(flight))
}

spec fn times_flown(lines: [Line], flight: Flight, today: Day) -> Int {
  lines.count(it => it.flight == flight and flight.day <= today and it.mark is not :yes)
}

spec fn times_imagined(lines: [Line], flight: Flight, today: Day) -> Int {
  lines.count(it => it.flight == flight and (flight.day > today or it.mark is :yes))
}

pub spec fn times_marked_no(lines: [Line], flight: Flight) -> Int {
  lines.count(it => it.flight == flight and it.mark is :no)
}

spec fn copies_marked_no(lines: [Line], one: Noted) -> Int {
  lines.count(it => it.noted() == one and it.mark is :no)
}

spec fn times_like_marked_no(lines: [Line], flight: Flight) -> Int {
  lines.count(it => it.mark is :no and it.flight.is_like(flight))
}
