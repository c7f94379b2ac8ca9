import ./fixtures { day, days, flown, launches, needing }

const solo = needing([launches(1, days(30))], governs: :all_solo)

fn counted_ids(flights: [Flight], today: Str) -> List<Int> {
  entries = List.filled_by(flights.size, id => Entry { id, flight: flights[id] })
  countable(entries, [solo], [], [], day(today)).map(entry => entry.id)
}

test "a pencilled flight counts until its day has gone by" {
  expect counted_ids([flown("2027-03-06", role: :dual)], "2027-03-06") == [0]
  expect counted_ids([flown("2027-03-06", role: :dual)], "2027-03-07") == []
}

test "a pencilled solo counts only after a flight that would allow it" {
  flights = [flown("2027-03-07"), flown("2027-03-06"), flown("2027-03-07", role: :dual)]
  expect counted_ids(flights, "2027-03-01") == [2, 0]
}

test "each counted solo keeps her current for the next, and one that isn't counted doesn't" {
  flights = [
    flown("2027-03-06", role: :dual),
    flown("2027-04-04"),
    flown("2027-05-02"),
    flown("2027-06-05"),
    flown("2027-06-06"),
  ]
  expect counted_ids(flights, "2027-03-01") == [0, 1, 2]
}
