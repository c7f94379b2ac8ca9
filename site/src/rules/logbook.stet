// The flights that she has flown, and apart from them, those that she has only pencilled in.
import json { Json }
import ./calendar { Day }
import ./flight { Flight, Launch, Role, place_of }

// The page opens on made-up flights, which are marked so that they can be taken out again.
pub data Entry { key id: Int, flight: Flight, note: Text = "", is_sample: Bool = false }

// An entry without its id, which means nothing in another browser.
pub data Noted { flight: Flight, note: Text }

pub fn Entry.noted(self) -> Noted { Noted { flight: @flight, note: @note } }

// Other files can read the two lists, and can change them only through the functions here.
pub type Logbook {
  pub readonly logged: List<Entry> = [],
  pub readonly pencilled: List<Entry> = [],
  next_id: Int = 1,
}
  claim every entry in @logged { entry.id < @next_id }

pub Logbook is Json

// No two flights share an id, so a change to one never lands on another. Each change claims to keep
// this. As a claim of the type, it would be tested over every pair of flights on each load.
spec fn has_distinct_ids(book: Logbook) -> Bool {
  (every id: Int { uses(book.logged, id) + uses(book.pencilled, id) <= 1 })
    and every entry in book.pencilled { entry.id < book.next_id }
}

// No made-up flight is logged beside one of her own. Each change that adds to the logged flights
// claims to keep this. As a claim of the type, it would make an older logbook with both unreadable.
spec fn is_unmixed(book: Logbook) -> Bool {
  book.logged.all(entry => entry.is_sample) or book.logged.all(entry => not entry.is_sample)
}

spec fn own(entries: [Entry]) -> [Entry] { entries.filter(entry => not entry.is_sample) }

spec fn uses(entries: [Entry], id: Int) -> Int { entries.count(entry => entry.id == id) }

pub fn Logbook.new() -> Logbook {
  claim result.logged.is_empty() and result.pencilled.is_empty() and has_distinct_ids(result)

  Logbook {}
}

// Reads a saved logbook. One that has both kinds of flight opens with just her own.
pub fn read_logbook(text: Str) -> Logbook? {
  claim if result is some(book) { is_unmixed(book) }
  claim match json.try_decode<Logbook>(text) {
    none => result is none
    some(saved) => result is some(book)
      and book.pencilled == saved.pencilled
      and book.logged == if saved.has_own() { own(saved.logged) } else { saved.logged }
  }

  var book = try json.try_decode<Logbook>(text)
  if book.has_own() { book.remove_sample() }
  book
}

pub type Refusal = not_flown_yet | in_the_past | sample_is_gone

pub data Totals { launches: Int, minutes: Int }

// Returns the flights that are on record. One can only be dated after today if the clock has gone
// back, and then it waits for its day.
pub fn Logbook.flown(self, today: Day) -> List<Flight> {
  claim every flight: Flight {
    result.count(it => it == flight)
      == @logged.count(entry => entry.flight == flight and flight.day <= today)
  }

  var flights = List<Flight>()
  for entry in @logged {
    if entry.flight.day <= today { flights.push(entry.flight) }
  }

  flights
}

// Adds up the logged flights, or just those with one launch method or one role.
pub fn Logbook.totals(self, today: Day, launch: Launch? = none, role: Role? = none) -> Totals {
  claim result.launches == @logged.count(entry => is_in_totals(entry.flight, today, launch, role))
  claim result.minutes == @logged.sum(entry => if is_in_totals(entry.flight, today, launch, role) {
    entry.flight.minutes
  } else {
    0
  })

  var totals = Totals { launches: 0, minutes: 0 }
  for entry in @logged {
    flight = entry.flight
    if flight.day > today or not flight.is_of_kind(launch, role) { continue }
    totals.launches += 1
    totals.minutes += flight.minutes
  }

  totals
}

spec fn is_in_totals(flight: Flight, today: Day, launch: Launch?, role: Role?) -> Bool {
  flight.day <= today
    and (launch is none or launch == some(flight.launch))
    and (role is none or role == some(flight.role))
}

// What a logged flight took the place of, without her having asked.
pub data Displaced { sample: Bool, pencilled: Flight? = none }

// Logs a new flight, in the place of the sample and of one pencilled flight that's like it.
pub fn Logbook.log(edit self, flight: Flight, note: Str, today: Day) -> Displaced {
  spec had = old @pencilled
  claim fails == (flight.day > today)
  claim if fails { identical(self, old self) }
  claim if succeeds {
    @logged == own(old @logged) + [Entry { id: old @next_id, flight, note }]
      and result.sample == old @has_sample()
  }

  // The one that's rubbed out is the one that she's told of.
  claim if succeeds {
    match place_of(flight, had, it => it.flight) {
      some(at) => @pencilled == had[..at] + had[at + 1..] and result.pencilled == had[at].flight
      none => @pencilled == had and result.pencilled is none
    }
  }

  // Plans never count a new flight twice, once as logged and once as pencilled.
  claim if succeeds {
    @pencilled.count(it => it.flight.is_like(flight))
      == max(0, had.count(it => it.flight.is_like(flight)) - 1)
  }

  claim if has_distinct_ids(old self) { has_distinct_ids(self) }
  claim if is_unmixed(old self) { is_unmixed(self) }

  sample = @has_sample()
  @add_logged(flight, note, today)
  at = place_of(flight, @pencilled, it => it.flight) else return Displaced { sample }
  pencilled = copy @pencilled[at].flight
  @rub_out_at(at)
  Displaced { sample, pencilled }
}

// Logs the pencilled flight that has this id, as it turned out, and rubs out no other. It keeps its
// id, so inking it in from two tabs logs it once.
pub fn Logbook.ink_in(edit self, id: Int, flight: Flight, note: Str, today: Day) -> Displaced {
  claim fails == (flight.day > today)
  claim if fails { identical(self, old self) }
  claim if succeeds {
    is_written_over(Entry { id, flight, note }, old self, self, result)
  }

  if flight.day > today { fail Refusal.not_flown_yet }
  @write_over(Entry { id, flight, note })
}

// Corrects the logged flight that has this entry's id. A corrected sample is still a sample, even
// if another tab has removed it meanwhile.
pub fn Logbook.correct(edit self, entry: Entry, today: Day) -> Displaced {
  claim fails == (entry.flight.day > today or (entry.is_sample and old @has_own()))
  claim if fails { identical(self, old self) }
  claim if succeeds { is_written_over(entry, old self, self, result) }

  // A correction rubs out nothing.
  claim if has_distinct_ids(old self) and uses(old @logged, entry.id) > 0 {
    @pencilled == old @pencilled
  }

  if entry.flight.day > today { fail Refusal.not_flown_yet }
  if entry.is_sample and @has_own() { fail Refusal.sample_is_gone }
  @write_over(entry)
}

// Logs an entry under its id, wherever that id is now. Another tab may have logged, deleted or
// rubbed out the flight while its form was open.
fn Logbook.write_over(edit self, entry: Entry) -> Displaced {
  sample = @has_sample() and not entry.is_sample
  if not entry.is_sample { @remove_sample() }
  @reserve(entry.id)
  @rub_out(entry.id)
  put(edit @logged, entry)
  Displaced { sample }
}

// The entry is logged once, in the place of whichever flight had its id. One of her own takes the
// sample's place too, and nothing else changes.
spec fn is_written_over(entry: Entry, before: Logbook, after: Logbook, told: Displaced) -> Bool {
  is_put(entry, if entry.is_sample { before.logged } else { own(before.logged) }, after.logged)
    and after.pencilled == before.pencilled.filter(it => it.id != entry.id)
    and told == Displaced { sample: before.has_sample() and not after.has_sample() }
    and (if has_distinct_ids(before) { has_distinct_ids(after) })
    and if is_unmixed(before) { is_unmixed(after) }
}

// Logs a new flight, and rubs nothing out. An import needs that, since only the rest of its file
// can tell which pencilled flights are still to be flown.
pub fn Logbook.add_logged(edit self, flight: Flight, note: Str, today: Day) {
  claim fails == (flight.day > today)
  claim if succeeds {
    @logged == own(old @logged) + [Entry { id: old @next_id, flight, note }]
  }

  claim if fails { identical(self, old self) }
  claim @pencilled == old @pencilled
  claim if has_distinct_ids(old self) { has_distinct_ids(self) }
  claim if is_unmixed(old self) { is_unmixed(self) }

  if flight.day > today { fail Refusal.not_flown_yet }
  @remove_sample()
  entry = Entry { id: @next_id, flight, note }
  @reserve(entry.id)
  @logged.push(entry)
}

// Pencils in a flight, or changes the pencilled one that has this id.
pub fn Logbook.pencil(edit self, flight: Flight, note: Str, today: Day, replacing: Int? = none) {
  claim fails == (flight.day < today)
  claim @logged == old @logged
  claim if fails { identical(self, old self) }

  spec id = match replacing {
    some(its) if uses(old @pencilled, its) > 0 => its
    else => old @next_id
  }

  claim if succeeds {
    is_put(Entry { id, flight, note }, old @pencilled, @pencilled)
  }

  claim if has_distinct_ids(old self) { has_distinct_ids(self) }

  if flight.day < today { fail Refusal.in_the_past }

  // If another tab has logged that flight meanwhile, its id is no longer free. That's so even if
  // it has been struck out since, as Undo may put it back.
  reusable = if @pencilled.any(entry => some(entry.id) == replacing) { replacing } else { none }
  entry = Entry { id: reusable else @next_id, flight, note }
  @reserve(entry.id)
  put(edit @pencilled, entry)
}

// Takes in a flight that was pencilled in somewhere else. Its day may have gone by since, and then
// it waits for her to log it, like any other.
pub fn Logbook.add_pencilled(edit self, flight: Flight, note: Str) {
  claim @logged == old @logged
  claim @pencilled == old @pencilled + [Entry { id: old @next_id, flight, note }]
  claim if has_distinct_ids(old self) { has_distinct_ids(self) }

  entry = Entry { id: @next_id, flight, note }
  @reserve(entry.id)
  @pencilled.push(entry)
}

pub fn Logbook.strike_out(edit self, id: Int) {
  claim @logged == (old @logged).filter(entry => entry.id != id)
  claim @pencilled == old @pencilled and @next_id == old @next_id
  claim if has_distinct_ids(old self) { has_distinct_ids(self) }

  @logged.retain(entry => entry.id != id)
}

pub fn Logbook.rub_out(edit self, id: Int) {
  claim @logged == old @logged
  claim @pencilled == (old @pencilled).filter(entry => entry.id != id)
  claim if has_distinct_ids(old self) { has_distinct_ids(self) }

  @pencilled.retain(entry => entry.id != id)
}

pub fn Logbook.rub_out_at(edit self, at: Size) {
  require at < @pencilled.size
  claim @logged == old @logged
  claim @pencilled == (old @pencilled)[..at] + (old @pencilled)[at + 1..]
  claim if has_distinct_ids(old self) { has_distinct_ids(self) }

  _ = @pencilled.remove(at)
}

pub fn Logbook.rub_out_all(edit self) {
  claim @logged == old @logged and @pencilled.is_empty()
  claim if has_distinct_ids(old self) { has_distinct_ids(self) }

  @pencilled.clear()
}

// Undoes `strike_out`.
pub fn Logbook.restore(edit self, entry: Entry) {
  // The flight comes back, unless another tab has saved it meanwhile, or it's a sample and she has
  // her own. One of hers takes the sample's place. Nothing else changes.
  spec kept = if entry.is_sample { old @logged } else { own(old @logged) }
  spec is_back = uses(kept, entry.id) == 0 and not (entry.is_sample and old @has_own())
  claim @logged == kept + if is_back { [entry] } else { [] }
  claim @pencilled == old @pencilled
  claim if has_distinct_ids(old self) and uses(@pencilled, entry.id) == 0 { has_distinct_ids(self) }
  claim if is_unmixed(old self) { is_unmixed(self) }

  if entry.is_sample and @has_own() { return }
  if not entry.is_sample { @remove_sample() }
  if @logged.any(other => other.id == entry.id) { return }
  @reserve(entry.id)
  put(edit @logged, entry)
}

pub fn Logbook.has_sample(self) -> Bool { @logged.any(entry => entry.is_sample) }

fn Logbook.has_own(self) -> Bool { @logged.any(entry => not entry.is_sample) }

pub fn Logbook.remove_sample(edit self) {
  claim @logged == own(old @logged)
  claim @pencilled == old @pencilled
  claim if has_distinct_ids(old self) { has_distinct_ids(self) }

  @logged.retain(entry => not entry.is_sample)
}

// An id is never given out twice, so an Undo can't land on a newer flight.
fn Logbook.reserve(edit self, id: Int) { @next_id = max(@next_id, id + 1) }

// The entry has taken the place of one that has its id, or else gone at the end.
spec fn is_put(entry: Entry, before: [Entry], after: [Entry]) -> Bool {
  if uses(before, entry.id) == 0 {
    after == before + [entry]
  } else {
    any at, replaced in before {
      replaced.id == entry.id and after == before[..at] + [entry] + before[at + 1..]
    }
  }
}

fn put(edit entries: List<Entry>, entry: Entry) {
  claim is_put(entry, old entries, entries)
  claim every id: Int {
    uses(entries, id)
      == if id == entry.id { max(1, uses(old entries, id)) } else { uses(old entries, id) }
  }

  if entries.find_where(other => other.id == entry.id) is some(at) {
    entries[at] = entry
  } else {
    entries.push(entry)
  }
}

// Imagined flights never appear in the totals: whatever is pencilled in, they come out the same.
pub proof fn totals_ignore_imagined_flights(
  book: Logbook,
  imagined: List<Entry>,
  today: Day,
  launch: Launch?,
  role: Role?,
) {
  claim Logbook { ..book, pencilled: imagined }.totals(today, launch, role)
    == book.totals(today, launch, role)
}
