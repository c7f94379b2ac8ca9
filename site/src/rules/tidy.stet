// Makes a draft easier to fly, with fewer flights, fewer trips to the airfield and less time in the
// air, and without giving up a day that it covers.
import ./calendar { Day }
import ./draft { Draft, circuit_minutes }
import ./flight { Flight, Launch, Minutes, trips }
import ./plan { Goal }

const minutes_step = 5

// `promised` has the days of the goal that each of the draft's tracks covered at the start. A
// solo privilege is promised whenever one that needs it is, so each track need only keep its own.
// `safe` has those among them that it covered with slack to spare.
type Tidier { draft: Draft, promised: List<List<Day>>, safe: List<List<Day>> }

pub fn tidied(take draft: Draft, goal: Goal, usual_launch: Launch) -> Draft {
  promised = draft.tracks.map(
    track => goal.days.each_day().filter(day => track.is_wanted and draft.holds(track, day))
  )
  safe = List.filled_by(
    promised.size,
    at => promised[at].filter(day => draft.slack > 0 and draft.tracks[at].is_met(day, :with_slack)),
  )
  var tidier = Tidier { draft, promised, safe }
  tidier.drop_spare_flights()
  tidier.share_trips()
  tidier.prefer_launch(usual_launch)
  tidier.drop_spare_flights()

  // Once flights are shortened, even a spare day would be needed for its few minutes.
  if tidier.drop_spare_days() { return tidied(tidier.draft, goal, usual_launch) }
  tidier.shorten_flights()

  // Shorter flights may fit a day whose minutes had run out.
  if tidier.draft.fit is not :hopeful { tidier.share_trips() }
  if tidier.drop_spare_days() { return tidied(tidier.draft, goal, usual_launch) }
  tidier.draft
}

fn Tidier.keeps_its_promise(self) -> Bool {
  for at, days in @promised {
    if not days.all(day => @draft.tracks[at].is_met(day)) { return false }
    if not @safe[at].all(day => @draft.tracks[at].is_met(day, :with_slack)) { return false }
  }

  @draft.flights.all(flight => @draft.allows(flight))
}

// Swaps some flights for others, unless the draft would be the worse for it.
fn Tidier.try_swap(edit self, going: [Flight], coming: [Flight]) -> Bool {
  @swap(going, coming)
  if @keeps_its_promise() { return true }
  @swap(coming, going)
  false
}

fn Tidier.swap(edit self, going: [Flight], coming: [Flight]) {
  for flight in going { @draft.remove(flight) }
  for flight in coming { @draft.add(flight) }
}

// This works backward, since dropping a solo flight can free the earlier ones that allowed it.
fn Tidier.drop_spare_flights(edit self) {
  for flight in reverse @draft.in_order() { _ = @try_swap([flight], []) }
}

// A day that she could do without is a spare, even if it's what gives another its slack. Returns
// whether there were any.
fn Tidier.drop_spare_days(edit self) -> Bool {
  if @draft.slack == 0 { return false }
  safe = replace(edit @safe, List.filled(@promised.size, List<Day>()))
  size_before = @draft.flights.size
  for trip in reverse trips(@draft.in_order()) { _ = @try_swap(trip.flights, []) }
  @safe = safe
  @draft.flights.size < size_before
}

// Moves a whole day's flights to the trip before it, wherever that costs nothing.
fn Tidier.share_trips(edit self) {
  var previous: Day? = none
  for trip in trips(@draft.in_order()) {
    if previous is some(day) and @draft.has_room_for(trip.flights, day) {
      if @try_swap(trip.flights, trip.flights.map(flight => Flight { ..flight, day })) { continue }
    }

    previous = trip.day
  }
}

// The search picks another launch wherever that might help, and an aerotow costs far more than a
// winch launch. So this puts back her usual one wherever it turned out to make no difference.
fn Tidier.prefer_launch(edit self, launch: Launch) {
  for flight in reverse @draft.in_order() {
    if flight.launch != launch { _ = @try_swap([flight], [Flight { ..flight, launch }]) }
  }
}

// The search makes every flight as long as it can be. The earliest are shortened first, which
// leaves the long ones for later in the season, when the thermals are better.
fn Tidier.shorten_flights(edit self) {
  for flight in @draft.in_order() {
    var current = copy flight
    if flight.minutes <= circuit_minutes or @try_length(edit current, circuit_minutes) { continue }

    // Halve the range, counted in steps, between a length that's too short and one that will do.
    var too_short = circuit_minutes / minutes_step, enough = flight.minutes.ceil_div(minutes_step)
    while enough - too_short > 1 {
      middle = (too_short + enough) / 2
      if @try_length(edit current, middle * minutes_step) {
        enough = middle
      } else {
        too_short = middle
      }
    }
  }
}

fn Tidier.try_length(edit self, edit flight: Flight, minutes: Minutes) -> Bool {
  shorter = Flight { ..flight, minutes }
  if not @try_swap([flight], [shorter]) { return false }
  flight = shorter
  true
}
