// Finds flights that meet a goal. It walks forward a day at a time, and wherever a privilege would
// lapse it adds flights as late as it can, since the latest flight lasts the longest. With
// weeks in hand for weather, it aims to fly that much sooner.
import ./calendar { Day, Span }
import ./draft { Deadline, Draft, Fit, Tally }
import ./flight { Flight, Launch, Role }
import ./habits { Habits }
import ./plan { Goal, Pilot }
import ./privilege { Condition }

// It's usually cheapest to let a solo privilege lapse until it's needed. But one that only solo
// flights can keep is lost for good that way, so the planner tries both. And when launches are
// scarce, a long period's flights can fill the only days that would serve a short one.
pub type Strategy = let_solo_lapse | keep_solo | short_periods_first

// Rules that can barely be met make for a great deal of trial and error. After this many flights
// have been tried, the search stops, and the plan reports the rest as gaps.
const max_tries = 4000

// How a plan allows for weather. It aims for `slack` days in hand. A retry carries on from the
// flights that are `held_over`, and adds none on the days that turned out to be `too_late`.
pub data Caution {
  slack: Int = 0,
  held_over: List<Flight> = [],
  hold: Hold = :firmly,
  too_late: List<Span> = [],
}

// Flights that are held firmly are planned around, as pencilled ones are. Those that are held
// loosely start off the draft, so tidying may move, shorten or drop them.
pub type Hold = firmly | loosely

type Search {
  draft: Draft,
  goal: Goal,
  habits: Habits,
  launches: List<Launch>,
  too_late: List<Span>,
  tries: Int = 0,
}

pub fn search(
  pilot: Pilot,
  goal: Goal,
  strategy: Strategy,
  fit: Fit,
  caution: Caution = Caution {},
) -> Draft {
  launches = Launch.all.filter(it => pilot.can_launch_by(it))
  draft = Draft(pilot, goal, fit: fit, slack: caution.slack)
  var state = Search { draft, goal, habits: pilot.habits, launches, too_late: caution.too_late }
  if caution.hold is :loosely {
    for flight in caution.held_over { state.carry_over(flight) }
  }

  match strategy {
    :let_solo_lapse => state.secure_day_by_day(keeps_solo: false)
    :keep_solo => state.secure_day_by_day(keeps_solo: true)
    :short_periods_first => state.meet_short_periods_first()
  }

  state.draft
}

// Like any other flight in a search, it's made as long as it can be.
fn Search.carry_over(edit self, flight: Flight) {
  if @draft.room_on(flight.day) > 0 and @draft.allows(flight) {
    @draft.add(Flight { ..flight, minutes: @draft.next_length(flight.day) })
  }
}

fn Search.secure_day_by_day(edit self, keeps_solo: Bool = false) {
  // Privileges with the fussiest conditions go first, as their flights will serve the others too.
  order = List
    .filled_by(@draft.tracks.size, i => i)
    .sorted_by(i => -(@draft.tracks[i].privilege.conditions.map(fussiness).max() else 0))

  for day in @draft.days.each_day() {
    for at in order {
      is_due = @draft.tracks[at].is_wanted and @goal.days.has(day)
      is_kept = keeps_solo and @draft.tracks[at].privilege.governs is not :nothing
      if is_due or is_kept { _ = @secure(at, day, :by_evening) }
    }
  }
}

// Takes one condition at a time through the whole goal, starting with the one that has the fewest
// days to choose from. Tidying takes out the flights for a privilege that's missed anyway.
fn Search.meet_short_periods_first(edit self) {
  var order = List<(Int, Size, Size)>()
  for at, track in @draft.tracks {
    if not track.is_wanted { continue }
    for which, tally in track.tallies {
      choices = @draft.days.each_day().count(flown => tally.drop_day(flown) > @goal.days.last)
      order.push((choices, at, which))
    }
  }

  for (_, at, which) in order.sorted() {
    for day in @goal.days.each_day() { @meet(at, which, day) }
  }
}

// Adds flights until one of a privilege's conditions is met on a day, or else adds none.
fn Search.meet(edit self, at: Size, which: Size, day: Day) {
  if not @is_in_reach(@draft.tracks[at].tallies[which], day, :by_evening) { return }

  size_before = @draft.flights.size
  while @draft.tracks[at].tallies[which].shortfall(day) > 0 {
    tally = @draft.tracks[at].tallies[which]
    if not @add_flight_for(copy tally.condition, @days_to_try(tally, day), :by_evening) {
      @draft.roll_back(size_before)
      return
    }
  }
}

fn fussiness(condition: Condition) -> Int {
  (if condition.role == some(Role.solo) { 2 } else if condition.role is none { 0 } else { 1 })
    + (if condition.launch is none { 0 } else { 1 })
}

// Adds flights until a privilege holds on a day. If that can't be done, it adds none.
fn Search.secure(edit self, at: Size, day: Day, deadline: Deadline) -> Bool {
  if @draft.holds(@draft.tracks[at], day, deadline) { return true }
  if not @unmet(at, day, deadline).all(tally => @is_in_reach(tally, day, deadline)) { return false }

  size_before = @draft.flights.size
  while @unmet(at, day, deadline).min_by(it => -fussiness(it.condition)) is some(tally) {
    if not @add_flight_for(copy tally.condition, @days_to_try(tally, day), deadline) {
      @draft.roll_back(size_before)
      return false
    }
  }

  true
}

// Returns what's short for a privilege, and for the solo privileges that it needs.
fn Search.unmet(self, at: Size, day: Day, deadline: Deadline) -> List<Tally> {
  var unmet = List<Tally>()
  for other, track in @draft.tracks {
    if other == at or @draft.tracks[at].privilege.needs(track.privilege) {
      unmet.append(track.tallies.filter(tally => tally.shortfall(day, deadline) > 0))
    }
  }

  unmet
}

// Returns the days with room for a flight that would count on `day`, best first. The day itself
// comes last, since she would wake up lapsed.
fn Search.days_to_try(self, tally: Tally, day: Day) -> List<Day> {
  var days = List<Day>()
  for earlier in reverse @draft.days.first..day {
    if tally.drop_day(earlier) <= day { break }
    if @draft.room_on(earlier) > 0 { days.push(earlier) }
  }

  // Those that leave all the slack come first, and then those that leave the most of it.
  if @draft.slack > 0 and days.first() is some(latest) {
    aim = latest - @slack_for(tally, day, latest)
    days = days.filter(it => it <= aim) + days.filter(it => it > aim).reversed()
  }

  if @draft.room_on(day) > 0 { days.push(day) }
  days.retain(it => not @too_late.any(late => late.has(it)))
  days
}

// If a short period has to be renewed again and again, flying over half of it early would make
// every other day a spare. So that gets fewer weeks. `latest` is her last chance before `day`.
fn Search.slack_for(self, tally: Tally, day: Day, latest: Day) -> Int {
  if tally.drop_day(max(@draft.days.first, latest - @draft.slack)) > @goal.days.last {
    return @draft.slack
  }

  most = (tally.drop_day(day) - day) / 2 - min(7, day - latest)
  min(@draft.slack, max(0, most / 7 * 7))
}

// Returns whether a condition could be met if every free launch and minute went to it.
fn Search.is_in_reach(self, tally: Tally, day: Day, deadline: Deadline) -> Bool {
  shortfall = tally.shortfall(day, deadline)
  if shortfall <= 0 { return true }
  if roles_for(tally.condition, deadline).is_empty() { return false }
  shortfall <= @days_to_try(tally, day).sum(it => match tally.condition.measure {
    :launches => @draft.room_on(it)
    :minutes => @draft.minutes_free_on(it)
  })
}

// The planner wins back the right to fly solo only by flights with an instructor. That's its own
// caution, and not a rule: a solo by one launch may really allow a solo by another.
fn roles_for(condition: Condition, deadline: Deadline) -> List<Role> {
  Role.all.filter(
    role => (condition.role else role) == role and (role is :dual or deadline is :by_evening)
  )
}

fn Search.add_flight_for(edit self, condition: Condition, days: [Day], deadline: Deadline) -> Bool {
  latest = days.max() else return false
  for day in days {
    if @tries >= max_tries { return false }

    // The latest day may be the one on which she lapses. Only full slack is worth an instructor.
    rain_day = if day + @draft.slack <= latest { day + @draft.slack } else { max(day, latest - 1) }
    choices = @choices(condition, day, deadline, rain_day)
    if choices.first_where(flight => @draft.allows(flight)) is some(flight) { return @add(flight) }
    if choices.any(flight => @add_after_check_flights(flight)) { return true }
  }

  false
}

// Adds the flights with an instructor that a solo flight needs first, and then that flight.
fn Search.add_after_check_flights(edit self, flight: Flight) -> Bool {
  size_before = @draft.flights.size
  var is_cleared = true
  for at in 0..@draft.tracks.size {
    if is_cleared and @draft.tracks[at].privilege.is_needed_for(flight.launch) {
      is_cleared = @secure(at, flight.day, :before_solo)
    }
  }

  if is_cleared and @draft.room_on(flight.day) > 0 {
    return @add(Flight { ..flight, minutes: @draft.next_length(flight.day) })
  }

  @draft.roll_back(size_before)
  false
}

fn Search.add(edit self, flight: Flight) -> Bool {
  @draft.add(flight)
  @tries += 1
  true
}

// Returns the flights on a day that would help a condition. Those that help the most other
// conditions come first, then those that she could still make on `rain_day`, and then those by her
// usual launch and with no instructor.
fn Search.choices(
  self,
  condition: Condition,
  day: Day,
  deadline: Deadline,
  rain_day: Day,
) -> List<Flight> {
  var flights = List<Flight>()
  for launch in @launches {
    for role in roles_for(condition, deadline) {
      flight = Flight { day, minutes: @draft.next_length(day), launch, role }
      if condition.matches(flight) { flights.push(flight) }
    }
  }

  needy = @needy_conditions(day)
  flights.sorted_by(
    flight => (
      -needy.count(it => it.matches(flight)),
      rain_day > day and not @draft.allows(Flight { ..flight, day: rain_day }),
      flight.launch != @habits.usual_launch,
      flight.role is :dual,
    )
  )
}

// Returns the wanted conditions that will run short while a flight on this day still counts.
fn Search.needy_conditions(self, flown: Day) -> List<Condition> {
  var needy = List<Condition>()
  for track in @draft.tracks {
    if not track.is_wanted { continue }
    for tally in track.tallies {
      last = min(@goal.days.last, tally.drop_day(flown) - 1)
      if any day in max(flown, @goal.days.first)..=last { tally.shortfall(day) > 0 } {
        needy.push(tally.condition)
      }
    }
  }

  needy
}
