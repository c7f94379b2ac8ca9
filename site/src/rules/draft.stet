// A plan that's being worked on. It keeps each condition's count for every day from today to the
// end of the goal, so that trying a flight in or out is quick.
import ./calendar { Day, Span }
import ./flight { Flight, Minutes }
import ./habits { Habits }
import ./plan { Goal, Pilot }
import ./privilege { Condition, Privilege }
import ./recency { daily_counts }

// The lists have an item for each day, starting with today.
pub type Tally {
  pub readonly condition: Condition,
  today: Day,
  counts: List<Int>,
  // What the draft's solo flights add on their own day. One solo may allow another that day, as
  // solo_order.stet has it, but the planner is cautious and never counts on that. So a draft's
  // solos can be flown in any order.
  own_solo: List<Int>,
  // What the draft's flights add on days that they would miss, if put off by the draft's slack.
  too_recent: List<Int>,
  drop_days: List<Int>,
}

fn Tally.new(condition: Condition, flights: [Flight], days: Span) -> Tally {
  Tally {
    condition,
    today: days.first,
    counts: daily_counts(condition, flights, days),
    own_solo: List.filled(days.size(), 0),
    too_recent: List.filled(days.size(), 0),
    drop_days: List.filled_by(days.size(), i => condition.period.drop_day(days.first + i)),
  }
}

// A privilege has to hold by the end of a day to meet the goal, and before takeoff to allow a solo.
// To be safe from the weather, it has to hold even if the latest flights are put off.
pub type Deadline = by_evening | before_solo | with_slack

pub fn Tally.shortfall(self, day: Day, deadline: Deadline = :by_evening) -> Int {
  not_yet_flown = match deadline {
    :by_evening => 0
    :before_solo => @own_solo[day - @today]
    :with_slack => @too_recent[day - @today]
  }

  @condition.amount - @counts[day - @today] + not_yet_flown
}

pub fn Tally.drop_day(self, flown: Day) -> Int { @drop_days[flown - @today] }

// Counts a flight in if `sign` is 1, and out again if it's -1.
fn Tally.count(edit self, flight: Flight, sign: Int, safe_from: Int) {
  if not @condition.matches(flight) { return }
  change = sign * @condition.worth(flight)
  start = flight.day - @today
  for i in start..min(@drop_days[start] - @today, @counts.size) { @counts[i] += change }
  for i in start..min(@drop_days[start], safe_from) - @today { @too_recent[i] += change }
  if flight.role is :solo { @own_solo[start] += change }
}

// The tallies for one privilege's own conditions. It's wanted if the goal has it, or has one that
// needs it. Even one that isn't wanted may be needed for a solo flight.
pub data Track { privilege: Privilege, is_wanted: Bool, tallies: List<Tally> }

pub fn Track.is_met(self, day: Day, deadline: Deadline = :by_evening) -> Bool {
  @tallies.all(tally => tally.shortfall(day, deadline) <= 0)
}

// No flight is planned to be shorter than a circuit of the airfield.
pub const circuit_minutes = 10

// What's left of a day. Either is negative if she has overfilled it herself.
data Room { launches: Int, minutes: Int }

pub type Draft {
  pub readonly days: Span,
  pub readonly tracks: List<Track>,
  pub readonly flights: List<Flight> = [],
  pub readonly fit: Fit,
  // How many days it aims to have in hand, in case a day's flying has to be put off.
  pub readonly slack: Int,
  longest_flight: Minutes,
  room: List<Room>,
  // For each day, the first on which its flights would count even if they were put off.
  safe_from: List<Int>,
}

// A plan often turns out to repeat her uncounted flights, and most of its own get shortened. A
// hopeful draft counts on both. The others fit their days even if neither happens. They give a
// day's minutes to its first flights, or share them among all its launches.
pub type Fit = hopeful | long_flights | even_flights

pub fn Draft.new(pilot: Pilot, goal: Goal, fit: Fit = :long_flights, slack: Int = 0) -> Draft {
  days = Span { first: pilot.today, last: goal.days.last }
  given = pilot.flights()
  tracks = pilot.privileges.map(privilege => Track {
    privilege,
    is_wanted: goal.privileges.any(it => it == privilege or it.needs(privilege)),
    tallies: privilege.conditions.map(condition => Tally(condition, given, days)),
  })

  booked =
    (if fit is :hopeful { given } else { given + pilot.uncounted }).filter(it => days.has(it.day))
  room = days.each_day().map(day => if day <= goal.fly_by and pilot.can_fly_on(day) {
    room_beside(booked.filter(it => it.day == day), pilot.habits, fit)
  } else {
    Room { launches: 0, minutes: 0 }
  })

  safe_from = List.filled_by(days.size(), i => days.first + first_safe(room, i, slack))
  Draft { days, tracks, fit, slack, longest_flight: pilot.habits.longest_flight, room, safe_from }
}

// Flights that are put off wait for the next day with room, and she wakes up without them that day.
fn first_safe(room: [Room], flown: Size, slack: Int) -> Int {
  if slack == 0 { return flown }
  for later in flown + slack..room.size {
    if room[later].launches > 0 { return later + 1 }
  }

  room.size
}

fn room_beside(booked: [Flight], habits: Habits, fit: Fit) -> Room {
  launches = habits.launches_a_day - booked.size
  minutes = if fit is :hopeful {
    launches * habits.longest_flight
  } else {
    habits.minutes_a_day() - booked.sum(it => it.minutes)
  }

  Room { launches, minutes }
}

// Returns how many more launches a day can take, if they're short.
pub fn Draft.room_on(self, day: Day) -> Int {
  room = @room[day - @days.first]
  max(0, min(room.launches, room.minutes / min(circuit_minutes, @longest_flight)))
}

// Returns how many more minutes a day can take, if its flights are long.
pub fn Draft.minutes_free_on(self, day: Day) -> Int {
  max(0, min(@room[day - @days.first].minutes, @room_on(day) * @longest_flight))
}

pub fn Draft.has_room_for(self, flights: [Flight], day: Day) -> Bool {
  flights.size <= @room_on(day) and flights.sum(it => it.minutes) <= @minutes_free_on(day)
}

// Returns how long to make the next flight, on a day that has room for one.
pub fn Draft.next_length(self, day: Day) -> Minutes {
  shares = if @fit is :even_flights { @room_on(day) } else { 1 }
  min(@longest_flight, @minutes_free_on(day) / shares)
}

pub fn Draft.add(edit self, flight: Flight) {
  @flights.push(flight)
  @count(flight, 1)
}

pub fn Draft.remove(edit self, flight: Flight) {
  at = @flights.find_last_where(it => it == flight) else panic("that flight isn't in the draft")
  @flights.remove(at)
  @count(flight, -1)
}

// Takes out the newest flights, until `size` are left.
pub fn Draft.roll_back(edit self, size: Size) {
  while @flights.size > size { @remove(copy @flights[@flights.size - 1]) }
}

fn Draft.count(edit self, flight: Flight, sign: Int) {
  @room[flight.day - @days.first].launches -= sign
  @room[flight.day - @days.first].minutes -= sign * flight.minutes
  safe_from = @safe_from[flight.day - @days.first]
  for edit track in @tracks {
    for edit tally in track.tallies { tally.count(flight, sign, safe_from) }
  }
}

pub fn Draft.holds(self, track: Track, day: Day, deadline: Deadline = :by_evening) -> Bool {
  track.is_met(day, deadline)
    and @tracks.all(it => not track.privilege.needs(it.privilege) or it.is_met(day, deadline))
}

pub fn Draft.allows(self, flight: Flight) -> Bool {
  flight.role is :dual
    or @tracks.all(
      track => not track.privilege.is_needed_for(flight.launch)
        or track.is_met(flight.day, :before_solo)
    )
}

// Returns the flights in the order to fly them. On each day the instructor's come first, since
// they may be what allows the solo ones.
pub fn Draft.in_order(self) -> List<Flight> {
  @flights.sorted_by(
    flight => (flight.day, flight.role is :solo, Int(flight.launch), flight.minutes)
  )
}

// Returns how many days of the goal are covered, adding up over its privileges.
pub fn Draft.days_covered(self, goal: Goal, deadline: Deadline = :by_evening) -> Int {
  var covered = 0
  for track in @tracks {
    if not track.is_wanted { continue }
    for day in goal.days.first..=goal.days.last {
      if @holds(track, day, deadline) { covered += 1 }
    }
  }

  covered
}
