// Tries the planner on small made-up clubs, and judges it by a slow, plain reading of the brief
// that shares no code with the page.
import ./calendar { Period, Span }
import ./fixtures { day }
import ./flight { Flight, Launch, Role }
import ./habits { Habits }
import ./plan { Goal, Pilot }
import ./planner { plan_for, propose }
import ./privilege { Condition, Governs, Privilege }

const today = day("2027-03-01")

type Few = Int where 1 <= it <= 4
type Days = Int where 1 <= it <= 40
type Method = winch | aerotow

data SmallFlight { days_ago: Days, quarter_hours: Few, method: Method, role: Role }
data SmallCondition { amount: Few, is_hours: Bool, days: Days, method: Method?, role: Role? }

data SmallPrivilege {
  first: SmallCondition,
  second: SmallCondition?,
  governs: Method??,
  is_wanted: Bool,
}

data Club {
  flights: [SmallFlight?; 8],
  privileges: [SmallPrivilege; 3],
  flies_midweek: Bool,
  launches_a_day: Few,
  starts_in: Days,
  lasts: Days,
}

fn launch_of(method: Method) -> Launch {
  if method is :winch { :winch } else { :aerotow }
}

fn SmallCondition.full(self) -> Condition {
  Condition {
    amount: if @is_hours { @amount * 40 } else { @amount },
    measure: if @is_hours { :minutes } else { :launches },
    period: Period { length: @days, unit: :days },
    launch: @method.map(launch_of),
    role: @role,
  }
}

fn SmallPrivilege.full(self, id: Int) -> Privilege {
  governs: Governs = match @governs {
    none => :nothing
    some(none) => :all_solo
    some(some(method)) => :solo_by(launch_of(method))
  }

  conditions = [some(@first), @second].filter_map(it => it?.full())
  Privilege { id, name: "", conditions, governs }
}

fn Club.full(self) -> (Pilot, Goal) {
  flights = @flights.filter_map(it => it).map(it => Flight {
    day: today + 1 - it.days_ago,
    minutes: it.quarter_hours * 15,
    launch: launch_of(it.method),
    role: it.role,
  })

  privileges = List.filled_by(3, id => @privileges[id].full(id))
  habits = Habits {
    flying_days: if @flies_midweek { [1, 3, 6] } else { [6, 7] },
    launches_a_day: @launches_a_day,
  }

  days = Span { first: today + @starts_in - 1, last: today + @starts_in + @lasts }
  wanted = privileges.filter(it => @privileges[it.id].is_wanted)
  (
    Pilot { flights, privileges, habits, today },
    Goal { privileges: wanted, days, fly_by: days.last },
  )
}

fn holds(privilege: Privilege, flights: [Flight], when: Int) -> Bool {
  for condition in privilege.conditions {
    var total = 0
    for flight in flights {
      if condition.launch is some(launch) and launch != flight.launch { continue }
      if condition.role is some(role) and role != flight.role { continue }
      if not (0 <= when - flight.day < condition.period.length) { continue }
      total += if condition.measure is :minutes { flight.minutes } else { 1 }
    }

    if total < condition.amount { return false }
  }

  true
}

fn days_covered(pilot: Pilot, goal: Goal, planned: [Flight]) -> Int {
  flights = pilot.flights + planned
  goal.privileges.sum(
    privilege => goal.days.each_day().count(when => holds(privilege, flights, when))
  )
}

// Each solo flight has to be allowed without the help of that day's other planned solos.
fn is_legal(pilot: Pilot, planned: [Flight]) -> Bool {
  planned.filter(flight => flight.role is :solo).all(flight => {
    before = pilot.flights + planned.filter(it => it.day < flight.day or it.role is :dual)
    pilot.privileges
      .filter(it => it.governs == :all_solo or it.governs == :solo_by(flight.launch))
      .all(it => holds(it, before, flight.day))
  })
}

test "the check never has to turn down a flight that the planner proposes" (club: Club) {
  (pilot, goal) = club.full()
  planned = plan_for(pilot, goal).flights
  expect planned == propose(pilot, goal) and is_legal(pilot, planned)
  for flight in planned {
    expect (pilot.flights + planned).count(it => it.day == flight.day) <= club.launches_a_day
  }
}

test "no flight in a plan is spare" (club: Club) {
  (pilot, goal) = club.full()
  planned = plan_for(pilot, goal).flights
  for at in 0..planned.size {
    rest = planned[..at] + planned[at + 1..]
    expect days_covered(pilot, goal, rest) < days_covered(pilot, goal, planned)
      or not is_legal(pilot, rest)
  }
}

test "a lone condition is covered on every day that flying flat out would cover" (club: Club) {
  (whole_club, whole_goal) = club.full()
  condition = club.privileges[0].first.full()
  privileges = [Privilege { id: 0, name: "", conditions: [condition] }]
  (pilot, goal) = (Pilot { ..whole_club, privileges }, Goal { ..whole_goal, privileges })

  var flat_out = List<Flight>()
  for when in today..=goal.days.last {
    if not pilot.habits.flies_on(when) { continue }
    for _ in pilot.flights.count(it => it.day == when)..club.launches_a_day {
      flat_out.push(Flight {
        day: when,
        minutes: 90,
        launch: condition.launch else :winch,
        role: condition.role else :dual,
      })
    }
  }

  expect days_covered(pilot, goal, plan_for(pilot, goal).flights)
    == days_covered(pilot, goal, flat_out)
}
