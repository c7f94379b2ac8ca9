// A club's recency rules, and what they mean. The spec functions here are the definition that the
// rest of the page is proved against. They're never run.
import ./calendar { Period }
import ./flight { Flight, Launch, Role }

pub type Measure = launches | minutes

pub const max_amount = 600_000

pub type Amount = Int where 1 <= it <= max_amount

// So many launches or minutes within a trailing period. If `launch` or `role` is none, any will do.
pub data Condition {
  amount: Amount,
  measure: Measure,
  period: Period,
  launch: Launch? = none,
  role: Role? = none,
}

// Which solo flights she may not make without a privilege.
pub type Governs = nothing | all_solo | solo_by(Launch)

pub data Privilege {
  key id: Int,
  name: Text,
  conditions: List<Condition>,
  governs: Governs = :nothing,
} where conditions.size >= 1

// A flight counts only for rules that match its launch method and her role, and only from the day
// that it's flown until it drops out of the period.
pub spec fn counts(condition: Condition, flight: Flight, day: Int) -> Bool {
  (condition.launch is none or condition.launch == some(flight.launch))
    and (condition.role is none or condition.role == some(flight.role))
    and flight.day <= day < condition.period.drop_day(flight.day)
}

pub spec fn credit(condition: Condition, flight: Flight, day: Int) -> Int {
  if not counts(condition, flight, day) {
    0
  } else if condition.measure is :launches {
    1
  } else {
    flight.minutes
  }
}

pub spec fn counted(condition: Condition, flights: [Flight], day: Int) -> Int {
  flights.sum(flight => credit(condition, flight, day))
}

pub spec fn is_met(condition: Condition, flights: [Flight], day: Int) -> Bool {
  counted(condition, flights, day) >= condition.amount
}

pub spec fn meets_own(privilege: Privilege, flights: [Flight], day: Int) -> Bool {
  every condition in privilege.conditions { is_met(condition, flights, day) }
}

// A privilege holds on a day only if every one of its conditions holds on that day. A solo
// privilege, which is one that every solo flight needs, stands alone. Any other also needs all of
// the club's solo privileges.
pub spec fn holds(privilege: Privilege, club: [Privilege], flights: [Flight], day: Int) -> Bool {
  meets_own(privilege, flights, day)
    and (privilege.governs == :all_solo or every other in club {
      if other.governs == :all_solo { meets_own(other, flights, day) }
    })
}

// She may fly solo by a launch method if she holds every privilege that governs it.
pub spec fn may_solo(privileges: [Privilege], flights: [Flight], launch: Launch, day: Int) -> Bool {
  every privilege in privileges {
    if privilege.governs == :all_solo or privilege.governs == :solo_by(launch) {
      holds(privilege, privileges, flights, day)
    }
  }
}

pub fn Privilege.is_needed_for(self, launch: Launch) -> Bool {
  match @governs {
    :nothing => false
    :all_solo => true
    :solo_by(method) => method == launch
  }
}

// Returns whether this privilege holds only on days when the other does.
pub fn Privilege.needs(self, other: Privilege) -> Bool {
  @governs is not :all_solo and other.governs is :all_solo
}

// Such a privilege allows solo flights and also needs them, so dual flights can't win it back.
pub fn Privilege.rests_on_solo(self) -> Bool {
  @governs is not :nothing and @conditions.any(condition => condition.role == some(Role.solo))
}

pub fn Condition.matches(self, flight: Flight) -> Bool { flight.is_of_kind(@launch, @role) }

// Returns what a matching flight adds to the count.
pub fn Condition.worth(self, flight: Flight) -> Int {
  match @measure {
    :launches => 1
    :minutes => flight.minutes
  }
}
