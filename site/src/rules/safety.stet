// What must never happen to a pilot who trusts the page, whatever her club's rules say. These are
// proved from the definitions in privilege.stet, and so they check those definitions too.
import ./flight { Flight }
import ./privilege { Condition, Privilege, counted, credit, holds }

pub proof fn no_flights_give_no_privilege(privilege: Privilege, club: [Privilege], day: Int) {
  claim not holds(privilege, club, [], day)
}

pub proof fn the_wrong_kind_of_flight_is_no_help(
  condition: Condition,
  flights: [Flight],
  extra: Flight,
  day: Int,
) {
  spec is_unchanged = counted(condition, flights + [extra], day) == counted(condition, flights, day)
  claim if condition.launch is some(launch) and extra.launch != launch { is_unchanged }
  claim if condition.role is some(role) and extra.role != role { is_unchanged }
  claim if extra.day > day { is_unchanged }
}

pub proof fn flying_never_costs_a_privilege(
  privilege: Privilege,
  club: [Privilege],
  flights: [Flight],
  extra: Flight,
  day: Int,
) {
  claim if holds(privilege, club, flights, day) { holds(privilege, club, flights + [extra], day) }
}

// This is why a bar can end at its first lapse.
pub proof fn waiting_never_brings_a_privilege_back(
  privilege: Privilege,
  club: [Privilege],
  flights: [Flight],
  day: Int,
  later: Int,
) {
  require day <= later and every flight in flights { flight.day <= day }
  claim if not holds(privilege, club, flights, day) { not holds(privilege, club, flights, later) }
}
