// Where she stands with each privilege, as the chart and the headline show it.
import ./calendar { Day, Span, are_apart, covers }
import ./flight { Flight }
import ./privilege { Privilege, holds }
import ./recency { lapse_day, spans_held }

// A lapse is close when there are no more than four weekends left to head it off.
const warning_days = 28

pub type Status = current | closing | lapsed

pub data Standing { privilege: Privilege, lapse_day: Day, status: Status, bars: List<Span> }

pub fn standing_of(
  privilege: Privilege,
  club: [Privilege],
  flown: [Flight],
  today: Day,
  chart: Span,
) -> Standing {
  claim result.privilege == privilege

  // It holds up to its lapse day, and not on that day.
  claim result.lapse_day >= today and not holds(privilege, club, flown, result.lapse_day)
  claim every day in today..result.lapse_day { holds(privilege, club, flown, day) }

  // She's shown as current just when she is, and with no warning just when she has four weeks more.
  claim (result.status is not :lapsed) == holds(privilege, club, flown, today)
  claim (result.status is :current)
    == every day in today..=today + 28 { holds(privilege, club, flown, day) }

  claim are_apart(result.bars)
  claim every day: Int {
    covers(result.bars, day) == (chart.has(day) and holds(privilege, club, flown, day))
  }

  lapse = lapse_day(privilege, club, flown, today)
  Standing {
    privilege,
    lapse_day: lapse,
    status: status_of(lapse, today),
    bars: spans_held(privilege, club, flown, chart),
  }
}

pub fn status_of(lapse: Int, today: Day) -> Status {
  if lapse == today { :lapsed } else if lapse - today <= warning_days { :closing } else { :current }
}

// Returns the day that a privilege lapsed, if that was recently enough to be on the chart.
pub fn Standing.lapsed_on(self) -> Day? {
  claim (result is none) == (@status is not :lapsed or @bars.is_empty())
  claim if result is some(lapse) and are_apart(@bars) {
    covers(@bars, lapse - 1) and every day: Int { day < lapse or not covers(@bars, day) }
  }

  if @status is :lapsed { @bars.last().map(bar => Day(bar.last + 1)) } else { none }
}

// Returns the privileges that will be the next to lapse. There are several if they go together.
pub fn next_to_lapse(standings: [Standing]) -> List<Standing> {
  claim every standing: Standing {
    result.has(standing)
      == (standings.has(standing) and standing.status is not :lapsed and every other in standings {
        other.status is :lapsed or standing.lapse_day <= other.lapse_day
      })
  }

  held = standings.filter(it => it.status is not :lapsed)
  soonest = held.map(it => it.lapse_day).min()
  held.filter(it => some(it.lapse_day) == soonest)
}

// "Lapsed on" names the day after she last held it, and is left out only if that's off the chart.
pub proof fn it_lapsed_on_the_day_shown(
  privilege: Privilege,
  club: [Privilege],
  flown: [Flight],
  today: Day,
  chart: Span,
) {
  require chart.has(today) and every flight in flown { flight.day <= today }
  claim if standing_of(privilege, club, flown, today, chart) returns standing {
    if standing.lapsed_on() returns shown {
      match shown {
        some(lapse) => lapse <= today
          and holds(privilege, club, flown, lapse - 1)
          and every day in lapse..=today { not holds(privilege, club, flown, day) }
        none => holds(privilege, club, flown, today)
          or every day in chart.first..=today { not holds(privilege, club, flown, day) }
      }
    }
  }
}

// Nothing outlasts a solo privilege that it needs: not its status, its lapse day or its bars.
pub proof fn nothing_shows_as_held_without_solo(
  privilege: Privilege,
  solo: Privilege,
  club: [Privilege],
  flown: [Flight],
  today: Day,
  chart: Span,
) {
  require club.has(solo) and solo.governs == :all_solo and privilege.governs != :all_solo
  claim if standing_of(privilege, club, flown, today, chart) returns shown {
    if standing_of(solo, club, flown, today, chart) returns needed {
      shown.lapse_day <= needed.lapse_day
        and (needed.status is not :lapsed or shown.status is :lapsed)
        and every day: Int { covers(needed.bars, day) or not covers(shown.bars, day) }
    }
  }
}
